// Expects a file to have the same settings however untidily it's indented.
import ./reader

table Indentation | text: Str {
  nothing         | ""
  space           | " "
  spaces          | "    "
  tab             | "\t"
  mixed           | "\t  "
}

type Sort = setting | joined | block | block_below
data Line { indentation: Indentation, sort: Sort }

// `preamble` is one entry, and has a semicolon that ends nothing.
table Dialect | sign: Str | ending: Str | preamble: Str {
  keepalived  | " "       | ""          | "first \"a;\" # b;\n"
  hcl         | " = "     | ""          | "first = <<END\na;\nEND\n"
  nginx       | " "       | ";"         | "first \"a;\";\n"
}

fn names_in(text: Str) -> List<Text> {
  reader.parse(text, none).children.map(each => copy each.name)
}

test "indentation and line endings don't change a file's settings" (
  lines: List<Line>,
  dialect: Dialect,
  has_crlf: Bool,
) {
  var text: Text = dialect.preamble, names: List<Text> = ["first"]
  for index, line in lines {
    names.push("n{index}")
    text.add("{line.indentation.text}n{index}")
    text.add(match line.sort {
      :setting => "{dialect.sign}1{dialect.ending}\n"
      :joined => "{dialect.sign}1 \\\n2{dialect.ending}\n"
      :block => " a \{\n}\n"
      :block_below => " a\n \{\n}\n"
    })
  }

  expect names_in(if has_crlf { text.replace("\n", "\r\n") } else { text }) == names
}

test "a statement runs on if it looks indented further with some width of tab" {
  first = each(Indentation.all).text
  next = each(Indentation.all).text
  tab = " ".repeat(each(2, 4, 8))
  if next.replace("\t", tab).size > first.replace("\t", tab).size {
    expect names_in("{first}a 1\n{next}2;") == ["a"]
  }
}
