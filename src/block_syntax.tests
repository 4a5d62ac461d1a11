// Writes generated entries as brace-delimited blocks, in every style that the reader accepts, and
// expects to read the same entries back, each with its line.
import ./entries { Entry }
import ./reader

table Name | text: Str {
  plain    | "listen"
  dashed   | "allow-query"
  quoted   | `"a b;"`
}

// An expression is one word only after an equals sign. In a list, a comma would end the item, and
// `/*` would begin a comment.
table Word | text: Str                | is_expression: Bool | suits_items: Bool {
  number   | "80"                     | false               | true
  wide     | "日本"                   | false               | true
  quoted   | `"a; {b}, ] \" #c"`      | false               | true
  single   | `'d; }'`                 | false               | true
  lines    | "\"a\n  b;\""            | false               | true
  variable | `${a}b`                  | false               | true
  escape   | `a\;b`                   | false               | true
  url      | "http://a/#b"            | false               | true
  glob     | "/*.conf"                | false               | false
  address  | "[::]:80"                | false               | true
  pair     | "a,b"                    | false               | false
  call     | "f(a, \{\n b = \")\" })" | true                | true
  index    | "a[0, 1]"                | true                | true
}

// What comes before an entry or a closing brace.
table Gap      | text: Str {
  nothing      | ""
  blank_line   | "\n"
  hash_comment | "# a \{ it's;\n"
  line_comment | "//b }\n"
  long_comment | "/* c \{\n } */\n"
}

table Ending | text: Str {
  semicolon  | "; "
  line       | "\n"
  both       | ";\n"
  comment    | " # a; }\n"
  slashes    | "; // a \{\n"
}

table Opening | text: Str {
  spaced      | " \{\n"
  tight       | "\{\n"
  own_line    | "\n\{\n"
  comment     | " /* a */ \{ # b\n"
}

table Sign | text: Str {
  spaced   | " = "
  tight    | "="
  arrow    | " => "
}

table LineEnd | text: Str {
  lf          | "\n"
  cr_lf       | "\r\n"
  cr          | "\r"
}

type Value = word(Word) | here_document | list(List<Value>) | members(List<(Name, Value)>)

type Body =
  | statement(List<Word>, Ending)
  | continued(List<Word>)  // a word on each line, up to a semicolon
  | block(List<Word>, Opening, List<Directive>)
  | assignment(Sign, Value)

data Directive { gap: Gap, name: Name, body: Body }
data Style { indent_by_tabs: Bool, has_semicolon_after_braces: Bool, line_end: LineEnd }

const here_document = "<<-END\n a = \{ \"\n  END"

type Writer { style: Style, text: Text = "", lines: List<Int> = [1] }

fn Writer.start_entry(edit self) { @lines.push(1 + @text.count("\n")) }

fn Writer.indentation(self, depth: Int) -> Text {
  if @style.indent_by_tabs { "\t".repeat(depth) } else { "  ".repeat(depth) }
}

// Indentation says where a statement ends, so an entry only shares a line that has the right one.
fn Writer.indent(edit self, depth: Int) {
  line = @text.cut_last('\n').1 else @text
  if line.size - line.trim_start().size == @indentation(depth).size { return }
  @text.add(if line.is_empty() { @indentation(depth) } else { "\n" + @indentation(depth) })
}

// Returns the entries that were written.
fn Writer.add_directives(edit self, directives: [Directive], depth: Int) -> List<Entry> {
  var written = List<Entry>()
  for directive in directives {
    @text.add(directive.gap.text)
    @indent(depth)
    @start_entry()
    @text.add(directive.name.text)
    written.push(@add_body(directive.name.text, directive.body, depth))
  }

  written
}

fn Writer.add_body(edit self, name: Str, body: Body, depth: Int) -> Entry {
  match body {
    :statement(words, ending) => {
      value = @add_words(words, " ")
      @text.add(ending.text)
      Entry(:statement, name, value)
    }
    :continued(words) => {
      value = @add_words(words, "\n" + @indentation(depth + 1))
      @text.add(";\n")
      Entry(:statement, name, value)
    }
    :block(words, opening, inside) => {
      value = @add_words(words, " ")
      @text.add(opening.text)
      children = @add_directives(inside, depth + 1)
      @indent(depth)
      @text.add(if @style.has_semicolon_after_braces { "};\n" } else { "}\n" })
      Entry(:block, name, value, children)
    }
    :assignment(sign, value) => {
      @text.add(sign.text)
      entry = @add_value(name, value, is_item: false)
      @text.add("\n")
      entry
    }
  }
}

fn Writer.add_words(edit self, words: [Word], separator: Str) -> Text {
  texts = words.filter(word => not word.is_expression).map(word => word.text)
  for text in texts {
    // At the start of a line, this would begin a comment.
    @text.add(if text.starts_with("/*") { " " } else { separator })
    @text.add(text)
  }

  texts.join(" ")
}

fn Writer.add_value(edit self, name: Str, value: Value, is_item: Bool = true) -> Entry {
  var children = List<Entry>()
  match value {
    :word(word) => {
      text = if word.suits_items or not is_item { word.text } else { Word.number.text }
      @text.add(text)
      Entry(:statement, name, text)
    }
    :here_document => {
      @text.add(here_document + "\n")
      Entry(:statement, name, here_document)
    }
    :list(items) => {
      @text.add("[")
      for index, item in items {
        if index > 0 { @text.add(", ") }
        @start_entry()
        children.push(@add_value("", item))
      }

      @text.add("]")
      Entry(:list, name, children: children)
    }
    :members(members) => {
      @text.add("\{")
      for index, (member, inner) in members {
        @start_entry()
        @text.add("{member.text} = ")
        children.push(@add_value(member.text, inner))
        @text.add(if index % 2 == 0 { "\n" } else { "," })
      }

      @text.add("}")
      Entry(:block, name, children: children)
    }
  }
}

test "a file of blocks is read back as it was written" (directives: List<Directive>, style: Style) {
  var file = Writer { style }
  root = Entry(:block, "", children: file.add_directives(directives, 0))
  saved = file.text.replace("\n", style.line_end.text)
  expect reader.parse(saved, none) == root

  source = reader.parse_with_lines(saved, none)
  expect source.root == root and source.lines == file.lines
}
