// Writes expressions from HCL's grammar, and expects each to be read as one value.
import ./entries { Entry }
import ./reader

table Atom | text: Str {
  number   | "1"
  variable | "var.a"
  comma    | `", "`
  closers  | `")]};"`
  openers  | `"([{"`
  comments | `" # /* //"`
  quote    | `"\""`
  dollars  | `"$${"`
}

// `left` is what remains of it in the value.
table Comment | text: Str         | left: Str {
  nothing     | ""                | ""
  hash        | "# 1) it's \"a\n" | "\n"
  slashes     | "//b ( }\n"       | "\n"
  long        | "/* ] \n \{ */"   | ""
}

// A line of a here document.
table Line | text: Str {
  hash     | "#!/bin/sh"
  slashes  | "a // b"
  opening  | "rm /* ([\{"
  closing  | "*/5 )]};"
  quote    | `it's "${`
  joined   | "a \\"
  marker   | "E <<F"
}

type Expression =
  | atom(Atom)
  | here_document(List<Line>, is_indented: Bool)
  | template(Operand)
  | template_if(Operand)
  | call(Comment, List<Operand>)
  | comparison(Operand)
  | conditional(Operand, Operand)
  | for_list(Comment, Operand)
  | for_object(Comment, Operand)
  | index(Operand)

// On its own, a list or an object is a container and not a value.
type Operand = empty | plain(Expression) | list(Expression) | object(Expression)

fn Comment.written(self, is_kept: Bool) -> Str {
  if is_kept { @text } else { @left }
}

fn Expression.written(self, has_comments: Bool) -> Text {
  match self {
    :atom(atom) => atom.text
    :here_document(lines, is_indented) => {
      text = lines.map(line => "{line.text}\n").join("")
      if is_indented { "(\n  <<-E\n{text}  E\n)" } else { "(<<E\n{text}E\n)" }
    }
    // All that's between quotes is kept.
    :template(inner) => "\"a $\{{inner.written(true)}} b\""
    :template_if(inner) => "\"%\{ if {inner.written(true)} }a%\{ endif }\""
    :call(comment, arguments) => {
      parts = arguments.map(argument => argument.written(has_comments))
      "f(\n  {comment.written(has_comments)}{parts.join(", ")})"
    }
    :comparison(other) => "a != {other.written(has_comments)}"
    :conditional(yes, no) => "on ? {yes.written(has_comments)} : {no.written(has_comments)}"
    :for_list(comment, item) =>
      "[{comment.written(has_comments)}for k, v in m : {item.written(has_comments)}]"
    :for_object(comment, item) =>
      "\{\n  {comment.written(has_comments)}for k in m : k => {item.written(has_comments)}\n}"
    :index(inner) => "{inner.written(has_comments)}[0]"
  }
}

fn Operand.written(self, has_comments: Bool) -> Text {
  match self {
    :empty => "\{}"
    :plain(inner) => inner.written(has_comments)
    :list(item) => "[1, {item.written(has_comments)}]"
    :object(member) => "\{ a = 1, b = {member.written(has_comments)} }"
  }
}

test "an expression is one value, as a setting, an item or a member" (expression: Expression) {
  text = expression.written(has_comments: true)
  value = expression.written(has_comments: false)
  file = "a = {text}\nb = [{text}, {text}]\nc = \{ d = {text}, e = {text} }\n"
  expect reader.parse(file, none).children == [
    Entry(:statement, "a", value),
    Entry(:list, "b", children: [Entry(:statement, "", value), Entry(:statement, "", value)]),
    Entry(:block, "c", children: [Entry(:statement, "d", value), Entry(:statement, "e", value)]),
  ]
}

// Each has a here document in place of its @. Some only loosely follow HCL.
const surroundings: List<Text> = [
  "a = @",
  "a = f(1,@\n, /* c */@\n)",
  "a = f([@\n], \{b=@\n})",
  "a = on?1:@",
  "a = [@\n][0]",
  "a = \{for k in m : k=>@\n}",
  "a = \"$\{@\n}\"",
  "a = $(cat @\n)",
  "a = \{b:@\n}",
  "a = \{ b: \{ c: @\n} }",
  "a = 1\n  b=@",
  "[section]\n  b = @",
  "[section]\n  b = \"$\{@\n}\"",
  "[section]\n  b = f(\n  @\n  )",
]

// Lists the names and values at every depth, with an @ for each here document that's whole.
fn texts_around(entry: Entry, here_document: Str) -> List<Text> {
  ["{entry.name} {entry.value}".replace(here_document, "@")]
    + entry.children.flat_map(child => texts_around(child, here_document))
}

test "a here document's text is all kept, and changes nothing around it" (lines: List<Line>) {
  text = lines.map(line => "  {line.text}\n").join("")
  (full, empty) = ("<<E\n{text}  E", "<<E\nE")
  for surrounding in surroundings {
    for file in ["{surrounding}\nz = 1", "{surrounding}\nz = 1;"] {
      found = texts_around(reader.parse(file.replace("@", full), none), full)
      expect found == texts_around(reader.parse(file.replace("@", empty), none), empty)
      expect found.join("").count("@") == file.count("@") and found.last() == "z 1"
    }
  }
}
