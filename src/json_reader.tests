test "each kind of value is read, as it was written" {
  root = parse(`{"a": "x\ny", "b": 1.50, "c": true, "d": null, "e": [1, {}]}`).root
  expect root.size == 8
  expect root.children.map(child => "{child.kind} {child.name} {child.value}")
    == [`string a "x\ny"`, "number b 1.50", "boolean c true", "null d null", "list e "]
}

test "comments, trailing commas and repeated names are accepted" {
  expect parse("// note\n\{\"a\": 1, /* again */ \"a\": 2,}").root.children.size == 2
}

test "a name that isn't a plain word is quoted" {
  expect parse(`{"a b": 1, "": 2, "...": 3, "a.b": 4}`).root.children.map(child => child.name)
    == [`"a b"`, `""`, `"..."`, "a.b"]
}

test "a mistake is reported with its line" {
  expect parse("[1,\n2,\n?]") fails scan.ParseError { line: 3, column: 1, .. }
}

test "nesting is read up to the limit" {
  expect parse("[".repeat(max_nesting) + "]".repeat(max_nesting)).root.size == max_nesting
  expect parse("[".repeat(max_nesting + 1) + "]".repeat(max_nesting + 1)) fails scan.ParseError {
    ..,
  }
}

// A high surrogate and a low one may meet, and then they're one character.
table Piece   | text: Str {
  letter      | "a"
  escaped     | `\u0061`
  high        | `\ud800`
  other_high  | `\uDBFF`
  low         | `\udc00`
  replacement | "\u{fffd}"
  its_escape  | `\uFFFD`
  lookalike   | `\\ud800`
  controls    | `\"\n\u007F\u2028`
}

test "a name is written like a string with the same text, so none of it is lost" (
  names: List<List<Piece>>,
) {
  strings = names.map(pieces => "\" {pieces.map(piece => piece.text).join("")}\"")
  members = strings.map(text => "# \"a\",\n{text}: [/* [ */ \{{text}: {text}}, [],],")
  root = parse("\{{members.join("")}}").root
  expect root.children.size == names.size
  for outer in root.children {
    inner = outer.children[0].children[0]
    expect outer.name == inner.value and inner.name == inner.value
  }
}
