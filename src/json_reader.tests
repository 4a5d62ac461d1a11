test "each kind of value is read, as it was written" {
  root = parse(`{"a": "x\ny", "b": 1.50, "c": true, "d": null, "e": [1, {}]}`)
  expect root.size == 8
  expect root.children.map(child => "{child.kind} {child.name} {child.value}")
    == [`string a "x\ny"`, "number b 1.50", "boolean c true", "null d null", "list e "]
}

test "comments, trailing commas and repeated names are accepted" {
  expect parse("// note\n\{\"a\": 1, /* again */ \"a\": 2,}").children.size == 2
}

test "a name that isn't a plain word is quoted" {
  expect parse(`{"a b": 1, "": 2, "...": 3, "a.b": 4}`).children.map(child => child.name)
    == [`"a b"`, `""`, `"..."`, "a.b"]
}

test "a mistake is reported with its line" {
  expect parse("[1,\n2,\n?]") fails scan.ParseError { line: 3, column: 1, .. }
}

test "nesting is read up to the limit" {
  expect parse("[".repeat(max_nesting) + "]".repeat(max_nesting)).size == max_nesting
  expect parse("[".repeat(max_nesting + 1) + "]".repeat(max_nesting + 1)) fails scan.ParseError {
    ..,
  }
}
