import ./model { Sample }

test "JSON that starts with a # comment, as Kea's does, is read as JSON" {
  expect parse("# note\n\{\"a\": 1, \"b\": [2, 3]}", none).size == 5
}

table Gap | text: Str {
  space   | " "
  hash    | "# it's \"a /* [\n"
  slashes | "// \" # \{\r\n"
  long    | "/* # \"\n*/"
}

fn gaps_text(gaps: [Gap]) -> Text { gaps.map(gap => gap.text).join("") }

test "comments don't change what a JSON file holds" (
  samples: List<Sample>,
  outer: List<Gap>,
  inner: List<Gap>,
) {
  members = model.file_text(model.build(samples, :json))
  (open, close) = each(("[", "]"), (`{"a":`, "}"))
  tokens: List<Str> = [open[..1], open[1..], members, ",", open[1..], `"\\\" # // /*"`, close]
  commented = gaps_text(outer) + tokens.join(gaps_text(inner)) + gaps_text(outer)
  expect parse(commented, none) == parse(tokens.join(""), :json)
}

// These are the parts of both formats that care where a line ends. Many mixtures are mistakes.
table Piece | text: Str {
  line_end  | "\n"
  indented  | "\n  b"
  word      | "a "
  semicolon | ";"
  comment   | "# c\n"
  slashes   | "// c"
  long      | "/* c\n*/"
  joined    | "\\\n"
  quoted    | "\"x\ny\""
  here      | "h = <<E\nx\nE\n"
  call      | "f = g(1,\n2)"
  block     | "\{\n}"
  item      | "1,\n"
  stray     | "}"
}

// Returns all that the rest of the program gets from a file: its entries, or else its mistake.
fn outcome(text: Str, format: Format?) -> (Entry?, Text) {
  root = parse(text, format) catch scan.ParseError(e) {
    return (none, "{e.line}:{e.column} {e.message}")
  }

  (root, "")
}

test "a file has the same entries, or the same mistake, with any line ends" (
  pieces: List<Piece>,
  format: Format?,
) {
  (open, close) = each(("", ""), ("[\n", "]"))
  text = open + pieces.map(piece => piece.text).join("") + close
  expect outcome(text.replace("\n", each("\r\n", "\r")), format) == outcome(text, format)

  // Two editors may have left a mixture.
  expect outcome("\r\n" + text, format) == outcome("\n" + text.replace("\n", "\r\n"), format)
}
