import ./model { Sample }

test "JSON that starts with a # comment, as Kea's does, is read as JSON" {
  expect parse("# note\n\{\"a\": 1, \"b\": [2, 3]}", none).size == 5
}

table Gap | text: Str {
  space   | " "
  hash    | "# it's \"a /* [\n"
  slashes | "// \" # \{\r\n"
  long    | "/* # \"\n*/"
}

fn gaps_text(gaps: [Gap]) -> Text { gaps.map(gap => gap.text).join("") }

test "comments don't change what a JSON file holds" (
  samples: List<Sample>,
  outer: List<Gap>,
  inner: List<Gap>,
) {
  members = model.file_text(model.build(samples, :json))
  (open, close) = each(("[", "]"), (`{"a":`, "}"))
  tokens: List<Str> = [open[..1], open[1..], members, ",", open[1..], `"\\\" # // /*"`, close]
  commented = gaps_text(outer) + tokens.join(gaps_text(inner)) + gaps_text(outer)
  expect parse(commented, none) == parse(tokens.join(""), :json)
}

// A ^ marks each token that starts an entry.
const marked_json = `{ ^"a,[" : [ ^1 , ^[ ] , ^"\"{//" , ^{ ^"/*\\" : null , } , ] , ^"#" : { } }`

test "a JSON entry has the line of its first token" (gaps: List<List<Gap>>) {
  var text = "", lines: List<Int> = [1]
  for index, token in marked_json.words().list() {
    if not gaps.is_empty() { text.add(gaps_text(gaps[index % gaps.size])) }
    if token.starts_with("^") { lines.push(1 + text.count("\n")) }
    text.add(token.trim_prefix("^"))
  }

  source = parse_with_lines(text, none)
  expect source.lines == lines and source.root == parse(text, none)
}

test "a lone CR ends JSON's // comment, but isn't counted as a line" {
  expect parse_with_lines("[1, // a\r2,\n3]", none).lines == [1, 1, 1, 2]
}

test "brackets that turn out to be an expression leave no lines behind" {
  expect parse_with_lines("a = [\n1,\n2][0]\nb = 1", none).lines == [1, 1, 4]
}

// These are the parts of both formats that care where a line ends. Many mixtures are mistakes.
table Piece | text: Str {
  line_end  | "\n"
  indented  | "\n  b"
  word      | "a "
  semicolon | ";"
  comment   | "# c\n"
  slashes   | "// c"
  long      | "/* c\n*/"
  joined    | "\\\n"
  quoted    | "\"x\ny\""
  here      | "h = <<E\nx\nE\n"
  call      | "f = g(1,\n2)"
  block     | "\{\n}"
  item      | "1,\n"
  stray     | "}"
}

// Returns all that the rest of the program gets from a file: its entries, or else its mistake.
fn outcome(text: Str, format: Format?) -> (Entry?, Text) {
  root = parse(text, format) catch scan.ParseError(e) {
    return (none, "{e.line}:{e.column} {e.message}")
  }

  (root, "")
}

test "a file has the same entries, or the same mistake, with any line ends" (
  pieces: List<Piece>,
  format: Format?,
) {
  (open, close) = each(("", ""), ("[\n", "]"))
  text = open + pieces.map(piece => piece.text).join("") + close
  expect outcome(text.replace("\n", each("\r\n", "\r")), format) == outcome(text, format)

  // Two editors may have left a mixture.
  expect outcome("\r\n" + text, format) == outcome("\n" + text.replace("\n", "\r\n"), format)
}

test "any file that's read has a line for each entry" (pieces: List<Piece>, format: Format?) {
  (open, close) = each(("", ""), ("[\n", "]"))
  text = open + pieces.map(piece => piece.text).join(each("", "\r")) + close
  root = outcome(text, format).0 else return
  source = parse_with_lines(text, format)
  expect source.root == root and source.lines.is_sorted()
}

type HighByte = u8 where it >= 0x80

// Between two whole characters, no byte of these is part of valid UTF-8.
type Damage = stray(HighByte) | cut_short | overlong | surrogate | beyond_unicode

fn Damage.bytes(self) -> List<u8> {
  match self {
    :stray(byte) => [byte]
    :cut_short => [0xf0, 0x9f, 0x98]
    :overlong => [0xc0, 0xa2]
    :surrogate => [0xed, 0xa0, 0x80]
    :beyond_unicode => [0xf4, 0x90, 0x80, 0x80]
  }
}

test "UTF-8 is kept, and every other byte is read as its Latin-1 character" (
  damages: List<Damage>,
) {
  (open, close) = each(("a ", ""), (`["`, `"]`), (`{"`, `": 1}`))
  whole = each("x", "é", "日", "\u{fffd}", "\u{1f600}")
  var file = copy open.bytes, meant: Text = open
  for damage in damages {
    file.extend(concat([whole, damage.bytes()]))
    meant.add(whole)
    for byte in damage.bytes() { meant.push_char(Char(byte)) }
  }

  expect parse(concat([file, close]), none) == parse(meant + close, none)
}
