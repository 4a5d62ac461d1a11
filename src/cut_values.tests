// Follows `[cut @N]` labels to the end of a long value, on screens of any size.
import unicode
import ./entries { Entry }
import ./reader
import ./screen { TooNarrow }
import ./screen_helpers { overview_rows }

// An escape takes more characters on the screen than in the file, and a label may point inside it.
table Piece | written: Str | shown: Str {
  letter    | "a"          | "a"
  digits    | "0123456789" | "0123456789"
  space     | " "          | " "
  accented  | "é"          | "é"
  wide      | "日"         | "日"
  no_width  | "\u{301}"    | "\u{301}"
  emoji     | "❤\u{fe0f}"  | "❤\u{fe0f}"
  line_feed | "\n"         | `\n`
  escape    | "\u{1b}"     | `\u001b`
  direction | "\u{202e}"   | `\u202e`
}

type Copies = Int where 1 <= it <= 20
type Rows = Int where 1 <= it <= 4
type Columns = Int where 1 <= it <= 50
data Terminal { rows: Rows, columns: Columns }

// If the terminal is too narrow, this takes as many columns as the error says are enough.
fn widened_rows(file: Entry, label: Str, rows: Int, columns: Int) -> List<Text> {
  var used_columns = columns
  lines = overview_rows(file, label, rows, columns) catch TooNarrow(e) {
    expect columns < e.enough_columns <= 20
    used_columns = e.enough_columns
    overview_rows(file, label, rows, used_columns)
  }

  expect lines.size <= rows and lines.all(line => unicode.display_width(line) <= used_columns)
  lines
}

test "the labels of a cut value lead to all of it, once and in order" (
  runs: List<(Piece, Copies)>,
  first: Terminal,
  second: Terminal,
) {
  set_time_limit(120s)
  written = runs.first_items(12).map(((piece, copies)) => piece.written.repeat(copies)).join("")
  shown = runs.first_items(12).map(((piece, copies)) => piece.shown.repeat(copies)).join("")
  file = reader.parse("a 1; key \"{"x".repeat(30)}{written}\";", none)
  expect widened_rows(file, "@0", 2, 30)[1] == "key \"{"x".repeat(13)}... [cut @2]"

  var label: Text? = "@2", seen = "", turn = 0
  while label is some(next) {
    terminal = if turn % 2 == 0 { first } else { second }
    page = widened_rows(file, next, terminal.rows, terminal.columns).join("")
    (start, rest) = page.cut_text(" [cut ")
    expect not start.is_empty()
    seen.add(start)
    label = rest.map(text => copy text.trim_suffix("]"))
    turn += 1
  }

  expect seen == "key \"{"x".repeat(30)}{shown}\""
}

test "a value is shown in full or has a label, unless that would take over half the row" (
  piece: Piece,
  copies: Copies,
  columns: Columns,
) {
  file = reader.parse("key \"{piece.written.repeat(copies)}\";", none)
  [row] = widened_rows(file, "@0", 1, columns) else panic("there's one row")
  whole = "key \"{piece.shown.repeat(copies)}\""
  if unicode.display_width(whole) <= columns {
    expect row == whole
  } else {
    expect row.ends_with("... [cut @1]") == (columns >= 2 * " [cut @1]".size)
  }
}
