// Measures and cuts text, and holds the rows that will be printed.
import unicode

pub const ellipsis = "..."

// Terminals disagree about emoji that are made of several characters, so this takes the widest
// reading: the parts aren't joined, and the selector U+FE0F widens the character before it.
fn char_width(c: Char) -> Size {
  if c == '\u{fe0f}' { 1 } else { unicode.char_width(c) }
}

// Returns the most columns that the text can take, if it's printable.
pub fn width(text: Str) -> Int {
  var total = 0
  for c in text.chars { total += char_width(c) }
  total
}

fn is_safe(c: Char) -> Bool { not c.is_unsafe_to_print() and unicode.is_printable(c) }

// Replaces control codes and other characters that can't be seen with escapes such as \u001b.
pub fn printable(text: Str) -> Text {
  var safe = ""
  for c in text.chars {
    if is_safe(c) {
      safe.push_char(c)
    } else if c == '\n' {
      safe.add("\\n")
    } else {
      safe.add("\\u{Int(c).hex(4)}")
    }
  }

  safe
}

// Returns the longest start of the text that fits in `columns`.
pub fn first_columns(text: Str, columns: Int) -> Str {
  var used = 0
  for (at, c) in unicode.char_indices(text) {
    used += char_width(c)
    if used > columns { return text[..at] }
  }

  text
}

// Returns the text in printable form, and ends it with an ellipsis if it had to be cut to fit.
pub fn fit(text: Str, columns: Int) -> Text {
  safe = printable(text)
  if width(safe) <= columns { return safe }
  first_columns(safe, columns - ellipsis.size) + ellipsis.first_bytes(max(columns, 0))
}

// The same as `fit`, but it cuts off the start.
pub fn fit_end(text: Str, columns: Int) -> Text {
  reversed(fit(reversed(printable(text)), columns))
}

fn reversed(text: Str) -> Text {
  var result = ""
  for c in reverse text.char_list() { result.push_char(c) }
  result
}

pub type Extent = Int where it >= 1, "must be at least 1"
pub data Dimensions { rows: Extent, columns: Extent }

// A fold's count and label are never cut, so a screen can be too narrow for them.
pub data TooNarrow { enough_columns: Int }

// All of the overview goes through a Screen, so a mistake in the layout stops the program before
// anything is printed.
pub type Screen { pub readonly limits: Dimensions, lines: List<Text> }
  claim @lines.size <= @limits.rows
  claim every line in @lines { is_showable(line, @limits.columns) }

fn is_showable(line: Str, columns: Int) -> Bool {
  width(line) <= columns and line.chars.all(is_safe)
}

pub fn Screen.new(limits: Dimensions) -> Screen { Screen { limits, lines: [] } }

pub fn Screen.add(edit self, take line: Text) {
  if @lines.size == @limits.rows { panic("the layout has too many rows") }
  if not is_showable(line, @limits.columns) { panic("a row is too wide, or isn't printable") }
  @lines.push(line)
}

pub fn Screen.text(self) -> Text { @lines.map(line => "{line}\n").join("") }
