// Measures and cuts text, and holds the rows that will be printed.
import unicode

pub const ellipsis = "..."

// Terminals disagree about emoji that are made of several characters, so this takes the widest
// reading: the parts aren't joined, and the selector U+FE0F widens the character before it.
fn char_width(c: Char) -> Size {
  if c is ' '..='~' | '\u{fe0f}' { 1 } else { unicode.char_width(c) }
}

fn is_safe(c: Char) -> Bool {
  // These are the codes that a terminal acts on.
  claim if c is '\u{0}'..='\u{1f}' | '\u{7f}'..='\u{9f}' { not result }

  c is ' '..='~' or (not c.is_unsafe_to_print() and unicode.is_printable(c))
}

// What `char_width` and `is_safe` say of a whole text, for claims.
pub spec fn columns_of(text: [u8]) -> Int {
  claim result >= 0

  utf8_chars(text).sum(point => point_width(point))
}

pub spec fn is_printable(text: [u8]) -> Bool {
  is_utf8(text) and utf8_chars(text).all(point => char_for(point) is some(c) and is_safe(c))
}

pub spec fn fits(text: [u8], columns: Int) -> Bool {
  is_printable(text) and columns_of(text) <= columns
}

spec fn char_for(point: Int) -> Char? { Char.of(try u32.of(point)) }

spec fn point_width(point: Int) -> Int {
  claim result >= 0

  if char_for(point) is some(c) { char_width(c) } else { 0 }
}

// Printable ASCII, which is all that the overview's own words use.
pub spec fn is_plain(text: [u8]) -> Bool {
  every byte in text { ' ' <= byte <= '~' }
}

pub proof fn plain_text_fits(text: [u8]) {
  require is_plain(text)
  claim is_printable(text) and columns_of(text) == text.size

  if text.size > 0 { plain_text_fits(text[1..]) }
}

pub proof fn widths_add_up(a: [u8], b: [u8]) {
  require is_printable(a), is_printable(b)
  claim is_printable(a + b) and columns_of(a + b) == columns_of(a) + columns_of(b)
}

pub proof fn no_more_digits(smaller: Int, larger: Int) {
  require 0 <= smaller <= larger
  claim decimal(smaller).size <= decimal(larger).size

  if smaller >= 10 { no_more_digits(smaller / 10, larger / 10) }
}

// Returns the most columns that the text can take, if it's printable.
pub fn width(text: Str) -> Int {
  claim result == columns_of(text)

  var total = 0
  for c in text.chars { total += char_width(c) }
  total
}

fn escape(c: Char) -> Text {
  claim is_plain(result)

  if c == '\n' { "\\n" } else { "\\u{Int(c).hex(4)}" }
}

// Replaces control codes and other characters that can't be seen with escapes such as \u001b.
pub fn printable(text: Str) -> Text {
  claim is_printable(result)
  claim if is_printable(text) { result == text }

  var safe = ""
  for c in text.chars {
    invariant is_printable(safe)
    invariant if is_printable(text) { is_printable(_rest) and safe.bytes + _rest == text.bytes }

    if is_safe(c) {
      safe.push_char(c)
    } else {
      escaped = escape(c)
      proof plain_text_fits(escaped)
      proof widths_add_up(safe, escaped)
      safe.add(escaped)
    }
  }

  safe
}

// Returns the longest start of the text that fits in `columns`.
pub fn first_columns(text: Str, columns: Int) -> Str {
  claim result.size <= text.size and result == text[..result.size]
  claim result.is_empty() or columns_of(result) <= columns
  claim if columns_of(text) <= columns { result == text }
  claim if is_printable(text) { is_printable(result) and is_printable(text[result.size..]) }

  var used = 0, at = 0
  for c in text.chars {
    invariant 0 <= at <= text.size and text.is_boundary(at) and _rest == text.bytes[at..]
    invariant used + columns_of(_rest) == columns_of(text) and (at == 0 or used <= columns)

    proof utf8_chars_cut(text, at)
    used += char_width(c)
    if used > columns { return text[..at] }
    at += c.utf8_size()
  }

  text
}

// Returns the text in printable form, and ends it with an ellipsis if it had to be cut to fit.
pub fn fit(text: Str, columns: Int) -> Text {
  claim if columns >= 0 { fits(result, columns) } else { result.is_empty() }
  claim if fits(text, columns) { result == text }

  safe = printable(text)
  if width(safe) <= columns { return safe }
  start = first_columns(safe, columns - ellipsis.size)
  dots = ellipsis.first_bytes(max(columns, 0))
  proof plain_text_fits(dots)
  start + dots
}

// The same as `fit`, but it cuts off the start.
pub fn fit_end(text: Str, columns: Int) -> Text {
  reversed(fit(reversed(printable(text)), columns))
}

fn reversed(text: Str) -> Text {
  var result = ""
  for c in reverse text.char_list() { result.push_char(c) }
  result
}

pub type Extent = Int where it >= 1, "must be at least 1"
pub data Dimensions { rows: Extent, columns: Extent }

// A fold's count and label are never cut, so a screen can be too narrow for them.
pub data TooNarrow { enough_columns: Int }

// All of the overview goes through a Screen. Its callers have to prove that each row fits, and
// `add` checks again in case the program was built without its proofs.
pub type Screen { pub readonly limits: Dimensions, pub readonly lines: List<Text> }
  claim @lines.size <= @limits.rows
  claim every line in @lines { fits(line, @limits.columns) }

fn is_showable(line: Str, columns: Int) -> Bool {
  claim result == fits(line, columns)

  for c in line.chars {
    if not is_safe(c) { return false }
  }

  width(line) <= columns
}

pub fn Screen.new(limits: Dimensions) -> Screen { Screen { limits, lines: [] } }

pub fn Screen.add(edit self, take line: Text) {
  proved require @lines.size < @limits.rows
  proved require fits(line, @limits.columns)
  claim never panics

  if @lines.size == @limits.rows { panic("the layout has too many rows") }
  if not is_showable(line, @limits.columns) { panic("a row is too wide, or isn't printable") }
  @lines.push(line)
}

pub fn Screen.text(self) -> Text {
  claim result == @lines.flat_map(line => line.bytes + ['\n'])

  var text = ""
  for line in @lines { text.add("{line}\n") }
  text
}
