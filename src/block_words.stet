// Reads the words, quotes and comments of a file of brace-delimited blocks.
import scan { Scanner }

const blanks = ascii_set(" \t\r")
const spaces = ascii_set(" \t\r\n")
const word_ends = ascii_set(" \t\r\n;\{}")
const marker_bytes = ascii_set_where(c => c.is_letter() or c.is_digit() or c == '_')

// What ends a word, and what holds one together, depends on where it is.
pub table Context | has_expressions: Bool | ends_at_comma: Bool {
  directive       | false                 | false  // listen [::]:80;
  assignment      | true                  | false  // name = lower("A")
  member          | true                  | true   // tags = { a = 1, b = 2 }
  item            | true                  | true   // ports = [80, 443]
}

// Skips to the start of the next entry, or to the end of the file.
pub fn skip_gap(edit input: Scanner) {
  loop {
    input.skip_while(spaces)
    if not skip_comment(edit input, is_between_words: false) { return }
  }
}

// Between a statement's words, `//` and `/*` need a space after them, since paths begin so too.
fn skip_comment(edit input: Scanner, is_between_words: Bool) -> Bool {
  start = input.offset()
  third = input.rest.get(2) else ' '
  may_be_path = is_between_words and not spaces.has(third) and third != '*'
  if input.eat("#") or (not may_be_path and input.eat("//")) {
    _ = input.eat_until('\n')
  } else if not may_be_path and input.eat("/*") {
    _ = input.eat_until_text("*/")
    if not input.eat("*/") { fail input.error_at(start, "this comment is never closed") }
  }

  input.offset() > start
}

// Reads words up to the end of the line, or to punctuation that ends a statement.
pub fn read_words(edit input: Scanner, context: Context, edit words: List<Text>) {
  loop {
    input.skip_while(blanks)
    if skip_comment(edit input, is_between_words: true) { continue }
    word = read_word(edit input, context)
    if word.is_empty() { return }
    words.push(word)
  }
}

fn read_word(edit input: Scanner, context: Context) -> Text {
  start = input.offset()
  if context.has_expressions and skip_here_document(edit input) { return input.text_since(start) }
  if input.peek_byte() is some('"' | '\'') and not skip_quoted(edit input, may_span_lines: true) {
    fail input.error_at(start, "this quote is never closed")
  }

  var open_brackets = 0
  while input.peek_byte() is some(byte) {
    if open_brackets == 0 {
      if word_ends.has(byte) or (byte == ',' and context.ends_at_comma) { break }
      if byte == ']' and context is :item { break }
    }

    if byte == '"' and skip_quoted(edit input, may_span_lines: false) { continue }
    if skip_variable(edit input) { continue }
    if context.has_expressions and byte is '(' | '[' { open_brackets += 1 }
    if open_brackets > 0 and byte is ')' | ']' { open_brackets -= 1 }
    _ = input.eat("\\")
    _ = input.next()
  }

  if open_brackets > 0 {
    fail input.error_at(start, "a bracket in this word is never closed")
  }

  input.text_since(start)
}

// Starts at a quote, and only moves if it's closed.
pub fn skip_quoted(edit input: Scanner, may_span_lines: Bool) -> Bool {
  var ahead = input
  quote = ahead.next()
  while ahead.next() is some(c) {
    if c == quote {
      input = ahead
      return true
    }

    if c == '\n' and not may_span_lines { break }
    if c == '\\' { _ = ahead.next() }
  }

  false
}

// The braces of `${name}` aren't a block's.
fn skip_variable(edit input: Scanner) -> Bool {
  var ahead = input
  if not ahead.eat("$\{") { return false }
  _ = ahead.eat_until_one_of(word_ends)
  if not ahead.eat("}") { return false }
  input = ahead
  true
}

// Skips from `<<END` or `<<-END` to just after an END that has a line to itself.
fn skip_here_document(edit input: Scanner) -> Bool {
  var ahead = input
  if not (ahead.eat("<<-") or ahead.eat("<<")) { return false }
  marker = ahead.eat_while(marker_bytes)
  if marker.is_empty() or not ahead.eat_until('\n').is_blank() { return false }
  while ahead.eat("\n") {
    ahead.skip_while(blanks)
    var end = ahead
    if ahead.eat_until('\n').trim() == marker and end.eat(marker) {
      input = end
      return true
    }
  }

  fail input.error("this text never reaches its {marker}")
}

// Returns how far the line that has this offset is indented.
pub fn indentation(text: Str, offset: Size) -> Int {
  start = (text.bytes[..offset].find_last('\n') else -1) + 1
  text.bytes.skip(start, blanks) - start
}
