// Reads the words, quotes and comments of a file of brace-delimited blocks.
import scan { Scanner }

const join = "\\\n"
const blanks = ascii_set(" \t\r")
const spaces = ascii_set(" \t\r\n")
const spaces_and_joins = ascii_set(" \t\r\n\\")
const word_ends = ascii_set(" \t\r\n;\{}")
const marker_bytes = ascii_set_where(c => c.is_letter() or c.is_digit() or c == '_')
const operand_ends = ascii_set_where(c => marker_bytes.has(c) or ")]<".has(c))

// Braces that go deeper than this inside a string were left open, so the search for their end
// stops.
const max_template_nesting = 32

// What ends a word, and what holds one together, depends on where it is.
pub table Context | has_expressions: Bool | ends_at_comma: Bool {
  directive       | false                 | false  // listen [::]:80;
  loose           | false                 | false  // a directive that's somewhere after a `name =`
  assignment      | true                  | false  // name = lower("A")
  member          | true                  | true   // tags = { a = 1, b = 2 }
  item            | true                  | true   // ports = [80, 443]
}

// Reads any blanks. If they have a backslash that joins lines, they all read as one space.
pub fn read_space(edit input: Scanner) -> Str {
  var space = input.eat_while(blanks)
  while input.eat(join) {
    input.skip_while(blanks)
    space = " "
  }

  space
}

// Skips to the start of the next entry, or to the end of the file. Returns where the last new line
// on the way starts, not counting one that's joined.
pub fn skip_to_entry(edit input: Scanner) -> Size? {
  var new_line: Size? = none
  loop {
    _ = read_space(edit input)
    if input.eat("\n") {
      new_line = input.offset()
    } else if not skip_comment(edit input, is_between_words: false) {
      return new_line
    }
  }
}

// Between a statement's words, `//` and `/*` need a space after them, since paths begin so too.
fn skip_comment(edit input: Scanner, is_between_words: Bool) -> Bool {
  start = input.offset()
  third = input.rest.get(2) else ' '
  may_be_path = is_between_words
    and not spaces.has(third)
    and third != '*'
    and not input.rest.bytes[2..].starts_with(join)
  if input.eat("#") or (not may_be_path and input.eat("//")) {
    _ = input.eat_until('\n')
  } else if not may_be_path and input.eat("/*") {
    _ = input.eat_until_text("*/")
    if not input.eat("*/") { fail input.error_at(start, "this comment is never closed") }
  }

  input.offset() > start
}

// Reads words up to the end of the line, or to punctuation that ends a statement.
pub fn read_words(edit input: Scanner, context: Context, edit words: List<Text>) {
  var is_conditional = false, is_operand = false
  loop {
    _ = read_space(edit input)
    if skip_comment(edit input, is_between_words: true) { continue }
    word = read_word(edit input, context, is_operand)
    if word.is_empty() { return }
    if word == "?" { is_conditional = true }
    is_operand =
      context.has_expressions and (word is "?" | "==" | "!=" or (is_conditional and word == ":"))
    words.push(word)
  }
}

// An operand of an expression may start with a brace, which then doesn't open a block.
pub fn read_word(edit input: Scanner, context: Context, is_operand: Bool) -> Text {
  start = input.offset()
  if context.has_expressions and skip_here_document(edit input) { return input.text_since(start) }

  is_quoted = input.peek_byte() is some('"' | '\'')
  if is_quoted and not skip_string(edit input, context, may_span_lines: true) {
    fail input.error_at(start, "this quote is never closed")
  }

  is_object = is_operand and input.eat("\{")
  var word = Word { start, is_object, pending_from: start }
  if is_object { word.read_brackets(edit input, context) }
  while input.peek_byte() is some(byte) and not ends_word(input, byte, context) {
    if context.has_expressions and byte is '(' | '[' {
      _ = input.next()
      word.read_brackets(edit input, context)
    } else {
      skip_piece(edit input, byte, context, is_in_brackets: false)
    }
  }

  word.kept + input.text_since(word.pending_from)
}

// This goes for a byte that's outside the word's own brackets and strings.
fn ends_word(input: Scanner, next: u8, context: Context) -> Bool {
  match next {
    ',' => context.ends_at_comma
    ']' => context is :item
    '\\' => input.rest.starts_with(join)
    else => word_ends.has(next)
  }
}

// A word that's being read. Its text so far is `kept`, and then the file's from `pending_from` on.
type Word { start: Size, is_object: Bool, kept: Text = "", pending_from: Size }

// Starts just after an opening bracket, and reads on through the one that closes it. Braces only
// count in a word that starts as an object.
fn Word.read_brackets(edit self, edit input: Scanner, context: Context) {
  var depth = 1
  while depth > 0 {
    byte =
      input.peek_byte() else fail input.error_at(@start, "a bracket in this word is never closed")
    if @read_space_or_comment(edit input) { continue }
    if byte is '(' | '[' or (@is_object and byte == '{') { depth += 1 }
    if byte is ')' | ']' or (@is_object and byte == '}') { depth -= 1 }
    skip_piece(edit input, byte, context, is_in_brackets: true)
  }
}

// Inside brackets a comment is left out, and a joining backslash reads as a space. Returns false if
// neither a space nor a comment comes next.
fn Word.read_space_or_comment(edit self, edit input: Scanner) -> Bool {
  pending = input.text_since(@pending_from)
  space = read_space(edit input)
  if space.is_empty() and not skip_inner_comment(edit input) { return false }
  @kept.add(pending)
  @kept.add(space)
  @pending_from = input.offset()
  true
}

// Skips a string, a here document, a variable, an escape or else one character.
fn skip_piece(edit input: Scanner, next: u8, context: Context, is_in_brackets: Bool) {
  is_skipped = match next {
    '"' => skip_string(edit input, context, may_span_lines: false)
    '<' => skip_inner_here_document(edit input, context, is_in_brackets)
    '$' => skip_variable(edit input)
    else => false
  }

  if is_skipped { return }
  _ = input.eat("\\")
  _ = input.next()
}

// Skips a comment that's inside an expression's brackets, but not the path in `url(//a/#b)`.
fn skip_inner_comment(edit input: Scanner) -> Bool {
  previous = input.text[input.offset() - 1]
  (spaces.has(previous) or previous is '(' | '[' | '{' | ',')
    and skip_comment(edit input, is_between_words: previous == '(')
}

// A `<<` may also be a shift, as in `1<<4`, or part of a plain word that's outside any brackets.
fn skip_inner_here_document(edit input: Scanner, context: Context, is_in_brackets: Bool) -> Bool {
  if context is :directive { return false }
  before = input.text[..input.offset()]
  if not is_in_brackets and ends_with_operand(before) { return false }
  is_certain = is_in_brackets and not ends_with_operand(before.trim_chars(spaces_and_joins))
  if is_certain { skip_here_document(edit input) } else { skip_possible_here_document(edit input) }
}

fn ends_with_operand(text: Str) -> Bool {
  text.bytes.last() is some(byte) and operand_ends.has(byte)
}

// Formats other than HCL may leave a `${` open, and then it's a plain string.
fn skip_string(edit input: Scanner, context: Context, may_span_lines: Bool) -> Bool {
  (context is not :directive and skip_template(edit input, 0))
    or skip_quoted(edit input, may_span_lines)
}

// Skips an HCL string, whose `${…}` and `%{…}` may hold strings too. It only moves if it's closed.
fn skip_template(edit input: Scanner, depth: Int) -> Bool {
  var ahead = input
  if not ahead.eat("\"") { return false }
  while not ahead.eat("\"") {
    if ahead.eat("$$\{") or ahead.eat("%%\{") { continue }
    if ahead.eat("$\{") or ahead.eat("%\{") {
      if not skip_to_closing_brace(edit ahead, depth + 1) { return false }
    } else {
      _ = ahead.eat("\\")
      if ahead.next() is none | some('\n') { return false }
    }
  }

  input = ahead
  true
}

fn skip_to_closing_brace(edit input: Scanner, depth: Int) -> Bool {
  if depth > max_template_nesting { return false }
  while not input.eat("}") {
    is_comment = skip_inner_comment(edit input) catch scan.ParseError(_) { return false }
    if is_comment or skip_possible_here_document(edit input) { continue }
    was_skipped = if input.peek_byte() == '"' {
      skip_template(edit input, depth)
    } else if input.eat("\{") {
      skip_to_closing_brace(edit input, depth + 1)
    } else {
      input.next() is not none
    }

    if not was_skipped { return false }
  }

  true
}

// Starts at a quote, and only moves if it's closed.
pub fn skip_quoted(edit input: Scanner, may_span_lines: Bool) -> Bool {
  var ahead = input
  quote = ahead.next()
  while ahead.next() is some(c) {
    if c == quote {
      input = ahead
      return true
    }

    if c == '\n' and not may_span_lines { break }
    if c == '\\' { _ = ahead.next() }
  }

  false
}

// The braces of `${name}` aren't a block's.
fn skip_variable(edit input: Scanner) -> Bool {
  var ahead = input
  if not ahead.eat("$\{") { return false }
  _ = ahead.eat_until_one_of(word_ends)
  if not ahead.eat("}") { return false }
  input = ahead
  true
}

// This is for a `<<` that can't be anything else, so it's a mistake if the text never ends.
fn skip_here_document(edit input: Scanner) -> Bool {
  marker = opening_marker(input) else return false
  if not skip_to_marker(edit input, marker) {
    fail input.error("this text never reaches its {marker}")
  }

  true
}

// This is for a `<<` that could be a shift, or part of a word. It's taken for that if a number
// follows it, or if the text never ends.
fn skip_possible_here_document(edit input: Scanner) -> Bool {
  marker = opening_marker(input) else return false
  is_shift = marker[0].is_digit()
  not is_shift and skip_to_marker(edit input, marker)
}

// Returns END if the rest of the line is `<<END` or `<<-END`.
fn opening_marker(input: Scanner) -> Text? {
  var ahead = input
  if not (ahead.eat("<<-") or ahead.eat("<<")) { return none }
  marker = ahead.eat_while(marker_bytes)
  if marker.is_empty() or not ahead.eat_until('\n').is_blank() { none } else { marker }
}

// Skips to just after the marker on a later line that it has to itself, or else doesn't move.
fn skip_to_marker(edit input: Scanner, marker: Str) -> Bool {
  var ahead = input
  _ = ahead.eat_until('\n')
  while ahead.eat("\n") {
    ahead.skip_while(blanks)
    var end = ahead
    if ahead.eat_until('\n').trim() == marker and end.eat(marker) {
      input = end
      return true
    }
  }

  false
}

// Returns the indentation of the line that has this offset, or of the first that it's joined to. A
// comment may end with a backslash too, so it's told of an earlier line that isn't joined.
pub fn indentation_at(text: Str, offset: Size, new_line: Size) -> Str {
  var start = line_start(text, offset)
  while start > new_line and text[..start].ends_with(join) { start = line_start(text, start - 1) }
  text[start..text.bytes.skip(start, blanks)]
}

fn line_start(text: Str, offset: Size) -> Size {
  (text.bytes[..offset].find_last('\n') else -1) + 1
}
