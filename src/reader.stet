// Reads a file in either format.
part proofs/reader

import scan
import ./block_reader
import ./block_words { skip_to_entry }
import ./entries { Entry, Reading, Source }
import ./json_reader

const section_bytes = ascii_set_where(c => c.is_letter() or "_-".has(c))

pub type Format = json | blocks

pub data LooksLikeUtf16 {}

pub fn parse(bytes: [u8], format: Format?) -> Entry {
  claim (fails LooksLikeUtf16) == starts_like_utf16(bytes)

  read(bytes, format).root
}

// The same as `parse`, but it takes the time to find each entry's line.
pub fn parse_with_lines(bytes: [u8], format: Format?) -> Source {
  claim (fails LooksLikeUtf16) == starts_like_utf16(bytes)

  Reading { root, text, starts } = take read(bytes, format)
  Source(root, text, starts else json_reader.entry_starts(text))
}

fn read(bytes: [u8], format: Format?) -> Reading {
  text = text_of(bytes)
  match format else guess_format(text) {
    :json => json_reader.parse(text)
    :blocks => block_reader.parse(text)
  }
}

// UTF-16 starts with a byte-order mark, or else has a zero in its first character.
pub spec fn starts_like_utf16(bytes: [u8]) -> Bool {
  bytes is [0xff, 0xfe, ..] | [0xfe, 0xff, ..] | [0, ..] | [_, 0, ..]
}

fn text_of(bytes: [u8]) -> Text {
  start = bytes.first_items(2)
  if start.has(0) or start is [0xff, 0xfe] | [0xfe, 0xff] { fail LooksLikeUtf16 {} }
  decoded = decode(bytes)
  with_lf_line_ends(decoded.trim_prefix("\u{feff}"))
}

// Old settings files are often in Latin-1, or partly so. Each byte that isn't part of valid UTF-8
// is read as that.
fn decode(bytes: [u8]) -> Text {
  if bytes.utf8() is some(valid) { return valid }
  var text = "", at = 0
  while at < bytes.size {
    (c, size) = bytes.decode_char(at) else (Char(bytes[at]), 1)
    text.push_char(c)
    at += size
  }

  text
}

// The readers only know LF. In a file that has one, a CR by itself doesn't end a line.
fn with_lf_line_ends(text: Str) -> Text {
  text.replace(if text.has('\n') { "\r\n" } else { "\r" }, "\n")
}

// A text that has no CR comes back as it was, whichever line ends it's saved with.
pub proof fn line_ends_make_no_difference(text: Str, ending: Str, saved: Str) {
  require not text.has('\r'), ending is "\n" | "\r\n" | "\r"
  require saved.bytes == text.bytes.replace("\n", ending)
  claim with_lf_line_ends(saved) == text

  saving_is_undone(text, ending)
}

// This only looks at the start, so that damaged JSON is reported, and isn't read as blocks.
fn guess_format(text: Str) -> Format {
  var input = scan.new(text)
  _ = skip_to_entry(edit input)
  if input.eat("[") {
    return if is_section_name(input) { :blocks } else { :json }
  }

  if not input.eat("\{") { return :blocks }
  _ = skip_to_entry(edit input)
  if input.peek_byte() is some('"' | '}') { :json } else { :blocks }
}

// A file such as krb5.conf starts with `[libdefaults]`.
fn is_section_name(input: scan.Scanner) -> Bool {
  var ahead = input
  name = ahead.eat_while(section_bytes)
  name is not "" | "true" | "false" | "null" and ahead.eat("]")
}

expect guess_format(each("[1]", "[true]", "[oops,", " \{}", "// note\n\{\n  \"a\": oops")) == :json

expect guess_format(each("", "a \{}", "\{ email a@b }", "# note\na;", "# note\n[realms]"))
  == :blocks

expect parse("\u{feff}[1, 2]", none).kind == :list
expect parse(concat(["a # caf", [0xe9]]), none).size == 2
