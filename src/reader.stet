// Reads a file in either format.
import scan
import ./block_reader
import ./entries { Entry }
import ./json_reader

pub type Format = json | blocks

// Old settings files often have comments in another encoding, so bytes that aren't UTF-8 are
// replaced and not refused.
pub fn parse(bytes: [u8], format: Format?) -> Entry {
  decoded = bytes.utf8_lossy()
  text = decoded.trim_prefix("\u{feff}")
  match format else guess_format(text) {
    :json => json_reader.parse(text)
    :blocks => block_reader.parse(text)
  }
}

// This only looks at the start, so that damaged JSON is reported, and isn't read as blocks.
fn guess_format(text: Str) -> Format {
  var input = scan.new(text, scan.Comments { line: "//", open: "/*", close: "*/" })
  is_object = input.eat_token("\{") and input.skip_to_token() is some('"' | '}')
  if is_object or input.eat_token("[") { :json } else { :blocks }
}

expect guess_format(each("[1]", " \{}", "// note\n\{\n  \"a\": oops")) == :json
expect guess_format(each("", "a \{}", "\{ email a@b }", "# note\na;")) == :blocks
expect parse("\u{feff}[1, 2]", none).kind == :list
expect parse(concat(["a # caf", [0xe9]]), none).size == 2
