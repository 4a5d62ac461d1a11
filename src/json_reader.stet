// Reads JSON into entries.
import json
import scan
import ./block_words { skip_quoted }
import ./entries { Entry, Reading, max_nesting }

const bare_name_bytes = ascii_set_where(c => c.is_letter() or c.is_digit() or "_-./$".has(c))
const openers = ascii_set("#/\"")
const punctuation = ascii_set("[\{,/\"")
const spaces = ascii_set(" \t\r\n")
const comment_ends = ascii_set("\r\n")

// Settings files often have comments and trailing commas. A repeated name is something that the
// administrator would want to see, so it's kept.
pub fn parse(file: Str) -> Reading {
  text = without_hash_comments(file)
  options = json.Options { max_depth: max_nesting, allow_duplicates: true, allow_comments: true }
  document = json.parse_with(text, options) catch e {
    // The library's reason for a syntax error only repeats the position. A limit has no position.
    message: Text = if e.cause is :not_json {
      "this isn't valid JSON"
    } else {
      "the JSON {e.reason}"
    }

    fail scan.new(text).error_at(e.offset else 0, message)
  }

  var walk = Walk { text }
  root = walk.to_entry("", document.root())
  starts = take walk.starts
  Reading { root, text, starts }
}

// The library doesn't say where a value was. In valid JSON, an entry starts after each opening
// bracket and each comma, unless a closing bracket comes next.
pub fn entry_starts(text: Str) -> List<Size> {
  var input = scan.new(text), starts: List<Size> = [0]
  loop {
    _ = input.eat_until_one_of(punctuation)
    match input.peek_byte() else return starts {
      '/' => skip_to_token(edit input)
      '"' => _ = skip_quoted(edit input, may_span_lines: false)
      else => {
        _ = input.next()
        skip_to_token(edit input)
        if input.peek_byte() is not some(']' | '}') { starts.push(input.offset()) }
      }
    }
  }
}

// Skips spaces and comments as the JSON library does, which ends a `//` comment at a CR too.
fn skip_to_token(edit input: scan.Scanner) {
  loop {
    input.skip_while(spaces)
    if input.eat("//") {
      _ = input.eat_until_one_of(comment_ends)
    } else if input.eat("/*") {
      _ = input.eat_until_text("*/")
      _ = input.eat("*/")
    } else {
      return
    }
  }
}

// The library only knows `//` and `/*`. Everything else keeps its line and column.
fn without_hash_comments(text: Str) -> Text {
  var input = scan.new(text), kept = "", kept_from = 0
  loop {
    _ = input.eat_until_one_of(openers)
    if input.is_at_end() { return kept + input.text_since(kept_from) }
    if input.peek_byte() == '#' {
      kept.add(input.text_since(kept_from))
      _ = input.eat_until('\n')
      kept_from = input.offset()
    } else if input.eat("/*") {
      _ = input.eat_until_text("*/")
      _ = input.eat("*/")
    } else if input.eat("/") or not skip_quoted(edit input, may_span_lines: false) {
      _ = input.eat_until('\n')  // This is a `//` comment, or a mistake for the library to report.
    }
  }
}

// Makes the entries of a valid text, in the file's order. `starts` is none until it's needed.
type Walk { text: Str, next_number: Int = 0, starts: List<Size>? = none }

fn Walk.to_entry(edit self, take name: Text, node: json.Node) -> Entry {
  @next_number += 1
  match node.value() {
    :null => Entry(:null, name, "null")
    :bool(value) => Entry(:boolean, name, "{value}")
    :number(digits) => Entry(:number, name, digits)
    :text(_) => Entry(:string, name, node.json())
    :list(items) => Entry(:list, name, children: items.map(item => @to_entry("", item)))
    :object(members) => {
      children = members.map(member => @to_entry(@next_name(member.name), member.value))
      Entry(:object, name, children: children)
    }
    :missing | :raw => panic("the whole document was parsed, and no name was looked up")
  }
}

// The library turns a name's lone surrogate into U+FFFD, though it keeps a value's. So such a name
// is read again from the text, as a value.
fn Walk.next_name(edit self, decoded: Str) -> Text {
  if not decoded.contains("\u{fffd}") { return written_name(decoded) }
  if @starts is none { @starts = entry_starts(@text) }
  starts = @starts else panic("they were just found")
  var input = scan.new(@text[starts[@next_number]..])
  _ = skip_quoted(edit input, may_span_lines: false)
  name = json.parse(input.text_since(0)) catch _ { panic("a member starts with a valid string") }
  name.root().json()
}

// Quotes a name unless it's one plain word, so that it can't be taken for the overview's own text.
fn written_name(name: Str) -> Text {
  is_bare = not name.is_empty() and name.bytes.all(byte => bare_name_bytes.has(byte))
  if is_bare and not name.starts_with("...") { name } else { json.encode<Text>(name) }
}
