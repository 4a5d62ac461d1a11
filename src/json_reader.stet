// Reads JSON into entries.
import json
import scan
import ./entries { Entry, max_nesting }

const bare_name_bytes = ascii_set_where(c => c.is_letter() or c.is_digit() or "_-./$".has(c))

// Settings files often have comments and trailing commas. A repeated name is something that the
// administrator would want to see, so it's kept.
pub fn parse(text: Str) -> Entry {
  options = json.Options { max_depth: max_nesting, allow_duplicates: true, allow_comments: true }
  document = json.parse_with(text, options) catch e {
    // The library's reason for a syntax error only repeats the position. A limit has no position.
    message: Text = if e.cause is :not_json {
      "this isn't valid JSON"
    } else {
      "the JSON {e.reason}"
    }

    fail scan.new(text).error_at(e.offset else 0, message)
  }

  to_entry("", document.root())
}

fn to_entry(take name: Text, node: json.Node) -> Entry {
  match node.value() {
    :null => Entry(:null, name, "null")
    :bool(value) => Entry(:boolean, name, "{value}")
    :number(digits) => Entry(:number, name, digits)
    :text(_) => Entry(:string, name, node.json())
    :list(items) => Entry(:list, name, children: items.map(item => to_entry("", item)))
    :object(members) => {
      children = members.map(member => to_entry(written_name(member.name), member.value))
      Entry(:object, name, children: children)
    }
    :missing | :raw => panic("the whole document was parsed, and no name was looked up")
  }
}

// Quotes a name unless it's one plain word, so that it can't be taken for the overview's own text.
fn written_name(name: Str) -> Text {
  is_bare = not name.is_empty() and name.bytes.all(byte => bare_name_bytes.has(byte))
  if is_bare and not name.starts_with("...") { name } else { json.encode<Text>(name) }
}
