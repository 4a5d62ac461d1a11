// How entries are written. JSON is written with colons, and blocks with spaces.
import ./entries { Entry, Place }

// Returns an entry's name, or its position if it's an item of a list.
pub fn name(place: Place) -> Text {
  if place.entry.name.is_empty() { "[{place.index}]" } else { place.entry.name }
}

// Returns an entry without its children, as in `port: 80` or `location /api`.
pub fn title(place: Place) -> Text {
  entry = place.entry
  if entry.value.is_empty() { name(place) } else { name(place) + separator(entry) + entry.value }
}

// Returns a title without its position in a list, which is what a search looks at.
pub fn own_text(entry: Entry) -> Text {
  has_both = not entry.name.is_empty() and not entry.value.is_empty()
  "{entry.name}{if has_both { separator(entry) } else { "" }}{entry.value}"
}

fn separator(entry: Entry) -> Str {
  if entry.name.is_empty() or entry.kind is :statement | :block { " " } else { ": " }
}

// Returns all of an entry that has no children.
pub fn leaf(place: Place) -> Text {
  whole(place, Int.max_value()) else panic("no text is as long as that")
}

// Returns an entry with all that's in it, on one line, unless that takes more than `max_bytes`.
pub fn whole(place: Place, max_bytes: Int) -> Text? {
  entry = place.entry
  var text = title(place)
  if entry.kind.is_container {
    text.add(separator(entry))
    if not add_children(entry, edit text, max_bytes) { return none }
  }

  if text.size <= max_bytes { text } else { none }
}

// Gives up, and returns false, once the text is longer than `max_bytes`.
fn add_children(parent: Entry, edit text: Text, max_bytes: Int) -> Bool {
  text.add(if parent.kind is :list { "[" } else { "\{" })
  for index, child in parent.children {
    if text.size > max_bytes { return false }
    if index > 0 {
      text.add(if parent.kind is :block { "; " } else { ", " })
    }

    text.add(child.name)
    if not child.value.is_empty() {
      if not child.name.is_empty() { text.add(separator(child)) }
      text.add(child.value)
    }

    if child.kind.is_container {
      if not child.name.is_empty() { text.add(separator(child)) }
      if not add_children(child, edit text, max_bytes) { return false }
    }
  }

  text.add(if parent.kind is :list { "]" } else { "}" })
  true
}
