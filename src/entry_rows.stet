// Shows an entry on one row, in the overview or in a search: whole if it fits, and otherwise as a
// cut value or a fold. All that differs between the two is in their frames.
import ./entries { Place }
import ./folds { Fold, Label }
import ./long_values
import ./row_text { ends_with_fold }
import ./screen { Extent, fit, fits, is_plain, plain_text_fits, printable, width }
import ./wording

const max_character_bytes = 4

// What an entry is shown in. A tag's form goes by all of the `columns`, and the entry has the
// `room` that the start of its row leaves.
pub type Frame {
  pub readonly columns: Extent,
  pub readonly room: Int,
  indent: Str = "",       // goes before the entry, and is cut with it
  mark: Str = "",         // follows the entry, unless that's a cut value
  max_whole_bytes: Int,   // a longer entry isn't even measured
  needs_cut_label: Bool,  // or else a `[cut]` label that has no room is left out
}
  claim is_plain(@indent) and is_plain(@mark)

pub fn Frame.in_overview(columns: Extent, margin_width: Size, indent: Str, mark: Str) -> Frame {
  proved require is_plain(indent) and is_plain(mark)
  claim result.columns == columns and result.room == columns - margin_width

  room = columns - margin_width
  max_whole_bytes = room.saturating_mul(max_character_bytes)
  Frame { columns, room, indent, mark, max_whole_bytes, needs_cut_label: false }
}

// The lead has the match's line and its parent's label.
pub fn Frame.in_search(columns: Extent, lead_width: Size) -> Frame {
  claim result.columns == columns and result.room == columns - lead_width

  max_whole_bytes = columns.saturating_mul(max_character_bytes)
  Frame { columns, room: columns - lead_width, max_whole_bytes, needs_cut_label: true }
}

// `fold` is for what's inside the entry, if that isn't shown.
pub data EntryRow { text: Text, fold: Fold? = none }

// Returns none if there's no room for a tag that the row has to have.
pub fn Frame.row(self, place: Place) -> EntryRow? {
  claim if result is some(row) { fits(row.text, @room) }

  // What's inside the entry is either all on the row, or all in a fold whose tag isn't cut.
  claim if result is some(row) {
    if row.fold is some(fold) {
      place.entry.size > 1
        and fold == Fold.inside(place)
        and ends_with_fold(row.text, fold.hidden, fold.label.text())
    } else {
      place.entry.size == 1 or @whole(place) == row.text
    }
  }

  if @whole(place) is some(text) { return EntryRow { text } }
  if place.entry.size == 1 { return EntryRow { text: try @cut_value(place) } }
  fold = Fold.inside(place)
  text = try row_text.folded(@title(place), fold.hidden, fold.label.text(), @room, @columns)
  EntryRow { text, fold }
}

// Returns an entry with all that's in it, if that fits.
pub fn Frame.whole(self, place: Place) -> Text? {
  claim if result is some(text) { fits(text, @room) }

  text = printable(try wording.whole(place, @max_whole_bytes))
  if @indent.size + width(text) + @mark.size > @room { return none }

  // The indentation and the mark are ASCII, so their sizes are their widths.
  proof plain_text_fits(@indent)
  proof plain_text_fits(@mark)
  @framed(text)
}

// Returns a container without what's in it.
pub fn Frame.title(self, place: Place) -> Text { @framed(wording.title(place)) }

// Most rows have no indentation or mark, and then their text needn't be copied.
fn Frame.framed(self, take text: Text) -> Text {
  if @indent.is_empty() and @mark.is_empty() { text } else { @indent + text + @mark }
}

fn Frame.cut_value(self, place: Place) -> Text? {
  claim if result is some(text) { fits(text, @room) }

  if @room < 0 { return none }
  text = @indent + wording.leaf(place)
  tag = @cut_tag(text, Label { number: place.number }) else return fit(text, @room)
  if tag.size > @room {
    return if @needs_cut_label { none } else { fit(text, @room) }
  }

  proof plain_text_fits(tag)
  fit(text, @room - tag.size) + tag
}

// A value that has to be cut gets a label too, unless that would take over half of the row.
fn Frame.cut_tag(self, text: Str, label: Label) -> Text? {
  claim if result is some(found) { is_plain(found) and 2 * found.size <= @columns }

  tag = long_values.tag(label)
  if width(printable(text)) <= @room or 2 * tag.size > @columns { none } else { tag }
}
