// The parts of a row that are the same on any screen: a whole entry, a tag and a note. A tag says
// what the row leaves out, and has the label that shows it.
import ./entries { Place }
import ./folds { Label }
import ./long_values
import ./screen { fit, fits, is_plain, plain_text_fits, printable, width }
import ./wording

// With fewer rows than this, the heading's row is better spent on an entry.
pub const min_rows_for_heading = 5

// With fewer columns than this, a fold is written as `+12 @3` and not as `[12 hidden @3]`.
const min_columns_for_words = 60

// A note that would be cut to less than this is left out.
const min_note_columns = 8

// Returns an entry with all that's in it, if that fits beside the columns that are `taken`.
pub fn whole(place: Place, taken: Int, columns: Int) -> Text? {
  // A character has at most four bytes.
  text = printable(try wording.whole(place, columns.saturating_mul(4)))
  if width(text) + taken <= columns { text } else { none }
}

pub fn fold_tag(hidden: Int, label: Str, columns: Int) -> Text {
  claim if is_plain(label) { is_plain(result) }

  if columns >= min_columns_for_words { "[{hidden} hidden {label}]" } else { "+{hidden} {label}" }
}

// A value that has to be cut gets a label too, unless that would take over half of the row.
pub fn cut_tag(text: Str, label: Label, taken: Int, columns: Int) -> Text? {
  claim if result is some(found) { is_plain(found) and 2 * found.size <= columns }

  tag = long_values.tag(label)
  if width(printable(text)) + taken <= columns or 2 * tag.size > columns { none } else { tag }
}

// The title is cut to make room for the tag.
pub fn folded(title: Str, tag: Str, columns: Int) -> Text {
  proved require is_plain(tag) and tag.size <= columns
  claim fits(result, columns) and result.ends_with(tag)

  start = fit(title, columns - tag.size - 1)
  proof plain_text_fits(" {tag}")
  if start.is_empty() { tag } else { "{start} {tag}" }
}

// Adds a note in the columns that the row has left.
pub fn add_note(edit row: Text, remarks: [Text], columns: Int) {
  proved require fits(row, columns)
  claim fits(row, columns) and row.starts_with(old row)

  room = columns - width(row) - " # ".size
  if not remarks.is_empty() and room >= min_note_columns {
    note = fit(remarks.join("; "), room)
    proof plain_text_fits(" # ")
    row.add(" # {note}")
  }
}
