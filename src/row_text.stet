// The parts of a row that are the same on any screen: a fold's tag, which says what the row leaves
// out and has the label that shows it, and a note.
import ./screen { fit, fits, is_plain, plain_text_fits, width }

// With fewer rows than this, the heading's row is better spent on an entry.
pub const min_rows_for_heading = 5

// With fewer columns than this, a fold is written as `+12 @3` and not as `[12 hidden @3]`.
const min_columns_for_words = 60

// A note that would be cut to less than this is left out.
const min_note_columns = 8

pub spec fn ends_with_fold(row: [u8], hidden: Int, label: Str) -> Bool {
  row.ends_with("[{hidden} hidden {label}]") or row.ends_with("+{hidden} {label}")
}

// Returns a title and a fold's tag in `room` of the screen's `columns`. The title is cut to make
// way for the tag, and the result is none if even the tag alone doesn't fit.
pub fn folded(title: Str, hidden: Int, label: Str, room: Int, columns: Int) -> Text? {
  proved require is_plain(label)
  claim if result is some(row) { fits(row, room) and ends_with_fold(row, hidden, label) }
  claim if "[{hidden} hidden {label}]".size <= room { result is not none }

  tag = fold_tag(hidden, label, columns)
  if tag.size > room { return none }
  start = fit(title, room - tag.size - 1)
  proof plain_text_fits(" {tag}")
  if start.is_empty() { tag } else { "{start} {tag}" }
}

fn fold_tag(hidden: Int, label: Str, columns: Int) -> Text {
  claim if is_plain(label) { is_plain(result) }

  if columns >= min_columns_for_words { "[{hidden} hidden {label}]" } else { "+{hidden} {label}" }
}

// Adds a note in the columns that the row has left.
pub fn add_note(edit row: Text, remarks: [Text], columns: Int) {
  proved require fits(row, columns)
  claim fits(row, columns) and row.starts_with(old row)

  room = columns - width(row) - " # ".size
  if not remarks.is_empty() and room >= min_note_columns {
    note = fit(remarks.join("; "), room)
    proof plain_text_fits(" # ")
    row.add(" # {note}")
  }
}
