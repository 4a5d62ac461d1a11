// Shows one value in full, wrapped over several rows. Its label counts characters, not siblings.
import ./folds { Label }
import ./screen { Dimensions, TooNarrow, first_columns, printable, width }

// Returns none if the label skips past the end of the text.
pub fn wrap(text: Str, label: Label, limits: Dimensions) -> List<Text>? {
  safe = printable(text)
  characters = safe.char_count()
  if label.skipped >= characters { return none }
  skipped_bytes = safe.char_list()[..label.skipped].sum(c => c.utf8_size())

  // The last row keeps room for the longest label that it could need.
  longest_tag = tag(Label { ..label, skipped: characters })
  var rest = safe[skipped_bytes..], rows = List<Text>()
  while not rest.is_empty() {
    is_cut = rows.size == limits.rows - 1 and width(rest) > limits.columns
    row = first_columns(
      rest,
      if is_cut { limits.columns - longest_tag.size } else { limits.columns },
    )
    if row.is_empty() { fail TooNarrow { enough_columns: longest_tag.size + 2 } }
    rest = rest[row.size..]
    if is_cut {
      rows.push(row + tag(Label { ..label, skipped: characters - rest.char_count() }))
      break
    }

    rows.push(row)
  }

  rows
}

// Follows a value that was cut short.
pub fn tag(label: Label) -> Text { " [cut {label.text()}]" }
