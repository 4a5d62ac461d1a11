// Shows one value in full, wrapped over several rows. Its label counts characters, not siblings.
import ./folds { Label }
import ./line_numbers { Margin }
import ./screen {
  Dimensions, TooNarrow, first_columns, fits, is_plain, is_printable, printable, width,
}

// Returns none if the label skips past the end of the text.
pub fn wrap(text: Str, label: Label, limits: Dimensions, margin: Margin) -> List<Text>? {
  claim if succeeds and result is some(rows) { rows.size <= limits.rows }
  claim if succeeds and result is some(rows) {
    every row in rows { fits(row, limits.columns) }
  }

  // Only the first row has the entry's line.
  claim if succeeds and result is some(rows) {
    every at, row in rows {
      row.starts_with(if at == 0 { margin.for_entry(label.number) } else { margin.blank() })
    }
  }

  safe = printable(text)
  characters = safe.char_count()
  if label.skipped >= characters { return none }
  skipped_bytes = safe.char_list()[..label.skipped].sum(c => c.utf8_size())

  // The last row keeps room for the longest label that it could need.
  longest_tag = tag(Label { ..label, skipped: characters })
  room = limits.columns - margin.width
  var rest = safe[skipped_bytes..], rows = List<Text>()
  proof utf8_chars_cut(safe, skipped_bytes)
  while not rest.is_empty() {
    invariant rows.size < limits.rows or (rows.size == limits.rows and rest.is_empty())
    invariant is_printable(rest) and rest.char_count() <= characters

    lead = if rows.is_empty() { margin.for_entry(label.number) } else { margin.blank() }
    is_cut = rows.size == limits.rows - 1 and width(rest) > room
    row = first_columns(rest, if is_cut { room - longest_tag.size } else { room })
    if row.is_empty() {
      fail TooNarrow { enough_columns: margin.width + longest_tag.size + 2 }
    }

    rest = rest[row.size..]
    if is_cut {
      next_tag = tag(Label { ..label, skipped: characters - rest.char_count() })
      prove next_tag.size <= longest_tag.size by {
        screen.no_more_digits(characters - rest.char_count(), characters)
      }

      proof screen.plain_text_fits(next_tag)
      rows.push(lead + row + next_tag)
      break
    }

    rows.push(lead + row)
  }

  rows
}

// Follows a value that was cut short.
pub fn tag(label: Label) -> Text {
  claim is_plain(result)

  " [cut {label.text()}]"
}
