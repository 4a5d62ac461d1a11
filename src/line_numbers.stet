// The margin of line numbers that goes before the overview's rows.
import ./entries { Source }

// `lines` has each entry's line, by its number. `width` counts the space after the digits too, and
// is 0 if there's no margin.
pub type Margin { lines: List<Int>, pub readonly width: Size }

pub const no_margin = Margin { lines: [], width: 0 }

pub fn Margin.of(source: Source) -> Margin {
  // The highest line is the last entry's. Number 0 is the file itself, which is no entry.
  last_line = source.lines[1..].max() else return no_margin
  Margin { lines: source.lines, width: "{last_line} ".size }
}

// Starts the row that shows the entry with this number.
pub fn Margin.for_entry(self, number: Int) -> Text {
  if @width == 0 { "" } else { "{@lines[number]} ".pad_start(@width) }
}

// Starts a row that has no entry of its own.
pub fn Margin.blank(self) -> Text { " ".repeat(@width) }
