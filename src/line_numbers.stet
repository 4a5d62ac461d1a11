// The margin of line numbers that goes before the overview's rows.
import ./entries { Source }
import ./screen { fits, no_more_digits, plain_text_fits }

// `lines` has each entry's line, by its number. `width` counts the space after the digits too, and
// is 0 if there's no margin.
pub type Margin { pub readonly lines: List<Size>, pub readonly width: Size }
  claim @width <= 18  // A Size has at most 17 digits.
  claim every line in @lines { signed_decimal(line).size < @width }

pub const no_margin = Margin { lines: [], width: 0 }

pub fn Margin.of(source: Source) -> Margin {
  claim (result.width > 0) == (source.root.size > 1)
  claim if result.width > 0 { result.lines == source.lines }

  if source.root.size == 1 { return no_margin }

  // The highest line is the last entry's.
  last_line = source.lines.max() else panic("each entry has a line")
  prove every line in source.lines {
    signed_decimal(line).size <= signed_decimal(last_line).size
  } by {
    no_more_digits(line, last_line)
  }

  Margin { lines: source.lines, width: "{last_line} ".size }
}

// Starts the row that shows the entry with this number.
pub fn Margin.for_entry(self, number: Int) -> Text {
  claim result.size == @width and fits(result, @width)
  claim if @width > 0 { result.trim_start() == "{@lines[number]} " }

  if @width == 0 { return "" }
  text = "{@lines[number]} ".pad_start(@width)
  proof plain_text_fits(text)
  text
}

// Starts a row that has no entry of its own.
pub fn Margin.blank(self) -> Text {
  claim result.size == @width and fits(result, @width)
  claim every byte in result.bytes { byte == ' ' }

  spaces = " ".repeat(@width)
  proof plain_text_fits(spaces)
  spaces
}
