// What the tests that draw a screen, and read it as a user would, have in common.
import ./entries { Entry, Source }
import ./folds { Label, SearchLabel }
import ./line_numbers { Margin, no_margin }
import ./overview
import ./screen { Dimensions, Extent, Screen }
import ./search

pub fn overview_rows(
  root: Entry,
  label: Str,
  rows: Extent,
  columns: Extent,
  margin: Margin = no_margin,
) -> List<Text> {
  opened = Label.parse(label) else panic("the label {label} can't be read")
  printed_rows(overview.draw(root, opened, Dimensions { rows, columns }, margin))
}

pub fn search_rows(
  source: Source,
  wanted: Str,
  label: Str,
  rows: Extent,
  columns: Extent,
) -> List<Text> {
  opened = SearchLabel.parse(label) else panic("the label {label} can't be read")
  printed_rows(search.draw(source, wanted, opened, Dimensions { rows, columns }).screen)
}

fn printed_rows(screen: Screen) -> List<Text> { screen.text().lines().map(line => copy line) }

// With one row there's only room for a fold, and with few columns the titles can't be read.
pub type UsableRows = Int where 2 <= it <= 30
pub type UsableColumns = Int where 40 <= it <= 100
pub data Terminal { rows: UsableRows, columns: UsableColumns }

pub type Tag = plain | fold(Int, Text) | cut(Text)

// What a row of the overview says, apart from its note.
pub data Row { margin: Text, depth: Int, text: Text, tag: Tag }

pub fn read_row(line: Str, margin_width: Size = 0) -> Row {
  rest = line[margin_width..]
  (text, tag) = split_tag(rest.trim_start().cut_text(" # ").0)
  Row { margin: line[..margin_width], depth: (rest.size - rest.trim_start().size) / 2, text, tag }
}

fn split_tag(row: Str) -> (Text, Tag) {
  (before, some(after)) = row.cut('@') else return (row, :plain)
  label = "@{after.trim_suffix("]")}"
  if before.strip_suffix(" [cut ") is some(text) { return (text, :cut(label)) }
  (text, some(count)) = before.trim_suffix(" hidden ").trim_end().cut_last(' ') else panic("{row}")
  (text, :fold(count[1..].to_int() else panic("{row}"), label))
}
