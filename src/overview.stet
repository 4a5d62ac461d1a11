// Draws the overview. A row holds one entry, one fold, or an entry with a fold for what's inside.
import ./entries { Entry, Place }
import ./folds { Fold }
import ./plan { Plan, Section }
import ./screen { Dimensions, Screen, ellipsis, fit, printable, width }
import ./shapes { Shapes }
import ./wording

// With fewer rows than this, the heading's row is better spent on an entry.
const min_rows_for_heading = 5

// With fewer columns than this, a fold is written as `+12 @3` and not as `[12 hidden @3]`.
const min_columns_for_words = 60

const indent_columns = 2

// A fold's count and label are never cut, so a screen can be too narrow for them.
pub data TooNarrow { enough_columns: Int }

pub fn draw(root: Entry, limits: Dimensions) -> Screen {
  claim if succeeds { result.limits == limits }

  var page = Page { screen: Screen(limits), file_size: root.size }
  top = Place.root(root)
  if limits.rows >= min_rows_for_heading or root.size == 1 { page.add_text(heading(top)) }
  if root.size > 1 {
    layout = plan.make(top, Shapes(root), page.screen.rows_left(), (section, rank) => {
      can_open(section, rank, limits.columns)
    })

    page.add_section(layout, layout.section(top) else panic("the top is always opened"))
  }

  page.screen
}

fn heading(top: Place) -> Text { (top.entry.size - 1).with_noun("entry", "entries") }

// Indentation may take a third of the screen. What's deeper is reached by its label.
fn can_open(section: Section, rank: Int, columns: Int) -> Bool {
  (section.depth + 1) * indent_columns <= columns / 3 and whole_row(section, rank, columns) is none
}

fn indent(section: Section) -> Text { " ".repeat(section.depth * indent_columns) }

// Says how many siblings an example stands for.
fn alike_mark(section: Section, rank: Int) -> Text {
  count = section.ranking.group(section.ranking.siblings[rank]).count
  if section.ranking.is_example(rank) and count > 1 { " (1 of {count} alike)" } else { "" }
}

// Returns the row that shows an entry with all that's in it, if that fits.
fn whole_row(section: Section, rank: Int, columns: Int) -> Text? {
  // A character has at most four bytes.
  text = try wording.whole(section.ranking.siblings[rank].place, columns.saturating_mul(4))
  row = printable(indent(section) + text)
  if width(row) + alike_mark(section, rank).size <= columns { row } else { none }
}

type Page { screen: Screen, file_size: Int }

fn Page.columns(self) -> Int { @screen.limits.columns }

fn Page.add_text(edit self, text: Str) { @screen.add(fit(text, @columns())) }

fn Page.add_section(edit self, layout: Plan, section: Section) {
  for rank in section.shown_ranks() {
    place = section.ranking.siblings[rank].place
    mark: Text = if section.has_fold() { alike_mark(section, rank) } else { "" }
    title = indent(section) + wording.title(place)
    if layout.section(place) is some(inner) {
      @add_text(title + mark)
      @add_section(layout, inner)
    } else if whole_row(section, rank, @columns()) is some(row) {
      @add_text(row + mark)
    } else if place.entry.size == 1 {
      @add_text(title + mark)
    } else {
      @add_fold(title + mark, Fold.inside(place))
    }
  }

  if section.has_fold() {
    count = section.ranking.siblings.size - section.end
    @add_fold("{indent(section)}{ellipsis} {count} more", Fold.after(section.ranking, section.end))
  }
}

// The title is cut to make room for the count and the label.
fn Page.add_fold(edit self, title: Str, fold: Fold) {
  tag = if @columns() >= min_columns_for_words {
    "[{fold.hidden} hidden {fold.label.text()}]"
  } else {
    "+{fold.hidden} {fold.label.text()}"
  }

  // A short tag has three numbers, none of them above the file's size, and four other characters.
  if tag.size > @columns() {
    fail TooNarrow { enough_columns: 3 * "{@file_size}".size + 4 }
  }

  start = fit(title, @columns() - tag.size - 1)
  @screen.add(if start.is_empty() { tag } else { "{start} {tag}" })
}
