// Draws the overview. A row holds one entry, one fold, or an entry with a fold for what's inside.
import ./entries { Entry, Place }
import ./entry_rows { Frame }
import ./folds { Fold, Label }
import ./line_numbers { Margin, no_margin }
import ./long_values
import ./notes
import ./plan { Plan, Section }
import ./row_text { ends_with_fold, min_rows_for_heading }
import ./screen {
  Dimensions, Extent, Screen, TooNarrow, ellipsis, fit, fit_end, fits, is_plain, width,
}
import ./summaries
import ./wording

// The count and the label of any fold fit in this many, after any margin.
const ample_columns = 80

const indent_columns = 2
const hint = " (to see a fold: --open @LABEL)"

// The file has no such part, so the label is mistyped or the file has changed.
pub data UnknownLabel {}

// Draws the part of the file that a label names. @0 is all of it.
pub fn draw(root: Entry, label: Label, limits: Dimensions, margin: Margin = no_margin) -> Screen {
  claim if succeeds { result.limits == limits }

  // A fold's label is never refused as unknown, and a wide screen can always open it.
  claim if label.is_in(root) { never (fails UnknownLabel) }
  claim if label.is_in(root) and limits.columns >= ample_columns { succeeds }

  // The screen has just the rows of the page for this file and label, which account for every
  // entry.
  claim before container_page(trail, opened, _, used) {
    identical(trail[0].entry, root) and opened == label and used == margin
  }

  claim if succeeds and label.is_in(root) {
    any container_page(_, _, _, _) returned page { result.lines == page.rows }
  }

  // A single value has this margin too, and its rows are all of the screen.
  claim before long_values.wrap(_, opened, _, used) { opened == label and used == margin }
  claim if succeeds {
    every long_values.wrap(_, _, _, _) returned wrapped { wrapped == result.lines }
  }

  path = entries.path_to(root, label.number) else fail UnknownLabel {}
  top = path[path.size - 1]
  is_value = top.entry.children.is_empty() and (path.size > 1 or not top.entry.kind.is_container)
  rows = if is_value {
    text: Text = if path.size == 1 { top.entry.value } else { wording.leaf(top) }
    long_values.wrap(text, label, limits, margin) else fail UnknownLabel {}
  } else {
    container_page(path, label, limits, margin).rows
  }

  var screen = Screen(limits)
  for row in take rows { screen.add(row) }
  screen
}

// `path` leads from the root to the container.
fn container_page(path: [Place], label: Label, limits: Dimensions, margin: Margin) -> Page {
  proved require path.size > 0 and path[path.size - 1].is_in(path[0].entry)
  proved require path[path.size - 1].number == label.number
  claim if succeeds {
    result.rows.size <= limits.rows and result.columns == limits.columns
  }

  claim if label.is_in(path[0].entry) { never (fails UnknownLabel) }
  claim if limits.columns >= ample_columns { never (fails TooNarrow) }

  // What's shown and what's hidden add up to the container, or to what the opened fold said it hid.
  claim if succeeds and label.skipped == 0 { result.entries == path[path.size - 1].entry.size - 1 }
  claim every fold: Fold {
    if succeeds and fold.label == label and fold.is_true_of(path[0].entry) {
      result.entries == fold.hidden
    }
  }

  root = path[0].entry
  top = path[path.size - 1]
  var page = Page { root, margin, columns: limits.columns }
  if root.size == 1 and label.skipped == 0 {
    page.add_heading(path, label)
    return page
  }

  if label.skipped >= top.entry.children.size { fail UnknownLabel {} }
  if page.room() < 1 { fail page.too_narrow() }

  has_heading = limits.rows >= min_rows_for_heading
  var layout = plan.make(
    root,
    top,
    label.skipped,
    limits.rows - Int(has_heading),
    (section, rank) => { can_open(section, rank, limits.columns, margin) },
  )

  section = layout.take_section(top) else panic("the top is always opened")
  page.add_section(edit layout, section)
  if has_heading { page.add_heading(path, label) }
  page
}

// Says which part of the file this is, and how many entries it has.
fn heading(path: [Place], label: Label, count: Int, has_folds: Bool, columns: Extent) -> Text {
  claim fits(result, columns)

  more: Str = if label.skipped > 0 { "more " } else { "" }
  total = count.with_noun("{more}entry", "{more}entries")
  var text = copy total
  if path.size > 1 {
    // If the path is too long, its end says the most.
    titles = path[1..].map(wording.title).join(" > ")
    text = "{total} in {fit_end(titles, columns - total.size - " in ".size)}"
  }

  if has_folds and width(text) + hint.size <= columns { text.add(hint) }
  fit(text, columns)
}

// Indentation may take a third of the screen. What's deeper is reached by its label.
fn can_open(section: Section, rank: Int, columns: Extent, margin: Margin) -> Bool {
  if (section.depth + 1) * indent_columns > columns / 3 { return false }
  frame = Frame.in_overview(columns, margin.width, indent(section), alike_mark(section, rank))
  frame.whole(section.ranking.siblings[rank].place) is none
}

fn indent(section: Section) -> Text {
  claim is_plain(result)

  " ".repeat(section.depth * indent_columns)
}

// Says how many siblings an example stands for.
fn alike_mark(section: Section, rank: Int) -> Text {
  claim is_plain(result)

  count = section.ranking.group(section.ranking.siblings[rank]).count
  if section.ranking.is_example(rank) and count > 1 { " (1 of {count} alike)" } else { "" }
}

// `entries` counts those that the rows show, and those that their folds say they hide.
type Page {
  root: read Entry,
  margin: read Margin,
  columns: Extent,
  rows: List<Text> = [],
  entries: Int = 0,
  has_folds: Bool = false,
}
  claim every row in @rows { fits(row, @columns) }

// The columns that a row has after its margin.
fn Page.room(self) -> Int { @columns - @margin.width }

// A short tag has three numbers, none of them above the file's size, and four other characters.
fn Page.too_narrow(self) -> TooNarrow {
  TooNarrow { enough_columns: @margin.width + 3 * "{@root.size}".size + 4 }
}

fn Page.add_heading(edit self, path: [Place], label: Label) {
  claim @rows.size == old @rows.size + 1 and @rows[1..] == old @rows

  @rows.insert(0, heading(path, label, @entries, @has_folds, @columns))
}

// `lead` is what the row has in the margin.
fn Page.add_text(edit self, lead: Str, text: Str) {
  proved require fits(lead, @margin.width) and fits(text, @room())

  @rows.push(lead + text)
}

// Adds a note to the last row, in the columns that it has left.
fn Page.add_note(edit self, remarks: [Text]) {
  claim @rows.size == old @rows.size

  // It never cuts a count or a label.
  claim every at, row in old @rows { @rows[at].starts_with(row) }

  row_text.add_note(edit @rows[@rows.size - 1], remarks, @columns)
}

fn Page.add_section(edit self, edit layout: Plan, section: Section) {
  proved require section.ranking.is_of(@root) and layout.has_only_whole_sections(@root)
  proved require @room() >= 0
  claim layout.has_only_whole_sections(@root)
  claim @columns == old @columns and identical(@root, old @root) and identical(@margin, old @margin)
  claim if @columns >= ample_columns { succeeds }
  claim if succeeds {
    @rows.size + layout.rows() == old @rows.size + (old layout).rows() + section.rows()
  }

  claim if succeeds {
    @entries == old @entries + section.ranking.entries_from(section.start)
  }

  ranks = section.shown_ranks()
  for done, rank in ranks {
    invariant layout.has_only_whole_sections(@root)
    invariant @rows.size + layout.rows() == old @rows.size + (old layout).rows() + done
    invariant @entries == old @entries + ranks[..done].sum(each => section.size_at(each))

    place = section.ranking.siblings[rank].place
    proof entries.child_is_in(@root, section.ranking.parent, place)
    inner = layout.take_section(place)
    @add_sibling(section, rank, is_open: inner is not none)
    if inner is some(opened) {
      proof entries.numbers_are_unique(@root, opened.ranking.parent, place)
      @add_section(edit layout, opened)
    }
  }

  if section.has_fold() { @add_folded_siblings(section) }
}

fn Page.add_folded_siblings(edit self, section: Section) {
  proved require section.ranking.is_of(@root) and section.has_fold()
  claim if @columns >= ample_columns { succeeds }
  claim if succeeds { @rows.size == old @rows.size + 1 }
  claim if succeeds {
    @entries == old @entries + section.ranking.entries_from(section.end)
  }

  claim if succeeds {
    @rows.last() is some(row) and row.starts_with(@margin.blank())
  }

  // The label starts at the first sibling that isn't shown.
  claim before Page.add_fold(_, _, _, fold) {
    fold.label.number == section.ranking.parent.number and fold.label.skipped == section.end
  }

  title = "{indent(section)}{ellipsis} {summaries.title(section.ranking, section.end)}"
  fold = Fold.after(section.ranking, section.end)
  proof a_tag_fits_in_ample_columns(@root, fold, @margin)
  text = row_text.folded(title, fold.hidden, fold.label.text(), @room(), @columns)
    else fail @too_narrow()
  @add_fold(@margin.blank(), text, fold)
  @add_note(summaries.remarks(section.ranking, section.end))
}

fn Page.add_sibling(edit self, section: Section, rank: Int, is_open: Bool) {
  proved require section.start <= rank < section.end
  proved require section.ranking.siblings[rank].place.is_in(@root) and @room() >= 0
  claim if @columns >= ample_columns { succeeds }
  claim if succeeds { @rows.size == old @rows.size + 1 }
  claim if succeeds {
    @entries == old @entries + if is_open { 1 } else { section.size_at(rank) }
  }

  // The row starts with all of its own entry's line, however much else is cut.
  claim if succeeds {
    @rows.last() is some(row)
      and row.starts_with(@margin.for_entry(section.ranking.siblings[rank].place.number))
  }

  // A closed container's label is its own, and not that of another with as many entries.
  claim before Page.add_fold(_, _, _, fold) {
    fold.label.number == section.ranking.siblings[rank].place.number and fold.label.skipped == 0
  }

  place = section.ranking.siblings[rank].place
  lead = @margin.for_entry(place.number)
  mark: Text = if section.has_fold() { alike_mark(section, rank) } else { "" }
  frame = Frame.in_overview(@columns, @margin.width, indent(section), mark)
  var is_folded = false
  @entries += 1
  if is_open {
    @add_text(lead, fit(frame.title(place), @room()))
  } else {
    row = frame.row(place) else fail @too_narrow()
    if row.fold is some(fold) {
      @add_fold(lead, row.text, fold)
      is_folded = true
    } else {
      @add_text(lead, row.text)
      @entries += place.entry.size - 1
    }
  }

  @add_note(notes.on_sibling(section.ranking, rank, is_folded))
}

proof fn a_tag_fits_in_ample_columns(root: Entry, fold: Fold, margin: Margin) {
  require fold.is_true_of(root)
  claim margin.width + "[{fold.hidden} hidden {fold.label.text()}]".size <= ample_columns

  prove "{fold.hidden}".size <= 17
  prove "{fold.label.number}".size <= 17

  // A list can't have as many items as a Size can count.
  prove fold.label.skipped < 10_000_000_000_000_000
  prove "{fold.label.skipped}".size <= 16
}

// `text` is the rest of the fold's row.
fn Page.add_fold(edit self, lead: Str, text: Str, fold: Fold) {
  proved require fold.is_true_of(@root) and fits(lead, @margin.width)
  proved require fits(text, @room()) and ends_with_fold(text, fold.hidden, fold.label.text())
  claim @rows.size == old @rows.size + 1 and @entries == old @entries + fold.hidden
  claim @rows.last() is some(row)
    and (row.ends_with("[{fold.hidden} hidden {fold.label.text()}]")
      or row.ends_with("+{fold.hidden} {fold.label.text()}"))

  @add_text(lead, text)
  @entries += fold.hidden
  @has_folds = true
}
