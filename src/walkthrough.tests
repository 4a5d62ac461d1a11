// Reads the overview of a generated file as a user would, and opens every label that it leads to.
// Each row, and each number on it, has to be what model.tests expects.
import ./entries { Entry }
import ./line_numbers { Margin, no_margin }
import ./model { Sample, count_entries, in_full, shapes_inside, title }
import ./reader { Format }
import ./screen_helpers { Row, Terminal, overview_rows, read_row }

fn Row.says(self, text: Str) -> Bool {
  @text == text or (@text.strip_suffix("...") is some(start) and text.starts_with(start))
}

// The children of one container. `unseen` has those that no row has shown yet, on any screen.
data Siblings {
  parent_number: Int,
  path: List<Text>,
  entries: List<Entry>,
  shapes: List<Text>,
  unseen: List<Int>,
  marked_shapes: Set<Text> = Set(),
}

fn Siblings.inside(parent: Entry, parent_number: Int, take path: List<Text>) -> Siblings {
  Siblings {
    parent_number,
    path,
    entries: parent.children,
    shapes: shapes_inside(parent),
    unseen: List.filled_by(parent.children.size, index => index),
  }
}

fn Siblings.number(self, index: Int) -> Int {
  @parent_number + 1 + @entries[..index].sum(count_entries)
}

fn Siblings.count_alike(self, index: Int) -> Int { @shapes.count(shape => shape == @shapes[index]) }

fn Siblings.count_shapes(self, indexes: [Int]) -> Int {
  Set.of(indexes.map(index => @shapes[index][..])).size
}

fn Siblings.unseen_entries(self) -> Int { @unseen.sum(index => count_entries(@entries[index])) }

// Finds the unseen sibling that a row shows, from `first` on, and notes that it has been seen.
fn Siblings.see(edit self, row: Row, first: Int, is_in_full: Bool) -> Int {
  for at, index in copy @unseen {
    if index < first { continue }
    text = if is_in_full { in_full(@entries[index], index) } else { title(@entries[index], index) }
    is_marked = not row.says(text) and row.text.starts_with(text + " (")
    if not (row.says(text) or is_marked) { continue }
    if is_marked {
      expect row.says("{text} (1 of {@count_alike(index)} alike)") and @count_alike(index) > 1
      expect not @marked_shapes.has(@shapes[index])
      @marked_shapes.add(@shapes[index])
    }

    _ = @unseen.remove(at)
    return index
  }

  panic("no unseen sibling from {first} on is shown as {row.text}")
}

fn Siblings.expect_unique_shapes_first(self) {
  seen = List.filled_by(@entries.size, index => index).filter(index => not @unseen.has(index))
  if @count_shapes(seen) < seen.size { expect @unseen.all(index => @count_alike(index) > 1) }
}

fn Siblings.fold_title(self) -> Text {
  shapes = @count_shapes(@unseen)
  if shapes == @unseen.size { return "... {@unseen.size} more" }
  if shapes == 1 {
    "... {@unseen.size} more alike"
  } else {
    "... {@unseen.size} more in {shapes} shapes"
  }
}

fn Siblings.expect_heading(self, line: Str) {
  count = @unseen_entries()
  more: Str = if @unseen.size < @entries.size { " more" } else { "" }
  total = "{count}{more} {if count == 1 { "entry" } else { "entries" }}"
  text = line.trim_suffix(" (to see a fold: --open @LABEL)")
  if text.strip_prefix("{total} in ...") is some(end) {
    expect @path.join(" > ").ends_with(end)
  } else {
    expect text == if @path.is_empty() { total } else { "{total} in {@path.join(" > ")}" }
  }
}

// Opens each label on the next of its terminals, with the next of its margins.
type User {
  file: Entry,
  terminals: List<Terminal>,
  margins: List<Margin> = [no_margin],
  turn: Int = 0,
}

// A file that's shown with line numbers was written by `spread_text`.
fn line_of(number: Int) -> Int { 2 * number + 1 }

fn User.next_margin_width(self) -> Int {
  if @margins[@turn % @margins.size] == no_margin { return 0 }
  "{line_of(count_entries(@file) - 1)} ".size
}

fn expect_line(margin: Str, number: Int) {
  expect margin.is_empty() or margin.trim_start() == "{line_of(number)} "
}

fn User.open(edit self, label: Str) -> List<Text> {
  terminal = @terminals[@turn % @terminals.size]
  margin = @margins[@turn % @margins.size]
  @turn += 1
  overview_rows(@file, label, terminal.rows, terminal.columns, margin)
}

fn User.open_fold(edit self, label: Str, take siblings: Siblings) {
  has_heading = @terminals[@turn % @terminals.size].rows >= 5
  width = @next_margin_width()
  var lines = @open(label)
  if has_heading { siblings.expect_heading(lines.remove(0)) }
  rows = lines.map(line => read_row(line, width))
  @read_section(rows, siblings, 0)
}

fn User.open_value(edit self, label: Str, number: Int) -> Text {
  width = @next_margin_width()
  lines = @open(label)
  expect_line(lines[0][..width], number)
  expect lines[1..].all(line => line[..width].is_blank())
  text = lines.map(line => line[width..]).join("")
  (start, some(next)) = text.cut_text(" [cut ") else return text
  start + @open_value(next.trim_suffix("]"), number)
}

fn User.read_section(edit self, rows: [Row], take siblings: Siblings, depth: Int) {
  var at = 0, first = 0
  while at < rows.size {
    row = rows[at]
    expect row.depth == depth
    if row.text.starts_with("... ") { break }
    inner = rows[at + 1..].first_items(
      rows[at + 1..].find_where(next => next.depth <= depth) else rows.size
    )
    index = siblings.see(row, first, is_in_full: inner.is_empty() and row.tag is not :fold(_, _))
    entry = siblings.entries[index]
    number = siblings.number(index)
    expect_line(row.margin, number)
    path = siblings.path + [title(entry, index)]
    match row.tag {
      :plain => if inner.is_empty() {
        expect not row.text.ends_with("...")
      } else {
        @read_section(inner, Siblings.inside(entry, number, path), depth + 1)
      }
      :fold(hidden, label) => {
        expect inner.is_empty() and hidden == count_entries(entry) - 1
        @open_fold(label, Siblings.inside(entry, number, path))
      }
      :cut(label) => {
        expect inner.is_empty() and @open_value(label, number) == in_full(entry, index)
      }
    }

    at += 1 + inner.size
    first = index + 1
  }

  siblings.expect_unique_shapes_first()
  if siblings.unseen.is_empty() {
    expect at == rows.size
    return
  }

  expect at == rows.size - 1 and rows[at].says(siblings.fold_title())
  expect rows[at].margin.is_blank()
  :fold(hidden, label) = rows[at].tag else panic("a fold has no label: {rows[at].text}")
  expect hidden == siblings.unseen_entries()
  @open_fold(label, siblings)
}

fn walk_through(samples: [Sample], format: Format, take terminals: List<Terminal>) {
  root = model.build(samples, format)
  if root.children.is_empty() { return }
  var user = User { file: reader.parse(model.file_text(root), none), terminals }
  user.open_fold("@0", Siblings.inside(root, 0, []))
}

test "every row, count and label of a JSON file's overview is right" (
  samples: List<Sample>,
  first: Terminal,
  second: Terminal,
) {
  set_time_limit(120s)
  walk_through(samples, :json, [first, second])
}

test "every row, count and label of a block file's overview is right" (
  samples: List<Sample>,
  first: Terminal,
  second: Terminal,
) {
  set_time_limit(120s)
  walk_through(samples, :blocks, [first, second])
}

test "each row has its entry's line, and a label opens the same part with or without it" (
  samples: List<Sample>,
  format: Format,
  first: Terminal,
  second: Terminal,
) {
  set_time_limit(120s)
  root = model.build(samples, format)
  if root.children.is_empty() { return }
  source = reader.parse_with_lines(model.spread_text(root, format), none)
  margins = each([true, true], [true, false], [false, true])
    .map(is_numbered => if is_numbered { Margin.of(source) } else { no_margin })
  var user = User { file: source.root, terminals: [first, second], margins }
  user.open_fold("@0", Siblings.inside(root, 0, []))
}
