// Searches generated files, and follows each "more matches" label to the end. Every screen has to
// be what a slow, plain search expects.
import json
import unicode
import ./entries { Entry, Source }
import ./model { Sample, count_entries, in_full, shapes_inside, title }
import ./ranking
import ./reader { Format }
import ./screen { TooNarrow }
import ./screen_helpers { search_rows }
import ./shapes { Shapes }

data Item { entry: Entry, number: Int, index: Int, parent: Int, path: List<Text>, shape: Text }

fn Item.own_text(self) -> Text {
  if @entry.name.is_empty() { @entry.value } else { title(@entry, @index) }
}

fn add_items(parent: Entry, path: List<Text>, edit items: List<Item>) {
  parent_number = items.size
  for index, shape in shapes_inside(parent) {
    entry = parent.children[index]
    items.push(Item { entry, number: items.size + 1, index, parent: parent_number, path, shape })
    add_items(entry, path + [title(entry, index)], edit items)
  }
}

// Which siblings a label skips is the overview's choice, and walkthrough.tests checks that.
fn items_in_part(root: Entry, number: Int, skipped: Size) -> List<Item> {
  var items = List<Item>()
  add_items(root, [], edit items)
  top = (entries.path_to(root, number) else panic("the file has this number")).reversed()[0]
  if top.entry.children.is_empty() { return items.filter(item => item.number == number) }
  var hidden = ranking.rank(top, Shapes(root)).siblings[skipped..].map(each => each.place.number)
  for item in items {
    if hidden.has(item.parent) { hidden.push(item.number) }
  }

  items.filter(item => hidden.has(item.number))
}

// Returns the position of the first of each key, rarest key first.
fn rarest_firsts(keys: [Text]) -> List<Int> {
  List
    .filled_by(keys.size, at => at)
    .filter(at => keys.find(keys[at]) == at)
    .sorted_by(at => (keys.count(key => key == keys[at]), at))
}

fn positions_in_order(found: [Item]) -> List<Int> {
  texts = found.map(item => item.own_text())
  var order = rarest_firsts(found.map(item => copy item.shape))
  for at in rarest_firsts(texts) {
    if not order.any(earlier => texts[earlier] == texts[at]) { order.push(at) }
  }

  for at in 0..found.size { order.push_unique(at) }
  order
}

fn cut(text: Str, columns: Int) -> Text {
  if text.size <= columns { text } else { text[..columns - 3] + "..." }
}

fn with_tag(text: Str, tag: Str, columns: Int) -> Text { cut(text, columns - tag.size) + tag }

fn with_fold(text: Str, hidden: Int, label: Str, columns: Int) -> Text {
  tag = if columns < 60 { " +{hidden} {label}" } else { " [{hidden} hidden {label}]" }
  with_tag(text, tag, columns)
}

fn Item.row(self, copies: Int, columns: Int) -> Text {
  lead = "{2 * @number + 1} in @{@parent}: "
  whole = lead + in_full(@entry, @index)
  row = if whole.size <= columns {
    whole
  } else if @entry.children.is_empty() {
    with_tag(whole, " [cut @{@number}]", columns)
  } else {
    with_fold(lead + title(@entry, @index), count_entries(@entry) - 1, "@{@number}", columns)
  }

  remarks: List<Text> = [if copies > 1 { "x{copies}" } else { "" }, @path.join(" > ")]
  note = remarks.filter(remark => not remark.is_empty()).join("; ")
  if note.is_empty() or row.size + 11 > columns { row } else { cut("{row} # {note}", columns) }
}

table Wanted | text: Str {
  digit      | "1"
  name       | "A"
  constant   | "true"
  space      | " "
  long       | "x\""
}

type Rows = Int where 2 <= it <= 12
type Columns = Int where 30 <= it <= 100
data Terminal { rows: Rows, columns: Columns }

fn follow_labels(source: Source, wanted: Str, part: Str, items: [Item], terminals: [Terminal]) {
  found = items.filter(item => item.own_text().upper_ascii().contains(wanted.upper_ascii()))
  texts = found.map(item => item.own_text())
  order = positions_in_order(found)
  var label: Text = part, done = 0, turn = 0
  loop {
    Terminal { rows, columns } = terminals[turn % terminals.size]
    lines = search_rows(source, wanted, label, rows, columns)
    left = found.size - done
    var expected = List<Text>()
    if rows >= 5 or left == 0 {
      more: Str = if turn > 0 { " more" } else { "" }
      expected.push("{left}{more} {if left == 1 { "match" } else { "matches" }}")
    }

    count = if expected.size + left <= rows { left } else { rows - expected.size - 1 }
    for at in order[done..done + count].sorted() {
      expected.push(found[at].row(texts.count(text => text == texts[at]), columns))
    }

    done += count
    turn += 1
    label = "{part}/{done}"
    if count < left {
      expected.push(with_fold("... more matches", left - count, label, columns))
    }

    expect lines == expected
    if count == left { return }
  }
}

test "a search of a file shows every match once, in order and with its line" (
  samples: List<Sample>,
  format: Format,
  wanted: Wanted,
  terminals: [Terminal; 2],
) {
  set_time_limit(120s)
  root = model.build(samples, format)
  source = reader.parse_with_lines(model.spread_text(root, format), none)
  follow_labels(source, wanted.text, "@0", items_in_part(root, 0, 0), terminals)
}

test "a search of a part shows just the matches in it" (
  samples: List<Sample>,
  format: Format,
  wanted: Wanted,
  terminals: [Terminal; 2],
  choice: (u8, u8),
) {
  set_time_limit(120s)
  root = model.build(samples, format)
  source = reader.parse_with_lines(model.spread_text(root, format), none)
  number = choice.0 % root.size
  top = try (try entries.path_to(root, number)).last()
  skipped = choice.1 % max(top.entry.children.size, 1)
  part = if skipped == 0 { "@{number}" } else { "@{number}+{skipped}" }
  follow_labels(source, wanted.text, part, items_in_part(root, number, skipped), terminals)
}

type AnyRows = Int where 1 <= it <= 12
type AnyColumns = Int where 1 <= it <= 70

test "a search fits any screen, or says what's enough, and has no control codes" (
  members: List<(Text, Text)>,
  rows: AnyRows,
  columns: AnyColumns,
) {
  written = members.map(((name, value)) => {
    "{json.encode("{name}日")}: [{json.encode("{value}\u{9b}日")}]"
  })

  source = reader.parse_with_lines("\{{written.join(",\n")}}", none)
  var used_columns = Int(columns)
  lines = search_rows(source, "日", "@0", rows, columns) catch TooNarrow(e) {
    expect columns < e.enough_columns <= 30
    used_columns = e.enough_columns
    search_rows(source, "日", "@0", rows, used_columns)
  }

  expect 1 <= lines.size <= rows
  for line in lines {
    expect unicode.display_width(line) <= used_columns
    expect not line.chars.any(c => c.is_unsafe_to_print())
  }
}
