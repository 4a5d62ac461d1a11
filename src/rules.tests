// Checks the rules in NOTES.md on generated files, by reading the overview as a user would.
import json
import unicode
import ./folds { Label }
import ./line_numbers { Margin }
import ./overview
import ./reader
import ./screen { Dimensions, Extent, TooNarrow }

fn printed(file: Str, label: Str, rows: Extent, columns: Extent) -> List<Text> {
  opened = Label.parse(label) else panic("the overview printed a label that can't be read")
  text = overview.draw(reader.parse(file, none), opened, Dimensions { rows, columns }).text()
  text.lines().map(line => copy line)
}

type Name = a | b | c
type Copies = Int where 1 <= it <= 7
type Sort = serial | constant | text(Text) | object | list
data Sample { name: Name, sort: Sort, copies: Copies, children: List<Sample> }

// Writes samples as JSON. Each serial is a different number from 1000 up, so it can be looked for.
type Writer { allows_text: Bool, text: Text = "", entries: Int = 0, serials: List<Int> = [] }

const max_entries = 120

fn Writer.add_all(edit self, samples: [Sample], is_object: Bool) {
  @text.add(if is_object { "\{" } else { "[" })
  for sample in samples {
    for _ in 0..sample.copies {
      if @entries == max_entries { break }
      @entries += 1
      if is_object { @text.add("\"{sample.name}\":") }
      match sample.sort {
        :serial => {
          @serials.push(1000 + @entries)
          @text.add("{1000 + @entries}")
        }
        :text(text) if @allows_text => @text.add(json.encode(text))
        :constant | :text(_) => @text.add("true")
        :object => @add_all(sample.children, true)
        :list => @add_all(sample.children, false)
      }

      @text.add(",")
    }
  }

  @text.add(if is_object { "}" } else { "]" })
}

type Rows = Int where 1 <= it <= 30
type Columns = Int where 1 <= it <= 100

test "the overview fits the screen, and has no control codes" (
  samples: List<Sample>,
  rows: Rows,
  columns: Columns,
  number: u8,
) {
  var file = Writer { allows_text: true }
  file.add_all(samples, true)
  label = "@{number % (file.entries + 1)}"
  lines = printed(file.text, label, rows, columns) catch TooNarrow(e) {
    expect columns < e.enough_columns <= 20
    expect printed(file.text, label, rows, e.enough_columns).size <= rows
    return
  }

  expect 1 <= lines.size <= rows
  for line in lines {
    expect unicode.display_width(line) <= columns
    expect not line.chars.any(c => c.is_unsafe_to_print())
  }
}

test "the overview fits the screen with a margin too, or says what's enough" (
  samples: List<Sample>,
  rows: Rows,
  columns: Columns,
  number: u8,
) {
  set_time_limit(120s)
  var file = Writer { allows_text: true }
  file.add_all(samples, true)
  source = reader.parse_with_lines("\n".repeat(each(0, 9999)) + file.text, none)
  margin = Margin.of(source)
  label = Label { number: number % (file.entries + 1) }
  var limits = Dimensions { rows, columns }
  page = overview.draw(source.root, label, limits, margin) catch TooNarrow(e) {
    expect columns < e.enough_columns <= 20 + margin.width
    limits.columns = e.enough_columns
    overview.draw(source.root, label, limits, margin)
  }

  expect 1 <= page.lines.size <= rows
  expect page.lines.all(line => unicode.display_width(line) <= limits.columns)
}

// With one row there's only room for a fold, and with few columns the titles can't be read.
type UsableRows = Int where 2 <= it <= 30
type UsableColumns = Int where 40 <= it <= 100
data Terminal { rows: UsableRows, columns: UsableColumns }

// What a row says, apart from its note.
data Row { text: Text, hidden: Int = 0, label: Text? = none }

fn read_row(line: Str) -> Row {
  (whole, _) = line.trim().cut_text(" # ")
  (before, some(label)) = whole.cut('@') else return Row { text: whole.cut_text(" (1 of").0 }
  (text, some(count)) = before.trim_suffix(" hidden ").trim_end().cut_last(' ') else panic("{line}")
  hidden = count[1..].to_int() else panic("{line}")
  Row { text: text.cut_text(" (1 of").0, hidden, label: label.trim_suffix("]") }
}

// Counts a row's own entry, and those in its brackets.
fn entries_on(row: Row) -> Int {
  if row.text.starts_with("...") { return 0 }
  value = row.text.cut(' ').1 else ""
  filled = value.count("[") + value.count("\{") - value.count("[]") - value.count("\{}")
  1 + filled + value.count(",")
}

// Opens a label and every label that it leads to, each on the next terminal. Returns how many
// entries were seen.
fn explore(
  file: Str,
  label: Str,
  terminals: [Terminal],
  turn: Int,
  edit serials: List<Int>,
) -> Int {
  terminal = terminals[turn % terminals.size]
  var seen = 0
  for line in printed(file, label, terminal.rows, terminal.columns) {
    if line.contains(" entr") { continue }  // the heading
    row = read_row(line)
    seen += entries_on(row)
    for word in row.text.split_in(ascii_set(" ,[]\{}")) {
      if word.to_int() is some(serial) and serial >= 1000 { serials.push(serial) }
    }

    if row.label is some(inner) {
      expect explore(file, inner, terminals, turn + 1, edit serials) == row.hidden
      seen += row.hidden
    }
  }

  seen
}

test "each fold hides what it says, and the labels lead to every entry once" (
  samples: List<Sample>,
  first: Terminal,
  second: Terminal,
) {
  set_time_limit(120s)
  var file = Writer { allows_text: false }, serials = List<Int>()
  file.add_all(samples, true)
  expect explore(file.text, "@0", [first, second], 0, edit serials) == file.entries
  expect serials.sorted() == file.serials
}

// Two hosts have the same shape exactly when they have the same flags.
data Host { has_a: Bool, has_b: Bool, has_c: Bool, port: Name }

fn Host.shape(self) -> (Bool, Bool, Bool) { (@has_a, @has_b, @has_c) }

fn Host.json(self) -> Text {
  var members: List<Text> = ["\"port\": \"{@port}\""]
  if @has_a { members.push(`"a": 1`) }
  if @has_b { members.push(`"b": [1, 2]`) }
  if @has_c { members.push(`"c": {"d": null}`) }
  "\{{members.join(",")}}"
}

test "no shape is shown twice while a unique one is hidden" (
  hosts: List<Host>,
  terminal: Terminal,
) {
  file = "[{hosts.map(host => host.json()).join(",")}]"
  shown = printed(file, "@0", terminal.rows, terminal.columns)
    .filter_map(line => { (try line.strip_prefix("[")).cut(']').0.to_int() })

  expect shown.is_sorted() and shown.is_empty() == hosts.is_empty()
  has_second_example = Set.of(shown.map(index => hosts[index].shape())).size < shown.size
  for index, host in hosts {
    is_unique = hosts.count(other => other.shape() == host.shape()) == 1
    if is_unique and has_second_example { expect shown.has(index) }
  }
}

test "a file that has no more entries than there are rows isn't folded" (samples: List<Sample>) {
  var file = Writer { allows_text: false }
  file.add_all(samples, true)
  expect printed(file.text, "@0", file.entries + 1, 1000).all(line => not line.contains("@"))
}

test "siblings that each fit on a row aren't folded if each has one" (samples: List<Sample>) {
  var file = Writer { allows_text: false }
  file.add_all(samples, true)
  rows = max(reader.parse(file.text, none).children.size, 1)
  with_heading = if rows < 5 { rows } else { rows + 1 }
  wide = printed(file.text, "@0", with_heading, 10_000)
  columns = try wide.map(line => line.cut_text(" # ").0.size).max()
  narrow = printed(file.text, "@0", with_heading, columns)

  // An example may be opened to make room for its mark, and then its siblings give up their rows.
  expect narrow.any(line => line.starts_with("  "))
    or narrow.map(line => line.cut_text(" # ").0) == wide.map(line => line.cut_text(" # ").0)
}
