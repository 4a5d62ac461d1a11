// Checks the rules in NOTES.md on generated files, by reading the overview as a user would.
import json
import unicode
import ./entries { Entry }
import ./line_numbers { Margin }
import ./reader
import ./screen { TooNarrow }
import ./screen_helpers { Terminal, overview_rows, read_row }

type Name = a | b | c
type Copies = Int where 1 <= it <= 7
type Sort = serial | constant | text(Text) | object | list
data Sample { name: Name, sort: Sort, copies: Copies, children: List<Sample> }

// Writes samples as JSON. Each serial is a different number from 1000 up, so it can be looked for.
type Writer { allows_text: Bool, text: Text = "", entries: Int = 0, serials: List<Int> = [] }

const max_entries = 120

fn Writer.add_all(edit self, samples: [Sample], is_object: Bool) {
  @text.add(if is_object { "\{" } else { "[" })
  for sample in samples {
    for _ in 0..sample.copies {
      if @entries == max_entries { break }
      @entries += 1
      if is_object { @text.add("\"{sample.name}\":") }
      match sample.sort {
        :serial => {
          @serials.push(1000 + @entries)
          @text.add("{1000 + @entries}")
        }
        :text(text) if @allows_text => @text.add(json.encode(text))
        :constant | :text(_) => @text.add("true")
        :object => @add_all(sample.children, true)
        :list => @add_all(sample.children, false)
      }

      @text.add(",")
    }
  }

  @text.add(if is_object { "}" } else { "]" })
}

fn Writer.root(self) -> Entry { reader.parse(@text, none) }

type Rows = Int where 1 <= it <= 30
type Columns = Int where 1 <= it <= 100

test "the overview fits the screen, and has no control codes" (
  samples: List<Sample>,
  rows: Rows,
  columns: Columns,
  number: u8,
) {
  var file = Writer { allows_text: true }
  file.add_all(samples, true)
  label = "@{number % (file.entries + 1)}"
  lines = overview_rows(file.root(), label, rows, columns) catch TooNarrow(e) {
    expect columns < e.enough_columns <= 20
    expect overview_rows(file.root(), label, rows, e.enough_columns).size <= rows
    return
  }

  expect 1 <= lines.size <= rows
  for line in lines {
    expect unicode.display_width(line) <= columns
    expect not line.chars.any(c => c.is_unsafe_to_print())
  }
}

test "the overview fits the screen with a margin too, or says what's enough" (
  samples: List<Sample>,
  rows: Rows,
  columns: Columns,
  number: u8,
) {
  set_time_limit(120s)
  var file = Writer { allows_text: true }
  file.add_all(samples, true)
  source = reader.parse_with_lines("\n".repeat(each(0, 9999)) + file.text, none)
  margin = Margin.of(source)
  label = "@{number % (file.entries + 1)}"
  var used_columns = Int(columns)
  lines = overview_rows(source.root, label, rows, columns, margin) catch TooNarrow(e) {
    expect columns < e.enough_columns <= 20 + margin.width
    used_columns = e.enough_columns
    overview_rows(source.root, label, rows, used_columns, margin)
  }

  expect 1 <= lines.size <= rows
  expect lines.all(line => unicode.display_width(line) <= used_columns)
}

// Counts a row's own entry, and those in its brackets.
fn entries_on(text: Str) -> Int {
  if text.starts_with("...") { return 0 }
  value = text.cut(' ').1 else ""
  filled = value.count("[") + value.count("\{") - value.count("[]") - value.count("\{}")
  1 + filled + value.count(",")
}

// Opens a label and every label that it leads to, each on the next terminal. Returns how many
// entries were seen.
fn explore(
  root: Entry,
  label: Str,
  terminals: [Terminal],
  turn: Int,
  edit serials: List<Int>,
) -> Int {
  terminal = terminals[turn % terminals.size]
  var seen = 0
  for line in overview_rows(root, label, terminal.rows, terminal.columns) {
    if line.contains(" entr") { continue }  // the heading
    row = read_row(line)
    (text, _) = row.text.cut_text(" (1 of")
    seen += entries_on(text)
    for word in text.split_in(ascii_set(" ,[]\{}")) {
      if word.to_int() is some(serial) and serial >= 1000 { serials.push(serial) }
    }

    expect row.tag is not :cut(_)
    if row.tag is :fold(hidden, inner) {
      // A user may leave out the @.
      expect explore(root, inner.trim_prefix("@"), terminals, turn + 1, edit serials) == hidden
      seen += hidden
    }
  }

  seen
}

test "each fold hides what it says, and the labels lead to every entry once" (
  samples: List<Sample>,
  first: Terminal,
  second: Terminal,
) {
  set_time_limit(120s)
  var file = Writer { allows_text: false }, serials = List<Int>()
  file.add_all(samples, true)
  expect explore(file.root(), "@0", [first, second], 0, edit serials) == file.entries
  expect serials.sorted() == file.serials
}

// Two hosts have the same shape exactly when they have the same flags.
data Host { has_a: Bool, has_b: Bool, has_c: Bool, port: Name }

fn Host.shape(self) -> (Bool, Bool, Bool) { (@has_a, @has_b, @has_c) }

fn Host.json(self) -> Text {
  var members: List<Text> = ["\"port\": \"{@port}\""]
  if @has_a { members.push(`"a": 1`) }
  if @has_b { members.push(`"b": [1, 2]`) }
  if @has_c { members.push(`"c": {"d": null}`) }
  "\{{members.join(",")}}"
}

test "no shape is shown twice while a unique one is hidden" (
  hosts: List<Host>,
  terminal: Terminal,
) {
  file = "[{hosts.map(host => host.json()).join(",")}]"
  shown = overview_rows(reader.parse(file, none), "@0", terminal.rows, terminal.columns)
    .filter_map(line => { (try line.strip_prefix("[")).cut(']').0.to_int() })

  expect shown.is_sorted() and shown.is_empty() == hosts.is_empty()
  has_second_example = Set.of(shown.map(index => hosts[index].shape())).size < shown.size
  for index, host in hosts {
    is_unique = hosts.count(other => other.shape() == host.shape()) == 1
    if is_unique and has_second_example { expect shown.has(index) }
  }
}

test "a file that has no more entries than there are rows isn't folded" (samples: List<Sample>) {
  var file = Writer { allows_text: false }
  file.add_all(samples, true)
  expect overview_rows(file.root(), "@0", file.entries + 1, 1000)
    .all(line => not line.contains("@"))
}

test "siblings that each fit on a row aren't folded if each has one" (samples: List<Sample>) {
  var file = Writer { allows_text: false }
  file.add_all(samples, true)
  rows = max(file.root().children.size, 1)
  with_heading = if rows < 5 { rows } else { rows + 1 }
  wide = overview_rows(file.root(), "@0", with_heading, 10_000)
  columns = try wide.map(line => line.cut_text(" # ").0.size).max()
  narrow = overview_rows(file.root(), "@0", with_heading, columns)

  // An example may be opened to make room for its mark, and then its siblings give up their rows.
  expect narrow.any(line => line.starts_with("  "))
    or narrow.map(line => line.cut_text(" # ").0) == wide.map(line => line.cut_text(" # ").0)
}
