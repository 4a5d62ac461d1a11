// Generates files in both formats, and says plainly what NOTES.md and README.md expect of them.
// It uses none of the program's logic, only its type for an entry.
import ./entries { Entry }
import ./reader { Format }

type Name = a | b | c
type Copies = Int where 1 <= it <= 7

// `many_names` gives about as many differently named values as it takes to make a lookup table.
type Sort = serial | constant | long | many_names | record | list
pub data Sample { name: Name, sort: Sort, copies: Copies, children: List<Sample> }

const max_entries = 100

type Builder { format: Format, entries: Int = 0, has_many_names: Bool = false }

pub fn build(samples: [Sample], format: Format) -> Entry {
  var builder = Builder { format }
  children = builder.build_all(samples, is_list: false, is_value: false)
  Entry(if format is :json { :object } else { :block }, "", children: children)
}

// `is_value` says that they're after an equals sign, where a block has no words before its brace.
fn Builder.build_all(edit self, samples: [Sample], is_list: Bool, is_value: Bool) -> List<Entry> {
  var built = List<Entry>(), contents = List<List<Entry>>()
  for sample in samples {
    if sample.sort is :many_names and not is_list and not @has_many_names {
      @has_many_names = true
      for n in 0..97 + sample.copies { built.push(@plain("k{n}", "{n % 2}")) }
    }

    for _ in 0..sample.copies {
      if @entries == max_entries { break }
      @entries += 1
      name: Text = if is_list { "" } else { sample.name.name }
      match sample.sort {
        :serial => built.push(@plain(name, "{1000 + @entries}"))
        :constant | :many_names => built.push(@plain(name, "true"))
        :long => built.push(@plain(name, "\"{1000 + @entries}{"x".repeat(20 * sample.copies)}\""))
        :record | :list => {
          children =
            @build_all(sample.children, sample.sort is :list, is_value or sample.sort is :list)

          // Containers have the same title only if they're the same, so a row says which it shows.
          contents.push_unique(children)
          tag = "{2 * (contents.find(children) else 0) + Int(sample.sort is :list)}"
          tagged: Text = if is_list { "" } else { name + tag }
          built.push(
            if sample.sort is :list {
              Entry(:list, tagged, children: children)
            } else if @format is :json {
              Entry(:object, tagged, children: children)
            } else if is_value {
              Entry(:block, tagged, children: children)
            } else {
              Entry(:block, name, tag, children)
            }
          )
        }
      }
    }
  }

  built
}

fn Builder.plain(self, name: Str, value: Str) -> Entry {
  if @format is :blocks { return Entry(:statement, name, value) }
  if value.starts_with("\"") { return Entry(:string, name, value) }
  Entry(if value == "true" { :boolean } else { :number }, name, value)
}

pub fn file_text(root: Entry) -> Text {
  if root.kind is :object { value_text(root, `"`, ":") } else { directives_text(root) }
}

fn directives_text(block: Entry) -> Text {
  lines = block.children.map(entry => match entry.kind {
    :list => "{entry.name} = {value_text(entry, "", "=")}"
    :block => "{entry.name} {entry.value} \{\n{directives_text(entry)}\n}"
    else => "{entry.name} {entry.value};"
  })

  lines.join("\n")
}

fn value_text(entry: Entry, quote: Str, sign: Str) -> Text {
  if not entry.kind.is_container { return entry.value }
  parts = entry.children.map(child => {
    value = value_text(child, quote, sign)
    if entry.kind is :list { value } else { "{quote}{child.name}{quote} {sign} {value}" }
  })

  if entry.kind is :list { "[{parts.join(", ")}]" } else { "\{{parts.join(", ")}}" }
}

// Starts each entry two lines below the one before it.
fn spread_out(parent: Entry, format: Format, is_value: Bool) -> Text {
  parts = parent.children.map(entry => {
    is_assigned = is_value or entry.kind is :list
    name: Text = if entry.name.is_empty() {
      ""
    } else if format is :json {
      "\"{entry.name}\": "
    } else {
      entry.name + if is_assigned { " = " } else { " " }
    }

    inside = spread_out(entry, format, is_assigned)
    brackets = if entry.kind is :list { "[{inside}]" } else { " \{{inside}}" }
    "\n\n{name}{entry.value}{if entry.kind.is_container { brackets } else { "" }}"
  })

  parts.join(if is_value { "," } else { ";" })
}

// The entry with number n is on line 2n + 1.
pub fn spread_text(root: Entry, format: Format) -> Text {
  text = spread_out(root, format, is_value: format is :json)
  if format is :json { "\{{text}}" } else { text }
}

pub fn count_entries(entry: Entry) -> Int { 1 + entry.children.sum(count_entries) }

// Returns a text for each child, which is the same for the same shape.
pub fn shapes_inside(parent: Entry) -> List<Text> {
  plain = parent.children.filter(child => not child.kind.is_container)
  is_table = Set.of(plain.map(child => copy child.name)).size > 100
  parent.children.map(child => {
    if not child.kind.is_container {
      return "{child.kind} {if is_table { "" } else { child.name }}"
    }

    var members = Set<Text>()
    for index, shape in shapes_inside(child) { members.add("{child.children[index].name}={shape}") }
    "{child.kind}({members.keys().sorted().join(",")})"
  })
}

// How a row names an entry, as in `port: 80`, `location /api` or `[3]`.
pub fn title(entry: Entry, index: Int) -> Text {
  join_words(entry, [name_or_index(entry, index), entry.value])
}

// How a row shows all of an entry.
pub fn in_full(entry: Entry, index: Int) -> Text {
  join_words(entry, [name_or_index(entry, index), entry.value, brackets(entry)])
}

fn name_or_index(entry: Entry, index: Int) -> Text {
  if entry.name.is_empty() { "[{index}]" } else { entry.name }
}

fn brackets(entry: Entry) -> Text {
  if not entry.kind.is_container { return "" }
  parts = entry.children.map(child => join_words(child, [child.name, child.value, brackets(child)]))
  inside = parts.join(if entry.kind is :block { "; " } else { ", " })
  if entry.kind is :list { "[{inside}]" } else { "\{{inside}}" }
}

fn join_words(entry: Entry, words: [Text]) -> Text {
  has_colon = not entry.name.is_empty() and entry.kind is not :statement | :block
  words.filter(word => not word.is_empty()).join(if has_colon { ": " } else { " " })
}

test "a generated file is read back as it was written" (samples: List<Sample>, format: Format) {
  root = build(samples, format)
  expect reader.parse(file_text(root), none) == root
}
