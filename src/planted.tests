// Changes one setting of one host among many, and expects the overview to point it out.
import ./reader
import ./screen_helpers { overview_rows }

// The ways in which a file can give a setting its name.
type Style = members | records | nested_records | blocks | statements

fn setting_text(style: Style, name: Str, value: Str) -> Text {
  match style {
    :members => "\"{name}\": \"{value}\","
    :records => "\{\"name\": \"{name}\", \"is\": \"{value}\"},"
    :nested_records => "\{\"name\": \"{name}\", \"has\": \{\"is\": [\"{value}\"]}},"
    :blocks => "at {name} \{ is {value}; }"
    :statements => "option {name} {value};"
  }
}

fn file_text(style: Style, hosts: [Text]) -> Text {
  match style {
    :members => "[{hosts.map(host => "\{{host}}").join(",")}]"
    :records | :nested_records => "[{hosts.map(host => "\{\"env\": [{host}]}").join(",")}]"
    :blocks | :statements => hosts.map(host => "host \{ {host} }").join("\n")
  }
}

type Value = on | off | auto
type Hosts = Int where 3 <= it <= 25

test "the one host with another value gets a row, and a note that gives the value" (
  style: Style,
  others: List<Value>,
  count: Hosts,
  position: u8,
  is_reordered: Bool,
) {
  hosts = List.filled_by(count, index => {
    var settings: List<Text> = [
      setting_text(style, "id", "h{index}"),
      setting_text(style, "debug", if index == position % count { "on" } else { "off" }),
    ]

    for at, value in others.first_items(6) {
      settings.push(setting_text(style, "s{at}", value.name))
    }

    if is_reordered and index % 2 == 0 { settings.reverse() }
    settings.join(" ")
  })

  root = reader.parse(file_text(style, hosts), none)
  notes = overview_rows(root, "@0", 3, 500).filter_map(line => line.cut_text(" # ").1)
  unusual = notes.filter(note => note.contains("(unusual)"))
  expect unusual.size == 1 and unusual[0].count("(unusual)") == 1
  (remark, _) = unusual[0].cut_text("(unusual)")
  words = remark.split_in(ascii_set(" =\"")).list()
  expect words.has("debug") and words.has("on")
}
