// Takes values away from some of many hosts, and works out from the rule in NOTES.md which hosts
// are unusual for it, and what their notes say.
import ./notes
import ./ranking_helpers { expect_lacking_hosts_first, is_few, ranked }
import ./reader

// The ways in which a file can have several values at one path.
type Style = json_items | hcl_items | statements | titles | inner_statements

fn setting_text(style: Style, name: Name, values: [Int]) -> Text {
  items = values.map(value => "{value}").join(", ")
  match style {
    :json_items => "\"{name}\": [{items}],"
    :hcl_items => "{name} = [{items}]\n"
    :statements => values.map(value => "{name} {value};").join(" ")
    :titles => values.map(value => "{name} {value} \{}").join(" ")
    :inner_statements => "{name} \{ {values.map(value => "to {value};").join(" ")} }"
  }
}

// Returns how a note names the values' path, and how it starts to give their container's length.
fn note_words(style: Style, name: Name) -> (Text, Text) {
  match style {
    :json_items | :hcl_items => ("{name}[]", "{name} holds ")
    :statements | :titles => ("{name}", "holds ")
    :inner_statements => ("{name}.to", "{name} holds ")
  }
}

type Name = a | b
type Count = Int where 1 <= it <= 42
type Strangers = Int where 0 <= it <= 12
type Value = Int where 1 <= it <= 3
type Replacement = nothing | novel | known(Value)
data Change { position: u8, name: Name, value: Value, replacement: Replacement }

// The values under each name.
type Host = Map<Name, List<Int>>

fn make_hosts(count: Count, changes: [Change], has_own_values: Bool) -> List<Host> {
  var hosts = List.filled_by(count, index => {
    values: List<Int> = [if has_own_values { 100 + index } else { 100 }, 1, 2, 3]
    Map.of(Name.all, name => (name, if index % 2 == 0 { values } else { values.reversed() }))
  })

  for at, change in changes.first_items(6) {
    edit values = hosts[change.position % count].get_or_insert(change.name, [])
    values.retain(value => value != change.value)
    match change.replacement {
      :nothing => {}
      :novel => values.push(200 + at)
      :known(value) => values.push(value)
    }
  }

  hosts
}

// The strangers have another shape, so it doesn't count that they lack every value.
fn file_text(style: Style, hosts: [Host], strangers: Strangers) -> Text {
  bodies = hosts.map(
    host => host.map((name, values) => setting_text(style, name, values)).join(" ")
  ) + List.filled(strangers, setting_text(style, :a, [9]))
  if style is :json_items { return "[{bodies.map(body => "\{{body}}").join(",")}]" }
  bodies.map(body => "host \{ {body} }").join("\n")
}

// Returns, for each host, the common values that it's unusual for lacking.
fn unusual_lacks(hosts: [Host], name: Name) -> List<List<Int>> {
  lists = hosts.map(host => copy (host.get(name) else panic("every host has every name")))
  common = [1, 2, 3].filter(value => is_few(lists.count(list => not list.has(value)), hosts.size))
  lacks = lists.map(list => common.filter(value => not list.has(value)))
  if is_few(lacks.count(each => not each.is_empty()), hosts.size) {
    lacks
  } else {
    List.filled(hosts.size, [])
  }
}

test "just the hosts that lack a common value are said to, and they come before ordinary ones" (
  style: Style,
  count: Count,
  strangers: Strangers,
  changes: List<Change>,
  has_own_values: Bool,
) {
  hosts = make_hosts(count, changes, has_own_values)
  root = reader.parse(file_text(style, hosts, strangers), none)
  ranking = ranked(root)
  for name in Name.all {
    (path, length) = note_words(style, name)
    lacks = unusual_lacks(hosts, name)
    for at, sibling in ranking.siblings {
      if ranking.is_example(at) or sibling.place.index >= count { continue }
      remarks = notes.on_sibling(ranking, at, is_folded: false)
      missing = lacks[sibling.place.index]
      is_told = remarks.any(remark => remark.starts_with("{path}=") or remark.starts_with(length))
      expect remarks.filter(remark => remark.starts_with("{path} lacks ")).sorted()
        == if is_told { [] } else { missing.map(value => "{path} lacks {value} (unusual)") }
    }

    expect_lacking_hosts_first(ranking, lacks)
  }
}
