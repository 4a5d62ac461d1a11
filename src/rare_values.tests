// Gives any number of extra values to some of many hosts, and works out from the rule in NOTES.md
// which values are unusual.
import ./notes
import ./ranking_helpers { is_few, ranked }
import ./reader

// How a value V is written under the key K, and how a note gives one that's under the key `a`.
table Style  | value: Str       | remark: Str         | has_key: Bool {
  path       | "to V;"          | "to=V"              | false
  title      | `at K { to V; }` | "at.to=V with at=a" | true
  first_word | "to K V;"        | "to=a V"            | true
}

type Count = Int where 1 <= it <= 42
type Bystanders = Int where 0 <= it <= 19
type Value = Int where 1 <= it <= 12

// Every host also has a value of its own under another key, so nothing is unusual by path alone.
fn host_text(style: Style, index: Int, values: [Int]) -> Text {
  var parts = values.map(value => style.value.replace("K", "a").replace("V", "{value}"))
  if style.has_key {
    parts.push(style.value.replace("K", "b").replace("V", "h{index}"))
  }

  "host h{index} \{ {parts.join(" ")} }\n"
}

fn count_holders(hosts: [List<Int>], value: Int) -> Int { hosts.count(host => host.has(value)) }

// All of the hosts have the value 0, which is their norm.
fn is_unusual(hosts: [List<Int>], value: Int) -> Bool {
  holders = count_holders(hosts, value)
  rare = List.filled_by(13, each => each).filter(each => count_holders(hosts, each) <= holders)
  with_rare = hosts.count(host => host.any(each => rare.has(each)))
  is_few(with_rare, hosts.size)
}

test "a value is unusual just if few hosts have one so rare, however many each of them has" (
  style: Style,
  count: Count,
  bystanders: Bystanders,
  extras: List<(u8, List<Value>)>,
) {
  var hosts: List<List<Int>> = List.filled(count, [0])
  for (position, values) in extras.first_items(5) {
    for value in values { hosts[position % count].push_unique(value) }
  }

  // The bystanders have nothing under the key, so they aren't compared.
  everyone = hosts + List.filled(if style.has_key { bystanders } else { 0 }, List<Int>())
  text = List.filled_by(everyone.size, index => host_text(style, index, everyone[index])).join("")
  root = reader.parse(text, none)
  ranking = ranked(root)
  for at in 1..everyone.size {
    unusual = everyone[ranking.siblings[at].place.index].filter(value => is_unusual(hosts, value))
    remarks = notes.on_sibling(ranking, at, is_folded: false)
    expect remarks.filter(remark => remark.contains("to=")).sorted()
      == unusual.map(value => style.remark.replace("V", "{value}") + " (unusual)").sorted()
  }
}
