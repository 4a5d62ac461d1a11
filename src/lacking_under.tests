// Takes values away from the blocks or records that share a path in each of many hosts, and works
// out from the rule in NOTES.md what each host is unusual for lacking under each title.
import ./notes
import ./ranking_helpers { expect_lacking_hosts_first, is_few, ranked }
import ./reader

// The ways to write a value V, and a block with the title T around its values B.
table Style  | value: Str  | block: Str                      | path: Str {
  statements | "to V;"     | `at T { B }`                    | "at.to"
  titles     | `to V {x;}` | `at T { B }`                    | "at.to"
  nested     | "to V;"     | `site 0 { at T { acl { B } } }` | "site.at.acl.to"
  records    | "V,"        | `{"at": T, "to": [B]},`         | "[].to[]"
}

type Count = Int where 1 <= it <= 42
type Title = Int where 0 <= it <= 2
type Value = Int where 1 <= it <= 2
type Change = drop(Title, Value) | drop_everywhere(Value) | retitle(Title)

data Block { title: Int, values: List<Int> }
type Host = List<Block>

// Each block also has some values of its own, so that no value or length is unusual.
fn make_hosts(count: Count, changes: [(u8, Change)]) -> List<Host> {
  var hosts =
    List.filled_by(count, _ => List.filled_by(3, title => Block { title, values: [1, 2] }))
  for (position, change) in changes.first_items(6) {
    edit host = hosts[position % count]
    match change {
      :drop(title, value) => host[title].values.retain(each => each != value)
      :drop_everywhere(value) => for edit block in host {
        block.values.retain(each => each != value)
      }
      :retitle(title) => host[title].title = 10 + title
    }
  }

  for index, edit host in hosts {
    for edit block in host {
      for own in block.values.size..4 { block.values.push(100 + 4 * index + own) }
    }
  }

  hosts
}

fn file_text(style: Style, hosts: [Host]) -> Text {
  bodies = hosts.map(host => host.map(block => block_text(style, block)).join(" "))
  if style is :records { return "[{bodies.map(body => "[{body}]").join(",")}]" }
  bodies.map(body => "host \{ {body} }").join("\n")
}

fn block_text(style: Style, block: Block) -> Text {
  values = block.values.map(value => style.value.replace("V", "{value}"))
  style.block.replace("T", "{block.title}").replace("B", values.join(" "))
}

// Returns, for each host, the common values that it's unusual for lacking under this title, or else
// under all of them.
fn unusual_lacks(hosts: [Host], title: Int?) -> List<List<Int>> {
  parts = hosts.map(host => host.filter(block => title is none or title == block.title))
  common = [1, 2].filter(value => is_few(parts.count(blocks => not has(blocks, value)), hosts.size))
  lacks =
    parts.map(blocks => common.filter(value => not blocks.is_empty() and not has(blocks, value)))
  if is_few(lacks.count(each => not each.is_empty()), hosts.size) {
    lacks
  } else {
    List.filled(hosts.size, [])
  }
}

fn has(blocks: [Block], value: Int) -> Bool { blocks.any(block => block.values.has(value)) }

test "just the hosts that lack a common value under a title are said to, and they come first" (
  style: Style,
  count: Count,
  changes: List<(u8, Change)>,
) {
  hosts = make_hosts(count, changes)
  plain = unusual_lacks(hosts, none)
  var expected = plain.map(values => values.map(value => "{style.path} lacks {value} (unusual)"))
  for title in [0, 1, 2, 10, 11, 12] {
    for index, values in unusual_lacks(hosts, title) {
      for value in values.filter(each => not plain[index].has(each)) {
        expected[index].push("{style.path} lacks {value} with at={title} (unusual)")
      }
    }
  }

  root = reader.parse(file_text(style, hosts), none)
  ranking = ranked(root)
  for at in 1..count {
    remarks = notes.on_sibling(ranking, at, is_folded: false)
    lacks = expected[ranking.siblings[at].place.index]
    expect remarks.filter(remark => remark.starts_with("{style.path} lacks ")).sorted()
      == lacks.sorted()
  }

  // Each host has values of its own, so none is let off as a repeat or as another shape's example.
  expect ranking.groups.size == 1 and not ranking.siblings.any(sibling => sibling.is_repeat)
  expect_lacking_hosts_first(ranking, expected)
}
