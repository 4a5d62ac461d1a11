import ./json_reader
import ./ranking_helpers { ranked }

// Returns the positions of the root's children, in the order in which they get a row.
fn order(text: Str) -> List<Int> {
  root = json_reader.parse(text).root
  ranked(root).siblings.map(sibling => sibling.place.index)
}

test "every shape has an example before any has a second" {
  expect order(`[{"a": 1}, {"a": 2}, {"a": 3}, {"b": 4}, null]`) == [0, 3, 4, 1, 2]
}

test "the usual shape comes first, and then takes turns with the rare ones" {
  expect order(`[{"x": 1}, {"b": 1}, {"b": 2}, {"a": 1}, {"a": 2}, {"a": 3}, {"y": 1}]`)[..4]
    == [3, 0, 1, 6]
}

test "a large section isn't crowded out by the settings above it" {
  expect order(`{"a": 1, "b": 2, "c": 3, "hosts": {"x": 1, "y": 2}}`) == [3, 0, 1, 2]
}

expect order("[]") == []

fn ports(values: [Int]) -> Text {
  items = List.filled_by(values.size, index => "\{\"id\": {index}, \"port\": {values[index]}}")
  "[{items.join(",")}]"
}

test "the example is a typical one, and unusual values come next, rarest first" {
  expect order(ports([22, 80, 80, 81, 81] + List.filled(40, 80)))[..5] == [1, 0, 3, 4, 2]
}

test "a unique shape comes before even the most unusual value" {
  expect order("[1, 1, 1, 1, 2, null]")[..3] == [0, 5, 4]
}

test "exact repeats come last" { expect order("[1, 1, 2, 2, 3, 3]") == [0, 2, 4, 1, 3, 5] }

// Orders 30 hosts, of which some have an unusual port, and some lack the item that the others
// share.
fn order_of_hosts(unusual: [Int], lacking: [Int]) -> List<Int> {
  hosts = List.filled_by(30, n => {
    "\{\"port\": {Int(unusual.has(n))}, \"to\": [{n}, {if lacking.has(n) { 100 + n } else { -1 }}]}"
  })

  order("[{hosts.join(",")}]")
}

test "lacking a common value ranks like having an unusual one that's as rare" {
  expect order_of_hosts([5, 6], [9])[..5] == [0, 9, 5, 6, 1]
  expect order_of_hosts([9], [5, 6])[..5] == [0, 9, 5, 6, 1]
  expect order_of_hosts([5, 6], [0, 8])[..5] == [1, 0, 5, 6, 8]
}

test "one in ten may lack a common value, and no more" {
  expect order_of_hosts([], [7, 8, 9])[..5] == [0, 7, 8, 9, 1]
  expect order_of_hosts([], [6, 7, 8, 9])[..5] == [0, 1, 2, 3, 4]
}
