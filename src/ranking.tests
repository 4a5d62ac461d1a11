import ./json_reader

// Returns the positions of the root's children, in the order in which they get a row.
fn order(text: Str) -> List<Int> {
  root = json_reader.parse(text)
  rank(Place.root(root), Shapes(root)).siblings.map(sibling => sibling.place.index)
}

test "every shape has an example before any has a second" {
  expect order(`[{"a": 1}, {"a": 2}, {"a": 3}, {"b": 4}, null]`) == [0, 3, 4, 1, 2]
}

test "the usual shape comes first, and then takes turns with the rare ones" {
  expect order(`[{"x": 1}, {"b": 1}, {"b": 2}, {"a": 1}, {"a": 2}, {"a": 3}, {"y": 1}]`)[..4]
    == [3, 0, 1, 6]
}

test "a large section isn't crowded out by the settings above it" {
  expect order(`{"a": 1, "b": 2, "c": 3, "hosts": {"x": 1, "y": 2}}`) == [3, 0, 1, 2]
}

expect order("[]") == []
