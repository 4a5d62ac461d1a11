import ./json_reader

// Gives each child of the root a letter, which is the same for the same shape.
fn pattern(text: Str) -> Text {
  root = json_reader.parse(text).root
  shapes = Shapes(root)
  var letters = Map<Shape, Int>(), result = ""
  for child in Place.root(root).children() {
    unused = letters.size
    result.push_char(Char(u8('a' + letters.get_or_insert(shapes.of(child), unused))))
  }

  result
}

expect pattern(`[1, 2, "x", null, true, false, [], {}]`) == "aabcddef"

test "values, order and the length of a list don't count" {
  expect pattern(`[{"a": 1, "b": [1]}, {"b": [2, 3, 4], "a": 5}]`) == "aa"
}

test "a name or a kind counts, however deep it is" {
  expect pattern(`[{"a": {"b": 1}}, {"a": {"c": 1}}, {"a": {"b": "1"}}, {"z": {"b": 1}}]`) == "abcd"
}

test "containers are grouped whatever they're called, but settings aren't" {
  expect pattern(`{"web1": {"port": 1}, "web2": {"port": 2}, "a": 1, "b": 2}`) == "aabc"
}

fn numbered_members(count: Int) -> Text {
  List.filled_by(count, index => "\"k{index}\": {index}").join(",")
}

test "the values of a lookup table are grouped by kind" {
  expect pattern("\{{numbered_members(100)}, \"odd\": null}") == "a".repeat(100) + "b"
}

test "one more member sets even a very wide record apart" {
  wide = numbered_members(200)
  expect pattern("[\{{wide}}, \{{wide}, \"more\": 1}, \{{wide}}]") == "aba"
}
