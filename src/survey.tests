import ./json_reader

fn odd_values(count: Int, item: fn(Int) -> Text) -> List<Text> {
  root = json_reader.parse("[{List.filled_by(count, item).join(",")}]")
  odd = Survey(root.children).exceptions(List.filled_by(count, index => index)).facts
  odd.map((fact, surprise) => "{fact.aspect} {fact.text} {surprise}")
}

test "a value is odd if it breaks a norm, and a serial number isn't" {
  expect odd_values(100, n => "\{\"id\": {n}, \"port\": {if n == 7 { 22 } else { 80 }}}")
    == ["value 22 100"]
}

test "a norm may have several values" {
  expect odd_values(100, n => "{if n == 7 { 9 } else { n % 3 }}") == ["value 9 100"]
}

test "values that all differ aren't odd for sharing a list with a constant" {
  expect odd_values(100, n => "[-1, {n}]") == []
}

test "a length can be odd" {
  expect odd_values(10, n => if n == 7 { "[1, 1, 1]" } else { "[1]" }) == ["length 3 10"]
}

expect odd_values(each(0, 1, 2), n => "{n}") == []

test "a large minority isn't odd" { expect odd_values(100, n => "{n % 4 == 0}") == [] }
