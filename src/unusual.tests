import ./json_reader

fn unusual_values(count: Int, item: fn(Int) -> Text) -> List<Text> {
  root = json_reader.parse("[{List.filled_by(count, item).join(",")}]").root
  rare = UnusualFacts.among(Survey(root.children), List.filled_by(count, index => index)).rare
  rare.map((fact, surprise) => {
    expect fact.basis is :path
    "{fact.measure} {fact.text} {surprise}"
  })
}

test "a value is unusual if it breaks a norm, and a serial number isn't" {
  expect unusual_values(100, n => "\{\"id\": {n}, \"port\": {if n == 7 { 22 } else { 80 }}}")
    == ["value 22 100"]
}

test "a norm may have several values" {
  expect unusual_values(100, n => "{if n == 7 { 9 } else { n % 3 }}") == ["value 9 100"]
}

test "values that all differ aren't unusual for sharing a list with a constant" {
  expect unusual_values(100, n => "[-1, {n}]") == []
}

test "a length can be unusual" {
  expect unusual_values(10, n => if n == 7 { "[1, 1, 1]" } else { "[1]" }) == ["length 3 10"]
}

expect unusual_values(each(0, 1, 2), n => "{n}") == []

test "a large minority isn't unusual" { expect unusual_values(100, n => "{n % 4 == 0}") == [] }
