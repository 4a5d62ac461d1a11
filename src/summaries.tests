import ./ranking_helpers { ranked }
import ./reader

// Describes the fold that follows the first `shown` children of the root.
fn summary(text: Str, shown: Size) -> Text {
  root = reader.parse(text, none)
  ranking = ranked(root)
  "{title(ranking, shown)}: {remarks(ranking, shown).join("; ")}"
}

test "values that vary are counted, and those with few values come first" {
  hosts = List.filled_by(9, n => "host \{ name h{n}; weight {n * 5}; zone z{n % 2}; port 80 }\n")
  expect summary(hosts.join(""), 1)
    == "8 more alike: zone: z1 x4, z0 x4; name: 8 different; weight: 5 to 40"
}

test "plain values are counted too" {
  expect summary("[7, 7, 7, 7]", 1) == "3 more alike: exact repeats; 7 x3"
  expect summary("allow a; allow b; allow c;", 1) == "2 more alike: allow: b, c"
  expect summary("[0, 0, 0, 0, 0, 0, 1, 2, 3, 4]", 0) == "10 more alike: 0 x6, 4 others"
}

test "unlike siblings are named" {
  expect summary("a 1; b 2; c 3;", 1) == "2 more: b=2; c=3"
  expect summary("a 1; b \{}; b \{};", 0) == "3 more in 2 shapes: b x2; a=1"
  expect summary(`[1, 2, "x"]`, 0) == `3 more in 2 shapes: (number) x2; (string)="x"`
}

test "a list that's the same in every sibling isn't mentioned" {
  expect summary(`[{"a": [1, 2], "b": 1}, {"a": [1, 2], "b": 2}]`, 0) == "2 more alike: b: 1, 2"
}

test "a fold's values aren't put under another sibling's name" {
  expect summary("primary a \{}; primary b \{}; backup c \{}; backup d \{};", 2)
    == "2 more alike: backup: c, d"
}

test "a range isn't given for numbers that are too long to compare" {
  ids = [3, 5, 1, 9, 2].map(digit => "123456789012345678{digit}")
  expect summary("[{ids.join(",")}]", 0) == "5 more alike: 5 different"
}

test "long values are listed from where they differ" {
  url = "https://internal.example.com/services/api"
  expect summary("to {url}/prod; to {url}/test;", 0)
    == "2 more alike: to: ...ces/api/prod, ...ces/api/test"
}
