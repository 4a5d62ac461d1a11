import ./screen { Extent }
import ./json_reader

fn drawn(text: Str, rows: Extent, columns: Extent = 80, open: Str = "@0") -> Text {
  label = Label.parse(open) else panic("the test's label is valid")
  draw(json_reader.parse(text), label, Dimensions { rows, columns }).text().trim_end()
}

// Fifty hosts, of which one has a setting that the others lack.
fn hosts() -> Text {
  items = List.filled_by(50, index => {
    extra: Str = if index == 37 { `, "debug": true` } else { "" }
    "\{\"name\": \"web-{index}.example.com\", \"port\": 80, \"root\": \"/srv/www/public/site\"{extra}}"
  })

  "\{\"version\": 3, \"hosts\": [{items.join(", ")}]}"
}

test "a small file is shown in full" {
  expect drawn(`{"a": 1, "b": {"c": [true, null], "d": {}}}`, 24) == """
    6 entries
    a: 1
    b: \{c: [true, null], d: \{}}
    """
}

test "repetitive siblings are folded, and the unique one is shown" {
  expect drawn(hosts(), 6) == """
    203 entries (to see a fold: --open @LABEL)
    version: 3
    hosts
      [0] (1 of 49 alike) [3 hidden @3] # name="web-0.example.com"; port=80; root...
      [37] [4 hidden @151] # +debug=true; name="web-37.example.com"
      ... 48 more alike [192 hidden @2+2] # name: 48 different
    """
}

test "one row holds one fold" {
  expect drawn(hosts(), 1) == "... 2 more [203 hidden @0] # hosts; version=3"
}

test "a narrow screen cuts the title, and never the count or the label" {
  expect drawn(hosts(), 2, 14) == "version: 3\nhosts +201 @2"
  expect drawn(hosts(), 2, 12) == "version: 3\nh... +201 @2"
  expect drawn(hosts(), 2, 7) == "vers...\n+201 @2"
  expect drawn(hosts(), 2, 6) fails TooNarrow { enough_columns: 13 }
}

test "control codes in names and values are escaped" {
  expect drawn("\{\"\\u001b\": \"\u{9b}2J\"}", 1) == `"\u001b": "\u009b2J"`
}

expect drawn("[]", 1) == "0 entries"

test "a label opens an entry" {
  expect drawn(hosts(), 6, open: "@151") == """
    4 entries in hosts > [37]
    name: "web-37.example.com"
    port: 80
    root: "/srv/www/public/site"
    debug: true
    """
}

test "a label opens the siblings that weren't shown" {
  expect drawn(hosts(), 5, open: "@2+2") == """
    192 more entries in hosts (to see a fold: --open @LABEL)
    [1] \{name: "web-1.example.com", port: 80, root: "/srv/www/public/site"}
    [2] \{name: "web-2.example.com", port: 80, root: "/srv/www/public/site"}
    [3] \{name: "web-3.example.com", port: 80, root: "/srv/www/public/site"}
    ... 45 more alike [180 hidden @2+5] # name: 45 different
    """
}

expect drawn(hosts(), 5, open: each("@204", "@2+50")) fails UnknownLabel {}

test "a long value is cut, and its label shows all of it" {
  text = `{"key": "abcdefghijklmnopqrstuvwxyz"}`
  expect drawn(text, 3, 24) == `key: "abcdef... [cut @1]`
  expect drawn(text, 3, 24, open: "@1") == "key: \"abcdefghijklmnopqr\nstuvwxyz\""
  expect drawn(text, 3, 24, open: "@1+99") fails UnknownLabel {}
}

expect drawn("42", 5) == "42"
expect drawn("[]", 5, open: "@0+1") fails UnknownLabel {}

test "an example that just fits on its row is shown whole, like its sibling" {
  expect drawn(`[{"a": "abcdefgh"}, {"a": "ijklmnop"}]`, 2, 19) == """
    [0] \{a: "abcdefgh"}
    [1] \{a: "ijklmnop"}
    """
}
