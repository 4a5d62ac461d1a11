import ./reader
import ./screen_helpers { overview_rows }

fn drawn(text: Str, rows: Extent, columns: Extent = 80, open: Str = "@0") -> Text {
  overview_rows(reader.parse(text, :json), open, rows, columns).join("\n")
}

fn numbered(file: Str, rows: Extent, columns: Extent, open: Str = "@0") -> List<Text> {
  source = reader.parse_with_lines(file, none)
  overview_rows(source.root, open, rows, columns, Margin.of(source))
}

// Fifty hosts, of which one has a setting that the others lack.
fn hosts() -> Text {
  items = List.filled_by(50, index => {
    extra: Str = if index == 37 { `, "debug": true` } else { "" }
    "\{\"name\": \"web-{index}.example.com\", \"port\": 80, \"root\": \"/srv/www/public/site\"{extra}}"
  })

  "\{\"version\": 3, \"hosts\": [{items.join(", ")}]}"
}

test "a small file is shown in full" {
  expect drawn(`{"a": 1, "b": {"c": [true, null], "d": {}}}`, 24) == """
    6 entries
    a: 1
    b: \{c: [true, null], d: \{}}
    """
}

test "repetitive siblings are folded, and the unique one is shown" {
  expect drawn(hosts(), 6) == """
    203 entries (to see a fold: --open @LABEL)
    version: 3
    hosts
      [0] (1 of 49 alike) [3 hidden @3] # name="web-0.example.com"; port=80; root...
      [37] [4 hidden @151] # +debug=true; name="web-37.example.com"
      ... 48 more alike [192 hidden @2+2] # name: 48 different
    """
}

test "one row holds one fold" {
  expect drawn(hosts(), 1) == "... 2 more [203 hidden @0] # hosts; version=3"
}

test "a narrow screen cuts the title, and never the count or the label" {
  expect drawn(hosts(), 2, 14) == "version: 3\nhosts +201 @2"
  expect drawn(hosts(), 2, 12) == "version: 3\nh... +201 @2"
  expect drawn(hosts(), 2, 7) == "vers...\n+201 @2"
  expect drawn(hosts(), 2, 6) fails TooNarrow { enough_columns: 13 }
}

test "control codes in names and values are escaped" {
  expect drawn("\{\"\\u001b\": \"\u{9b}2J\"}", 1) == `"\u001b": "\u009b2J"`
}

expect drawn("[]", 1) == "0 entries"

test "a label opens an entry" {
  expect drawn(hosts(), 6, open: "@151") == """
    4 entries in hosts > [37]
    name: "web-37.example.com"
    port: 80
    root: "/srv/www/public/site"
    debug: true
    """
}

test "a label opens the siblings that weren't shown" {
  expect drawn(hosts(), 5, open: "@2+2") == """
    192 more entries in hosts (to see a fold: --open @LABEL)
    [1] \{name: "web-1.example.com", port: 80, root: "/srv/www/public/site"}
    [2] \{name: "web-2.example.com", port: 80, root: "/srv/www/public/site"}
    [3] \{name: "web-3.example.com", port: 80, root: "/srv/www/public/site"}
    ... 45 more alike [180 hidden @2+5] # name: 45 different
    """
}

expect drawn(hosts(), 5, open: each("@204", "@2+50")) fails UnknownLabel {}

test "a long value is cut, and its label shows all of it" {
  text = `{"key": "abcdefghijklmnopqrstuvwxyz"}`
  expect drawn(text, 3, 24) == `key: "abcdef... [cut @1]`
  expect drawn(text, 3, 24, open: "@1") == "key: \"abcdefghijklmnopqr\nstuvwxyz\""
  expect drawn(text, 3, 24, open: "@1+99") fails UnknownLabel {}
}

expect drawn("42", 5) == "42"
expect drawn("[]", 5, open: "@0+1") fails UnknownLabel {}

test "an example that just fits on its row is shown whole, like its sibling" {
  expect drawn(`[{"a": "abcdefgh"}, {"a": "ijklmnop"}]`, 2, 19) == """
    [0] \{a: "abcdefgh"}
    [1] \{a: "ijklmnop"}
    """
}

test "an entry is opened if the margin leaves no room to show it whole" {
  file = "a \{\n  b 1;\n  c 2;\n}"
  expect numbered(file, 4, 14) == ["1 a \{b 1; c 2}"]
  expect numbered(file, 4, 13) == ["1 a", "2   b 1", "3   c 2"]
}

test "the heading has all of the columns" {
  expect numbered(hosts(), 6, 42)[0] == "203 entries (to see a fold: --open @LABEL)"
}

test "a fold's form goes by the whole width, with the margin" {
  expect numbered(hosts(), 2, 60)[1].starts_with("1 hosts [201 hidden @2]")
  expect numbered(hosts(), 2, 59)[1].starts_with("1 hosts +201 @2")
}

test "a narrow screen never cuts the margin" {
  expect numbered(hosts(), 2, 9) == ["1 vers...", "1 +201 @2"]
  expect numbered(hosts(), 2, each(1..9)) fails TooNarrow { enough_columns: 15 }
  expect numbered("a;", 1, 3) == ["1 a"]
  expect numbered("a;", 1, 2) fails TooNarrow { enough_columns: 9 }
}

test "a single value has its line on the first row of each screen" {
  file = "\n".repeat(11) + "key abcdefghijklmnopqrstuvwxyz;"
  expect numbered(file, 1, 33) == ["12 key abcdefghijklmnopqrstuvwxyz"]
  expect numbered(file, 1, 32) == ["12 key abcdefghijklm... [cut @1]"]
  expect numbered(file, 3, 20, open: "@1") == ["12 key abcdefghijklm", "   nopqrstuvwxyz"]
  expect numbered(file, 1, 20, open: "@1") == ["12 key a [cut @1+5]"]
  expect numbered(file, 3, 20, open: "@1+5") == ["12 bcdefghijklmnopqr", "   stuvwxyz"]
  expect numbered(file, 1, each(1..16), open: "@1") fails TooNarrow { enough_columns: 17 }
}
