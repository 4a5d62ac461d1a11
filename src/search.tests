import ./reader
import ./screen_helpers { search_rows }

fn printed(file: Str, wanted: Str, rows: Extent, columns: Extent, open: Str = "@0") -> List<Text> {
  search_rows(reader.parse_with_lines(file, none), wanted, open, rows, columns)
}

test "the heading counts the matches that are left, and needs 5 rows" {
  file = "a;\n".repeat(1000)
  expect printed(file, "a", 5, 60) == [
    "1,000 matches",
    "1 in @0: a # x1000",
    "2 in @0: a # x1000",
    "3 in @0: a # x1000",
    "... more matches [997 hidden @0/3]",
  ]

  expect printed(file, "a", 4, 59, "@0/3").last() == "... more matches +994 @0/6"
  expect printed(file, "a", 5, 60, "@0/999") == ["1 more match", "1000 in @0: a # x1000"]
}

test "one row has room for one match, or for a fold" {
  expect printed("a; b; b;", "a", 1, 40) == ["1 in @0: a"]
  expect printed("a; b; b;", "b", 1, 40) == ["... more matches +2 @0/0"]
  expect printed("a; b; b;", "b", 5, 40, "@0/0")[0] == "2 more matches"
  expect printed("a; b; b;", "c", 1, 40) == ["0 matches"]
}

test "a search of a fold goes on with the fold's label" {
  file = "b \{\na 1;\na 2;\na 3;\na 4;\n}"
  expect printed(file, "a", 2, 40, "@1+1") == ["3 in @1: a 2 # b", "... more matches +2 @1+1/1"]
  expect printed(file, "a", 2, 40, "@1+1/1") == ["4 in @1: a 3 # b", "5 in @1: a 4 # b"]
  expect printed(file, "a", 2, 40, "@1+1/3") fails NoMatchesLeft { total: 3 }
}

test "a value that's cut gets a label, unless that would take over half of the row" {
  file = "key {"x".repeat(20)}end;"
  expect printed(file, "end", 1, 36) == ["1 in @0: key {"x".repeat(20)}end"]
  expect printed(file, "end", 1, 35) == ["1 in @0: key xxxxxxxxxx... [cut @1]"]
  expect printed(file, "end", 1, 17) == ["1 in @0: key x..."]
}

test "a note is cut at its end, or left out" {
  file = "outer one \{ inner two \{ k; k; } }"
  expect printed(file, "k", 2, 38)[0] == "1 in @2: k # x2; outer one > inner two"
  expect printed(file, "k", 2, 21)[0] == "1 in @2: k # x2; o..."
  expect printed(file, "k", 2, 20)[0] == "1 in @2: k"
}

test "lines, counts and labels are never cut" {
  expect printed("block \{ a; }", "block", 1, 14) == ["1 in @0: +1 @1"]
  expect printed("block \{ a; }", "block", 1, 13) fails TooNarrow { .. }
  expect printed("a;", "a", 1, 8) fails TooNarrow { .. }
  expect printed("a; a;", "a", 1, 7) == ["+2 @0/0"]
  expect printed("a; a;", "a", 1, 6) fails TooNarrow { .. }
  expect printed("\n".repeat(9) + "a".repeat(20), "a", 1, 18) fails TooNarrow { enough_columns: 19 }
}
