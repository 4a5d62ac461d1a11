import ./reader

// Returns the row for a file's first entry.
fn row_in(frame: Frame, file: Str) -> Text? {
  root = reader.parse(file, :blocks)
  (try frame.row(Place.root(root).children()[0])).text
}

test "an entry has its indentation, and its mark unless it's a cut value" {
  frame = Frame.in_overview(20, 0, "  ", " (m)")
  expect row_in(frame, "a \{ b; }") == "  a \{b} (m)"
  expect row_in(frame, "a \{ {"b".repeat(20)}; }") == "  a (m) +1 @1"
  expect row_in(frame, "a".repeat(18)) == "  {"a".repeat(18)}"
  expect row_in(frame, "a".repeat(19)) == "  aaaaaa... [cut @1]"
}

test "the overview leaves out a cut value's label that has no room, and a search doesn't" {
  file = "a".repeat(20)
  expect row_in(Frame.in_overview(18, 10, "", ""), file) == "aaaaa..."
  expect row_in(Frame.in_search(18, 10), file) is none
}

test "neither leaves out a fold's tag" {
  expect row_in(Frame.in_overview(14, 10, "", ""), "a \{ b; }") is none
  expect row_in(Frame.in_search(14, 10), "a \{ b; }") is none
}

test "an entry's bytes are limited by its room in the overview, and by the screen in a search" {
  accents = "\u{301}".repeat(25)
  expect row_in(Frame.in_overview(20, 10, "", ""), "a \{ b{accents}; }") == "a +1 @1"
  expect row_in(Frame.in_search(20, 10), "a \{ b{accents}; }") == "a \{b{accents}}"
}
