import ./reader

fn margin_of(file: Str) -> Margin { Margin.of(reader.parse_with_lines(file, none)) }

test "numbers are aligned on the right, and have no commas" {
  margin = margin_of("a \{{"\n".repeat(999)}b }")
  expect margin.for_entry(1) == "   1 "
  expect margin.for_entry(2) == "1000 "
  expect margin.blank() == "     "
}

test "lines after the start of the last entry don't widen the margin" {
  expect margin_of("\n".repeat(8) + "a \"b\nc\";\n# d\n").for_entry(1) == "9 "
}

expect margin_of(each("", "# a\n", "\n[]")).width == 0
expect no_margin.for_entry(3) == "" and no_margin.blank() == ""
