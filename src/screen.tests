test "text is cut by columns, and never inside a wide character" {
  expect fit("abcdef", 6) == "abcdef"
  expect fit("abcdefg", 6) == "abc..."
  expect fit("日本語日本語", 8) == "日本..."
  expect fit("abcdefg", 2) == ".."
  expect fit("abcdefg", 0) == ""
  expect fit_end("abcdefg", 6) == "...efg"
}

test "control codes and direction marks are escaped" {
  expect printable("a\u{1b}[2J\t\u{9b}\u{202e}é\n") == `a\u001b[2J\u0009\u009b\u202eé\n`
}

test "ASCII, which has a shortcut, is measured as Unicode's tables have it" {
  c = Char(u8(each(0..128)))
  expect char_width(c) == unicode.char_width(c)
  expect is_safe(c) == (unicode.is_printable(c) and not c.is_unsafe_to_print())
}

test "an emoji is measured at its widest" {
  expect width("❤\u{fe0f}") == 2
  expect width("👍🏽") == 4
}

test "any text fits once it's cut" (text: Text, columns: u8) {
  line = fit(text, columns)
  expect is_showable(line, columns)
  expect unicode.display_width(line) <= columns
}

test "a screen prints its rows" {
  var screen = Screen(Dimensions { rows: 3, columns: 2 })
  screen.add("ab")
  screen.add("日")
  expect screen.text() == "ab\n日\n"
}
