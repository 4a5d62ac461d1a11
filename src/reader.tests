test "JSON that starts with a # comment, as Kea's does, is read as JSON" {
  expect parse("# note\n\{\"a\": 1, \"b\": [2, 3]}", none).size == 5
}
