import ./model { Sample }

test "JSON that starts with a # comment, as Kea's does, is read as JSON" {
  expect parse("# note\n\{\"a\": 1, \"b\": [2, 3]}", none).size == 5
}

table Gap | text: Str {
  space   | " "
  hash    | "# it's \"a /* [\n"
  slashes | "// \" # \{\r\n"
  long    | "/* # \"\n*/"
}

fn gaps_text(gaps: [Gap]) -> Text { gaps.map(gap => gap.text).join("") }

test "comments don't change what a JSON file holds" (
  samples: List<Sample>,
  outer: List<Gap>,
  inner: List<Gap>,
) {
  members = model.file_text(model.build(samples, :json))
  (open, close) = each(("[", "]"), (`{"a":`, "}"))
  tokens: List<Str> = [open[..1], open[1..], members, ",", open[1..], `"\\\" # // /*"`, close]
  commented = gaps_text(outer) + tokens.join(gaps_text(inner)) + gaps_text(outer)
  expect parse(commented, none) == parse(tokens.join(""), :json)
}
