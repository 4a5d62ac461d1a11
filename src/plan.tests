import ./folds { Fold }
import ./json_reader

fn sketch_section(edit plan: Plan, place: Place) -> Text {
  section = plan.take_section(place) else return ""
  var parts = section.shown_ranks().map(rank => {
    child = section.ranking.siblings[rank].place
    "{child.index}{sketch_section(edit plan, child)}"
  })

  if section.has_fold() {
    fold = Fold.after(section.ranking, section.end)
    parts.push("{fold.hidden}{fold.label.text()}")
  }

  "({parts.join(" ")})"
}

// Writes each entry that's shown as its position, and each fold as its count and label.
fn sketch(text: Str, rows: Int) -> Text {
  root = json_reader.parse(text).root
  top = Place.root(root)
  var plan = make(root, top, 0, rows, (_, _) => true)
  sketch_section(edit plan, top)
}

const hosts = `[{"a": 1}, {"a": 2}, {"a": 3}, {"a": 4}, {"a": 5}, {"a": 6}, {"b": 7}]`

test "rows go to an example and the unique sibling, and then to second examples" {
  expect sketch(hosts, 1) == "(14@0)"
  expect sketch(hosts, 2) == "(0 12@0+1)"
  expect sketch(hosts, 4) == "(0(0) 6 10@0+2)"
  expect sketch(hosts, 6) == "(0(0) 1 2 6 6@0+4)"
}

test "nothing is folded if everything fits" {
  expect sketch(hosts, 14) == "(0(0) 1(0) 2(0) 3(0) 4(0) 5(0) 6(0))"
}

test "a fold never stands for just one sibling" { expect sketch("[1, 2, 3]", 3) == "(0 1 2)" }

test "exact repeats stay folded unless they all fit" {
  expect sketch("[0, 0, 0, 0, 0, 0, 1]", 6) == "(0 6 5@0+2)"
  expect sketch("[0, 0, 0, 0, 0, 0, 1]", 7) == "(0 1 2 3 4 5 6)"
}

test "a variant of a common shape is opened in full, or not at all" {
  usual = `{"a": 1}`
  text = `[` + usual + `, ` + usual + `, {"a": 1, "b": 1, "c": 1, "d": 1}]`
  expect sketch(text, 7) == "(0(0) 1(0) 2)"
  expect sketch(text, 8) == "(0(0) 1 2(0 1 2 3))"
}

// Opens `levels` levels of the file, and counts the facts that all its sections keep.
fn count_facts(root: Entry, levels: Int) -> Int {
  plan = make(root, Place.root(root), 0, 1000, (section, _) => section.depth < levels)
  plan.sections.values().sum(section => {
    ranking = section.ranking
    ranking.siblings.sum(sibling => ranking.survey.facts_of(sibling.place.index).size)
  })
}

fn numbers(count: Size) -> Text { "[{List.filled_by(count, n => "{n}").join(",")}]" }

test "a list isn't surveyed again for each level that's around it" {
  root = json_reader.parse(`{"a":`.repeat(30) + numbers(500) + "}".repeat(30)).root
  expect count_facts(root, 30) <= 4 * root.size
}

table Wrapper      | before: Str                    | after: Str {
  member           | `{"a":`                        | "}"
  item             | "["                            | "]"
  after_a_setting  | `{"b": 1, "a":`                | "}"
  before_a_section | `{"a":`                        | `, "b": {"c": 1}}`
  among_alike      | `[{"a": 1}, {"a": {"a": []}},` | `, [[1]]]`
}

test "what the plan keeps is in proportion to the file, however it's nested" (
  first: Wrapper,
  others: List<Wrapper>,
) {
  wrappers = [first] + others
  var text = numbers(500)
  for level in 0..30 {
    wrapper = wrappers[level % wrappers.size]
    text = wrapper.before + text + wrapper.after
  }

  root = json_reader.parse(text).root
  expect count_facts(root, 30) <= 8 * root.size
}
