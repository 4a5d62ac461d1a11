// The note on a fold of siblings, which says what values they have.
import ./notes { list_entries, no_value, short, short_among, short_path }
import ./ranking { Ranking }
import ./siblings { Sibling }

// With more values than this, a column is summed up and not listed.
const max_listed_values = 4

// Describes the siblings whose ranks are `first` or later, as in "48 more alike".
pub fn title(ranking: Ranking, first: Size) -> Text {
  count = ranking.siblings.size - first
  shapes = count_shapes(ranking, first)
  if count == shapes { return "{count} more" }
  if shapes == 1 { "{count} more alike" } else { "{count} more in {shapes} shapes" }
}

fn count_shapes(ranking: Ranking, first: Size) -> Int {
  Set.of(ranking.siblings[first..].map(sibling => sibling.shape)).size
}

// Siblings of one sort are described by the values that vary among them, and others by their names.
pub fn remarks(ranking: Ranking, first: Size) -> List<Text> {
  hidden = ranking.siblings[first..]
  var result = List<Text>()
  if hidden.all(sibling => sibling.is_repeat) { result.push("exact repeats") }
  if are_comparable(ranking, first) { result.append(varying_values(ranking, first)) }
  if result.is_empty() {
    result = list_entries(hidden.map(sibling => sibling.place.entry))
  }

  result
}

fn are_comparable(ranking: Ranking, first: Size) -> Bool {
  hidden = ranking.siblings[first..]
  shapes = count_shapes(ranking, first)
  family = ranking.group(hidden[0]).family
  if not family.kind.is_container { return shapes == 1 and hidden.size > 1 }
  2 * shapes <= hidden.size and hidden.all(sibling => ranking.group(sibling).family == family)
}

// Columns with few values come first, since names and serial numbers say little.
fn varying_values(ranking: Ranking, first: Size) -> List<Text> {
  hidden = ranking.siblings[first..]
  tally = ranking.survey.tally(hidden.map(sibling => sibling.place.index))
  var found = List<(Int, Text)>()
  for aspect, counts in tally {
    if aspect.measure is not :value or aspect.basis is not :path { continue }
    step = ranking.survey.step(aspect.column)
    is_own_value = step.parent is none and not step.kind.is_container
    is_constant = counts.all((value, count) => count == hidden.size or value.is_empty())
    if is_constant and (counts.has("") or not is_own_value) { continue }
    name: Text = if step.parent is none {
      shared_name(hidden)
    } else {
      short_path(ranking.survey, aspect.column)
    }

    found.push(
      (counts.size, if name.is_empty() { spread(counts) } else { "{name}: {spread(counts)}" })
    )
  }

  found.sorted_by(((distinct_values, _)) => distinct_values).map(((_, text)) => text)
}

// Siblings of one shape may have different names, and then this is empty.
fn shared_name(siblings: [Sibling]) -> Text {
  name = siblings[0].place.entry.name
  if siblings.all(sibling => sibling.place.entry.name == name) { name } else { "" }
}

// Sums up a column, given how many siblings have each value.
fn spread(counts: Map<Text, Int>) -> Text {
  values = counts.entry_list().sorted_by(each => -each.value)
  texts = counts.keys().sorted()
  if values.size <= max_listed_values {
    return values.map(each => counted(each.key, each.value, texts)).join(", ")
  }

  if 2 * values[0].value >= counts.values().sum() {
    return "{counted(values[0].key, values[0].value, texts)}, {values.size - 1} others"
  }

  number_range(texts) else "{values.size} different"
}

fn counted(value: Str, count: Int, texts: [Text]) -> Text {
  shown: Text = if value.is_empty() { no_value } else { short_among(value, texts) }
  if count == 1 { shown } else { "{shown} x{count}" }
}

fn number_range(values: [Text]) -> Text? {
  var numbers = List<(F64, Str)>()
  for value in values {
    number = try value.to_float()
    if number.is_nan() { return none }
    numbers.push((number, value))
  }

  numbers.sort_by(((number, _)) => number)
  (low, lowest) = try numbers.first()
  (high, highest) = try numbers.last()

  // Long numbers can round to the same float, and then either of them could be the end.
  if numbers.count(((number, _)) => number == low or number == high) > 2 { return none }
  "{short(lowest)} to {short(highest)}"
}
