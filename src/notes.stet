// The note at the end of an entry's row, which says what sets it apart from its siblings.
// A note is a list of remarks, the most telling first, since the end may be cut off.
import ./entries { Entry }
import ./ranking { Ranking, Sibling }
import ./screen { fit, fit_end }
import ./survey { Column, Fact, Survey }

// A longer value or path would leave no room for the next remark.
const max_part_columns = 32

// `is_folded` says that the sibling's contents can't be seen, so its ordinary values are news too.
pub fn on_sibling(ranking: Ranking, rank: Int, is_folded: Bool) -> List<Text> {
  sibling = ranking.siblings[rank]
  entry = sibling.place.entry
  if not entry.kind.is_container {
    return if sibling.is_odd() { ["unusual"] } else { [] }
  }

  facts = ranking.survey.facts_of(sibling.place.index)
  model = model_for(ranking, rank) else return if is_folded { preview(entry) } else { [] }
  model_facts = ranking.survey.facts_of(model.place.index)
  var remarks = shape_changes(ranking.survey, facts, model_facts) else {
    return if is_folded { preview(entry) } else { [] }
  }

  odd_facts = ranking.group(sibling).odd_facts
  for fact in odd_facts_of(facts, odd_facts) {
    remarks.push("{describe(ranking.survey, fact)} (unusual)")
  }

  if not is_folded { return remarks }

  usual = Set.of(model_facts)
  columns = columns_of(model_facts)
  for fact in facts {
    is_different = columns.has(fact.column) and not usual.has(fact) and not odd_facts.has(fact)
    if is_different and fact.aspect is :value and is_inside(ranking.survey, fact) {
      remarks.push(describe(ranking.survey, fact))
    }
  }

  if remarks.is_empty() { preview(entry) } else { remarks }
}

// A second example is compared with the first, and an example with its family's usual shape.
fn model_for(ranking: Ranking, rank: Int) -> read Sibling? {
  sibling = ranking.siblings[rank]
  shape = if ranking.is_example(rank) { ranking.group(sibling).usual_shape } else { sibling.shape }
  if ranking.is_example(rank) and shape == sibling.shape { return none }
  ranking.siblings.first_where(other => other.shape == shape)
}

// The sibling's own name and value are already in its title.
fn is_inside(survey: Survey, fact: Fact) -> Bool { survey.step(fact.column).parent is not none }

fn odd_facts_of(facts: [Fact], odd_facts: Map<Fact, F64>) -> List<Fact> {
  found = facts.filter_map(fact => odd_facts.get(fact).map(surprise => (copy fact, surprise)))
  found.sorted_by(((_, surprise)) => -surprise).map(((fact, _)) => fact)
}

// Lists what was added (+), changed its kind (~) or is missing (-). Returns none if the two have
// less in common than not, since then the list wouldn't help.
fn shape_changes(survey: Survey, facts: [Fact], model_facts: [Fact]) -> List<Text>? {
  added = only_in(survey, facts, model_facts)
  missing = only_in(survey, model_facts, facts)
  var remarks = List<Text>()
  missing_paths = Set.of(missing.map(fact => path(survey, fact.column)))
  for fact in added {
    sign: Str = if missing_paths.has(path(survey, fact.column)) { "~" } else { "+" }
    remarks.push(sign + describe(survey, fact))
  }

  added_paths = Set.of(added.map(fact => path(survey, fact.column)))
  for gone in missing_paths.difference(added_paths) {
    remarks.push("-{fit_end(gone, max_part_columns)}")
  }

  shared = columns_of(facts).intersection(columns_of(model_facts)).size - 1  // less the root's
  if remarks.size <= shared { remarks } else { none }
}

fn columns_of(facts: [Fact]) -> Set<Column> { Set.of(facts.map(fact => fact.column)) }

// Returns a fact for each column that the other sibling lacks, but not for those nested in one.
fn only_in(survey: Survey, facts: [Fact], others: [Fact]) -> List<Fact> {
  other_columns = columns_of(others)
  var found = List<Fact>(), seen = Set<Column>()
  for fact in facts {
    parent = survey.step(fact.column).parent else continue
    if other_columns.has(parent)
        and not other_columns.has(fact.column)
        and not seen.has(fact.column) {
      found.push(fact)
      seen.add(fact.column)
    }
  }

  found
}

// Returns a path such as `tls.ciphers[]`, which is empty for the sibling itself.
fn path(survey: Survey, column: Column) -> Text {
  var parts = List<Text>(), at = column
  while survey.step(at).parent is some(parent) {
    name = survey.step(at).name
    parts.push(if name.is_empty() { "[]" } else { ".{name}" })
    at = parent
  }

  parts.reversed().join("").trim_prefix(".")
}

pub fn short_path(survey: Survey, column: Column) -> Text {
  fit_end(path(survey, column), max_part_columns)
}

pub fn short(value: Str) -> Text { fit(value, max_part_columns) }

fn describe(survey: Survey, fact: Fact) -> Text {
  place = short_path(survey, fact.column)
  match fact.aspect {
    :name => "name {short(fact.text)}"
    :length => "{place} holds {fact.text}".trim_start()
    :value => assignment(place, fact.text)
  }
}

fn assignment(name: Str, value: Str) -> Text {
  if name.is_empty() or value.is_empty() { name + short(value) } else { "{name}={short(value)}" }
}

// With nothing to compare it with, an entry is described by its children.
fn preview(entry: Entry) -> List<Text> { list_entries(entry.children.map(child => child)) }

// Names the entries, with the value of each that has a name to itself, and a count for the others.
pub fn list_entries(entries: [read Entry]) -> List<Text> {
  var by_name = Map<Text, List<read Entry>>()
  for entry in entries {
    key: Text = if entry.name.is_empty() { "({entry.kind.noun})" } else { entry.name }
    by_name.get_or_insert(key, []).push(entry)
  }

  by_name.map((name, alike) => {
    if alike.size > 1 { "{name} x{alike.size}" } else { assignment(name, alike[0].value) }
  })
}
