// The note at the end of an entry's row, which says what sets it apart from its siblings.
// A note is a list of remarks, the most telling first, since the end may be cut off.
import ./entries { Entry }
import ./ranking { Ranking, Sibling }
import ./screen { ellipsis, fit, fit_end, printable, width }
import ./survey { Column, Fact, Survey }
import ./unusual { UnusualFact }

// A longer value or path would leave no room for the next remark.
const max_part_columns = 32

// A value that's cut keeps this much on each side of the place where it differs from another.
const context_columns = 8

// This stands for the value of a statement or a block that has only a name.
pub const no_value = "(none)"

// `is_folded` says that the sibling's contents can't be seen, so its ordinary values are news too.
pub fn on_sibling(ranking: Ranking, rank: Int, is_folded: Bool) -> List<Text> {
  sibling = ranking.siblings[rank]
  entry = sibling.place.entry
  if not entry.kind.is_container {
    return if sibling.is_unusual() { ["unusual"] } else { [] }
  }

  facts = ranking.survey.facts_of(sibling.place.index)
  model = model_for(ranking, rank) else return if is_folded { preview(entry) } else { [] }
  model_facts = ranking.survey.facts_of(model.place.index)
  var remarks = shape_changes(ranking.survey, facts, model_facts) else {
    return if is_folded { preview(entry) } else { [] }
  }

  unusual_facts = unusual_facts_of(ranking, sibling)
  model_texts = sorted_texts(model_facts)

  // A value that it lacks mustn't be quoted so that it looks like one that it has.
  lacks = unusual_facts.filter(each => each.is_lacking).map(each => copy each.fact)
  own_texts = sorted_texts(if lacks.is_empty() { lacks } else { lacks + facts })
  var said = Set<Fact>()
  for each in unusual_facts {
    if each.is_lacking {
      remarks.push("{describe_lack(ranking.survey, each.fact, own_texts)} (unusual)")
    } else if said.add(each.fact.by_path()) or each.fact.basis is not :first_word(_) {
      remarks.push("{describe(ranking.survey, each.fact, model_texts)} (unusual)")
    }
  }

  if not is_folded { return remarks }

  usual = Set.of(model_facts)
  columns = columns_of(model_facts)
  for fact in facts {
    is_different = columns.has(fact.column) and not usual.has(fact) and not said.has(fact)
    if is_different
        and fact.measure is :value
        and fact.basis is :path
        and is_inside(ranking.survey, fact) {
      remarks.push(describe(ranking.survey, fact, model_texts))
    }
  }

  if remarks.is_empty() { preview(entry) } else { remarks }
}

// A second example is compared with the first, and an example with its family's usual shape.
fn model_for(ranking: Ranking, rank: Int) -> read Sibling? {
  sibling = ranking.siblings[rank]
  shape = if ranking.is_example(rank) { ranking.group(sibling).usual_shape } else { sibling.shape }
  if ranking.is_example(rank) and shape == sibling.shape { return none }
  ranking.siblings.first_where(other => other.shape == shape)
}

// The sibling's own name and value are already in its title.
fn is_inside(survey: Survey, fact: Fact) -> Bool { survey.step(fact.column).parent is not none }

// The most surprising come first. What a sibling lacks is left out if it has an unusual value in
// that slot, or if the container that would hold it has an unusual length. A value that it lacks in
// the whole slot isn't repeated for each caption.
fn unusual_facts_of(ranking: Ranking, sibling: Sibling) -> List<UnusualFact> {
  survey = ranking.survey
  found = ranking.group(sibling).unusual.about(survey, sibling.place.index)
  rare = found.filter(each => not each.is_lacking).map(each => copy each.fact)
  values = rare.filter(fact => fact.measure is :value)
  unusual_slots = Set.of(values.map(fact => survey.slot(fact.column)))
  unusual_lengths = columns_of(rare.filter(fact => fact.measure is :length))
  plain_lacks = found.filter(each => each.is_lacking and each.fact.basis is :path)
  gone = Set.of(plain_lacks.map(each => (survey.slot(each.fact.column), copy each.fact.text)))
  found.sorted_by(each => -each.surprise).filter(each => {
    if not each.is_lacking { return true }
    slot = survey.slot(each.fact.column)
    if each.fact.basis is :caption(_) and gone.has((slot, each.fact.text)) { return false }
    not (unusual_slots.has(slot) or (slot.parent is some(parent) and unusual_lengths.has(parent)))
  })
}

// Lists what was added (+), changed its kind (~) or is missing (-). Returns none if the two have
// less in common than not, since then the list wouldn't help.
fn shape_changes(survey: Survey, facts: [Fact], model_facts: [Fact]) -> List<Text>? {
  added = only_in(survey, facts, model_facts)
  missing = only_in(survey, model_facts, facts)
  var remarks = List<Text>()
  missing_paths = Set.of(missing.map(fact => path(survey, fact.column)))
  for fact in added {
    sign: Str = if missing_paths.has(path(survey, fact.column)) { "~" } else { "+" }
    remarks.push(sign + describe(survey, fact, Map()))
  }

  added_paths = Set.of(added.map(fact => path(survey, fact.column)))
  kept = Set.of(facts.map(fact => survey.slot(fact.column)))
  var gone = Set<(Text, Text)>()
  for fact in missing {
    // A list may have lost just one kind of item.
    is_kept = kept.has(survey.slot(fact.column))
    kind: Text = if is_kept { " ({survey.step(fact.column).kind.noun})" } else { "" }
    gone.add((path(survey, fact.column), kind))
  }

  for (place, kind) in gone {
    if not added_paths.has(place) { remarks.push("-{fit_end(place, max_part_columns)}{kind}") }
  }

  shared = columns_of(facts).intersection(columns_of(model_facts)).size - 1  // less the root's
  if remarks.size <= shared { remarks } else { none }
}

fn sorted_texts(facts: [Fact]) -> Map<Column, List<Text>> {
  var texts = Map<Column, List<Text>>()
  for fact in facts { texts.get_or_insert(fact.column, []).push(fact.text) }
  for _, edit column in texts {
    column.sort()
    column.dedup()
  }

  texts
}

fn columns_of(facts: [Fact]) -> Set<Column> { Set.of(facts.map(fact => fact.column)) }

// Returns a fact for each column that the other sibling lacks, but not for those nested in one.
fn only_in(survey: Survey, facts: [Fact], others: [Fact]) -> List<Fact> {
  other_columns = columns_of(others)
  var found = List<Fact>(), seen = Set<Column>()
  for fact in facts {
    parent = survey.step(fact.column).parent else continue
    if other_columns.has(parent)
        and not other_columns.has(fact.column)
        and not seen.has(fact.column) {
      found.push(fact)
      seen.add(fact.column)
    }
  }

  found
}

// Returns a path such as `tls.ciphers[]`, which is empty for the sibling itself.
fn path(survey: Survey, column: Column) -> Text {
  var parts = List<Text>(), at = column
  while survey.step(at).parent is some(parent) {
    name = survey.step(at).name
    parts.push(if name.is_empty() { "[]" } else { ".{name}" })
    at = parent
  }

  parts.reversed().join("").trim_prefix(".")
}

pub fn short_path(survey: Survey, column: Column) -> Text {
  fit_end(path(survey, column), max_part_columns)
}

pub fn short(value: Str) -> Text { fit(value, max_part_columns) }

// The same as `short`, but it drops a long start that the value shares with one of the others,
// which have to be sorted.
pub fn short_among(value: Str, others: [Text]) -> Text {
  if width(printable(value)) <= max_part_columns { return short(value) }
  at = others.partition_point(other => other < value)
  neighbors = others[max(at - 1, 0)..].first_items(3).filter(other => other != value)
  shared = value.first_bytes(neighbors.map(other => shared_bytes(value, other)).max() else 0)
  if width(printable(shared)) + context_columns + ellipsis.size <= max_part_columns {
    return short(value)
  }

  short(fit_end(shared, ellipsis.size + context_columns) + value[shared.size..])
}

fn shared_bytes(a: Str, b: Str) -> Size {
  var count: Size = 0
  while count < a.size and count < b.size and a[count] == b[count] { count += 1 }
  count
}

// A long value is quoted from where it differs from the `others` in its column.
fn describe(survey: Survey, fact: Fact, others: Map<Column, List<Text>>) -> Text {
  place = short_path(survey, fact.column)
  value = short_among(fact.text, others.get(fact.column) else [])
  with_caption(survey, fact, match fact.measure {
    :name => "name {value}"
    :length => "{place} holds {value}".trim_start()
    :value => assignment(place, value)
  })
}

fn describe_lack(survey: Survey, fact: Fact, others: Map<Column, List<Text>>) -> Text {
  place = short_path(survey, fact.column)
  value = short_among(fact.text, others.get(fact.column) else [])
  with_caption(survey, fact, "{place} lacks {if value.is_empty() { no_value } else { value }}")
}

fn with_caption(survey: Survey, fact: Fact, take remark: Text) -> Text {
  :caption(caption) = fact.basis else return remark
  "{remark} with {short(survey.caption_text(caption))}"
}

fn assignment(name: Str, value: Str) -> Text {
  if name.is_empty() or value.is_empty() { name + value } else { "{name}={value}" }
}

// With nothing to compare it with, an entry is described by its children.
fn preview(entry: Entry) -> List<Text> { list_entries(entry.children.map(child => child)) }

// Names the entries, with the value of each that has a name to itself, and a count for the others.
pub fn list_entries(entries: [read Entry]) -> List<Text> {
  var by_name = Map<Text, List<read Entry>>()
  for entry in entries {
    key: Text = if entry.name.is_empty() { "({entry.kind.noun})" } else { entry.name }
    by_name.get_or_insert(key, []).push(entry)
  }

  by_name.map((name, alike) => {
    if alike.size > 1 { "{name} x{alike.size}" } else { assignment(name, short(alike[0].value)) }
  })
}
