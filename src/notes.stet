// The note at the end of an entry's row, which says what sets it apart from its siblings.
// A note is a list of remarks, the most telling first, since the end may be cut off.
import ./entries { Entry }
import ./ranking { Ranking }
import ./screen { ellipsis, fit, fit_end, printable, width }
import ./siblings { Sibling }
import ./survey { Column, Fact, Survey }
import ./unusual { UnusualFact }

// A longer value or path would leave no room for the next remark.
const max_part_columns = 32

// A value that's cut keeps this much on each side of the place where it differs from another.
const context_columns = 8

// This stands for the value of a statement or a block that has only a name.
pub const no_value = "(none)"

// `is_folded` says that the sibling's contents can't be seen, so its ordinary values are news too.
pub fn on_sibling(ranking: Ranking, rank: Int, is_folded: Bool) -> List<Text> {
  sibling = ranking.siblings[rank]
  entry = sibling.place.entry
  if not entry.kind.is_container {
    return if sibling.is_unusual() { ["unusual"] } else { [] }
  }

  remarks = comparison(ranking, rank, is_folded) else []
  if is_folded and remarks.is_empty() { preview(entry) } else { remarks }
}

// Says how a container differs from its model: in its shape, in what's unusual, and if it's folded
// then in its other values. Returns none if it has no model that's enough like it.
fn comparison(ranking: Ranking, rank: Int, is_folded: Bool) -> List<Text>? {
  survey = ranking.survey
  sibling = ranking.siblings[rank]
  facts = survey.facts_of(sibling.place.index)
  model_facts = survey.facts_of((try model_for(ranking, rank)).place.index)
  var remarks = try shape_changes(survey, facts, model_facts)

  found = worth_saying(survey, ranking.unusual_facts(sibling))
  model_texts = sorted_texts(model_facts)
  own_texts = texts_around_lacks(found, facts)
  for each in found {
    remark = if each.is_lacking {
      describe_lack(survey, each.fact, own_texts)
    } else {
      describe(survey, each.fact, model_texts)
    }

    remarks.push("{remark} (unusual)")
  }

  if not is_folded { return remarks }

  said = Set.of(held_facts(found).map(fact => fact.by_path()))
  usual = Set.of(model_facts)
  columns = columns_of(model_facts)
  for fact in facts {
    is_different = columns.has(fact.column) and not usual.has(fact) and not said.has(fact)
    if is_different and is_inner_value(survey, fact) {
      remarks.push(describe(survey, fact, model_texts))
    }
  }

  remarks
}

// A second example is compared with the first, and an example with its family's usual shape.
fn model_for(ranking: Ranking, rank: Int) -> read Sibling? {
  sibling = ranking.siblings[rank]
  shape = if ranking.is_example(rank) { ranking.group(sibling).usual_shape } else { sibling.shape }
  if ranking.is_example(rank) and shape == sibling.shape { return none }
  ranking.siblings.first_where(other => other.shape == shape)
}

// The sibling's own name and value are already in its title.
fn is_inner_value(survey: Survey, fact: Fact) -> Bool {
  fact.measure is :value and fact.basis is :path and survey.step(fact.column).parent is not none
}

// A value that a sibling lacks mustn't be quoted so that it looks like one that it has, or like
// another that it lacks. Most siblings lack nothing, and then their values needn't be sorted.
fn texts_around_lacks(found: [UnusualFact], facts: [Fact]) -> Map<Column, List<Text>> {
  lacks = lacking_facts(found)
  if lacks.is_empty() { Map() } else { sorted_texts(lacks + facts) }
}

fn held_facts(found: [UnusualFact]) -> List<Fact> {
  found.filter_map(each => if each.is_lacking { none } else { copy each.fact })
}

fn lacking_facts(found: [UnusualFact]) -> List<Fact> {
  found.filter_map(each => if each.is_lacking { copy each.fact } else { none })
}

// Puts the most surprising first, and leaves out those that another remark covers.
fn worth_saying(survey: Survey, take found: List<UnusualFact>) -> List<UnusualFact> {
  found.sort_by(each => -each.surprise)
  drop_restated_values(edit found)
  drop_explained_lacks(survey, edit found)
  drop_narrower_lacks(survey, edit found)
  found
}

// A remark doesn't name the first word that a value was compared under, so it would add nothing to
// an earlier one about that value.
fn drop_restated_values(edit found: List<UnusualFact>) {
  var said = Set<Fact>()
  found.retain(each => {
    if each.is_lacking { return true }
    is_new = said.add(each.fact.by_path())
    is_new or each.fact.basis is not :first_word(_)
  })
}

// What a sibling lacks is no news if it has an unusual value in that slot, or if the container that
// would hold it has an unusual length.
fn drop_explained_lacks(survey: Survey, edit found: List<UnusualFact>) {
  held = held_facts(found)
  slots = Set.of(held.filter(fact => fact.measure is :value).map(fact => survey.slot(fact.column)))
  containers = columns_of(held.filter(fact => fact.measure is :length))
  found.retain(each => {
    if not each.is_lacking { return true }
    slot = survey.slot(each.fact.column)
    not (slots.has(slot) or (slot.parent is some(parent) and containers.has(parent)))
  })
}

// A value that's lacking in its whole slot isn't repeated for each caption.
fn drop_narrower_lacks(survey: Survey, edit found: List<UnusualFact>) {
  by_path = lacking_facts(found).filter(fact => fact.basis is :path)
  gone = Set.of(by_path.map(fact => (survey.slot(fact.column), copy fact.text)))
  found.retain(each => {
    is_narrower = each.is_lacking and each.fact.basis is :caption(_)
    not (is_narrower and gone.has((survey.slot(each.fact.column), each.fact.text)))
  })
}

// Lists what was added (+), changed its kind (~) or is missing (-). Returns none if the two have
// less in common than not, since then the list wouldn't help.
fn shape_changes(survey: Survey, facts: [Fact], model_facts: [Fact]) -> List<Text>? {
  added = only_in(survey, facts, model_facts)
  missing = only_in(survey, model_facts, facts)
  var remarks = List<Text>()
  missing_paths = Set.of(missing.map(fact => path(survey, fact.column)))
  for fact in added {
    sign: Str = if missing_paths.has(path(survey, fact.column)) { "~" } else { "+" }
    remarks.push(sign + describe(survey, fact, Map()))
  }

  added_paths = Set.of(added.map(fact => path(survey, fact.column)))
  kept = Set.of(facts.map(fact => survey.slot(fact.column)))
  var gone = Set<(Text, Text)>()
  for fact in missing {
    // A list may have lost just one kind of item.
    is_kept = kept.has(survey.slot(fact.column))
    kind: Text = if is_kept { " ({survey.step(fact.column).kind.noun})" } else { "" }
    gone.add((path(survey, fact.column), kind))
  }

  for (place, kind) in gone {
    if not added_paths.has(place) { remarks.push("-{fit_end(place, max_part_columns)}{kind}") }
  }

  shared = columns_of(facts).intersection(columns_of(model_facts)).size - 1  // less the root's
  if remarks.size <= shared { remarks } else { none }
}

fn sorted_texts(facts: [Fact]) -> Map<Column, List<Text>> {
  var texts = Map<Column, List<Text>>()
  for fact in facts { texts.get_or_insert(fact.column, []).push(fact.text) }
  for _, edit column in texts {
    column.sort()
    column.dedup()
  }

  texts
}

fn columns_of(facts: [Fact]) -> Set<Column> { Set.of(facts.map(fact => fact.column)) }

// Returns a fact for each column that the other sibling lacks, but not for those nested in one.
fn only_in(survey: Survey, facts: [Fact], others: [Fact]) -> List<Fact> {
  other_columns = columns_of(others)
  var found = List<Fact>(), seen = Set<Column>()
  for fact in facts {
    parent = survey.step(fact.column).parent else continue
    if other_columns.has(parent)
        and not other_columns.has(fact.column)
        and not seen.has(fact.column) {
      found.push(fact)
      seen.add(fact.column)
    }
  }

  found
}

// Returns a path such as `tls.ciphers[]`, which is empty for the sibling itself.
fn path(survey: Survey, column: Column) -> Text {
  var parts = List<Text>(), at = column
  while survey.step(at).parent is some(parent) {
    name = survey.step(at).name
    parts.push(if name.is_empty() { "[]" } else { ".{name}" })
    at = parent
  }

  parts.reversed().join("").trim_prefix(".")
}

pub fn short_path(survey: Survey, column: Column) -> Text {
  fit_end(path(survey, column), max_part_columns)
}

pub fn short(value: Str) -> Text { fit(value, max_part_columns) }

// The same as `short`, but it drops a long start that the value shares with one of the others,
// which have to be sorted.
pub fn short_among(value: Str, others: [Text]) -> Text {
  if width(printable(value)) <= max_part_columns { return short(value) }
  at = others.partition_point(other => other < value)
  neighbors = others[max(at - 1, 0)..].first_items(3).filter(other => other != value)
  shared = value.first_bytes(neighbors.map(other => shared_bytes(value, other)).max() else 0)
  if width(printable(shared)) + context_columns + ellipsis.size <= max_part_columns {
    return short(value)
  }

  short(fit_end(shared, ellipsis.size + context_columns) + value[shared.size..])
}

fn shared_bytes(a: Str, b: Str) -> Size {
  var count: Size = 0
  while count < a.size and count < b.size and a[count] == b[count] { count += 1 }
  count
}

// A long value is quoted from where it differs from the `others` in its column.
fn describe(survey: Survey, fact: Fact, others: Map<Column, List<Text>>) -> Text {
  place = short_path(survey, fact.column)
  value = short_among(fact.text, others.get(fact.column) else [])
  with_caption(survey, fact, match fact.measure {
    :name => "name {value}"
    :length => "{place} holds {value}".trim_start()
    :value => assignment(place, value)
  })
}

fn describe_lack(survey: Survey, fact: Fact, others: Map<Column, List<Text>>) -> Text {
  place = short_path(survey, fact.column)
  value = short_among(fact.text, others.get(fact.column) else [])
  with_caption(survey, fact, "{place} lacks {if value.is_empty() { no_value } else { value }}")
}

fn with_caption(survey: Survey, fact: Fact, take remark: Text) -> Text {
  :caption(caption) = fact.basis else return remark
  "{remark} with {short(survey.caption_text(caption))}"
}

fn assignment(name: Str, value: Str) -> Text {
  if name.is_empty() or value.is_empty() { name + value } else { "{name}={value}" }
}

// With nothing to compare it with, an entry is described by its children.
fn preview(entry: Entry) -> List<Text> { list_entries(entry.children.map(child => child)) }

// Names the entries, with the value of each that has a name to itself, and a count for the others.
pub fn list_entries(entries: [read Entry]) -> List<Text> {
  var by_name = Map<Text, List<read Entry>>()
  for entry in entries {
    key: Text = if entry.name.is_empty() { "({entry.kind.noun})" } else { entry.name }
    by_name.get_or_insert(key, []).push(entry)
  }

  by_name.map((name, alike) => {
    if alike.size > 1 { "{name} x{alike.size}" } else { assignment(name, short(alike[0].value)) }
  })
}
