// Judges a survey's facts: which values are unusual among the siblings of one shape, and which of
// those siblings are unusual for lacking a common value.
import ./survey { Aspect, Caption, Fact, Slot, Survey, Tally }

// Siblings are few if they're at most one in ten, or just one of a smaller group. A value is
// unusual if few have one so rare in its column, and common if few lack it.
const few_ratio = 10

// Of two siblings that differ, neither is the unusual one.
const min_group_size = 3

// A column has no unusual values unless its commonest is in one sibling in twenty. Otherwise
// they're names or serial numbers, and any that are rarer than the rest are so by chance.
const norm_ratio = 20

// A fact that sets a sibling apart, because it has it or because it's lacking. A surprise of 50
// means that one sibling in 50 has something so rare in that column.
pub data UnusualFact { fact: Fact, is_lacking: Bool, surprise: F64 }

// What's unusual among the siblings of one shape: some facts, each with its surprise, and what the
// siblings at some indexes lack.
pub type UnusualFacts { rare: Map<Fact, F64> = Map(), lacks: Map<Int, List<UnusualFact>> = Map() }

pub fn UnusualFacts.new() -> UnusualFacts { UnusualFacts {} }

pub fn UnusualFacts.among(survey: Survey, indexes: [Int]) -> UnusualFacts {
  if indexes.size < min_group_size { return UnusualFacts() }
  tally = survey.tally(indexes)
  UnusualFacts {
    rare: rare_facts(survey, tally, indexes),
    lacks: rare_lacks(survey, tally, indexes),
  }
}

// Returns what's unusual about the sibling at this index: first what it has, and then what it
// lacks.
pub fn UnusualFacts.about(self, survey: Survey, index: Int) -> List<UnusualFact> {
  var found = survey.facts_of(index).filter_map(fact => {
    surprise = try @rare.get(fact)
    UnusualFact { fact, is_lacking: false, surprise }
  })

  if @lacks.get(index) is some(lacks) { found.extend(lacks) }
  found
}

fn max_few(siblings: Int) -> Int { max(siblings / few_ratio, 1) }

fn rare_facts(survey: Survey, tally: Tally, indexes: [Int]) -> Map<Fact, F64> {
  var found = Map<Fact, F64>()
  for aspect, rarest in rarest_counts(survey, tally, indexes) {
    // Only some of the siblings may have this caption or first word.
    compared = rarest.size
    if compared < min_group_size { continue }

    counts = tally.get(aspect) else panic("every fact was counted")
    commonest = counts.values().max() else panic("a column has a value")
    ascending = rarest.values().sorted()
    for text, count in counts {
      as_rare = ascending.partition_point(each => each <= count)
      if as_rare <= max_few(compared) and 2 * count <= commonest {
        found[aspect.fact(text)] = F64(compared) / F64(as_rare)
      }
    }
  }

  // A value that's unusual in its whole column needn't be reported again.
  all = Set.of(found.keys())
  found.retain((fact, _) => fact.basis is :path or not all.has(fact.by_path()))
  found
}

// For each aspect that may have an unusual value, returns how many have each sibling's rarest value
// there, by that sibling's index. So a sibling counts once, however many rare values it has.
fn rarest_counts(survey: Survey, tally: Tally, indexes: [Int]) -> Map<Aspect, Map<Int, Int>> {
  var rarest = Map<Aspect, Map<Int, Int>>()
  for aspect, counts in tally {
    if can_be_rare(survey, aspect) and has_norm_and_rarity(counts.values(), indexes.size) {
      rarest[aspect] = Map()
    }
  }

  if rarest.is_empty() { return rarest }
  for index in indexes {
    for fact in survey.facts_of(index) {
      aspect = fact.aspect()
      edit by_index = rarest.get(aspect) else continue
      count = tally.get(aspect)?.get(fact.text) else panic("every fact was counted")
      edit least = by_index.get_or_insert(index, count)
      least = min(least, count)
    }
  }

  rarest
}

// A container's title says which one it is, so it's only compared by its path.
fn can_be_rare(survey: Survey, aspect: Aspect) -> Bool {
  aspect.basis is :path or not survey.step(aspect.column).kind.is_container
}

fn has_norm_and_rarity(counts: [Int], siblings: Int) -> Bool {
  counts.any(count => count * norm_ratio >= siblings)
    and counts.any(count => count <= max_few(siblings))
}

// Where a common value is looked for: a whole slot, or its part that's under one caption. It isn't
// a column, since a sibling with `peer a { … }` doesn't lack `peer a`.
data Scope { slot: Slot, caption: Caption? }

// Names and lengths aren't looked for, and a first word makes no scope.
fn is_scoped_value(fact: Fact) -> Bool {
  fact.measure is :value and fact.basis is not :first_word(_)
}

fn scope_of(survey: Survey, fact: Fact) -> Scope {
  Scope { slot: survey.slot(fact.column), caption: fact.basis.as_caption() }
}

// Siblings that lack any common value in one scope are counted together. So none is unusual in a
// mesh, where each lacks itself.
fn rare_lacks(survey: Survey, tally: Tally, indexes: [Int]) -> Map<Int, List<UnusualFact>> {
  var found = Map<Int, List<UnusualFact>>()
  for _, lacks in all_lacks(survey, tally, indexes)
      .group_by(((_, fact)) => scope_of(survey, fact)) {
    lacking = Set.of(lacks.map(((index, _)) => index)).size
    if lacking > max_few(indexes.size) { continue }
    surprise = F64(indexes.size) / F64(lacking)
    for (index, fact) in lacks {
      found.get_or_insert(index, []).push(UnusualFact { fact, is_lacking: true, surprise })
    }
  }

  found
}

// Returns each common value that one of these siblings lacks, with that sibling's index. A sibling
// lacks nothing under a caption that it doesn't have.
fn all_lacks(survey: Survey, tally: Tally, indexes: [Int]) -> List<(Int, Fact)> {
  wanted = wanted_values(survey, tally, indexes.size)
  var lacks = List<(Int, Fact)>()
  if wanted.is_empty() { return lacks }
  texts = Set.of(wanted.map((_, fact) => copy fact.text))
  for index in indexes {
    values = survey.facts_of(index).filter(fact => is_scoped_value(fact) and texts.has(fact.text))
    held = Set.of(values.map(fact => (scope_of(survey, fact), copy fact.text)))
    captions = Set.of(survey.captions_of(index))
    for value, fact in wanted {
      if fact.basis is :caption(caption) and not captions.has(caption) { continue }
      if not held.has(value) { lacks.push((index, fact)) }
    }
  }

  lacks
}

// Returns the common values that some sibling doesn't have.
fn wanted_values(survey: Survey, tally: Tally, siblings: Int) -> Map<(Scope, Text), Fact> {
  var wanted = Map<(Scope, Text), Fact>()
  for aspect, counts in tally {
    for text, count in counts {
      if not (0 < siblings - count <= max_few(siblings)) { continue }
      fact = aspect.fact(text)
      if can_be_lacking(survey, fact) { wanted[(scope_of(survey, fact), text)] = fact }
    }
  }

  wanted
}

// Under a caption, a container with no title is missed by way of the values in it.
fn can_be_lacking(survey: Survey, fact: Fact) -> Bool {
  is_untitled = survey.step(fact.column).kind.is_container and fact.text.is_empty()
  is_scoped_value(fact) and (fact.basis is :path or not is_untitled)
}
