// Judges a survey's facts: which values are unusual among the siblings of one shape, and which of
// those siblings are unusual for lacking a common value.
import ./survey { Aspect, Caption, Column, Fact, Slot, Survey, Tally }

// Siblings are few if they're at most one in ten, or just one of a smaller group. A value is
// unusual if few have one so rare in its column, and common if few lack it.
const few_ratio = 10

// Of two siblings that differ, neither is the unusual one.
const min_group_size = 3

// A column has no unusual values unless its commonest is in one sibling in twenty. Otherwise
// they're names or serial numbers, and any that are rarer than the rest are so by chance.
const norm_ratio = 20

// A fact that sets a sibling apart. A surprise of 50 means that one sibling in 50 has something so
// rare in that column.
pub data UnusualFact { fact: Fact, surprise: F64 }

// What's unusual among the siblings of one shape: some facts, each with its surprise, and what the
// siblings at some indexes lack.
pub type UnusualFacts { rare: Map<Fact, F64> = Map(), lacks: Map<Int, List<UnusualFact>> = Map() }

pub fn UnusualFacts.new() -> UnusualFacts { UnusualFacts {} }

pub fn UnusualFacts.among(survey: Survey, indexes: [Int]) -> UnusualFacts {
  if indexes.size < min_group_size { return UnusualFacts() }
  tally = survey.tally(indexes)
  UnusualFacts {
    rare: rare_facts(survey, tally, indexes),
    lacks: rare_lacks(survey, tally, indexes),
  }
}

// Returns what's unusual about the sibling at this index: first what it has, and then what it
// lacks.
pub fn UnusualFacts.about(self, survey: Survey, index: Int) -> List<UnusualFact> {
  var found = survey.facts_of(index).filter_map(fact => {
    surprise = try @rare.get(fact)
    UnusualFact { fact, surprise }
  })

  if @lacks.get(index) is some(lacks) { found.extend(lacks) }
  found
}

fn max_few(siblings: Int) -> Int { max(siblings / few_ratio, 1) }

fn rare_facts(survey: Survey, tally: Tally, indexes: [Int]) -> Map<Fact, F64> {
  var found = Map<Fact, F64>()
  for (column, aspect), rarest in rarest_counts(survey, tally, indexes) {
    // Only some of the siblings may have this caption or first word.
    compared = rarest.size
    if compared < min_group_size { continue }

    counts = tally.get((column, aspect)) else panic("every fact was counted")
    commonest = counts.values().max() else panic("a column has a value")
    ascending = rarest.values().sorted()
    for text, count in counts {
      as_rare = ascending.partition_point(each => each <= count)
      if as_rare <= max_few(compared) and 2 * count <= commonest {
        found[Fact { column, aspect, text }] = F64(compared) / F64(as_rare)
      }
    }
  }

  // A value that's unusual in its whole column needn't be reported again.
  all = Set.of(found.keys())
  found.retain((fact, _) => fact == fact.plain() or not all.has(fact.plain()))
  found
}

// For each column that may have an unusual value, returns how many have each sibling's rarest value
// there, by that sibling's index. So a sibling counts once, however many rare values it has.
fn rarest_counts(
  survey: Survey,
  tally: Tally,
  indexes: [Int],
) -> Map<(Column, Aspect), Map<Int, Int>> {
  var rarest = Map<(Column, Aspect), Map<Int, Int>>()
  for (column, aspect), counts in tally {
    if aspect is :title_under(_) | :nothing_under(_) { continue }
    if has_norm_and_rarity(counts.values(), indexes.size) { rarest[(column, aspect)] = Map() }
  }

  if rarest.is_empty() { return rarest }
  for index in indexes {
    for fact in survey.facts_of(index) {
      key = (fact.column, fact.aspect)
      edit by_index = rarest.get(key) else continue
      count = tally.get(key)?.get(fact.text) else panic("every fact was counted")
      edit least = by_index.get_or_insert(index, count)
      least = min(least, count)
    }
  }

  rarest
}

fn has_norm_and_rarity(counts: [Int], siblings: Int) -> Bool {
  counts.any(count => count * norm_ratio >= siblings)
    and counts.any(count => count <= max_few(siblings))
}

// Where a common value is looked for: a whole slot, or its part that's under one caption. It isn't
// a column, since a sibling with `peer a { … }` doesn't lack `peer a`.
data Scope { slot: Slot, caption: Caption? }

fn scope_of(survey: Survey, fact: Fact) -> Scope {
  Scope { slot: survey.slot(fact.column), caption: fact.aspect.caption() }
}

// Siblings that lack any common value in one scope are counted together. So none is unusual in a
// mesh, where each lacks itself.
fn rare_lacks(survey: Survey, tally: Tally, indexes: [Int]) -> Map<Int, List<UnusualFact>> {
  var found = Map<Int, List<UnusualFact>>()
  for _, lacks in all_lacks(survey, tally, indexes)
      .group_by(((_, fact)) => scope_of(survey, fact)) {
    lacking = Set.of(lacks.map(((index, _)) => index)).size
    if lacking > max_few(indexes.size) { continue }
    surprise = F64(indexes.size) / F64(lacking)
    for (index, fact) in lacks {
      found.get_or_insert(index, []).push(UnusualFact { fact, surprise })
    }
  }

  found
}

// Returns each common value that one of these siblings lacks, with that sibling's index. A sibling
// lacks nothing under a caption that it doesn't have.
fn all_lacks(survey: Survey, tally: Tally, indexes: [Int]) -> List<(Int, Fact)> {
  var wanted = Map<(Scope, Text), Fact>(), lacks = List<(Int, Fact)>()
  for (column, aspect), counts in tally {
    lacking = aspect.lacking() else continue
    for text, count in counts {
      // A container with no title is missed by way of the values in it.
      if aspect is :title_under(_) and text.is_empty() { continue }
      if 0 < indexes.size - count <= max_few(indexes.size) {
        fact = Fact { column, aspect: lacking, text }
        wanted[(scope_of(survey, fact), text)] = fact
      }
    }
  }

  if wanted.is_empty() { return lacks }
  texts = Set.of(wanted.map((_, fact) => copy fact.text))
  for index in indexes {
    values = survey.facts_of(index)
      .filter(fact => fact.aspect.lacking() is not none and texts.has(fact.text))
    held = Set.of(values.map(fact => (scope_of(survey, fact), copy fact.text)))
    captions = Set.of(survey.facts_of(index).filter_map(fact => fact.aspect.caption()))
    for value, fact in wanted {
      if fact.aspect is :lack_under(caption) and not captions.has(caption) { continue }
      if not held.has(value) { lacks.push((index, fact)) }
    }
  }

  lacks
}
