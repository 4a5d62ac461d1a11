// Lays siblings side by side, like the rows of a table, to find the values that set some apart.
import ./entries { Entry, Kind }

// A value is odd if it, and all in its column that are as rare, are in at most one sibling in ten.
// In a smaller group, it has to be the only exception. A value is common if as few lack it.
const odd_ratio = 10

// Of two siblings that differ, neither is the exception.
const min_group_size = 3

// A column has no odd values unless its commonest is in one sibling in twenty. Otherwise they're
// names or serial numbers, and any that are rarer than the rest are so by chance.
const norm_ratio = 20

// A path from a sibling to something inside it. All the items of a list share one path.
pub type Column = distinct Int

// The last part of a path. The sibling itself has no parent, and no name here.
pub data Step { parent: Column?, name: Text, kind: Kind }

// Columns that differ only in their kind have the same slot.
pub data Slot { parent: Column?, name: Text }

// What tells apart the containers that share a path, such as `location=/admin` or `name="DEBUG"`.
pub type Caption = distinct Int

// Unrelated settings can share a path. So a value is also compared with just those that are under
// the same caption, and a statement with those that have the same first word.
pub type Aspect =
  | value
  | name
  | length
  | lack
  | value_under(Caption)
  | value_starting(Text)
  | lack_under(Caption)
  | title_under(Caption)    // a container's value, which can be lacking there but is never odd
  | nothing_under(Caption)  // an empty block, which has no other fact under its caption

pub fn Aspect.caption(self) -> Caption? {
  match self {
    :value_under(caption)
      | :lack_under(caption)
      | :title_under(caption)
      | :nothing_under(caption) => caption
    else => none
  }
}

// Returns the aspect of lacking a value that has this one.
fn Aspect.lacking(self) -> Aspect? {
  match self {
    :value => Aspect.lack
    :value_under(caption) | :title_under(caption) => Aspect.lack_under(caption)
    else => none
  }
}

// Every entry gives a `value` fact, which is empty for most containers.
pub data Fact { column: Column, aspect: Aspect, text: Text }

// Returns the same fact, without a caption or a first word.
pub fn Fact.plain(self) -> Fact {
  aspect: Aspect = match @aspect {
    :name | :length | :lack => @aspect
    :lack_under(_) => :lack
    else => :value
  }

  Fact { ..self, aspect }
}

pub fn Fact.is_lack(self) -> Bool { @aspect is :lack | :lack_under(_) }

// A fact that sets a sibling apart. A surprise of 50 means that one sibling in 50 has something so
// rare in that column.
pub data Oddity { fact: Fact, surprise: F64 }

pub type Survey {
  steps: List<Step> = [],
  columns: Map<Step, Column> = Map(),
  caption_texts: List<Text> = [],
  captions: Map<(Column, Text), Caption> = Map(),
  facts: List<List<Fact>>,
  shared_columns: Int? = none,  // how many there were before the largest sibling was added
}

// A survey is kept for each level that's opened, and most of a file may be inside all of them. So
// the largest sibling goes last, and is only entered where another has something to compare with.
pub fn Survey.new(siblings: [Entry]) -> Survey {
  var survey = Survey { facts: List.filled(siblings.size, []) }
  largest = siblings.find_max_by(sibling => sibling.size) else return survey
  for index, sibling in siblings {
    if index != largest { survey.add(index, sibling) }
  }

  survey.shared_columns = survey.steps.size
  survey.add(largest, siblings[largest])
  survey
}

fn Survey.add(edit self, index: Int, sibling: Entry) {
  column = @column(Step { parent: none, name: "", kind: sibling.kind })
  var facts = Set.of([Fact { column, aspect: :name, text: sibling.name }])
  @collect(sibling, column, none, edit facts)
  @facts[index] = facts.keys()
}

fn Survey.column(edit self, take step: Step) -> Column {
  if @columns.get(step) is some(known) { return known }
  column = Column(@steps.size)
  @steps.push(step)
  @columns[step] = column
  column
}

fn Survey.collect(
  edit self,
  entry: Entry,
  column: Column,
  caption: Caption?,
  edit facts: Set<Fact>,
) {
  facts.add(Fact { column, aspect: :value, text: entry.value })
  if entry.kind.is_container {
    facts.add(Fact { column, aspect: :length, text: "{entry.children.size}" })
  }

  if @shared_columns is some(count) and Int(column) >= count { return }
  for child in entry.children {
    inner = @column(Step { parent: column, name: child.name, kind: child.kind })
    own_caption = @caption_of(child, inner)
    @collect(child, inner, own_caption else caption, edit facts)
    if own_caption is some(own) and child.children.is_empty() {
      facts.add(Fact { column: inner, aspect: :nothing_under(own), text: child.value })
    }

    if caption is some(under) {
      aspect: Aspect = if child.kind.is_container {
        :title_under(under)
      } else {
        :value_under(under)
      }

      facts.add(Fact { column: inner, aspect, text: child.value })
    }

    if child.kind is :statement and child.value.cut(' ') is (word, some(_)) {
      facts.add(Fact { column: inner, aspect: :value_starting(word), text: child.value })
    }
  }
}

// A block is known by the words before its brace, and a record in a list by its first member.
fn Survey.caption_of(edit self, entry: Entry, column: Column) -> Caption? {
  if not entry.kind.is_container { return none }
  is_record = entry.name.is_empty() and entry.value.is_empty()
  source = if is_record { try entry.children.first() } else { entry }
  if source.name.is_empty() or source.value.is_empty() { return none }
  text = "{source.name}={source.value}"
  if @captions.get((column, text)) is some(known) { return known }
  caption = Caption(@caption_texts.size)
  @caption_texts.push(text)
  @captions[(column, text)] = caption
  caption
}

pub fn Survey.caption_text(self, caption: Caption) -> Str { @caption_texts[Int(caption)] }

// Returns the facts about the sibling at this index, once each, in the file's order.
pub fn Survey.facts_of(self, index: Int) -> [Fact] { @facts[index] }

pub fn Survey.step(self, column: Column) -> read Step { @steps[Int(column)] }

pub fn Survey.slot(self, column: Column) -> Slot {
  Slot { parent: @step(column).parent, name: @step(column).name }
}

pub type Tally = Map<(Column, Aspect), Map<Text, Int>>

// Counts how many of these siblings have each fact, column by column.
pub fn Survey.tally(self, indexes: [Int]) -> Tally {
  var tally: Tally = Map()
  for index in indexes {
    for fact in @facts[index] {
      tally.get_or_insert((fact.column, fact.aspect), Map()).increment(fact.text)
    }
  }

  tally
}

// What's odd among the siblings of one shape: some facts, each with its surprise, and what the
// siblings at some indexes lack.
pub type Exceptions { facts: Map<Fact, F64> = Map(), lacks: Map<Int, List<Oddity>> = Map() }

pub fn Exceptions.new() -> Exceptions { Exceptions {} }

pub fn Survey.exceptions(self, indexes: [Int]) -> Exceptions {
  if indexes.size < min_group_size { return Exceptions() }
  tally = @tally(indexes)
  Exceptions { facts: @odd_facts(tally, indexes), lacks: @odd_lacks(tally, indexes) }
}

// Returns what's odd about the sibling at this index: first what it has, and then what it lacks.
pub fn Survey.oddities_of(self, index: Int, exceptions: Exceptions) -> List<Oddity> {
  var found = @facts[index].filter_map(fact => {
    surprise = try exceptions.facts.get(fact)
    Oddity { fact, surprise }
  })

  if exceptions.lacks.get(index) is some(lacks) { found.extend(lacks) }
  found
}

fn max_exceptions(siblings: Int) -> Int { max(siblings / odd_ratio, 1) }

fn Survey.odd_facts(self, tally: Tally, indexes: [Int]) -> Map<Fact, F64> {
  var odd = Map<Fact, F64>()
  for (column, aspect), rarest in @rarest_counts(tally, indexes) {
    // Only some of the siblings may have this caption or first word.
    compared = rarest.size
    if compared < min_group_size { continue }

    counts = tally.get((column, aspect)) else panic("every fact was counted")
    commonest = counts.values().max() else panic("a column has a value")
    ascending = rarest.values().sorted()
    for text, count in counts {
      as_rare = ascending.partition_point(each => each <= count)
      if as_rare <= max_exceptions(compared) and 2 * count <= commonest {
        odd[Fact { column, aspect, text }] = F64(compared) / F64(as_rare)
      }
    }
  }

  // A value that's odd in its whole column needn't be reported again.
  found = Set.of(odd.keys())
  odd.retain((fact, _) => fact == fact.plain() or not found.has(fact.plain()))
  odd
}

// For each column that may have an odd value, returns how many have each sibling's rarest value
// there, by that sibling's index. So a sibling counts once, however many rare values it has.
fn Survey.rarest_counts(
  self,
  tally: Tally,
  indexes: [Int],
) -> Map<(Column, Aspect), Map<Int, Int>> {
  var rarest = Map<(Column, Aspect), Map<Int, Int>>()
  for (column, aspect), counts in tally {
    if aspect is :title_under(_) | :nothing_under(_) { continue }
    if has_norm_and_rarity(counts.values(), indexes.size) { rarest[(column, aspect)] = Map() }
  }

  if rarest.is_empty() { return rarest }
  for index in indexes {
    for fact in @facts[index] {
      key = (fact.column, fact.aspect)
      edit by_index = rarest.get(key) else continue
      count = tally.get(key)?.get(fact.text) else panic("every fact was counted")
      edit least = by_index.get_or_insert(index, count)
      least = min(least, count)
    }
  }

  rarest
}

fn has_norm_and_rarity(counts: [Int], siblings: Int) -> Bool {
  counts.any(count => count * norm_ratio >= siblings)
    and counts.any(count => count <= max_exceptions(siblings))
}

// Where a common value is looked for: a whole slot, or its part that's under one caption. It isn't
// a column, since a sibling with `peer a { … }` doesn't lack `peer a`.
data Scope { slot: Slot, caption: Caption? }

fn Survey.scope(self, fact: Fact) -> Scope {
  Scope { slot: @slot(fact.column), caption: fact.aspect.caption() }
}

// Siblings that lack any common value in one scope are counted together. So none is odd in a mesh,
// where each lacks itself.
fn Survey.odd_lacks(self, tally: Tally, indexes: [Int]) -> Map<Int, List<Oddity>> {
  var odd = Map<Int, List<Oddity>>()
  for _, lacks in @lacks(tally, indexes).group_by(((_, fact)) => @scope(fact)) {
    lacking = Set.of(lacks.map(((index, _)) => index)).size
    if lacking > max_exceptions(indexes.size) { continue }
    surprise = F64(indexes.size) / F64(lacking)
    for (index, fact) in lacks { odd.get_or_insert(index, []).push(Oddity { fact, surprise }) }
  }

  odd
}

// Returns each common value that one of these siblings lacks, with that sibling's index. A sibling
// lacks nothing under a caption that it doesn't have.
fn Survey.lacks(self, tally: Tally, indexes: [Int]) -> List<(Int, Fact)> {
  var wanted = Map<(Scope, Text), Fact>(), lacks = List<(Int, Fact)>()
  for (column, aspect), counts in tally {
    lacking = aspect.lacking() else continue
    for text, count in counts {
      // A container with no title is missed by way of the values in it.
      if aspect is :title_under(_) and text.is_empty() { continue }
      if 0 < indexes.size - count <= max_exceptions(indexes.size) {
        fact = Fact { column, aspect: lacking, text }
        wanted[(@scope(fact), text)] = fact
      }
    }
  }

  if wanted.is_empty() { return lacks }
  texts = Set.of(wanted.map((_, fact) => copy fact.text))
  for index in indexes {
    values =
      @facts[index].filter(fact => fact.aspect.lacking() is not none and texts.has(fact.text))
    held = Set.of(values.map(fact => (@scope(fact), copy fact.text)))
    captions = Set.of(@facts[index].filter_map(fact => fact.aspect.caption()))
    for value, fact in wanted {
      if fact.aspect is :lack_under(caption) and not captions.has(caption) { continue }
      if not held.has(value) { lacks.push((index, fact)) }
    }
  }

  lacks
}
