// Lays siblings side by side, like the rows of a table, and gathers the facts about each.
import ./entries { Entry, Kind }

// A path from a sibling to something inside it. All the items of a list share one path.
pub type Column = distinct Int

// The last part of a path. The sibling itself has no parent, and no name here.
pub data Step { parent: Column?, name: Text, kind: Kind }

// Columns that differ only in their kind have the same slot.
pub data Slot { parent: Column?, name: Text }

// What tells apart the containers that share a path, such as `location=/admin` or `name="DEBUG"`.
pub type Caption = distinct Int

// Stands for the first word of a statement's value, such as `router` in `option router r1`.
pub type Word = distinct Int

// What a fact says about its entry. Only the sibling itself has a name, and only a container has a
// length. Every entry has a value, which is empty for most containers.
pub type Measure = value | name | length

// What a fact is compared under. Unrelated settings can share a path. So a value is also compared
// with just those that are under the same caption, and a statement with those that have the same
// first word.
pub type Basis = path | caption(Caption) | first_word(Word)

pub fn Basis.as_caption(self) -> Caption? {
  if self is :caption(caption) { caption } else { none }
}

// Something that a sibling has.
pub data Fact { column: Column, measure: Measure = :value, basis: Basis = :path, text: Text }

// Returns the same fact, without a caption or a first word.
pub fn Fact.by_path(self) -> Fact { Fact { column: @column, measure: @measure, text: @text } }

// Facts are compared with each other if they differ only in their text.
pub data Aspect { column: Column, measure: Measure, basis: Basis }

pub fn Fact.aspect(self) -> Aspect { Aspect { column: @column, measure: @measure, basis: @basis } }

pub fn Aspect.fact(self, take text: Text) -> Fact {
  Fact { column: @column, measure: @measure, basis: @basis, text }
}

// A sibling's facts, and the captions of all the containers in it.
data Profile { facts: List<Fact> = [], captions: List<Caption> = [] }

pub type Survey {
  steps: List<Step> = [],
  columns: Map<Step, Column> = Map(),
  caption_texts: List<Text> = [],
  captions: Map<(Column, Text), Caption> = Map(),
  words: Map<Text, Word> = Map(),
  profiles: List<Profile>,
  shared_columns: Int? = none,  // how many there were before the largest sibling was added
}

// A survey is kept for each level that's opened, and most of a file may be inside all of them. So
// the largest sibling goes last, and is only entered where another has something to compare with.
pub fn Survey.new(siblings: [Entry]) -> Survey {
  var survey = Survey { profiles: List.filled(siblings.size, Profile {}) }
  largest = siblings.find_max_by(sibling => sibling.size) else return survey
  for index, sibling in siblings {
    if index != largest { survey.add(index, sibling) }
  }

  survey.shared_columns = survey.steps.size
  survey.add(largest, siblings[largest])
  survey
}

fn Survey.add(edit self, index: Int, sibling: Entry) {
  column = @column(Step { parent: none, name: "", kind: sibling.kind })
  var facts = Set<Fact>(), captions = List<Caption>()
  facts.put(Fact { column, measure: :name, text: sibling.name })
  @collect(sibling, column, none, edit facts, edit captions)
  @profiles[index] = Profile { facts: facts.keys(), captions }
}

fn Survey.column(edit self, take step: Step) -> Column {
  if @columns.get(step) is some(known) { return known }
  column = Column(@steps.size)
  @steps.push(step)
  @columns[step] = column
  column
}

fn Survey.word(edit self, text: Str) -> Word {
  unused = Word(@words.size)
  @words.get_or_insert(text, unused)
}

// `caption` is that of the nearest container that has one, which may be this entry.
fn Survey.collect(
  edit self,
  entry: Entry,
  column: Column,
  caption: Caption?,
  edit facts: Set<Fact>,
  edit captions: List<Caption>,
) {
  facts.put(Fact { column, text: entry.value })
  if entry.kind.is_container {
    facts.put(Fact { column, measure: :length, text: "{entry.children.size}" })
  }

  if @shared_columns is some(count) and Int(column) >= count { return }
  for child in entry.children {
    inner = @column(Step { parent: column, name: child.name, kind: child.kind })
    own_caption = @caption_of(child, inner)
    if own_caption is some(own) { captions.push(own) }
    @collect(child, inner, own_caption else caption, edit facts, edit captions)
    if caption is some(under) {
      facts.put(Fact { column: inner, basis: :caption(under), text: child.value })
    }

    if child.kind is :statement and child.value.cut(' ') is (word, some(_)) {
      facts.put(Fact { column: inner, basis: :first_word(@word(word)), text: child.value })
    }
  }
}

// A block is known by the words before its brace, and a record in a list by its first member.
fn Survey.caption_of(edit self, entry: Entry, column: Column) -> Caption? {
  if not entry.kind.is_container { return none }
  is_record = entry.name.is_empty() and entry.value.is_empty()
  source = if is_record { try entry.children.first() } else { entry }
  if source.name.is_empty() or source.value.is_empty() { return none }
  text = "{source.name}={source.value}"
  if @captions.get((column, text)) is some(known) { return known }
  caption = Caption(@caption_texts.size)
  @caption_texts.push(text)
  @captions[(column, text)] = caption
  caption
}

pub fn Survey.caption_text(self, caption: Caption) -> Str { @caption_texts[Int(caption)] }

// Returns the facts about the sibling at this index, once each, in the file's order.
pub fn Survey.facts_of(self, index: Int) -> [Fact] { @profiles[index].facts }

pub fn Survey.captions_of(self, index: Int) -> [Caption] { @profiles[index].captions }

pub fn Survey.step(self, column: Column) -> read Step { @steps[Int(column)] }

pub fn Survey.slot(self, column: Column) -> Slot {
  Slot { parent: @step(column).parent, name: @step(column).name }
}

pub type Tally = Map<Aspect, Map<Text, Int>>

// Counts how many of these siblings have each fact, aspect by aspect.
pub fn Survey.tally(self, indexes: [Int]) -> Tally {
  var tally: Tally = Map()
  for index in indexes {
    for fact in @facts_of(index) {
      tally.get_or_insert(fact.aspect(), Map()).increment(fact.text)
    }
  }

  tally
}
