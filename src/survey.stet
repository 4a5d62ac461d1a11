// Lays siblings side by side, like the rows of a table, and gathers the facts about each.
import ./entries { Entry, Kind }

// A path from a sibling to something inside it. All the items of a list share one path.
pub type Column = distinct Int

// The last part of a path. The sibling itself has no parent, and no name here.
pub data Step { parent: Column?, name: Text, kind: Kind }

// Columns that differ only in their kind have the same slot.
pub data Slot { parent: Column?, name: Text }

// What tells apart the containers that share a path, such as `location=/admin` or `name="DEBUG"`.
pub type Caption = distinct Int

// Unrelated settings can share a path. So a value is also compared with just those that are under
// the same caption, and a statement with those that have the same first word.
pub type Aspect =
  | value
  | name
  | length
  | lack
  | value_under(Caption)
  | value_starting(Text)
  | lack_under(Caption)
  | title_under(Caption)    // a container's value, which can be lacking there but is never unusual
  | nothing_under(Caption)  // an empty block, which has no other fact under its caption

pub fn Aspect.caption(self) -> Caption? {
  match self {
    :value_under(caption)
      | :lack_under(caption)
      | :title_under(caption)
      | :nothing_under(caption) => caption
    else => none
  }
}

// Returns the aspect of lacking a value that has this one.
pub fn Aspect.lacking(self) -> Aspect? {
  match self {
    :value => Aspect.lack
    :value_under(caption) | :title_under(caption) => Aspect.lack_under(caption)
    else => none
  }
}

// Every entry gives a `value` fact, which is empty for most containers.
pub data Fact { column: Column, aspect: Aspect, text: Text }

// Returns the same fact, without a caption or a first word.
pub fn Fact.plain(self) -> Fact {
  aspect: Aspect = match @aspect {
    :name | :length | :lack => @aspect
    :lack_under(_) => :lack
    else => :value
  }

  Fact { ..self, aspect }
}

pub fn Fact.is_lack(self) -> Bool { @aspect is :lack | :lack_under(_) }

pub type Survey {
  steps: List<Step> = [],
  columns: Map<Step, Column> = Map(),
  caption_texts: List<Text> = [],
  captions: Map<(Column, Text), Caption> = Map(),
  facts: List<List<Fact>>,
  shared_columns: Int? = none,  // how many there were before the largest sibling was added
}

// A survey is kept for each level that's opened, and most of a file may be inside all of them. So
// the largest sibling goes last, and is only entered where another has something to compare with.
pub fn Survey.new(siblings: [Entry]) -> Survey {
  var survey = Survey { facts: List.filled(siblings.size, []) }
  largest = siblings.find_max_by(sibling => sibling.size) else return survey
  for index, sibling in siblings {
    if index != largest { survey.add(index, sibling) }
  }

  survey.shared_columns = survey.steps.size
  survey.add(largest, siblings[largest])
  survey
}

fn Survey.add(edit self, index: Int, sibling: Entry) {
  column = @column(Step { parent: none, name: "", kind: sibling.kind })
  var facts = Set.of([Fact { column, aspect: :name, text: sibling.name }])
  @collect(sibling, column, none, edit facts)
  @facts[index] = facts.keys()
}

fn Survey.column(edit self, take step: Step) -> Column {
  if @columns.get(step) is some(known) { return known }
  column = Column(@steps.size)
  @steps.push(step)
  @columns[step] = column
  column
}

fn Survey.collect(
  edit self,
  entry: Entry,
  column: Column,
  caption: Caption?,
  edit facts: Set<Fact>,
) {
  facts.add(Fact { column, aspect: :value, text: entry.value })
  if entry.kind.is_container {
    facts.add(Fact { column, aspect: :length, text: "{entry.children.size}" })
  }

  if @shared_columns is some(count) and Int(column) >= count { return }
  for child in entry.children {
    inner = @column(Step { parent: column, name: child.name, kind: child.kind })
    own_caption = @caption_of(child, inner)
    @collect(child, inner, own_caption else caption, edit facts)
    if own_caption is some(own) and child.children.is_empty() {
      facts.add(Fact { column: inner, aspect: :nothing_under(own), text: child.value })
    }

    if caption is some(under) {
      aspect: Aspect = if child.kind.is_container {
        :title_under(under)
      } else {
        :value_under(under)
      }

      facts.add(Fact { column: inner, aspect, text: child.value })
    }

    if child.kind is :statement and child.value.cut(' ') is (word, some(_)) {
      facts.add(Fact { column: inner, aspect: :value_starting(word), text: child.value })
    }
  }
}

// A block is known by the words before its brace, and a record in a list by its first member.
fn Survey.caption_of(edit self, entry: Entry, column: Column) -> Caption? {
  if not entry.kind.is_container { return none }
  is_record = entry.name.is_empty() and entry.value.is_empty()
  source = if is_record { try entry.children.first() } else { entry }
  if source.name.is_empty() or source.value.is_empty() { return none }
  text = "{source.name}={source.value}"
  if @captions.get((column, text)) is some(known) { return known }
  caption = Caption(@caption_texts.size)
  @caption_texts.push(text)
  @captions[(column, text)] = caption
  caption
}

pub fn Survey.caption_text(self, caption: Caption) -> Str { @caption_texts[Int(caption)] }

// Returns the facts about the sibling at this index, once each, in the file's order.
pub fn Survey.facts_of(self, index: Int) -> [Fact] { @facts[index] }

pub fn Survey.step(self, column: Column) -> read Step { @steps[Int(column)] }

pub fn Survey.slot(self, column: Column) -> Slot {
  Slot { parent: @step(column).parent, name: @step(column).name }
}

pub type Tally = Map<(Column, Aspect), Map<Text, Int>>

// Counts how many of these siblings have each fact, column by column.
pub fn Survey.tally(self, indexes: [Int]) -> Tally {
  var tally: Tally = Map()
  for index in indexes {
    for fact in @facts[index] {
      tally.get_or_insert((fact.column, fact.aspect), Map()).increment(fact.text)
    }
  }

  tally
}
