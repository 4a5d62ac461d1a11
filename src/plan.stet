// Spends the rows: decides which containers are opened, and how many children of each are shown.
//
// It starts with everything folded, and keeps unfolding whatever is worth the most until the rows
// run out.
import ./entries { Entry, Place }
import ./ranking { Ranking, count_index, count_shape, rank }
import ./shapes { Shape, Shapes }
import ./siblings { Sibling }

// Opening a container for just a child and a fold would tell less than its closed row does.
const min_rows_to_open = 3

// A larger container than this is never opened in one step.
const max_rows_at_once = 12

// A container's next child is worth half as much as its first once this many are shown.
const half_worth_rows = 8.0

// A child's worth, as a multiple of its container's. One that's unusual, or has a new shape,
// stands out among repetitive siblings.
const unusual_worth = 1.3
const last_ordinary_worth = 0.8
const ordinary_worth = 0.04

// The worth of what's inside a child, as a multiple of its container's.
const second_example_contents_worth = 0.02
const variant_contents_worth = 0.05
const min_contents_worth = 0.45
const worth_of_share = 0.4

// An opened container. It shows the siblings whose ranks are in `start..end`, and folds the later
// ones. It has a `start` if a label opened it, and then the earlier ones were shown by another run.
// `worth` is 1 at the top, and less for what's nested.
pub type Section {
  pub readonly ranking: Ranking,
  pub readonly depth: Int,
  worth: F64,
  pub readonly start: Size,
  pub readonly end: Size,
}
  claim @start <= @end <= @ranking.siblings.size

pub spec fn Section.skipped(self) -> [Sibling] { @ranking.siblings[..@start] }
pub spec fn Section.shown(self) -> [Sibling] { @ranking.siblings[@start..@end] }
pub spec fn Section.folded(self) -> [Sibling] { @ranking.siblings[@end..] }

pub spec fn Section.size_at(self, rank: Int) -> Int {
  @ranking.siblings.get(rank)?.place.entry.size else 0
}

// Each child of the container is shown, is in the fold, or was skipped by the label, and just once.
pub proof fn no_child_is_lost_or_repeated(section: Section, index: Int) {
  require 0 <= index < section.ranking.parent.entry.children.size
  claim count_index(section.skipped(), index)
      + count_index(section.shown(), index)
      + count_index(section.folded(), index)
    == 1
}

// If a sibling with a unique shape is in the fold, then no shape is shown twice, even when those
// that were shown on the way to this label are counted.
pub proof fn unique_shapes_are_shown_first(section: Section, at: Int, shape: Shape) {
  require 0 <= at < section.folded().size
  require count_shape(section.ranking.siblings, section.folded()[at].shape) == 1
  claim count_shape(section.skipped(), shape) + count_shape(section.shown(), shape) <= 1
}

pub fn Section.has_fold(self) -> Bool {
  claim result == not @folded().is_empty()

  @end < @ranking.siblings.size
}

// Returns the ranks of the siblings that are shown, in the file's order.
pub fn Section.shown_ranks(self) -> List<Int> {
  claim is_permutation(result, range_list(@start, @end))
  claim result.sum(rank => @size_at(rank)) == @shown().sum(sibling => sibling.place.entry.size)
  claim every at in 1..result.size {
    @ranking.siblings[result[at - 1]].place.index <= @ranking.siblings[result[at]].place.index
  }

  List
    .filled_by(@end - @start, offset => @start + offset)
    .sorted_by(rank => @ranking.siblings[rank].place.index)
}

fn Section.rows_up_to(self, end: Size) -> Int { end - @start + Int(end < @ranking.siblings.size) }

// Exact repeats tell nothing new, so they're only shown if that does away with the fold, or if the
// user opened a fold of them. The first sibling is always worth a row.
fn Section.next_end(self) -> Size {
  claim @end <= result <= @ranking.siblings.size
  claim if @end == @start and @has_fold() { result > @end and @rows_up_to(result) <= 2 }

  is_pointless = @start == 0 and @end > 0 and @ranking.siblings[@end].is_repeat
  size = @ranking.siblings.size

  // A fold takes a row, so a last sibling might as well have that row itself.
  if is_pointless or @end + 2 >= size { size } else { @end + 1 }
}

fn Section.next_child_worth(self) -> F64 {
  // Ordinary siblings are worth more when just a few of them would do away with the fold.
  left = F64(@ranking.siblings.size - @end)
  is_new = @ranking.is_example(@end) or @ranking.siblings[@end].is_unusual()
  is_repetitive = 2 * @ranking.groups.size < @ranking.siblings.size
  novelty = if not is_new {
    max(ordinary_worth, last_ordinary_worth / left)
  } else if is_repetitive {
    unusual_worth
  } else {
    1.0
  }

  @worth * novelty / (1.0 + F64(@end - @start) / half_worth_rows)
}

// An example's contents are worth more the more of the file it stands for. A variant's are worth
// little, since its note says how it differs.
fn Section.contents_worth(self, rank: Int) -> F64 {
  if not @ranking.is_example(rank) { return @worth * second_example_contents_worth }
  sibling = @ranking.siblings[rank]
  share = F64(@ranking.group(sibling).size) / F64(@ranking.parent.entry.size)
  if @ranking.is_variant(sibling) {
    @worth * (variant_contents_worth + worth_of_share * share)
  } else {
    @worth * (min_contents_worth + worth_of_share * share.sqrt())
  }
}

// A few children of a variant or a second example would say less than the note on its closed row.
fn Section.is_all_or_nothing(self, rank: Int) -> Bool {
  sibling = @ranking.siblings[rank]
  (not @ranking.is_example(rank) or @ranking.is_variant(sibling))
    and sibling.place.entry.children.size <= max_rows_at_once
}

// The sections, by the numbers of their containers.
pub type Plan { sections: Map<Int, Section> }
  claim every number, section in @sections { section.ranking.parent.number == number }

// A section takes a row for each sibling that it shows, and one for its fold.
pub spec fn Section.rows(self) -> Int { @end - @start + Int(@end < @ranking.siblings.size) }

pub spec fn Plan.rows(self) -> Int { @sections.values().sum(section => section.rows()) }

// Its sections are all this file's, and none of them skips a sibling.
pub spec fn Plan.has_only_whole_sections(self, root: Entry) -> Bool {
  every _, section in @sections { section.ranking.is_of(root) and section.start == 0 }
}

// A section leaves the plan when it's drawn, so its rows can't be spent twice.
pub fn Plan.take_section(edit self, place: Place) -> Section? {
  claim @rows() == (old self).rows() - (result?.rows() else 0)
  claim identical(result, (old @sections).get(place.number))
  claim every number, section in @sections {
    number != place.number and identical((old @sections).get(number), section)
  }

  @sections.swap_remove(place.number)
}

// A chance to show one more child of a container, which may still be closed.
data Step { parent: Place, depth: Int, worth: F64, is_all_or_nothing: Bool = false }

spec fn Step.is_under(self, root: Entry, top: Place) -> Bool {
  @parent.is_in(root)
    and @parent.entry.children.size > 0
    and if @depth == 0 {
      identical(@parent, top) and not @is_all_or_nothing
    } else {
      @depth > 0 and @parent.number > top.number
    }
}

// Only the top leaves out any siblings, and it leaves out as many as its label says.
pub spec fn Section.is_planned(self, root: Entry, top: Place, skipped: Int) -> Bool {
  @ranking.is_of(root) and @start == if @ranking.parent.number == top.number { skipped } else { 0 }
}

fn is_better(a: Step, b: Step) -> Bool {
  if a.worth == b.worth { a.parent.number < b.parent.number } else { a.worth > b.worth }
}

// `can_open` is given a section and the rank of a container that it shows.
pub fn make(
  root: Entry,
  top: Place,
  skipped: Size,
  rows: Int,
  can_open: fn(Section, Int) -> Bool,
) -> Plan {
  from top
  require rows >= 1, skipped < top.entry.children.size
  proved require top.is_in(root)
  claim result.rows() <= rows
  claim result.sections.has(top.number)
  claim every _, section in result.sections { section.is_planned(root, top, skipped) }

  // Opening a fold always shows something new, if there's a row to spare for it.
  claim if rows >= 2 {
    result.sections.get(top.number) is some(section) and section.end > skipped
  }

  shapes = Shapes(root)
  var sections = Map<Int, Section>(), steps = Heap<Step>(), rows_left = rows
  steps.push(Step { parent: top, depth: 0, worth: 1.0 }, is_better)
  while steps.pop(is_better) is some(step) {
    invariant rows_left >= 0
      and rows_left + sections.values().sum(section => section.rows()) == rows
    invariant sections.has(top.number) or sections.is_empty()
    invariant if rows >= 2 and sections.get(top.number) is some(opened) { opened.end > skipped }
    invariant sections.has(top.number)
      or (not steps.is_empty() and every next in steps.items() { next.depth == 0 })
    invariant every next in steps.items() { next.is_under(root, top) }
    invariant every number, section in sections {
      section.ranking.parent.number == number and section.is_planned(root, top, skipped)
    }

    if not sections.has(step.parent.number) {
      children = step.parent.entry.children.size
      needed = if step.is_all_or_nothing { children } else { min(children, min_rows_to_open) }
      if step.depth > 0 and rows_left < needed { continue }

      ranking = rank(step.parent, shapes)
      start = if step.depth == 0 { skipped } else { 0 }
      sections[step.parent.number] = Section {
        ranking,
        depth: step.depth,
        worth: step.worth,
        start,
        end: start,
      }

      rows_left -= 1  // The section starts as one fold.
    }

    prove rows_left + sections.values().sum(section => section.rows()) == rows
    edit section = sections.get(step.parent.number) else panic("it was just opened")
    first = section.end
    end = if step.is_all_or_nothing { section.ranking.siblings.size } else { section.next_end() }
    cost = section.rows_up_to(end) - section.rows_up_to(first)
    if cost > rows_left { continue }
    rows_left -= cost
    section.end = end
    prove rows_left + sections.values().sum(each => each.rows()) == rows

    for rank in first..end {
      invariant every next in steps.items() { next.is_under(root, top) }

      child = section.ranking.siblings[rank].place
      if child.entry.size == 1 or not can_open(section, rank) { continue }
      inside = Step {
        parent: child,
        depth: step.depth + 1,
        worth: section.contents_worth(rank),
        is_all_or_nothing: section.is_all_or_nothing(rank),
      }

      proof entries.child_is_in(root, section.ranking.parent, child)
      prove inside.is_under(root, top)
      steps.push(inside, is_better)
    }

    if section.has_fold() {
      steps.push(Step { ..step, worth: section.next_child_worth() }, is_better)
    }
  }

  Plan { sections }
}
