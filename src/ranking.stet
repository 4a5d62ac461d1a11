// Decides in what order the children of a container get a row.
//
// The order doesn't depend on the size of the screen, and the overview always shows a start of it.
// That's what lets a label name a fold by how many siblings it leaves out.
import ./entries { Entry, Place }
import ./families { Group, groups_of }
import ./shapes { Shape, Shapes }
import ./siblings { Sibling, Sightings, unusual_by_shape }
import ./survey { Survey }
import ./unusual { UnusualFact, UnusualFacts }

// The first `groups.size` siblings are the examples, one for each shape. Then come those with
// unusual values, the ordinary ones and the repeats.
pub type Ranking {
  pub readonly parent: Place,
  pub readonly siblings: List<Sibling>,
  pub readonly groups: Map<Shape, Group>,
  pub readonly survey: Survey,
  unusual: Map<Shape, UnusualFacts>,
}
  claim @siblings.sum(sibling => sibling.place.entry.size) == @parent.entry.size - 1
  // The siblings are the parent's children, each of them once.
  claim @siblings.size == @parent.entry.children.size
  claim every sibling in @siblings { @parent.has_child(sibling.place) }
  claim every index in 0..@siblings.size { count_index(@siblings, index) == 1 }
  claim has_unique_shapes_first(@siblings)

pub spec fn count_index(siblings: [Sibling], index: Int) -> Int {
  siblings.count(sibling => sibling.place.index == index)
}

pub spec fn count_shape(siblings: [Sibling], shape: Shape) -> Int {
  siblings.count(sibling => sibling.shape == shape)
}

// However many are shown, if a unique shape is left out then no shape is shown twice.
pub spec fn has_unique_shapes_first(siblings: [Sibling]) -> Bool {
  every at, sibling in siblings {
    if count_shape(siblings, sibling.shape) == 1 {
      every shape: Shape { count_shape(siblings[..at], shape) <= 1 }
    }
  }
}

// Counts the entries of the siblings from this rank on.
pub spec fn Ranking.entries_from(self, rank: Int) -> Int {
  @siblings[rank.clamp(0, @siblings.size)..].sum(sibling => sibling.place.entry.size)
}

// This is the ranking that any run makes for its container in this file.
pub spec fn Ranking.is_of(self, root: Entry) -> Bool {
  @parent.is_in(root) and identical(self, rank(@parent, Shapes(root)))
}

// A label's number leads to the same siblings in the same order, whatever the size of the screen.
pub proof fn a_number_has_one_ranking(root: Entry, a: Ranking, b: Ranking) {
  require a.is_of(root), b.is_of(root), a.parent.number == b.parent.number
  claim identical(a, b)

  // A ranking depends only on the file and its container, and a number names just one container.
  entries.numbers_are_unique(root, a.parent, b.parent)
}

pub fn Ranking.group(self, sibling: Sibling) -> read Group {
  @groups.get(sibling.shape) else panic("every sibling's shape has a group")
}

pub fn Ranking.unusual_facts(self, sibling: Sibling) -> List<UnusualFact> {
  (@unusual.get(sibling.shape) else return []).about(@survey, sibling.place.index)
}

pub fn Ranking.is_example(self, rank: Int) -> Bool { rank < @groups.size }

// Returns true if its family has a common shape, and this sibling has another.
pub fn Ranking.is_variant(self, sibling: Sibling) -> Bool {
  usual_shape = @group(sibling).usual_shape
  usual_shape != sibling.shape and @groups.get(usual_shape) is some(usual) and usual.count > 1
}

pub fn rank(parent: Place, shapes: Shapes) -> Ranking {
  from parent
  claim identical(result.parent, parent)
  claim every sibling in result.siblings { sibling.shape == shapes.of(sibling.place) }

  var siblings = parent.children().map(place => Sibling { place, shape: shapes.of(place) })
  survey = Survey(parent.entry.children)
  unusual = unusual_by_shape(siblings, survey)
  var seen = Set<Entry>(), sightings = Sightings()
  for edit sibling in siblings {
    facts = unusual.get(sibling.shape) else continue
    sibling.is_repeat = not seen.add(sibling.place.entry)
    sibling.surprise = sightings.surprise(sibling.shape, facts.about(survey, sibling.place.index))
  }

  groups = groups_of(siblings)

  // The first of each shape becomes its example, so the most typical goes first.
  siblings.sort_by(sibling => sibling.example_key())
  Ranking { parent, siblings: in_order(siblings, groups), groups, survey, unusual }
}

fn in_order(take siblings: List<Sibling>, groups: Map<Shape, Group>) -> List<Sibling> {
  from siblings
  claim is_permutation(result, old siblings)
  claim has_unique_shapes_first(result)

  var examples = List<Sibling>(), others = List<Sibling>(), seen = Set<Shape>()
  for at, sibling in siblings {
    invariant is_permutation(examples + others, siblings[..at])
    invariant every shape: Shape { count_shape(examples, shape) == Int(seen.has(shape)) }
    invariant every other in others { seen.has(other.shape) }

    if seen.has(sibling.shape) { others.push(sibling) } else { examples.push(sibling) }
    seen.add(sibling.shape)
  }

  examples.sort_by(sibling => example_priority(sibling, groups))
  others.sort_by(sibling => (sibling.is_repeat, -sibling.surprise, sibling.place.index))
  prove every at in 0..siblings.size {
    if count_shape(siblings, (examples + others)[at].shape) == 1 {
      every shape: Shape { count_shape((examples + others)[..at], shape) <= 1 }
    }
  } by {
    unique_is_an_example(siblings, examples, others, at)
  }

  examples + others
}

// A sibling with a unique shape isn't among the others, so only examples come before it.
proof fn unique_is_an_example(
  siblings: [Sibling],
  examples: [Sibling],
  others: [Sibling],
  at: Int,
) {
  require is_permutation(examples + others, siblings), 0 <= at < siblings.size
  require every shape: Shape { count_shape(examples, shape) <= 1 }
  require every other in others { count_shape(examples, other.shape) == 1 }
  claim if count_shape(siblings, (examples + others)[at].shape) == 1 {
    every shape: Shape { count_shape((examples + others)[..at], shape) <= 1 }
  }

  own = (examples + others)[at].shape
  prove count_shape(siblings, own) == count_shape(examples + others, own)
}

fn example_priority(sibling: Sibling, groups: Map<Shape, Group>) -> (Int, Int, Int) {
  group = groups.get(sibling.shape) else panic("every sibling's shape has a group")
  (group.turn, -group.size, sibling.place.index)
}
