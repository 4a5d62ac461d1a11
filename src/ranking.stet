// Decides in what order the children of a container get a row.
//
// The order doesn't depend on the size of the screen, and the overview always shows a start of it.
// That's what lets a label name a fold by how many siblings it leaves out.
import ./entries { Entry, Kind, Place }
import ./shapes { Shape, Shapes }
import ./siblings { Sibling, Sightings, unusual_by_shape }
import ./survey { Survey }
import ./unusual { UnusualFact, UnusualFacts }

// A shape is a main one if at least one in this many of its family have it.
const main_shape_ratio = 10

// Siblings that are the same sort of thing, though their shapes may differ, such as all the
// `server` blocks. `name` is empty unless several siblings have it.
pub data Family { kind: Kind, name: Text }

// The siblings that have one shape. `size` counts their entries, and `turn` says how early their
// example is shown.
pub data Group {
  family: Family,
  usual_shape: Shape,  // the commonest in the family, unless more siblings have this group's own
  count: Int = 0,
  size: Int = 0,
  turn: Int = 0,
}

// The first `groups.size` siblings are the examples, one for each shape. Then come those with
// unusual values, the ordinary ones and the repeats.
pub type Ranking {
  pub readonly parent: Place,
  pub readonly siblings: List<Sibling>,
  pub readonly groups: Map<Shape, Group>,
  pub readonly survey: Survey,
  unusual: Map<Shape, UnusualFacts>,
}
  claim @siblings.sum(sibling => sibling.place.entry.size) == @parent.entry.size - 1
  // The siblings are the parent's children, each of them once.
  claim @siblings.size == @parent.entry.children.size
  claim every sibling in @siblings { @parent.has_child(sibling.place) }
  claim every index in 0..@siblings.size { count_index(@siblings, index) == 1 }
  claim has_unique_shapes_first(@siblings)

pub spec fn count_index(siblings: [Sibling], index: Int) -> Int {
  siblings.count(sibling => sibling.place.index == index)
}

pub spec fn count_shape(siblings: [Sibling], shape: Shape) -> Int {
  siblings.count(sibling => sibling.shape == shape)
}

// However many are shown, if a unique shape is left out then no shape is shown twice.
pub spec fn has_unique_shapes_first(siblings: [Sibling]) -> Bool {
  every at, sibling in siblings {
    if count_shape(siblings, sibling.shape) == 1 {
      every shape: Shape { count_shape(siblings[..at], shape) <= 1 }
    }
  }
}

// Counts the entries of the siblings from this rank on.
pub spec fn Ranking.entries_from(self, rank: Int) -> Int {
  @siblings[rank.clamp(0, @siblings.size)..].sum(sibling => sibling.place.entry.size)
}

// This is the ranking that any run makes for its container in this file.
pub spec fn Ranking.is_of(self, root: Entry) -> Bool {
  @parent.is_in(root) and identical(self, rank(@parent, Shapes(root)))
}

// A label's number leads to the same siblings in the same order, whatever the size of the screen.
pub proof fn a_number_has_one_ranking(root: Entry, a: Ranking, b: Ranking) {
  require a.is_of(root), b.is_of(root), a.parent.number == b.parent.number
  claim identical(a, b)

  // A ranking depends only on the file and its container, and a number names just one container.
  entries.numbers_are_unique(root, a.parent, b.parent)
}

pub fn Ranking.group(self, sibling: Sibling) -> read Group {
  @groups.get(sibling.shape) else panic("every sibling's shape has a group")
}

pub fn Ranking.unusual_facts(self, sibling: Sibling) -> List<UnusualFact> {
  (@unusual.get(sibling.shape) else return []).about(@survey, sibling.place.index)
}

pub fn Ranking.is_example(self, rank: Int) -> Bool { rank < @groups.size }

// Returns true if its family has a common shape, and this sibling has another.
pub fn Ranking.is_variant(self, sibling: Sibling) -> Bool {
  usual_shape = @group(sibling).usual_shape
  usual_shape != sibling.shape and @groups.get(usual_shape) is some(usual) and usual.count > 1
}

pub fn rank(parent: Place, shapes: Shapes) -> Ranking {
  from parent
  claim identical(result.parent, parent)
  claim every sibling in result.siblings { sibling.shape == shapes.of(sibling.place) }

  var siblings = parent.children().map(place => Sibling { place, shape: shapes.of(place) })
  var groups = group_by_shape(siblings)
  survey = Survey(parent.entry.children)
  unusual = unusual_by_shape(siblings, survey)
  var seen = Set<Entry>(), sightings = Sightings()
  for edit sibling in siblings {
    facts = unusual.get(sibling.shape) else continue
    sibling.is_repeat = not seen.add(sibling.place.entry)
    sibling.surprise = sightings.surprise(sibling.shape, facts.about(survey, sibling.place.index))
  }

  // The first of each shape becomes its example, so the most typical goes first.
  siblings.sort_by(sibling => sibling.example_key())
  join_families(siblings, edit groups)
  Ranking { parent, siblings: in_order(siblings, groups), groups, survey, unusual }
}

fn in_order(take siblings: List<Sibling>, groups: Map<Shape, Group>) -> List<Sibling> {
  from siblings
  claim is_permutation(result, old siblings)
  claim has_unique_shapes_first(result)

  var examples = List<Sibling>(), others = List<Sibling>(), seen = Set<Shape>()
  for at, sibling in siblings {
    invariant is_permutation(examples + others, siblings[..at])
    invariant every shape: Shape { count_shape(examples, shape) == Int(seen.has(shape)) }
    invariant every other in others { seen.has(other.shape) }

    if seen.has(sibling.shape) { others.push(sibling) } else { examples.push(sibling) }
    seen.add(sibling.shape)
  }

  examples.sort_by(sibling => example_priority(sibling, groups))
  others.sort_by(sibling => (sibling.is_repeat, -sibling.surprise, sibling.place.index))
  prove every at in 0..siblings.size {
    if count_shape(siblings, (examples + others)[at].shape) == 1 {
      every shape: Shape { count_shape((examples + others)[..at], shape) <= 1 }
    }
  } by {
    unique_is_an_example(siblings, examples, others, at)
  }

  examples + others
}

// A sibling with a unique shape isn't among the others, so only examples come before it.
proof fn unique_is_an_example(
  siblings: [Sibling],
  examples: [Sibling],
  others: [Sibling],
  at: Int,
) {
  require is_permutation(examples + others, siblings), 0 <= at < siblings.size
  require every shape: Shape { count_shape(examples, shape) <= 1 }
  require every other in others { count_shape(examples, other.shape) == 1 }
  claim if count_shape(siblings, (examples + others)[at].shape) == 1 {
    every shape: Shape { count_shape((examples + others)[..at], shape) <= 1 }
  }

  own = (examples + others)[at].shape
  prove count_shape(siblings, own) == count_shape(examples + others, own)
}

fn example_priority(sibling: Sibling, groups: Map<Shape, Group>) -> (Int, Int, Int) {
  group = groups.get(sibling.shape) else panic("every sibling's shape has a group")
  (group.turn, -group.size, sibling.place.index)
}

fn group_by_shape(siblings: [Sibling]) -> Map<Shape, Group> {
  var groups = Map<Shape, Group>()
  for sibling in siblings {
    entry = sibling.place.entry
    edit group = groups.get_or_insert(sibling.shape, Group {
      family: Family { kind: entry.kind, name: "" },
      usual_shape: sibling.shape,
    })

    group.count += 1
    group.size += entry.size
  }

  groups
}

// Gives each group its family, its turn and its usual shape. The first sibling of each shape has to
// be its example.
fn join_families(siblings: [Sibling], edit groups: Map<Shape, Group>) {
  census = Census(siblings)
  for shape, edit group in groups { group.family = census.family_of(shape) }

  for _, family in groups.entry_list().group_by(member => member.value.family) {
    for (shape, turn) in turns(family) {
      edit group = groups.get(shape) else panic("a family is made from the groups")
      group.turn = turn
    }
  }

  commonest = census.commonest_shapes(groups)
  for _, edit group in groups {
    usual = commonest.get(group.family) else panic("every family was counted")
    if usual.siblings >= group.count { group.usual_shape = usual.shape }
  }
}

// Counts the members of each family, in all and by their shape. Several families may share a shape,
// as a `defaults` block does with the hosts after it.
type Census { sizes: Map<Family, Int> = Map(), by_shape: Map<Shape, Map<Family, Int>> = Map() }

fn Census.new(siblings: [Sibling]) -> Census {
  var name_counts = Map<Text, Int>(), census = Census {}
  for sibling in siblings { name_counts.increment(sibling.place.entry.name) }

  for sibling in siblings {
    entry = sibling.place.entry
    name: Text = if name_counts.get(entry.name) == 1 { "" } else { entry.name }
    family = Family { kind: entry.kind, name }
    census.by_shape.get_or_insert(sibling.shape, Map()).increment(family)
  }

  for _, families in census.by_shape {
    for family, members in families { census.sizes.get_or_insert(family, 0) += members }
  }

  census
}

// A shape is in its first sibling's family. If that one has a name to itself, it's in the family
// that has most of the shape, or else the larger.
fn Census.family_of(self, shape: Shape) -> Family {
  families = (@by_shape.get(shape) else panic("every shape was counted")).entry_list()
  if not families[0].key.name.is_empty() { return families[0].key }
  (families.max_by(each => (each.value, @size_of(each.key))) else panic("it has a first")).key
}

fn Census.size_of(self, family: Family) -> Int {
  @sizes.get(family) else panic("every family was counted")
}

// How many of one family's members have a shape, and how many of all the siblings do.
data Share { shape: Shape, members: Int, siblings: Int, turn: Int }

fn Share.is_commoner(self, other: Share) -> Bool {
  (@members, @siblings, -@turn) > (other.members, other.siblings, -other.turn)
}

fn Census.commonest_shapes(self, groups: Map<Shape, Group>) -> Map<Family, Share> {
  var commonest = Map<Family, Share>()
  for shape, families in @by_shape {
    group = groups.get(shape) else panic("every sibling's shape has a group")
    for family, members in families {
      share = Share { shape, members, siblings: group.count, turn: group.turn }
      edit best = commonest.get_or_insert(family, share)
      if share.is_commoner(best) { best = share }
    }
  }

  commonest
}

// Within a family, the main shapes (commonest first) take turns with the others (rarest first). So
// a few rows show both what's usual and what isn't, and no family crowds out another.
fn turns(family: [MapEntry<Shape, Group>]) -> List<(Shape, Int)> {
  members = family.sum(group => group.value.count)
  var result = List<(Shape, Int)>(), rare = List<MapEntry<Shape, Group>>()
  for place, group in family.sorted_by(group => -group.value.count) {
    count = group.value.count
    if count > 1 and (place == 0 or count * main_shape_ratio >= members) {
      result.push((group.key, 2 * place))
    } else {
      rare.push(group)
    }
  }

  rare.sort_by(group => (group.value.count, -group.value.size))
  for place, group in rare { result.push((group.key, 2 * place + 1)) }
  result
}
