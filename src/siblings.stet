// What's known of each child of a container, and how typical it is of those with its shape.
import ./entries { Place }
import ./shapes { Shape }
import ./survey { Fact, Survey }
import ./unusual { UnusualFact, UnusualFacts }

// This is the surprise of one unusual sibling among three, the smallest group that can have one.
const min_unusual_surprise = 3.0

// `surprise` is 0 unless the sibling has an unusual value or lacks a common one. A repeat is an
// exact copy of an earlier one.
pub data Sibling { place: Place, shape: Shape, surprise: F64 = 0.0, is_repeat: Bool = false }

pub fn Sibling.is_unusual(self) -> Bool { @surprise >= min_unusual_surprise and not @is_repeat }

// The sibling with the lowest is the most typical, and becomes its shape's example.
pub type ExampleKey = (Bool, F64, Int)

pub fn Sibling.example_key(self) -> ExampleKey { (@is_repeat, @surprise, @place.index) }

// Leaves out each unique shape, whose sibling has no other to be compared with.
pub fn unusual_by_shape(siblings: [Sibling], survey: Survey) -> Map<Shape, UnusualFacts> {
  var indexes = Map<Shape, List<Int>>(), found = Map<Shape, UnusualFacts>()
  for sibling in siblings {
    indexes.get_or_insert(sibling.shape, []).push(sibling.place.index)
  }

  for shape, alike in indexes {
    if alike.size > 1 { found[shape] = UnusualFacts.among(survey, alike) }
  }

  found
}

// Counts how often each unusual fact has been met so far, as held or as lacking.
pub type Sightings { counts: Map<(Shape, Fact, Bool), Int> = Map() }

pub fn Sightings.new() -> Sightings { Sightings {} }

// Returns the next sibling's surprise. An unusual value is less of a surprise each time, so that a
// few of one kind don't hide all the others.
pub fn Sightings.surprise(edit self, shape: Shape, found: [UnusualFact]) -> F64 {
  var highest = 0.0
  for each in found {
    edit times = @counts.get_or_insert((shape, each.fact, each.is_lacking), 0)
    times += 1
    highest = max(highest, each.surprise / F64(times * times))
  }

  highest
}
