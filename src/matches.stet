// Finds the entries that a search matches, and decides in what order they get a row.
//
// As with siblings, the order doesn't depend on the size of the screen, so a label can name the
// matches that are left by how many it skips.
import ./entries { Entry, Place }
import ./folds { Label }
import ./ranking { rank }
import ./screen { printable }
import ./shapes { Shape, Shapes }
import ./wording

// `parent` is the number of the entry that it's in. `text` is its own text, and `copies` counts the
// matches that have it.
pub data Match { place: Place, parent: Int, text: Text, shape: Shape, copies: Int = 1 }

// Returns the matches in the part that a label names, in the file's order, or none if the file has
// no such part.
pub fn find(root: Entry, part: Label, wanted: Str) -> List<Match>? {
  from root

  path = try entries.path_to(root, part.number)
  top = path[path.size - 1]
  finder = Finder { wanted: wanted.lower_ascii(), shapes: Shapes(root) }
  var found = List<Match>()
  if top.entry.children.is_empty() and path.size > 1 {
    // A cut value's label counts characters.
    if part.skipped >= printable(wording.leaf(top)).char_count() { return none }
    finder.add_matches(top, path[path.size - 2].number, edit found)
  } else {
    for child in try folded_children(top, part.skipped, finder.shapes) {
      finder.add_matches(child, top.number, edit found)
    }
  }

  var counts = Map<Text, Int>()
  for each in found { counts.increment(each.text) }
  for edit each in found {
    each.copies = counts.get(each.text) else panic("it was just counted")
  }

  found
}

fn folded_children(parent: Place, skipped: Size, shapes: Shapes) -> List<Place>? {
  from parent

  if skipped == 0 { return parent.children() }
  if skipped >= parent.entry.children.size { return none }
  ranking = rank(parent, shapes)
  ranking.siblings[skipped..].map(sibling => sibling.place).sorted_by(place => place.index)
}

// `wanted` is in lower case.
data Finder { wanted: Text, shapes: Shapes }

// Searches an entry, and all that's in it.
fn Finder.add_matches(self, place: Place, parent: Int, edit found: List<Match>) {
  from place

  text = printable(wording.own_text(place.entry))
  if text.lower_ascii().contains(@wanted) {
    found.push(Match { place, parent, text, shape: @shapes.of(place) })
  }

  for child in place.children() { @add_matches(child, place.number, edit found) }
}

// Takes matches in the file's order, and returns them in the order that they get rows: an example
// of each shape, then one of each other text, and then the repeats. The sorts keep ties as they
// are.
pub fn in_order(take found: List<Match>) -> List<Match> {
  from found
  claim is_permutation(result, old found)

  // However many are shown, if a unique shape is left out then no shape is shown twice.
  claim every at, unique in result {
    if count_shape(result, unique.shape) == 1 {
      every shape: Shape { count_shape(result[..at], shape) <= 1 }
    }
  }

  var examples = List<Match>(), others = List<Match>(), counts = Map<Shape, Int>()
  for at, each in take found {
    invariant is_permutation(examples + others, (old found)[..at])
    invariant every shape: Shape { count_shape(examples, shape) == Int(counts.has(shape)) }
    invariant every other in others { counts.has(other.shape) }

    is_first = not counts.has(each.shape)
    counts.increment(each.shape)
    if is_first { examples.push(each) } else { others.push(each) }
  }

  examples.sort_by_int(example => counts.get(example.shape) else panic("it was just counted"))
  rest = new_texts_first(others, Set.of(examples.map(example => copy example.text)))
  proof examples_come_first(examples, rest)
  examples + rest
}

pub spec fn count_shape(found: [Match], shape: Shape) -> Int {
  found.count(each => each.shape == shape)
}

// A match with a unique shape isn't among the rest, so only examples come before it.
proof fn examples_come_first(examples: [Match], rest: [Match]) {
  require every shape: Shape { count_shape(examples, shape) <= 1 }
  require every other in rest { count_shape(examples, other.shape) == 1 }
  claim every at, unique in examples + rest {
    if count_shape(examples + rest, unique.shape) == 1 {
      every shape: Shape { count_shape((examples + rest)[..at], shape) <= 1 }
    }
  }
}

fn new_texts_first(take found: List<Match>, take seen: Set<Text>) -> List<Match> {
  from found
  claim is_permutation(result, old found)

  var firsts = List<Match>(), repeats = List<Match>()
  for at, each in take found {
    invariant is_permutation(firsts + repeats, (old found)[..at])

    if seen.add(each.text) { firsts.push(each) } else { repeats.push(each) }
  }

  firsts.sort_by_int(first => first.copies)
  firsts + repeats
}
