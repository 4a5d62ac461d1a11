// Finds the entries that a search matches.
import ./entries { Entry, Place }
import ./folds { Label }
import ./ranking { rank }
import ./screen { printable }
import ./shapes { Shape, Shapes }
import ./wording

// `parent` is the number of the entry that it's in, and `text` is its own text.
pub data Match { place: Place, parent: Int, text: Text, shape: Shape }

// Returns the matches in the part that a label names, in the file's order, or none if the file has
// no such part.
pub fn find(root: Entry, part: Label, wanted: Str) -> List<Match>? {
  from root

  path = try entries.path_to(root, part.number)
  top = path[path.size - 1]
  finder = Finder { wanted: wanted.lower_ascii(), shapes: Shapes(root) }
  var found = List<Match>()
  if top.entry.children.is_empty() and path.size > 1 {
    // A cut value's label counts characters.
    if part.skipped >= printable(wording.leaf(top)).char_count() { return none }
    finder.add_matches(top, path[path.size - 2].number, edit found)
  } else {
    for child in try folded_children(top, part.skipped, finder.shapes) {
      finder.add_matches(child, top.number, edit found)
    }
  }

  found
}

fn folded_children(parent: Place, skipped: Size, shapes: Shapes) -> List<Place>? {
  from parent

  if skipped == 0 { return parent.children() }
  if skipped >= parent.entry.children.size { return none }
  ranking = rank(parent, shapes)
  ranking.siblings[skipped..].map(sibling => sibling.place).sorted_by(place => place.index)
}

// `wanted` is in lower case.
data Finder { wanted: Text, shapes: Shapes }

// Searches an entry, and all that's in it.
fn Finder.add_matches(self, place: Place, parent: Int, edit found: List<Match>) {
  from place

  text = printable(wording.own_text(place.entry))
  if text.lower_ascii().contains(@wanted) {
    found.push(Match { place, parent, text, shape: @shapes.of(place) })
  }

  for child in place.children() { @add_matches(child, place.number, edit found) }
}
