// Decides which entries have the same shape.
//
// A plain value's shape is its name and its kind. A container's is its kind and the set of its
// children's names and shapes, so their order and how often they repeat don't count. Nor does its
// own name, which lets the members of `{"web1": {…}, "web2": {…}}` be grouped.
import ./entries { Entry, Kind, Place }

// With more differently named plain values than this, a container is taken for a lookup table,
// such as hosts and their addresses. Those names are data, so they don't set its values apart.
const max_setting_names = 100

// Two entries of one file have the same shape exactly when these numbers are equal.
pub type Shape = distinct Int

data Signature { kind: Kind, name: Text, members: List<(Text, Shape)> }

pub type Shapes { by_number: List<Shape>, known: Map<Signature, Shape> }

pub fn Shapes.new(root: Entry) -> Shapes {
  var shapes = Shapes { by_number: List.filled(root.size, Shape(0)), known: Map() }
  _ = shapes.classify(Place.root(root), is_in_table: false)
  shapes
}

pub fn Shapes.of(self, place: Place) -> Shape { @by_number[place.number] }

fn is_lookup_table(entry: Entry) -> Bool {
  if entry.children.size <= max_setting_names { return false }
  var names = Set<Text>()
  for child in entry.children {
    if not child.kind.is_container { names.add(child.name) }
  }

  names.size > max_setting_names
}

fn Shapes.classify(edit self, place: Place, is_in_table: Bool) -> Shape {
  entry = place.entry
  is_table = is_lookup_table(entry)
  var members = List<(Text, Shape)>()
  for child in place.children() { members.push((child.entry.name, @classify(child, is_table))) }
  members.sort()
  members.dedup()

  name: Text = if entry.kind.is_container or is_in_table { "" } else { entry.name }
  unused = Shape(@known.size)
  shape = @known.get_or_insert(Signature { kind: entry.kind, name, members }, unused)
  @by_number[place.number] = shape
  shape
}
