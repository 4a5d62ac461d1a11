// Groups siblings by their shape, and decides each group's family, its turn and the usual shape
// that it's compared with. Every tie is broken here, so the siblings may come in any order.
import ./entries { Kind }
import ./shapes { Shape }
import ./siblings { ExampleKey, Sibling }

// A shape is a main one if at least one in this many of its family have it.
const main_shape_ratio = 10

// Siblings that are the same sort of thing, though their shapes may differ, such as all the
// `server` blocks. `name` is empty unless several siblings have it.
pub data Family { kind: Kind, name: Text }

// The siblings that have one shape. `size` counts their entries, and `turn` says how early their
// example is shown.
pub data Group { family: Family, usual_shape: Shape, count: Int, size: Int, turn: Int }

// Some siblings that have one shape. Several families may share a shape, as a `defaults` block does
// with the hosts after it. So a "part" is those of one family, and a "whole" is all of them.
data Alike {
  shape: Shape,
  family: Family,
  count: Int,
  size: Int,
  first_index: Int,
  most_typical: ExampleKey,
}

fn Alike.add(edit self, other: Alike) {
  @count += other.count
  @size += other.size
  @first_index = min(@first_index, other.first_index)
  if other.most_typical < @most_typical { @most_typical = other.most_typical }
}

pub fn groups_of(siblings: [Sibling]) -> Map<Shape, Group> {
  parts = parts_of(siblings)
  wholes = wholes_of(parts)
  turns = turns_of(wholes)
  usual_shapes = usual_shapes_of(parts, wholes, turns)
  var groups = Map<Shape, Group>()
  for shape, whole in wholes {
    groups[shape] = Group {
      family: whole.family,
      usual_shape: usual_shapes[shape],
      count: whole.count,
      size: whole.size,
      turn: turns[shape],
    }
  }

  groups
}

fn parts_of(siblings: [Sibling]) -> List<Alike> {
  var name_counts = Map<Text, Int>(), parts = Map<(Shape, Family), Alike>()
  for sibling in siblings { name_counts.increment(sibling.place.entry.name) }

  for sibling in siblings {
    entry = sibling.place.entry
    name: Text = if name_counts.get(entry.name) == 1 { "" } else { entry.name }
    one = Alike {
      shape: sibling.shape,
      family: Family { kind: entry.kind, name },
      count: 1,
      size: entry.size,
      first_index: sibling.place.index,
      most_typical: sibling.example_key(),
    }

    key = (one.shape, one.family)
    if edit parts.get(key) is some(part) { part.add(one) } else { parts[key] = one }
  }

  parts.values()
}

fn wholes_of(parts: [Alike]) -> Map<Shape, Alike> {
  var family_sizes = Map<Family, Int>(), wholes = Map<Shape, Alike>()
  for part in parts { family_sizes.get_or_insert(part.family, 0) += part.count }

  for shape, own_parts in parts.group_by(part => part.shape) {
    var whole = Alike { ..own_parts[0], family: family_of(own_parts, family_sizes) }
    for part in own_parts[1..] { whole.add(part) }
    wholes[shape] = whole
  }

  wholes
}

// A shape is in its example's family. If the example has a name to itself, it's in the family that
// has most of the shape, or else the larger.
fn family_of(parts: [Alike], family_sizes: Map<Family, Int>) -> Family {
  with_example = parts.min_by(part => part.most_typical) else panic("a shape has a part")
  if not with_example.family.name.is_empty() { return with_example.family }
  largest = parts.min_by(part => (-part.count, -family_sizes[part.family], part.most_typical))
  (largest else panic("a shape has a part")).family
}

// Within a family, the main shapes (commonest first) take turns with the others (rarest first). So
// a few rows show both what's usual and what isn't, and no family crowds out another.
fn turns_of(wholes: Map<Shape, Alike>) -> Map<Shape, Int> {
  var turns = Map<Shape, Int>()
  for _, family in wholes.values().group_by(whole => whole.family) {
    members = family.sum(whole => whole.count)
    var rare = List<Alike>()
    for place, whole in family.sorted_by(each => (-each.count, each.first_index)) {
      if whole.count > 1 and (place == 0 or whole.count * main_shape_ratio >= members) {
        turns[whole.shape] = 2 * place
      } else {
        rare.push(whole)
      }
    }

    rare.sort_by(whole => (whole.count, -whole.size))
    for place, whole in rare { turns[whole.shape] = 2 * place + 1 }
  }

  turns
}

// A family's usual shape is the one that most of its own members have. A tie goes to the one that
// more of all the siblings have, then to the earlier turn, and then to the more typical example.
// Each shape is compared with its family's usual one, unless that's rarer among all the siblings.
fn usual_shapes_of(
  parts: [Alike],
  wholes: Map<Shape, Alike>,
  turns: Map<Shape, Int>,
) -> Map<Shape, Shape> {
  var commonest = Map<Family, Shape>(), usual_shapes = Map<Shape, Shape>()
  for family, own_parts in parts.group_by(part => part.family) {
    best = own_parts.min_by(part => {
      whole = wholes[part.shape]
      (-part.count, -whole.count, turns[part.shape], whole.most_typical)
    })

    commonest[family] = (best else panic("a family has a part")).shape
  }

  for shape, whole in wholes {
    usual = wholes[commonest[whole.family]]
    usual_shapes[shape] = if usual.count >= whole.count { usual.shape } else { shape }
  }

  usual_shapes
}
