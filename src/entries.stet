// The tree that a settings file is read into, whatever its format.
part proofs/entries

import scan

// The JSON library reads no deeper than this, and the functions that walk the tree recurse.
pub const max_nesting = 10_000

pub table Kind | noun: Str   | is_container: Bool {
  string       | "string"    | false
  number       | "number"    | false
  boolean      | "boolean"   | false
  null         | "null"      | false
  statement    | "statement" | false
  object       | "object"    | true
  list         | "list"      | true
  block        | "block"     | true
}

// `name` is empty for an item of a list. A block's `value` is the words between its name and its
// brace, as in `location /api {`. `size` counts this entry and all that are nested in it.
pub type Entry {
  pub readonly kind: Kind,
  pub readonly name: Text,
  pub readonly value: Text,
  pub readonly children: List<Entry>,
  pub readonly size: Size,
}
  claim @size == 1 + @children.sum(child => child.size)

pub fn Entry.new(
  kind: Kind,
  take name: Text,
  take value: Text = "",
  take children: List<Entry> = [],
) -> Entry {
  size = 1 + children.sum(child => child.size)
  Entry { kind, name, value, children, size }
}

// What a reader makes of a file. `starts` has each entry's offset in `text`, by its number, or is
// none if finding those would have taken another pass.
pub data Reading { root: Entry, text: Text, starts: List<Size>? }

// A file's entries, and the line where each starts, by its number. A line is no part of an Entry,
// since exact repeats have to be equal.
pub type Source { pub readonly root: Entry, pub readonly lines: List<Size> }
  claim @lines.size == @root.size

// `starts` has each entry's offset in the text.
pub fn Source.new(take root: Entry, text: Str, starts: [Size]) -> Source {
  require starts.size == root.size

  index = scan.LineIndex(text)
  Source { root, lines: starts.map(start => index.line_at(start)) }
}

// An entry and where it is. `number` counts entries in the file's order, from 0 for the file as a
// whole, and `index` is the entry's position among its siblings.
pub data Place { entry: read Entry, number: Int, index: Int }

pub fn Place.root(entry: Entry) -> Place { Place { entry, number: 0, index: 0 } }

pub spec fn Place.has_child(self, child: Place) -> Bool {
  0 <= child.index < @entry.children.size
    and identical(child.entry, @entry.children[child.index])
    and child.number == @number + 1 + @entry.children[..child.index].sum(each => each.size)
}

pub fn Place.children(self) -> List<Place> {
  claim result.size == @entry.children.size
  claim every index, child in result { child.index == index and @has_child(child) }
  claim result.sum(place => place.entry.size) == @entry.size - 1

  var places = List<Place>(), number = @number + 1
  for index, entry in @entry.children {
    invariant number == @number + 1 + @entry.children[..index].sum(child => child.size)

    places.push(Place { entry, number, index })
    number += entry.size
  }

  places
}

// These siblings and all that's in them, in the file's order, each with its index.
pub spec fn in_file_order(siblings: [Entry]) -> [(Entry, Int)] {
  decreases siblings.sum(sibling => sibling.size)
  claim result.size == siblings.sum(sibling => sibling.size)

  last = siblings.last() else return []
  index = siblings.size - 1
  in_file_order(siblings[..index]) + [(last, index)] + in_file_order(last.children)
}

// The file has this entry at this number, and then all that's nested in it.
pub spec fn Place.is_in(self, root: Entry) -> Bool {
  0 <= @number
    and @number + @entry.size <= root.size
    and identical(in_file_order([root])[@number], (@entry, @index))
    and identical(
      in_file_order([root])[@number + 1..@number + @entry.size],
      in_file_order(@entry.children),
    )
}

// No two entries of a file have the same number.
pub proof fn numbers_are_unique(root: Entry, a: Place, b: Place) {
  require a.is_in(root), b.is_in(root), a.number == b.number
  claim identical(a, b)
}

// Returns the entry with this number, after all those that contain it.
pub fn path_to(root: Entry, number: Int) -> List<Place>? {
  claim (result is not none) == (0 <= number < root.size)
  claim if result is some(path) {
    path.size > 0
      and identical(path[0].entry, root)
      and path[path.size - 1].number == number
      and path[path.size - 1].is_in(root)
  }

  var place = Place.root(root), path = List<Place>()
  path.push(place)
  while place.number != number {
    // If the file has this number at all, it's inside `place`.
    invariant if 0 <= number < root.size { 0 <= number - place.number < place.entry.size }

    children = place.children()
    prove every child in children { child.is_in(root) } by { child_is_in(root, place, child) }
    prove if 0 <= number < root.size {
      holder = children[index_at(place.entry.children, number - place.number - 1)]
      0 <= number - holder.number < holder.entry.size
    }

    place = try children.first_where(child => 0 <= number - child.number < child.entry.size)
    path.push(place)
  }

  path
}

test "entries are counted and numbered in the file's order" {
  pair = Entry(:list, "pair", children: [Entry(:number, "", "1"), Entry(:number, "", "2")])
  root = Entry(:object, "", children: [pair, Entry(:null, "last", "null")])
  expect root.size == 5
  expect Place.root(root).children().map(place => place.number) == [1, 4]
  expect (try path_to(root, 3)).map(place => place.number) == [0, 1, 3]
  expect path_to(root, 5) is none
}
