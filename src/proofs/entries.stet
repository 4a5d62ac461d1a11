// Lemmas about how entries are numbered.
part of entries

pub proof fn child_is_in(root: Entry, parent: Place, child: Place) {
  require parent.is_in(root), parent.has_child(child)
  claim child.is_in(root)

  siblings = parent.entry.children
  starts_the_order(siblings, child.index + 1)
}

proof fn starts_the_order(siblings: [Entry], count: Int) {
  require 0 <= count <= siblings.size
  claim in_file_order(siblings[..count]).is_prefix_of(in_file_order(siblings))
}

// Returns the index of the sibling that has the entry at this offset from the first sibling.
spec fn index_at(siblings: [Entry], offset: Int) -> Int {
  claim if 0 <= offset < siblings.sum(sibling => sibling.size) {
    0 <= result < siblings.size
      and 0 <= offset - siblings[..result].sum(sibling => sibling.size) < siblings[result].size
  }

  if siblings.size <= 1 { return 0 }
  earlier = siblings[..siblings.size - 1]
  if offset < earlier.sum(sibling => sibling.size) {
    index_at(earlier, offset)
  } else {
    earlier.size
  }
}
