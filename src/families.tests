import ./ranking_helpers { ranked }
import ./reader

// An `own` block has a name to itself.
type Name = own | a | b
data Block { name: Name, setting: Name, is_on: Bool }

test "the groups are the same in whatever order the siblings come" (blocks: List<Block>) {
  lines = List.filled_by(blocks.size, index => {
    block = blocks[index]
    name: Text = if block.name is :own { "own{index}" } else { block.name.name }
    "{name} \{ {block.setting} {block.is_on} }\n"
  })

  root = reader.parse(lines.join(""), :blocks)
  ranking = ranked(root)
  expect groups_of(ranking.siblings) == ranking.groups
  expect groups_of(ranking.siblings.reversed()) == ranking.groups
}
