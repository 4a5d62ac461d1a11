// Mixes blocks of several names and shapes in any order, and works out from each example's note
// which shape it was compared with.
import ./notes
import ./ranking_helpers { ranked }
import ./reader

// An `own` block has a name to itself.
type Name = own | defaults | host
type Setting = absent | statement | list
data Body { root: Setting, debug: Setting }
data Block { name: Name, body: Body }
type Copies = Int where 1 <= it <= 6

fn Setting.written(self, name: Str) -> Text {
  match self {
    :absent => ""
    :statement => "{name} 1;"
    :list => "{name} = [];"
  }
}

fn Block.written(self, index: Int) -> Text {
  name: Text = if @name is :own { "own{index}" } else { @name.name }
  "{name} \{ port 22; user ops; {@body.root.written("root")} {@body.debug.written("debug")} }\n"
}

// Returns the signs and the names of a note that compares `own` with `model`, sorted.
fn changes(own: Body, model: Body) -> List<Text> {
  var found = List<Text>()
  for (name, has, usual) in [("root", own.root, model.root), ("debug", own.debug, model.debug)] {
    sign: Str = if has is :absent { "-" } else if usual is :absent { "+" } else { "~" }
    if has != usual { found.push(sign + name) }
  }

  found.sorted()
}

test "an example is compared with the commonest shape of its name, and never a rarer one" (
  runs: List<(Block, Copies)>,
) {
  blocks = runs.flat_map(((block, copies)) => List.filled(copies, block))
  text = List.filled_by(blocks.size, index => blocks[index].written(index)).join("")
  root = reader.parse(text, none)
  ranking = ranked(root)
  for at in 0..ranking.groups.size {
    example = blocks[ranking.siblings[at].place.index]
    remarks =
      notes.on_sibling(ranking, at, is_folded: false).filter(each => each[0] is '+' | '-' | '~')
    said = remarks.map(remark => "{remark.cut('=').0}").sorted()

    // A note may fit several models. One with no signs fits just the example's own shape.
    models = blocks.map(block => block.body).filter(body => changes(example.body, body) == said)
    alike = blocks.count(block => block.body == example.body)
    expect models.any(model => blocks.count(block => block.body == model) >= alike)

    named = blocks.filter(block => block.name == example.name).map(block => block.body)
    if example.name is :own or named.size == 1 { continue }
    most = try named.map(body => named.count(each => each == body)).max()
    usual = named.filter(body => named.count(each => each == body) == most)
    is_commoner = usual.all(body => blocks.count(block => block.body == body) < alike)
    expect if is_commoner { said.is_empty() } else { models.any(model => usual.has(model)) }
  }
}
