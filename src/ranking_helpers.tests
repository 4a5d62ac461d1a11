// What the tests of the ranking and of the notes have in common.
import ./entries { Entry, Place }
import ./notes
import ./ranking { Ranking, rank }
import ./shapes { Shapes }

// Ranks the entries at the top of a file.
pub fn ranked(root: Entry) -> Ranking { rank(Place.root(root), Shapes(root)) }

// This is "few" as NOTES.md words it. It's a model, so it shares nothing with the program's.
pub fn is_few(count: Int, siblings: Int) -> Bool {
  siblings >= 3 and if siblings <= 19 { count <= 1 } else { 10 * count <= siblings }
}

// The file starts with hosts of one shape, and `lacks` has what each is unusual for lacking. Those
// that lack something have to come before the ordinary ones, unless they're exact repeats.
pub fn expect_lacking_hosts_first<T>(ranking: Ranking, lacks: [List<T>]) {
  var has_seen_ordinary = false
  for at, sibling in ranking.siblings {
    if ranking.is_example(at) or sibling.place.index >= lacks.size { continue }
    if has_seen_ordinary {
      expect lacks[sibling.place.index].is_empty() or sibling.is_repeat
    }

    if notes.on_sibling(ranking, at, is_folded: false).is_empty() { has_seen_ordinary = true }
  }

  // An unusual host is only the example if there's no ordinary one.
  example =
    ranking.siblings.first_where(each => each.place.index < lacks.size) else panic("no host")
  if has_seen_ordinary { expect lacks[example.place.index].is_empty() }
}
