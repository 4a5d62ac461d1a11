// Draws a search. Each match takes one row, and those that don't fit are left in a fold.
import ./entries { Place, Source }
import ./entry_rows { Frame }
import ./folds { Label, SearchLabel }
import ./matches { Match }
import ./overview { UnknownLabel }
import ./row_text { min_rows_for_heading }
import ./screen {
  Dimensions, Extent, Screen, TooNarrow, ellipsis, first_columns, fit, fits, is_plain,
  plain_text_fits,
}
import ./wording

// The label skips all of the `total` matches.
pub data NoMatchesLeft { total: Int }

// `total` counts all the matches, also those of earlier screens.
pub data Results { screen: Screen, total: Int }

pub fn draw(source: Source, wanted: Str, label: SearchLabel, limits: Dimensions) -> Results {
  claim if succeeds { result.screen.limits == limits }

  // Every screen of a search is drawn from the same list, whatever its size and however many
  // matches its label skips.
  claim if succeeds {
    any draw_matches(_, ordered, opened, _) returned drawn {
      matches.find(source.root, label.part, wanted) is some(all)
        and identical(ordered, matches.in_order(all))
        and opened == label
        and identical(drawn, result.screen)
    }
  }

  // A label that leaves a match is only refused for a screen that's too narrow.
  claim if matches.find(source.root, label.part, wanted) is some(all)
      and (label.shown else 0) < all.size {
    succeeds or fails TooNarrow
  }

  found = matches.find(source.root, label.part, wanted) else fail UnknownLabel {}
  total = found.size
  if label.shown is some(shown) and shown >= total { fail NoMatchesLeft { total } }
  Results { screen: draw_matches(source, matches.in_order(found), label, limits), total }
}

fn draw_matches(
  source: Source,
  ordered: [Match],
  label: SearchLabel,
  limits: Dimensions,
) -> Screen {
  // Below its heading, the screen has rows for the next matches, and a fold for any that are left.
  // With two rows or more, it always gets further.
  claim if succeeds {
    any match_rows(_, shown, _) returned drawn {
      skipped = label.shown else 0
      seen = skipped + shown.size
      body = result.lines[Int(limits.rows >= 5 or ordered.is_empty())..]
      identical(shown, ordered[skipped..seen])
        and body.size == shown.size + Int(seen < ordered.size)
        and body[..shown.size] == drawn
        and if seen < ordered.size {
          ends_with_fold(body[shown.size], ordered.size - seen, label.part, seen)
            and (seen > skipped or limits.rows == 1)
        }
    }
  }

  has_heading = limits.rows >= min_rows_for_heading or ordered.is_empty()
  rows = limits.rows - Int(has_heading)
  start = label.shown else 0
  end = if ordered.size - start <= rows { ordered.size } else { start + rows - 1 }

  var screen = Screen(limits)
  if has_heading {
    screen.add(fit(heading(ordered.size - start, label), limits.columns))
  }

  for done, row in match_rows(source, ordered[start..end], limits.columns) {
    invariant screen.lines.size == Int(has_heading) + done

    screen.add(row)
  }

  if end < ordered.size {
    next = SearchLabel { part: label.part, shown: end }
    screen.add(fold_row(source, ordered.size - end, next, limits.columns))
  }

  screen
}

spec fn ends_with_fold(row: [u8], hidden: Int, part: Label, seen: Int) -> Bool {
  row.ends_with("[{hidden} hidden {part.text()}/{seen}]")
    or row.ends_with("+{hidden} {part.text()}/{seen}")
}

fn heading(count: Int, label: SearchLabel) -> Text {
  more: Str = if label.shown is none { "" } else { "more " }
  count.with_noun("{more}match", "{more}matches")
}

fn fold_row(source: Source, hidden: Int, next: SearchLabel, columns: Extent) -> Text {
  claim if succeeds and next.shown is some(seen) { ends_with_fold(result, hidden, next.part, seen) }

  row_text.folded("{ellipsis} more matches", hidden, next.text(), columns, columns)
    else fail too_narrow(source)
}

// Returns a row for each match, in the file's order.
fn match_rows(source: Source, shown: [Match], columns: Extent) -> List<Text> {
  claim if succeeds {
    result.size == shown.size and every row in result { fits(row, columns) }
  }

  claim if succeeds {
    every at, found in sorted_by_number(shown) { result[at].starts_with(lead_of(source, found)) }
  }

  paths = parents_paths(source, shown, columns)
  var rows = List<Text>()
  for found in sorted_by_number(shown) {
    var row = match_row(source, found, columns), remarks = List<Text>()
    if found.copies > 1 { remarks.push("x{found.copies}") }
    if paths.get(found.parent) is some(path) { remarks.push(path) }
    row_text.add_note(edit row, remarks, columns)
    rows.push(row)
  }

  rows
}

// Entries are numbered in the file's order.
fn sorted_by_number(shown: [Match]) -> List<Match> {
  from shown
  claim is_permutation(result, shown)

  shown.sorted_by(each => each.place.number)
}

fn lead_of(source: Source, found: Match) -> Text {
  claim is_plain(result)
  claim result == "{source.lines[found.place.number]} in @{found.parent}: "

  "{source.lines[found.place.number]} in {Label { number: found.parent }.text()}: "
}

fn match_row(source: Source, found: Match, columns: Extent) -> Text {
  claim if succeeds {
    fits(result, columns) and result.starts_with(lead_of(source, found))
  }

  lead = lead_of(source, found)
  entry = Frame.in_search(columns, lead.size).row(found.place) else fail too_narrow(source)
  proof plain_text_fits(lead)
  lead + entry.text
}

// This is enough for `1 in @2:  [cut @3]` and for `+1 @2+3/4`, however large their numbers are.
fn too_narrow(source: Source) -> TooNarrow {
  last_line = source.lines[source.root.size - 1]
  TooNarrow { enough_columns: "{last_line}".size + 4 * "{source.root.size}".size + 13 }
}

// Returns the path of each match's parent, by its number. The file itself has no path.
fn parents_paths(source: Source, shown: [Match], columns: Extent) -> Map<Int, Text> {
  var walk = PathWalk { wanted: Set.of(shown.map(each => each.parent)), columns }
  walk.visit_children(Place.root(source.root))
  walk.paths
}

// One walk serves all the rows, since looking up each parent would pass its siblings every time.
type PathWalk { wanted: Set<Int>, columns: Extent, path: Text = "", paths: Map<Int, Text> = Map() }

fn PathWalk.visit_children(edit self, parent: Place) {
  parent_size = @path.size
  for child in parent.children() {
    if child.entry.size == 1 { continue }
    if parent.number > 0 { @path.add(" > ") }
    @path.add(wording.title(child))

    // A deep path is far longer than any note can show.
    if @wanted.has(child.number) { @paths[child.number] = first_columns(@path, @columns) }
    @visit_children(child)
    @path.truncate(parent_size)
  }
}
