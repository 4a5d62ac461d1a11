// Checks that what a note says is true of the file, on generated siblings.
import ./notes
import ./ranking_helpers { ranked }
import ./reader
import ./summaries

type Role = primary | backup | spare
type Digit = Int where 0 <= it <= 9

// The long ones are too close together for a float to tell apart.
table Stem | text: Str {
  short    | "1"
  long     | "123456789012345678"
}

test "a fold's note gives the name and the range of the siblings that it hides" (
  servers: List<(Role, Digit)>,
  stem: Stem,
) {
  text = servers.map(((role, digit)) => "{role} {stem.text}{digit} \{}\n").join("")
  root = reader.parse(text, none)
  ranking = ranked(root)
  for first in 0..servers.size {
    hidden = ranking.siblings[first..].map(sibling => servers[sibling.place.index])
    digits = hidden.map(((_, digit)) => digit)
    for remark in summaries.remarks(ranking, first) {
      (name, values) = remark.cut_text(": ")
      if values is not none { expect hidden.all(((role, _)) => role.name == name) }
      if remark.contains(" to ") {
        expect (values else name)
          == "{stem.text}{try digits.min()} to {stem.text}{try digits.max()}"
      }
    }
  }
}

type Length = Int where 0 <= it <= 60

test "a note shows where two values differ, however long they are" (before: Length, after: Length) {
  filler = each("x", "é", "日", "\u{1b}")
  values = ["Ä", "Ö"].map(middle => filler.repeat(before) + middle + filler.repeat(after))
  root = reader.parse("h \{ a {values[0]} }\n".repeat(each(1, 3)) + "h \{ a {values[1]} }", none)
  ranking = ranked(root)
  expect notes.on_sibling(ranking, 1, is_folded: true).join("").contains("Ö")
  summary = summaries.remarks(ranking, 0).join("")
  expect summary.contains("Ä") and summary.contains("Ö")
}

table Item | text: Str {
  number   | "1"
  string   | `"x"`
  null     | "null"
}

test "a sibling lacks what its note says that it lacks" (usual: List<Item>, own: List<Item>) {
  records = [usual, usual, own].map(items => {
    "\{\"b\": 1, \"c\": 1, \"a\": [{items.map(item => item.text).join(",")}]}"
  })

  root = reader.parse("[{records.join(",")}]", none)
  ranking = ranked(root)
  last = try ranking.siblings.find_where(sibling => sibling.place.index == 2)
  for remark in notes.on_sibling(ranking, last, is_folded: true) {
    expect remark != "-a[]" or own.is_empty()
    expect own.all(item => remark != "-a[] ({item})")
  }
}
