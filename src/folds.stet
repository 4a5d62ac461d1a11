// Folds, and the labels that name them.
import ./entries { Entry, Place, in_file_order }
import ./ranking { Ranking }
import ./screen { is_plain }

// Names the children of the entry with this number, apart from the first `skipped` in their
// ranking. It's written as @12, or as @12+3 if it skips three.
pub data Label { number: Int, skipped: Size = 0 }

pub fn Label.text(self) -> Text {
  claim is_plain(result)

  if @skipped == 0 { "@{@number}" } else { "@{@number}+{@skipped}" }
}

// The file has a container with this number, and the label doesn't skip all of its children.
pub spec fn Label.is_in(self, root: Entry) -> Bool {
  0 <= @number < root.size and @skipped < in_file_order([root])[@number].0.children.size
}

// The @ may be left out.
pub fn Label.parse(text: Str) -> Label? {
  (number, skipped) = text.trim_prefix("@").cut('+')
  Label {
    number: try number.parse_digits(10),
    skipped: try Size.of(try (skipped else "0").parse_digits(10)),
  }
}

pub proof fn a_label_is_read_back(label: Label) {
  require label.number >= 0
  claim Label.parse(label.text()) == label
}

test "a label is read back as it was written" (number: Size, skipped: Size) {
  label = Label { number, skipped }
  expect Label.parse(label.text()) == label
}

expect Label.parse(each("", "@", "@-1", "@1+", "@1+2+3", "x", "@99999999999999999999")) is none

// Names the matches in a part of the file. It's written as the part's label at first, and as
// @12+3/20 once twenty matches have been `shown`.
pub data SearchLabel { part: Label, shown: Size? }

pub fn SearchLabel.text(self) -> Text {
  claim is_plain(result)

  if @shown is some(shown) { "{@part.text()}/{shown}" } else { @part.text() }
}

pub fn SearchLabel.parse(text: Str) -> SearchLabel? {
  (start, rest) = text.cut('/')
  part = try Label.parse(start)
  digits = rest else return SearchLabel { part, shown: none }
  SearchLabel { part, shown: try Size.of(try digits.parse_digits(10)) }
}

pub proof fn a_search_label_is_read_back(label: SearchLabel) {
  require label.part.number >= 0
  claim SearchLabel.parse(label.text()) == label

  a_label_is_read_back(label.part)
}

test "a search's label is read back as it was written" (number: Size, skipped: Size, shown: Size?) {
  label = SearchLabel { part: Label { number, skipped }, shown }
  expect SearchLabel.parse(label.text()) == label
}

expect SearchLabel.parse(each("/2", "@1/", "@1/-2", "@1/2/3", "@1/2+3")) is none

// `hidden` counts entries at every depth.
pub type Fold { pub readonly label: Label, pub readonly hidden: Size }

// Its label can be opened, and its count is that of the siblings that the label names.
pub spec fn Fold.is_true_of(self, root: Entry) -> Bool {
  @label.is_in(root) and every ranking: Ranking {
    if ranking.is_of(root) and ranking.parent.number == @label.number {
      @hidden == ranking.entries_from(@label.skipped)
    }
  }
}

// Folds everything that's inside an entry.
pub fn Fold.inside(place: Place) -> Fold {
  claim result.hidden == place.entry.children.sum(child => child.size)
  claim result.label.number == place.number and result.label.skipped == 0
  claim every root: Entry {
    if place.is_in(root) and place.entry.size > 1 { result.is_true_of(root) }
  }

  Fold { label: Label { number: place.number }, hidden: place.entry.size - 1 }
}

// Folds the siblings that come after the first `shown` in their ranking.
pub fn Fold.after(ranking: Ranking, shown: Size) -> Fold {
  require shown < ranking.siblings.size

  // The count is all of the parent's entries but those of the siblings that aren't folded.
  claim result.hidden + ranking.siblings[..shown].sum(sibling => sibling.place.entry.size)
    == ranking.parent.entry.children.sum(child => child.size)
  claim result.label.number == ranking.parent.number and result.label.skipped == shown
  claim every root: Entry {
    if ranking.is_of(root) { result.is_true_of(root) }
  }

  Fold {
    label: Label { number: ranking.parent.number, skipped: shown },
    hidden: ranking.siblings[shown..].sum(sibling => sibling.place.entry.size),
  }
}
