// The lemma behind the claim about line ends.
part of reader

// The saved text's first line end is where the first LF was, and the rest follows by induction.
proof fn saving_is_undone(text: [u8], ending: [u8]) {
  require not text.has('\r'), ending == "\n" or ending == "\r\n" or ending == "\r"
  decreases text.size
  claim text.replace("\n", ending).replace(ending, "\n") == text
  claim text.replace("\n", "\n") == text

  if text.find_bytes("\n") is some(at) {
    saving_is_undone(text[at + 1..], ending)
    rest = text[at + 1..].replace("\n", ending)
    saved = text.replace("\n", ending)
    prove saved == text[..at] + ending + rest
    prove saved[at..at + ending.size] == ending
    prove every before in 0..at { saved[before] != ending[0] }
    prove saved.find_bytes(ending) == at
  }
}
