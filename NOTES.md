# Notes

## Open questions about the spec
- Should a block that only some siblings have be checked for what it lacks? If half of the hosts have
  an `/admin`, and one of those has no `auth`, it isn't marked today, since rule 6 needs nearly all of
  the shape to have the value.

## Rules that must always hold
Counts, lines and matches are those of the entries as they're read. README.md's limits say where a
dialect means something else.

1. The overview never has more rows, or wider rows, than I gave it.
2. Every fold tells me exactly how many entries it hides: what's shown and what's hidden add up to
   the whole file. A search adds up to its matches instead.
3. I never see a second example of a shape while a sibling with a unique shape is hidden.
4. A fold's label opens just what that fold hid, at any terminal size, until the file is edited.
   Following the labels reaches every entry.
5. Nothing in the file can send control codes to my terminal.
6. When a note says that a sibling lacks a value, it does lack it at that path, in the block or
   record that the note names if it names one, and nearly all of its shape have it there.
7. A file with LF line ends and no CR gives the same overview and labels when I save it with CR LF,
   or with CR. The rule about UTF-16 wins over this one, for an empty line and then a zero byte.
8. A search's counts are exact, and following its "more matches" labels, at any sizes of two rows or
   more, shows every match just once, with its true line, and nothing else.
9. A search fits the screen, sends no control codes, and shows a match with a unique shape before a
   second example of another.
10. Each number in the margin is the true line of its row's entry, and the one that a search gives
    for it.
11. A label names the same part of the file with or without line numbers.
12. A here document's text never changes which entries a file has, and none of it is lost.
13. A note's `+`, `-` and `~` compare a shape's example with the usual shape, never with a rarer one.
14. Wrapping a statement between its words with a backslash changes nothing but line numbers.

## Other rules
- An entry is any member, list item, statement or block, at any depth. So a fold's count includes
  all that's nested in the siblings that it hides.
- "Shown before" is about who gets a row among siblings. Rows keep the file's order.
- A plain value's shape is its name and its kind (string, number, boolean, null or statement). A
  container's is its kind and the set of its children's names and shapes. Values, order, how often a
  child repeats and the container's own name don't count.
- A container with more than 100 differently named plain values is a lookup table, and those are
  grouped by kind alone, so none is a unique shape by its name.
- Siblings get rows in this order: an example of each shape, those with unusual values, the other
  ones, and exact repeats. A shape's example is its first typical member. If every member of the
  usual shape is unusual, its example's note doesn't say so.
- The usual shape for an example is the commonest among the siblings of its name and kind, whatever
  else has that shape. Siblings that each have a name to themselves count as one name, but such an
  example goes by the name that most of its shape have. If more siblings have its own shape than that
  one, it isn't compared.
- A value is unusual if its siblings have a norm, and at most one in ten has a value so rare. That
  counts siblings, however many rare values each has. In a group of 3 to 19, its sibling has to be
  the only exception. Values are compared by their path. Where a path repeats, they're also compared
  by the nearest block's title, a listed record's first member, or a statement's first word, among
  the siblings that have a value there. Of several plain siblings with the same unusual value, only
  the first few may be marked.
- Among three or more siblings of one shape, a value is common at a path if at most one in ten lack
  it there, whatever the order. Those that lack any common value at that path are unusual, if
  together they're at most one in ten. In a group of 3 to 19, "one in ten" means one. They rank like
  siblings with an unusual value that's as rare as they are together.
- Their note says `cidr[] lacks "192.0.2.0/24" (unusual)` for each missing value, unless it already
  calls a value at that path unusual, or the length of the list or block that would hold it. A
  missing `ssl;` is `ssl lacks (none)`. A sibling with `peer a {…}` doesn't lack `peer a;`, though
  a value has to be common as just one of those.
- The rule for lacking also applies under the nearest block's title or a listed record's first member:
  `location.auth lacks on with location=/admin (unusual)`. All the siblings of the shape count toward
  whether the value is common there. Only those with that block or record are marked, and counted
  together. The remark is left out wherever a plain `lacks` would be, or if the note has the plain
  one for that value. Otherwise each block that lacks the value gets a remark.
 32 columns of a value, from near where it differs from the others. A range
  of numbers is given only if its ends are certain as decimals, which is how a version is read too.
- Exact repeats stay folded unless all of them fit, or their fold is opened.
- An entry that fits on one row is shown whole, though an example may be opened or folded to leave
  room for "1 of N alike". Indentation takes at most a third of the columns, and what's deeper is
  folded.
- The heading is left out below 5 rows. With one row, several siblings can only be shown as a fold,
  so following labels takes at least two.
- A fold's count and label are never cut. If the columns can't hold them, nothing is printed, and the
  error says how many are enough.
- A value that's cut gets a `[cut @N]` label, unless that would take over half of the row. A
  container's cut title gets no label.
- A file that starts with the bytes FF FE or FE FF, or has a zero in its first two, is refused with
  any `--format`. No overview is printed, the exit code is 1, and the error says that it looks like
  UTF-16 and should be converted to UTF-8.
- Each byte that isn't part of valid UTF-8 is read as its Latin-1 character.
- In both formats CR LF is read as LF everywhere, and so is CR in a file that has no LF. Errors count
  those lines. Any other CR ends no line: it's a space between words, and is kept inside a value.
  In JSON it does end a `//` comment.
- A file is JSON if it starts with `[`, `{"` or `{}`, apart from spaces and comments, but not if it
  starts with a `[section]` whose name is just letters, `_` and `-`. JSON may have `#`, `//` and `/*`
  comments, trailing commas and repeated names. A `#` comment is refused between a `//` comment that a
  lone CR ended and the next LF.
- A lone surrogate in a JSON name or string is shown as its escape, in lower case, as in `"\ud800"`.
- There's one block syntax, the common ground of nginx, BIND, dhcpd, Junos and HCL, with no
  `--format` for each dialect. README.md's limits give its known wrong guesses.
- In blocks, a statement ends with a semicolon or with its line. In a file that has semicolons, it
  runs on over lines that are indented further, or by another mix of tabs and spaces, and lead to a
  semicolon or a brace. `name = value` never takes in the next block's title. `include` isn't
  followed.
- In blocks, a backslash that's last on its line joins it to the next. It, its line break and any
  spaces around them read as one space, and the joined line has the first one's indentation. An entry
  starts at its first word. Inside quotes and here documents the text stays as written, and a comment
  still ends with its line. A `'` is only a quote at the start of a word, outside any brackets.
- In blocks, `//` or `/*` begins a comment at the start of a line or an entry. After a word on the
  same line it needs a space before it, and a space or a `*` next, since paths such as `/*.conf`
  begin so too.
- In blocks, `name = [` opens a list, unless it's an address with a port, such as `[::1]:80`.
- In blocks, an HCL expression is one value, even if it has lists or objects in it: a call, a
  conditional, a `for`, an index or a string with `${…}`. README.md's limits give the layouts of a
  conditional or a `for` that are split, and the keys whose lists and objects are misread.
- A here document can be anywhere in what follows `name =`, but not in a plain statement such as
  `cat <<E`. One that never reaches its marker is a mistake, unless its `<<` could be a shift or part
  of a word, as in `(1 <<4` or `pw!<<x`.
- Comments aren't entries, and aren't shown. A `;` never begins one.
- A file that's nested more than 10,000 levels deep is refused.

## Other rules, for `--find`
- An entry's own text has the overview's quotes and escapes, so `\n` finds a line break in a value.
  It has no assignment's `=`, and none of a container's brackets.
- A JSON file that's just one plain value has no entries, and so no matches.
- An entry's line is that of its name, or of its value if it has none. Lines are counted as in errors.
- Matches get rows in this order: the first of each shape, rarest shape first, even across parents;
  the first of each own text that has no row yet, rarest text first; and the rest. Ties, and the
  printed rows, keep the file's order.
- Rarity and `x3` count all the matches in the part that's searched, also those of earlier screens.
  Texts that differ in case are different texts.
- The heading is `2 matches`, or `2 more matches` for a slash label. It's left out below 5 rows, but
  `0 matches` never is. Both are cut to fit the columns.
- A match's long path loses its end, like any note. Opening the parent's label shows that end.
- With one row, several matches can only be shown as a fold, such as `@0/0`.
- A `[cut @7+30]` label searches all of its entry, as `@7` does.
- An empty TEXT, a slash label that leaves no match (even where there were none), and a slash label
  without `--find` print no rows and exit with 2. The last error names `--find`.
- A match's line and its parent's label are never cut, and nor is a fold or a `[cut]` label after
  them. If the columns can't hold them, nothing is printed, and the error gives a width that's enough
  for any search of that file.

## Other rules, for `--line-numbers`
- A row that shows an entry starts with the line where that entry starts, a space, and then its
  indentation. A `... more` row has spaces there, and the heading has no margin.
- Numbers have no commas, and are aligned on the right in as many digits as the line of the file's
  last entry has, at any depth. With `--open`, they're still the lines of the whole file.
- When a label opens a single value, the first row has its entry's line and the others have spaces.
  That goes for a label that starts partway through it too, such as `@7+30`.
- A file with no entries has no margin, and that includes a JSON file that's one plain value.
- The margin comes out of `--columns`. A fold's short form, the third for indentation and the half
  for a `[cut]` label still go by the whole width. A `[cut]` label that can't fit after the margin
  is left out.
- The margin is never cut. If it leaves no column for a row, or too few for a fold's count and label,
  nothing is printed, and the error gives a width that's enough with the margin.
