# Notes

## Rules that must always hold
Counts, lines and matches are those of the entries as they're read. README.md's limits say where a
dialect means something else.

1. An overview or a search never has more rows, or wider rows, than I gave it.
2. Nothing in the file can send control codes to my terminal.
3. Every fold tells me exactly how many entries it hides: what's shown and what's hidden add up to
   the whole file. A search's counts are exact too, and add up to its matches.
4. I never see a second example of a shape while a sibling with a unique shape is hidden. The same
   goes for a search's matches.
5. A fold's label opens just what that fold hid, at any terminal size and with or without line
   numbers, until the file is edited. Following the labels reaches every entry.
6. Following a search's "more matches" labels, at any sizes of two rows or more, shows every match
   just once, and nothing else.
7. A line number is the true line of its row's entry, and is the same in the margin and in a search.
8. When a note says that a sibling lacks a value, it does lack it at that path, in the block or
   record that the note names if it names one, and nearly all of its shape have it there.
9. A note's `+`, `-` and `~` compare a shape's example with the usual shape, never with a rarer one.
10. A file with LF line ends and no CR gives the same overview and labels when I save it with CR LF,
    or with CR. The rule about UTF-16 wins over this one, for an empty line and then a zero byte.
11. A here document's text never changes which entries a file has, and none of it is lost.
12. Wrapping a statement between its words with a backslash changes nothing but line numbers.

## Other rules

### Shapes, and who gets a row
- A plain value's shape is its name and its kind (string, number, boolean, null or statement), or in
  a lookup table just its kind. A container's is its kind and the set of its children's names and
  shapes. Values, order, how often a child repeats and the container's own name don't count.
- Siblings get rows in this order: an example of each shape, those with unusual values, the other
  ones, and exact repeats. That's what SPEC.md's "shown before" means, and the rows themselves keep
  the file's order. Exact repeats stay folded unless all of them fit, or their fold is opened.
- A shape's example is its first typical member. If every member of the usual shape is unusual, its
  example's note doesn't say so.
- The usual shape for an example is the commonest among the siblings of its name and kind, whatever
  else has that shape. Siblings that each have a name to themselves count as one name, but such an
  example goes by the name that most of its shape have. If more siblings have its own shape than that
  one, it isn't compared.

### What's unusual
- "Few" siblings means at most one in ten, or just one in a group of 3 to 19. A sibling counts once,
  however many values it has or lacks.
- A value is unusual if its siblings have a norm, and few have a value so rare. Values are compared
  by their path. Where a path repeats, they're also compared under the nearest block's title, a
  listed record's first member, or a statement's first word, among the siblings that have a value
  there.
- Among three or more siblings of one shape, a value is common in a place if few lack it there,
  whatever the order. A place is a path, or a path under the nearest block's title or a listed
  record's first member. The siblings that lack any common value in one place are unusual if together
  they're few, and they rank like siblings with a value that rare.
  - Under a title or a first member, all the siblings of the shape count toward whether a value is
    common. Only those with that block or record are marked, and counted together.
  - A sibling with `peer a {…}` doesn't lack `peer a;`, though a value has to be common as just one
    of those.
  - The note has a remark for each value and each place that lacks it, as in
    `cidr[] lacks "192.0.2.0/24" (unusual)`. A missing `ssl;` is `ssl lacks (none)`.
  - A remark is left out if the note calls a value at that path unusual, or the length of the list or
    block that would hold it. One under a title or a first member is also left out if the note says
    that the whole path lacks that value.

### Rows and notes
- An entry that fits on one row is shown whole, though an example may be opened or folded to leave
  room for "1 of N alike". Indentation takes at most a third of the columns, and what's deeper is
  folded.
- A value that's cut gets a `[cut @N]` label, unless that would take over half of the row.
- A note quotes at most 32 columns of a value, from near where it differs from the others. A range
  of numbers is given only if its ends are certain as decimals.
- The heading is left out below 5 rows, apart from `0 matches`. With one row, several siblings or
  matches can only be shown as a fold, such as `@0/0`, so following labels takes at least two.
- These are never cut: a fold's count and label, the margin, a match's line and its parent's label,
  and a `[cut]` label in a search. If the columns can't hold them, or the margin leaves no column for
  a row, nothing is printed, and the error gives a width that's enough. That width counts any margin,
  and a search's is enough for any search of that file.

### Searches
- An entry's own text has the overview's quotes and escapes, so `\n` finds a line break in a value.
- A JSON file that's just one plain value has no entries, and so no matches.
- Matches get rows in this order: the first of each shape, rarest shape first, even across parents;
  the first of each own text that has no row yet, rarest text first; and the rest. Ties, and the
  printed rows, keep the file's order.
- Rarity and `x3` count all the matches in the part that's searched, also those of earlier screens.
  Texts that differ in case are different texts.
- The heading is `2 matches`, or `2 more matches` for a slash label, and is cut to fit the columns.
- A match's long path loses its end, like any note. Opening the parent's label shows that end.
- A `[cut @7+30]` label searches all of its entry, as `@7` does.
- An empty TEXT, a slash label that leaves no match (even where there were none), and a slash label
  without `--find` print no rows and exit with 2. The last error names `--find`.

### Line numbers
- An entry's line is that of its name, or of its value if it has none. Lines are counted as in errors.
- The margin has the line and a space, and comes before the indentation. Its numbers have no commas,
  and are aligned on the right in as many digits as the line of the file's last entry has, at any
  depth. The heading has no margin, and nor does a file with no entries.
- When a label opens a single value, the first row has its entry's line, even if the label starts
  partway through it, as `@7+30` does.
- A fold's short form, the third for indentation and the half for a `[cut]` label go by the whole
  width, with the margin. A `[cut]` label that can't fit after the margin is left out.

### Reading
- In both formats CR LF is read as LF everywhere, and so is CR in a file that has no LF. Errors count
  those lines. Any other CR ends no line: it's a space between words, and is kept inside a value.
  In JSON it does end a `//` comment.
- Comments aren't entries, and aren't shown.
- A file that's nested more than 10,000 levels deep is refused.
- A file is JSON if it starts with `[`, `{"` or `{}`, apart from spaces and comments, but not if it
  starts with a `[section]` whose name is just letters, `_` and `-`. JSON may have `#`, `//` and `/*`
  comments, trailing commas and repeated names.
- A lone surrogate in a JSON name or string is shown as its escape, in lower case, as in `"\ud800"`.

### Reading blocks
- The syntax is the common ground of nginx, BIND, dhcpd, Junos and HCL. `include` isn't followed.
- A statement ends with a semicolon or with its line. In a file that has semicolons, it runs on over
  lines that are indented further, or by another mix of tabs and spaces, and lead to a semicolon or a
  brace. `name = value` never takes in the next block's title.
- A backslash that's last on its line joins it to the next, except in quotes, a here document or a
  comment. It, its line break and any spaces around them read as one space, and the joined line has
  the first one's indentation. An entry starts at its first word.
- Text in quotes and here documents stays as it's written. A `'` is only a quote at the start of a
  word, outside any brackets.
- `//` or `/*` begins a comment at the start of a line or an entry. After a word on the same line it
  needs a space before it, and a space or a `*` next, since paths such as `/*.conf` begin so too.
- `name = [` opens a list, unless it's an address with a port, such as `[::1]:80`.
- An HCL expression is one value, even if it has lists or objects in it: a call, a conditional, a
  `for`, an index or a string with `${…}`. README.md's limits give the exceptions.
- A here document can be anywhere in what follows `name =`, but not in a plain statement such as
  `cat <<E`. One that never reaches its marker is a mistake, unless its `<<` could be a shift or part
  of a word, as in `(1 <<4` or `pw!<<x`.
