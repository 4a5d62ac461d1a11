# glance

`glance` shows a huge settings file on one screen. It's for an administrator who has to understand
twenty thousand lines over a slow connection. It reads JSON, and brace-delimited blocks like those of
nginx, BIND, dhcpd and HCL. Where many entries look alike, it shows one example and the ones that are
unusual, and folds the rest away.

## Getting an overview

Build the program with `stet build -o tmp/glance`, and then give it a file and the size of your
screen. This sample has 40 servers, of which one listens on another port and one has an extra setting.

```
$ tmp/glance examples/sites.conf --rows 12 --columns 80
244 entries (to see a fold: --open @LABEL)
user www-data
http
  gzip on
  server (1 of 39 alike)
    listen 443
    server_name site0.example.com
    root /srv/site0
    location / {expires 7d}
  server [5 hidden @106] # listen=8443 (unusual); server_name=site17.example....
  server [6 hidden @190] # +autoindex=on; server_name=site31.example.com; roo...
  ... 37 more alike [222 hidden @2+4] # location.expires: 7d x19, 1d x18; ser...
```

Each fold has a label, such as `@190`. Run the program again with that label to see what it hides.

```
$ tmp/glance examples/sites.conf --rows 12 --columns 80 --open @190
6 entries in http > server
listen 443
server_name site31.example.com
root /srv/site31
autoindex on
location / {expires 1d}
```

If you name no file, the program reads standard input. If you leave out `--rows` or `--columns`, it
uses the terminal's size, less a row for the prompt, or 23 by 80 if the output isn't a terminal. It
guesses the file's format, unless you give `--format json` or `--format blocks`. It exits with 1 for a
mistake in the file, with 2 for a bad option, label or path, with 3 if output was lost, and with 4 if
a search finds nothing.

Lines may end with LF or CR LF, or with CR if the file has no LF. The file is read as UTF-8, and any
other byte as Latin-1. A file that looks like UTF-16 is refused with exit code 1, and the error asks
you to convert it to UTF-8.

## Reading the overview

An *entry* is any member, list item, statement or block, at any depth. *Siblings* are the entries that
are directly inside the same container. They have the same *shape* if they're built from the same
names and kinds of value, whatever the values are.

| You see | It means |
|-|-|
| `[6 hidden @190]`, or `+6 @190` on a narrow screen | This is a fold. It hides 6 entries, counting every depth, and `--open @190` shows them. |
| `... 37 more alike` | These siblings got no row. |
| `(1 of 39 alike)` | This is the example for 39 siblings of one shape. |
| `# …` | This is a note. It quotes from the entry or the fold, and doesn't change any count. |
| `+a=1`, `-a`, `~a="1"` | Unlike the usual shape, this one has `a`, lacks it, or has another kind of value there. `-a[] (string)` lacks just that kind of item. |
| `(unusual)` | Few of the siblings have this value. |
| `allow lacks lan (unusual)` | Nearly all the siblings of this shape have that value there, and this one doesn't. |
| `allow=all with location=/admin` | The value is the one in that block or record. |
| `location.auth lacks on with location=/admin` | This one has that block or record, but without the value that nearly all have in it. |
| `[cut @7]` | The value was too long, and `--open @7` shows all of it. |

A label works at any screen size, but only for the same file. After an edit it may name another
part, so take labels from a new overview.

## Line numbers

`--line-numbers` (`-n`) starts each entry's row with the line where that entry starts.

```
$ tmp/glance examples/sites.conf --line-numbers --rows 8 --columns 80
244 entries (to see a fold: --open @LABEL)
 2 user www-data
 3 http
 4   gzip on
 5   server (1 of 39 alike) [5 hidden @4] # listen=443; server_name=site0.exa...
22   server [5 hidden @106] # listen=8443 (unusual); server_name=site17.examp...
36   server [6 hidden @190] # +autoindex=on; server_name=site31.example.com; ...
     ... 37 more alike [222 hidden @2+4] # location.expires: 7d x19, 1d x18; ...
```

The margin comes out of `--columns`, and is as wide on every screen of one file. With `--open`, the
lines are still those of the whole file, and a label names the same part with or without them. A
search has its lines already, so the option changes nothing there.

## Finding a setting

`--find TEXT` (`-f`) shows the entries that have TEXT in their own name and value, at any depth. It
ignores the case of A to Z, has no patterns and skips comments. Write a name and a value as the
overview would, as in `listen 443` or `port: 80`, and join a TEXT that starts with a dash, as in
`--find=-Xmx`.

```
$ tmp/glance examples/sites.conf --find listen --rows 5 --columns 80
40 matches
5 in @4: listen 443 # x39; http > server
6 in @10: listen 443 # x39; http > server
22 in @106: listen 8443 # http > server
... more matches [37 hidden @0/3]
```

| You see | It means |
|-|-|
| `22 in @106:` | The entry starts on line 22, and `--open @106` shows the block that it's in. |
| `# x39; http > server` | 39 matches have just this name and value, and this one is in that block. |
| `[37 hidden @0/3]` | 37 matches got no row. The same `--find` with `--open @0/3` goes on to them. |

Rare shapes get rows first, and then rare texts. With a label from the overview, as in
`--find listen --open @2+4`, it searches just what that fold hides.

## Limits

All dialects of blocks are read by one syntax, which has to guess. The first three kinds below can
hide or invent entries, usually without warning.

**Comments**
- A line that starts with `/*.php` begins a comment, which hides all up to the next `*/`.
- Some comments aren't recognized, so their text is read as settings: `a 1 //b`, one that touches the
  word before it (`1# b`, `80// b`, `none/* b */`), and one that starts with `;`, as in krb5.conf.

**Where a statement ends**
- A statement that runs on over lines that aren't indented further is read as several. A `;` comment
  can make one statement of the indented lines before it.
- The bracket in `location = /a( {` or `password = a(b` takes in all up to the next `)`, and
  `dir = C:\logs\` takes in the next line.
- The braces of Caddy's `https://{host}{uri}` open blocks.

**HCL and its relatives**
- A conditional is split up if it's a list's item and a line starts with its `?` or `:`, or if its `:`
  touches an object, as in `{a = 1}: {a = 2}`. So is a `for` with a line break just after that word.
- In an object, a list after `key:` is one value. An object after `key:` or `(key) =` isn't split at
  its commas, and nor is a bare `{a: 1, b: 2}`.
- A `[` on the line after its `=` doesn't open a list.

**Files that are refused as bad JSON**
- A file is taken for JSON if it starts with a section whose name has a digit, a dot or a space, such
  as `[db1]`. Use `--format blocks`.
- JSON is refused if a `#` comment comes between a `//` comment that a lone CR ended and the next LF.

**Unusual siblings that can stay folded**
- A section with over 100 differently named plain values is taken for a lookup table. A lone setting
  there isn't a unique shape.
- An unusual item in a list, or among repeated statements, is missed where the siblings have no common one.
- Order doesn't count, so a host whose `allow` and `deny` are swapped is "alike".
- A value that's missing from a block is missed unless nearly all the siblings of its shape have it in
  that block. If only half of the hosts have an `/admin`, the one without `auth` there isn't marked.

**Notes**
- Of several plain values that are equally unusual, only the first few may say so.
- A fold's note leaves out a value that all of the fold has, even if no row shows it.
- Versions are ranged as decimals, as in `1.10 to 1.9`.
- A dot in a name looks like a path, so `"log.level"` in place of `level` in `log` gets a `~`.

**Searches**
- Text that's copied from the file may not match. `port = 80` and `id=1` are found as `port 80` and
  `id 1`, and a character that's shown as an escape, such as `\u3000`, by that escape. TEXT has to be
  UTF-8, even for a Latin-1 file.
- A container's brackets aren't part of its text, so `tags: []` is found as `tags`.

**Labels and size**
- After an edit to the file, an old label may open another part.
- A container's cut title has no label. More `--columns` shows all of it.
- A statement's own text can look like a fold.
- A run takes about 35 times the file's size in memory.

## What's proved, and what's only tested

What's proved holds for every input, and `stet prove` checks it. What's only tested is tried on
examples and on generated files, by `stet test --scripts`.

The proofs of the overview and of a search start from the entries that were read. That those are the
file's entries, with their true lines, is only tested, and "Limits" has cases where they aren't.
Which entries have the same shape is only tested too. So are speed, and that a run doesn't crash.

**These are proved of the overview,** for any label and any screen size, with or without line numbers:
- **It fits.** A run that succeeds never prints more rows than `--rows`, a row wider than `--columns`
  or a control code. Each character's width is only tested: it comes from Unicode's tables, with
  ambiguous ones taken as one column. Reading the terminal's size is only tested too.
- **No sibling is lost or repeated.** In each opened container, at any depth, every child gets a row,
  is in the fold, or was skipped by the label that you opened, and is just one of those.
- **Unique shapes come first.** While a sibling with a unique shape is folded, no shape gets a second
  row among those siblings. That counts the ones that the label skipped.
- **Counts are exact.** Each fold is drawn with its whole count and label. The count is the number of
  entries that it hides, and what a screen shows and hides adds up to the whole file, or to the count
  of the fold that you opened. An entry that's shown whole on one row counts with all that's in it.
  That a row's words really spell out its entry is only tested.
- **A fold's label opens what it hid.** Typed as it was printed, it names the same siblings of the
  same file at any screen size. It's never refused as unknown, nor as too narrow with 80 columns or
  more. With two rows or more it shows at least one of those siblings, but that's only tested.
- **A margin has its row's own line.** Where there's a margin, an entry's row starts with the whole
  line number that a search uses for that entry. A `... more` row, or a value's further row, has
  spaces there. That `--line-numbers` gives every screen a margin is only tested, and so is its width.

**These are proved of a search,** for the matches that were found. Finding them, their parents and
their `x3` counts is only tested. So is the heading's count.
- **It fits,** as the overview does, has no control codes, and is all that's printed.
- **No match is lost or repeated.** The matches have one order at any screen size. A screen has a row
  for each of the next ones, at least one if it has two rows or more, and then a fold if any are
  left. That fold has their exact count, and a label that goes on from there. The label can be
  refused only with "too few columns". That a wide screen never gets that error is only tested.
- **Unique shapes come first.** No shape gets a second row before a match with a unique shape has one.
- **A row starts with its match's whole line number and its parent's label.** The rest of the row is
  only tested, including the count and label of a match that's folded.

**These are proved of reading a file.**
- **Line ends are restored.** If a text with no CR is saved with LF, CR LF or CR, the step that turns
  line ends into LF gives that text back. That such files then have the same entries is only tested.
- **UTF-16 is refused.** A file is refused as UTF-16 just if it starts with FF FE or FE FF, or has a
  zero in its first two bytes, with any `--format`. The message and the exit code are only tested.

**These are only tested,** mostly on generated files.

| What | Where |
|-|-|
| Both formats are read back as they were written. | src/block_syntax.tests, src/model.tests |
| HCL's expressions, untidy indentation and JSON's comments don't change the entries. | src/expressions.tests, src/indentation.tests, src/reader.tests |
| A here document keeps all its text, anywhere in an expression, and that text changes no entry. | src/expressions.tests |
| Wrapping a statement with a backslash changes only line numbers. | src/wrapping.tests |
| A JSON name loses none of its text, even a lone surrogate. | src/json_reader.tests |
| Line ends don't change the entries or a mistake's position, and Latin-1 bytes are read as such. | src/reader.tests, src/block_syntax.tests |
| Each row's words, the shapes, and the numbers in "N more", "1 of N alike" and the heading are right. | src/walkthrough.tests, from 2 rows and 40 columns up |
| Following the labels comes to an end, and reaches every entry once. | src/walkthrough.tests, src/rules.tests |
| Each entry has the line where it starts. | src/block_syntax.tests, src/reader.tests |
| The margin has the true lines on every screen, and labels can be followed with it on just some. | src/walkthrough.tests |
| Every screen of a search, of a file or a part, is that of a plain model. | src/search_model.tests, from 2 rows and 30 columns up |
| `[cut @N]` labels lead to all of a long value. | src/cut_values.tests |
| A screen that's too narrow is told a width that's enough. | src/rules.tests, src/cut_values.tests, src/search_model.tests |
| A note's names, ranges and missing items are true, and it shows where long values differ. | src/true_notes.tests |
| One changed setting among many hosts gets a row and a note. | src/planted.tests |
| A note says `lacks` just where the sibling lacks a value that nearly all of its shape have, and such siblings get rows before ordinary ones. | src/lacking.tests, src/lacking_under.tests |
| "One in ten" counts siblings, however many rare values each has. | src/rare_values.tests |
| `+`, `-` and `~` compare an example with the usual shape, and never with a rarer one. | src/usual_shapes.tests |
| What's kept for the notes doesn't grow with the depth that's opened. | src/plan.tests |
| The rest of the notes, the choice of unusual values and the sharing of rows among containers are right on chosen examples. | each module's own tests |
| The command prints the right answers, errors and exit codes on chosen examples. | src/main.tests, test/run.sh |
| It works on files of up to 1.3 million lines, and on a real terminal. | test/large.py |

## Finding your way in the code

NOTES.md has the rules in detail. A run starts in src/main.stet, and goes through these modules.

1. `reader` turns bytes into entries, by way of `json_reader` or `block_reader`.
2. `shapes` decides which entries are alike. `survey` gathers facts about siblings, and `unusual`
   judges them.
3. `ranking` puts siblings in the order that they get rows, with `siblings` and `families`, and `plan`
   shares out the rows. A search orders its matches in `matches`.
4. `overview` or `search` draws the screen. Both show an entry through `entry_rows`, and the
   overview's notes come from `notes` and `summaries`.
