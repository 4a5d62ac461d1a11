# Reviews

## 2027-01-07, at 0d2107c

### What was tried
- 1,000 generated files in both formats, with each kind of line end. Every label was followed, at
  random sizes and with `-n` on just some screens. Counts were exact, each entry came once, and each
  line was the true one and the one that a search gave.
- 30,000 runs on scraps of block syntax and on JSON with odd comments, from 1 row and 1 column up.
  None crashed, hung or overflowed, and each width that was called enough was enough.
- A million entries, 10,000 levels, a 20 MB value and 200,000 rows. Each took under a second.
- Every character from U+00A0 to U+1FFFF, against the C library's widths. Only rows of the ambiguous
  U+3248 to U+324F were too wide, which README.md allows.
- Files cut short, a link, a full disk, the output piped back in, and several dialects by hand.

Nothing was found in the layout, the labels or the margin. All four bugs are in reading. In the
inputs below, `⏎` is an LF.

### Bugs, worst first

**1. A here document inside an HCL call loses text, and hides or invents entries.** NOTES.md says
that a call is one value, and none of README.md's guesses covers these. No warning is given.

    user_data = base64encode(<<EOT
    #!/bin/bash
    notify #ops
    EOT
    )

`--open @1` should show all of that value, and `--find bash` should match it. The program prints
`user_data base64encode(<<EOT\n\nnotify \nEOT\n)`, and the search says `0 matches`.

| Input | Right answer | What it did |
|-|-|-|
| 30 times `host {⏎user_data = base64encode(<<EOT⏎#!/bin/bash⏎run⏎EOT⏎)⏎}⏎`, but with `zsh` in the 18th | That host gets a row, as unusual. | It's folded: `... 29 more alike [58 hidden @0+1] # exact repeats`. |
| `user_data = base64encode(<<EOT⏎case $1 in⏎start) run ;;⏎esac⏎EOT⏎)⏎port = 80⏎` | 2 entries, as it gives without the call. | `5 entries`, with rows for `esac`, `EOT` and `)`. |
| `u = base64encode(<<EOT⏎rm -rf /*⏎EOT⏎)⏎port = 80⏎v = trimspace(<<EOT⏎*/5 * * * * job⏎EOT⏎)⏎` | 3 entries. | `1 entry`. Both `port` and `v` are gone. |

**2. A backslash that joins two lines stays in the entry, with its line break.** NOTES.md says "A
backslash joins two lines", so a wrapped statement should be the same as one that isn't wrapped.
One test in src/block_reader.tests expects the backslash to be kept, but these answers are wrong:

| Input | Right answer | What it did |
|-|-|-|
| `allow lan \⏎  vpn;⏎` with `--find 'lan vpn'` | 1 match. | `0 matches`, and exit code 4. |
| 12 blocks, `host h0` to `host h11`, that each have `allow lan vpn;`, with h3's wrapped as above | None is unusual. | h3 has the note `allow=lan \\n vpn (unusual)`. |
| The same, but h8 has `allow lan all;`, with `--rows 5` | h8 gets a row, as it does if h3 isn't wrapped. | h0, h1 and h2 get the rows, and h8 is folded. |
| `a 1;⏎\⏎b 2;⏎` with `-n` | `3 b 2`, by rule 10. | `2 \\nb 2`, so the line and the name are wrong. |

**3. Some HCL conditionals and `for`s are split into entries.** NOTES.md says that each is one value.

| Input | Right answer | What it did |
|-|-|-|
| `x = [⏎  var.on⏎  ? "a"⏎  : "b",⏎]⏎` | 2 entries: a list and its one item. | `4 entries`, and `x: [var.on, ? "a", : "b"]`. |
| `x = on ? {a = 1}: {a = 2}⏎` | 1 entry. | `2 entries`: a block that holds `a 2`. |
| `x = [⏎  for⏎  s in l : s⏎]⏎` | 1 entry. | `3 entries`, and `x: [for, s in l : s]`. |

**4. JSON is refused if a `#` comment follows a `//` comment that a CR ended.** This needs mixed line
ends, so it's rare. By NOTES.md, `printf '{"a":1, // c\r"b":2, # d\n"c":3}\n'` has 3 entries, as it
does without `# d`. The program exits with 1: `line 1, column 21: this isn't valid JSON`.

### Gaps for the owner to decide
Each follows from a rule or a limit in README.md or NOTES.md. Each was seen, and gives no warning.

- **A setting can vanish by a guess.** `map $uri $x {⏎/*.php 1;⏎/admin 2;⏎/a/*/b 3;⏎}` is shown as
  `map $uri $x {b 3}`. `password = a(b⏎ssl = off⏎x = c)` is one entry, and so is
  `dir = C:\logs\⏎port = 80`.
- **Text that's commented out can look live.** `a 1 //b; c` and `a 1# b; c` show `c`. A `;` comment,
  as in krb5.conf, does more harm: `[libdefaults]⏎  default_realm = A⏎  forwardable = true⏎  ;
  allow_weak_crypto = true` shows `allow_weak_crypto true`, and makes one entry of all the rest.
- **README.md's four guesses aren't the only ones that give wrong counts.** Besides the `;` comment,
  Caddy's `redir https://{host}{uri} permanent` is 5 entries, and so is `ports =⏎[⏎1,⏎2⏎]`.
  `{a: 1, b: [1, 2]}` is read as a block with one statement.
- **Text that's copied from the file may not be found.** `--find 'port = 80'` has no match in
  `port = 80`. The key of nginx's `map` entry `id=1 /one;` is shown as `id 1`, and `--find id=1`
  misses it.
- **An old label opens another part.** With one statement added at the top of examples/sites.conf,
  `--open @190` prints `expires 7d` in place of the odd server.
- **The odd one can stay folded.** That happens to `permit_root on;` after 101 other settings that
  are `on`, and to the one `cidr` of `["0.0.0.0/0"]` among 60 rules that each have their own subnet.
- **Equal values aren't all marked.** Of 200 flags with 8 `false`, all 8 get rows, but only the first
  two say `unusual`.
