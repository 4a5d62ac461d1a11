# Reviews

Every finding below is settled: it's either fixed, or among README.md's limits.

## 2027-01-07, at 0d2107c

### What was tried
- 1,000 generated files in both formats, with each kind of line end. Every label was followed, at
  random sizes and with `-n` on just some screens. Counts were exact, each entry came once, and each
  line was the true one and the one that a search gave.
- 30,000 runs on scraps of block syntax and on JSON with odd comments, from 1 row and 1 column up.
  None crashed, hung or overflowed, and each width that was called enough was enough.
- A million entries, 10,000 levels, a 20 MB value and 200,000 rows. Each took under a second.
- Every character from U+00A0 to U+1FFFF, against the C library's widths. Only rows of the ambiguous
  U+3248 to U+324F were too wide, which README.md allows.
- Files cut short, a link, a full disk, the output piped back in, and several dialects by hand.

Nothing was found in the layout, the labels or the margin. All four bugs are in reading. In the
inputs below, `⏎` is an LF.

### Bugs, worst first

**1. A here document inside an HCL call loses text, and hides or invents entries.** NOTES.md says
that a call is one value, and none of README.md's guesses covers these. No warning is given.

    user_data = base64encode(<<EOT
    #!/bin/bash
    notify #ops
    EOT
    )

`--open @1` should show all of that value, and `--find bash` should match it. The program prints
`user_data base64encode(<<EOT\n\nnotify \nEOT\n)`, and the search says `0 matches`.

| Input | Right answer | What it did |
|-|-|-|
| 30 times `host {⏎user_data = base64encode(<<EOT⏎#!/bin/bash⏎run⏎EOT⏎)⏎}⏎`, but with `zsh` in the 18th | That host gets a row, as unusual. | It's folded: `... 29 more alike [58 hidden @0+1] # exact repeats`. |
| `user_data = base64encode(<<EOT⏎case $1 in⏎start) run ;;⏎esac⏎EOT⏎)⏎port = 80⏎` | 2 entries, as it gives without the call. | `5 entries`, with rows for `esac`, `EOT` and `)`. |
| `u = base64encode(<<EOT⏎rm -rf /*⏎EOT⏎)⏎port = 80⏎v = trimspace(<<EOT⏎*/5 * * * * job⏎EOT⏎)⏎` | 3 entries. | `1 entry`. Both `port` and `v` are gone. |

**2. A backslash that joins two lines stays in the entry, with its line break.** NOTES.md says "A
backslash joins two lines", so a wrapped statement should be the same as one that isn't wrapped.
One test in src/block_reader.tests expects the backslash to be kept, but these answers are wrong:

| Input | Right answer | What it did |
|-|-|-|
| `allow lan \⏎  vpn;⏎` with `--find 'lan vpn'` | 1 match. | `0 matches`, and exit code 4. |
| 12 blocks, `host h0` to `host h11`, that each have `allow lan vpn;`, with h3's wrapped as above | None is unusual. | h3 has the note `allow=lan \\n vpn (unusual)`. |
| The same, but h8 has `allow lan all;`, with `--rows 5` | h8 gets a row, as it does if h3 isn't wrapped. | h0, h1 and h2 get the rows, and h8 is folded. |
| `a 1;⏎\⏎b 2;⏎` with `-n` | `3 b 2`, by rule 10. | `2 \\nb 2`, so the line and the name are wrong. |

**3. Some HCL conditionals and `for`s are split into entries.** NOTES.md says that each is one value.

| Input | Right answer | What it did |
|-|-|-|
| `x = [⏎  var.on⏎  ? "a"⏎  : "b",⏎]⏎` | 2 entries: a list and its one item. | `4 entries`, and `x: [var.on, ? "a", : "b"]`. |
| `x = on ? {a = 1}: {a = 2}⏎` | 1 entry. | `2 entries`: a block that holds `a 2`. |
| `x = [⏎  for⏎  s in l : s⏎]⏎` | 1 entry. | `3 entries`, and `x: [for, s in l : s]`. |

**4. JSON is refused if a `#` comment follows a `//` comment that a CR ended.** This needs mixed line
ends, so it's rare. By NOTES.md, `printf '{"a":1, // c\r"b":2, # d\n"c":3}\n'` has 3 entries, as it
does without `# d`. The program exits with 1: `line 1, column 21: this isn't valid JSON`.

### Gaps for the owner to decide
Each follows from a rule or a limit in README.md or NOTES.md. Each was seen, and gives no warning.

- **A setting can vanish by a guess.** `map $uri $x {⏎/*.php 1;⏎/admin 2;⏎/a/*/b 3;⏎}` is shown as
  `map $uri $x {b 3}`. `password = a(b⏎ssl = off⏎x = c)` is one entry, and so is
  `dir = C:\logs\⏎port = 80`.
- **Text that's commented out can look live.** `a 1 //b; c` and `a 1# b; c` show `c`. A `;` comment,
  as in krb5.conf, does more harm: `[libdefaults]⏎  default_realm = A⏎  forwardable = true⏎  ;
  allow_weak_crypto = true` shows `allow_weak_crypto true`, and makes one entry of all the rest.
- **README.md's four guesses aren't the only ones that give wrong counts.** Besides the `;` comment,
  Caddy's `redir https://{host}{uri} permanent` is 5 entries, and so is `ports =⏎[⏎1,⏎2⏎]`.
  `{a: 1, b: [1, 2]}` is read as a block with one statement.
- **Text that's copied from the file may not be found.** `--find 'port = 80'` has no match in
  `port = 80`. The key of nginx's `map` entry `id=1 /one;` is shown as `id 1`, and `--find id=1`
  misses it.
- **An old label opens another part.** With one statement added at the top of examples/sites.conf,
  `--open @190` prints `expires 7d` in place of the odd server.
- **The odd one can stay folded.** That happens to `permit_root on;` after 101 other settings that
  are `on`, and to the one `cidr` of `["0.0.0.0/0"]` among 60 rules that each have their own subnet.
- **Equal values aren't all marked.** Of 200 flags with 8 `false`, all 8 get rows, but only the first
  two say `unusual`.

## 2027-01-07, second review, at 2b4d01d

### What was tried
The code is as the review above found it. This one looked mostly at what's called unusual, the notes,
the shapes and the options.

- 3,000 generated lists of records, against a separate model of NOTES.md's rule for unusual values,
  with sizes on each side of its edges. That shows bug 1. The counts and ranges in the folds' notes
  that were checked were true.
- 1,500 generated JSON files, against a separate model of shapes and of matching. The order of
  examples, "1 of N alike", "N more in K shapes" and the number of a search's matches were all right.
- Options at and past their limits, odd file names, a FIFO, `/dev/stdin`, closed streams, and
  terminals of 0 to 10 rows. JSON's escapes, lone surrogates and huge numbers. Nothing crashed.
- Shapes that could be slow: a mesh of 1,000 peers, 100,000 unique shapes, records of 100,000 members,
  and one huge sibling on a screen of 30,000 rows. Each took under 4 seconds.
- Pieces of BIND, dhcpd, Junos, Dovecot, Logstash, logrotate, nginx and HCL files, by hand.

### Bugs, worst first

**1. A sibling with several rare values stops any value at that path from being unusual.** NOTES.md
says that a value is unusual if at most one sibling in ten has a value so rare. README.md's limit on
odd items doesn't apply, since all these siblings have a common one. No warning is given.

    for i in $(seq 0 99); do
      echo "host h$i { allow lan;"
      case $i in
        5) seq -f 'allow 10.0.0.%g;' 10 ;;
        60) echo 'allow all;' ;;
        *[13579]) echo 'allow vpn;' ;;
      esac
      echo '}'
    done | tmp/main --rows 23 --columns 80

Just 2 hosts in 100 have rare values, so h60 should get a row with `allow=all (unusual)`. It does if
h5 has 9 addresses. With 10, h60 is folded while ordinary hosts fill the screen, and it has no note
even with `--rows 200`. The only sign is the word `all` in the note on the fold.

One host can hide itself in the same way. Take `host h0` to `host h11`, each with `allow lan;`, and
the odd-numbered ones also with `allow vpn; allow dmz;`. If h8 adds `allow all; allow vpn;`, it gets
a row with `--rows 5`. If it adds `allow all; allow guest;`, it's still the only exception, but it's
folded behind `allow: 5 different`.

**2. A list or an object in an HCL object is misread if its key ends with a colon.** HCL takes `:`
and `=` alike there, as in JSON that was pasted in. None of README.md's guesses covers it, and no
warning is given.

| Input | Right answer | What it did |
|-|-|-|
| `policy = {⏎"rules": [⏎`, then 500 lines such as `{ id = 7, on = true },` with `false` for id 300, then `]⏎}⏎` | 1,502 entries and a row for the odd rule, as with `"rules" = [`. | `2 entries`. The list is one cut value, and the odd rule isn't shown. |
| `x = { c: { d = 1, e = 2 } }` | 4 entries, as with `c = {`. | `3 entries`. `d` has the value `1, e = 2`, and `--find 'e 2'` has no match. |
| `x = { (var.k) = { d = 1, e = 2 } }`, with a computed key | 4 entries. | `3 entries`, with the same wrong `d`. |

**3. A note can compare a block with a rare shape, and not with the usual one.** README.md says that
`-a` means "unlike the usual shape, this one lacks `a`". Each file here has
`defaults { port 22; user ops; }`, and then `host h0` to `host h29` with the same two statements. Run
it with `--rows 6`. Without the `defaults` block, each gives the right answer.

| Change | Right answer | What it did |
|-|-|-|
| h10 adds `root yes;`, and h20 adds `debug on;` | `+root=yes` on h10, and `+debug=on` on h20. | h10 has no note. h20 has `+debug=on; -root`, which says that hosts usually have `root`. Just one does. |
| h10 has no `user` | `-user` on h10. | h10 has no note. |

**4. A `/* ` or `// ` comment that touches the word before it is read as settings.** NOTES.md says
that after a word it "needs a space or a `*` next", and these have one. README.md's guesses name only
`a 1 //b` and `a 1# b`.

| Input | Right answer | What it did |
|-|-|-|
| `acl a { none/* ; any */; };` | 2 entries, and no match for `--find any`. | `3 entries`, and the match `any */`. |
| `x = [⏎  80// http, https⏎]⏎` | 2 entries, `x: [80]`. | `3 entries`, and `x: [80// http, https]`. |
| `a = "x"// see {⏎b = 1⏎` | 2 entries. | Exit code 1: `this is never closed by a }`. |

**5. A file that starts with a `[section]` is taken for JSON if the name has a digit, a dot or a
space.** NOTES.md says that such a file isn't JSON. `[db1]⏎port = 80⏎` should have 2 entries, as it
does with `[db]`. The program exits with 1: `line 1, column 2: this isn't valid JSON`. It refuses
`[db.main]` and `[ req ]` too.

### Gaps for the owner to decide
Each was seen, and gives no warning. None breaks a written rule.

- **A missing setting can go unseen.** Each of 30 hosts has `location / {root a;}`, and then
  `location /api` and `location /admin` with `{root a; auth on;}`. If h27's `/admin` has no `auth`,
  it's folded as "alike". Without the `location /` it gets a row, but its note doesn't mention `auth`.
- **So can a changed order.** The one host in 30 with `allow all; deny bad;`, where the others have
  `deny bad; allow all;`, is folded with no note. In nginx and BIND that order decides who gets in.
- **A fold's note leaves out a value that all of the fold has, even if no row shows it.** If 21 hosts
  with `ssl on` come before 79 with `ssl off`, a screen of 23 rows never says `off`.
- **Versions are ranged as decimals.** `version 1.3` to `version 1.13` gives `version: 1.10 to 1.9`.
- **A dot in a name looks like a path.** A record that has `"log.level"` in place of the others'
  `level` in `log` gets `~log.level="x"`, though both are strings.
- **More text that isn't found.** `--find 'tags: []'` misses the row `tags: []`. A name that's pasted
  with its ideographic space (U+3000) is missed, and so is a Latin-1 `café` in a Latin-1 file.
- **Memory is about 35 times the file's size.** 91 MB of compact JSON took 3.3 GB and 6 seconds. A
  file of 20,000 lines took about 15 MB.
