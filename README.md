# glance

Fits a huge JSON or brace-delimited settings file (nginx, BIND, dhcpd, HCL and the like) on one
screen. It groups siblings that have the same shape, shows one example and the ones that stand out,
and folds the rest.

```
$ stet build -o tmp/glance
$ tmp/glance examples/sites.conf --rows 12 --columns 80
244 entries (to see a fold: --open @LABEL)
user www-data
http
  gzip on
  server (1 of 39 alike)
    listen 443
    server_name site0.example.com
    root /srv/site0
    location / {expires 7d}
  server [5 hidden @106] # listen=8443 (unusual); server_name=site17.example....
  server [6 hidden @190] # +autoindex=on; server_name=site31.example.com; roo...
  ... 37 more alike [222 hidden @2+4] # location.expires: 7d x19, 1d x18; ser...
$ tmp/glance examples/sites.conf --open @190
6 entries in http > server
listen 443
server_name site31.example.com
root /srv/site31
autoindex on
location / {expires 1d}
```

With no file it reads standard input. With no `--rows` or `--columns` it uses the terminal's size,
less a row for the prompt, or 23 by 80 if the output isn't a terminal. `--format json` or
`--format blocks` overrides its guess. It exits with 1 for a mistake in the file, with 2 for a bad
option, label or path, and with 3 if output was lost.

## Reading the overview

| You see | It means |
|-|-|
| `[6 hidden @190]`, or `+6 @190` on a narrow screen | A fold. It hides 6 entries, counting every depth, and `--open @190` shows them. |
| `... 37 more alike` | The siblings that got no row. |
| `(1 of 39 alike)` | This is the example for 39 siblings of one shape. |
| `# …` | A note. It quotes from the entry or the fold, and doesn't change any count. |
| `+a=1`, `-a`, `~a="1"` | Unlike the usual shape, this one has `a`, lacks it, or has another kind of value there. |
| `(unusual)` | Few of the siblings have this value. |
| `[cut @7]` | The value was too long, and `--open @7` shows all of it. |

A label works at any screen size, but only for the same file. After an edit it may name another
part, so take labels from a new overview.

## What's proved, and what isn't

**Proved**
- In the order in which siblings get rows, no shape comes twice before a sibling with a unique shape.
  Sorting them into that order loses and repeats none. Which siblings have the same shape, and that
  rows are given out in that order, are only tested.
- A fold's count is exactly the number of entries inside a closed container, or in the siblings after
  a given point in that order. That the right fold is printed, with that count, is only tested.

**Checked on every run,** before anything is printed: the overview has no more rows than it was
given, no row is too wide, and none has a control code. Widths come from Unicode's tables, with
characters of ambiguous width taken as one column.

**Only tested:** reading both formats, the notes, the choice of unusual values, and that following the
labels reaches every entry exactly once. src/rules.tests checks the printed overview of generated
files, and test/large.py runs files of up to 1.3 million lines.
