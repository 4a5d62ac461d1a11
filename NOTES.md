# Notes

## Open questions about the spec
- **Is "shown before" about space, or about position?** It's taken to mean who gets a row first,
  among the children of one parent. The rows themselves stay in the file's order, because order has
  meaning in settings: `deny all` printed above an `allow` would mislead.
- **What is an entry?** It's taken to be any member, list item, statement or block, at any depth.
  So a fold's count includes all that's nested in the siblings that it hides.
- **Which brace-delimited syntax?** The spec names none, so the reader takes the common ground of
  nginx, BIND, dhcpd, Junos and HCL.

## Rules that must always hold
1. The overview never has more rows, or wider rows, than I gave it.
2. Every fold tells me exactly how many entries it hides: what's shown and what's hidden add up to
   the whole file.
3. I never see a second example of a shape while a sibling with a unique shape is hidden.
4. A fold's label opens just what that fold hid, at any terminal size, and following the labels
   reaches every entry.
5. Nothing in the file can send control codes to my terminal.
