import ./ranking_helpers { ranked }
import ./reader

// Returns the note on the child of the root that's at this index.
fn note(text: Str, index: Int, is_folded: Bool = true) -> Text {
  root = reader.parse(text, none)
  ranking = ranked(root)
  found =
    ranking.siblings.find_where(sibling => sibling.place.index == index) else panic("no child")
  on_sibling(ranking, found, is_folded).join("; ")
}

const hosts = """
  host \{ id 0; port 80; tls \{ on yes } }
  host \{ id 1; port 80; tls \{ on yes } }
  host \{ id 2; port 80; tls \{ on no } }
  host \{ id 3; port 80; debug \{ level 9 } }
  log \{ to a; to b; level 1 }
  """

test "an example is described by its children" {
  expect note(hosts, 0) == "id=0; port=80; tls"
  expect note(hosts, 4) == "to x2; level=1"
}

test "a second example lists the values that differ, the unusual ones first" {
  expect note(hosts, 1) == "id=1"
  expect note(hosts, 2) == "tls.on=no (unusual); id=2"
}

test "a rare shape says how it differs from the usual one" {
  expect note(hosts, 3) == "+debug; -tls; id=3"
  expect note(`[{"a": 1, "b": 1}, {"a": 1, "b": 1}, {"a": 1, "b": "1"}]`, 2) == `~b="1"`
}

test "a rare shape is compared with the hosts' usual one, even if its example is the defaults" {
  text = "defaults \{ port 22; root yes }\n" + "host \{ port 22 }\n".repeat(5)
  expect note(text + "host \{ port 22; root yes }", 0) == "+root=yes"
}

test "an entry that can be seen is only marked where it's unusual" {
  expect note(hosts, each(0, 1), is_folded: false) == ""
  expect note(hosts, 2, is_folded: false) == "tls.on=no (unusual)"
  expect note("[1, 1, 1, 2]", 3) == "unusual"
}

test "shapes with little in common aren't compared" {
  expect note(`[{"a": 1}, {"a": 2}, {"x": 3, "y": 4}]`, 2) == "x=3; y=4"
}

test "an unusual length is noted" {
  expect note(`[{"a": [1]}, {"a": [1]}, {"a": [1, 1]}]`, 2) == "a holds 2 (unusual)"
}

test "a long path loses its start, so that the value can still be seen" {
  name = "x".repeat(40) + "_end"
  expect note("h \{ {name} 1 }; h \{ {name} 2 }", 1) == "...{"x".repeat(25)}_end=2"
}

test "a long value is quoted from where it differs" {
  url = "https://internal.example.com/services/api"
  text = "h \{ to {url}/prod }; ".repeat(2) + "h \{ to {url}/test }"
  expect note(text, 2) == "to=...ces/api/test (unusual)"
}

test "a list that only lacks one kind of item isn't said to have no items" {
  expect note(`[{"a": [1, "x"]}, {"a": [1, "x"]}, {"a": [1]}]`, 2) == "-a[] (string)"
}

test "a value is unusual even if it's the norm for another record of the list" {
  hosts_with = [false, false, true].map(debug => {
    `{"env": [{"name": "TLS", "on": true}, {"name": "DEBUG", "on": ` + "{debug}}]}"
  })

  expect note("[{hosts_with.join(",")}]", 2) == `env[].on=true with name="DEBUG" (unusual)`
}

test "a value is unusual even if it's the norm for another block of that name" {
  usual = "s \{ at /admin \{ allow lan }; at / \{ allow all } }\n"
  expect note(usual.repeat(2) + usual.replace("lan", "all"), 2)
    == "at.allow=all with at=/admin (unusual)"
}

test "a statement is unusual even if another of that name differs in every sibling" {
  text = List.filled_by(4, n => "h \{ option name h{n}; option router r{n / 3} }\n").join("")
  expect note(text, 3) == "option=router r1 (unusual); option=name h3"
}

// Returns the note on the last of four hosts. Each has a `to` of its own, and then these settings.
fn note_on_last(usual: Str, last: Str) -> Text {
  text = List.filled_by(4, n => "h \{ to h{n}; {if n < 3 { usual } else { last }} }\n").join("")
  note(text, 3, is_folded: false)
}

test "each common value that's missing is noted once" {
  expect note_on_last("to a; to b; to a", "to x; to y; to z")
    == "to lacks a (unusual); to lacks b (unusual)"
  expect note_on_last("to", "to x") == "to lacks (none) (unusual)"
  expect note("[[1, 0], [2, 0], [3, 4]]", 2) == "[] lacks 0 (unusual); []=3; []=4"
}

test "a missing value is left out just for an unusual value there, or its container's unusual length" {
  expect note_on_last("to a", "") == "holds 1 (unusual)"
  expect note_on_last("to net a", "to net b") == "to=net b (unusual)"
  expect note_on_last("to a; on 1", "to x; on 2") == "on=2 (unusual); to lacks a (unusual)"
  expect note_on_last("to a; b = [1]", "to x; b = [1, 1]")
    == "b holds 2 (unusual); to lacks a (unusual)"
}

test "a value isn't missing if it has moved from a statement to a block's title" {
  expect note_on_last("to a; to b \{}", "to b; to a \{}") == "to=a (unusual)"
  text = List.filled_by(3, n => "h \{ to h{n}; to a; to t{n} \{} }\n").join("")
  expect note(text + "h \{ to h3; to t3; to a \{} }", 3, is_folded: false) == ""
}

test "a sibling whose blocks all have titles lacks the one without" {
  text = List.filled_by(3, n => "h \{ at t{n} \{}; at \{} }\n").join("")
  expect note(text + "h \{ at t3 \{}; at t4 \{} }", 3, is_folded: false)
    == "at lacks (none) (unusual)"
}

test "a long missing value is quoted from where it differs from the sibling's own" {
  url = "https://internal.example.com/services/api"
  expect note_on_last("to {url}/prod", "to {url}/test") == "to lacks ...ces/api/prod (unusual)"
}

// Returns the note on the last of four hosts, whose `at a` blocks have these settings. Their other
// blocks have every name, value and length that it might.
fn note_under(usual: Str, last: Str) -> Text {
  others = "at b \{ {usual} }; at c \{ {last} }"
  note_on_last("at a \{ {usual} }; {others}", "at a \{ {last} }; {others}")
}

test "a block lacks a value even if it's empty, or has lost the block that held it" {
  expect note_under("ssl", "") == "at.ssl lacks (none) with at=a (unusual)"
  expect note_under("x; acl \{ to lan }", "x") == "at.acl.to lacks lan with at=a (unusual)"
  expect note_under("x; if bad \{ deny }", "x") == "at.if lacks bad with at=a (unusual)"
}

test "a block doesn't lack a value that has moved to an inner block's title" {
  expect note_under("peer p", "peer p \{ x }") == ""
  expect note_under("ssl", "ssl \{ x }") == ""
}

test "what a block lacks is left out for an unusual value or length, or if all its path lacks it" {
  expect note_under("auth on", "auth off") == "at.auth=off with at=a (unusual)"
  others = "at b \{ x; auth on }; at c \{ x; x }"
  expect note_on_last("at a \{ x; auth on }; {others}", "at a \{ x }; {others}")
    == "at holds 1 (unusual)"
  expect note_on_last("at a \{ by x; by y }", "at a \{ by x; by x }") == "at.by lacks y (unusual)"
}

test "a block at another path doesn't stand in for one that's missing" {
  expect note_on_last("at a \{ x }; in \{ at a \{ y } }", "at a \{ x }; in \{ at b \{ y } }")
    == "in.at=b (unusual)"
}

test "a long value that a block lacks is quoted from where it differs from the others" {
  url = "https://internal.example.com/services/api"
  expect note_under("by {url}/prod; by {url}/test", "by {url}/test")
    == "at.by lacks ...ces/api/prod with at=a (unusual)"
}
