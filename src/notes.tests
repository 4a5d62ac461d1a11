import ./entries { Place }
import ./ranking { rank }
import ./reader
import ./shapes { Shapes }

// Returns the note on the child of the root that's at this index.
fn note(text: Str, index: Int, is_folded: Bool = true) -> Text {
  root = reader.parse(text, none)
  ranking = rank(Place.root(root), Shapes(root))
  found =
    ranking.siblings.find_where(sibling => sibling.place.index == index) else panic("no child")
  on_sibling(ranking, found, is_folded).join("; ")
}

const hosts = """
  host \{ id 0; port 80; tls \{ on yes } }
  host \{ id 1; port 80; tls \{ on yes } }
  host \{ id 2; port 80; tls \{ on no } }
  host \{ id 3; port 80; debug \{ level 9 } }
  log \{ to a; to b; level 1 }
  """

test "an example is described by its children" {
  expect note(hosts, 0) == "id=0; port=80; tls"
  expect note(hosts, 4) == "to x2; level=1"
}

test "a second example lists the values that differ, the odd ones first" {
  expect note(hosts, 1) == "id=1"
  expect note(hosts, 2) == "tls.on=no (unusual); id=2"
}

test "a rare shape says how it differs from the usual one" {
  expect note(hosts, 3) == "+debug; -tls; id=3"
  expect note(`[{"a": 1, "b": 1}, {"a": 1, "b": 1}, {"a": 1, "b": "1"}]`, 2) == `~b="1"`
}

test "an entry that can be seen is only marked where it's unusual" {
  expect note(hosts, each(0, 1), is_folded: false) == ""
  expect note(hosts, 2, is_folded: false) == "tls.on=no (unusual)"
  expect note("[1, 1, 1, 2]", 3) == "unusual"
}

test "shapes with little in common aren't compared" {
  expect note(`[{"a": 1}, {"a": 2}, {"x": 3, "y": 4}]`, 2) == "x=3; y=4"
}

test "an odd length is noted" {
  expect note(`[{"a": [1]}, {"a": [1]}, {"a": [1, 1]}]`, 2) == "a holds 2 (unusual)"
}

test "a long path loses its start, so that the value can still be seen" {
  name = "x".repeat(40) + "_end"
  expect note("h \{ {name} 1 }; h \{ {name} 2 }", 1) == "...{"x".repeat(25)}_end=2"
}

test "a long value is quoted from where it differs" {
  url = "https://internal.example.com/services/api"
  text = "h \{ to {url}/prod }; ".repeat(2) + "h \{ to {url}/test }"
  expect note(text, 2) == "to=...ces/api/test (unusual)"
}

test "a list that only lacks one kind of item isn't said to have no items" {
  expect note(`[{"a": [1, "x"]}, {"a": [1, "x"]}, {"a": [1]}]`, 2) == "-a[] (string)"
}

test "a value is unusual even if it's the norm for another record of the list" {
  hosts_with = [false, false, true].map(debug => {
    `{"env": [{"name": "TLS", "on": true}, {"name": "DEBUG", "on": ` + "{debug}}]}"
  })

  expect note("[{hosts_with.join(",")}]", 2) == `env[].on=true with name="DEBUG" (unusual)`
}

test "a value is unusual even if it's the norm for another block of that name" {
  usual = "s \{ at /admin \{ allow lan }; at / \{ allow all } }\n"
  expect note(usual.repeat(2) + usual.replace("lan", "all"), 2)
    == "at.allow=all with at=/admin (unusual)"
}

test "a statement is unusual even if another of that name differs in every sibling" {
  text = List.filled_by(4, n => "h \{ option name h{n}; option router r{n / 3} }\n").join("")
  expect note(text, 3) == "option=router r1 (unusual); option=name h3"
}
