import ./reader

// Each match is given as its parent's number and its own text.
fn found_in(file: Str, wanted: Str, label: Str = "@0") -> List<Text>? {
  root = reader.parse(file, none)
  part = Label.parse(label) else panic("the test's label is valid")
  (try find(root, part, wanted)).map(each => "{each.parent} {each.text}")
}

test "a name and a value are searched together, at any depth" {
  expect found_in("port 80 \{ a \{ port 8080; } port 1; }", "rt 80") == ["0 port 80", "2 port 8080"]
  expect found_in(`{"port": 80, "a b": "c"}`, ": ") == ["0 port: 80", `0 "a b": "c"`]
}

test "children, list positions and comments aren't searched, and there are no patterns" {
  expect found_in(`{"a": [7, [], {}]} // note`, each("[", "0", "\{", ":", " ", "note", ".", "*"))
    == []
}

test "only the case of A to Z is ignored" { expect found_in("Café; CAFÉ;", "cAFé") == ["0 Café"] }

test "a control code is found by its escape" {
  expect found_in("a \"x\ny\u{1b}\";", `x\ny\u001B`) == [`0 a "x\ny\u001b"`]
}

test "a label searches just what its fold hides" {
  file = "x \{ x 1; x 2; y x; x 3 \{ x 4; } x 5; } x 6;"
  expect found_in(file, "x", "@5") == ["5 x 4"]
  expect found_in(file, "x", "@1+3") == ["1 x 2", "1 x 5"]
  expect found_in(file, "x", each("@6", "@6+2")) == ["5 x 4"]
  expect found_in(file, "x", each("@9", "@1+5", "@6+3")) is none
}

test "an empty container is an entry, but the file isn't" {
  expect found_in("a \{}", "a", "@1") == ["0 a"]
  expect found_in("", "a") == []
  expect find(reader.parse(`"a"`, :json), Label { number: 0 }, "a")?.size == 0
}

fn numbers_in_order(file: Str, wanted: Str) -> List<Int> {
  root = reader.parse(file, none)
  found = find(root, Label { number: 0 }, wanted) else panic("every file has @0")
  in_order(found).map(each => each.place.number)
}

test "shapes come first, then new texts, each rarest first, and then repeats" {
  expect numbers_in_order("a x1; a x2; a x1; a x2; a x3; a x4; b x1; b x1; c x1; d x1;", "x")
    == [9, 10, 7, 1, 5, 6, 2, 3, 4, 8]
}

test "a shape is the same in any parent" {
  expect numbers_in_order("p \{ a x1; } q \{ a x2; b x; }", "x") == [5, 2, 4]
}

test "a text isn't new if a later match with it is a shape's example" {
  expect numbers_in_order("x 1 \{ a; } x 2 \{ a; } x 2 \{ b; } x 3 \{ a; } x 3 \{ a; }", "x")
    == [5, 1, 7, 3, 9]
}
