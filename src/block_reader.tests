import ./reader

fn outline(parent: Entry) -> Text {
  parts = parent.children.map(entry => {
    inside: Text = if entry.kind.is_container { "{entry.kind}({outline(entry)})" } else { "" }
    "{entry.name}<{entry.value}>{inside}"
  })

  parts.join(" ")
}

fn read(text: Str) -> Text { outline(reader.parse(text, :blocks)) }

fn mistake(text: Str) -> Text {
  _ = parse(text) catch scan.ParseError(e) { return "{e.line}:{e.column} {e.message}" }
  "none"
}

test "nginx" {
  expect read("user www;\nserver \{ listen [::]:80; location = /a \{ deny all; } }")
    == "user<www> server<>block(listen<[::]:80> location<= /a>block(deny<all>))"
  expect read(`return 200 "a; {b} \" #c" 'd;'; set $a ${b}c; rewrite \{ it's;`)
    == `return<200 "a; {b} \" #c" 'd;'> set<$a ${b}c> rewrite<\{ it's>`
}

test "BIND, with a brace on its own line" {
  expect read("zone \"a\" IN\n\{\n  allow-query \{ any; };\n};")
    == `zone<"a" IN>block(allow-query<>block(any<>))`
}

test "HCL" {
  expect read(`"a/b" = [1]`) == `"a/b"<>list(<1>)`
  expect read("r \"a\" \{\n  n=1\n  p = [\n    80, # web\n    \{ a = 1, b = [] },\n  ]\n}")
    == `r<"a">block(n<1> p<>list(<80> <>block(a<1> b<>list())))`
  expect read("p = f(\{\n  a = \")\"\n})\nq = a, b") == "p<f(\{\n  a = \")\"\n})> q<a, b>"
  expect read("t = <<-END\n  } \"\n  END\nu = 1") == "t<<<-END\n  } \"\n  END> u<1>"
}

test "an HCL expression is one value, whatever punctuation it has" {
  expression = each(
    `"${join(",", names)}"`,
    `"${replace(name, "}", "")}"`,
    `on ? { a = 1 } : {}`,
    `[for k, v in m : v]`,
    `{ for k, v in m : k => v }`,
    `[1, 2][0]`,
  )

  expect read("a = [{expression}]\nb = {expression}") == "a<>list(<{expression}>) b<{expression}>"
}

test "braces have to be closed in a word that starts as an object, but not in another" {
  expect mistake("a = on ? \{}[\{]") == "1:10 a bracket in this word is never closed"
  expect read("a = on ? b[\{]") == "a<on ? b[\{]>"
}

test "a comment inside a call doesn't end it" {
  expect read("p = f(\n  a, # 1) first\n  b\n)\nq = 2") == "p<f(\n  a, \n  b\n)> q<2>"
}

test "what only looks like part of an expression is read plainly" {
  expect read(`b { a = "x${y"` + "\n}\nc = \"d\"") == `b<>block(a<"x${y">) c<"d">`
  expect read("a = url(//b/#c)\nd = \{ for = 1, e : \{ f } }")
    == "a<url(//b/#c)> d<>block(for<1> e<:>block(f<>))"
}

test "an IPv6 address with a port is one value, and not a list" {
  expect read("a = [::]:80\nb = [[::1]:80, 2]") == "a<[::]:80> b<>list(<[::1]:80> <2>)"
}

test "a here document doesn't take in the line ending after its marker" {
  expect read("t = <<END\r\nx\r\nEND\r\nu = 1") == "t<<<END\nx\nEND> u<1>"
}

test "a shift, or a << in a plain word, doesn't begin a here document" {
  value = each("1<<4", "(1<<4\n)", "f(a[0] <<n\n)", "pw!<<x", "<<<x")
  expect read("a = {value}\nb = 1") == "a<{value}> b<1>"
  expect read("a = (1<<4\n)\nb = [\n4\n]") == "a<(1<<4\n)> b<>list(<4>)"
  expect read("cat <<E\nx\nE") == "cat<<<E> x<> E<>"
}

test "a here document's semicolon doesn't make the statement before it run on" {
  expect read("[s]\n  a = <<E\n  x;\n  E") == "[s]<> a<<<E\n  x;\n  E>"
  expect read("a = 1\n  b (c\nd = <<E\n;\nE") == "a<1> b<(c> d<<<E\n;\nE>"
  quoted = "\"$\{<<E\n\";\nE\n}\""
  expect read("[s]\n  a = {quoted}") == "[s]<> a<{quoted}>"
}

test "a statement ends with its line, unless indented lines lead to a semicolon" {
  expect read("a 1\r\nb 2\r\n  c 3\r\nd 4") == "a<1> b<2> c<3> d<4>"
  expect read("log main 'a'\n    'b' # note\n    'c';\nd 4\ne 5;")
    == "log<main 'a' 'b' 'c'> d<4> e<5>"
}

test "uneven indentation doesn't make settings part of the next block's title" {
  expect read("\tstate MASTER\n    priority 9\n    auth \{ x }")
    == "state<MASTER> priority<9> auth<>block(x<>)"
  expect read("a = <<END\nb;\nEND\n c = 2\n d \{ x }") == "a<<<END\nb;\nEND> c<2> d<>block(x<>)"
}

test "a statement that's indented by spaces runs on over lines that have tabs" {
  expect read("    types a\n\t\tb\n\t\tc;") == "types<a b c>"
}

test "quotes in here documents don't hide a file's only semicolon" {
  here = "<<END\n\"\nEND"
  expect read("a = {here}\nb\n  c;\nd = {here}") == "a<{here}> b<c> d<{here}>"
}

test "a backslash joins lines that end with CR LF" {
  expect read("a 1 \\\r\n  2\r\nb") == "a<1 2> b<>"
}

test "a backslash joins nothing if it's escaped, in a comment or not last on its line" {
  expect read("a b\\\\\nc \\ \nd \\") == `a<b\\> c<\ > d<\>`
  expect read("# C:\\\n  a 1\n  b 2;") == "a<1> b<2>"
  expect read("a 1 # C:\\\n  2;") == "a<1 2>"
}

test "a joining backslash counts as the space after a comment's opening" {
  expect read("a /*\\\nb */ 1") == "a<1>"
}

test "in a file that has an LF, a CR by itself doesn't end a line" {
  expect read("a 1\rb 2\n# c\rd\n") == "a<1 b 2>"
  expect read("a \"x\ry\r\r\nz\"") == "a<\"x\ry\r\nz\">"
  expect read("a \\\r\r\nb") == "a<\\\r> b<>"
}

test "comments are dropped, but paths aren't taken for them" {
  expect read("#a\n//b\n/*c\n}*/ d 1; // e\nf /* g */ 2 # h") == "d<1> f<2>"
  expect read("include /*.conf; pass http://a/#b //c;") == "include</*.conf> pass<http://a/#b //c>"
}

test "a line or an item that starts like a comment is one, even in a statement that runs on" {
  expect read("include\n  /*old*/ a\n  //b\n  c;") == "include<a c>"
  expect mistake("include\n  /*.conf;") == "2:3 this comment is never closed"
  expect mistake("a = [/*.conf]") == "1:6 this comment is never closed"
}

expect read("") == "" and read("\{ a }") == "<>block(a<>)"

test "a mistake is reported where it starts" {
  expect mistake("a \{\n b \{ }") == "1:3 this is never closed by a }"
  expect mistake("a = [1,") == "1:5 this is never closed by a ]"
  expect mistake("a;\n}") == "2:1 this } closes nothing"
  expect mistake("a \"b;") == "1:3 this quote is never closed"
  expect mistake("/* a") == "1:1 this comment is never closed"
  expect mistake("a = f(b") == "1:5 a bracket in this word is never closed"
  expect mistake("a = 1\n  (b;") == "2:3 a bracket in this word is never closed"
  expect mistake("a = <<END\nb") == "1:5 this text never reaches its END"
  expect mistake("a = f(<<END\nb\n)") == "1:7 this text never reaches its END"
  expect mistake("\{".repeat(max_nesting)) == "1:10001 this is nested more than 10000 levels deep"
}

table Piece    | text: Str {
  word         | "a"
  wide         | "日"
  space        | " "
  newline      | "\n"
  semicolon    | ";"
  comma        | ","
  equals       | "="
  open         | "\{"
  close        | "}"
  open_list    | "["
  close_list   | "]"
  open_call    | "("
  quote        | "\""
  backslash    | "\\"
  dollar       | "$"
  comment      | "#"
  long_comment | "/*"
  here         | "<<a"
}

test "any mix of punctuation is read or refused, and never hangs" (pieces: List<Piece>) {
  _ = mistake(pieces.map(piece => piece.text).join(""))
}
