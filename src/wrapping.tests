// Wraps a file with backslashes at any of the spaces between its words, and expects just the line
// numbers to change.
import ./reader

// A ~ is a space that may be wrapped, and a ^ marks where an entry starts.
table Part    | text: Str {
  statement   | "^allow~lan~vpn~;"
  bare        | "^allow~lan~"
  quoted      | "^say~\"a \\\n b\"~'c \\\n d'~e\\\\~f;"
  paths       | "^include~/*.conf~//a~/* b */~c~# d \\"
  runs_on     | "^log~a~\n  b~c\n  d;"
  shared_line | "^a~1;~^b~2\n c~3;"
  two_lines   | ";\n ^a~1;~^b~2\n ^c~3;"
  block       | "^location~=~/a~\{~^deny~all;~}"
  brace_below | "^zone~a~\n\{\n}"
  assignment  | "^a~=~1~+~2"
  list        | "^\"a\"~=>~[~^1,~^[::1]:80~]"
  members     | "^a~=~\{~^b~=~1,~^c~=~[]~}"
  call        | "^a~=~f(~1,~/* b */~\{~c~=~\"d \\\n e\"~})"
  conditional | "^a~=~on~?~\{~b~=~1~}~:~\{}"
  comparison  | "^a~=~[1]~==~b"
  index       | "^a~1;~^b~=~[\n1][0]\n c;"
  for_list    | "^a~=~[~for~k~in~m~:~k~]"
  for_object  | "^a~=~\{~for~k,~v~in~m~:~k~=>~v~}"
  shift       | "^a~=~(1~<<4\n)"
  here        | "^a~=~<<E\nb \\\n c \\\nE"
}

table Space | text: Str {
  plain     | " "
  tight     | "\\\n"
  indented  | " \\\n    "
  tabs      | "\t \\\n\t"
  twice     | " \\\n \\\n"
}

test "wrapping a statement changes nothing but line numbers" (
  parts: List<Part>,
  first: Space,
  others: List<Space>,
) {
  marked = parts.map(part => "{part.text}\n").join("")
  spaces = [first] + others
  var wrapped = "", lines: List<Int> = [1], used = 0
  for c in marked.chars {
    match c {
      '^' => lines.push(1 + wrapped.count("\n"))
      '~' => {
        wrapped.add(spaces[used % spaces.size].text)
        used += 1
      }
      else => wrapped.push_char(c)
    }
  }

  source = reader.parse_with_lines(wrapped, none)
  expect source.root == reader.parse(marked.replace("^", "").replace("~", " "), none)
  expect source.lines == lines
}
