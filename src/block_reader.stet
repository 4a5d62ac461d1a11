// Reads brace-delimited blocks into entries.
//
//     name words… ;        a statement, which may also end with its line
//     name words… { … }    a block
//     name = words…        a statement, and `= { … }` is a block
//     name = [a, b]        a list
import scan { Scanner }
import ./block_words {
  Context, indentation_at, read_space, read_word, read_words, skip_quoted, skip_to_entry,
}
import ./entries { Entry, Reading, max_nesting }

const name_bytes = ascii_set_where(c => c.is_letter() or c.is_digit() or "_-.".has(c))
const address_bytes = ascii_set_where(c => c.is_letter() or c.is_digit() or ":.%".has(c))

// `closer` is empty for the file itself.
table Container | closer: Str | context: Context {
  file          | ""          | :directive
  block         | "}"         | :directive
  loose_block   | "}"         | :loose
  value_block   | "}"         | :member
  list          | "]"         | :item
}

// One reading of the file. `starts` has the offset of each entry so far, by its number.
// `new_line` is the offset of the last line to begin between entries, apart from joined ones.
data Pass {
  may_run_on: Bool,
  saw_semicolon: Bool = false,
  starts: List<Size> = [0],
  new_line: Size = 0,
}

// How a pass ended. It stops at the first mistake.
type Outcome = entries(Entry) | mistake(scan.ParseError)

pub fn parse(take text: Text) -> Reading {
  (outcome, pass) = take deciding_pass(text)
  match take outcome {
    :entries(root) => Reading { root, text, starts: pass.starts }
    :mistake(mistake) => fail mistake
  }
}

// If every semicolon turns out to be in a value or a comment, the file is read again line by line.
// Then a mistake that came of letting its statements run on doesn't count, so long as the second
// pass gets to the end and finds no semicolon either.
fn deciding_pass(text: Str) -> (Outcome, Pass) {
  (outcome, first) = take run_pass(text, may_run_on: text.has(';'))
  if not first.may_run_on or first.saw_semicolon { return (outcome, first) }

  // The first pass's entries are dropped here, so that two trees are never held at once.
  first_mistake: scan.ParseError? = match take outcome {
    :mistake(mistake) => mistake
    :entries(_) => none
  }

  (by_lines, second) = take run_pass(text, may_run_on: false)
  if first_mistake is some(mistake) and (by_lines is :mistake(_) or second.saw_semicolon) {
    fail mistake
  }

  (by_lines, second)
}

fn run_pass(text: Str, may_run_on: Bool) -> (Outcome, Pass) {
  var input = scan.new(text), pass = Pass { may_run_on }
  children = read_children(edit input, :file, 1, edit pass) catch e { return (:mistake(e), pass) }
  (:entries(Entry(:block, "", children: children)), pass)
}

// Starts just after the container's opening bracket.
fn read_children(
  edit input: Scanner,
  container: Container,
  depth: Int,
  edit pass: Pass,
) -> List<Entry> {
  if depth > max_nesting {
    fail input.error("this is nested more than {max_nesting} levels deep")
  }

  start = input.offset()
  var children = List<Entry>()
  loop {
    pass.new_line = skip_to_entry(edit input) else pass.new_line
    if input.is_at_end() {
      if container is :file { return children }
      fail input.error_at(start - 1, "this is never closed by a {container.closer}")
    }

    if container is not :file and input.eat(container.closer) { return children }
    if input.peek_byte() == '}' { fail input.error("this } closes nothing") }
    if input.peek_byte() == ';' { pass.saw_semicolon = true }
    if input.eat(";") or (container.context.ends_at_comma and input.eat(",")) { continue }
    children.push(read_entry(edit input, container.context, depth, edit pass))
  }
}

fn read_entry(edit input: Scanner, surrounding: Context, depth: Int, edit pass: Pass) -> Entry {
  start = input.offset()
  pass.starts.push(start)
  assigned = if surrounding is :item { none } else { read_assigned_name(edit input) }
  is_value = assigned is not none or surrounding is :item
  if is_value
      and read_container(edit input, assigned else "", depth, edit pass) is some(container) {
    return container
  }

  context = if assigned is not none and not surrounding.has_expressions {
    :assignment
  } else {
    surrounding
  }

  var words = List<Text>()
  if is_value and input.peek_byte() == '{' {
    words.push(read_word(edit input, context, is_operand: true))
  }

  read_words(edit input, context, edit words)
  if not context.ends_at_comma and input.peek_byte() == '\n' {
    read_continuation(edit input, context, pass, start, edit words)
  }

  is_block = input.eat("\{")
  name: Text = assigned else if is_value or words.is_empty() { "" } else { words.remove(0) }
  if not is_block { return Entry(:statement, name, words.join(" ")) }

  // In nginx's `location = /health {`, the sign is one of the words.
  if assigned is not none { words.insert(0, "=") }
  container: Container = if context is :directive { :block } else { :loose_block }
  Entry(:block, name, words.join(" "), read_children(edit input, container, depth + 1, edit pass))
}

// Reads a value that's a list or a block, and doesn't move if it's anything else.
fn read_container(edit input: Scanner, name: Str, depth: Int, edit pass: Pass) -> Entry? {
  var ahead = input
  is_list = not starts_with_address(ahead) and ahead.eat("[")
  if not (is_list or ahead.eat("\{")) or starts_with_for(ahead) { return none }
  (earlier_entries, earlier_line) = (pass.starts.size, pass.new_line)
  children =
    read_children(edit ahead, if is_list { :list } else { :value_block }, depth + 1, edit pass)
  if starts_with_operator(ahead) {
    pass.starts.truncate(earlier_entries)
    pass.new_line = earlier_line
    return none
  }

  input = ahead
  Entry(if is_list { :list } else { :block }, name, children: children)
}

// HCL's `[for k, v in m : v]` is one expression.
fn starts_with_for(input: Scanner) -> Bool {
  var ahead = input
  _ = skip_to_entry(edit ahead)
  if not ahead.eat("for") or read_space(edit ahead) != " " { return false }
  if ahead.eat_while(name_bytes).is_empty() { return false }
  if ahead.eat(",") { return true }
  read_space(edit ahead) == " " and ahead.eat("in") and read_space(edit ahead).starts_with(" ")
}

// These make an expression of the brackets before them, as in `[1, 2][i]`.
fn starts_with_operator(input: Scanner) -> Bool {
  var ahead = input
  if ahead.eat("[") or ahead.eat(".") { return true }
  read_space(edit ahead) == " " and (ahead.eat("==") or ahead.eat("!="))
}

// The brackets of `[::1]:80` aren't a list's.
fn starts_with_address(input: Scanner) -> Bool {
  var ahead = input
  if not ahead.eat("[") { return false }
  ahead.skip_while(address_bytes)
  ahead.eat("]:")
}

fn starts_with_assignment(input: Scanner) -> Bool {
  var ahead = input
  read_assigned_name(edit ahead) is not none
}

// Reads `name =` or `name =>`, if that's what comes next.
fn read_assigned_name(edit input: Scanner) -> Text? {
  var ahead = input
  if ahead.peek_byte() == '"' {
    _ = skip_quoted(edit ahead, may_span_lines: false)
  } else {
    ahead.skip_while(name_bytes)
  }

  name = ahead.text_since(input.offset())
  _ = read_space(edit ahead)
  if name.is_empty() or not (ahead.eat("=>") or ahead.eat("=")) { return none }
  _ = read_space(edit ahead)
  input = ahead
  name
}

// Some formats end a statement with its line, and others let it run on to a semicolon. So the next
// lines only belong to it if the file has semicolons, they're indented further, and they lead to a
// semicolon or a brace.
fn read_continuation(
  edit input: Scanner,
  context: Context,
  pass: Pass,
  start: Size,
  edit words: List<Text>,
) {
  indentation = indentation_at(input.text, start, pass.new_line)
  var ahead = input, more = List<Text>(), line_context = context
  while ahead.peek_byte() == '\n' {
    new_line = skip_to_entry(edit ahead) else panic("it started at a line's end")

    // A tab may have any width, so another mix of tabs and spaces counts as further.
    if pass.may_run_on
        and not indentation.starts_with(indentation_at(ahead.text, ahead.offset(), new_line)) {
      if line_context is :directive and starts_with_assignment(ahead) { line_context = :loose }
      read_words(edit ahead, line_context, edit more)
    }
  }

  // After `name = value`, words that lead to a brace are the title of the next block.
  is_next_title = context is :assignment and not words.is_empty() and not more.is_empty()
  if ahead.peek_byte() == ';' or (ahead.peek_byte() == '{' and not is_next_title) {
    input = ahead
    words.append(more)
  }
}
