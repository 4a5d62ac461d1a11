// The command: it reads the arguments and the file, and prints the overview or a search.
import cli
import io
import scan
import system
import unix { Terminal }
import ./folds { Label, SearchLabel }
import ./line_numbers { Margin }
import ./overview
import ./reader { Format }
import ./screen { Dimensions, Extent, Screen, TooNarrow }
import ./search { Results }

// Fits a large JSON or brace-delimited settings file on one screen.
data Options {
  file: cli.FileOrDash?,  // the file to read, or else standard input
  rows: Extent?,  // the most rows to print (default: the terminal's, less one for the prompt)
  columns: Extent?,  // the widest that a row may be (default: the terminal's)
  open: Text = "@0",  // show just the fold with this label, such as @12 or @12+3
  find: Text?,  // show the entries that have this text in their name or value, in either case
  line_numbers: Bool,  // start each row with its entry's line in the file
  format: Format?,  // how to read the file (default: a guess from how it starts)
}

Options is cli.Cli {
  file as "FILE",
  rows as "-r --rows",
  columns as "-c --columns",
  open as "-o --open LABEL",
  find as "-f --find TEXT",
  line_numbers as "-n --line-numbers",
  format as "--format"
}

fn Options.shows_lines(self) -> Bool { @line_numbers or @find is not none }

// What a run prints, and how it then exits.
data Answer { screen: Screen, exit_code: u8 = 0 }

data Failure { exit_code: u8, message: Text }

fn main() -> u8 {
  options = cli.read<Options>("glance") catch e { return cli.report(e) }
  run(options) catch failure {
    return io.report(failure.exit_code, "glance: {system.unquoted_line(failure.message)}")
  }
}

// Returns the exit code.
fn run(options: Options) -> u8 {
  // The overview is drawn for the size, the label and the file that were asked for, and it's all
  // that's printed.
  claim before overview.draw(_, _, size, _) {
    size.rows == (options.rows else size.rows)
      and size.columns == (options.columns else size.columns)
  }

  claim before overview.draw(file, opened, _, _) {
    Label.parse(options.open) == opened
      and if options.line_numbers {
        any reader.parse_with_lines(_, _) returned source { identical(source.root, file) }
      } else {
        any reader.parse(_, _) returned parsed { identical(parsed, file) }
      }
  }

  // There's a margin just if it was asked for and the file has entries. It has the lines that a
  // search would use.
  claim before overview.draw(file, _, _, margin) {
    (margin.width > 0) == (options.line_numbers and file.size > 1)
      and if margin.width > 0 {
        any reader.parse_with_lines(_, _) returned source { margin.lines == source.lines }
      }
  }

  claim if succeeds and options.find is none {
    any overview.draw(_, _, _, _) returned page { io.printed() == page.text() }
  }

  // The same goes for a search, and for its text.
  claim before search.draw(_, _, _, size) {
    size.rows == (options.rows else size.rows)
      and size.columns == (options.columns else size.columns)
  }

  claim before search.draw(file, text, opened, _) {
    options.find == text
      and SearchLabel.parse(options.open) == opened
      and any reader.parse_with_lines(_, _) returned parsed { identical(parsed, file) }
  }

  claim if succeeds and options.find is not none {
    any search.draw(_, _, _, _) returned found { io.printed() == found.screen.text() }
  }

  label = checked_label(options)
  limits = limits_for(options)
  answer = answer_or_explain(read_input(options.file), options, label, limits)
  print(answer.screen)
  answer.exit_code
}

// Returns the label to open, if it and `--find` make sense together.
fn checked_label(options: Options) -> SearchLabel {
  label = SearchLabel.parse(options.open)
    else fail Failure { exit_code: 2, message: "--open needs a label, such as @12 or @12+3" }

  if options.find == "" {
    fail Failure { exit_code: 2, message: "--find needs a text to look for" }
  }

  if options.find is none and label.shown is not none {
    fail Failure { exit_code: 2, message: "{label.text()} continues a search, so it needs --find" }
  }

  label
}

fn limits_for(options: Options) -> Dimensions {
  terminal = terminal_size()
  Dimensions {
    rows: options.rows else terminal.rows,
    columns: options.columns else terminal.columns,
  }
}

// A command that ssh runs has no terminal, and then the classic size is the best guess.
fn terminal_size() -> Dimensions {
  if Terminal.size(:output) is :ok(columns, rows) and columns > 0 and rows > 0 {
    return Dimensions { rows: max(rows - 1, 1), columns }
  }

  Dimensions { rows: 23, columns: 80 }
}

fn read_input(file: cli.FileOrDash?) -> List<u8> {
  io.reader_or_stdin(file?.path()).read_all() catch e {
    fail Failure { exit_code: 2, message: "{e}" }
  }
}

// Lines take time to find, so they're only read for a margin or a search.
fn answer_for(bytes: [u8], options: Options, label: SearchLabel, limits: Dimensions) -> Answer {
  if not options.shows_lines() {
    return Answer { screen: overview.draw(reader.parse(bytes, options.format), label.part, limits) }
  }

  source = reader.parse_with_lines(bytes, options.format)
  if options.find is some(wanted) {
    Results { screen, total } = take search.draw(source, wanted, label, limits)
    return Answer { screen, exit_code: if total == 0 { 4 } else { 0 } }
  }

  Answer { screen: overview.draw(source.root, label.part, limits, Margin.of(source)) }
}

// Puts into words each reason why a file can't be shown.
fn answer_or_explain(
  bytes: [u8],
  options: Options,
  label: SearchLabel,
  limits: Dimensions,
) -> Answer {
  answer_for(bytes, options, label, limits) catch e {
    fail match e {
      scan.ParseError(mistake) => Failure {
        exit_code: 1,
        message: "line {mistake.line}, column {mistake.column}: {mistake.message}",
      }
      reader.LooksLikeUtf16(_) => Failure {
        exit_code: 1,
        message: "this file looks like UTF-16, and should be converted to UTF-8",
      }
      overview.UnknownLabel(_) => Failure {
        exit_code: 2,
        message: "this file has no fold {label.part.text()}",
      }
      search.NoMatchesLeft(skipped) => Failure {
        exit_code: 2,
        message: "{label.text()} leaves no matches, since this search has {skipped.total}",
      }
      TooNarrow(narrow) => Failure {
        exit_code: 2,
        message: "too few columns for {never_cut(options)}; {narrow.enough_columns} are enough",
      }
    }
  }
}

fn never_cut(options: Options) -> Str {
  if options.shows_lines() { "line numbers, counts and labels" } else { "a fold's count and label" }
}

fn print(page: Screen) {
  io.with_stdout(add => add(page.text())) catch e {
    fail Failure { exit_code: 3, message: "the output is incomplete: {e}" }
  }
}
