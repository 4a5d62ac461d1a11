// The command: it reads the arguments and the file, and prints the overview.
import cli
import io
import scan
import system
import unix { Terminal }
import ./folds { Label }
import ./overview
import ./reader { Format }
import ./screen { Dimensions, Extent, TooNarrow }

// Fits a large JSON or brace-delimited settings file on one screen.
data Options {
  file: cli.FileOrDash?,  // the file to read, or else standard input
  rows: Extent?,  // the most rows to print (default: the terminal's, less one for the prompt)
  columns: Extent?,  // the widest that a row may be (default: the terminal's)
  open: Text = "@0",  // show just the fold with this label, such as @12 or @12+3
  format: Format?,  // how to read the file (default: a guess from how it starts)
}

Options is cli.Cli {
  file as "FILE",
  rows as "-r --rows",
  columns as "-c --columns",
  open as "-o --open LABEL",
  format as "--format"
}

// A command that ssh runs has no terminal, and then the classic size is the best guess.
fn terminal_size() -> Dimensions {
  if Terminal.size(:output) is :ok(columns, rows) and columns > 0 and rows > 0 {
    return Dimensions { rows: max(rows - 1, 1), columns }
  }

  Dimensions { rows: 23, columns: 80 }
}

fn run(options: Options) {
  // The overview is drawn for the size, the label and the file that were asked for, and it's all
  // that's printed.
  claim before overview.draw(_, _, size) {
    size.rows == (options.rows else size.rows)
      and size.columns == (options.columns else size.columns)
  }

  claim before overview.draw(file, opened, _) {
    Label.parse(options.open) == opened
      and any reader.parse(_, _) returned parsed { identical(parsed, file) }
  }

  claim if succeeds {
    any overview.draw(_, _, _) returned page { io.printed() == page.text() }
  }

  label = Label.parse(options.open)
    else fail Failure { exit_code: 2, message: "--open needs a label, such as @12 or @12+3" }

  terminal = terminal_size()
  limits = Dimensions {
    rows: options.rows else terminal.rows,
    columns: options.columns else terminal.columns,
  }

  bytes = io.reader_or_stdin(options.file?.path()).read_all() catch e {
    fail Failure { exit_code: 2, message: "{e}" }
  }

  root = reader.parse(bytes, options.format) catch e {
    message: Text = match e {
      scan.ParseError(mistake) => "line {mistake.line}, column {mistake.column}: {mistake.message}"
      reader.LooksLikeUtf16(_) => "this file looks like UTF-16, and should be converted to UTF-8"
    }

    fail Failure { exit_code: 1, message }
  }

  page = overview.draw(root, label, limits) catch e {
    message: Text = match e {
      overview.UnknownLabel(_) => "this file has no fold {label.text()}"
      TooNarrow(narrow) =>
        "too few columns for a fold's count and label; {narrow.enough_columns} are enough"
    }

    fail Failure { exit_code: 2, message }
  }

  io.with_stdout(add => add(page.text())) catch e {
    fail Failure { exit_code: 3, message: "the output is incomplete: {e}" }
  }
}

data Failure { exit_code: u8, message: Text }

fn main() -> u8 {
  options = cli.read<Options>("glance") catch e { return cli.report(e) }
  run(options) catch failure {
    return io.report(failure.exit_code, "glance: {system.unquoted_line(failure.message)}")
  }

  0
}
