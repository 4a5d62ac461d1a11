// The command: it reads the arguments and the file, and prints the overview.
import cli
import io
import scan
import system
import ./json_reader

// Fits a large JSON or brace-delimited settings file on one screen.
data Options {
  file: cli.FileOrDash?,  // the file to read, or else standard input
}

Options is cli.Cli { file as "FILE" }

fn report_error(exit_code: u8, message: Str) -> u8 {
  io.report(exit_code, "glance: {system.unquoted_line(message)}")
}

fn main() -> u8 {
  options = cli.read<Options>("glance") catch e { return cli.report(e) }
  bytes = io.reader_or_stdin(options.file?.path()).read_all() catch e {
    return report_error(2, "{e}")
  }

  root = json_reader.parse(bytes.utf8_lossy()) catch scan.ParseError(e) {
    return report_error(1, "line {e.line}, column {e.column}: {e.message}")
  }

  io.write_stdout("{root.size - 1} entries\n") catch e {
    return report_error(3, "the output is incomplete: {e}")
  }

  0
}
