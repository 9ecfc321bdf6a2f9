// pontoon FILE
//
// Reads a marina's layout file, and reports on each berth's power. README.md has the exit codes.
must only panic explicitly

import cli
import io
import printf
import ./layout
import ./survey

// Checks that each berth's cable reaches exactly one suitable socket.
data Options {
  file: cli.FileOrDash,  // the layout file, or - for standard input
}

Options is cli.Cli { file as "FILE" }

fn main() -> u8 {
  // All of the file is checked, and the exit code is that check's.
  claim cli.read failed _ or io.reader_or_stdin failed _ or io.Reader.read_all called
  claim after io.Reader.read_all(_) returned contents { check(_, contents.utf8_lossy()) called }
  claim every check(_, _) returned code { result == code }
  claim if io.reader_or_stdin failed _ or io.Reader.read_all failed _ { result == 2 }

  // It's the file that the command line names.
  claim before io.reader_or_stdin(path) {
    any cli.read<Options> returned given { path == given.file.path() }
  }

  // `--help` is the only other way to exit with 0.
  claim if result == 0 { check returned 0 or cli.read failed _ }

  // A wrong command line gets the library's message and exit code.
  claim after cli.read failed refusal { cli.report(refusal) called }
  claim every cli.report(_) returned code { result == code }

  options = cli.read<Options>("pontoon") catch e { return cli.report(e) }
  contents = io.reader_or_stdin(options.file.path()).read_all() catch e {
    return io.report(2, "pontoon: {e}")
  }

  // A byte that isn't UTF-8 is harmless in a comment. Anywhere else, the parser says where it is.
  check(options.file.text(), contents.utf8_lossy())
}

// Returns the exit code.
fn check(file_name: Str, text: Str) -> u8 {
  claim if result == 0 {
    any layout.read(given) returned found { given == text and survey.every_berth_passes(found) }
  }

  claim if layout.read(text) returns found {
    if io.with_stdout failed _ {
      result == 3
    } else {
      survey.run(found, _) returned _
        and result == if survey.every_berth_passes(found) { 0 } else { 1 }
    }
  }

  // A malformed file gets a message for each problem, and no verdicts.
  claim if layout.read(text) fails malformed {
    result == 2 and io.print_error.calls.size == malformed.problems.size and survey.run never called
  }

  marina_layout = layout.read(text) catch malformed {
    shown_name = printf.replace_control_chars(file_name)
    for problem in malformed.problems {
      at = problem.location
      io.print_error("{shown_name}:{at.line}:{at.column}: {problem.message}")
    }

    return 2
  }

  var passes = false
  io.with_stdout(write => passes = survey.run(marina_layout, write)) catch e {
    return io.report(3, "pontoon: the report is incomplete: {e}")
  }

  if passes { 0 } else { 1 }
}
