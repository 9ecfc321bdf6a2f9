// pontoon [--assign] FILE
//
// Reads a marina's layout file, and reports on each berth's power, or reserves sockets for them.
// README.md has the exit codes.
must only panic explicitly

import cli
import io
import printf
import ./assign
import ./layout { Layout, Malformed }
import ./notices
import ./report
import ./survey

// Checks that each berth's cable reaches exactly one suitable socket.
// Berths that share their one socket pass with a warning, and the last line counts such sockets.
//
// To reserve a socket for a berth on its pontoon, end it with `for` and the berth's name.
// That berth is then judged by that socket alone, and no other berth can use it.
// If it doesn't fit, the berth fails, and is shown the nearest unreserved socket that would do.
// Example: socket P1a 16A for A1
//
// --assign reserves sockets for as many more berths as it can. A berth that passes keeps its
// socket, or if several share it, one of them does. A berth's `accepts` list is read as its
// order of preference, so `accepts 32A, 16A` gets 32A even if a 16A socket is nearer, unless
// every 32A socket in reach goes to another berth. After that, it uses the least cable in all.
// It names each berth that it gives a later amperage, as in "berth A1 gets 16A, not 32A".
// If any berths fail in the output, it names them and exits with 1.
// One "now fails" if it lost a socket that it shared, and "still fails" if it failed before.
//
// It writes no file. Its output must go to a new file, since `>` would empty the input before it's
// read, and your layout would be lost.
// Example: pontoon --assign dock.marina > assigned.marina
data Options {
  assign: Bool,          // print the layout with reservations added, in place of the report
  file: cli.FileOrDash,  // the layout file, or - for standard input
}

Options is cli.Cli { file as "FILE" }

fn main() -> u8 {
  // All of the file is checked or assigned, as was asked, and the exit code is that job's.
  claim cli.read failed _ or io.reader_or_stdin failed _ or io.Reader.read_all called
  claim after io.Reader.read_all(_) returned contents {
    check(_, contents.utf8_lossy()) called or print_assigned(_, contents) called
  }

  claim every cli.read<Options> returned given {
    if given.assign { check never called } else { print_assigned never called }
  }

  claim every check(_, _) returned code { result == code }
  claim every print_assigned(_, _) returned code { result == code }
  claim if io.reader_or_stdin failed _ or io.Reader.read_all failed _ { result == 2 }

  // It's the file that the command line names.
  claim before io.reader_or_stdin(path) {
    any cli.read<Options> returned given { path == given.file.path() }
  }

  // `--help` is the only other way to exit with 0.
  claim if result == 0 {
    check returned 0 or print_assigned returned 0 or cli.read failed _
  }

  // A wrong command line gets the library's message and exit code.
  claim after cli.read failed refusal { cli.report(refusal) called }
  claim every cli.report(_) returned code { result == code }

  options = cli.read<Options>("pontoon") catch e { return cli.report(e) }
  contents = io.reader_or_stdin(options.file.path()).read_all() catch e {
    return io.report(2, "pontoon: {e}")
  }

  if options.assign { return print_assigned(options.file.text(), contents) }

  // A byte that isn't UTF-8 is harmless in a comment. Anywhere else, the parser says where it is.
  check(options.file.text(), contents.utf8_lossy())
}

// Returns the exit code.
fn check(file_name: Str, text: Str) -> u8 {
  claim if result == 0 {
    any layout.read(given) returned found { given == text and survey.every_berth_passes(found) }
  }

  claim if layout.read(text) returns found {
    if io.with_stdout failed _ {
      result == 3
    } else {
      survey.run(found, _) returned _
        and result == if survey.every_berth_passes(found) { 0 } else { 1 }
    }
  }

  // A malformed file gets a message for each problem, and no verdicts.
  claim if layout.read(text) fails malformed {
    result == 2 and io.print_error.calls.size == malformed.problems.size and survey.run never called
  }

  marina_layout = layout.read(text) catch malformed { return refuse(file_name, malformed) }
  var passes = false
  io.with_stdout(write => passes = survey.run(marina_layout, write)) catch e {
    return io.report(3, "pontoon: the report is incomplete: {e}")
  }

  if passes { 0 } else { 1 }
}

// Returns the exit code.
fn print_assigned(file_name: Str, contents: [u8]) -> u8 {
  // All that's printed is this file, with the reservations that its own layout calls for.
  claim io.write_stdout.calls.size <= 1 and survey.run never called
  claim before io.write_stdout(output) { assign.reserve returned output }
  claim before assign.reserve(given, text, found) {
    given == contents and text == contents.utf8_lossy() and layout.read(text) returned found
  }

  claim if layout.read(contents.utf8_lossy()) returns _ { io.write_stdout called }
  claim if io.write_stdout failed _ { result == 3 }

  // The exit code comes from the verdicts on what was printed, and the messages compare those with
  // the verdicts on what was read.
  claim after io.write_stdout(_) returned _ { give_notices called }
  claim every give_notices(_, _) returned code { result == code }
  claim before give_notices(given, found) {
    layout.read(contents.utf8_lossy()) returned given
      and any io.write_stdout(output) returned _ { layout.read(output.utf8_lossy()) returned found }
  }

  claim if layout.read(contents.utf8_lossy()) fails malformed {
    result == 2
      and io.print_error.calls.size == malformed.problems.size
      and io.write_stdout never called
  }

  text = contents.utf8_lossy()
  marina_layout = layout.read(text) catch malformed { return refuse(file_name, malformed) }
  output = assign.reserve(contents, text, marina_layout)

  // Reading the output back gives just the verdicts that a check of it would.
  assigned = layout.read(output.utf8_lossy()) catch _ { panic("the added reservations are sound") }
  io.write_stdout(output) catch e {
    return io.report(3, "pontoon: the layout is incomplete: {e}")
  }

  give_notices(marina_layout, assigned)
}

// Returns the exit code that a check of `assigned` would.
fn give_notices(given: Layout, assigned: Layout) -> u8 {
  claim result == if survey.every_berth_passes(assigned) { 0 } else { 1 }
  claim io.print_error.calls.size == notices.between(given, assigned).size

  found = notices.between(given, assigned)
  for notice in found { io.print_error(report.notice_line(notice)) }
  if found.any(notice => notice.is_failure()) { 1 } else { 0 }
}

fn refuse(file_name: Str, malformed: Malformed) -> u8 {
  shown_name = printf.replace_control_chars(file_name)
  for problem in malformed.problems {
    at = problem.location
    io.print_error("{shown_name}:{at.line}:{at.column}: {problem.message}")
  }

  2
}
