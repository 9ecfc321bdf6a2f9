// Runs the real main on a simulated machine, and tests its command line, streams and help. Its two
// jobs are tested in src/check_command.tests and src/assign_command.tests.
import server/scenarios { CommandResult, run_command, start_command }

pub const good = """
  # Every part of the grammar is here.
  pontoon A length 60m \{
    pedestal P at 18m \{ socket S 16A socket T 63A }
    finger F at 20m length 12m \{
      berth B at 7.5m cable 10m accepts 16A, 32A
    }
  }
  """

const malformed = """
  pontoon A length 60m \{
    pedestal P at 61m \{ socket A 16A }
    berth B at 60m cable 10m accepts 16A
  }
  """

// For a test that needs the machine itself. It has the files `good` and `malformed`.
pub fn with_tool(scene: fn()) {
  scenarios.run(main, autostart: false, files: [("good", good), ("malformed", malformed)], scene)
}

// Runs one command, on a new machine.
pub fn run_tool(arguments: Str, input: [u8] = []) -> CommandResult {
  var ran: CommandResult? = none
  with_tool(() => ran = run_command(arguments, input: input))
  ran else panic("the scene has run")
}

pub fn run_check(input: [u8]) -> CommandResult { run_tool("-", input) }

pub fn run_assign(input: [u8]) -> CommandResult { run_tool("--assign -", input) }

// ## The command line and the streams

test "a file has to be named, and has to be there" with scenarios {
  expect run_tool("").exit_code == 2
  expect run_tool("x")
    == CommandResult { exit_code: 2, stderr: "pontoon: \"x\": no such file or folder\n" }
  expect run_tool("--help").stdout.contains("usage")
}

test "each message is one line, even if the file's name has a line break" with scenarios {
  with_tool(() => {
    scenarios.write_file("a\nb", "}")
    stderr = "a\u{fffd}b:1:1: this `}` has nothing to close\n"
    expect run_command("'a\nb'") == CommandResult { exit_code: 2, stderr }
  })
}

test "a reader that goes away ends the tool with 141" with scenarios {
  with_tool(() => {
    process = start_command("good")
    process.close_output()
    expect process.wait_for_exit(1m) == 141
  })
}

test "--assign exits with 3 if its reader goes away" with scenarios {
  with_tool(() => {
    process = start_command("--assign good")
    process.close_output()
    expect process.wait_for_exit(1m) == 3
  })
}

// ## The help

test "the help has an example of a reservation, and of --assign" with scenarios {
  help = run_tool("--help").stdout
  expect help.contains("socket P1a 16A for A1") and help.contains("pontoon --assign dock.marina")
}

test "the help says what the order of a berth's amperages means" with scenarios {
  expect run_tool("--help").stdout.contains("order of preference")
}

test "the help says that --assign's output must go to a new file, and why" with scenarios {
  help = run_tool("--help").stdout
  expect help.contains("must go to a new file") and help.contains("would empty the input")
}

test "the help explains a failed reservation, a shared socket and --assign's messages"
    with scenarios {
  topics = ["nearest unreserved", "last line", "keeps its", "now fails", "still fails", "not 32A"]
  help = run_tool("--help").stdout
  for topic in topics { expect help.contains(topic) }
}
