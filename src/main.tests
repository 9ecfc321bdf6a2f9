// These tests run the real main on a simulated machine.
import server/scenarios { CommandResult, run_command, start_command }
import ./samples

pub const good = """
  # Every part of the grammar is here.
  pontoon A length 60m \{
    pedestal P at 18m \{ socket S 16A socket T 63A }
    finger F at 20m length 12m \{
      berth B at 7.5m cable 10m accepts 16A, 32A
    }
  }
  """

const malformed = """
  pontoon A length 60m \{
    pedestal P at 61m \{ socket A 16A }
    berth B at 60m cable 10m accepts 16A
  }
  """

// For a test that needs the machine itself. It has the files `good` and `malformed`.
fn with_tool(scene: fn()) {
  scenarios.run(main, autostart: false, files: [("good", good), ("malformed", malformed)], scene)
}

// Runs one command, on a new machine.
pub fn run_tool(arguments: Str, input: [u8] = []) -> CommandResult {
  var ran: CommandResult? = none
  with_tool(() => ran = run_command(arguments, input: input))
  ran else panic("the scene has run")
}

pub fn run_check(input: [u8]) -> CommandResult { run_tool("-", input) }

fn run_assign(input: [u8]) -> CommandResult { run_tool("--assign -", input) }

test "a line break in a file's name doesn't split its messages" with scenarios {
  with_tool(() => {
    scenarios.write_file("a\nb", "}")
    stderr = "a\u{fffd}b:1:1: this `}` has nothing to close\n"
    expect run_command("'a\nb'") == CommandResult { exit_code: 2, stderr }
  })
}

test "a file has to be named, and has to be there" with scenarios {
  expect run_tool("").exit_code == 2
  expect run_tool("x")
    == CommandResult { exit_code: 2, stderr: "pontoon: \"x\": no such file or folder\n" }
  expect run_tool("--help").stdout.contains("usage")
}

test "a reader that goes away ends the tool with 141" with scenarios {
  with_tool(() => {
    process = start_command("good")
    process.close_output()
    expect process.wait_for_exit(1m) == 141
  })
}

test "--assign serves the most berths, and keeps comments, gaps and line ends" with scenarios {
  input = [
    "# A1 is nearer to P1, but A2 can reach nothing else.",
    `pontoon A length 30m {`,
    `  pedestal P1 at 10m { socket P1a 16A}`,
    `  pedestal P2 at 20m {`,
    "    socket P2a\t16A  # by the gate",
    "  }",
    "  berth A1 at 11m cable 10m accepts 16A",
    "  berth A2 at 4m cable 10m accepts 16A",
    "}",
  ].join("\r\n")
  stdout = input.replace("P1a 16A", "P1a 16A for A2").replace("P2a\t16A", "P2a\t16A for A1")
  expect run_assign(input) == CommandResult { stdout }
}

test "--assign takes the least cable, and leaves the file as it was" with scenarios {
  dock = """
    pontoon A length 30m \{
      pedestal P1 at 10m \{ socket P1a 16A }
      pedestal P2 at 20m \{ socket P2a 16A socket P2b 63A }
      berth A1 at 14m cable 20m accepts 16A
      finger F1 at 8m length 6m \{ berth A2 at 3m cable 20m accepts 16A }
    }

    """
  stdout = dock.replace("P1a 16A", "P1a 16A for A2").replace("P2a 16A", "P2a 16A for A1")
  with_tool(() => {
    scenarios.write_file("dock", dock)
    expect run_command("--assign dock") == CommandResult { stdout }
    expect scenarios.read_file("dock") == dock
  })
}

test "--assign keeps a reservation, and names the berth that's left out" with scenarios {
  input = """
    pontoon A length 30m \{
      pedestal P1 at 10m \{
        socket P1a 16A for a1
        socket P1b 16A
      }
      berth A1 at 25m cable 15m accepts 16A
      berth A2 at 4m cable 15m accepts 16A
      berth A3 at 12m cable 15m accepts 16A
    }

    """
  stdout = input.replace("P1b 16A", "P1b 16A for A3")
  expect run_assign(input) == CommandResult { exit_code: 1, stdout, stderr: "berth A2 now fails\n" }
}

test "--assign leaves a berth that passed its socket" with scenarios {
  input = """
    pontoon A length 30m \{
      pedestal P at 10m \{ socket S 16A }
      pedestal Q at 14m \{ socket T 16A }
      berth A1 at 5m cable 5m accepts 16A
      berth A2 at 11m cable 5m accepts 16A
      berth A3 at 13m cable 5m accepts 16A
    }

    """
  stdout = input.replace("S 16A", "S 16A for A1").replace("T 16A", "T 16A for A3")
  stderr = "berth A2 still fails\n"
  expect run_assign(input) == CommandResult { exit_code: 1, stdout, stderr }
}

test "--assign says that a berth that lost a shared socket now fails" with scenarios {
  input = """
    pontoon A length 30m \{
      pedestal P at 10m \{ socket S 16A }
      pedestal Q at 14m \{ socket T 16A }
      berth A1 at 5m cable 5m accepts 16A
      berth A2 at 11m cable 5m accepts 16A
      berth A3 at 13m cable 5m accepts 16A
      berth A4 at 6m cable 5m accepts 16A
    }

    """
  stdout = input.replace("S 16A", "S 16A for A4").replace("T 16A", "T 16A for A3")
  stderr = "berth A1 now fails\nberth A2 still fails\n"
  expect run_assign(input) == CommandResult { exit_code: 1, stdout, stderr }
}

test "--assign gives each berth the amperage that it lists first, whatever its size"
    with scenarios {
  input = """
    pontoon A length 60m \{
      pedestal P1 at 10m \{ socket P1a 16A socket P1b 32A }
      pedestal P2 at 50m \{ socket P2a 32A socket P2b 16A }
      berth A1 at 12m cable 10m accepts 32A, 16A
      berth A2 at 48m cable 10m accepts 16A, 32A
    }

    """
  stdout = input.replace("P1b 32A", "P1b 32A for A1").replace("P2b 16A", "P2b 16A for A2")
  expect run_assign(input) == CommandResult { stdout }
}

test "--assign prefers the first amperage to a nearer socket" with scenarios {
  input = """
    pontoon A length 30m \{
      pedestal P1 at 20m \{ socket P1a 32A }
      finger F1 at 10m length 8m \{
        pedestal P2 at 5m \{ socket P2a 16A }
        berth A1 at 5m cable 15m accepts 32A, 16A
      }
    }

    """
  stdout = input.replace("P1a 32A", "P1a 32A for A1")
  expect run_assign(input) == CommandResult { stdout }
}

test "--assign goes on to the next amperage if the first is just out of reach" with scenarios {
  input = """
    pontoon A length 30m \{
      finger F1 at 10m length 8m \{ berth A1 at 6m cable 15.999m accepts 63A, 32A, 16A }
      finger F2 at 14m length 8m \{ pedestal P1 at 6m \{ socket P1a 63A } }
      pedestal P2 at 10m \{ socket P2a 16A }
      pedestal P3 at 2m \{ socket P3a 32A }
    }

    """
  stdout = input.replace("P3a 32A", "P3a 32A for A1")
  stderr = "berth A1 gets 32A, not 63A\n"
  expect run_assign(input) == CommandResult { stdout, stderr }
}

test "--assign moves no reservation for the sake of an earlier amperage" with scenarios {
  input = """
    pontoon A length 60m \{
      pedestal P1 at 10m \{ socket P1a 32A for A2 socket P1b 16A }
      pedestal P2 at 50m \{ socket P2a 32A socket P2b 16A for A3 }
      berth A1 at 9m cable 10m accepts 32A, 16A
      berth A2 at 14m cable 10m accepts 32A
      berth A3 at 52m cable 10m accepts 32A, 16A
    }

    """
  stdout = input.replace("P1b 16A", "P1b 16A for A1")
  stderr = "berth A1 gets 16A, not 32A\n"
  expect run_assign(input) == CommandResult { stdout, stderr }
}

test "--assign counts an amperage where it's first listed, and then takes the least cable"
    with scenarios {
  input = """
    pontoon A length 60m \{
      pedestal P1 at 10m \{ socket P1a 32A }
      pedestal P2 at 13m \{ socket P2a 16A }
      pedestal P3 at 20m \{ socket P3a 32A }
      berth A1 at 14m cable 20m accepts 32A, 16A, 32A
      berth A2 at 8m cable 20m accepts 32A, 16A
      berth A3 at 58m cable 20m accepts 32A, 16A
    }

    """
  stdout = input.replace("P1a 32A", "P1a 32A for A2").replace("P3a 32A", "P3a 32A for A1")
  expect run_assign(input)
    == CommandResult { exit_code: 1, stdout, stderr: "berth A3 still fails\n" }
}

test "--assign says when a berth gives up its first amperage" with scenarios {
  input = """
    pontoon A length 30m \{
      pedestal P at 0m \{ socket S 32A socket T 16A }
      berth A1 at 1m cable 20m accepts 32A, 16A
      berth A2 at 2m cable 20m accepts 32A
    }

    """
  stdout = input.replace("S 32A", "S 32A for A2").replace("T 16A", "T 16A for A1")
  stderr = "berth A1 gets 16A, not 32A\n"
  expect run_assign(input) == CommandResult { stdout, stderr }
}

test "--assign lists later amperages with failures, but not old reservations" with scenarios {
  input = """
    pontoon A length 60m \{
      pedestal P1 at 10m \{ socket P1a 16A socket P1b 16A for A4 }
      berth A1 at 50m cable 10m accepts 16A
      berth A2 at 12m cable 10m accepts 63A, 32A, 16A
      berth A3 at 55m cable 10m accepts 32A, 16A
      berth A4 at 9m cable 10m accepts 32A, 16A
    }

    """
  stdout = input.replace("P1a 16A", "P1a 16A for A2")
  stderr = "berth A1 still fails\nberth A2 gets 16A, not 63A\nberth A3 still fails\n"
  expect run_assign(input) == CommandResult { exit_code: 1, stdout, stderr }
}

test "--assign refuses a file just as a check does" with scenarios {
  twice = """
    pontoon A length 20m \{
      pedestal P1 at 5m \{
        socket P1a 16A for A1
        socket P1b 32A for a1
      }
      berth A1 at 5m cable 10m accepts 16A, 32A
    }

    """
  stderr = "-:4:24: socket P1a is already reserved for berth A1\n"
  expect run_assign(twice) == CommandResult { exit_code: 2, stderr }
  for file in ["malformed", "missing", "-"] { expect run_tool("--assign {file}") == run_tool(file) }
}

test "--assign exits with 3 if its reader goes away" with scenarios {
  with_tool(() => {
    process = start_command("--assign good")
    process.close_output()
    expect process.wait_for_exit(1m) == 3
  })
}

// What a report says of each berth, in order. `socket_line` is only used if it passes.
data Entry { berth: Text, passes: Bool, first_amperage: Text, socket_line: Text }

fn entries_in(text: Str) -> List<Entry> {
  lines = text.lines()
  var entries = List<Entry>()
  for at, line in lines {
    [mark, "berth", berth] = line.cut(':').0.words().list() else continue
    accepted = lines[at + 1].cut_text(", accepts ").1 else panic("the facts come next")
    entries.push(Entry {
      berth,
      passes: mark == "PASS",
      first_amperage: accepted.cut(' ').0,
      socket_line: lines[at + 2],
    })
  }

  entries
}

// What --assign should say of a berth, going by checks of its input and its output.
fn news_of(before: Entry, after: Entry) -> Text? {
  if not after.passes {
    return if before.passes { "now fails" } else { "still fails" }
  }

  if before.passes and before.socket_line.contains(", reserved for ") { return none }
  given = (after.socket_line.cut('(').1 else panic("it has an amperage")).cut(',').0
  if given == after.first_amperage { none } else { "gets {given}, not {after.first_amperage}" }
}

test "--assign tells of just the berths that fail, or that it gave a later amperage" (_run: Int)
    with scenarios {
  written = samples.draw()
  ran = run_assign(written.text)
  checked = run_check(ran.stdout)
  before = entries_in(run_check(written.text).stdout)
  var expected = ""
  for at, after in entries_in(checked.stdout) {
    if news_of(before[at], after) is some(news) { expected.add("berth {after.berth} {news}\n") }
  }

  expect ran.stderr == expected
  expect ran.exit_code == checked.exit_code and checked.stderr == ""
  expect not checked.stdout.contains("WARNING")
}

test "the help has an example of a reservation, and of --assign" with scenarios {
  help = run_tool("--help").stdout
  expect help.contains("socket P1a 16A for A1") and help.contains("pontoon --assign dock.marina")
}

test "the help says what the order of a berth's amperages means" with scenarios {
  expect run_tool("--help").stdout.contains("order of preference")
}

test "the help says that --assign's output must go to a new file, and why" with scenarios {
  help = run_tool("--help").stdout
  expect help.contains("must go to a new file") and help.contains("would empty the input")
}

test "the help explains a failed reservation, a shared socket and --assign's messages"
    with scenarios {
  topics = ["nearest unreserved", "last line", "keeps its", "now fails", "still fails", "not 32A"]
  help = run_tool("--help").stdout
  for topic in topics { expect help.contains(topic) }
}
