// These tests run the real main on a simulated machine.
import server/scenarios { CommandResult, run_command, start_command }

pub const good = """
  # Every part of the grammar is here.
  pontoon A length 60m \{
    pedestal P at 18m \{ socket S 16A socket T 63A }
    finger F at 20m length 12m \{
      berth B at 7.5m cable 10m accepts 16A, 32A
    }
  }
  """

const malformed = """
  pontoon A length 60m \{
    pedestal P at 61m \{ socket A 16A }
    berth B at 60m cable 10m accepts 16A
  }
  """

// For a test that needs the machine itself. It has the files `good` and `malformed`.
fn with_tool(scene: fn()) {
  scenarios.run(main, autostart: false, files: [("good", good), ("malformed", malformed)], scene)
}

// Runs one command, on a new machine.
pub fn run_tool(arguments: Str, input: [u8] = []) -> CommandResult {
  var ran: CommandResult? = none
  with_tool(() => ran = run_command(arguments, input: input))
  ran else panic("the scene has run")
}

pub fn run_check(input: [u8]) -> CommandResult { run_tool("-", input) }

pub fn run_assign(input: [u8]) -> CommandResult { run_tool("--assign -", input) }

test "a line break in a file's name doesn't split its messages" with scenarios {
  with_tool(() => {
    scenarios.write_file("a\nb", "}")
    stderr = "a\u{fffd}b:1:1: this `}` has nothing to close\n"
    expect run_command("'a\nb'") == CommandResult { exit_code: 2, stderr }
  })
}

test "a file has to be named, and has to be there" with scenarios {
  expect run_tool("").exit_code == 2
  expect run_tool("x")
    == CommandResult { exit_code: 2, stderr: "pontoon: \"x\": no such file or folder\n" }
  expect run_tool("--help").stdout.contains("usage")
}

test "a reader that goes away ends the tool with 141" with scenarios {
  with_tool(() => {
    process = start_command("good")
    process.close_output()
    expect process.wait_for_exit(1m) == 141
  })
}

test "--assign serves the most berths, and keeps comments, gaps and line ends" with scenarios {
  input = [
    "# A1 is nearer to P1, but A2 can reach nothing else.",
    `pontoon A length 30m {`,
    `  pedestal P1 at 10m { socket P1a 16A}`,
    `  pedestal P2 at 20m {`,
    "    socket P2a\t16A  # by the gate",
    "  }",
    "  berth A1 at 11m cable 10m accepts 16A",
    "  berth A2 at 4m cable 10m accepts 16A",
    "}",
  ].join("\r\n")
  stdout = input.replace("P1a 16A", "P1a 16A for A2").replace("P2a\t16A", "P2a\t16A for A1")
  expect run_assign(input) == CommandResult { stdout }
}

test "--assign takes the least cable, and leaves the file as it was" with scenarios {
  dock = """
    pontoon A length 30m \{
      pedestal P1 at 10m \{ socket P1a 16A }
      pedestal P2 at 20m \{ socket P2a 16A socket P2b 63A }
      berth A1 at 14m cable 20m accepts 16A
      finger F1 at 8m length 6m \{ berth A2 at 3m cable 20m accepts 16A }
    }

    """
  stdout = dock.replace("P1a 16A", "P1a 16A for A2").replace("P2a 16A", "P2a 16A for A1")
  with_tool(() => {
    scenarios.write_file("dock", dock)
    expect run_command("--assign dock") == CommandResult { stdout }
    expect scenarios.read_file("dock") == dock
  })
}

test "--assign keeps a reservation, and names the berth that's left out" with scenarios {
  input = """
    pontoon A length 30m \{
      pedestal P1 at 10m \{
        socket P1a 16A for a1
        socket P1b 16A
      }
      berth A1 at 25m cable 15m accepts 16A
      berth A2 at 4m cable 15m accepts 16A
      berth A3 at 12m cable 15m accepts 16A
    }

    """
  stdout = input.replace("P1b 16A", "P1b 16A for A3")
  expect run_assign(input) == CommandResult { exit_code: 1, stdout, stderr: "berth A2 now fails\n" }
}

test "--assign gives each berth the amperage that it lists first, whatever its size"
    with scenarios {
  input = """
    pontoon A length 60m \{
      pedestal P1 at 10m \{ socket P1a 16A socket P1b 32A }
      pedestal P2 at 50m \{ socket P2a 32A socket P2b 16A }
      berth A1 at 12m cable 10m accepts 32A, 16A
      berth A2 at 48m cable 10m accepts 16A, 32A
    }

    """
  stdout = input.replace("P1b 32A", "P1b 32A for A1").replace("P2b 16A", "P2b 16A for A2")
  expect run_assign(input) == CommandResult { stdout }
}

test "--assign prefers the first amperage to a nearer socket" with scenarios {
  input = """
    pontoon A length 30m \{
      pedestal P1 at 20m \{ socket P1a 32A }
      finger F1 at 10m length 8m \{
        pedestal P2 at 5m \{ socket P2a 16A }
        berth A1 at 5m cable 15m accepts 32A, 16A
      }
    }

    """
  stdout = input.replace("P1a 32A", "P1a 32A for A1")
  expect run_assign(input) == CommandResult { stdout }
}

test "--assign goes on to the next amperage if the first is just out of reach" with scenarios {
  input = """
    pontoon A length 30m \{
      finger F1 at 10m length 8m \{ berth A1 at 6m cable 15.999m accepts 63A, 32A, 16A }
      finger F2 at 14m length 8m \{ pedestal P1 at 6m \{ socket P1a 63A } }
      pedestal P2 at 10m \{ socket P2a 16A }
      pedestal P3 at 2m \{ socket P3a 32A }
    }

    """
  stdout = input.replace("P3a 32A", "P3a 32A for A1")
  stderr = "berth A1 gets 32A, not 63A\n"
  expect run_assign(input) == CommandResult { stdout, stderr }
}

test "--assign moves no reservation for the sake of an earlier amperage" with scenarios {
  input = """
    pontoon A length 60m \{
      pedestal P1 at 10m \{ socket P1a 32A for A2 socket P1b 16A }
      pedestal P2 at 50m \{ socket P2a 32A socket P2b 16A for A3 }
      berth A1 at 9m cable 10m accepts 32A, 16A
      berth A2 at 14m cable 10m accepts 32A
      berth A3 at 52m cable 10m accepts 32A, 16A
    }

    """
  stdout = input.replace("P1b 16A", "P1b 16A for A1")
  stderr = "berth A1 gets 16A, not 32A\n"
  expect run_assign(input) == CommandResult { stdout, stderr }
}

test "--assign counts an amperage where it's first listed, and then takes the least cable"
    with scenarios {
  input = """
    pontoon A length 60m \{
      pedestal P1 at 10m \{ socket P1a 32A }
      pedestal P2 at 13m \{ socket P2a 16A }
      pedestal P3 at 20m \{ socket P3a 32A }
      berth A1 at 14m cable 20m accepts 32A, 16A, 32A
      berth A2 at 8m cable 20m accepts 32A, 16A
      berth A3 at 58m cable 20m accepts 32A, 16A
    }

    """
  stdout = input.replace("P1a 32A", "P1a 32A for A2").replace("P3a 32A", "P3a 32A for A1")
  expect run_assign(input)
    == CommandResult { exit_code: 1, stdout, stderr: "berth A3 still fails\n" }
}

test "--assign refuses a file just as a check does" with scenarios {
  twice = """
    pontoon A length 20m \{
      pedestal P1 at 5m \{
        socket P1a 16A for A1
        socket P1b 32A for a1
      }
      berth A1 at 5m cable 10m accepts 16A, 32A
    }

    """
  stderr = "-:4:24: socket P1a is already reserved for berth A1\n"
  expect run_assign(twice) == CommandResult { exit_code: 2, stderr }
  for file in ["malformed", "missing", "-"] { expect run_tool("--assign {file}") == run_tool(file) }
}

test "--assign exits with 3 if its reader goes away" with scenarios {
  with_tool(() => {
    process = start_command("--assign good")
    process.close_output()
    expect process.wait_for_exit(1m) == 3
  })
}

test "the help has an example of a reservation, and of --assign" with scenarios {
  help = run_tool("--help").stdout
  expect help.contains("socket P1a 16A for A1") and help.contains("pontoon --assign dock.marina")
}

test "the help says what the order of a berth's amperages means" with scenarios {
  expect run_tool("--help").stdout.contains("order of preference")
}

test "the help says that --assign's output must go to a new file, and why" with scenarios {
  help = run_tool("--help").stdout
  expect help.contains("must go to a new file") and help.contains("would empty the input")
}

test "the help explains a failed reservation, a shared socket and --assign's messages"
    with scenarios {
  topics = ["nearest unreserved", "last line", "keeps its", "now fails", "still fails", "not 32A"]
  help = run_tool("--help").stdout
  for topic in topics { expect help.contains(topic) }
}
