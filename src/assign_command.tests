// Tests `--assign` as a user runs it. src/sole.tests has the cases where a berth that passes keeps
// its socket, and src/notices.tests has those about the messages.
import server/scenarios { CommandResult, run_command }
import ./main { run_assign, run_tool, with_tool }

// ## What it reserves, and what it leaves alone

test "--assign serves the most berths, and keeps comments, gaps and line ends" with scenarios {
  input = [
    "# A1 is nearer to P1, but A2 can reach nothing else.",
    `pontoon A length 30m {`,
    `  pedestal P1 at 10m { socket P1a 16A}`,
    `  pedestal P2 at 20m {`,
    "    socket P2a\t16A  # by the gate",
    "  }",
    "  berth A1 at 11m cable 10m accepts 16A",
    "  berth A2 at 4m cable 10m accepts 16A",
    "}",
  ].join("\r\n")
  stdout = input.replace("P1a 16A", "P1a 16A for A2").replace("P2a\t16A", "P2a\t16A for A1")
  expect run_assign(input) == CommandResult { stdout }
}

test "--assign takes the least cable, and leaves the file as it was" with scenarios {
  dock = """
    pontoon A length 30m \{
      pedestal P1 at 10m \{ socket P1a 16A }
      pedestal P2 at 20m \{ socket P2a 16A socket P2b 63A }
      berth A1 at 14m cable 20m accepts 16A
      finger F1 at 8m length 6m \{ berth A2 at 3m cable 20m accepts 16A }
    }

    """
  stdout = dock.replace("P1a 16A", "P1a 16A for A2").replace("P2a 16A", "P2a 16A for A1")
  with_tool(() => {
    scenarios.write_file("dock", dock)
    expect run_command("--assign dock") == CommandResult { stdout }
    expect scenarios.read_file("dock") == dock
  })
}

test "--assign keeps a reservation, and names the berth that's left out" with scenarios {
  input = """
    pontoon A length 30m \{
      pedestal P1 at 10m \{
        socket P1a 16A for a1
        socket P1b 16A
      }
      berth A1 at 25m cable 15m accepts 16A
      berth A2 at 4m cable 15m accepts 16A
      berth A3 at 12m cable 15m accepts 16A
    }

    """
  stdout = input.replace("P1b 16A", "P1b 16A for A3")
  expect run_assign(input) == CommandResult { exit_code: 1, stdout, stderr: "berth A2 now fails\n" }
}

test "--assign keeps a reservation that fails, and serves the other pontoon" with scenarios {
  input = """
    pontoon A length 30m \{
      pedestal P1 at 0m \{ socket P1a 16A for a1 }
      pedestal P2 at 20m \{ socket P2a 16A }
      berth A1 at 20m cable 5m accepts 16A
    }
    pontoon B length 30m \{
      berth Kåre at 4m cable 10m accepts 16A
      pedestal Q1 at 5m \{ socket Q1a 16A }
      pedestal Q2 at 9m \{ socket Q2a 16A }
    }

    """
  stdout = input.replace("Q1a 16A", "Q1a 16A for Kåre")
  stderr = "berth A1 still fails\n"
  expect run_assign(input) == CommandResult { exit_code: 1, stdout, stderr }
}

// ## The order of a berth's amperages

test "--assign gives each berth the amperage that it lists first, whatever its size"
    with scenarios {
  input = """
    pontoon A length 60m \{
      pedestal P1 at 10m \{ socket P1a 16A socket P1b 32A }
      pedestal P2 at 50m \{ socket P2a 32A socket P2b 16A }
      berth A1 at 12m cable 10m accepts 32A, 16A
      berth A2 at 48m cable 10m accepts 16A, 32A
    }

    """
  stdout = input.replace("P1b 32A", "P1b 32A for A1").replace("P2b 16A", "P2b 16A for A2")
  expect run_assign(input) == CommandResult { stdout }
}

test "--assign prefers the first amperage to a nearer socket" with scenarios {
  input = """
    pontoon A length 30m \{
      pedestal P1 at 20m \{ socket P1a 32A }
      finger F1 at 10m length 8m \{
        pedestal P2 at 5m \{ socket P2a 16A }
        berth A1 at 5m cable 15m accepts 32A, 16A
      }
    }

    """
  stdout = input.replace("P1a 32A", "P1a 32A for A1")
  expect run_assign(input) == CommandResult { stdout }
}

test "--assign goes on to the next amperage if the first is just out of reach" with scenarios {
  input = """
    pontoon A length 30m \{
      finger F1 at 10m length 8m \{ berth A1 at 6m cable 15.999m accepts 63A, 32A, 16A }
      finger F2 at 14m length 8m \{ pedestal P1 at 6m \{ socket P1a 63A } }
      pedestal P2 at 10m \{ socket P2a 16A }
      pedestal P3 at 2m \{ socket P3a 32A }
    }

    """
  stdout = input.replace("P3a 32A", "P3a 32A for A1")
  stderr = "berth A1 gets 32A, not 63A\n"
  expect run_assign(input) == CommandResult { stdout, stderr }
}

test "--assign moves no reservation for the sake of an earlier amperage" with scenarios {
  input = """
    pontoon A length 60m \{
      pedestal P1 at 10m \{ socket P1a 32A for A2 socket P1b 16A }
      pedestal P2 at 50m \{ socket P2a 32A socket P2b 16A for A3 }
      berth A1 at 9m cable 10m accepts 32A, 16A
      berth A2 at 14m cable 10m accepts 32A
      berth A3 at 52m cable 10m accepts 32A, 16A
    }

    """
  stdout = input.replace("P1b 16A", "P1b 16A for A1")
  stderr = "berth A1 gets 16A, not 32A\n"
  expect run_assign(input) == CommandResult { stdout, stderr }
}

test "--assign counts an amperage where it's first listed, and then takes the least cable"
    with scenarios {
  input = """
    pontoon A length 60m \{
      pedestal P1 at 10m \{ socket P1a 32A }
      pedestal P2 at 13m \{ socket P2a 16A }
      pedestal P3 at 20m \{ socket P3a 32A }
      berth A1 at 14m cable 20m accepts 32A, 16A, 32A
      berth A2 at 8m cable 20m accepts 32A, 16A
      berth A3 at 58m cable 20m accepts 32A, 16A
    }

    """
  stdout = input.replace("P1a 32A", "P1a 32A for A2").replace("P3a 32A", "P3a 32A for A1")
  expect run_assign(input)
    == CommandResult { exit_code: 1, stdout, stderr: "berth A3 still fails\n" }
}

test "--assign leaves out the berth that would take a step down, though it's nearer"
    with scenarios {
  input = """
    pontoon A length 30m \{
      pedestal P1 at 10m \{ socket P1a 32A }
      pedestal P2 at 20m \{ socket P2a 16A }
      berth A1 at 2m cable 8m accepts 32A
      berth A2 at 19m cable 10m accepts 32A, 16A
      berth A3 at 15m cable 10m accepts 16A, 32A
    }

    """
  stdout = input.replace("P1a 32A", "P1a 32A for A1").replace("P2a 16A", "P2a 16A for A3")
  stderr = "berth A2 still fails\n"
  expect run_assign(input) == CommandResult { exit_code: 1, stdout, stderr }
}

// ## Malformed files

test "--assign refuses a file just as a check does" with scenarios {
  twice = """
    pontoon A length 20m \{
      pedestal P1 at 5m \{
        socket P1a 16A for A1
        socket P1b 32A for a1
      }
      berth A1 at 5m cable 10m accepts 16A, 32A
    }

    """
  stderr = "-:4:24: socket P1a is already reserved for berth A1\n"
  expect run_assign(twice) == CommandResult { exit_code: 2, stderr }
  for file in ["malformed", "missing", "-"] { expect run_tool("--assign {file}") == run_tool(file) }
}
