// These tests run the real main on a simulated machine.
import sim
import server/scenarios { CommandResult, run_command, start_command }
import ./model
import ./samples

const good = """
  # Every part of the grammar is here.
  pontoon A length 60m \{
    pedestal P at 18m \{ socket S 16A socket T 63A }
    finger F at 20m length 12m \{
      berth B at 7.5m cable 10m accepts 16A, 32A
    }
  }
  """

const malformed = """
  pontoon A length 60m \{
    pedestal P at 61m \{ socket A 16A }
    berth B at 60m cable 10m accepts 16A
  }
  """

// For a test that needs the machine itself. It has the files `good` and `malformed`.
fn with_tool(scene: fn()) {
  scenarios.run(main, autostart: false, files: [("good", good), ("malformed", malformed)], scene)
}

// Runs one command, on a new machine.
fn run_tool(arguments: Str, input: [u8] = []) -> CommandResult {
  var ran: CommandResult? = none
  with_tool(() => ran = run_command(arguments, input: input))
  ran else panic("the scene has run")
}

fn run_check(input: [u8]) -> CommandResult { run_tool("-", input) }

fn run_assign(input: [u8]) -> CommandResult { run_tool("--assign -", input) }

test "a marina whose berths all pass exits with 0" with scenarios {
  report = """
    PASS berth B: one suitable socket is in reach
      at 7.5m on finger F, with 10m of cable, accepts 16A or 32A
      socket: S (16A, pedestal P), 9.5m away, 0.5m to spare
        7.5m along finger F, from 7.5m to 0m
        2m along pontoon A, from 20m to 18m

    PASS: 1 berth checked, 0 failed

    """
  expect run_tool("good") == CommandResult { stdout: report }
  expect run_check(good) == CommandResult { stdout: report }
}

test "a berth can't use another pontoon's socket, and one failure fails the marina" with scenarios {
  island = `pontoon Z length 60m { berth C at 18m cable 99m accepts 16A }`
  ran = run_check("{island}\n{good}")
  expect ran.exit_code == 1 and ran.stderr == ""
  expect ran.stdout.starts_with("FAIL berth C: no suitable socket is in reach\n")
  expect ran.stdout.ends_with("\nFAIL: 2 berths checked, 1 failed\n")
}

test "a malformed file gets its problems and no verdicts, though its berth would pass"
    with scenarios {
  stderr = """
    malformed:2:17: P is at 61m, beyond the end of pontoon A, which is 60m long
    malformed:2:30: the name A is already used at line 1, column 9

    """
  expect run_tool("malformed") == CommandResult { exit_code: 2, stderr }
}

test "berths that have the same socket pass, with a warning" with scenarios {
  input = """
    pontoon A length 60m \{
      pedestal P at 5m \{ socket S 16A socket T 32A }
      berth B at 0m cable 10m accepts 16A
      berth C at 5m cable 10m accepts 32A
      berth D at 9m cable 10m accepts 16A
    }
    """
  ran = run_check(input)
  expect ran.exit_code == 0
  expect ran.stdout.ends_with(
    "\n\nWARNING: socket S is shared by berths B, D\n"
      + "PASS: 3 berths checked, 0 failed, 1 socket shared\n"
  )
}

test "the last line doesn't hide a shared socket" with scenarios {
  input = """
    pontoon A length 30m \{
      pedestal P at 0m \{ socket S 16A }
      berth A1 at 1m cable 5m accepts 16A
      berth A2 at 2m cable 5m accepts 16A
    }

    """
  stdout = """
    PASS berth A1: one suitable socket is in reach
      at 1m on pontoon A, with 5m of cable, accepts 16A
      socket: S (16A, pedestal P), 1m away, 4m to spare
        1m along pontoon A, from 1m to 0m

    PASS berth A2: one suitable socket is in reach
      at 2m on pontoon A, with 5m of cable, accepts 16A
      socket: S (16A, pedestal P), 2m away, 3m to spare
        2m along pontoon A, from 2m to 0m

    WARNING: socket S is shared by berths A1, A2
    PASS: 2 berths checked, 0 failed, 1 socket shared

    """
  expect run_check(input) == CommandResult { stdout }
}

test "the last line counts the sockets that are shared, and not their berths" with scenarios {
  input = """
    pontoon A length 60m \{
      pedestal P1 at 0m \{ socket P1a 16A }
      pedestal P2 at 30m \{ socket P2a 16A }
      berth A1 at 1m cable 5m accepts 16A
      berth A2 at 2m cable 5m accepts 16A
      berth A3 at 3m cable 5m accepts 16A
      berth A4 at 29m cable 5m accepts 16A
      berth A5 at 32m cable 5m accepts 16A
      berth A6 at 60m cable 5m accepts 16A
    }

    """
  stdout = """
    PASS berth A1: one suitable socket is in reach
      at 1m on pontoon A, with 5m of cable, accepts 16A
      socket: P1a (16A, pedestal P1), 1m away, 4m to spare
        1m along pontoon A, from 1m to 0m

    PASS berth A2: one suitable socket is in reach
      at 2m on pontoon A, with 5m of cable, accepts 16A
      socket: P1a (16A, pedestal P1), 2m away, 3m to spare
        2m along pontoon A, from 2m to 0m

    PASS berth A3: one suitable socket is in reach
      at 3m on pontoon A, with 5m of cable, accepts 16A
      socket: P1a (16A, pedestal P1), 3m away, 2m to spare
        3m along pontoon A, from 3m to 0m

    PASS berth A4: one suitable socket is in reach
      at 29m on pontoon A, with 5m of cable, accepts 16A
      socket: P2a (16A, pedestal P2), 1m away, 4m to spare
        1m along pontoon A, from 29m to 30m

    PASS berth A5: one suitable socket is in reach
      at 32m on pontoon A, with 5m of cable, accepts 16A
      socket: P2a (16A, pedestal P2), 2m away, 3m to spare
        2m along pontoon A, from 32m to 30m

    FAIL berth A6: no suitable socket is in reach
      at 60m on pontoon A, with 5m of cable, accepts 16A
      nearest miss: P2a (16A, pedestal P2), 30m away, 25m too far
        30m along pontoon A, from 60m to 30m

    WARNING: socket P1a is shared by berths A1, A2, A3
    WARNING: socket P2a is shared by berths A4, A5
    FAIL: 6 berths checked, 1 failed, 2 sockets shared

    """
  expect run_check(input) == CommandResult { exit_code: 1, stdout }
}

test "an empty file is malformed, but a pontoon may have no berths" with scenarios {
  stderr = "-:1:1: expected `pontoon`, found the end of the file\n"
  expect run_check("") == CommandResult { exit_code: 2, stderr }
  expect run_check(`pontoon A length 1m {}`)
    == CommandResult { stdout: "PASS: 0 berths checked, 0 failed\n" }
}

test "a byte that isn't UTF-8 is refused, unless it's in a comment" with scenarios {
  latin_1_letter: List<u8> = [0xe5]
  expect run_check(concat([good, "# K", latin_1_letter])).exit_code == 0
  stderr = "-:1:9: expected a name made of letters, digits and - _ . /, found `K\u{fffd}`\n"
  expect run_check(concat(["pontoon K", latin_1_letter])) == CommandResult { exit_code: 2, stderr }
}

test "a cut-off character in a comment doesn't hide the next line" with scenarios {
  first_byte: List<u8> = [each(0xc3, 0xe5, 0xf0)]
  berth = "\nberth B at 0m cable 1m accepts 16A\n}"
  ran = run_check(concat([`pontoon A length 1m { # `, first_byte, berth]))
  expect ran.exit_code == 1 and ran.stdout.ends_with("FAIL: 1 berth checked, 1 failed\n")
}

test "a line break in a file's name doesn't split its messages" with scenarios {
  with_tool(() => {
    scenarios.write_file("a\nb", "}")
    stderr = "a\u{fffd}b:1:1: this `}` has nothing to close\n"
    expect run_command("'a\nb'") == CommandResult { exit_code: 2, stderr }
  })
}

test "a file has to be named, and has to be there" with scenarios {
  expect run_tool("").exit_code == 2
  expect run_tool("x")
    == CommandResult { exit_code: 2, stderr: "pontoon: \"x\": no such file or folder\n" }
  expect run_tool("--help").stdout.contains("usage")
}

test "a reader that goes away ends the tool with 141" with scenarios {
  with_tool(() => {
    process = start_command("good")
    process.close_output()
    expect process.wait_for_exit(1m) == 141
  })
}

test "a generated file gets the model's report, or its problems, and their exit code" (_run: Int)
    with scenarios {
  written = samples.draw(flaw_percent: sim.one_of([0, 0, 5]))
  expected = if written.problems.is_empty() {
    outcome = model.outcome(written)
    CommandResult { exit_code: if outcome.passes { 0 } else { 1 }, stdout: outcome.report }
  } else {
    lines = written.problems.map(p => "-:{p.location.line}:{p.location.column}: {p.message}\n")
    CommandResult { exit_code: 2, stderr: lines.join("") }
  }

  expect run_check(written.text) == expected
}

test "a pasted space that can't be seen is shown in the message that refuses it" with scenarios {
  stderr = "-:1:11: expected `length`, found `length<U+200B>`\n"
  expect run_check("pontoon A length\u{200b} 1m \{}") == CommandResult { exit_code: 2, stderr }
}

test "a berth that an editor shows below a comment isn't passed unchecked" with scenarios {
  input = "pontoon A length 1m \{ # east\u{2028} berth B at 0m cable 1m accepts 16A\n}"
  expected = "`finger`, `pedestal`, `berth` or the `}` of pontoon A"
  expect run_check(input)
    == CommandResult { exit_code: 2, stderr: "-:1:29: expected {expected}, found `<U+2028>`\n" }
}

test "reservations give each berth its own socket, and leave the rest to the others"
    with scenarios {
  input = """
    pontoon A length 30m \{
      berth A1 at 8m cable 15m accepts 16A
      pedestal P1 at 10m \{
        socket P1a 16A for a1
        socket P1b 16A for A2
        socket for 16A
      }
      finger F1 at 12m length 8m \{ berth A2 at 4m cable 6m accepts 16A }
      berth A3 at 15m cable 15m accepts 16A
    }
    """
  stdout = """
    PASS berth A1: one suitable socket is in reach
      at 8m on pontoon A, with 15m of cable, accepts 16A
      socket: P1a (16A, pedestal P1), 2m away, 13m to spare, reserved for A1
        2m along pontoon A, from 8m to 10m

    PASS berth A2: one suitable socket is in reach
      at 4m on finger F1, with 6m of cable, accepts 16A
      socket: P1b (16A, pedestal P1), 6m away, 0m to spare, reserved for A2
        4m along finger F1, from 4m to 0m
        2m along pontoon A, from 12m to 10m

    PASS berth A3: one suitable socket is in reach
      at 15m on pontoon A, with 15m of cable, accepts 16A
      socket: for (16A, pedestal P1), 5m away, 10m to spare
        5m along pontoon A, from 15m to 10m

    PASS: 3 berths checked, 0 failed

    """
  expect run_check(input) == CommandResult { stdout }
}

test "a reservation that's too far or of the wrong amperage fails, whatever else is near"
    with scenarios {
  input = """
    pontoon A length 40m \{
      pedestal P1 at 5m \{ socket P1a 16A socket P1b 32A for A2 }
      pedestal P2 at 30m \{ socket P2a 16A for A1 }
      berth A1 at 6m cable 10m accepts 16A
      berth A2 at 7m cable 10m accepts 16A
    }
    """
  stdout = """
    FAIL berth A1: its reserved socket does not fit
      at 6m on pontoon A, with 10m of cable, accepts 16A
      nearest miss: P2a (16A, pedestal P2), 24m away, 14m too far, reserved for A1
        24m along pontoon A, from 6m to 30m
      unreserved in reach: P1a (16A, pedestal P1), 1m away, 9m to spare
        1m along pontoon A, from 6m to 5m

    FAIL berth A2: its reserved socket does not fit
      at 7m on pontoon A, with 10m of cable, accepts 16A
      nearest miss: P1b (32A, pedestal P1), 2m away, 8m to spare, wrong amperage, reserved for A2
        2m along pontoon A, from 7m to 5m
      unreserved in reach: P1a (16A, pedestal P1), 2m away, 8m to spare
        2m along pontoon A, from 7m to 5m

    FAIL: 2 berths checked, 2 failed

    """
  expect run_check(input) == CommandResult { exit_code: 1, stdout }
}

test "a stale reservation doesn't hide a free socket" with scenarios {
  input = """
    pontoon A length 30m \{
      pedestal P at 0m \{ socket S 16A for A1 }
      pedestal Q at 20m \{ socket T 16A }
      berth A1 at 20m cable 5m accepts 16A
    }

    """
  stdout = """
    FAIL berth A1: its reserved socket does not fit
      at 20m on pontoon A, with 5m of cable, accepts 16A
      nearest miss: S (16A, pedestal P), 20m away, 15m too far, reserved for A1
        20m along pontoon A, from 20m to 0m
      unreserved in reach: T (16A, pedestal Q), 0m away, 5m to spare
        0m along pontoon A, from 20m to 20m

    FAIL: 1 berth checked, 1 failed

    """
  expect run_check(input) == CommandResult { exit_code: 1, stdout }
}

test "a failed reservation is shown only the nearest free socket that fits, if any" with scenarios {
  input = """
    pontoon A length 60m \{
      pedestal P1 at 10m \{ socket P1a 32A for A1 socket P1b 16A for A2 socket P1c 63A }
      pedestal P2 at 16m \{ socket P2a 16A }
      finger F1 at 8m length 6m \{ pedestal P3 at 2m \{ socket P3a 16A socket P3b 16A } }
      berth A1 at 10m cable 10m accepts 16A
      berth A2 at 40m cable 23.999m accepts 16A
    }

    """
  stdout = """
    FAIL berth A1: its reserved socket does not fit
      at 10m on pontoon A, with 10m of cable, accepts 16A
      nearest miss: P1a (32A, pedestal P1), 0m away, 10m to spare, wrong amperage, reserved for A1
        0m along pontoon A, from 10m to 10m
      unreserved in reach: P3a (16A, pedestal P3), 4m away, 6m to spare
        2m along pontoon A, from 10m to 8m
        2m along finger F1, from 0m to 2m

    FAIL berth A2: its reserved socket does not fit
      at 40m on pontoon A, with 23.999m of cable, accepts 16A
      nearest miss: P1b (16A, pedestal P1), 30m away, 6.001m too far, reserved for A2
        30m along pontoon A, from 40m to 10m

    FAIL: 2 berths checked, 2 failed

    """
  expect run_check(input) == CommandResult { exit_code: 1, stdout }
}

test "another berth's socket can be the nearest miss" with scenarios {
  input = """
    pontoon A length 40m \{
      pedestal P1 at 5m \{ socket P1a 16A for A1 }
      pedestal P2 at 30m \{ socket P2a 16A }
      berth A1 at 4m cable 10m accepts 16A
      berth A2 at 7m cable 10m accepts 16A
    }
    """
  stdout = """
    PASS berth A1: one suitable socket is in reach
      at 4m on pontoon A, with 10m of cable, accepts 16A
      socket: P1a (16A, pedestal P1), 1m away, 9m to spare, reserved for A1
        1m along pontoon A, from 4m to 5m

    FAIL berth A2: no suitable socket is in reach
      at 7m on pontoon A, with 10m of cable, accepts 16A
      nearest miss: P1a (16A, pedestal P1), 2m away, 8m to spare, reserved for A1
        2m along pontoon A, from 7m to 5m
      nearest suitable: P2a (16A, pedestal P2), 23m away, 13m too far
        23m along pontoon A, from 7m to 30m

    FAIL: 2 berths checked, 1 failed

    """
  expect run_check(input) == CommandResult { exit_code: 1, stdout }
}

test "a socket can't be reserved for another pontoon's berth" with scenarios {
  input = """
    pontoon A length 20m \{
      pedestal P1 at 5m \{
        socket P1a 16A for B1
      }
    }
    pontoon B length 20m \{ berth B1 at 5m cable 10m accepts 16A }
    """
  stderr = "-:3:24: berth B1 is on pontoon B, but this socket is on pontoon A\n"
  expect run_check(input) == CommandResult { exit_code: 2, stderr }
}

test "--assign serves the most berths, and keeps comments, gaps and line ends" with scenarios {
  input = [
    "# A1 is nearer to P1, but A2 can reach nothing else.",
    `pontoon A length 30m {`,
    `  pedestal P1 at 10m { socket P1a 16A}`,
    `  pedestal P2 at 20m {`,
    "    socket P2a\t16A  # by the gate",
    "  }",
    "  berth A1 at 11m cable 10m accepts 16A",
    "  berth A2 at 4m cable 10m accepts 16A",
    "}",
  ].join("\r\n")
  stdout = input.replace("P1a 16A", "P1a 16A for A2").replace("P2a\t16A", "P2a\t16A for A1")
  expect run_assign(input) == CommandResult { stdout }
}

test "--assign takes the least cable, and leaves the file as it was" with scenarios {
  dock = """
    pontoon A length 30m \{
      pedestal P1 at 10m \{ socket P1a 16A }
      pedestal P2 at 20m \{ socket P2a 16A socket P2b 63A }
      berth A1 at 14m cable 20m accepts 16A
      finger F1 at 8m length 6m \{ berth A2 at 3m cable 20m accepts 16A }
    }

    """
  stdout = dock.replace("P1a 16A", "P1a 16A for A2").replace("P2a 16A", "P2a 16A for A1")
  with_tool(() => {
    scenarios.write_file("dock", dock)
    expect run_command("--assign dock") == CommandResult { stdout }
    expect scenarios.read_file("dock") == dock
  })
}

test "--assign keeps a reservation, and names the berth that's left out" with scenarios {
  input = """
    pontoon A length 30m \{
      pedestal P1 at 10m \{
        socket P1a 16A for a1
        socket P1b 16A
      }
      berth A1 at 25m cable 15m accepts 16A
      berth A2 at 4m cable 15m accepts 16A
      berth A3 at 12m cable 15m accepts 16A
    }

    """
  stdout = input.replace("P1b 16A", "P1b 16A for A3")
  expect run_assign(input) == CommandResult { exit_code: 1, stdout, stderr: "berth A2 now fails\n" }
}

test "--assign leaves a berth that passed its socket" with scenarios {
  input = """
    pontoon A length 30m \{
      pedestal P at 10m \{ socket S 16A }
      pedestal Q at 14m \{ socket T 16A }
      berth A1 at 5m cable 5m accepts 16A
      berth A2 at 11m cable 5m accepts 16A
      berth A3 at 13m cable 5m accepts 16A
    }

    """
  stdout = input.replace("S 16A", "S 16A for A1").replace("T 16A", "T 16A for A3")
  stderr = "berth A2 still fails\n"
  expect run_assign(input) == CommandResult { exit_code: 1, stdout, stderr }
}

test "--assign says that a berth that lost a shared socket now fails" with scenarios {
  input = """
    pontoon A length 30m \{
      pedestal P at 10m \{ socket S 16A }
      pedestal Q at 14m \{ socket T 16A }
      berth A1 at 5m cable 5m accepts 16A
      berth A2 at 11m cable 5m accepts 16A
      berth A3 at 13m cable 5m accepts 16A
      berth A4 at 6m cable 5m accepts 16A
    }

    """
  stdout = input.replace("S 16A", "S 16A for A4").replace("T 16A", "T 16A for A3")
  stderr = "berth A1 now fails\nberth A2 still fails\n"
  expect run_assign(input) == CommandResult { exit_code: 1, stdout, stderr }
}

test "--assign gives each berth the amperage that it lists first, whatever its size"
    with scenarios {
  input = """
    pontoon A length 60m \{
      pedestal P1 at 10m \{ socket P1a 16A socket P1b 32A }
      pedestal P2 at 50m \{ socket P2a 32A socket P2b 16A }
      berth A1 at 12m cable 10m accepts 32A, 16A
      berth A2 at 48m cable 10m accepts 16A, 32A
    }

    """
  stdout = input.replace("P1b 32A", "P1b 32A for A1").replace("P2b 16A", "P2b 16A for A2")
  expect run_assign(input) == CommandResult { stdout }
}

test "--assign prefers the first amperage to a nearer socket" with scenarios {
  input = """
    pontoon A length 30m \{
      pedestal P1 at 20m \{ socket P1a 32A }
      finger F1 at 10m length 8m \{
        pedestal P2 at 5m \{ socket P2a 16A }
        berth A1 at 5m cable 15m accepts 32A, 16A
      }
    }

    """
  stdout = input.replace("P1a 32A", "P1a 32A for A1")
  expect run_assign(input) == CommandResult { stdout }
}

test "--assign goes on to the next amperage if the first is just out of reach" with scenarios {
  input = """
    pontoon A length 30m \{
      finger F1 at 10m length 8m \{ berth A1 at 6m cable 15.999m accepts 63A, 32A, 16A }
      finger F2 at 14m length 8m \{ pedestal P1 at 6m \{ socket P1a 63A } }
      pedestal P2 at 10m \{ socket P2a 16A }
      pedestal P3 at 2m \{ socket P3a 32A }
    }

    """
  stdout = input.replace("P3a 32A", "P3a 32A for A1")
  stderr = "berth A1 gets 32A, not 63A\n"
  expect run_assign(input) == CommandResult { stdout, stderr }
}

test "--assign moves no reservation for the sake of an earlier amperage" with scenarios {
  input = """
    pontoon A length 60m \{
      pedestal P1 at 10m \{ socket P1a 32A for A2 socket P1b 16A }
      pedestal P2 at 50m \{ socket P2a 32A socket P2b 16A for A3 }
      berth A1 at 9m cable 10m accepts 32A, 16A
      berth A2 at 14m cable 10m accepts 32A
      berth A3 at 52m cable 10m accepts 32A, 16A
    }

    """
  stdout = input.replace("P1b 16A", "P1b 16A for A1")
  stderr = "berth A1 gets 16A, not 32A\n"
  expect run_assign(input) == CommandResult { stdout, stderr }
}

test "--assign counts an amperage where it's first listed, and then takes the least cable"
    with scenarios {
  input = """
    pontoon A length 60m \{
      pedestal P1 at 10m \{ socket P1a 32A }
      pedestal P2 at 13m \{ socket P2a 16A }
      pedestal P3 at 20m \{ socket P3a 32A }
      berth A1 at 14m cable 20m accepts 32A, 16A, 32A
      berth A2 at 8m cable 20m accepts 32A, 16A
      berth A3 at 58m cable 20m accepts 32A, 16A
    }

    """
  stdout = input.replace("P1a 32A", "P1a 32A for A2").replace("P3a 32A", "P3a 32A for A1")
  expect run_assign(input)
    == CommandResult { exit_code: 1, stdout, stderr: "berth A3 still fails\n" }
}

test "--assign says when a berth gives up its first amperage" with scenarios {
  input = """
    pontoon A length 30m \{
      pedestal P at 0m \{ socket S 32A socket T 16A }
      berth A1 at 1m cable 20m accepts 32A, 16A
      berth A2 at 2m cable 20m accepts 32A
    }

    """
  stdout = input.replace("S 32A", "S 32A for A2").replace("T 16A", "T 16A for A1")
  stderr = "berth A1 gets 16A, not 32A\n"
  expect run_assign(input) == CommandResult { stdout, stderr }
}

test "--assign lists later amperages with failures, but not old reservations" with scenarios {
  input = """
    pontoon A length 60m \{
      pedestal P1 at 10m \{ socket P1a 16A socket P1b 16A for A4 }
      berth A1 at 50m cable 10m accepts 16A
      berth A2 at 12m cable 10m accepts 63A, 32A, 16A
      berth A3 at 55m cable 10m accepts 32A, 16A
      berth A4 at 9m cable 10m accepts 32A, 16A
    }

    """
  stdout = input.replace("P1a 16A", "P1a 16A for A2")
  stderr = "berth A1 still fails\nberth A2 gets 16A, not 63A\nberth A3 still fails\n"
  expect run_assign(input) == CommandResult { exit_code: 1, stdout, stderr }
}

test "a check doesn't choose between a berth's amperages" with scenarios {
  input = """
    pontoon A length 30m \{
      pedestal P1 at 10m \{ socket P1a 16A socket P1b 32A }
      berth A1 at 12m cable 10m accepts 32A, 16A
    }

    """
  stdout = """
    FAIL berth A1: 2 suitable sockets are in reach
      at 12m on pontoon A, with 10m of cable, accepts 32A or 16A
      candidate: P1a (16A, pedestal P1), 2m away, 8m to spare
        2m along pontoon A, from 12m to 10m
      candidate: P1b (32A, pedestal P1), 2m away, 8m to spare
        2m along pontoon A, from 12m to 10m
    
    FAIL: 1 berth checked, 1 failed

    """
  expect run_check(input) == CommandResult { exit_code: 1, stdout }
}

test "--assign refuses a file just as a check does" with scenarios {
  twice = """
    pontoon A length 20m \{
      pedestal P1 at 5m \{
        socket P1a 16A for A1
        socket P1b 32A for a1
      }
      berth A1 at 5m cable 10m accepts 16A, 32A
    }

    """
  stderr = "-:4:24: socket P1a is already reserved for berth A1\n"
  expect run_assign(twice) == CommandResult { exit_code: 2, stderr }
  for file in ["malformed", "missing", "-"] { expect run_tool("--assign {file}") == run_tool(file) }
}

test "--assign exits with 3 if its reader goes away" with scenarios {
  with_tool(() => {
    process = start_command("--assign good")
    process.close_output()
    expect process.wait_for_exit(1m) == 3
  })
}

// What a report says of each berth, in order. `socket_line` is only used if it passes.
data Entry { berth: Text, passes: Bool, first_amperage: Text, socket_line: Text }

fn entries_in(text: Str) -> List<Entry> {
  lines = text.lines()
  var entries = List<Entry>()
  for at, line in lines {
    [mark, "berth", berth] = line.cut(':').0.words().list() else continue
    accepted = lines[at + 1].cut_text(", accepts ").1 else panic("the facts come next")
    entries.push(Entry {
      berth,
      passes: mark == "PASS",
      first_amperage: accepted.cut(' ').0,
      socket_line: lines[at + 2],
    })
  }

  entries
}

// What --assign should say of a berth, going by checks of its input and its output.
fn news_of(before: Entry, after: Entry) -> Text? {
  if not after.passes {
    return if before.passes { "now fails" } else { "still fails" }
  }

  if before.passes and before.socket_line.contains(", reserved for ") { return none }
  given = (after.socket_line.cut('(').1 else panic("it has an amperage")).cut(',').0
  if given == after.first_amperage { none } else { "gets {given}, not {after.first_amperage}" }
}

test "--assign tells of just the berths that fail, or that it gave a later amperage" (_run: Int)
    with scenarios {
  written = samples.draw()
  ran = run_assign(written.text)
  checked = run_check(ran.stdout)
  before = entries_in(run_check(written.text).stdout)
  var expected = ""
  for at, after in entries_in(checked.stdout) {
    if news_of(before[at], after) is some(news) { expected.add("berth {after.berth} {news}\n") }
  }

  expect ran.stderr == expected
  expect ran.exit_code == checked.exit_code and checked.stderr == ""
  expect not checked.stdout.contains("WARNING")
}

test "the help has an example of a reservation, and of --assign" with scenarios {
  help = run_tool("--help").stdout
  expect help.contains("socket P1a 16A for A1") and help.contains("pontoon --assign dock.marina")
}

test "the help says what the order of a berth's amperages means" with scenarios {
  expect run_tool("--help").stdout.contains("order of preference")
}

test "the help says that --assign's output must go to a new file, and why" with scenarios {
  help = run_tool("--help").stdout
  expect help.contains("must go to a new file") and help.contains("would empty the input")
}

test "the help explains a failed reservation, a shared socket and --assign's messages"
    with scenarios {
  topics = ["nearest unreserved", "last line", "keeps its", "now fails", "still fails", "not 32A"]
  help = run_tool("--help").stdout
  for topic in topics { expect help.contains(topic) }
}
