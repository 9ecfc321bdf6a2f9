// Tests a check as a user runs it, from the file to the report and the exit code.
import sim
import server/scenarios { CommandResult }
import ./main { good, run_check, run_tool }
import ./model
import ./samples

// ## Verdicts

test "a marina whose berths all pass exits with 0" with scenarios {
  report = """
    PASS berth B: one suitable socket is in reach
      at 7.5m on finger F, with 10m of cable, accepts 16A or 32A
      socket: S (16A, pedestal P), 9.5m away, 0.5m to spare
        7.5m along finger F, from 7.5m to 0m
        2m along pontoon A, from 20m to 18m

    PASS: 1 berth checked, 0 failed

    """
  expect run_tool("good") == CommandResult { stdout: report }
  expect run_check(good) == CommandResult { stdout: report }
}

test "a berth can't use another pontoon's socket, and one failure fails the marina" with scenarios {
  island = `pontoon Z length 60m { berth C at 18m cable 99m accepts 16A }`
  ran = run_check("{island}\n{good}")
  expect ran.exit_code == 1 and ran.stderr == ""
  expect ran.stdout.starts_with("FAIL berth C: no suitable socket is in reach\n")
  expect ran.stdout.ends_with("\nFAIL: 2 berths checked, 1 failed\n")
}

test "a berth that reaches a socket of each of its amperages has two candidates" with scenarios {
  input = """
    pontoon A length 30m \{
      pedestal P1 at 10m \{ socket P1a 16A socket P1b 32A }
      berth A1 at 12m cable 10m accepts 32A, 16A
    }

    """
  stdout = """
    FAIL berth A1: 2 suitable sockets are in reach
      at 12m on pontoon A, with 10m of cable, accepts 32A or 16A
      candidate: P1a (16A, pedestal P1), 2m away, 8m to spare
        2m along pontoon A, from 12m to 10m
      candidate: P1b (32A, pedestal P1), 2m away, 8m to spare
        2m along pontoon A, from 12m to 10m
    
    FAIL: 1 berth checked, 1 failed

    """
  expect run_check(input) == CommandResult { exit_code: 1, stdout }
}

test "a berth with no socket is shown its nearest misses, or told that there are none"
    with scenarios {
  input = """
    pontoon A length 40m \{
      finger F1 at 20m length 12m \{ berth A1 at 10m cable 15m accepts 16A }
      finger F2 at 20m length 12m \{
        pedestal P1 at 10m \{ socket P1a 32A }
        berth A2 at 12m cable 1m accepts 63A
      }
      pedestal P2 at 0.25m \{ socket P2a 16A }
    }
    pontoon B length 10m \{ berth B1 at 0m cable 99m accepts 16A }

    """
  stdout = """
    FAIL berth A1: no suitable socket is in reach
      at 10m on finger F1, with 15m of cable, accepts 16A
      nearest miss: P1a (32A, pedestal P1), 20m away, 5m too far, wrong amperage
        10m along finger F1, from 10m to 0m
        0m along pontoon A, from 20m to 20m
        10m along finger F2, from 0m to 10m
      nearest suitable: P2a (16A, pedestal P2), 29.75m away, 14.75m too far
        10m along finger F1, from 10m to 0m
        19.75m along pontoon A, from 20m to 0.25m

    FAIL berth A2: no suitable socket is in reach
      at 12m on finger F2, with 1m of cable, accepts 63A
      nearest miss: P1a (32A, pedestal P1), 2m away, 1m too far, wrong amperage
        2m along finger F2, from 12m to 10m
      there is no suitable socket on pontoon A or its fingers

    FAIL berth B1: no suitable socket is in reach
      at 0m on pontoon B, with 99m of cable, accepts 16A
      there is no socket on pontoon B or its fingers

    FAIL: 3 berths checked, 3 failed

    """
  expect run_check(input) == CommandResult { exit_code: 1, stdout }
}

test "a marina with an empty pedestal and no berths passes" with scenarios {
  expect run_check("pontoon A length 30m \{ pedestal P1 at 30m \{} }\n")
    == CommandResult { stdout: "PASS: 0 berths checked, 0 failed\n" }
}

test "a generated file gets the model's report, or its problems, and their exit code" (_run: Int)
    with scenarios {
  written = samples.draw(flaw_percent: sim.one_of([0, 0, 5]))
  expected = if written.problems.is_empty() {
    outcome = model.outcome(written)
    CommandResult { exit_code: if outcome.passes { 0 } else { 1 }, stdout: outcome.report }
  } else {
    lines = written.problems.map(p => "-:{p.location.line}:{p.location.column}: {p.message}\n")
    CommandResult { exit_code: 2, stderr: lines.join("") }
  }

  expect run_check(written.text) == expected
}

// ## Shared sockets

test "berths that have the same socket pass, with a warning" with scenarios {
  input = """
    pontoon A length 60m \{
      pedestal P at 5m \{ socket S 16A socket T 32A }
      berth B at 0m cable 10m accepts 16A
      berth C at 5m cable 10m accepts 32A
      berth D at 9m cable 10m accepts 16A
    }
    """
  ran = run_check(input)
  expect ran.exit_code == 0
  expect ran.stdout.ends_with(
    "\n\nWARNING: socket S is shared by berths B, D\n"
      + "PASS: 3 berths checked, 0 failed, 1 socket shared\n"
  )
}

test "the last line says that a socket is shared, though every berth passes" with scenarios {
  input = """
    pontoon A length 30m \{
      pedestal P at 0m \{ socket S 16A }
      berth A1 at 1m cable 5m accepts 16A
      berth A2 at 2m cable 5m accepts 16A
    }

    """
  stdout = """
    PASS berth A1: one suitable socket is in reach
      at 1m on pontoon A, with 5m of cable, accepts 16A
      socket: S (16A, pedestal P), 1m away, 4m to spare
        1m along pontoon A, from 1m to 0m

    PASS berth A2: one suitable socket is in reach
      at 2m on pontoon A, with 5m of cable, accepts 16A
      socket: S (16A, pedestal P), 2m away, 3m to spare
        2m along pontoon A, from 2m to 0m

    WARNING: socket S is shared by berths A1, A2
    PASS: 2 berths checked, 0 failed, 1 socket shared

    """
  expect run_check(input) == CommandResult { stdout }
}

test "the last line counts the sockets that are shared, and not their berths" with scenarios {
  input = """
    pontoon A length 60m \{
      pedestal P1 at 0m \{ socket P1a 16A }
      pedestal P2 at 30m \{ socket P2a 16A }
      berth A1 at 1m cable 5m accepts 16A
      berth A2 at 2m cable 5m accepts 16A
      berth A3 at 3m cable 5m accepts 16A
      berth A4 at 29m cable 5m accepts 16A
      berth A5 at 32m cable 5m accepts 16A
      berth A6 at 60m cable 5m accepts 16A
    }

    """
  stdout = """
    PASS berth A1: one suitable socket is in reach
      at 1m on pontoon A, with 5m of cable, accepts 16A
      socket: P1a (16A, pedestal P1), 1m away, 4m to spare
        1m along pontoon A, from 1m to 0m

    PASS berth A2: one suitable socket is in reach
      at 2m on pontoon A, with 5m of cable, accepts 16A
      socket: P1a (16A, pedestal P1), 2m away, 3m to spare
        2m along pontoon A, from 2m to 0m

    PASS berth A3: one suitable socket is in reach
      at 3m on pontoon A, with 5m of cable, accepts 16A
      socket: P1a (16A, pedestal P1), 3m away, 2m to spare
        3m along pontoon A, from 3m to 0m

    PASS berth A4: one suitable socket is in reach
      at 29m on pontoon A, with 5m of cable, accepts 16A
      socket: P2a (16A, pedestal P2), 1m away, 4m to spare
        1m along pontoon A, from 29m to 30m

    PASS berth A5: one suitable socket is in reach
      at 32m on pontoon A, with 5m of cable, accepts 16A
      socket: P2a (16A, pedestal P2), 2m away, 3m to spare
        2m along pontoon A, from 32m to 30m

    FAIL berth A6: no suitable socket is in reach
      at 60m on pontoon A, with 5m of cable, accepts 16A
      nearest miss: P2a (16A, pedestal P2), 30m away, 25m too far
        30m along pontoon A, from 60m to 30m

    WARNING: socket P1a is shared by berths A1, A2, A3
    WARNING: socket P2a is shared by berths A4, A5
    FAIL: 6 berths checked, 1 failed, 2 sockets shared

    """
  expect run_check(input) == CommandResult { exit_code: 1, stdout }
}

// ## Reservations

test "reservations give each berth its own socket, and leave the rest to the others"
    with scenarios {
  input = """
    pontoon A length 30m \{
      berth A1 at 8m cable 15m accepts 16A
      pedestal P1 at 10m \{
        socket P1a 16A for a1
        socket P1b 16A for A2
        socket for 16A
      }
      finger F1 at 12m length 8m \{ berth A2 at 4m cable 6m accepts 16A }
      berth A3 at 15m cable 15m accepts 16A
    }
    """
  stdout = """
    PASS berth A1: one suitable socket is in reach
      at 8m on pontoon A, with 15m of cable, accepts 16A
      socket: P1a (16A, pedestal P1), 2m away, 13m to spare, reserved for A1
        2m along pontoon A, from 8m to 10m

    PASS berth A2: one suitable socket is in reach
      at 4m on finger F1, with 6m of cable, accepts 16A
      socket: P1b (16A, pedestal P1), 6m away, 0m to spare, reserved for A2
        4m along finger F1, from 4m to 0m
        2m along pontoon A, from 12m to 10m

    PASS berth A3: one suitable socket is in reach
      at 15m on pontoon A, with 15m of cable, accepts 16A
      socket: for (16A, pedestal P1), 5m away, 10m to spare
        5m along pontoon A, from 15m to 10m

    PASS: 3 berths checked, 0 failed

    """
  expect run_check(input) == CommandResult { stdout }
}

test "a reservation that's too far or of the wrong amperage fails, whatever else is near"
    with scenarios {
  input = """
    pontoon A length 40m \{
      pedestal P1 at 5m \{ socket P1a 16A socket P1b 32A for A2 }
      pedestal P2 at 30m \{ socket P2a 16A for A1 }
      berth A1 at 6m cable 10m accepts 16A
      berth A2 at 7m cable 10m accepts 16A
    }
    """
  stdout = """
    FAIL berth A1: its reserved socket does not fit
      at 6m on pontoon A, with 10m of cable, accepts 16A
      nearest miss: P2a (16A, pedestal P2), 24m away, 14m too far, reserved for A1
        24m along pontoon A, from 6m to 30m
      unreserved in reach: P1a (16A, pedestal P1), 1m away, 9m to spare
        1m along pontoon A, from 6m to 5m

    FAIL berth A2: its reserved socket does not fit
      at 7m on pontoon A, with 10m of cable, accepts 16A
      nearest miss: P1b (32A, pedestal P1), 2m away, 8m to spare, wrong amperage, reserved for A2
        2m along pontoon A, from 7m to 5m
      unreserved in reach: P1a (16A, pedestal P1), 2m away, 8m to spare
        2m along pontoon A, from 7m to 5m

    FAIL: 2 berths checked, 2 failed

    """
  expect run_check(input) == CommandResult { exit_code: 1, stdout }
}

test "a berth whose reservation fails is shown an unreserved socket that fits" with scenarios {
  input = """
    pontoon A length 30m \{
      pedestal P at 0m \{ socket S 16A for A1 }
      pedestal Q at 20m \{ socket T 16A }
      berth A1 at 20m cable 5m accepts 16A
    }

    """
  stdout = """
    FAIL berth A1: its reserved socket does not fit
      at 20m on pontoon A, with 5m of cable, accepts 16A
      nearest miss: S (16A, pedestal P), 20m away, 15m too far, reserved for A1
        20m along pontoon A, from 20m to 0m
      unreserved in reach: T (16A, pedestal Q), 0m away, 5m to spare
        0m along pontoon A, from 20m to 20m

    FAIL: 1 berth checked, 1 failed

    """
  expect run_check(input) == CommandResult { exit_code: 1, stdout }
}

test "a failed reservation is shown only the nearest free socket that fits, if any" with scenarios {
  input = """
    pontoon A length 60m \{
      pedestal P1 at 10m \{ socket P1a 32A for A1 socket P1b 16A for A2 socket P1c 63A }
      pedestal P2 at 16m \{ socket P2a 16A }
      finger F1 at 8m length 6m \{ pedestal P3 at 2m \{ socket P3a 16A socket P3b 16A } }
      berth A1 at 10m cable 10m accepts 16A
      berth A2 at 40m cable 23.999m accepts 16A
    }

    """
  stdout = """
    FAIL berth A1: its reserved socket does not fit
      at 10m on pontoon A, with 10m of cable, accepts 16A
      nearest miss: P1a (32A, pedestal P1), 0m away, 10m to spare, wrong amperage, reserved for A1
        0m along pontoon A, from 10m to 10m
      unreserved in reach: P3a (16A, pedestal P3), 4m away, 6m to spare
        2m along pontoon A, from 10m to 8m
        2m along finger F1, from 0m to 2m

    FAIL berth A2: its reserved socket does not fit
      at 40m on pontoon A, with 23.999m of cable, accepts 16A
      nearest miss: P1b (16A, pedestal P1), 30m away, 6.001m too far, reserved for A2
        30m along pontoon A, from 40m to 10m

    FAIL: 2 berths checked, 2 failed

    """
  expect run_check(input) == CommandResult { exit_code: 1, stdout }
}

test "another berth's socket can be the nearest miss" with scenarios {
  input = """
    pontoon A length 40m \{
      pedestal P1 at 5m \{ socket P1a 16A for A1 }
      pedestal P2 at 30m \{ socket P2a 16A }
      berth A1 at 4m cable 10m accepts 16A
      berth A2 at 7m cable 10m accepts 16A
    }
    """
  stdout = """
    PASS berth A1: one suitable socket is in reach
      at 4m on pontoon A, with 10m of cable, accepts 16A
      socket: P1a (16A, pedestal P1), 1m away, 9m to spare, reserved for A1
        1m along pontoon A, from 4m to 5m

    FAIL berth A2: no suitable socket is in reach
      at 7m on pontoon A, with 10m of cable, accepts 16A
      nearest miss: P1a (16A, pedestal P1), 2m away, 8m to spare, reserved for A1
        2m along pontoon A, from 7m to 5m
      nearest suitable: P2a (16A, pedestal P2), 23m away, 13m too far
        23m along pontoon A, from 7m to 30m

    FAIL: 2 berths checked, 1 failed

    """
  expect run_check(input) == CommandResult { exit_code: 1, stdout }
}

// ## Malformed files

test "a malformed file gets its problems and no verdicts, though its berth would pass"
    with scenarios {
  stderr = """
    malformed:2:17: P is at 61m, beyond the end of pontoon A, which is 60m long
    malformed:2:30: the name A is already used at line 1, column 9

    """
  expect run_tool("malformed") == CommandResult { exit_code: 2, stderr }
}

test "a bad reservation, an overrun and a repeated name are all reported, in order" with scenarios {
  input = """
    pontoon A length 30m \{
      pedestal P1 at 10m \{ socket P1a 16A for f1 }
      finger F1 at 30m length 8m \{
        berth A1 at 8.001m cable 10m accepts 16A
        berth p1A at 2m cable 10m accepts 16A
      }
    }

    """
  stderr = """
    -:2:43: F1 is a finger, not a berth
    -:4:17: A1 is at 8.001m, beyond the end of finger F1, which is 8m long
    -:5:11: the name p1A is already used at line 2, column 31

    """
  expect run_check(input) == CommandResult { exit_code: 2, stderr }
}

test "a berth inside a pedestal is told where that pedestal was opened" with scenarios {
  input = """
    pontoon A length 30m \{
      pedestal P1 at 10m \{ socket P1a 16A
      berth A1 at 12m cable 10m accepts 16A
    }

    """
  stderr = """
    -:3:3: a berth belongs in a pontoon or a finger, but this one is in pedestal P1, open since line 2

    """
  expect run_check(input) == CommandResult { exit_code: 2, stderr }
}

test "an empty file is malformed, but a pontoon may have no berths" with scenarios {
  stderr = "-:1:1: expected `pontoon`, found the end of the file\n"
  expect run_check("") == CommandResult { exit_code: 2, stderr }
  expect run_check(`pontoon A length 1m {}`)
    == CommandResult { stdout: "PASS: 0 berths checked, 0 failed\n" }
}

test "a socket can't be reserved for another pontoon's berth" with scenarios {
  input = """
    pontoon A length 20m \{
      pedestal P1 at 5m \{
        socket P1a 16A for B1
      }
    }
    pontoon B length 20m \{ berth B1 at 5m cable 10m accepts 16A }
    """
  stderr = "-:3:24: berth B1 is on pontoon B, but this socket is on pontoon A\n"
  expect run_check(input) == CommandResult { exit_code: 2, stderr }
}

test "a byte that isn't UTF-8 is refused, unless it's in a comment" with scenarios {
  latin_1_letter: List<u8> = [0xe5]
  expect run_check(concat([good, "# K", latin_1_letter])).exit_code == 0
  stderr = "-:1:9: expected a name made of letters, digits and - _ . /, found `K\u{fffd}`\n"
  expect run_check(concat(["pontoon K", latin_1_letter])) == CommandResult { exit_code: 2, stderr }
}

test "a comment ends with its line, even after a cut-off character" with scenarios {
  first_byte: List<u8> = [each(0xc3, 0xe5, 0xf0)]
  berth = "\nberth B at 0m cable 1m accepts 16A\n}"
  ran = run_check(concat([`pontoon A length 1m { # `, first_byte, berth]))
  expect ran.exit_code == 1 and ran.stdout.ends_with("FAIL: 1 berth checked, 1 failed\n")
}

test "a pasted space that can't be seen is shown in the message that refuses it" with scenarios {
  stderr = "-:1:11: expected `length`, found `length<U+200B>`\n"
  expect run_check("pontoon A length\u{200b} 1m \{}") == CommandResult { exit_code: 2, stderr }
}

test "a line break that only some editors show is refused, even in a comment" with scenarios {
  input = "pontoon A length 1m \{ # east\u{2028} berth B at 0m cable 1m accepts 16A\n}"
  expected = "`finger`, `pedestal`, `berth` or the `}` of pontoon A"
  expect run_check(input)
    == CommandResult { exit_code: 2, stderr: "-:1:29: expected {expected}, found `<U+2028>`\n" }
}
