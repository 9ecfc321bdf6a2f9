// Tests the notices as `--assign` prints them.
import server/scenarios { CommandResult }
import ./main { run_assign, run_check }
import ./samples

test "--assign says that a berth that lost a shared socket now fails" with scenarios {
  input = """
    pontoon A length 30m \{
      pedestal P at 10m \{ socket S 16A }
      pedestal Q at 14m \{ socket T 16A }
      berth A1 at 5m cable 5m accepts 16A
      berth A2 at 11m cable 5m accepts 16A
      berth A3 at 13m cable 5m accepts 16A
      berth A4 at 6m cable 5m accepts 16A
    }

    """
  stdout = input.replace("S 16A", "S 16A for A4").replace("T 16A", "T 16A for A3")
  stderr = "berth A1 now fails\nberth A2 still fails\n"
  expect run_assign(input) == CommandResult { exit_code: 1, stdout, stderr }
}

test "--assign says when a berth gives up its first amperage" with scenarios {
  input = """
    pontoon A length 30m \{
      pedestal P at 0m \{ socket S 32A socket T 16A }
      berth A1 at 1m cable 20m accepts 32A, 16A
      berth A2 at 2m cable 20m accepts 32A
    }

    """
  stdout = input.replace("S 32A", "S 32A for A2").replace("T 16A", "T 16A for A1")
  stderr = "berth A1 gets 16A, not 32A\n"
  expect run_assign(input) == CommandResult { stdout, stderr }
}

test "--assign lists later amperages with failures, but not old reservations" with scenarios {
  input = """
    pontoon A length 60m \{
      pedestal P1 at 10m \{ socket P1a 16A socket P1b 16A for A4 }
      berth A1 at 50m cable 10m accepts 16A
      berth A2 at 12m cable 10m accepts 63A, 32A, 16A
      berth A3 at 55m cable 10m accepts 32A, 16A
      berth A4 at 9m cable 10m accepts 32A, 16A
    }

    """
  stdout = input.replace("P1a 16A", "P1a 16A for A2")
  stderr = "berth A1 still fails\nberth A2 gets 16A, not 63A\nberth A3 still fails\n"
  expect run_assign(input) == CommandResult { exit_code: 1, stdout, stderr }
}

// What a report says of each berth, in order. `socket_line` is only used if it passes.
data Entry { berth: Text, passes: Bool, first_amperage: Text, socket_line: Text }

fn entries_in(text: Str) -> List<Entry> {
  lines = text.lines()
  var entries = List<Entry>()
  for at, line in lines {
    [mark, "berth", berth] = line.cut(':').0.words().list() else continue
    accepted = lines[at + 1].cut_text(", accepts ").1 else panic("the facts come next")
    entries.push(Entry {
      berth,
      passes: mark == "PASS",
      first_amperage: accepted.cut(' ').0,
      socket_line: lines[at + 2],
    })
  }

  entries
}

// What --assign should say of a berth, going by checks of its input and its output.
fn news_of(before: Entry, after: Entry) -> Text? {
  if not after.passes {
    return if before.passes { "now fails" } else { "still fails" }
  }

  if before.passes and before.socket_line.contains(", reserved for ") { return none }
  given = (after.socket_line.cut('(').1 else panic("it has an amperage")).cut(',').0
  if given == after.first_amperage { none } else { "gets {given}, not {after.first_amperage}" }
}

test "--assign tells of just the berths that fail, or that it gave a later amperage" (_run: Int)
    with scenarios {
  written = samples.draw()
  ran = run_assign(written.text)
  checked = run_check(ran.stdout)
  before = entries_in(run_check(written.text).stdout)
  var expected = ""
  for at, after in entries_in(checked.stdout) {
    if news_of(before[at], after) is some(news) { expected.add("berth {after.berth} {news}\n") }
  }

  expect ran.stderr == expected
  expect ran.exit_code == checked.exit_code and checked.stderr == ""
  expect not checked.stdout.contains("WARNING")
}
