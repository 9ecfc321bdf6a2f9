import ./layout
import ./model { Outcome }
import ./samples

fn outcome_of(text: Str) -> Outcome {
  var output = List<u8>()
  passes = run(layout.read(text), piece => output.extend(piece))
  Outcome { report: output.into_text() else panic("the report is text"), passes }
}

test "the whole report agrees with a model that walks a step at a time" (_run: Int) {
  written = samples.draw()
  expect outcome_of(written.text) == model.outcome(written)
}

// Sockets S and T, and these many berths for each. Berth X reaches both, so it has neither.
fn shared_by(s_count: Int, t_count: Int) -> Text {
  var text = `pontoon A length 9m { pedestal P at 0m { socket S 16A socket T 32A }`
  for index in 0..max(s_count, t_count) {
    if index < s_count { text.add(" berth S{index} at 0m cable 1m accepts 16A") }
    if index < t_count { text.add(" berth T{index} at 0m cable 1m accepts 32A") }
  }

  text + " berth X at 0m cable 1m accepts 16A, 32A }"
}

test "each shared socket gets one warning, which names all of its berths" {
  s_count = each(0, 1, 2, 3, 4, 300)
  t_count = each(0, 1, 2, 3)
  var expected = List<Text>()
  for (socket, count) in [("S", s_count), ("T", t_count)] {
    berths = List.filled_by(count, index => "{socket}{index}").join(", ")
    if count > 1 {
      expected.push("WARNING: socket {socket} is shared by berths {berths}")
    }
  }

  report = outcome_of(shared_by(s_count, t_count)).report
  expect report.lines().filter(line => line.starts_with("WARNING")).join("\n")
    == expected.join("\n")
}
