import ./layout
import ./model { Outcome }
import ./samples

fn outcome_of(text: Str) -> Outcome {
  var output = List<u8>()
  passes = run(layout.read(text), piece => output.extend(piece))
  Outcome { report: output.into_text() else panic("the report is text"), passes }
}

test "the whole report agrees with a model that walks a step at a time" (_run: Int) {
  written = samples.draw()
  expect outcome_of(written.text) == model.outcome(written)
}
