import sim
import ./samples

// The problems with a file, each as LINE:COLUMN: MESSAGE.
fn problems_in(lines: [Str]) -> List<Text> {
  _ = read(lines.join("\n")) catch e {
    return e.problems.map(p => "{p.location.line}:{p.location.column}: {p.message}")
  }

  []
}

test "both ends of a walkway are on it" {
  expect problems_in([
    `pontoon A length 20m {`,
    `berth B at 0m cable 1m accepts 16A`,
    `finger F at 20m length 30m { pedestal P at 30m {} }`,
    `}`,
  ]) == []
}

test "every position beyond its own walkway's end is reported, in the order of the file" {
  expect problems_in([
    `pontoon A length 20m {`,
    `berth B at 20.001m cable 1m accepts 16A`,
    `finger F at 21m length 5m {`,
    `  pedestal P at 6m {}`,
    `  berth C at 7m cable 1m accepts 16A`,
    `}`,
    `pedestal Q at 22m {}`,
    `}`,
  ])
    == [
      "2:12: B is at 20.001m, beyond the end of pontoon A, which is 20m long",
      "3:13: F is at 21m, beyond the end of pontoon A, which is 20m long",
      "4:17: P is at 6m, beyond the end of finger F, which is 5m long",
      "5:14: C is at 7m, beyond the end of finger F, which is 5m long",
      "7:15: Q is at 22m, beyond the end of pontoon A, which is 20m long",
    ]
}

test "a name is used once, whatever it names and whichever pontoon that's on" {
  expect problems_in([
    `pontoon A length 20m { berth X at 1m cable 1m accepts 16A`,
    `finger X at 1m length 5m {} }`,
    `pontoon X length 20m {`,
    `pedestal X at 1m { socket X 16A } }`,
  ])
    == ["2:8", "3:9", "4:10", "4:27"].map(at => {
      "{at}: the name X is already used at line 1, column 30"
    })
}

test "names that differ only in case, or in how an accent was typed, are the same" {
  again = each("KÅRE", "Ka\u{30a}re")
  expect problems_in([`pontoon Kåre length 1m {}`, "pontoon {again} length 1m \{}"])
    == ["2:9: the name {again} is already used at line 1, column 9"]
}

test "a reservation finds its berth, earlier or later, and takes its spelling" {
  text = """
    pontoon A length 9m \{
      berth Kåre at 0m cable 1m accepts 16A
      pedestal P at 0m \{ socket S 16A for b1 socket T 16A socket U 16A for KA\u{30a}RE }
      finger F at 0m length 1m \{ berth B1 at 0m cable 1m accepts 16A }
    }
    """
  sockets = read(text).pontoons[0].sockets
  expect sockets.filter_map(socket => socket.reserved_for?.text.value) == ["B1", "Kåre"]
}

test "a reservation that names no berth of its pontoon is told what it does name" {
  (name, message) = each(
    ("x", "there is no berth x on pontoon A or its fingers"),
    ("a", "A is a pontoon, not a berth"),
    ("f", "F is a finger, not a berth"),
    ("p", "P is a pedestal, not a berth"),
    ("s", "S is a socket, not a berth"),
    ("b", "berth B is on pontoon Z, but this socket is on pontoon A"),
  )
  expect problems_in([
    `pontoon A length 9m { pedestal P at 0m {`,
    "socket S 16A for {name}",
    "socket T 16A for {name} } }",
    `pontoon Z length 9m { finger F at 0m length 1m { berth B at 0m cable 1m accepts 16A } }`,
  ]) == ["2:18: {message}", "3:18: {message}"]
}

test "a berth's later reservations are reported, in order with the other problems" {
  expect problems_in([
    `pontoon A length 9m { pedestal P at 0m {`,
    `socket S 16A for b`,
    `socket s 32A for B }`,
    `pedestal Q at 10m { socket T 16A for b }`,
    `berth B at 11m cable 1m accepts 16A }`,
  ])
    == [
      "3:8: the name s is already used at line 2, column 8",
      "3:18: socket S is already reserved for berth B",
      "4:15: Q is at 10m, beyond the end of pontoon A, which is 9m long",
      "4:38: socket S is already reserved for berth B",
      "5:12: B is at 11m, beyond the end of pontoon A, which is 9m long",
    ]
}

test "a berth whose name is a repeat can still have a reservation" {
  expect problems_in([
    `pontoon A length 9m { pedestal X at 0m { socket S 16A for x }`,
    `berth X at 0m cable 1m accepts 16A }`,
  ]) == ["2:7: the name X is already used at line 1, column 32"]
}

test "only the first mistake in the grammar is reported, whatever else is wrong" {
  expect problems_in([`pontoon A length 1m { pedestal A at 2m {} }`, "}", "?"])
    == ["2:1: this `}` has nothing to close"]
}

expect problems_in(["}"]) == ["1:1: this `}` has nothing to close"]

test "a generated file gets just the problems that were put in it, each in its place" (_run: Int) {
  written = samples.draw(flaw_percent: sim.one_of([2, 10, 50]))
  if written.problems.is_empty() {
    expect read(written.text).pontoons == written.pontoons
  } else {
    expect read(written.text) fails Malformed { problems } and problems == written.problems
  }
}

test "a finger's long name isn't stored again for each of its sockets" {
  sockets = List.filled_by(500, index => "socket S{index} 16A").join(" ")
  finger = "finger {"F".repeat(20_000)} at 0m length 1m \{ pedestal P at 0m \{ {sockets} } }"
  text = "pontoon A length 1m \{ {finger} }"
  expect sim.bytes_allocated(() => { _ = read(text) }) < 100 * text.size
}

// The bytes that it takes to read a marina that has `count` of each thing, wherever it can be.
fn cost_of_reading(pontoon: Str, finger: Str, pedestal: Str, count: Size) -> Int {
  var on_pontoon = "", on_finger = "", on_pedestal = ""
  for index in 0..count {
    on_pontoon.add("finger F{index} at 0m length 1m \{} {pedestal_and_berth("p{index}")}")
    on_finger.add(pedestal_and_berth("f{index}"))
    on_pedestal.add("socket S{index} 16A\n")
  }

  on_finger.add("pedestal {pedestal} at 0m \{ {on_pedestal} }")
  on_pontoon.add("finger {finger} at 0m length 1m \{ {on_finger} }")
  text = "pontoon {pontoon} length 1m \{ {on_pontoon} }"
  sim.bytes_allocated(() => { _ = read(text) })
}

fn pedestal_and_berth(id: Str) -> Text {
  "pedestal P{id} at 0m \{ socket S{id} 16A } berth B{id} at 0m cable 1m accepts 16A\n"
}

test "a long name costs the same, however many things are on what it names" {
  long = "N".repeat(10_000)
  (pontoon, finger, pedestal) =
    each((long[..], "F", "P"), ("A", long[..], "P"), ("A", "F", long[..]))
  alone = cost_of_reading(pontoon, finger, pedestal, 0) - cost_of_reading("A", "F", "P", 0)
  crowded = cost_of_reading(pontoon, finger, pedestal, 50) - cost_of_reading("A", "F", "P", 50)
  expect crowded == alone
}
