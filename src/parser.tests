import sim
import ./samples

const sample = """
  pontoon A length 60m \{
    berth B1 at 2m cable 15m accepts 16A, 32A
    finger F at 20m length 12m \{
      pedestal P at 4.5m \{ socket S1 16A socket S2 32A }
      berth B2 at 8m cable 5m accepts 16A
    }
    berth B3 at 30m cable 1m accepts 63A
  }
  pontoon Z length 9m \{}
  """

// The problem with a file, as LINE:COLUMN: MESSAGE.
fn refusal(text: Str) -> Text {
  _ = parse(text) catch e { return "{e.location.line}:{e.location.column}: {e.message}" }
  "none"
}

test "each thing is put on the walkway whose braces it's in" {
  pontoons = parse(sample)
  expect pontoons.map(pontoon => (pontoon.name.text.value, pontoon.length)) == [("A", 60), ("Z", 9)]

  pontoon = pontoons[0]
  finger = pontoon.fingers[0]
  expect finger.name == Name { text: Frozen.of("F"), location: Location { line: 3, column: 10 } }
  expect finger.junction == 20 and finger.length == 12
  expect pontoon.berths.map(berth => berth.place) == [
    Place { finger: none, position: 2 },
    Place { finger, position: 8 },
    Place { finger: none, position: 30 },
  ]
  expect pontoon.berths[0].cable == 15 and pontoon.berths[0].accepts == [16, 32]
  expect pontoon.pedestals.map(pedestal => pedestal.place) == [Place { finger, position: 4.5 }]
  expect pontoon.sockets.map(socket => socket.amperage) == [16, 32]
  expect pontoon.sockets.all(socket => socket.pedestal == pontoon.pedestals[0])
}

test "a socket may end with a berth's name, and `for` is still a name" {
  sockets = "socket S 16A for b1 socket for 16A socket T 32A for for socket U 16A"
  pontoon = parse("pontoon A length 9m \{ pedestal P at 0m \{\n{sockets} } }")[0]
  expect pontoon.sockets.map(socket => socket.name.text.value) == ["S", "for", "T", "U"]
  expect pontoon.sockets.map(socket => socket.reserved_for) == [
    Name { text: Frozen.of("b1"), location: Location { line: 2, column: 18 } },
    none,
    Name { text: Frozen.of("for"), location: Location { line: 2, column: 53 } },
    none,
  ]
}

test "`for` takes just one name" {
  start = "pontoon A length 9m \{ pedestal P at 0m \{\nsocket S 16A for"
  expect refusal(start) == "2:17: expected the berth's name, found the end of the file"
  expect refusal("{start} }") == "2:18: expected the berth's name, found `}`"
  expect refusal("{start} socket T 16A") == "2:18: expected the berth's name, found `socket`"
  expect refusal("{start} B, C") == "2:19: expected `socket` or the `}` of pedestal P, found `,`"
  expect refusal("{start} B for C")
    == "2:20: expected `socket` or the `}` of pedestal P, found `for`"
}

test "a brace without its partner is pointed out" {
  expect refusal(`pontoon A length 9m {`) == "1:21: the `\{` of pontoon A is never closed"
  expect refusal(`pontoon A length 9m {}}`) == "1:23: this `}` has nothing to close"
  expect refusal(`pontoon A length 9m }`) == "1:21: expected `\{`, found `}`"
  expect refusal(`pontoon A length 9m {{}}`)
    == "1:22: expected `finger`, `pedestal`, `berth` or the `}` of pontoon A, found `\{`"
}

test "a thing in the wrong place is told where it belongs" {
  expect refusal("berth B at 1m cable 1m accepts 16A")
    == "1:1: a berth belongs in a pontoon or a finger, but this one is outside a pontoon"
  expect refusal("pontoon A length 9m \{\nfinger F at 1m length 2m \{\n  finger G")
    == "3:3: a finger belongs in a pontoon, but this one is in finger F, open since line 2"
  expect refusal("pontoon A length 9m \{\npontoon B")
    == "2:1: a pontoon belongs outside all braces, but this one is in pontoon A, open since line 1"
  expect refusal("pontoon A length 9m \{\nsocket S 16A }")
    == "2:1: a socket belongs in a pedestal, but this one is in pontoon A, open since line 1"
}

test "a part that's left out is named" {
  expect refusal("# nothing yet\n") == "2:1: expected `pontoon`, found the end of the file"
  expect refusal(`pontoon A {}`) == "1:11: expected `length`, found `\{`"
  expect refusal(`pontoon A length 9m { berth B at 1m cable 2m }`)
    == "1:46: expected `accepts`, found `}`"
  expect refusal(`pontoon A length 9m { berth B at 1m cable 2m accepts 16A, }`)
    == "1:59: expected a whole amperage above zero, such as 16A, found `}`"
}

test "one brace more or fewer, anywhere, is refused" {
  for at, byte in sample.bytes {
    if byte is '{' | '}' { expect refusal(sample[..at] + sample[at + 1..]) != "none" }
    for brace in ["\{", "}"] {
      expect refusal(sample[..at] + brace + sample[at..]) != "none"
    }
  }
}

table opening(kind: Kind) -> Str {
  :pontoon  => `pontoon N length 9m {`
  :finger   => `finger N at 1m length 9m {`
  :pedestal => `pedestal N at 1m {`
  :berth    => `berth N at 1m cable 9m accepts 16A`
  :socket   => `socket N 16A`
}

// This is the spec's second paragraph.
table may_hold(outer: Kind?, inner: Kind) -> Bool {
  none                            | :pontoon            => true
  some(:pontoon)                  | :finger             => true
  some(:pontoon) or some(:finger) | :pedestal or :berth => true
  some(:pedestal)                 | :socket             => true
  _                               | _                   => false
}

// Tries every way to go on from a file that's right so far, by up to `lines_left` lines.
fn check_continuations(text: Str, open: [Kind], lines_left: Int) {
  expect (refusal(text) == "none") == (open.is_empty() and not text.is_empty())
  if lines_left == 0 { return }

  next_line = "{text.count("\n") + 1}:1: "
  if open.is_empty() {
    expect refusal("{text}}\n").starts_with(next_line)
  } else {
    check_continuations("{text}}\n", open[..open.size - 1], lines_left - 1)
  }

  for kind in Kind.all {
    longer = "{text}{opening(kind)}\n"
    if not may_hold(open.last(), kind) {
      expect refusal(longer).starts_with(next_line)
    } else if kind is :berth | :socket {
      check_continuations(longer, open, lines_left - 1)
    } else {
      check_continuations(longer, open + [kind], lines_left - 1)
    }
  }
}

test "every file of up to eight lines is read just when it nests as the spec says" {
  check_continuations("", [], 8)
}

test "a file is read as the marina that was written, with each line and column" (_run: Int) {
  written = samples.draw()
  expect parse(written.text) == written.as_written
}

// Where the problem with a file is, if it has one.
fn blamed_in(text: Str) -> Location? {
  _ = parse(text) catch e { return e.location }
  none
}

test "a stray word is blamed, wherever it's put" (_run: Int) {
  written = samples.draw()
  token = sim.one_of(written.tokens)
  text = "{written.text[..token.offset]} ? {written.text[token.offset..]}"
  expect blamed_in(text) == Location { ..token.location, column: token.location.column + 1 }
}

test "a line break that only some editors show is blamed, even in a comment" (_run: Int) {
  written = samples.draw()
  token = sim.one_of(written.tokens)
  lead = sim.one_of([" ", "#", "# £5 – Å "])
  expected = Location { ..token.location, column: token.location.column + lead.char_count() }
  for line_break in "\u{b}\u{c}\u{85}\u{2028}\u{2029}".chars {
    text = "{written.text[..token.offset]}{lead}{line_break}{written.text[token.offset..]}"
    expect blamed_in(text) == expected
  }
}

test "a file with any token left out or doubled is refused" (_run: Int) {
  written = samples.draw()
  token = sim.one_of(written.tokens)
  before = written.text[..token.offset]
  after = written.text[token.offset + token.text.size..]
  expect blamed_in("{before} {after}") is not none
  expect blamed_in("{before}{token.text} {token.text}{after}") is not none
}

test "a file that's cut short is blamed on its open brace, or on its end mid-item" (_run: Int) {
  written = samples.draw()
  token = sim.one_of(written.tokens[1..])
  is_between_items = token.text is "}" | "," | "for" or Kind.from_name(token.text) is not none
  expected: Location? = if is_between_items { token.inside } else { token.location }
  expect blamed_in(written.text[..token.offset]) == expected
}
