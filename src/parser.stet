// Reads the nesting of a layout file. README.md has the grammar.
//
// It stops at the first mistake, since after that it can't tell what's inside what.
import ./marina {
  Berth, Finger, Kind, Length, Location, Name, Pedestal, Place, Pontoon, Problem, Socket,
}
import ./tokens { Token, Tokens }
import ./values

// A pair of braces, and what it belongs to.
type Block { kind: Kind, name: Name, opened_at: Location }

pub fn parse(text: Str) -> List<Pontoon> {
  var input = Tokens(text), pontoons = List<Pontoon>()
  while pontoons.is_empty() or not input.peek().text.is_empty() {
    token = input.next()
    if token.text == "}" {
      fail Problem { location: token.location, message: "this `}` has nothing to close" }
    }

    kind = Kind.from_name(token.text) else fail values.unexpected(token, "`pontoon`")
    if kind is not :pontoon { fail misplaced(token, kind, "outside a pontoon") }
    pontoons.push(parse_pontoon(edit input))
  }

  pontoons
}

fn parse_pontoon(edit input: Tokens) -> Pontoon {
  name = values.name(input.next(), :pontoon)
  var pontoon = Pontoon { name, length: values.length(value_of(edit input, "length")) }
  parse_walkway(edit input, edit pontoon, finger: none)
  pontoon
}

fn parse_finger(edit input: Tokens, edit pontoon: Pontoon) {
  name = values.name(input.next(), :finger)
  (junction, position_written_at) = parse_position(edit input)
  length = values.length(value_of(edit input, "length"))
  finger = Finger { name, junction, length, position_written_at }
  pontoon.fingers.push(finger)
  parse_walkway(edit input, edit pontoon, finger)
}

// Reads the braces of a finger, or of the pontoon itself if there's no finger.
fn parse_walkway(edit input: Tokens, edit pontoon: Pontoon, finger: Finger?) {
  block = match finger {
    some(inner) => open_block(edit input, :finger, inner.name)
    none => open_block(edit input, :pontoon, pontoon.name)
  }

  while next_in(edit input, block) is some(token) {
    match Kind.from_name(token.text) {
      some(:finger) if finger is none => parse_finger(edit input, edit pontoon)
      some(:pedestal) => parse_pedestal(edit input, edit pontoon, finger)
      some(:berth) => pontoon.berths.push(parse_berth(edit input, finger))
      else => fail block.refuse(token)
    }
  }
}

fn parse_pedestal(edit input: Tokens, edit pontoon: Pontoon, finger: Finger?) {
  name = values.name(input.next(), :pedestal)
  (position, position_written_at) = parse_position(edit input)
  pedestal = Pedestal { name, place: Place { finger, position }, position_written_at }
  pontoon.pedestals.push(pedestal)

  block = open_block(edit input, :pedestal, name)
  while next_in(edit input, block) is some(token) {
    if token.text != "socket" { fail block.refuse(token) }
    socket_name = values.name(input.next(), :socket)
    amperage = values.amperage(input.next())
    pontoon.sockets.push(Socket { name: socket_name, amperage, pedestal })
  }
}

fn parse_berth(edit input: Tokens, finger: Finger?) -> Berth {
  name = values.name(input.next(), :berth)
  (position, position_written_at) = parse_position(edit input)
  cable = values.length(value_of(edit input, "cable"))
  var accepts: List<marina.Amperage> = [values.amperage(value_of(edit input, "accepts"))]
  while input.eat(",") { accepts.push(values.amperage(input.next())) }
  Berth { name, place: Place { finger, position }, cable, accepts, position_written_at }
}

fn parse_position(edit input: Tokens) -> (Length, Location) {
  token = value_of(edit input, "at")
  (values.length(token), token.location)
}

// Reads a keyword, and returns the token after it.
fn value_of(edit input: Tokens, keyword: Str) -> Token {
  if not input.eat(keyword) { fail values.unexpected(input.peek(), "`{keyword}`") }
  input.next()
}

fn open_block(edit input: Tokens, kind: Kind, name: Name) -> Block {
  token = input.next()
  if token.text != "\{" { fail values.unexpected(token, "`\{`") }
  Block { kind, name, opened_at: token.location }
}

// Returns the first token of the block's next item, or none once the block is closed.
fn next_in(edit input: Tokens, block: Block) -> Token? {
  token = input.next()
  if token.text.is_empty() {
    message = "the `\{` of {block.title()} is never closed"
    fail Problem { location: block.opened_at, message }
  }

  if token.text == "}" { none } else { token }
}

fn Block.title(self) -> Text { "{@kind.name} {@name.text}" }

// Says why a token can't begin an item of this block.
fn Block.refuse(self, token: Token) -> Problem {
  if Kind.from_name(token.text) is some(kind) {
    return misplaced(token, kind, "in {@title()}, open since line {@opened_at.line}")
  }

  items = match @kind {
    :pontoon => "`finger`, `pedestal`, `berth`"
    :finger => "`pedestal`, `berth`"
    else => "`socket`"
  }

  values.unexpected(token, "{items} or the `}` of {@title()}")
}

fn misplaced(token: Token, kind: Kind, found: Str) -> Problem {
  message = "a {kind.name} belongs {kind.belongs_in}, but this one is {found}"
  Problem { location: token.location, message }
}
