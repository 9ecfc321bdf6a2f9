// Reads the nesting of a layout file. README.md has the grammar.
//
// It stops at the first mistake, since after that it can't tell what's inside what.
import ./grammar { Item, Progress, is_well_formed, listed, loses_nothing, pontoon_thing, written }
import ./marina {
  Berth, Finger, Kind, Length, Location, Name, Pedestal, Place, Pontoon, Problem, Socket,
}
import ./tokens { Token, Tokens }
import ./values

// A pair of braces, and what it belongs to.
type Block { kind: Kind, name: Name, opened_at: Location }

pub fn parse(text: Str) -> List<Pontoon> {
  claim if succeeds { grammar.describes(tokens.words_of_file(text), result) }
  claim if succeeds {
    every pontoon in result { pontoon.is_joined_up() }
  }

  var input = Tokens(text), pontoons = List<Pontoon>()
  spec file = input.words()
  while pontoons.is_empty() or not input.peek().text.is_empty() {
    decreases input.words().size
    invariant is_well_formed(file, []) == is_well_formed(input.words(), [])
    invariant every kind: Kind {
      written(kind, file, [])
        == pontoons.flat_map(pontoon => listed(kind, pontoon)) + written(kind, input.words(), [])
    }

    token = input.next()
    if token.text == "}" {
      fail Problem { location: token.location, message: "this `}` has nothing to close" }
    }

    kind = Kind.from_name(token.text) else fail values.unexpected(token, "`pontoon`")
    if kind is not :pontoon { fail misplaced(token, kind, "outside a pontoon") }
    pontoons.push(parse_pontoon(edit input))
  }

  pontoons
}

fn parse_pontoon(edit input: Tokens) -> Pontoon {
  claim if succeeds {
    before = ["pontoon".bytes] + (old input).words()
    is_well_formed(before, []) == is_well_formed(input.words(), []) and every kind: Kind {
      written(kind, before, []) == listed(kind, result) + written(kind, input.words(), [])
    }
  }

  claim if succeeds { result.is_joined_up() }
  claim if succeeds { input.words().size < (old input).words().size }

  name = values.name(input.next(), :pontoon)
  var pontoon = Pontoon { name, length: values.length(value_of(edit input, "length")) }
  parse_walkway(edit input, edit pontoon, finger: none)
  pontoon
}

fn parse_finger(edit input: Tokens, edit pontoon: Pontoon) {
  decreases input.words().size
  claim if succeeds { input.words().size < (old input).words().size }
  claim if succeeds {
    took_item("finger", none, old input, old pontoon, input, pontoon)
  }

  claim if succeeds and (old pontoon).is_joined_up() { pontoon.is_joined_up() }

  name = values.name(input.next(), :finger)
  (junction, position_written_at) = parse_position(edit input)
  length = values.length(value_of(edit input, "length"))
  finger = Finger { name, junction, length, position_written_at }
  pontoon.fingers.push(finger)
  parse_walkway(edit input, edit pontoon, finger)
}

// Reads the braces of a finger, or of the pontoon itself if there's no finger.
fn parse_walkway(edit input: Tokens, edit pontoon: Pontoon, finger: Finger?) {
  decreases input.words().size
  claim if succeeds { input.words().size < (old input).words().size }
  claim if succeeds {
    open = grammar.walkway_path(pontoon_thing(pontoon), finger)
    (old input).words() is ["\{", ..]
      and loses_nothing(
        Progress { pontoon: old pontoon, words: (old input).words()[1..], open },
        Progress { pontoon, words: input.words(), open: open[..open.size - 1] },
      )
  }

  claim if succeeds and (old pontoon).is_joined_up() and (old pontoon).has_walkway(finger) {
    pontoon.is_joined_up()
  }

  block = match finger {
    some(inner) => open_block(edit input, :finger, inner.name)
    none => open_block(edit input, :pontoon, pontoon.name)
  }

  spec open = grammar.walkway_path(pontoon_thing(pontoon), finger)
  spec start = Progress { pontoon, words: input.words(), open }
  while next_in(edit input, block) is some(token) {
    invariant loses_nothing(start, Progress { pontoon, words: input.words(), open })
    invariant input.words().size < (old input).words().size
    decreases input.words().size

    match Kind.from_name(token.text) {
      some(:finger) if finger is none => parse_finger(edit input, edit pontoon)
      some(:pedestal) => parse_pedestal(edit input, edit pontoon, finger)
      some(:berth) => pontoon.berths.push(parse_berth(edit input, finger))
      else => fail block.refuse(token)
    }
  }
}

fn parse_pedestal(edit input: Tokens, edit pontoon: Pontoon, finger: Finger?) {
  claim if succeeds { input.words().size < (old input).words().size }
  claim if succeeds {
    took_item("pedestal", finger, old input, old pontoon, input, pontoon)
  }

  claim pontoon.fingers == old pontoon.fingers
  claim if succeeds and (old pontoon).is_joined_up() and pontoon.has_walkway(finger) {
    pontoon.is_joined_up()
  }

  name = values.name(input.next(), :pedestal)
  (position, position_written_at) = parse_position(edit input)
  pedestal = Pedestal { name, place: Place { finger, position }, position_written_at }
  pontoon.pedestals.push(pedestal)

  block = open_block(edit input, :pedestal, name)
  spec open = grammar.pedestal_path(pontoon_thing(pontoon), pedestal)
  spec start = Progress { pontoon, words: input.words(), open }
  while next_in(edit input, block) is some(token) {
    invariant loses_nothing(start, Progress { pontoon, words: input.words(), open })
    decreases input.words().size

    if token.text != "socket" { fail block.refuse(token) }
    spec words = ["socket".bytes] + input.words()
    spec earlier = pontoon
    socket = parse_socket(edit input, pedestal)

    // Without these steps, the invariant takes a long search.
    prove grammar.first_item(words)
      == Item { thing: grammar.socket_thing(socket), rest: input.words() }
    pontoon.sockets.push(socket)
    prove loses_nothing(
      Progress { pontoon: earlier, words, open },
      Progress { pontoon, words: input.words(), open },
    )
  }
}

fn parse_socket(edit input: Tokens, pedestal: Pedestal) -> Socket {
  claim if succeeds { input.words().size < (old input).words().size }
  claim if succeeds {
    result.pedestal == pedestal
      and grammar.first_item(["socket".bytes] + (old input).words())
        == Item { thing: grammar.socket_thing(result), rest: input.words() }
  }

  name = values.name(input.next(), :socket)
  amperage_end = input.end_of_next()
  amperage = values.amperage(input.next())
  reserved_for: Name? = if input.eat("for") { values.name(input.next(), :berth) } else { none }
  Socket { name, amperage, pedestal, reserved_for, amperage_end }
}

fn parse_berth(edit input: Tokens, finger: Finger?) -> Berth {
  claim if succeeds { input.words().size < (old input).words().size }
  claim if succeeds {
    result.place.finger == finger
      and grammar.first_item(["berth".bytes] + (old input).words())
        == Item { thing: grammar.berth_thing(result), rest: input.words() }
  }

  name = values.name(input.next(), :berth)
  (position, position_written_at) = parse_position(edit input)
  cable = values.length(value_of(edit input, "cable"))
  accepts: List<marina.Amperage> = [values.amperage(value_of(edit input, "accepts"))]
  var berth = Berth { name, place: Place { finger, position }, cable, accepts, position_written_at }
  while input.eat(",") {
    decreases input.words().size
    invariant grammar.first_item(["berth".bytes] + (old input).words())
      == grammar.with_amperages(grammar.berth_thing(berth), input.words())

    berth.accepts.push(values.amperage(input.next()))
  }

  berth
}

fn parse_position(edit input: Tokens) -> (Length, Location) {
  claim if succeeds {
    (old input).words() is ["at", word, ..]
      and values.millimetres_in(word) == result.0.units
      and input.words() == (old input).words()[2..]
  }

  token = value_of(edit input, "at")
  (values.length(token), token.location)
}

// Reads a keyword, and returns the token after it.
fn value_of(edit input: Tokens, keyword: Str) -> Token {
  require not keyword.is_empty()

  claim if succeeds and not result.text.is_empty() {
    (old input).words() == [keyword.bytes, result.text.bytes] + input.words()
  }

  if not input.eat(keyword) { fail values.unexpected(input.peek(), "`{keyword}`") }
  input.next()
}

fn open_block(edit input: Tokens, kind: Kind, name: Name) -> Block {
  token = input.next()
  if token.text != "\{" { fail values.unexpected(token, "`\{`") }
  Block { kind, name, opened_at: token.location }
}

// Returns the first token of the block's next item, or none once the block is closed.
fn next_in(edit input: Tokens, block: Block) -> Token? {
  token = input.next()
  if token.text.is_empty() {
    message = "the `\{` of {block.title()} is never closed"
    fail Problem { location: block.opened_at, message }
  }

  if token.text == "}" { none } else { token }
}

fn Block.title(self) -> Text { "{@kind.name} {@name.text}" }

// Says why a token can't begin an item of this block.
fn Block.refuse(self, token: Token) -> Problem {
  if Kind.from_name(token.text) is some(kind) {
    return misplaced(token, kind, "in {@title()}, open since line {@opened_at.line}")
  }

  items = match @kind {
    :pontoon => "`finger`, `pedestal`, `berth`"
    :finger => "`pedestal`, `berth`"
    else => "`socket`"
  }

  values.unexpected(token, "{items} or the `}` of {@title()}")
}

fn misplaced(token: Token, kind: Kind, found: Str) -> Problem {
  message = "a {kind.name} belongs {kind.belongs_in}, but this one is {found}"
  Problem { location: token.location, message }
}

// The item that began with this keyword, on this walkway, has gone from the input to the pontoon.
spec fn took_item(
  keyword: [u8],
  finger: Finger?,
  old_input: Tokens,
  old_pontoon: Pontoon,
  input: Tokens,
  pontoon: Pontoon,
) -> Bool {
  open = grammar.walkway_path(pontoon_thing(pontoon), finger)
  loses_nothing(
    Progress { pontoon: old_pontoon, words: [keyword] + old_input.words(), open },
    Progress { pontoon, words: input.words(), open },
  )
}
