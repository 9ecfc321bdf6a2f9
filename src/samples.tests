// Makes up marinas and writes their files, for the tests of every module. The writer notes what it
// wrote and where, and uses none of the program's functions, so it can say what a file means.
import sim { Sim }
import ./marina {
  Amperage, Berth, Finger, Length, Location, Metres, Name, Pedestal, Place, Pontoon, Problem,
  Socket,
}

// Every position is a whole number of `step`s. A walkway has only a few, so ties are common.
// `pontoons` spells each reservation as its berth's name is, and `as_written` as the file does.
pub data Sample {
  text: Text,
  tokens: List<WrittenToken>,
  pontoons: List<Pontoon>,
  as_written: List<Pontoon>,
  step: Length,
  problems: List<Problem>,
}

// `offset` counts bytes. `inside` is the innermost `{` that's still open before it.
pub data WrittenToken { text: Text, offset: Int, location: Location, inside: Location? }

const most_steps = 5

// In millimetres. With the last, a cable can be nearly as long as the program allows.
const step_sizes: List<Int> = [1000, 1, 125, 2500, 10, 7003, 66_666_666_666_666_666]

const amperages: List<Amperage> = [16, 32, 63, 1, 125, 160, 9_223_372_036_854_775_807]

// A name is one of these and a number. The spellings in each list count as the same.
const stems: List<List<Text>> = [
  ["N", "n"],
  ["kåre-", "KÅRE-", "Ka\u{30a}re-"],
  ["kare-"],
  ["桟橋/"],
  ["𐐀.", "𐐨."],
  ["berth_", "Berth_"],
  [""],
]

// What can stand between two words, and after the start of the file.
const gaps: List<Text> = [
  " ",
  "\n",
  "\t",
  "\r\n",
  "\r",
  "   ",
  "\n\n  ",
  " # berth B at 0m cable 1m accepts 16A\n",
  "#} å, \{\r",
  "#\r\n",
]

// About `flaw_percent` of the names are repeats, as many positions are beyond an end, and as many
// reservations are for just any name. Half of the samples have no reservations. A test that calls
// this needs a parameter, such as `_run: Int`, or it's only run once.
pub fn draw(flaw_percent: Int = 0) -> Sample {
  var writer = Writer {
    step: Metres.units(sim.one_of(step_sizes)),
    flaw_percent,
    reserved_percent: sim.one_of([0, 0, 20, 60]),
  }

  if Sim.below(4) == 1 { writer.text = "\u{feff}" }
  as_written = List.filled_by(1 + Sim.below(3), _ => writer.pontoon())
  writer.put(sim.one_of(["", "\n", " # no line end"]))
  pontoons = writer.resolve(as_written)
  writer.problems.sort_by(problem => problem.location)
  Writer { text, tokens, step, problems, .. } = take writer
  Sample { text, tokens, pontoons, as_written, step, problems }
}

// Prints a length as a report should, with no more decimals than it needs.
pub fn metres(length: Metres) -> Text {
  var decimals = (length.units % 1000).zero_pad(3)
  while decimals.ends_with("0") { decimals.truncate(decimals.size - 1) }
  "{length.units / 1000}{if decimals.is_empty() { "" } else { "." }}{decimals}m"
}

pub fn walkway_title(pontoon: Pontoon, finger: Finger?) -> Text {
  match finger {
    some(named) => "finger {named.name.text}"
    none => "pontoon {pontoon.name.text}"
  }
}

// A name, however it's spelled.
data NameKey { stem: Int, number: Int }

data Use { key: NameKey, kind: Text, name: Name, pontoon: Int }

data Reservation { key: NameKey, name: Name, socket: Name, pontoon: Int }

type Writer {
  step: Length,
  flaw_percent: Int,
  reserved_percent: Int,
  text: Text = "",
  here: Location = Location { line: 1, column: 1 },
  pontoon_index: Int = 0,
  keys: List<NameKey> = [],
  uses: List<Use> = [],
  reservations: List<Reservation> = [],
  promised: List<NameKey> = [],  // These berths have a reservation, and are still to be written.
  problems: List<Problem> = [],
  tokens: List<WrittenToken> = [],
  open_braces: List<Location> = [],
}

fn Writer.pontoon(edit self) -> Pontoon {
  name = @name("pontoon")
  var pontoon = Pontoon { name, length: @walkway_length() }
  @walkway(edit pontoon, finger: none)
  @pontoon_index += 1
  pontoon
}

fn Writer.walkway(edit self, edit pontoon: Pontoon, finger: Finger?) {
  _ = @token("\{")
  for _ in 0..Sim.below(if finger is none { 8 } else { 4 }) {
    match Sim.below(if finger is none { 3 } else { 2 }) {
      0 => pontoon.berths.push(@berth(pontoon, finger))
      1 => @pedestal(edit pontoon, finger)
      else => @finger(edit pontoon)
    }
  }

  while finger is none and not @promised.is_empty() { pontoon.berths.push(@berth(pontoon, finger)) }

  _ = @token("}")
}

fn Writer.finger(edit self, edit pontoon: Pontoon) {
  name = @name("finger")
  (junction, position_written_at) = @position(name, pontoon, finger: none)
  finger = Finger { name, junction, length: @walkway_length(), position_written_at }
  pontoon.fingers.push(finger)
  @walkway(edit pontoon, finger)
}

fn Writer.pedestal(edit self, edit pontoon: Pontoon, finger: Finger?) {
  name = @name("pedestal")
  (position, position_written_at) = @position(name, pontoon, finger)
  pedestal = Pedestal { name, place: Place { finger, position }, position_written_at }
  pontoon.pedestals.push(pedestal)
  _ = @token("\{")
  for _ in 0..sim.one_of([1, 1, 2, 0, 3, 6]) {
    socket_name = @name("socket")
    amperage = @amperage()
    amperage_end = @text.size
    reserved_for = @reservation(socket_name)
    pontoon.sockets.push(Socket {
      name: socket_name,
      amperage,
      pedestal,
      reserved_for,
      amperage_end,
    })
  }

  _ = @token("}")
}

fn Writer.berth(edit self, pontoon: Pontoon, finger: Finger?) -> Berth {
  name = @name("berth")
  (position, position_written_at) = @position(name, pontoon, finger)

  // It's often exactly as long as a run, or a millimetre short of one.
  reach = @step.units * Sim.below(3 * most_steps + 1)
  cable = Metres.units(max(reach + sim.one_of([0, 0, -1, 1]), 0))
  _ = @token("cable")
  _ = @length(cable)

  var accepts = List<Amperage>()
  for index in 0..sim.one_of([1, 2, 3, 4, 9]) {
    _ = @token(if index == 0 { "accepts" } else { "," })
    accepts.push(@amperage())
  }

  Berth { name, place: Place { finger, position }, cable, accepts, position_written_at }
}

fn Writer.is_flawed(self) -> Bool { 100 - Sim.below(100) <= @flaw_percent }

fn Writer.name(edit self, kind: Str) -> Name {
  _ = @token(kind)
  key = if kind == "berth" and @promised.pop() is some(promised) {
    promised
  } else if not @keys.is_empty() and @is_flawed() {
    sim.one_of(@keys)
  } else {
    @new_key()
  }

  name = @spelled(key)
  if @uses.first_where(use => use.key == key) is some(first) {
    used_at = "line {first.name.location.line}, column {first.name.location.column}"
    message = "the name {name.text} is already used at {used_at}"
    @problems.push(Problem { location: name.location, message })
  }

  @uses.push(Use { key, kind, name, pontoon: @pontoon_index })
  name
}

fn Writer.new_key(edit self) -> NameKey {
  stem = Sim.below(stems.size)
  key = NameKey { stem, number: @keys.count(other => other.stem == stem) }
  @keys.push(key)
  key
}

fn Writer.spelled(edit self, key: NameKey) -> Name {
  text = "{sim.one_of(stems[key.stem])}{key.number}"
  location = @token(text)
  Name { text: Frozen.of(text), location }
}

// Writes `for` and a name, after some of the sockets.
fn Writer.reservation(edit self, socket: Name) -> Name? {
  if 100 - Sim.below(100) > @reserved_percent { return none }

  taken = @reservations.map(earlier => earlier.key)
  free = @berths_on(@pontoon_index).map(berth => berth.key).filter(key => not taken.has(key))
  key = if @is_flawed() {
    sim.one_of([sim.one_of(@keys), sim.one_of(@keys), taken.last() else @new_key(), @new_key()])
  } else if not free.is_empty() and Sim.below(3) < 2 {
    sim.one_of(free)
  } else {
    later = @new_key()
    @promised.push(later)
    later
  }

  _ = @token("for")
  name = @spelled(key)
  @reservations.push(Reservation { key, name, socket, pontoon: @pontoon_index })
  name
}

fn Writer.berths_on(self, pontoon: Int) -> List<Use> {
  @uses.filter(use => use.kind == "berth" and use.pontoon == pontoon)
}

// Once the whole file is written, gives each reservation its berth's spelling, or notes its
// problem.
fn Writer.resolve(edit self, take pontoons: List<Pontoon>) -> List<Pontoon> {
  for at, reservation in copy @reservations {
    Reservation { key, name, socket, pontoon } = reservation
    berth = @berths_on(pontoon).first_where(use => use.key == key) else {
      @problems.push(Problem { location: name.location, message: @no_berth(reservation, pontoons) })
      continue
    }

    earlier = @reservations[..at].filter(other => other.key == key and other.pontoon == pontoon)
    if earlier.first() is some(first) {
      message = "socket {first.socket.text} is already reserved for berth {berth.name.text}"
      @problems.push(Problem { location: name.location, message })
    }

    for edit each_socket in pontoons[pontoon].sockets {
      if each_socket.name == socket {
        each_socket.reserved_for = Name { ..name, text: berth.name.text }
      }
    }
  }

  pontoons
}

fn Writer.no_berth(self, reservation: Reservation, pontoons: [Pontoon]) -> Text {
  here = "pontoon {pontoons[reservation.pontoon].name.text}"
  use = @uses.first_where(other => other.key == reservation.key)
    else return "there is no berth {reservation.name.text} on {here} or its fingers"

  if use.kind != "berth" { return "{use.name.text} is a {use.kind}, not a berth" }
  there = "pontoon {pontoons[use.pontoon].name.text}"
  "berth {use.name.text} is on {there}, but this socket is on {here}"
}

fn Writer.position(edit self, name: Name, pontoon: Pontoon, finger: Finger?) -> (Length, Location) {
  _ = @token("at")
  end = finger?.length else pontoon.length
  if not @is_flawed() {
    position = @step * Sim.below(end.units / @step.units + 1)
    return (position, @length(position))
  }

  beyond = end + sim.one_of([Metres.units(1), @step])
  location = @length(beyond)
  walkway = "{walkway_title(pontoon, finger)}, which is {metres(end)} long"
  message = "{name.text} is at {metres(beyond)}, beyond the end of {walkway}"
  @problems.push(Problem { location, message })
  (beyond, location)
}

fn Writer.walkway_length(edit self) -> Length {
  length = @step * (most_steps - Sim.below(most_steps + 1))
  _ = @token("length")
  _ = @length(length)
  length
}

fn Writer.length(edit self, length: Length) -> Location {
  padded = "0{length.units / 1000}.{(length.units % 1000).zero_pad(3)}m"
  @token(sim.one_of([metres(length), padded]))
}

fn Writer.amperage(edit self) -> Amperage {
  amperage = amperages[Sim.below(sim.one_of([2, amperages.size]))]
  _ = @token("{sim.one_of(["", "0"])}{amperage}A")
  amperage
}

// Returns where it begins. Only two words need a gap between them.
fn Writer.token(edit self, text: Str) -> Location {
  needs_gap = is_word(text) and @tokens.last() is some(previous) and is_word(previous.text)
  if needs_gap or Sim.below(2) == 0 { @put(sim.one_of(gaps)) }

  location = copy @here
  @tokens.push(WrittenToken { text, offset: @text.size, location, inside: @open_braces.last() })
  if text == "\{" { @open_braces.push(location) }
  if text == "}" { _ = @open_braces.pop() }
  @put(text)
  location
}

fn is_word(text: Str) -> Bool { text is not "\{" | "}" | "," }

fn Writer.put(edit self, text: Str) {
  for c in text.chars {
    if c == '\r' or (c == '\n' and not @text.ends_with("\r")) {
      @here = Location { line: @here.line + 1, column: 1 }
    } else if c != '\n' {
      @here.column += 1
    }

    @text.push_char(c)
  }
}
