// A layout that's fit to be judged: its names are unique, everything is on its walkway, and each
// reservation is a berth's only one, and is spelled as that berth's name is.
import unicode
import ./marina { Berth, Location, Name, Place, Pontoon, Problem, Socket, in_metres }
import ./parser
import ./power
import ./reservations
import ./route

pub type Layout { pub readonly pontoons: List<Pontoon> }
  claim is_sound(@pontoons)
  claim every pontoon in @pontoons { pontoon.is_joined_up() }

// The problems are in the order of the file.
pub type Malformed { pub readonly problems: List<Problem> }
  claim @problems.size > 0

pub fn read(text: Str) -> Layout {
  claim terminates
  claim succeeds == (parser.parse(text) returns parsed and is_sound(respelled(parsed)))
  claim if succeeds { result.pontoons == respelled(parser.parse(text)) }

  pontoons = parser.parse(text) catch problem { fail Malformed { problems: [problem] } }
  Layout.new(respelled(pontoons))
}

fn respelled(pontoons: [Pontoon]) -> List<Pontoon> {
  claim result.size == pontoons.size
    and every at, pontoon in pontoons { result[at] == reservations.respelled(pontoon) }

  pontoons.map(pontoon => reservations.respelled(pontoon))
}

fn Layout.new(take pontoons: List<Pontoon>) -> Layout {
  proved require every pontoon in pontoons { pontoon.is_joined_up() }

  claim succeeds == is_sound(old pontoons)
  claim if succeeds { result.pontoons == old pontoons }

  problems = repeated_names(all_names(pontoons))
    + pontoons.flat_map(pontoon => overruns(pontoon))
    + reservations.problems(pontoons)
  if problems.is_empty() { return Layout { pontoons } }
  fail Malformed { problems: problems.sorted_by(problem => problem.location) }
}

fn all_names(pontoons: [Pontoon]) -> List<Name> {
  pontoons.flat_map(pontoon => {
    [pontoon.name]
      + pontoon.fingers.map(finger => finger.name)
      + pontoon.pedestals.map(pedestal => pedestal.name)
      + pontoon.sockets.map(socket => socket.name)
      + pontoon.berths.map(berth => berth.name)
  })
}

// Blames every use of a name but its first in the file.
fn repeated_names(names: [Name]) -> List<Problem> {
  claim result.is_empty() == are_unique(names)

  var first_uses = Map<Text, Location>(), problems = List<Problem>()
  in_file_order = names.sorted_by(name => name.location)
  proof permutation_distinct(in_file_order, names, name => unicode.name_key(name.text))
  for at, name in in_file_order {
    invariant problems.is_empty() == are_unique(in_file_order[..at])
    invariant every key: Text {
      first_uses.has(key) == in_file_order[..at].any(seen => unicode.name_key(seen.text) == key)
    }

    key = unicode.name_key(name.text)
    if first_uses.get(key) is some(first) {
      message = "the name {name.text} is already used at line {first.line}, column {first.column}"
      problems.push(Problem { location: name.location, message })
    } else {
      first_uses[key] = name.location
    }
  }

  problems
}

fn overruns(pontoon: Pontoon) -> List<Problem> {
  claim result.is_empty() == holds_everything(pontoon)

  fingers = pontoon.fingers.filter_map(finger => {
    junction = Place { finger: none, position: finger.junction }
    overrun(pontoon, junction, finger.name, finger.position_written_at)
  })

  pedestals = pontoon.pedestals.filter_map(pedestal => {
    overrun(pontoon, pedestal.place, pedestal.name, pedestal.position_written_at)
  })

  berths = pontoon.berths.filter_map(berth => {
    overrun(pontoon, berth.place, berth.name, berth.position_written_at)
  })

  fingers + pedestals + berths
}

fn overrun(pontoon: Pontoon, place: Place, name: Name, location: Location) -> Problem? {
  claim (result is none) == is_on_walkway(place, pontoon)

  length = place.finger?.length else pontoon.length
  if place.position <= length { return none }

  walkway = "{pontoon.walkway_title(place.finger)}, which is {in_metres(length)} long"
  message = "{name.text} is at {in_metres(place.position)}, beyond the end of {walkway}"
  Problem { location, message }
}

spec fn is_sound(pontoons: [Pontoon]) -> Bool {
  are_unique(pontoons.flat_map(pontoon => names_on(pontoon))) and every pontoon in pontoons {
    holds_everything(pontoon) and reservations.are_sound(pontoon)
  }
}

spec fn names_on(pontoon: Pontoon) -> [Name] {
  [pontoon.name]
    + pontoon.fingers.map(finger => finger.name)
    + pontoon.pedestals.map(pedestal => pedestal.name)
    + pontoon.sockets.map(socket => socket.name)
    + pontoon.berths.map(berth => berth.name)
}

spec fn are_unique(names: [Name]) -> Bool {
  names.all_distinct(name => unicode.name_key(name.text))
}

spec fn holds_everything(pontoon: Pontoon) -> Bool {
  pontoon.fingers.all(finger => finger.junction <= pontoon.length)
    and pontoon.pedestals.all(pedestal => is_on_walkway(pedestal.place, pontoon))
    and pontoon.berths.all(berth => is_on_walkway(berth.place, pontoon))
}

spec fn is_on_walkway(place: Place, pontoon: Pontoon) -> Bool {
  match place.finger {
    some(finger) => place.position <= finger.length
    none => place.position <= pontoon.length
  }
}

// No cable is laid over water: each leg is on a walkway of the berth's pontoon, between its ends.
pub proof fn runs_stay_on_walkways(
  marina_layout: Layout,
  pontoon: Pontoon,
  berth: Berth,
  socket: Socket,
) {
  require marina_layout.pontoons.has(pontoon),
    pontoon.berths.has(berth),
    pontoon.sockets.has(socket)

  claim every leg in route.legs(berth.place, socket.pedestal.place) {
    end = leg.finger?.length else pontoon.length
    pontoon.has_walkway(leg.finger) and leg.from <= end and leg.to <= end
  }
}

// A socket that's reserved for a berth is the one that it's judged by, and counts for no other.
pub proof fn reservations_are_kept(
  marina_layout: Layout,
  pontoon: Pontoon,
  berth: Berth,
  socket: Socket,
) {
  require marina_layout.pontoons.has(pontoon), pontoon.sockets.has(socket)

  claim if socket.reserved_for is some(name) {
    if name.text == berth.name.text {
      power.reservation(berth, pontoon.sockets) == socket
    } else {
      not power.usable(berth, pontoon.sockets).has(socket)
    }
  }
}
