// A layout that's fit to be judged: its names are unique, everything is on its walkway, and each
// reservation is a berth's only one, and is spelled as that berth's name is.
import unicode
import ./marina { Berth, Location, Name, Place, Pontoon, Problem, Socket, in_metres }
import ./names { Directory }
import ./parser
import ./power
import ./reservations
import ./route

pub type Layout { pub readonly pontoons: List<Pontoon> }
  claim is_sound(@pontoons)
  claim every pontoon in @pontoons { pontoon.is_joined_up() }

// The problems are in the order of the file.
pub type Malformed { pub readonly problems: List<Problem> }
  claim @problems.size > 0

pub fn read(text: Str) -> Layout {
  claim terminates
  claim succeeds == (parser.parse(text) returns parsed and is_sound(reservations.respelled(parsed)))
  claim if succeeds {
    result.pontoons == reservations.respelled(parser.parse(text))
  }

  pontoons = parser.parse(text) catch problem { fail Malformed { problems: [problem] } }
  Layout.new(reservations.respelled(pontoons))
}

fn Layout.new(take pontoons: List<Pontoon>) -> Layout {
  proved require every pontoon in pontoons { pontoon.is_joined_up() }

  claim succeeds == is_sound(old pontoons)
  claim if succeeds { result.pontoons == old pontoons }

  directory = directory_of(pontoons)
  bad_reservations = reservations.problems(pontoons, directory)
  problems = directory.repeats + pontoons.flat_map(pontoon => overruns(pontoon)) + bad_reservations
  if problems.is_empty() { return Layout { pontoons } }
  fail Malformed { problems: problems.sorted_by(problem => problem.location) }
}

fn directory_of(pontoons: [Pontoon]) -> Directory {
  claim result.repeats.is_empty() == are_unique(pontoons.flat_map(pontoon => names_on(pontoon)))

  declarations = names.declarations(pontoons)

  // The code finds just the names that the claim is about.
  spec all_names = pontoons.flat_map(pontoon => names_on(pontoon))
  prove declarations.map(declaration => copy declaration.name) == all_names
  prove every at, declaration in declarations { declaration.name == all_names[at] }
  prove are_unique(all_names) == declarations.all_distinct(declaration => declaration.key())

  Directory(declarations)
}

fn overruns(pontoon: Pontoon) -> List<Problem> {
  claim result.is_empty() == holds_everything(pontoon)

  fingers = pontoon.fingers.filter_map(finger => {
    junction = Place { finger: none, position: finger.junction }
    overrun(pontoon, junction, finger.name, finger.position_written_at)
  })

  pedestals = pontoon.pedestals.filter_map(pedestal => {
    overrun(pontoon, pedestal.place, pedestal.name, pedestal.position_written_at)
  })

  berths = pontoon.berths.filter_map(berth => {
    overrun(pontoon, berth.place, berth.name, berth.position_written_at)
  })

  fingers + pedestals + berths
}

fn overrun(pontoon: Pontoon, place: Place, name: Name, location: Location) -> Problem? {
  claim (result is none) == is_on_walkway(place, pontoon)

  length = place.finger?.length else pontoon.length
  if place.position <= length { return none }

  walkway = "{pontoon.walkway_title(place.finger)}, which is {in_metres(length)} long"
  message = "{name.text} is at {in_metres(place.position)}, beyond the end of {walkway}"
  Problem { location, message }
}

spec fn is_sound(pontoons: [Pontoon]) -> Bool {
  are_unique(pontoons.flat_map(pontoon => names_on(pontoon))) and every pontoon in pontoons {
    holds_everything(pontoon) and reservations.are_sound(pontoon)
  }
}

spec fn names_on(pontoon: Pontoon) -> [Name] {
  [pontoon.name]
    + pontoon.fingers.map(finger => finger.name)
    + pontoon.pedestals.map(pedestal => pedestal.name)
    + pontoon.sockets.map(socket => socket.name)
    + pontoon.berths.map(berth => berth.name)
}

spec fn are_unique(declared: [Name]) -> Bool {
  declared.all_distinct(name => unicode.name_key(name.text))
}

spec fn holds_everything(pontoon: Pontoon) -> Bool {
  pontoon.fingers.all(finger => finger.junction <= pontoon.length)
    and pontoon.pedestals.all(pedestal => is_on_walkway(pedestal.place, pontoon))
    and pontoon.berths.all(berth => is_on_walkway(berth.place, pontoon))
}

spec fn is_on_walkway(place: Place, pontoon: Pontoon) -> Bool {
  match place.finger {
    some(finger) => place.position <= finger.length
    none => place.position <= pontoon.length
  }
}

// No cable is laid over water: each leg is on a walkway of the berth's pontoon, between its ends.
pub proof fn runs_stay_on_walkways(
  marina_layout: Layout,
  pontoon: Pontoon,
  berth: Berth,
  socket: Socket,
) {
  require marina_layout.pontoons.has(pontoon),
    pontoon.berths.has(berth),
    pontoon.sockets.has(socket)

  claim every leg in route.legs(berth.place, socket.pedestal.place) {
    end = leg.finger?.length else pontoon.length
    pontoon.has_walkway(leg.finger) and leg.from <= end and leg.to <= end
  }
}

// A socket that's reserved for a berth is the one that it's judged by, and counts for no other.
pub proof fn reservations_are_kept(
  marina_layout: Layout,
  pontoon: Pontoon,
  berth: Berth,
  socket: Socket,
) {
  require marina_layout.pontoons.has(pontoon), pontoon.sockets.has(socket)

  claim if socket.reserved_for is some(name) {
    if name.text == berth.name.text {
      power.reservation(berth, pontoon.sockets) == socket
    } else {
      not power.usable(berth, pontoon.sockets).has(socket)
    }
  }
}
