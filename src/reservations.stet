// Matches the name after each `for` with its berth.
import unicode
import ./marina { Berth, Name, Pontoon, Problem, Socket }
import ./names { Directory }

// Spells each reservation as its berth's declaration does, so that later steps can compare names
// as they are. One that names no berth of its pontoon stays as it was written.
pub fn respelled(pontoons: [Pontoon]) -> List<Pontoon> {
  claim result.size == pontoons.size
    and every at, pontoon in pontoons { result[at] == respelled_pontoon(pontoon) }

  pontoons.map(pontoon => respelled_pontoon(pontoon))
}

fn respelled_pontoon(pontoon: Pontoon) -> Pontoon {
  claim result == Pontoon { ..pontoon, sockets: result.sockets }
  claim result.sockets.size == pontoon.sockets.size and every at, socket in pontoon.sockets {
    is_respelling(result.sockets[at], socket, pontoon.berths)
  }

  // This only saves time, as `spellings_of` works out a key for every berth's name.
  if not has_reservations(pontoon) { return pontoon }

  spellings = spellings_of(pontoon.berths)
  sockets = pontoon.sockets.map(socket => {
    written = socket.reserved_for else return socket
    text = spellings.get(unicode.name_key(written.text)) else return socket
    Socket { ..socket, reserved_for: Name { ..written, text } }
  })

  Pontoon { ..pontoon, sockets }
}

fn has_reservations(pontoon: Pontoon) -> Bool {
  pontoon.sockets.any(socket => socket.reserved_for is not none)
}

// The berths' names, by their keys.
fn spellings_of(berths: [Berth]) -> Map<Text, Frozen<Text>> {
  claim every key: Text { result.get(key) == berth_called(key, berths)?.name.text }

  var spellings = Map<Text, Frozen<Text>>()
  for berth in berths {
    key = unicode.name_key(berth.name.text)
    if not spellings.has(key) { spellings[key] = berth.name.text }
  }

  spellings
}

// The pontoons have been respelled.
pub fn problems(pontoons: [Pontoon], directory: Directory) -> List<Problem> {
  claim result.is_empty() == every pontoon in pontoons { are_sound(pontoon) }

  pontoons.flat_map(pontoon => problems_on(pontoon, directory))
}

fn problems_on(pontoon: Pontoon, directory: Directory) -> List<Problem> {
  claim result.is_empty() == are_sound(pontoon)

  // This only saves time, as the set has a copy of every berth's name.
  if not has_reservations(pontoon) { return [] }

  berths = Set.of(pontoon.berths.map(berth => berth.name.text.value))
  var first_sockets = Map<Text, Name>(), found = List<Problem>()
  for at, socket in pontoon.sockets {
    invariant found.is_empty() == are_sound_among(pontoon.sockets[..at], pontoon.berths)
    invariant if found.is_empty() {
      every name: Text {
        first_sockets.has(name)
          == pontoon.sockets[..at].any(seen => seen.reserved_for?.text.value == name)
      }
    }

    berth = socket.reserved_for else continue
    if not berths.has(berth.text) {
      found.push(Problem { location: berth.location, message: no_berth(berth, pontoon, directory) })
    } else if first_sockets.get(berth.text) is some(first) {
      message = "socket {first.text} is already reserved for berth {berth.text}"
      found.push(Problem { location: berth.location, message })
    } else {
      first_sockets[berth.text.value] = socket.name
    }
  }

  found
}

// Says what a name is, given that it isn't a berth of this pontoon.
fn no_berth(name: Name, pontoon: Pontoon, directory: Directory) -> Text {
  here = "pontoon {pontoon.name.text}"
  match directory.first_use(name.text) {
    none => "there is no berth {name.text} on {here} or its fingers"
    some(first) if first.kind is :berth =>
      "berth {first.name.text} is on pontoon {first.pontoon.text}, but this socket is on {here}"
    some(first) => "{first.name.text} is a {first.kind.name}, not a berth"
  }
}

// Each reservation is for a berth of this pontoon, and no two are for the same one.
pub spec fn are_sound(pontoon: Pontoon) -> Bool { are_sound_among(pontoon.sockets, pontoon.berths) }

spec fn are_sound_among(sockets: [Socket], berths: [Berth]) -> Bool {
  every at, socket in sockets {
    if socket.reserved_for is some(name) {
      berths.any(berth => berth.name.text == name.text)
        and every earlier in 0..at { sockets[earlier].reserved_for?.text != name.text }
    }
  }
}

// It's the same socket, and if its reservation matches a berth's name, it's spelled as that is.
spec fn is_respelling(socket: Socket, written: Socket, berths: [Berth]) -> Bool {
  name = written.reserved_for else return socket == written
  match berth_called(unicode.name_key(name.text), berths) {
    some(berth) => socket
      == Socket { ..written, reserved_for: Name { ..name, text: berth.name.text } }
    none => socket == written
  }
}

spec fn berth_called(key: Text, berths: [Berth]) -> Berth? {
  berths.first_where(berth => unicode.name_key(berth.name.text) == key)
}
