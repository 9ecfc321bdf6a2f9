// What a file's words mean, for the parser's claims. It's README.md's grammar, read from left to
// right with a stack of the braces that are open. None of it is built into the program.
import ./marina { Berth, Finger, Kind, Pedestal, Pontoon, Socket }
import ./values { amperes_in, millimetres_in }

// `numbers` has its lengths in millimetres and its amperages, in the order that they're written.
pub spec data Thing { kind: Kind, name: [u8], numbers: [Int], reserved_for: [u8]? = none }

// The words follow the grammar, and the pontoons have just the things that the words describe, in
// the same order and each inside the same others.
pub spec fn describes(words: [[u8]], pontoons: [Pontoon]) -> Bool {
  words.size > 0 and is_well_formed(words, []) and every kind: Kind {
    written(kind, words, []) == pontoons.flat_map(pontoon => listed(kind, pontoon))
  }
}

// ## What the words say

// A thing, and the words after it, or after its `{` if it has braces.
pub spec data Item { thing: Thing, rest: [[u8]] }

pub spec fn first_item(words: [[u8]]) -> Item? {
  claim if result is some(item) { item.rest.size < words.size }

  match words {
    ["pontoon", name, "length", length, "\{", ..] =>
      item(:pontoon, name, [try millimetres_in(length)], words[5..])
    ["finger", name, "at", at, "length", length, "\{", ..] =>
      item(:finger, name, [try millimetres_in(at), try millimetres_in(length)], words[7..])
    ["pedestal", name, "at", at, "\{", ..] =>
      item(:pedestal, name, [try millimetres_in(at)], words[5..])
    ["socket", name, amps, "for", berth, ..] => {
      thing = Thing { kind: :socket, name, numbers: [try amperes_in(amps)], reserved_for: berth }
      Item { thing, rest: words[5..] }
    }
    ["socket", name, amps, ..] => item(:socket, name, [try amperes_in(amps)], words[3..])
    ["berth", name, "at", at, "cable", cable, "accepts", amps, ..] => {
      numbers = [try millimetres_in(at), try millimetres_in(cable), try amperes_in(amps)]
      with_amperages(Thing { kind: :berth, name, numbers }, words[8..])
    }
    else => none
  }
}

spec fn item(kind: Kind, name: [u8], numbers: [Int], rest: [[u8]]) -> Item? {
  Item { thing: Thing { kind, name, numbers }, rest }
}

// Adds the amperage after each comma.
pub spec fn with_amperages(berth: Thing, words: [[u8]]) -> Item? {
  decreases words.size
  claim if result is some(item) { item.rest.size <= words.size }

  [",", amps, ..] = words else return Item { thing: berth, rest: words }
  with_amperages(Thing { ..berth, numbers: berth.numbers + [try amperes_in(amps)] }, words[2..])
}

// `open` has the things whose braces the words begin in, outermost first.
pub spec fn is_well_formed(words: [[u8]], open: [Thing]) -> Bool {
  decreases words.size

  if words.size == 0 { return open.size == 0 }
  if words[0] == "}" {
    return open.size > 0 and is_well_formed(words[1..], open[..open.size - 1])
  }

  Item { thing, rest } = first_item(words) else return false
  may_hold(open, thing.kind) and is_well_formed(rest, open_after(thing, open))
}

// Each thing of this kind, as a path: the things that it's inside, and then itself.
pub spec fn written(kind: Kind, words: [[u8]], open: [Thing]) -> [[Thing]] {
  decreases words.size

  if words.first() == "}" and open.size > 0 {
    return written(kind, words[1..], open[..open.size - 1])
  }

  Item { thing, rest } = first_item(words) else return []
  later = written(kind, rest, open_after(thing, open))
  if thing.kind == kind { [open + [thing]] + later } else { later }
}

spec fn may_hold(open: [Thing], inner: Kind) -> Bool {
  outer = open.last() else return inner is :pontoon
  match outer.kind {
    :pontoon => inner is :finger | :pedestal | :berth
    :finger => inner is :pedestal | :berth
    :pedestal => inner is :socket
    :berth | :socket => false
  }
}

spec fn open_after(thing: Thing, open: [Thing]) -> [Thing] {
  if thing.kind is :berth | :socket { open } else { open + [thing] }
}

// ## What a pontoon says, in the same terms

pub spec fn listed(kind: Kind, pontoon: Pontoon) -> [[Thing]] {
  top = pontoon_thing(pontoon)
  match kind {
    :pontoon => [[top]]
    :finger => pontoon.fingers.map(finger => walkway_path(top, finger))
    :pedestal => pontoon.pedestals.map(pedestal => pedestal_path(top, pedestal))
    :socket =>
      pontoon.sockets.map(socket => pedestal_path(top, socket.pedestal) + [socket_thing(socket)])
    :berth =>
      pontoon.berths.map(berth => walkway_path(top, berth.place.finger) + [berth_thing(berth)])
  }
}

pub spec fn pontoon_thing(pontoon: Pontoon) -> Thing {
  Thing { kind: :pontoon, name: pontoon.name.text, numbers: [pontoon.length.units] }
}

pub spec fn walkway_path(pontoon: Thing, on: Finger?) -> [Thing] {
  finger = on else return [pontoon]
  numbers = [finger.junction.units, finger.length.units]
  [pontoon, Thing { kind: :finger, name: finger.name.text, numbers }]
}

pub spec fn pedestal_path(pontoon: Thing, pedestal: Pedestal) -> [Thing] {
  numbers = [pedestal.place.position.units]
  walkway_path(pontoon, pedestal.place.finger)
    + [Thing { kind: :pedestal, name: pedestal.name.text, numbers }]
}

pub spec fn socket_thing(socket: Socket) -> Thing {
  thing = Thing { kind: :socket, name: socket.name.text, numbers: [socket.amperage] }
  berth = socket.reserved_for else return thing
  Thing { ..thing, reserved_for: berth.text.bytes }
}

pub spec fn berth_thing(berth: Berth) -> Thing {
  numbers =
    [berth.place.position.units, berth.cable.units] + berth.accepts.map(amperage => Int(amperage))
  Thing { kind: :berth, name: berth.name.text, numbers }
}

// ## Part of the way through a pontoon

// A pontoon as far as it's been read, the words that are left, and the braces that they begin in.
pub spec data Progress { pontoon: Pontoon, words: [[u8]], open: [Thing] }

// The words that went between these two followed the grammar, and the pontoon gained their things.
pub spec fn loses_nothing(before: Progress, later: Progress) -> Bool {
  pontoon_thing(before.pontoon) == pontoon_thing(later.pontoon)
    and is_well_formed(before.words, before.open) == is_well_formed(later.words, later.open)
    and every kind: Kind { all_things(kind, before) == all_things(kind, later) }
}

spec fn all_things(kind: Kind, progress: Progress) -> [[Thing]] {
  listed(kind, progress.pontoon) + written(kind, progress.words, progress.open)
}
