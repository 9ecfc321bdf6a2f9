// Decides which socket powers a berth.
import ./marina { Amperage, Berth, Metres, Socket }
import ./route

pub type Verdict =
  | powered(Socket)
  | ambiguous(candidates: List<Socket>)
  | unpowered(Misses)
  // The berth's own socket is too far, or has the wrong amperage. `unreserved` would do instead.
  | reserved_miss(own: Socket, unreserved: Socket?)

// `nearest` is the nearest socket of all, and `nearest_suitable` is the nearest unreserved one that
// the berth accepts. They can be the same one.
pub data Misses { nearest: Socket?, nearest_suitable: Socket? }

// A verdict in brief. A berth's own socket is the one that's reserved for it. If it has none, and
// just one unreserved socket fits it, that's its sole socket.
pub type Standing = on_own_socket(Amperage) | on_sole_socket | failing

pub fn cable_needed(berth: Berth, socket: Socket) -> Metres {
  route.distance(berth.place, socket.pedestal.place)
}

pub fn accepts(berth: Berth, socket: Socket) -> Bool { berth.accepts.has(socket.amperage) }

// For a berth that has no reservation.
pub fn is_suitable(berth: Berth, socket: Socket) -> Bool {
  socket.reserved_for is none and accepts(berth, socket)
}

pub fn is_in_reach(berth: Berth, socket: Socket) -> Bool {
  cable_needed(berth, socket) <= berth.cable
}

pub fn is_own(berth: Berth, socket: Socket) -> Bool {
  socket.reserved_for is some(name) and name.text == berth.name.text
}

// The running code's one test of whether a socket fits. The claims check it against `fits`.
// Without `inline`, a check of a large pontoon takes half as long again.
inline fn can_plug_in(berth: Berth, socket: Socket) -> Bool {
  is_in_reach(berth, socket) and accepts(berth, socket)
}

// The socket would power this berth, if the berth had no reservation.
pub inline fn is_open_to(berth: Berth, socket: Socket) -> Bool {
  socket.reserved_for is none and can_plug_in(berth, socket)
}

// Judges a berth by the sockets of its own pontoon.
pub fn judge(berth: Berth, sockets: [Socket]) -> Verdict {
  claim (result is :powered(_)) == (usable(berth, sockets).size == 1)
  claim match result {
    :powered(socket) => usable(berth, sockets) == [socket]
    :ambiguous(candidates) => candidates.size > 1 and candidates == usable(berth, sockets)
    :unpowered(misses) => usable(berth, sockets).size == 0
      and reservation(berth, sockets) is none
      and are_nearest(misses, berth, sockets)
      and breaks_ties(misses, berth, sockets)
    :reserved_miss(own, unreserved) => reservation(berth, sockets) == own
      and not fits(berth, own)
      and is_first_nearest(unreserved, berth, unreserved_fits(berth, sockets))
  }

  // No boat is given a socket that it can't plug into, or one that's reserved for another.
  claim match result {
    :powered(socket) =>
      sockets.has(socket) and fits(berth, socket) and not is_anothers(socket, berth)
    :ambiguous(candidates) =>
      candidates.all(socket => fits(berth, socket) and not is_anothers(socket, berth))
    :unpowered(misses) => if misses.nearest_suitable is some(socket) {
      not is_anothers(socket, berth)
    }
    :reserved_miss(own, unreserved) => not is_anothers(own, berth)
      and if unreserved is some(socket) { fits(berth, socket) and not is_anothers(socket, berth) }
  }

  // One pass finds both kinds, since a second would take half as long again on a large pontoon.
  candidates = sockets.filter(socket => is_own(berth, socket) or is_open_to(berth, socket))
  if own_socket(berth, candidates) is some(own) {
    if can_plug_in(berth, own) { return :powered(own) }
    prove candidates.filter(socket => socket.reserved_for is none)
      == unreserved_fits(berth, sockets)
    return :reserved_miss(own, nearest_unreserved(berth, candidates))
  }

  match candidates {
    [] => :unpowered(nearest_misses(berth, sockets))
    [socket] => :powered(socket)
    else => :ambiguous(candidates)
  }
}

// This is quicker than `judge`, as it looks for no misses.
pub fn standing(berth: Berth, sockets: [Socket]) -> Standing {
  claim (result is not :failing) == (usable(berth, sockets).size == 1)

  if own_socket(berth, sockets) is some(own) {
    return if can_plug_in(berth, own) { :on_own_socket(own.amperage) } else { :failing }
  }

  // Most sockets are out of reach, and in this loop it's quicker to rule those out first.
  count = sockets.count(socket => can_plug_in(berth, socket) and socket.reserved_for is none)
  if count == 1 { :on_sole_socket } else { :failing }
}

pub fn own_socket(berth: Berth, sockets: [Socket]) -> read Socket? {
  sockets.first_where(socket => is_own(berth, socket))
}

// Only `--assign` reads anything into the order of a berth's amperages, or into a repeat.
pub proof fn order_is_ignored(berth: Berth, reordered: Berth, sockets: [Socket]) {
  require reordered == Berth { ..berth, accepts: reordered.accepts }
  require every amperage: Amperage {
    reordered.accepts.has(amperage) == berth.accepts.has(amperage)
  }

  claim usable(reordered, sockets) == usable(berth, sockets)
  claim judge(reordered, sockets) == judge(berth, sockets)

  prove every socket: Socket { accepts(reordered, socket) == accepts(berth, socket) }
  prove every socket: Socket { fits(reordered, socket) == fits(berth, socket) }
  prove every among: List<Socket> {
    nearest_unreserved(reordered, among) == nearest_unreserved(berth, among)
  }

  prove nearest_misses(reordered, sockets) == nearest_misses(berth, sockets)
}

// Filtering them first would copy them, which takes as long again as the rest of a verdict.
fn nearest_unreserved(berth: Berth, sockets: [Socket]) -> Socket? {
  claim is_first_nearest(result, berth, sockets.filter(socket => socket.reserved_for is none))

  best =
    try sockets.min_by(socket => (socket.reserved_for is not none, cable_needed(berth, socket)))
  if best.reserved_for is none { best } else { none }
}

fn nearest_misses(berth: Berth, sockets: [Socket]) -> Misses {
  claim are_nearest(result, berth, sockets)
  claim breaks_ties(result, berth, sockets)

  // Of sockets that are equally near, as on one pedestal, a suitable one misses by less.
  nearest = sockets.min_by(socket => (cable_needed(berth, socket), not is_suitable(berth, socket)))
  best = sockets.min_by(socket => (not is_suitable(berth, socket), cable_needed(berth, socket)))
  Misses {
    nearest,
    nearest_suitable: if best is some(socket) and is_suitable(berth, socket) {
      socket
    } else {
      none
    },
  }
}

// ## What the claims mean
// `fits` and `reservation` don't call the code that they check, so that one slip can't change both.

// The sockets that could power this berth. It passes if there's just one.
pub spec fn usable(berth: Berth, sockets: [Socket]) -> [Socket] {
  match reservation(berth, sockets) {
    some(own) => if fits(berth, own) { [own] } else { [] }
    none => unreserved_fits(berth, sockets)
  }
}

spec fn unreserved_fits(berth: Berth, sockets: [Socket]) -> [Socket] {
  sockets.filter(socket => socket.reserved_for is none and fits(berth, socket))
}

pub spec fn reservation(berth: Berth, sockets: [Socket]) -> Socket? {
  sockets.first_where(socket => socket.reserved_for?.text == berth.name.text)
}

spec fn is_anothers(socket: Socket, berth: Berth) -> Bool {
  socket.reserved_for is some(name) and name.text != berth.name.text
}

pub spec fn fits(berth: Berth, socket: Socket) -> Bool {
  route.distance(berth.place, socket.pedestal.place) <= berth.cable
    and any amperage in berth.accepts { amperage == socket.amperage }
}

spec fn would_suit(berth: Berth, socket: Socket) -> Bool {
  berth.accepts.has(socket.amperage) and socket.reserved_for is none
}

spec fn are_nearest(misses: Misses, berth: Berth, sockets: [Socket]) -> Bool {
  is_nearest(misses.nearest, berth, sockets)
    and is_nearest(
      misses.nearest_suitable,
      berth,
      sockets.filter(socket => would_suit(berth, socket)),
    )
}

spec fn is_nearest(found: Socket?, berth: Berth, sockets: [Socket]) -> Bool {
  nearest = found else return sockets.size == 0
  sockets.has(nearest) and every socket in sockets {
    route.distance(berth.place, nearest.pedestal.place)
      <= route.distance(berth.place, socket.pedestal.place)
  }
}

spec fn is_first_nearest(found: Socket?, berth: Berth, sockets: [Socket]) -> Bool {
  is_nearest(found, berth, sockets)
    and if found is some(nearest) {
      found == sockets.first_where(
        socket => cable_needed(berth, socket) == cable_needed(berth, nearest)
      )
    }
}

spec fn breaks_ties(misses: Misses, berth: Berth, sockets: [Socket]) -> Bool {
  wins_tie(misses.nearest, berth, sockets) and wins_tie(misses.nearest_suitable, berth, sockets)
}

// Of the sockets that are as near as this miss, it's the first suitable one, if there is one.
spec fn wins_tie(found: Socket?, berth: Berth, sockets: [Socket]) -> Bool {
  miss = found else return true
  tied = sockets.filter(socket => cable_needed(berth, socket) == cable_needed(berth, miss))
  found == (tied.first_where(socket => would_suit(berth, socket)) else tied.first())
}
