// Decides which socket powers a berth.
import ./marina { Berth, Metres, Socket }
import ./route

pub type Verdict = powered(Socket) | ambiguous(candidates: List<Socket>) | unpowered(Misses)

// `nearest` is the nearest socket of any amperage, and `nearest_suitable` is the nearest that the
// berth accepts. They can be the same one.
pub data Misses { nearest: Socket?, nearest_suitable: Socket? }

pub fn cable_needed(berth: Berth, socket: Socket) -> Metres {
  route.distance(berth.place, socket.pedestal.place)
}

pub fn is_suitable(berth: Berth, socket: Socket) -> Bool { berth.accepts.has(socket.amperage) }

pub fn is_in_reach(berth: Berth, socket: Socket) -> Bool {
  cable_needed(berth, socket) <= berth.cable
}

// Judges a berth by the sockets of its own pontoon.
pub fn judge(berth: Berth, sockets: [Socket]) -> Verdict {
  claim (result is :powered(_)) == (sockets.count(socket => can_power(berth, socket)) == 1)
  claim match result {
    :powered(socket) => sockets.has(socket) and can_power(berth, socket)
    :ambiguous(candidates) =>
      candidates.size > 1 and candidates == sockets.filter(socket => can_power(berth, socket))
    :unpowered(misses) => not sockets.any(socket => can_power(berth, socket))
      and are_nearest(misses, berth, sockets)
      and breaks_ties(misses, berth, sockets)
  }

  candidates = sockets.filter(socket => is_suitable(berth, socket) and is_in_reach(berth, socket))
  match candidates {
    [] => :unpowered(nearest_misses(berth, sockets))
    [socket] => :powered(socket)
    else => :ambiguous(candidates)
  }
}

fn nearest_misses(berth: Berth, sockets: [Socket]) -> Misses {
  claim are_nearest(result, berth, sockets)
  claim breaks_ties(result, berth, sockets)

  // Of sockets that are equally near, as on one pedestal, a suitable one misses by less.
  nearest = sockets.min_by(socket => (cable_needed(berth, socket), not is_suitable(berth, socket)))
  best = sockets.min_by(socket => (not is_suitable(berth, socket), cable_needed(berth, socket)))
  Misses {
    nearest,
    nearest_suitable: if best is some(socket) and is_suitable(berth, socket) {
      socket
    } else {
      none
    },
  }
}

pub spec fn can_power(berth: Berth, socket: Socket) -> Bool {
  route.distance(berth.place, socket.pedestal.place) <= berth.cable
    and any amperage in berth.accepts { amperage == socket.amperage }
}

spec fn are_nearest(misses: Misses, berth: Berth, sockets: [Socket]) -> Bool {
  is_nearest(misses.nearest, berth, sockets)
    and is_nearest(
      misses.nearest_suitable,
      berth,
      sockets.filter(socket => berth.accepts.has(socket.amperage)),
    )
}

spec fn is_nearest(found: Socket?, berth: Berth, sockets: [Socket]) -> Bool {
  nearest = found else return sockets.size == 0
  sockets.has(nearest) and every socket in sockets {
    route.distance(berth.place, nearest.pedestal.place)
      <= route.distance(berth.place, socket.pedestal.place)
  }
}

spec fn breaks_ties(misses: Misses, berth: Berth, sockets: [Socket]) -> Bool {
  wins_tie(misses.nearest, berth, sockets) and wins_tie(misses.nearest_suitable, berth, sockets)
}

// Of the sockets that are as near as this miss, it's the first suitable one, if there is one.
spec fn wins_tie(found: Socket?, berth: Berth, sockets: [Socket]) -> Bool {
  miss = found else return true
  tied = sockets.filter(socket => cable_needed(berth, socket) == cable_needed(berth, miss))
  found == (tied.first_where(socket => berth.accepts.has(socket.amperage)) else tied.first())
}
