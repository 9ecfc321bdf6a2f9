// Chooses the sockets that `--assign` reserves. src/splice.stet writes them into the file.
import ./layout { Layout }
import ./marina { Amperage, Berth, Length, Pontoon, Socket }
import ./matching { Offer }
import ./power
import ./route
import ./sole
import ./splice { Addition }

// `text` is the file's contents as they were decoded, and the layout was read from that.
pub fn reserve(contents: [u8], text: Str, marina_layout: Layout) -> List<u8> {
  claim splice.only_adds_reservations(result, contents)

  additions = marina_layout.pontoons.flat_map(pontoon => additions_to(pontoon))
  splice.with_additions(contents, text, additions)
}

fn additions_to(pontoon: Pontoon) -> List<Addition> {
  var additions = List<Addition>()
  for at, choice in plan(pontoon) {
    offer = choice else continue
    text_offset = pontoon.sockets[offer.socket].amperage_end
    additions.push(Addition { text_offset, berth: pontoon.berths[at].name })
  }

  additions
}

// The socket that each berth gains, if any.
fn plan(pontoon: Pontoon) -> List<Offer?> {
  claim is_possible(result, pontoon)
  claim every other: List<Offer?> {
    if is_possible(other, pontoon) { matching.served(result) >= matching.served(other) }
  }

  // A berth that passes keeps its socket, unless that goes to another berth that shared it.
  claim keeps_sole_sockets(result, pontoon)
  claim cannot_be_bettered(result, pontoon)

  // No berth is given one amperage while a socket of an earlier one is left idle within its reach.
  claim every at in 0..result.size {
    every index in 0..pontoon.sockets.size { not is_left_idle(index, at, result, pontoon) }
  }

  offers = pontoon.berths.map(berth => offers_to(berth, pontoon))
  spec offered = offers
  choices = sole.best(offers, pontoon.sockets.size)
  prove cannot_be_bettered(choices, pontoon) by { keeping_is_still_allowed(offered, pontoon) }
  prove every at in 0..choices.size {
    every index in 0..pontoon.sockets.size { not is_left_idle(index, at, choices, pontoon) }
  } by {
    best_leaves_none_idle(index, at, choices, pontoon)
  }

  choices
}

fn offers_to(berth: Berth, pontoon: Pontoon) -> List<Offer> {
  claim every offer: Offer { result.has(offer) == may_gain(berth, offer, pontoon) }
  claim every index: Size {
    sole.is_sole_offer(index, result) == is_sole_socket(index, berth, pontoon)
  }

  open = open_sockets(berth, pontoon)
  if open.is_empty() { return [] }

  preferred = preferences(berth, open, pontoon)
  open.map(at => {
    socket = pontoon.sockets[at]
    steps_down = preferred.find(socket.amperage) else panic("the berth accepts each of these")
    Offer { socket: at, steps_down, run: Length(power.cable_needed(berth, socket)) }
  })
}

// The indexes of the sockets that this berth could gain.
fn open_sockets(berth: Berth, pontoon: Pontoon) -> List<Size> {
  claim every index: Size {
    result.has(index)
      == (power.reservation(berth, pontoon.sockets) is none and is_open_at(index, berth, pontoon))
  }

  claim if power.reservation(berth, pontoon.sockets) is none {
    result.size == power.usable(berth, pontoon.sockets).size
  }

  var open = List<Size>()
  for at, socket in pontoon.sockets {
    invariant open.size == pontoon.sockets[..at].count(seen => is_open(seen, berth))

    if power.is_own(berth, socket) { return [] }
    if power.is_open_to(berth, socket) { open.push(at) }
  }

  open
}

// The amperages of the open sockets, each once, in the order in which the berth first lists them.
fn preferences(berth: Berth, open: [Size], pontoon: Pontoon) -> List<Amperage> {
  proved require every index: Size { open.has(index) == is_open_at(index, berth, pontoon) }

  claim every steps_down, amperage in result {
    steps_down == steps_down_to(amperage, berth, pontoon)
  }

  on_offer = Set.of(open.map(at => pontoon.sockets[at].amperage))
  var preferred = List<Amperage>()
  for at, amperage in berth.accepts {
    invariant preferred.size == steps_before(at, berth, pontoon)
    invariant every other: Amperage {
      preferred.has(other) == (on_offer.has(other) and berth.accepts[..at].has(other))
    }

    if on_offer.has(amperage) { preferred.push_unique(amperage) }
  }

  preferred
}

// ## What a berth may be offered

spec fn may_gain(berth: Berth, offer: Offer, pontoon: Pontoon) -> Bool {
  power.reservation(berth, pontoon.sockets) is none and would_power(berth, offer, pontoon)
}

spec fn would_power(berth: Berth, offer: Offer, pontoon: Pontoon) -> Bool {
  socket = pontoon.sockets.get(offer.socket) else return false
  is_open(socket, berth)
    and offer.steps_down == steps_down_to(socket.amperage, berth, pontoon)
    and offer.run == route.distance(berth.place, socket.pedestal.place)
}

spec fn is_open(socket: Socket, berth: Berth) -> Bool {
  socket.reserved_for is none and power.fits(berth, socket)
}

spec fn is_open_at(index: Size, berth: Berth, pontoon: Pontoon) -> Bool {
  pontoon.sockets.get(index) is some(socket) and is_open(socket, berth)
}

spec fn can_have(amperage: Amperage, berth: Berth, pontoon: Pontoon) -> Bool {
  pontoon.sockets.any(socket => socket.amperage == amperage and is_open(socket, berth))
}

// How many different amperages the berth lists before this one, and could have.
spec fn steps_down_to(amperage: Amperage, berth: Berth, pontoon: Pontoon) -> Int {
  steps_before(first_listed(amperage, berth), berth, pontoon)
}

spec fn steps_before(end: Int, berth: Berth, pontoon: Pontoon) -> Int {
  decreases end
  claim result >= 0

  if end <= 0 or end > berth.accepts.size { return 0 }
  last = berth.accepts[end - 1]
  is_step = first_listed(last, berth) == end - 1 and can_have(last, berth, pontoon)
  steps_before(end - 1, berth, pontoon) + if is_step { 1 } else { 0 }
}

spec fn first_listed(amperage: Amperage, berth: Berth) -> Int {
  berth.accepts.find(amperage) else berth.accepts.size
}

// ## The rules of a plan

// Each berth gains nothing or a socket that it may, and no two gain the same one.
spec fn is_possible(choices: [Offer?], pontoon: Pontoon) -> Bool {
  choices.size == pontoon.berths.size
    and matching.shares_no_socket(choices)
    and every at, choice in choices {
      if choice is some(offer) { may_gain(pontoon.berths[at], offer, pontoon) }
    }
}

// A socket that's the sole socket of some berths goes to one of them.
spec fn keeps_sole_sockets(choices: [Offer?], pontoon: Pontoon) -> Bool {
  every index in 0..pontoon.sockets.size {
    if pontoon.berths.any(berth => is_sole_socket(index, berth, pontoon)) {
      any at, berth in pontoon.berths {
        choices.get(at) is some(some(offer))
          and offer.socket == index
          and is_sole_socket(index, berth, pontoon)
      }
    }
  }
}

// The socket at `index` is unreserved, and a check finds that it's this berth's one socket.
spec fn is_sole_socket(index: Int, berth: Berth, pontoon: Pontoon) -> Bool {
  socket = pontoon.sockets.get(index) else return false
  socket.reserved_for is none and power.usable(berth, pontoon.sockets) == [socket]
}

spec fn cannot_be_bettered(choices: [Offer?], pontoon: Pontoon) -> Bool {
  every other: List<Offer?> {
    if is_possible(other, pontoon) and keeps_sole_sockets(other, pontoon) {
      matching.is_no_worse(choices, other)
    }
  }
}

// The socket at `index` stays unreserved, though the berth at `at` reaches it, and gains one whose
// amperage it lists later.
spec fn is_left_idle(index: Int, at: Int, choices: [Offer?], pontoon: Pontoon) -> Bool {
  some(some(offer)) = choices.get(at) else return false
  berth = pontoon.berths.get(at) else return false
  given = pontoon.sockets.get(offer.socket) else return false
  idle = pontoon.sockets.get(index) else return false
  idle.reserved_for is none
    and choices.all(choice => choice?.socket != index)
    and route.distance(berth.place, idle.pedestal.place) <= berth.cable
    and first_listed(idle.amperage, berth) < first_listed(given.amperage, berth)
}

// ## Why the plan keeps them

spec fn are_offers(offers: [List<Offer>], pontoon: Pontoon) -> Bool {
  offers.size == pontoon.berths.size and every at, berth in pontoon.berths {
    (every offer: Offer { offers[at].has(offer) == may_gain(berth, offer, pontoon) })
      and every index: Size {
        sole.is_sole_offer(index, offers[at]) == is_sole_socket(index, berth, pontoon)
      }
  }
}

// A berth's sole socket is its sole offer, so choices that keep them use no withdrawn offer.
proof fn keeping_is_still_allowed(offers: [List<Offer>], pontoon: Pontoon) {
  require are_offers(offers, pontoon)

  claim every choices: List<Offer?> {
    if is_possible(choices, pontoon) and keeps_sole_sockets(choices, pontoon) {
      sole.is_still_allowed(choices, offers)
    }
  }
}

// Moving the berth to that socket would serve as many, with fewer steps down their lists.
proof fn best_leaves_none_idle(index: Size, at: Size, choices: [Offer?], pontoon: Pontoon) {
  require is_possible(choices, pontoon), keeps_sole_sockets(choices, pontoon)
  require cannot_be_bettered(choices, pontoon)

  claim not is_left_idle(index, at, choices, pontoon)

  if is_left_idle(index, at, choices, pontoon) and choices[at] is some(offer) {
    (berth, idle) = (pontoon.berths[at], pontoon.sockets[index])
    given = pontoon.sockets[offer.socket]
    (earlier, later) = (first_listed(idle.amperage, berth), first_listed(given.amperage, berth))
    steps_grow(earlier + 1, later, berth, pontoon)
    steps_down = steps_down_to(idle.amperage, berth, pontoon)
    run = route.distance(berth.place, idle.pedestal.place)
    moved = choices.with_item_at(at, Offer { socket: index, steps_down, run })
    prove is_possible(moved, pontoon)
    prove not is_sole_socket(offer.socket, berth, pontoon)  // The idle one fits it too.
    prove not matching.is_no_worse(choices, moved)          // So they could be bettered after all.
  }
}

proof fn steps_grow(from: Int, to: Int, berth: Berth, pontoon: Pontoon) {
  require 0 <= from <= to <= berth.accepts.size

  claim steps_before(from, berth, pontoon) <= steps_before(to, berth, pontoon)

  if from < to { steps_grow(from, to - 1, berth, pontoon) }
}
