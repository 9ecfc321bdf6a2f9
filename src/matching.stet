// Shares out sockets among berths: to as many as possible, and then with the least cable. Both are
// known here only by their indexes.
//
// This is the Hungarian method. Each socket has a price, which rises when it's in demand, and each
// berth holds the socket whose run and price add up to the least. graph's own solvers won't do, as
// their costs have 32 bits and a run can need 60.
import ./marina { Length }

// A socket that some berth could have, and the cable run to it.
pub data Offer { socket: Size, run: Length }

// In millimetres, like the runs. It's more than 2^56 of the longest runs come to, so no saving of
// cable is worth leaving a berth out.
const unserved_cost: i128 = 1 << 116

type Cost = i128 where 0 <= it <= unserved_cost

data Holder { berth: Size, run: Length }

data Slot { price: Cost = 0, holder: Holder? = none }

// `offers` has a list for each berth. The result has the one that each berth gets, if any.
pub fn best(offers: [List<Offer>], socket_count: Size) -> List<Offer?> {
  var slots = List.filled(socket_count, Slot {})
  for berth, own in offers {
    if not own.is_empty() { admit(berth, offers, edit slots) }
  }

  var choices = List<Offer?>.filled(offers.size, none)
  for socket, slot in slots {
    if slot.holder is some(holder) { choices[holder.berth] = Offer { socket, run: holder.run } }
  }

  choices
}

// A berth takes a socket, and leaves the one that it had. `cost` is that of the whole chain of
// moves up to this one.
data Move { taker: Holder, leaves: Size?, cost: Cost }

// The newcomer takes a socket, whose holder takes another, and so on. The last socket is free, or
// else its holder goes without. If there's no last socket, the newcomer goes without.
data Chain { last_socket: Size?, cost: Cost }

// Fits in one more berth, by the cheapest chain of moves.
fn admit(newcomer: Size, offers: [List<Offer>], edit slots: [Slot]) {
  (chain, moves) = cheapest_chain(newcomer, offers, slots)

  // At these prices, no berth will want to move again.
  for socket, known in moves {
    if known is some(move) and move.cost < chain.cost {
      slots[socket].price = as_cost(slots[socket].price + chain.cost - move.cost)
    }
  }

  var next = chain.last_socket
  while next is some(socket) {
    move = moves[socket] else panic("a chain's sockets have all been reached")
    slots[socket].holder = move.taker
    next = move.leaves
  }
}

// Dijkstra's search. It also returns the cheapest move that it found to each socket.
fn cheapest_chain(newcomer: Size, offers: [List<Offer>], slots: [Slot]) -> (Chain, List<Move?>) {
  var chain = Chain { last_socket: none, cost: unserved_cost }
  var moves = List<Move?>.filled(slots.size, none), frontier = List<Size>()
  var mover = newcomer, leaves: Size? = none, spent: Cost = 0, saved: Cost = 0
  loop {
    for offer in offers[mover] {
      cost = spent - saved + offer.run.units + slots[offer.socket].price
      if cost >= (moves[offer.socket]?.cost else chain.cost) { continue }
      if moves[offer.socket] is none { frontier.push(offer.socket) }
      taker = Holder { berth: mover, run: offer.run }
      moves[offer.socket] = Move { taker, leaves, cost: as_cost(cost) }
    }

    // Of equally cheap sockets, a free one ends the search soonest.
    at = frontier.find_min_by(socket => {
      (cost_of(moves[socket]), slots[socket].holder is not none, socket)
    }) else break

    socket = frontier.swap_remove(at)
    spent = cost_of(moves[socket])
    if spent >= chain.cost { break }

    holder = slots[socket].holder else return (Chain { last_socket: socket, cost: spent }, moves)
    mover = holder.berth
    leaves = socket
    saved = as_cost(holder.run.units + slots[socket].price)
    without = spent - saved + unserved_cost
    if without < chain.cost {
      chain = Chain { last_socket: socket, cost: as_cost(without) }
    }
  }

  (chain, moves)
}

fn cost_of(move: Move?) -> Cost {
  move?.cost else panic("the frontier's sockets have been reached")
}

fn as_cost(amount: i128) -> Cost {
  Cost.of(amount) else panic("nothing is chosen that costs more than going without")
}
