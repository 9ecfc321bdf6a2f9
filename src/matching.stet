// Shares out sockets among berths: to as many as possible, then as they prefer, and then with the
// least cable. Both are known here only by their indexes.
//
// This is the Hungarian method. Each socket has a price, which rises when it's in demand, and each
// berth holds the socket whose cost and price add up to the least. graph's own solvers won't do, as
// their costs have 32 bits and a run can need 60.
//
// The search isn't proved. Its answer is checked against the prices on every call, and an answer
// that passes is proved to be the best.
import ./marina { Length }

// A socket that some berth could have, and the cable run to it. `steps_down` is how far down its
// list of preferences the berth has to go, so 0 is the best.
pub data Offer { socket: Size, steps_down: Size, run: Length }

// Berths that go without, steps down, and millimetres of cable. Costs compare in that order, so no
// saving in one part makes up for a loss in an earlier one. A weighted sum could overflow an i128.
data Cost { unserved: Int = 0, steps_down: Int = 0, cable: i128 = 0 }

Cost is Ordered

const nothing = Cost {}
const unserved_cost = Cost { unserved: 1 }

fn Offer.cost(self) -> Cost { Cost { steps_down: @steps_down, cable: @run.units } }

fn Cost.plus(self, other: Cost) -> Cost {
  Cost {
    unserved: @unserved.checked_add(other.unserved) else too_large(),
    steps_down: @steps_down.checked_add(other.steps_down) else too_large(),
    cable: @cable.checked_add(other.cable) else too_large(),
  }
}

fn Cost.minus(self, other: Cost) -> Cost {
  Cost {
    unserved: @unserved.checked_sub(other.unserved) else too_large(),
    steps_down: @steps_down.checked_sub(other.steps_down) else too_large(),
    cable: @cable.checked_sub(other.cable) else too_large(),
  }
}

fn too_large() -> never { panic("a cost adds up only offers that fit in memory") }

data Holder { berth: Size, offer: Offer }

data Slot { price: Cost = nothing, holder: Holder? = none }

// `offers` has a list for each berth. The result has the one that each berth gets, if any.
pub fn best(offers: [List<Offer>], socket_count: Size) -> List<Offer?> {
  proved require offer_only(offers, socket_count)

  claim is_allowed(result, offers)
  claim every other: List<Offer?> {
    if is_allowed(other, offers) { is_no_worse(result, other) }
  }

  var slots = List.filled(socket_count, Slot {})
  for berth, berth_offers in offers {
    if not berth_offers.is_empty() { admit(berth, offers, edit slots) }
  }

  var choices = List<Offer?>.filled(offers.size, none)
  for slot in slots {
    if slot.holder is some(holder) { choices[holder.berth] = holder.offer }
  }

  if not is_settled(choices, offers, slots) { panic("the search finds the best choices") }
  prove every other: List<Offer?> {
    if is_allowed(other, offers) { is_no_worse(choices, other) }
  } by {
    settled_is_best(choices, other, offers, slots.map(slot => slot.price))
  }

  choices
}

pub spec fn offer_only(offers: [List<Offer>], socket_count: Int) -> Bool {
  every berth_offers in offers { berth_offers.all(offer => offer.socket < socket_count) }
}

// Each berth gets one of its own offers or nothing, and no socket is given out twice.
pub spec fn is_allowed(choices: [Offer?], offers: [List<Offer>]) -> Bool {
  choices.size == offers.size and shares_no_socket(choices) and every berth, choice in choices {
    if choice is some(offer) { offers[berth].has(offer) }
  }
}

pub spec fn shares_no_socket(choices: [Offer?]) -> Bool {
  every berth, choice in choices {
    if choice is some(offer) {
      every earlier in 0..berth { choices[earlier]?.socket != offer.socket }
    }
  }
}

// It serves more berths than the other, or as many with fewer steps down in all, or else with the
// same and no more cable.
pub spec fn is_no_worse(choices: [Offer?], other: [Offer?]) -> Bool {
  if served(choices) != served(other) { return served(choices) > served(other) }
  if total_steps_down(choices) != total_steps_down(other) {
    return total_steps_down(choices) < total_steps_down(other)
  }

  cable(choices) <= cable(other)
}

pub spec fn served(choices: [Offer?]) -> Int { choices.count(choice => choice is not none) }

spec fn total_steps_down(choices: [Offer?]) -> Int {
  choices.sum(choice => choice?.steps_down else 0)
}

spec fn cable(choices: [Offer?]) -> Int { choices.sum(choice => choice?.run.units else 0) }

// ## The search

// A berth takes a socket, and leaves the one that it had. `cost` is that of the whole chain of
// moves up to this one.
data Move { taker: Holder, leaves: Size?, cost: Cost }

// The newcomer takes a socket, whose holder takes another, and so on. The last socket is free, or
// else its holder goes without. If there's no last socket, the newcomer goes without.
data Chain { last_socket: Size?, cost: Cost }

// Fits in one more berth, by the cheapest chain of moves.
fn admit(newcomer: Size, offers: [List<Offer>], edit slots: [Slot]) {
  proved require newcomer < offers.size
    and offer_only(offers, slots.size)
    and held_by(slots, offers.size)

  claim held_by(slots, offers.size)

  (chain, moves) = cheapest_chain(newcomer, offers, slots)

  // At these prices, no berth will want to move again.
  for socket, known in moves {
    if known is some(move) and move.cost < chain.cost {
      slots[socket].price = slots[socket].price.plus(chain.cost).minus(move.cost)
    }
  }

  var next = chain.last_socket
  while next is some(socket) {
    some(some(move)) = moves.get(socket) else panic("a chain's sockets have all been reached")
    slots[socket].holder = move.taker
    next = move.leaves
  }
}

// Dijkstra's search. It also returns the cheapest move that it found to each socket.
fn cheapest_chain(newcomer: Size, offers: [List<Offer>], slots: [Slot]) -> (Chain, List<Move?>) {
  proved require newcomer < offers.size
    and offer_only(offers, slots.size)
    and held_by(slots, offers.size)

  claim result.1.size == slots.size and made_by(result.1, offers.size)

  var chain = Chain { last_socket: none, cost: unserved_cost }
  var moves = List<Move?>.filled(slots.size, none), frontier = List<Size>()
  var is_final = List.filled(slots.size, false)  // No cheaper move to these can turn up.
  var mover = newcomer, leaves: Size? = none
  var so_far = nothing  // What the chain costs, once the mover has given up its socket.
  loop {
    for offer in offers[mover] {
      if is_final[offer.socket] { continue }
      cost = so_far.plus(offer.cost()).plus(slots[offer.socket].price)
      if moves[offer.socket] is some(known) and cost >= known.cost { continue }
      if cost > chain.cost { continue }
      if slots[offer.socket].holder is none {
        // A free socket ends a chain. Of those that are equally cheap, the first is taken.
        if cost == chain.cost and chain.last_socket is some(last) and last < offer.socket {
          continue
        }

        chain = Chain { last_socket: offer.socket, cost }
      } else if moves[offer.socket] is none {
        frontier.push(offer.socket)
      }

      moves[offer.socket] = Move { taker: Holder { berth: mover, offer }, leaves, cost }
    }

    at = frontier.find_min_by(socket => (cost_of(moves[socket]), socket)) else break
    socket = frontier.swap_remove(at)
    spent = cost_of(moves[socket])
    if spent >= chain.cost { break }

    is_final[socket] = true
    holder = slots[socket].holder else panic("the frontier's sockets are held")
    mover = holder.berth
    leaves = socket
    so_far = spent.minus(holder.offer.cost()).minus(slots[socket].price)
    without = so_far.plus(unserved_cost)
    if without < chain.cost { chain = Chain { last_socket: socket, cost: without } }
  }

  (chain, moves)
}

fn cost_of(move: Move?) -> Cost {
  move?.cost else panic("the frontier's sockets have been reached")
}

spec fn held_by(slots: [Slot], berth_count: Int) -> Bool {
  every slot in slots {
    if slot.holder is some(holder) { holder.berth < berth_count }
  }
}

spec fn made_by(moves: [Move?], berth_count: Int) -> Bool {
  every known in moves {
    if known is some(move) { move.taker.berth < berth_count }
  }
}

// ## The check

// No berth could do better at these prices, none is negative, and a socket that nobody has is free.
fn is_settled(choices: [Offer?], offers: [List<Offer>], slots: [Slot]) -> Bool {
  claim if result {
    prices = slots.map(slot => slot.price)
    is_allowed(choices, offers)
      and are_cheapest(choices, offers, prices)
      and are_spares_free(choices, prices)
      and prices.all(price => price >= nothing)
  }

  if choices.size != offers.size { return false }
  for berth, choice in choices {
    if not is_content(berth, choice, offers[berth], slots) { return false }
  }

  for socket, slot in slots {
    is_taken = slot.holder is some(holder)
      and choices.get(holder.berth) is some(some(offer))
      and offer.socket == socket
    if slot.price < nothing or (slot.price > nothing and not is_taken) { return false }
  }

  true
}

// The berth holds what it chose, and nothing is cheaper for it, not even going without.
fn is_content(berth: Size, choice: Offer?, berth_offers: [Offer], slots: [Slot]) -> Bool {
  if berth_offers.any(offer => offer.socket >= slots.size) { return false }

  var paid = unserved_cost
  if choice is some(offer) {
    if not berth_offers.has(offer) or slots[offer.socket].holder?.berth != berth { return false }
    paid = offer.cost().plus(slots[offer.socket].price)
  }

  paid <= unserved_cost
    and berth_offers.all(offer => paid <= offer.cost().plus(slots[offer.socket].price))
}

// ## Why the check is enough

// A Cost whose parts have no limit.
spec data Total { unserved: Int, steps_down: Int, cable: Int }

spec fn exact(cost: Cost) -> Total {
  Total { unserved: cost.unserved, steps_down: cost.steps_down, cable: cost.cable }
}

spec fn both(a: Total, b: Total) -> Total {
  Total {
    unserved: a.unserved + b.unserved,
    steps_down: a.steps_down + b.steps_down,
    cable: a.cable + b.cable,
  }
}

spec fn is_at_most(a: Total, b: Total) -> Bool {
  if a.unserved != b.unserved { return a.unserved < b.unserved }
  if a.steps_down != b.steps_down { return a.steps_down < b.steps_down }
  a.cable <= b.cable
}

spec fn are_cheapest(choices: [Offer?], offers: [List<Offer>], prices: [Cost]) -> Bool {
  choices.size == offers.size and every berth, choice in choices {
    is_at_most(outlay(choice, prices), outlay(none, prices))
      and every offer in offers[berth] { is_at_most(outlay(choice, prices), outlay(offer, prices)) }
  }
}

spec fn are_spares_free(choices: [Offer?], prices: [Cost]) -> Bool {
  every socket, price in prices {
    price == nothing or choices.any(choice => choice?.socket == socket)
  }
}

spec fn outlay(choice: Offer?, prices: [Cost]) -> Total {
  offer = choice else return exact(unserved_cost)
  both(exact(offer.cost()), exact(price_of(choice, prices)))
}

spec fn price_of(choice: Offer?, prices: [Cost]) -> Cost {
  offer = choice else return nothing
  prices.get(offer.socket) else nothing
}

spec fn prices_paid(choices: [Offer?], prices: [Cost]) -> Total {
  Total {
    unserved: choices.sum(choice => price_of(choice, prices).unserved),
    steps_down: choices.sum(choice => price_of(choice, prices).steps_down),
    cable: choices.sum(choice => price_of(choice, prices).cable),
  }
}

spec fn all_prices(prices: [Cost]) -> Total {
  Total {
    unserved: prices.sum(price => price.unserved),
    steps_down: prices.sum(price => price.steps_down),
    cable: prices.sum(price => price.cable),
  }
}

spec fn all_outlays(choices: [Offer?], prices: [Cost]) -> Total {
  unserved = choices.size - served(choices)
  costs = Total { unserved, steps_down: total_steps_down(choices), cable: cable(choices) }
  both(costs, prices_paid(choices, prices))
}

// Costs and prices together come to no more than the other's do, and the prices alone to no less.
proof fn settled_is_best(
  choices: [Offer?],
  other: [Offer?],
  offers: [List<Offer>],
  prices: [Cost],
) {
  require is_allowed(choices, offers), is_allowed(other, offers)
  require are_cheapest(choices, offers, prices), are_spares_free(choices, prices)
  require prices.all(price => price >= nothing)

  claim is_no_worse(choices, other)

  outlays_add_up(choices, other, prices)
  each_price_is_paid_once(choices, prices)
  each_price_is_paid_once(other, prices)
}

proof fn outlays_add_up(choices: [Offer?], other: [Offer?], prices: [Cost]) {
  require choices.size == other.size
  require every berth, choice in choices {
    is_at_most(outlay(choice, prices), outlay(other[berth], prices))
  }

  claim is_at_most(all_outlays(choices, prices), all_outlays(other, prices))

  if choices.size > 0 {
    outlays_add_up(choices[..choices.size - 1], other[..other.size - 1], prices)
  }
}

proof fn each_price_is_paid_once(choices: [Offer?], prices: [Cost]) {
  require shares_no_socket(choices), prices.all(price => price >= nothing)

  claim is_at_most(prices_paid(choices, prices), all_prices(prices))
  claim if are_spares_free(choices, prices) { prices_paid(choices, prices) == all_prices(prices) }

  if choices.size > 0 {
    earlier = choices[..choices.size - 1]
    if choices[choices.size - 1] is some(offer) and offer.socket < prices.size {
      // No earlier berth has this socket, so they pay the same once its price is struck off.
      rest = prices.with_item_at(offer.socket, nothing)
      each_price_is_paid_once(earlier, rest)
    } else {
      each_price_is_paid_once(earlier, prices)
    }
  }
}
