// Shares out sockets so that a berth that passes keeps its socket.
//
// Such a berth's sole socket is its sole offer here. The rule is `keeps_sole_offer`, and it's met
// by withdrawing that socket from the berths that have other offers.
import ./matching { Offer }

// `offers` has a list for each berth. The result has the one that each berth gets, if any.
pub fn best(take offers: List<List<Offer>>, socket_count: Size) -> List<Offer?> {
  proved require matching.offer_only(offers, socket_count)

  claim matching.is_allowed(result, old offers)
  claim every berth in 0..(old offers).size { keeps_sole_offer(berth, result, old offers) }

  // Keeping them costs no berth its power.
  claim every other: List<Offer?> {
    if matching.is_allowed(other, old offers) { matching.served(result) >= matching.served(other) }
  }

  claim is_best_remaining(result, old offers)

  spec all = offers
  remaining = remaining_offers(offers, socket_count)
  choices = matching.best(remaining, socket_count)
  prove every other: List<Offer?> {
    if matching.is_allowed(other, all) { matching.served(choices) >= matching.served(other) }
  } by {
    serves_as_many(choices, other, all, other.size)
  }

  prove every berth in 0..all.size { keeps_sole_offer(berth, choices, all) } by {
    best_keeps_sole_offer(berth, choices, all)
  }

  choices
}

// An offer keeps its steps down, even if a better one is withdrawn.
fn remaining_offers(take offers: List<List<Offer>>, socket_count: Size) -> List<List<Offer>> {
  proved require matching.offer_only(offers, socket_count)

  claim result.size == (old offers).size and every berth, berth_offers in old offers {
    every offer: Offer {
      result[berth].has(offer)
        == (berth_offers.has(offer) and not is_withdrawn(berth, offer, old offers))
    }
  }

  var is_sole = List.filled(socket_count, false)
  for at, berth_offers in offers {
    invariant every socket in 0..socket_count {
      is_sole[socket] == offers[..at].any(seen => is_sole_offer(socket, seen))
    }

    if berth_offers.size == 1 { is_sole[berth_offers[0].socket] = true }
  }

  for edit berth_offers in offers {
    if berth_offers.size != 1 { berth_offers.retain(offer => not is_sole[offer.socket]) }
  }

  offers
}

// ## The rule

pub spec fn is_sole_offer(socket: Int, berth_offers: [Offer]) -> Bool {
  berth_offers.size == 1 and berth_offers[0].socket == socket
}

// If this berth has a sole offer, its socket goes to a berth that has no other.
spec fn keeps_sole_offer(berth: Int, choices: [Offer?], offers: [List<Offer>]) -> Bool {
  some([sole]) = offers.get(berth) else return true
  any holder, choice in choices {
    choice?.socket == sole.socket and offers.get(holder)?.size == 1
  }
}

// ## Why withdrawing offers meets it

spec fn is_withdrawn(berth: Int, choice: Offer?, offers: [List<Offer>]) -> Bool {
  choice is some(offer)
    and offers.get(berth)?.size != 1
    and offers.any(berth_offers => is_sole_offer(offer.socket, berth_offers))
}

// The choices are allowed by the offers that remain.
pub spec fn is_still_allowed(choices: [Offer?], offers: [List<Offer>]) -> Bool {
  matching.is_allowed(choices, offers)
    and every berth, choice in choices { not is_withdrawn(berth, choice, offers) }
}

spec fn is_best_remaining(choices: [Offer?], offers: [List<Offer>]) -> Bool {
  is_still_allowed(choices, offers) and every other: List<Offer?> {
    if is_still_allowed(other, offers) { matching.is_no_worse(choices, other) }
  }
}

// A berth that takes another's sole offer leaves that one without, so handing it back serves as
// many. Only the berths before `end` are still to do so.
proof fn serves_as_many(choices: [Offer?], other: [Offer?], offers: [List<Offer>], end: Int) {
  require is_best_remaining(choices, offers), matching.is_allowed(other, offers)
  require 0 <= end <= other.size
  require every berth in end..other.size { not is_withdrawn(berth, other[berth], offers) }

  decreases end
  claim matching.served(choices) >= matching.served(other)

  if end == 0 { return }
  if other[end - 1] is some(offer)
      and is_withdrawn(end - 1, offer, offers)
      and offers.find_where(its_offers => is_sole_offer(offer.socket, its_offers)) is some(owner) {
    prove other[owner] is none  // Its sole offer is taken.
    handed_back = other.with_item_at(end - 1, none).with_item_at(owner, offers[owner][0])
    prove matching.served(handed_back) == matching.served(other)  // One gains, and one loses.
    prove matching.is_allowed(handed_back, offers)                // No socket is given out twice.
    serves_as_many(choices, handed_back, offers, end - 1)
  } else {
    serves_as_many(choices, other, offers, end - 1)
  }
}

// If a sole offer were left idle, its berth could have it, and one more would be served.
proof fn best_keeps_sole_offer(berth: Int, choices: [Offer?], offers: [List<Offer>]) {
  require is_best_remaining(choices, offers)

  claim keeps_sole_offer(berth, choices, offers)

  if offers.get(berth) is some([sole]) and choices.all(choice => choice?.socket != sole.socket) {
    more = choices.with_item_at(berth, sole)
    prove is_still_allowed(more, offers)  // A sole offer is never withdrawn from its berth.
    prove not matching.is_no_worse(choices, more)  // So they weren't the best after all.
  }
}
