// A berth with just one offer already passes on that socket, which is called its sole socket here.
// This shares out sockets so that such a berth only ever loses it to another that has no other.
import ./matching { Offer }

// `offers` has a list for each berth. The result has the one that each berth gets, if any.
pub fn best(take offers: List<List<Offer>>, socket_count: Size) -> List<Offer?> {
  proved require matching.offer_only(offers, socket_count)

  claim matching.is_allowed(result, old offers)
  claim are_kept(result, old offers)

  // Keeping them costs no berth its power.
  claim every other: List<Offer?> {
    if matching.is_allowed(other, old offers) { matching.served(result) >= matching.served(other) }
  }

  claim every other: List<Offer?> {
    if matching.is_allowed(other, old offers) and takes_none(other, old offers) {
      matching.is_no_worse(result, other)
    }
  }

  spec all = offers
  fair = fair_offers(offers, socket_count)
  choices = matching.best(fair, socket_count)
  prove every other: List<Offer?> {
    if matching.is_allowed(other, all) { matching.served(choices) >= matching.served(other) }
  } by {
    serves_as_many(choices, other, all, other.size)
  }

  prove every berth in 0..all.size { is_kept(berth, choices, all) } by {
    best_keeps(berth, choices, all)
  }

  choices
}

// Withdraws each sole socket from the berths that have others. What's left keeps its rank.
fn fair_offers(take offers: List<List<Offer>>, socket_count: Size) -> List<List<Offer>> {
  proved require matching.offer_only(offers, socket_count)

  claim result.size == (old offers).size and every berth, own in old offers {
    every offer: Offer {
      result[berth].has(offer) == (own.has(offer) and is_fair(berth, offer, old offers))
    }
  }

  var is_taken = List.filled(socket_count, false)
  for at, own in offers {
    invariant every socket in 0..socket_count { is_taken[socket] == is_sole(socket, offers[..at]) }

    if own.size == 1 { is_taken[own[0].socket] = true }
  }

  for edit own in offers {
    if own.size != 1 { own.retain(offer => not is_taken[offer.socket]) }
  }

  offers
}

spec fn is_sole(socket: Int, offers: [List<Offer>]) -> Bool {
  offers.any(own => own.size == 1 and own[0].socket == socket)
}

spec fn is_fair(berth: Int, offer: Offer, offers: [List<Offer>]) -> Bool {
  offers.get(berth)?.size == 1 or not is_sole(offer.socket, offers)
}

// No berth that has several offers gets another's sole socket.
pub spec fn takes_none(choices: [Offer?], offers: [List<Offer>]) -> Bool {
  every berth, choice in choices {
    if choice is some(offer) { is_fair(berth, offer, offers) }
  }
}

spec fn are_kept(choices: [Offer?], offers: [List<Offer>]) -> Bool {
  every berth in 0..offers.size { is_kept(berth, choices, offers) }
}

// If this berth has a sole socket, that goes to a berth that has no other.
spec fn is_kept(berth: Int, choices: [Offer?], offers: [List<Offer>]) -> Bool {
  some([only]) = offers.get(berth) else return true
  any holder, choice in choices {
    choice?.socket == only.socket and offers.get(holder)?.size == 1
  }
}

spec fn is_best_of_fair(choices: [Offer?], offers: [List<Offer>]) -> Bool {
  matching.is_allowed(choices, offers)
    and takes_none(choices, offers)
    and every other: List<Offer?> {
      if matching.is_allowed(other, offers) and takes_none(other, offers) {
        matching.is_no_worse(choices, other)
      }
    }
}

// A berth that takes another's sole socket leaves that one without, so handing it back serves as
// many. Only the berths before `end` are still to do so.
proof fn serves_as_many(choices: [Offer?], other: [Offer?], offers: [List<Offer>], end: Int) {
  require is_best_of_fair(choices, offers), matching.is_allowed(other, offers)
  require 0 <= end <= other.size
  require every berth in end..other.size {
    if other[berth] is some(offer) { is_fair(berth, offer, offers) }
  }

  decreases end
  claim matching.served(choices) >= matching.served(other)

  if end == 0 { return }
  if other[end - 1] is some(offer)
      and not is_fair(end - 1, offer, offers)
      and offers.find_where(own => own.size == 1 and own[0].socket == offer.socket) is some(owner) {
    prove other[owner] is none  // Its one offer is taken.
    handed_back = other.with_item_at(end - 1, none).with_item_at(owner, offers[owner][0])
    prove matching.served(handed_back) == matching.served(other)  // One gains, and one loses.
    prove matching.is_allowed(handed_back, offers)                // No socket is given out twice.
    serves_as_many(choices, handed_back, offers, end - 1)
  } else {
    serves_as_many(choices, other, offers, end - 1)
  }
}

// If a sole socket were left idle, its berth could have it, and one more would be served.
proof fn best_keeps(berth: Int, choices: [Offer?], offers: [List<Offer>]) {
  require is_best_of_fair(choices, offers)

  claim is_kept(berth, choices, offers)

  if offers.get(berth) is some([only]) and choices.all(choice => choice?.socket != only.socket) {
    more = choices.with_item_at(berth, only)
    prove matching.is_allowed(more, offers) and takes_none(more, offers)
    prove not matching.is_no_worse(choices, more)  // So they weren't the best after all.
  }
}
