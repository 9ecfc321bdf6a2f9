import sim { Sim }
import ./marina { Metres }

// A row for each berth, with its run to each socket in metres, or - if it can't have that one. Each
// * after a run is one step down its list.
fn sockets_for(rows: [Str]) -> List<Size?> {
  offers = rows.map(row => {
    var berth_offers = List<Offer>()
    for socket, word in row.words().list() {
      run = Metres.read(word.trim_chars("*")) else continue
      berth_offers.push(Offer { socket, steps_down: word.count("*"), run })
    }

    berth_offers
  })

  best(offers, rows[0].words().count()).map(choice => choice?.socket)
}

test "berths give up their nearest sockets so that one more is served" {
  expect sockets_for(["0 9 -", "- 0 9", "9 - -"]) == [1, 2, 0]
}

test "the total run is least, though the first berth's isn't" {
  expect sockets_for(["4 6", "5 15"]) == [1, 0]
}

test "with too few sockets, the berths that need the most cable go without" {
  expect sockets_for(["6", "-", "2", "2.001"]) == [none, none, 0, none]
}

test "equal berths take equal sockets in order" {
  expect sockets_for(["1 1", "1 1", "1 1"]) == [0, 1, none]
}

test "one step fewer is worth more cable, but not a berth" {
  expect sockets_for(["1* 9"]) == [1]
  expect sockets_for(["1 9***", "9 -"]) == [1, 0]
}

test "the berth that would lose more by giving way doesn't, and otherwise cable decides" {
  expect sockets_for(["1 9*", "9 1**"]) == [1, 0]
  expect sockets_for(["9 1*", "1 9*"]) == [1, 0]
}

test "one step down is worth more cable than 64 bits can count" {
  count = 20
  offers = List.filled_by(count, berth => {
    near = Offer { socket: (berth + 1) % count, steps_down: if berth == 0 { 1 } else { 0 }, run: 0 }
    berth_offers: List<Offer> = [
      near,
      Offer { socket: berth, steps_down: 0, run: marina.max_length },
    ]
    berth_offers
  })

  expect best(offers, count).all(choice => choice?.run == marina.max_length)
}

test "one more berth is worth more cable than 64 bits can count" {
  count = 20
  offers = List.filled_by(count, berth => {
    var berth_offers: List<Offer> = [Offer { socket: berth, steps_down: 0, run: marina.max_length }]
    if berth + 1 < count {
      berth_offers.push(Offer { socket: berth + 1, steps_down: 0, run: 0 })
    }

    berth_offers
  })

  expect best(offers, count).all(choice => choice?.run == marina.max_length)
}

expect best([], 3) == [] and best([[]], 0) == [none]

// How many berths go without, the steps down, and the millimetres of cable. Less is better.
type Score = (Int, Int, i128)

fn best_of_all(offers: [List<Offer>], taken: [Size]) -> Score {
  berth_offers = offers.first() else return (0, 0, 0)
  (unserved, steps_down, cable) = best_of_all(offers[1..], taken)
  var least: Score = (unserved + 1, steps_down, cable)
  for offer in berth_offers {
    if taken.has(offer.socket) { continue }
    rest = best_of_all(offers[1..], taken + [offer.socket])
    score = (rest.0, rest.1 + offer.steps_down, rest.2 + offer.run.units)
    if score < least { least = score }
  }

  least
}

test "it does as well as trying every way" (_run: Int) {
  socket_count = Sim.below(7)
  step = Metres.units(sim.one_of([1, 1000, 50_000_000_000_000_000]))
  (spread, gaps, list_size) = (sim.one_of([2, 5, 21]), Sim.below(4), sim.one_of([1, 2, 3, 7]))
  offers = List.filled_by(Sim.below(8), _ => {
    all = List.filled_by(socket_count, socket => {
      Offer { socket, steps_down: Sim.below(list_size), run: step * Sim.below(spread) }
    })

    all.filter(_ => Sim.below(4) >= gaps)
  })

  choices = best(offers, socket_count)
  expect choices.size == offers.size
  var taken = Set<Size>(), steps_down = 0, cable: i128 = 0
  for berth, choice in choices {
    offer = choice else continue
    expect offers[berth].has(offer) and taken.add(offer.socket)
    steps_down += offer.steps_down
    cable += offer.run.units
  }

  expect (offers.size - taken.size, steps_down, cable) == best_of_all(offers, [])
}

fn slot(price: Cost, berth: Size) -> Slot {
  Slot { price, holder: Holder { berth, offer: Offer { socket: 0, steps_down: 0, run: 0 } } }
}

test "the check refuses choices that could be bettered, or that aren't allowed" {
  (near, far) =
    (Offer { socket: 0, steps_down: 0, run: 1 }, Offer { socket: 1, steps_down: 0, run: 2 })
  offers: List<List<Offer>> = [[near, far], [near]]
  expect is_settled([far, near], offers, [slot(Cost { cable: 1000 }, 1), slot(nothing, 0)])

  // A berth is left out, whatever is said of the prices.
  price = each(nothing, Cost { steps_down: 1 }, Cost { unserved: 1, cable: -1000 }, unserved_cost)
  expect not is_settled([near, none], offers, [
    slot(price, 0),
    Slot { price: each(nothing, price) },
  ])

  // A socket is shared, or wasn't offered.
  expect not is_settled([near, near], offers, [slot(nothing, 0), Slot {}])
  expect not is_settled([near, far], offers, [slot(nothing, 0), slot(nothing, 1)])

  // A shorter run was free, which a negative price mustn't hide.
  expect not is_settled([far], offers[..1], [Slot { price }, slot(nothing, 0)])
  expect not is_settled([far], offers[..1], [Slot {}, slot(Cost { cable: -1000 }, 0)])

  // A socket with fewer steps down was free.
  second_best = Offer { ..near, steps_down: 1 }
  expect not is_settled([second_best], [[second_best, far]], [slot(nothing, 0), Slot { price }])
}
