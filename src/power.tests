import sim { Sim }
import ./fixtures { here, named, on_pontoon }
import ./marina { Amperage, Length, Pedestal }
import ./samples

fn socket(name: Str, amperage: Amperage, position: Length) -> Socket {
  pedestal = Pedestal { name: named("P"), place: on_pontoon(position), position_written_at: here }
  Socket { name: named(name), amperage, pedestal, amperage_end: 0 }
}

// It reaches from 10 m to 30 m.
fn berth() -> Berth {
  Berth {
    name: named("B"),
    place: on_pontoon(20),
    cable: 10,
    accepts: [16, 32],
    position_written_at: here,
  }
}

test "a cable that just reaches is enough, and a millimetre less isn't" {
  near = socket("near", 16, 30)
  far = socket("far", 16, 9.999)
  expect judge(berth(), [far, near]) == :powered(near)
  expect judge(berth(), [far]) == :unpowered(Misses { nearest: far, nearest_suitable: far })
}

test "every suitable socket in reach is a candidate, even on one pedestal" {
  a = socket("a", 16, 25)
  b = socket("b", 32, 25)
  c = socket("c", 16, 12)
  expect judge(berth(), [a, socket("strong", 63, 20), b, c]) == :ambiguous([a, b, c])
}

test "the misses are the nearest socket of all, and the nearest suitable one" {
  strong = socket("strong", 63, 21)
  far = socket("far", 16, 35)
  expect judge(berth(), [socket("farther", 16, 0), far, strong])
    == :unpowered(Misses { nearest: strong, nearest_suitable: far })
  expect judge(berth(), [strong]) == :unpowered(Misses { nearest: strong, nearest_suitable: none })
}

test "of equally near misses, a suitable one is chosen, and then the first" {
  first = socket("first", 16, 35)
  expect judge(berth(), [socket("strong", 63, 35), first, socket("second", 16, 5)])
    == :unpowered(Misses { nearest: first, nearest_suitable: first })
}

test "with no sockets there's nothing to miss" {
  expect judge(berth(), []) == :unpowered(Misses { nearest: none, nearest_suitable: none })
}

fn Socket.reserved(self, berth: Str) -> Socket { Socket { ..self, reserved_for: named(berth) } }

test "a berth with a reservation is judged by that socket alone" {
  spare = socket("spare", 16, 20)
  good = socket("good", 32, 30).reserved("B")
  expect judge(berth(), [spare, good]) == :powered(good)

  bad = each(socket("far", 16, 30.001), socket("strong", 63, 20)).reserved("B")
  expect judge(berth(), [spare, bad]) == :reserved_miss(bad, spare)
}

test "a failed reservation comes with the first of the nearest unreserved sockets that fit" {
  own = socket("own", 63, 20).reserved("B")
  useless = [socket("strong", 63, 20), socket("taken", 16, 20).reserved("C"), socket("far", 16, 9)]
  expect judge(berth(), [own] + useless) == :reserved_miss(own, none)

  first = socket("first", 32, 25)
  free = [socket("farther", 16, 26), first, socket("second", 16, 15)]
  expect judge(berth(), [own] + useless + free) == :reserved_miss(own, first)
}

test "another berth's socket is never suitable, but can be the nearest miss" {
  taken = socket("taken", 16, 20).reserved("C")
  near = socket("near", 16, 25)
  far = socket("far", 16, 35)
  expect judge(berth(), [taken, near]) == :powered(near)
  expect judge(berth(), [taken, far])
    == :unpowered(Misses { nearest: taken, nearest_suitable: far })
  expect judge(berth(), [taken]) == :unpowered(Misses { nearest: taken, nearest_suitable: none })
  expect judge(berth(), [socket("tied", 16, 35).reserved("C"), far])
    == :unpowered(Misses { nearest: far, nearest_suitable: far })
}

test "the order of a berth's amperages doesn't change its verdict" (_run: Int) {
  for pontoon in samples.draw().pontoons {
    for written in pontoon.berths {
      var shuffled = copy written
      for at in 0..shuffled.accepts.size { shuffled.accepts.swap(at, Sim.below(at + 1)) }
      expect judge(shuffled, pontoon.sockets) == judge(written, pontoon.sockets)
    }
  }
}
