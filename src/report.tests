import ./layout
import ./samples

// The entry for a berth at 8m on finger F, whose pontoon also has these things on it.
fn entry_with(others: Str) -> Text {
  finger = `finger F at 20m length 12m { berth B at 8m cable 15m accepts 16A, 32A }`
  marina_layout = layout.read("pontoon A length 60m \{ {finger} {others} }")
  pontoon = marina_layout.pontoons[0]
  berth = pontoon.berths[0]
  berth_entry(pontoon, berth, power.judge(berth, pontoon.sockets))
}

test "a berth that passes is shown its socket and the run to it" {
  expect entry_with(`finger G at 24m length 9m { pedestal P at 0.5m { socket S 32A } }`) == """
    PASS berth B: one suitable socket is in reach
      at 8m on finger F, with 15m of cable, accepts 16A or 32A
      socket: S (32A, pedestal P), 12.5m away, 2.5m to spare
        8m along finger F, from 8m to 0m
        4m along pontoon A, from 20m to 24m
        0.5m along finger G, from 0m to 0.5m

    """
}

test "every candidate is listed" {
  expect entry_with(`pedestal P at 13m { socket S 16A socket T 63A socket U 32A }`) == """
    FAIL berth B: 2 suitable sockets are in reach
      at 8m on finger F, with 15m of cable, accepts 16A or 32A
      candidate: S (16A, pedestal P), 15m away, 0m to spare
        8m along finger F, from 8m to 0m
        7m along pontoon A, from 20m to 13m
      candidate: U (32A, pedestal P), 15m away, 0m to spare
        8m along finger F, from 8m to 0m
        7m along pontoon A, from 20m to 13m

    """
}

test "a nearest miss of the wrong amperage is followed by the nearest suitable socket" {
  expect entry_with(`pedestal P at 21m { socket S 63A } pedestal Q at 30m { socket T 16A }`) == """
    FAIL berth B: no suitable socket is in reach
      at 8m on finger F, with 15m of cable, accepts 16A or 32A
      nearest miss: S (63A, pedestal P), 9m away, 6m to spare, wrong amperage
        8m along finger F, from 8m to 0m
        1m along pontoon A, from 20m to 21m
      nearest suitable: T (16A, pedestal Q), 18m away, 3m too far
        8m along finger F, from 8m to 0m
        10m along pontoon A, from 20m to 30m

    """
}

test "a socket that's only too far is shown once" {
  lines = entry_with(`pedestal P at 27.001m { socket S 16A }`).lines().map(line => "{line}")
  expect lines[2] == "  nearest miss: S (16A, pedestal P), 15.001m away, 0.001m too far"
  expect lines.size == 5
}

test "it says when there's nothing to reach for" {
  expect entry_with("").ends_with("32A\n  there is no socket on pontoon A or its fingers\n")
  entry = entry_with(`pedestal P at 60m { socket S 63A }`)
  expect entry.contains(
    "nearest miss: S (63A, pedestal P), 48m away, 33m too far, wrong amperage\n"
  )
  expect entry.ends_with("  there is no suitable socket on pontoon A or its fingers\n")
}

test "a berth that fails is shown the nearest free socket that would do, if any" (_run: Int) {
  for pontoon in samples.draw().pontoons {
    for berth in pontoon.berths {
      entry = berth_entry(pontoon, berth, power.judge(berth, pontoon.sockets))
      free = pontoon.sockets.filter(socket => {
        power.is_suitable(berth, socket) and power.is_in_reach(berth, socket)
      })

      nearest = free.min_by(socket => power.cable_needed(berth, socket)) else continue
      expect entry.starts_with("PASS") or entry.contains(": {nearest.name.text} (")
      expect not entry.contains("no suitable socket")
    }
  }
}

expect summary(1, 0, 0) == "PASS: 1 berth checked, 0 failed\n"
expect summary(5, 2, 0) == "FAIL: 5 berths checked, 2 failed\n"
expect summary(2, 0, 1) == "PASS: 2 berths checked, 0 failed, 1 socket shared\n"

expect summary(4000, 1000, 1500)
  == "FAIL: 4,000 berths checked, 1,000 failed, 1,500 sockets shared\n"
