// Goes through every berth of a marina.
import io
import ./layout { Layout }
import ./marina { Pontoon }
import ./power
import ./report

// The names of the berths that each socket powers, by the socket's name.
type Users = Map<Text, List<Text>>

// Writes the report, and returns whether the marina passes. It's written a berth at a time, since
// with all their candidates the entries can be far longer than the file.
pub fn run(marina_layout: Layout, write: fn([u8]) fails io.Error) -> Bool {
  claim if succeeds { result == every_berth_passes(marina_layout) }

  var failed_count = 0, users = Users()
  for pontoon in marina_layout.pontoons {
    failed_count += survey_pontoon(pontoon, edit users, write)
  }

  for socket, berths in users {
    if berths.size > 1 { write(report.sharing_warning(socket, berths)) }
  }

  berth_count = marina_layout.pontoons.sum(pontoon => pontoon.berths.size)
  write(report.summary(berth_count, failed_count))
  failed_count == 0
}

// Returns how many of its berths fail.
fn survey_pontoon(pontoon: Pontoon, edit users: Users, write: fn([u8]) fails io.Error) -> Size {
  claim if succeeds { (result == 0) == has_one_socket_per_berth(pontoon) }

  var failed_count: Size = 0
  for berth in pontoon.berths {
    verdict = power.judge(berth, pontoon.sockets)
    match verdict {
      :powered(socket) => users.get_or_insert(socket.name.text, []).push(berth.name.text)
      :ambiguous(_) | :unpowered(_) => failed_count += 1
    }

    write(report.berth_entry(pontoon, berth, verdict) + "\n")
  }

  failed_count
}

pub spec fn every_berth_passes(marina_layout: Layout) -> Bool {
  every pontoon in marina_layout.pontoons { has_one_socket_per_berth(pontoon) }
}

spec fn has_one_socket_per_berth(pontoon: Pontoon) -> Bool {
  every berth in pontoon.berths {
    pontoon.sockets.count(socket => power.can_power(berth, socket)) == 1
  }
}
