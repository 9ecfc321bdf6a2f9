// Goes through every berth of a marina.
import io
import ./layout { Layout }
import ./marina { Berth, Pontoon }
import ./power
import ./report

// The names of the berths that each socket powers, by the socket's name.
type Users = Map<Text, List<Text>>

// Writes the report, and returns whether the marina passes. It's written a berth at a time, since
// with all their candidates the entries can be far longer than the file.
pub fn run(marina_layout: Layout, write: fn([u8]) fails io.Error) -> Bool {
  claim if succeeds { result == every_berth_passes(marina_layout) }

  // Every berth gets an entry, with the verdict that its own pontoon's sockets give.
  claim if succeeds {
    every pontoon in marina_layout.pontoons { has_entries(pontoon) }
  }

  claim before report.berth_entry(pontoon, berth, verdict) {
    marina_layout.pontoons.has(pontoon)
      and pontoon.berths.has(berth)
      and verdict == power.judge(berth, pontoon.sockets)
  }

  // Each socket that powers several berths gets a warning that names them all, and no other does.
  claim before report.sharing_warning(socket, berths) {
    berths.size > 1 and berths == berths_using(socket, marina_layout.pontoons)
  }

  claim if succeeds {
    every socket: Text {
      if berths_using(socket, marina_layout.pontoons).size > 1 {
        report.sharing_warning(socket, _) called
      }
    }
  }

  // The summary is made from the true counts.
  claim if succeeds { report.summary called }
  claim before report.summary(berth_count, failed_count, shared_count) {
    berth_count == marina_layout.pontoons.sum(pontoon => pontoon.berths.size)
      and failed_count == marina_layout.pontoons.sum(pontoon => failing_count(pontoon))
      and shared_count == report.sharing_warning.calls.size
  }

  claim before report.sharing_warning(_, _) { report.summary never called }

  var berth_count = 0, failed_count = 0, users = Users()
  for at, pontoon in marina_layout.pontoons {
    invariant 0 <= failed_count <= berth_count
    invariant berth_count == marina_layout.pontoons[..at].sum(done => done.berths.size)
    invariant failed_count == marina_layout.pontoons[..at].sum(done => failing_count(done))
    invariant every socket: Text {
      listed(users, socket) == berths_using(socket, marina_layout.pontoons[..at])
    }

    berth_count =
      berth_count.checked_add(pontoon.berths.size) else panic("2^63 berths can't fit in memory")
    failed_count += survey_pontoon(pontoon, edit users, write)
  }

  var shared_count = 0
  for socket, berths in users {
    if berths.size > 1 {
      write(report.sharing_warning(socket, berths))
      shared_count += 1
    }
  }

  write(report.summary(berth_count, failed_count, shared_count))
  failed_count == 0
}

// Returns how many of its berths fail.
fn survey_pontoon(pontoon: Pontoon, edit users: Users, write: fn([u8]) fails io.Error) -> Size {
  claim if succeeds { (result == 0) == pontoon_passes(pontoon) }
  claim if succeeds { result == failing_count(pontoon) }
  claim if succeeds { has_entries(pontoon) }
  claim if succeeds {
    every socket: Text {
      listed(users, socket)
        == listed(old users, socket) + names_using(socket, pontoon.berths, pontoon)
    }
  }

  var failed_count: Size = 0
  for at, berth in pontoon.berths {
    invariant every socket: Text {
      listed(users, socket)
        == listed(old users, socket) + names_using(socket, pontoon.berths[..at], pontoon)
    }

    verdict = power.judge(berth, pontoon.sockets)
    match verdict {
      :powered(socket) => users.get_or_insert(socket.name.text, []).push(berth.name.text)
      :ambiguous(_) | :unpowered(_) | :reserved_miss(_, _) => failed_count += 1
    }

    write(report.berth_entry(pontoon, berth, verdict) + "\n")
  }

  failed_count
}

pub spec fn every_berth_passes(marina_layout: Layout) -> Bool {
  every pontoon in marina_layout.pontoons { pontoon_passes(pontoon) }
}

pub spec fn pontoon_passes(pontoon: Pontoon) -> Bool {
  every berth in pontoon.berths { power.usable(berth, pontoon.sockets).size == 1 }
}

spec fn has_entries(pontoon: Pontoon) -> Bool {
  every berth in pontoon.berths { report.berth_entry(pontoon, berth, _) called }
}

spec fn failing_count(pontoon: Pontoon) -> Int {
  pontoon.berths.count(berth => power.usable(berth, pontoon.sockets).size != 1)
}

// The names of the berths whose one socket has this name, in the order of the file.
spec fn berths_using(socket: Text, pontoons: [Pontoon]) -> [Text] {
  pontoons.flat_map(pontoon => names_using(socket, pontoon.berths, pontoon))
}

spec fn names_using(socket: Text, berths: [Berth], pontoon: Pontoon) -> [Text] {
  berths.filter(berth => is_plugged_into(socket, berth, pontoon)).map(berth => berth.name.text)
}

spec fn is_plugged_into(name: Text, berth: Berth, pontoon: Pontoon) -> Bool {
  power.usable(berth, pontoon.sockets) is [only] and only.name.text == name
}

spec fn listed(users: Users, socket: Text) -> [Text] {
  if users.get(socket) is some(berths) { berths } else { [] }
}
