// Words the verdicts for the designer.
import ./marina { Berth, Pontoon, Socket, in_metres }
import ./notices { Notice }
import ./power { Misses, Verdict }
import ./route

pub fn berth_entry(pontoon: Pontoon, berth: Berth, verdict: Verdict) -> Text {
  claim result.starts_with(if verdict is :powered(_) { "PASS" } else { "FAIL" })

  // No socket of the verdict is left out.
  claim match verdict {
    :powered(socket) => socket_entry("socket", pontoon, berth, socket) called
    :ambiguous(candidates) => every socket in candidates {
      socket_entry("candidate", pontoon, berth, socket) called
    }
    :unpowered(misses) => miss_entries(pontoon, berth, misses) called
    :reserved_miss(own, unreserved) => socket_entry("nearest miss", pontoon, berth, own) called
      and if unreserved is some(socket) {
        socket_entry("unreserved in reach", pontoon, berth, socket) called
      }
  }

  (mark, finding, details) = match verdict {
    :powered(socket) =>
      ("PASS", "one suitable socket is in reach", socket_entry("socket", pontoon, berth, socket))
    :ambiguous(candidates) => (
      "FAIL",
      "{candidates.size} suitable sockets are in reach",
      candidates.map(socket => socket_entry("candidate", pontoon, berth, socket)).join(""),
    )
    :unpowered(misses) =>
      ("FAIL", "no suitable socket is in reach", miss_entries(pontoon, berth, misses))
    :reserved_miss(own, unreserved) => {
      var entries = socket_entry("nearest miss", pontoon, berth, own)
      if unreserved is some(socket) {
        entries.add(socket_entry("unreserved in reach", pontoon, berth, socket))
      }

      ("FAIL", "its reserved socket does not fit", entries)
    }
  }

  place = "{in_metres(berth.place.position)} on {pontoon.walkway_title(berth.place.finger)}"
  accepts = berth.accepts.map(amperage => "{amperage}A").join(" or ")
  "{mark} berth {berth.name.text}: {finding}\n"
    + "  at {place}, with {in_metres(berth.cable)} of cable, accepts {accepts}\n"
    + details
}

fn miss_entries(pontoon: Pontoon, berth: Berth, misses: Misses) -> Text {
  claim if misses.nearest is some(socket) {
    socket_entry("nearest miss", pontoon, berth, socket) called
  }

  claim if misses.nearest is not none and misses.nearest_suitable is some(socket) {
    socket_entry(_, pontoon, berth, socket) called
  }

  searched = "on pontoon {pontoon.name.text} or its fingers"
  nearest = misses.nearest else return "  there is no socket {searched}\n"
  entry = socket_entry("nearest miss", pontoon, berth, nearest)
  match misses.nearest_suitable {
    none => entry + "  there is no suitable socket {searched}\n"
    some(socket) if socket == nearest => entry
    some(socket) => entry + socket_entry("nearest suitable", pontoon, berth, socket)
  }
}

// A line about the socket, and then one for each leg of the cable run from the berth.
fn socket_entry(role: Str, pontoon: Pontoon, berth: Berth, socket: Socket) -> Text {
  // The only run that it has to show is the one from this berth to this socket.
  claim route.legs called
  claim before route.legs(from, to) { from == berth.place and to == socket.pedestal.place }

  needed = power.cable_needed(berth, socket)
  margin = if power.is_in_reach(berth, socket) {
    "{in_metres(berth.cable - needed)} to spare"
  } else {
    "{in_metres(needed - berth.cable)} too far"
  }

  title = "{socket.name.text} ({socket.amperage}A, pedestal {socket.pedestal.name.text})"
  mismatch = if power.accepts(berth, socket) { "" } else { ", wrong amperage" }
  reserved = if socket.reserved_for is some(name) { ", reserved for {name.text}" } else { "" }
  var entry = "  {role}: {title}, {in_metres(needed)} away, {margin}{mismatch}{reserved}\n"
  for leg in route.legs(berth.place, socket.pedestal.place) {
    ends = "from {in_metres(leg.from)} to {in_metres(leg.to)}"
    entry.add("    {in_metres(leg.length())} along {pontoon.walkway_title(leg.finger)}, {ends}\n")
  }

  entry
}

pub fn sharing_warning(socket: Str, berths: [Text]) -> Text {
  "WARNING: socket {socket} is shared by berths {berths.join(", ")}\n"
}

pub fn summary(berth_count: Int, failed_count: Int, shared_count: Int) -> Text {
  claim result.starts_with(if failed_count == 0 { "PASS" } else { "FAIL" })
  claim result.ends_with(if shared_count == 0 { " failed\n" } else { " shared\n" })

  mark = if failed_count == 0 { "PASS" } else { "FAIL" }
  checked = berth_count.with_noun("berth", "berths")
  counts = "{mark}: {checked} checked, {failed_count.with_commas()} failed"
  if shared_count == 0 { return "{counts}\n" }
  "{counts}, {shared_count.with_noun("socket", "sockets")} shared\n"
}

pub fn notice_line(notice: Notice) -> Text {
  news = match notice.news {
    :later_amperage(given, first) => "gets {given}A, not {first}A"
    :now_fails => "now fails"
    :still_fails => "still fails"
  }

  "berth {notice.berth.text} {news}"
}
