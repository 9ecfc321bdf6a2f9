// Finds what `--assign` has to tell the designer, by comparing the layout that it read with the one
// that it printed. They have the same berths in the same order.
import ./layout { Layout }
import ./marina { Amperage, Berth, Name, Pontoon, Socket }
import ./power
import ./survey

pub type News = later_amperage(given: Amperage, first: Amperage) | now_fails | still_fails

pub data Notice { berth: Name, news: News }

pub fn Notice.is_failure(self) -> Bool { @news is :now_fails | :still_fails }

// In the order of the file.
pub fn between(input: Layout, output: Layout) -> List<Notice> {
  claim result == range_list(0, output.pontoons.size)
    .flat_map(at => on_pontoon(input.pontoons[at], output.pontoons[at]))

  claim result.any(notice => notice.is_failure()) != survey.every_berth_passes(output)

  if input.pontoons.size != output.pontoons.size { panic("only reservations were added") }
  var found = List<Notice>()
  for at, pontoon in output.pontoons { found.append(on_pontoon(input.pontoons[at], pontoon)) }
  found
}

fn on_pontoon(input: Pontoon, output: Pontoon) -> List<Notice> {
  claim result == range_list(0, output.berths.size).filter_map(at => {
    on_berth(input.berths[at], input.sockets, output.berths[at], output.sockets)
  })

  claim result.any(notice => notice.is_failure()) != survey.has_one_socket_per_berth(output)

  if input.berths.size != output.berths.size { panic("only reservations were added") }
  var found = List<Notice>()
  for at, berth in output.berths {
    if on_berth(input.berths[at], input.sockets, berth, output.sockets) is some(notice) {
      found.push(notice)
    }
  }

  found
}

// A berth only goes with its own layout's sockets, since a finger is known by where it's written.
fn on_berth(was: Berth, had: [Socket], berth: Berth, sockets: [Socket]) -> Notice? {
  claim if result is some(notice) { notice.berth == berth.name }
  claim (result?.news == :now_fails)
    == (power.usable(was, had).size == 1 and power.usable(berth, sockets).size != 1)
  claim (result?.news == :still_fails)
    == (power.usable(was, had).size != 1 and power.usable(berth, sockets).size != 1)

  claim every given: Amperage {
    every first: Amperage {
      (result?.news == :later_amperage(given, first))
        == (gained(was, had, berth, sockets)?.amperage == given
          and berth.accepts.first() == first
          and given != first)
    }
  }

  // Most berths pass on a reservation, and this way their sockets are only searched once.
  if power.own_socket(berth, sockets) is some(own)
      and power.accepts(berth, own)
      and power.is_in_reach(berth, own) {
    preferred = try berth.accepts.first()
    if own.amperage == preferred or power.own_socket(was, had) is not none { return none }
    return Notice { berth: berth.name, news: :later_amperage(own.amperage, preferred) }
  }

  if power.passes(berth, sockets) { return none }
  Notice { berth: berth.name, news: if power.passes(was, had) { :now_fails } else { :still_fails } }
}

// The reserved socket that the berth passes on, if it had no reservation before.
spec fn gained(was: Berth, had: [Socket], berth: Berth, sockets: [Socket]) -> Socket? {
  own = try power.reservation(berth, sockets)
  if power.reservation(was, had) is none and power.fits(berth, own) { own } else { none }
}
