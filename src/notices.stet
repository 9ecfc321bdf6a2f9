// Finds what `--assign` has to tell the designer, by comparing the layout that it read with the one
// that it printed. They have the same berths in the same order.
import ./layout { Layout }
import ./marina { Amperage, Berth, Name, Pontoon, Socket }
import ./power
import ./survey

pub type News = later_amperage(given: Amperage, first: Amperage) | now_fails | still_fails

pub data Notice { berth: Name, news: News }

pub fn Notice.is_failure(self) -> Bool { @news is :now_fails | :still_fails }

// In the order of the file.
pub fn between(input: Layout, output: Layout) -> List<Notice> {
  claim result == range_list(0, output.pontoons.size)
    .flat_map(at => on_pontoon(input.pontoons[at], output.pontoons[at]))

  claim result.any(notice => notice.is_failure()) != survey.every_berth_passes(output)

  if input.pontoons.size != output.pontoons.size { panic("only reservations were added") }
  var found = List<Notice>()
  for at, pontoon in output.pontoons { found.append(on_pontoon(input.pontoons[at], pontoon)) }
  found
}

fn on_pontoon(input: Pontoon, output: Pontoon) -> List<Notice> {
  claim result == range_list(0, output.berths.size)
    .filter_map(at => on_berth(mooring(input, at), mooring(output, at)))

  claim result.any(notice => notice.is_failure()) != survey.pontoon_passes(output)

  if input.berths.size != output.berths.size { panic("only reservations were added") }
  var found = List<Notice>()
  for at in 0..output.berths.size {
    if on_berth(mooring(input, at), mooring(output, at)) is some(notice) { found.push(notice) }
  }

  found
}

// A berth only goes with its own layout's sockets, since a finger is known by where it's written.
data Mooring { berth: read Berth, sockets: [Socket] }

fn mooring(pontoon: Pontoon, at: Size) -> Mooring {
  proved require at < pontoon.berths.size

  Mooring { berth: pontoon.berths[at], sockets: pontoon.sockets }
}

fn on_berth(input: Mooring, output: Mooring) -> Notice? {
  claim if result is some(notice) { notice.berth == output.berth.name }
  claim (result?.news == :now_fails) == (passes(input) and not passes(output))
  claim (result?.news == :still_fails) == (not passes(input) and not passes(output))
  claim every given: Amperage {
    every first: Amperage {
      (result?.news == :later_amperage(given, first))
        == (gained(input, output)?.amperage == given
          and output.berth.accepts.first() == first
          and given != first)
    }
  }

  news: News = match power.standing(output.berth, output.sockets) {
    :failing => {
      was_failing = power.standing(input.berth, input.sockets) is :failing
      if was_failing { :still_fails } else { :now_fails }
    }
    :on_sole_socket => return none
    :on_own_socket(amperage) => {
      preferred = try output.berth.accepts.first()
      if amperage == preferred or has_reservation(input) { return none }
      :later_amperage(amperage, preferred)
    }
  }

  Notice { berth: output.berth.name, news }
}

fn has_reservation(judged: Mooring) -> Bool {
  power.own_socket(judged.berth, judged.sockets) is not none
}

spec fn passes(judged: Mooring) -> Bool { power.usable(judged.berth, judged.sockets).size == 1 }

// The reserved socket that the berth passes on, if it had no reservation before.
spec fn gained(input: Mooring, output: Mooring) -> Socket? {
  own = try power.reservation(output.berth, output.sockets)
  is_new = power.reservation(input.berth, input.sockets) is none
  if is_new and power.fits(output.berth, own) { own } else { none }
}
