// How a cable gets from one place to another, among a pontoon and its fingers.
import ./marina { Finger, Length, Metres, Place }

// A stretch of one walkway: a finger, or the pontoon itself if there's no finger.
pub data Leg { finger: Finger?, from: Length, to: Length }

pub fn Leg.length(self) -> Length { gap(@from, @to) }

fn gap(a: Length, b: Length) -> Length {
  claim result == max(a, b) - min(a, b)

  if a < b { b - a } else { a - b }
}

// Where a cable from this place gets to the pontoon.
fn pontoon_position(place: Place) -> Length {
  if place.finger is some(finger) { finger.junction } else { place.position }
}

fn distance_to_pontoon(place: Place) -> Length {
  if place.finger is none { 0 } else { place.position }
}

// The length of cable that it takes to join two places.
pub fn distance(from: Place, to: Place) -> Metres {
  if from.finger == to.finger { return gap(from.position, to.position) }
  along_pontoon = gap(pontoon_position(from), pontoon_position(to))
  distance_to_pontoon(from) + along_pontoon + distance_to_pontoon(to)
}

// The way that such a cable is laid.
pub fn legs(from: Place, to: Place) -> List<Leg> {
  claim follows_walkways(result, from, to)
  claim total_length(result) == distance(from, to)

  if from.finger == to.finger {
    return [Leg { finger: from.finger, from: from.position, to: to.position }]
  }

  var run = List<Leg>()
  if from.finger is not none {
    run.push(Leg { finger: from.finger, from: from.position, to: 0 })
  }

  run.push(Leg { finger: none, from: pontoon_position(from), to: pontoon_position(to) })
  if to.finger is not none {
    run.push(Leg { finger: to.finger, from: 0, to: to.position })
  }

  run
}

// A cable can only change walkways where a finger joins the pontoon.
spec fn joins(leg: Leg, next: Leg) -> Bool {
  match (leg.finger, next.finger) {
    (none, none) => leg.to == next.from
    (some(finger), none) => leg.to == 0 and next.from == finger.junction
    (none, some(finger)) => leg.to == finger.junction and next.from == 0
    (some(finger), some(other)) => finger == other and leg.to == next.from
  }
}

spec fn follows_walkways(run: [Leg], from: Place, to: Place) -> Bool {
  run.size > 0
    and run[0].finger == from.finger
    and run[0].from == from.position
    and run[run.size - 1].finger == to.finger
    and run[run.size - 1].to == to.position
    and every i in 1..run.size { joins(run[i - 1], run[i]) }
}

spec fn total_length(run: [Leg]) -> Metres { run.sum(leg => leg.length()) }

// No socket is called too far when some other way along the walkways would reach it.
pub proof fn no_run_is_shorter(run: [Leg], from: Place, to: Place) {
  require follows_walkways(run, from, to)

  claim distance(from, to) <= total_length(run)

  if run.size > 1 {
    before = run[run.size - 2]
    no_run_is_shorter(run[..run.size - 1], from, Place {
      finger: before.finger,
      position: before.to,
    })
  }
}
