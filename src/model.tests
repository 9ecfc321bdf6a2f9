// A slow model of the spec, which says what a sample's whole report should be. It lays the walkways
// out as points a step apart, and finds a cable's run by spreading out from the berth. It calls
// none of the program's functions, so that one slip can't change both.
import ./marina { Berth, Finger, Length, Metres, Place, Pontoon, Socket }
import ./samples { Sample, metres, walkway_title }

pub data Outcome { report: Text, passes: Bool }

pub fn outcome(sample: Sample) -> Outcome {
  var report = "", berth_count = 0, powered = List<Plug>()
  for pontoon in sample.pontoons {
    for berth in pontoon.berths {
      reaches = reaches_of(berth, pontoon, sample.step)
      usable = usable_among(reaches, berth)
      report.add(entry(pontoon, berth, reaches, usable) + "\n")
      berth_count += 1
      if usable is [only] {
        powered.push(Plug { socket: only.socket.name.text, berth: berth.name.text })
      }
    }
  }

  failed_count = berth_count - powered.size
  passes = failed_count == 0
  checked = if berth_count == 1 { "1 berth" } else { "{berth_count} berths" }
  summary = "{if passes { "PASS" } else { "FAIL" }}: {checked} checked, {failed_count} failed"
  warned = warnings(powered)
  shared = match warned.count("\n") {
    0 => ""
    1 => ", 1 socket shared"
    count => ", {count} sockets shared"
  }

  Outcome { report: "{report}{warned}{summary}{shared}\n", passes }
}

// A berth with a reservation is judged by that socket alone.
fn usable_among(reaches: [Reach], berth: Berth) -> List<Reach> {
  own = reaches.filter(reach => is_for(berth, reach.socket))
  judged = if own.is_empty() { copy reaches } else { own }
  judged.filter(reach => reach.is_suitable and reach.needed <= berth.cable)
}

fn is_for(berth: Berth, socket: Socket) -> Bool { socket.reserved_for?.text == berth.name.text }

// ## Walking

// Walkway 0 is the pontoon, and the others are its fingers, in order.
data Point { walkway: Int, position: Length }

fn point_of(place: Place, pontoon: Pontoon) -> Point {
  finger = place.finger else return Point { walkway: 0, position: place.position }
  index = pontoon.fingers.find(finger) else panic("a sample's fingers are all listed")
  Point { walkway: index + 1, position: place.position }
}

fn Point.finger(self, pontoon: Pontoon) -> Finger? {
  if @walkway == 0 { none } else { pontoon.fingers[@walkway - 1] }
}

fn Point.neighbours(self, pontoon: Pontoon, step: Length) -> List<Point> {
  var found = List<Point>()
  end = @finger(pontoon)?.length else pontoon.length
  if @position > 0 { found.push(Point { ..self, position: @position - step }) }
  if @position < end { found.push(Point { ..self, position: @position + step }) }
  for index, finger in pontoon.fingers {
    junction = Point { walkway: 0, position: finger.junction }
    start = Point { walkway: index + 1, position: 0 }
    if self == junction { found.push(start) }
    if self == start { found.push(junction) }
  }

  found
}

// The points that a cable passes, from `start` to each point that it can get to.
fn paths_from(start: Point, pontoon: Pontoon, step: Length) -> Map<Point, List<Point>> {
  var paths = Map<Point, List<Point>>(), waiting = Deque<List<Point>>()
  waiting.push_back([start])
  while waiting.pop_front() is some(path) {
    end = path[path.size - 1]
    if paths.has(end) { continue }
    for next in end.neighbours(pontoon, step) { waiting.push_back(path + [next]) }
    paths[end] = path
  }

  paths
}

data Reach { socket: Socket, is_suitable: Bool, needed: Metres, legs: Text }

// One for each socket of the pontoon, in the order of the file.
fn reaches_of(berth: Berth, pontoon: Pontoon, step: Length) -> List<Reach> {
  paths = paths_from(point_of(berth.place, pontoon), pontoon, step)
  pontoon.sockets.map(socket => {
    path = paths.get(point_of(socket.pedestal.place, pontoon)) else panic("the walkways all join")
    var needed: Metres = 0, legs = ""
    for leg in path.chunks_by(point => point.walkway) {
      length = step * (leg.size - 1)
      needed += length
      walkway = walkway_title(pontoon, leg[0].finger(pontoon))
      ends = "from {metres(leg[0].position)} to {metres(leg[leg.size - 1].position)}"
      legs.add("    {metres(length)} along {walkway}, {ends}\n")
    }

    may_use = socket.reserved_for is none or is_for(berth, socket)
    Reach { socket, is_suitable: may_use and berth.accepts.has(socket.amperage), needed, legs }
  })
}

// ## Wording

fn entry(pontoon: Pontoon, berth: Berth, reaches: [Reach], usable: [Reach]) -> Text {
  name = berth.name.text
  place = "{metres(berth.place.position)} on {walkway_title(pontoon, berth.place.finger)}"
  accepts = berth.accepts.map(amperage => "{amperage}A").join(" or ")
  facts = "  at {place}, with {metres(berth.cable)} of cable, accepts {accepts}\n"
  if usable.is_empty() and reaches.first_where(reach => is_for(berth, reach.socket)) is some(own) {
    details = own.lines("nearest miss", berth) + way_out(berth, reaches)
    return "FAIL berth {name}: its reserved socket does not fit\n{facts}{details}"
  }

  match usable {
    [] =>
      "FAIL berth {name}: no suitable socket is in reach\n{facts}{misses(pontoon, berth, reaches)}"
    [only] =>
      "PASS berth {name}: one suitable socket is in reach\n{facts}{only.lines("socket", berth)}"
    else => {
      candidates = usable.map(reach => reach.lines("candidate", berth)).join("")
      "FAIL berth {name}: {usable.size} suitable sockets are in reach\n{facts}{candidates}"
    }
  }
}

fn misses(pontoon: Pontoon, berth: Berth, reaches: [Reach]) -> Text {
  searched = "on pontoon {pontoon.name.text} or its fingers"
  by_distance = reaches.sorted_by(reach => (reach.needed, not reach.is_suitable))
  nearest = by_distance.first() else return "  there is no socket {searched}\n"
  if nearest.is_suitable { return nearest.lines("nearest miss", berth) }

  nearest.lines("nearest miss", berth) + match by_distance.first_where(reach => reach.is_suitable) {
    some(suitable) => suitable.lines("nearest suitable", berth)
    none => "  there is no suitable socket {searched}\n"
  }
}

// The nearest unreserved socket that would do in place of a reservation that fails.
fn way_out(berth: Berth, reaches: [Reach]) -> Text {
  for reach in reaches.sorted_by(reach => reach.needed) {
    if reach.socket.reserved_for is none and reach.is_suitable and reach.needed <= berth.cable {
      return reach.lines("unreserved in reach", berth)
    }
  }

  ""
}

fn Reach.lines(self, role: Str, berth: Berth) -> Text {
  spare = berth.cable - @needed
  margin = "{metres(spare.abs())} {if spare < 0 { "too far" } else { "to spare" }}"
  title = "{@socket.name.text} ({@socket.amperage}A, pedestal {@socket.pedestal.name.text})"
  mismatch = if berth.accepts.has(@socket.amperage) { "" } else { ", wrong amperage" }
  reserved = if @socket.reserved_for is some(name) { ", reserved for {name.text}" } else { "" }
  "  {role}: {title}, {metres(@needed)} away, {margin}{mismatch}{reserved}\n{@legs}"
}

// The names of a berth that passes, and of its socket.
pub data Plug { socket: Text, berth: Text }

fn warnings(powered: [Plug]) -> Text {
  var text = ""
  for plug in powered {
    berths = powered.filter(other => other.socket == plug.socket).map(other => other.berth)
    if berths.size > 1 and berths[0] == plug.berth {
      text.add("WARNING: socket {plug.socket} is shared by berths {berths.join(", ")}\n")
    }
  }

  text
}

// ## Assigning

// How many berths some new reservations serve, how many steps down their lists those berths take,
// and the millimetres of cable that they take.
pub data Score { served: Int, steps_down: Int, cable: i128 }

// The sockets that could be reserved for a berth.
fn choices_for(berth: Berth, pontoon: Pontoon, step: Length) -> List<Reach> {
  if pontoon.sockets.any(socket => is_for(berth, socket)) { return [] }
  reaches_of(berth, pontoon, step)
    .filter(reach => reach.is_suitable and reach.needed <= berth.cable)
}

// The amperages that the berth could have had, and lists before that of the socket that it gets.
fn better_than(got: Reach, berth: Berth, choices: [Reach]) -> Set<Int> {
  var better = Set<Int>()
  for amperage in berth.accepts {
    if amperage == got.socket.amperage { break }
    if choices.any(choice => choice.socket.amperage == amperage) { _ = better.add(amperage) }
  }

  better
}

// It's none if one of them isn't allowed.
pub fn score(added: [Plug], pontoon: Pontoon, step: Length) -> Score? {
  var steps_down = 0, cable: i128 = 0
  for plug in added {
    berth = try pontoon.berths.first_where(berth => berth.name.text.value == plug.berth)
    choices = choices_for(berth, pontoon, step)
    got = try choices.first_where(reach => reach.socket.name.text.value == plug.socket)
    steps_down += better_than(got, berth, choices).size
    cable += got.needed.units
  }

  Score { served: added.size, steps_down, cable }
}

// A socket that some berths pass on has to go to one of them.
pub fn best_score(pontoon: Pontoon, step: Length) -> Score {
  search(pontoon, step, keeps_sole_sockets: true)
}

// This may take any berth's socket from it.
pub fn most_served(pontoon: Pontoon, step: Length) -> Int {
  search(pontoon, step, keeps_sole_sockets: false).served
}

// Goes through the sockets, and keeps the fewest steps down, and then the least cable, for every
// set of berths that they can serve.
fn search(pontoon: Pontoon, step: Length, keeps_sole_sockets: Bool) -> Score {
  choices = pontoon.berths.map(berth => choices_for(berth, pontoon, step))
  var least = Map<List<Bool>, (Int, i128)>()
  least[List.filled(choices.size, false)] = (0, 0)
  for socket in pontoon.sockets {
    before = copy least
    is_sole = keeps_sole_sockets
      and choices.any(berth_choices => berth_choices is [only] and only.socket == socket)
    if is_sole { least.clear() }  // Leaving it unreserved isn't a way.
    for berth, berth_choices in choices {
      if is_sole and berth_choices.size != 1 { continue }
      reach = berth_choices.first_where(choice => choice.socket == socket) else continue
      steps_down = better_than(reach, pontoon.berths[berth], berth_choices).size
      for is_served, so_far in before {
        if is_served[berth] { continue }
        var with_berth = copy is_served
        with_berth[berth] = true
        total = (so_far.0 + steps_down, so_far.1 + reach.needed.units)
        if least.get(with_berth) is some(known) and known <= total { continue }
        least[with_berth] = total
      }
    }
  }

  scores = least.map((is_served, total) => {
    Score { served: is_served.count(is_in => is_in), steps_down: total.0, cable: total.1 }
  })

  scores.min_by(found => (-found.served, found.steps_down, found.cable))
    else panic("serving only berths that pass is a way")
}
