// Compares the report with a slow model of the spec, on generated marinas. The model lays the
// walkways out as points a metre apart, and finds a cable's length by spreading out from the berth.
import ./layout

const walkway_length = 4
const finger_count = 3

type Position = Int where 0 <= it <= walkway_length
type Cable = Int where 0 <= it <= 3 * walkway_length

// Walkway 0 is the pontoon, and the others are its fingers.
type Walkway = Int where 0 <= it <= finger_count

data Point { walkway: Walkway, position: Position }

table Amps | text: Str {
  low      | "16A"
  middle   | "32A"
  high     | "63A"
}

data ModelSocket { point: Point, amps: Amps }
data ModelBerth { point: Point, cable: Cable, accepts: [Amps; 2] }

type Sockets = List<ModelSocket> where it.size <= 6
type Berths = List<ModelBerth> where it.size <= 4

data Model { junctions: [Position; finger_count], sockets: Sockets, berths: Berths }

fn Model.file(self) -> Text {
  var text = "pontoon A length {walkway_length}m \{\n{@things_on(0)}"
  for index, junction in @junctions {
    text.add(
      "finger F{index} at {junction}m length {walkway_length}m \{\n{@things_on(index + 1)}}\n"
    )
  }

  text + "}\n"
}

fn Model.things_on(self, walkway: Int) -> Text {
  var text = ""
  for index, socket in @sockets {
    if socket.point.walkway != walkway { continue }
    text.add(
      "pedestal P{index} at {socket.point.position}m \{ socket S{index} {socket.amps.text} }\n"
    )
  }

  for index, berth in @berths {
    if berth.point.walkway != walkway { continue }
    accepts = "{berth.accepts[0].text}, {berth.accepts[1].text}"
    text.add("berth B{index} at {berth.point.position}m cable {berth.cable}m accepts {accepts}\n")
  }

  text
}

// The start of a finger is a point of the pontoon.
fn Model.spot(self, walkway: Int, position: Int) -> (Int, Int) {
  if walkway > 0 and position == 0 { (0, @junctions[walkway - 1]) } else { (walkway, position) }
}

fn Model.metres_between(self, from: Point, to: Point) -> Int {
  var reached = Set.of([@spot(from.walkway, from.position)]), metres = 0
  while not reached.has(@spot(to.walkway, to.position)) {
    var further = copy reached
    for walkway in 0..=finger_count {
      for position in 0..walkway_length {
        ends = [@spot(walkway, position), @spot(walkway, position + 1)]
        if ends.any(end => reached.has(end)) { further.extend(ends) }
      }
    }

    reached = further
    metres += 1
  }

  metres
}

data Reach { socket: Int, walkway: Int, metres: Int, is_suitable: Bool }

// In the order of the file.
fn Model.reaches(self, berth: ModelBerth) -> List<Reach> {
  var reaches = List<Reach>()
  for index, socket in @sockets {
    metres = @metres_between(berth.point, socket.point)
    is_suitable = berth.accepts.has(socket.amps)
    reaches.push(Reach { socket: index, walkway: socket.point.walkway, metres, is_suitable })
  }

  reaches.sorted_by(reach => reach.walkway)
}

// The sockets that a berth's entry should name, each as ROLE NAME DISTANCE.
fn expected_sockets(reaches: [Reach], cable: Int) -> List<Text> {
  usable = reaches.filter(reach => reach.is_suitable and reach.metres <= cable)
  if usable.size > 0 {
    return usable.map(reach => reach.line(if usable.size == 1 { "socket" } else { "candidate" }))
  }

  by_distance = reaches.sorted_by(reach => (reach.metres, not reach.is_suitable))
  nearest = by_distance.first() else return []
  var lines: List<Text> = [nearest.line("nearest miss")]
  if not nearest.is_suitable and by_distance.first_where(reach => reach.is_suitable) is some(next) {
    lines.push(next.line("nearest suitable"))
  }

  lines
}

fn Reach.line(self, role: Str) -> Text { "{role} S{@socket} {@metres}m away" }

// Shortens a line such as "  socket: S1 (16A, pedestal P1), 3m away, 1m to spare" to that form.
fn printed_socket(line: Str) -> Text? {
  (role, rest) = (try line.strip_prefix("  ")).cut_text(": ")
  details = try rest
  "{role} {details.cut(' ').0} {details.split_text(", ").list()[2]}"
}

test "the report agrees with a model that walks a metre at a time" (model: Model) {
  var output = List<u8>()
  passes = run(layout.read(model.file()), piece => output.extend(piece))
  report = output.into_text() else panic("the report is text")
  entries = report.split_text("\n\n").list()
  expect entries.size == model.berths.size + 1

  var failed_count = 0
  for index, berth in model.berths {
    expected = expected_sockets(model.reaches(berth), berth.cable)
    is_powered = expected.any(line => line.starts_with("socket"))
    if not is_powered { failed_count += 1 }

    heading = "{if is_powered { "PASS" } else { "FAIL" }} berth B{index}:"
    entry = entries.first_where(entry => entry.starts_with(heading)) else panic("no {heading}")
    expect entry.lines().filter_map(printed_socket) == expected
  }

  expect passes == (failed_count == 0)
  expect report.ends_with(" checked, {failed_count} failed\n")
}
