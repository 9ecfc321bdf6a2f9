import ./model
import ./samples

pub fn reserved(contents: [u8]) -> List<u8> {
  text = contents.utf8_lossy()
  reserve(contents, text, layout.read(text))
}

pub fn with_sockets(sockets: Str, berths: Str) -> Text {
  "pontoon A length 9m \{ pedestal P at 0m \{ {sockets} } {berths} }"
}

test "a reservation that fails is kept, and neither its socket nor its berth gets another" {
  berths = "berth B at 0m cable 1m accepts 32A berth C at 0m cable 1m accepts 16A"
  text = with_sockets("socket S 16A for b socket T 32A", berths)
  expect reserved(text) == text.bytes
}

test "a berth gives up its first amperage if another would go without" {
  berths = "berth B at 0m cable 1m accepts 32A, 16A berth C at 1m cable 1m accepts 32A"
  expect reserved(with_sockets("socket S 32A socket T 16A", berths))
    == with_sockets("socket S 32A for C socket T 16A for B", berths).bytes
}

test "an amperage that's repeated, or that a berth can't have, is no step down its list" {
  // Only the cable decides, so the berth at 0m gets the 32A. There's no 125A, and the 63A is taken.
  odd = each("32A, 32A, 16A", "32A, 63A, 16A", "32A, 125A, 16A", "63A, 125A, 32A, 16A, 32A")
  (near, far) = each((odd, "32A, 16A"), ("32A, 16A", odd))
  rest = """
    berth B at 0m cable 9m accepts {near} berth C at 9m cable 9m accepts {far}
    berth D at 0m cable 9m accepts 63A pedestal Q at 9m \{ socket T 16A socket U 63A for D }
    """
  expect reserved(with_sockets("socket S 32A", rest))
    == with_sockets("socket S 32A for B", rest.replace("T 16A", "T 16A for C")).bytes
}

test "the nearer of two berths gets the one socket, though it lists another amperage first" {
  berths = "berth B at 1m cable 1m accepts 16A berth C at 0m cable 1m accepts 32A, 16A"
  expect reserved(with_sockets("socket S 16A", berths))
    == with_sockets("socket S 16A for C", berths).bytes
}

test "a generated file only gains reservations, which pass and can't be bettered" (_run: Int) {
  written = samples.draw()
  output = reserved(written.text).into_text() else panic("the file was text")
  pontoons = layout.read(output).pontoons
  var expected = "", done = 0
  for at, before in written.pontoons {
    var added = List<model.Plug>()
    for index, socket in before.sockets {
      if socket.reserved_for is none and pontoons[at].sockets[index].reserved_for is some(berth) {
        added.push(model.Plug { socket: socket.name.text, berth: berth.text })
        expected.add("{written.text[done..socket.amperage_end]} for {berth.text}")
        done = socket.amperage_end
      }
    }

    expect model.score(added, before, written.step) == model.best_score(before, written.step)
    expect added.size == model.most_served(before, written.step)
  }

  expect output == expected + written.text[done..]
  expect reserved(output) == output.bytes
}

test "no berth is given one amperage while an earlier one is left idle in its reach" (_run: Int) {
  written = samples.draw()
  for at, after in layout.read(reserved(written.text).utf8_lossy()).pontoons {
    for index, given in after.sockets {
      name = given.reserved_for else continue
      if written.pontoons[at].sockets[index].reserved_for is not none { continue }
      berth = after.berths.first_where(other => other.name.text == name.text)
        else panic("the output was read")
      earlier = berth.accepts[..berth.accepts.find(given.amperage) else panic("it's accepted")]
      idle = after.sockets.filter(socket => socket.reserved_for is none)
      expect not idle.any(
        socket => earlier.has(socket.amperage) and power.is_in_reach(berth, socket)
      )
    }
  }
}
