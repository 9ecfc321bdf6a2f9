// Tests, through `--assign`, that a berth that passes keeps its socket. src/assign.tests compares
// the whole choice with the model's, which has this rule too.
import server/scenarios { CommandResult }
import ./assign { reserved, with_sockets }
import ./layout
import ./main { run_assign }
import ./marina { Pontoon, Socket }
import ./power
import ./samples

test "a berth that passes keeps its socket, though another would need less cable" with scenarios {
  input = """
    pontoon A length 30m \{
      pedestal P at 10m \{ socket S 16A }
      pedestal Q at 14m \{ socket T 16A }
      berth A1 at 5m cable 5m accepts 16A
      berth A2 at 11m cable 5m accepts 16A
      berth A3 at 13m cable 5m accepts 16A
    }

    """
  stdout = input.replace("S 16A", "S 16A for A1").replace("T 16A", "T 16A for A3")
  stderr = "berth A2 still fails\n"
  expect run_assign(input) == CommandResult { exit_code: 1, stdout, stderr }
}

test "a socket that's kept for a berth that passes is still a step down another's list" {
  // B keeps S. C is nearer to T than D is, but would have to take a step.
  berths = """
    berth B at 9m cable 9m accepts 32A
    berth C at 0m cable 9m accepts 32A, 16A berth D at 5m cable 9m accepts 16A, 32A
    """
  expect reserved(with_sockets("socket S 32A socket T 16A", berths))
    == with_sockets("socket S 32A for B socket T 16A for D", berths).bytes
}

// The names of the berths whose one socket has this one's name.
fn users_of(socket: Socket, pontoon: Pontoon) -> List<Text> {
  pontoon.berths
    .filter(berth => {
      power.judge(berth, pontoon.sockets) is :powered(used) and used.name.text == socket.name.text
    })
    .map(berth => berth.name.text.value)
}

test "a socket that powered some berths still powers one of them" (_run: Int) {
  written = samples.draw()
  for at, after in layout.read(reserved(written.text).utf8_lossy()).pontoons {
    for socket in after.sockets {
      had = users_of(socket, written.pontoons[at])
      expect had.is_empty() or (users_of(socket, after) is [kept] and had.has(kept))
    }
  }
}
