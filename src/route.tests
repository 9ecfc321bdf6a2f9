import ./fixtures { here, named, on_pontoon }

fn finger(name: Str, junction: Length) -> Finger {
  Finger { junction, length: 12, name: named(name), position_written_at: here }
}

fn on_finger(name: Str, junction: Length, position: Length) -> Place {
  Place { finger: finger(name, junction), position }
}

test "a cable stays on a walkway that has both of its ends" {
  expect distance(on_pontoon(12.5), on_pontoon(2)) == 10.5
  expect distance(on_finger("F", 20, 3), on_finger("F", 20, 10)) == 7
  expect legs(on_pontoon(4), on_pontoon(4)) == [Leg { finger: none, from: 4, to: 4 }]
}

test "a cable between the tips of two fingers goes round by the pontoon" {
  from = on_finger("F", 20, 12)
  to = on_finger("G", 24, 11)
  expect distance(from, to) == 27
  expect legs(from, to) == [
    Leg { finger: from.finger, from: 12, to: 0 },
    Leg { finger: none, from: 20, to: 24 },
    Leg { finger: to.finger, from: 0, to: 11 },
  ]
}

test "fingers that face each other across the pontoon are two walkways" {
  expect distance(on_finger("F", 20, 5), on_finger("G", 20, 5)) == 10
}

test "the longest possible run doesn't overflow" {
  far = marina.max_length
  expect distance(on_finger("F", 0, far), on_finger("G", far, far)) == far * 3
}
