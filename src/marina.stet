// What a layout file describes. Each pontoon lists all that's on it or on its fingers, in the order
// of the file, and each of those things says which walkway it's on.

// Lengths are exact, so a cable that just reaches is never lost to rounding.
pub type Metres = Decimal(3)

// This is only here so that the three legs of a cable run can be added up without overflow.
pub const max_length: Metres = 1_000_000_000_000_000

pub type Length = Metres where 0 <= it <= max_length

// Where something is written in the file. Both count from 1, and a column is one character.
pub data Location { line: Int, column: Int }

pub Location is Ordered

// A reason why a file is malformed.
pub data Problem { location: Location, message: Text }

// The text is shared, since each thing has a copy of the pedestal or the finger that it's on.
pub data Name { text: Frozen<Text>, location: Location }

pub table Kind | belongs_in: Str {
  pontoon      | "outside all braces"
  finger       | "in a pontoon"
  pedestal     | "in a pontoon or a finger"
  berth        | "in a pontoon or a finger"
  socket       | "in a pedestal"
}

// A finger's positions start from 0 at `junction`, which is a position along its pontoon.
pub data Finger { junction: Length, length: Length, name: Name, position_written_at: Location }

// A point on a finger, or on the pontoon itself if there's no finger.
pub data Place { finger: Finger?, position: Length }

pub fn in_metres(length: Metres) -> Text { "{length.text().without_trailing_zeros()}m" }

pub type Amperage = Int where it >= 1

pub data Pedestal { name: Name, place: Place, position_written_at: Location }

pub data Socket {
  name: Name,
  amperage: Amperage,
  pedestal: Pedestal,
  reserved_for: Name? = none,  // The name after `for`.
  amperage_end: Size,  // How many bytes of the text come before the place for a reservation.
}

pub data Berth {
  name: Name,
  place: Place,
  cable: Length,
  accepts: List<Amperage>,
  position_written_at: Location,
}

pub data Pontoon {
  name: Name,
  length: Length,
  fingers: List<Finger> = [],
  pedestals: List<Pedestal> = [],
  sockets: List<Socket> = [],
  berths: List<Berth> = [],
}

// Names one of this pontoon's fingers, or the pontoon itself if there's no finger.
pub fn Pontoon.walkway_title(self, finger: Finger?) -> Text {
  if finger is some(named) { "finger {named.name.text}" } else { "pontoon {@name.text}" }
}

// Every pedestal and finger that something is on is one of this pontoon's own.
pub spec fn Pontoon.is_joined_up(self) -> Bool {
  @sockets.all(socket => @pedestals.has(socket.pedestal))
    and @pedestals.all(pedestal => @has_walkway(pedestal.place.finger))
    and @berths.all(berth => @has_walkway(berth.place.finger))
}

pub spec fn Pontoon.has_walkway(self, finger: Finger?) -> Bool {
  if finger is some(named) { @fingers.has(named) } else { true }
}
