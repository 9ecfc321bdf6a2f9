// Lists the names that a file declares, and finds the first use of each.
import unicode
import ./marina { Kind, Location, Name, Pontoon, Problem }

pub data Declaration { kind: Kind, name: read Name, pontoon: read Name }

// `repeats` blames every use of a name but its first in the file.
pub data Directory { first_uses: Map<Text, Declaration>, repeats: List<Problem> }

pub fn declarations(pontoons: [Pontoon]) -> List<Declaration> {
  pontoons.flat_map(pontoon => {
    [declared(:pontoon, pontoon.name, pontoon)]
      + pontoon.fingers.map(finger => declared(:finger, finger.name, pontoon))
      + pontoon.pedestals.map(pedestal => declared(:pedestal, pedestal.name, pontoon))
      + pontoon.sockets.map(socket => declared(:socket, socket.name, pontoon))
      + pontoon.berths.map(berth => declared(:berth, berth.name, pontoon))
  })
}

fn declared(kind: Kind, name: Name, pontoon: Pontoon) -> Declaration {
  Declaration { kind, name, pontoon: pontoon.name }
}

pub fn Directory.new(take all: List<Declaration>) -> Directory {
  claim result.repeats.is_empty() == (old all).all_distinct(declaration => declaration.key())

  var first_uses = Map<Text, Declaration>(), repeats = List<Problem>()
  all.sort_by(declaration => declaration.name.location)
  for at, declaration in all {
    invariant repeats.is_empty() == all[..at].all_distinct(seen => seen.key())
    invariant every key: Text {
      first_uses.has(key) == all[..at].any(seen => seen.key() == key)
    }

    key = declaration.key()
    if first_uses.get(key) is some(first) {
      repeats.push(repeat_problem(declaration.name, first.name.location))
    } else {
      first_uses[key] = declaration
    }
  }

  Directory { first_uses, repeats }
}

// It's found however the name is spelled.
pub fn Directory.first_use(self, name: Str) -> Declaration? {
  @first_uses.get(unicode.name_key(name))
}

// Two names are the same if their keys are.
pub fn Declaration.key(self) -> Text { unicode.name_key(@name.text) }

fn repeat_problem(name: Name, first: Location) -> Problem {
  message = "the name {name.text} is already used at line {first.line}, column {first.column}"
  Problem { location: name.location, message }
}
