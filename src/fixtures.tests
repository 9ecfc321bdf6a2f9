// Parts for the tests that build a marina by hand, where it doesn't matter how it was written.
import ./marina { Length, Location, Name, Place }

pub const here = Location { line: 1, column: 1 }

pub fn named(text: Str) -> Name { Name { text: Frozen.of(text), location: here } }

pub fn on_pontoon(position: Length) -> Place { Place { finger: none, position } }
