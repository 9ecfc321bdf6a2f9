// Adds reservations to a layout file.
import ./layout { Layout }
import ./marina { Berth, Length, Name, Pontoon }
import ./matching { Offer }
import ./power

// `for` and this berth's name go before the byte at `offset`.
data Addition { offset: Size, berth: Name }

// `text` is the file's contents as they were decoded, and the layout was read from that.
pub fn reserve(contents: [u8], text: Str, marina_layout: Layout) -> List<u8> {
  additions = marina_layout.pontoons.flat_map(pontoon => additions_to(pontoon))
  in_order = additions.sorted_by(addition => addition.offset)
  inserted(contents, moved_to_file(in_order, text, contents))
}

fn additions_to(pontoon: Pontoon) -> List<Addition> {
  var additions = List<Addition>()
  for at, choice in plan(pontoon) {
    offer = choice else continue
    offset = pontoon.sockets[offer.socket].amperage_end
    additions.push(Addition { offset, berth: pontoon.berths[at].name })
  }

  additions
}

// The socket that each berth gains, if any.
fn plan(pontoon: Pontoon) -> List<Offer?> {
  matching.best(pontoon.berths.map(berth => offers_to(berth, pontoon)), pontoon.sockets.size)
}

fn offers_to(berth: Berth, pontoon: Pontoon) -> List<Offer> {
  var offers = List<Offer>()
  for at, socket in pontoon.sockets {
    if socket.reserved_for?.text == berth.name.text { return [] }
    if power.is_in_reach(berth, socket) and power.is_suitable(berth, socket) {
      offers.push(Offer { socket: at, run: Length(power.cable_needed(berth, socket)) })
    }
  }

  offers
}

// Turns offsets in the text into offsets in the file. They differ after a comment that isn't UTF-8.
// But decoding leaves every ASCII byte alone, and an amperage ends with one, so it counts those.
fn moved_to_file(additions: [Addition], text: [u8], contents: [u8]) -> List<Addition> {
  var moved = List<Addition>(), in_text: Size = 0, in_file: Size = 0
  for addition in additions {
    while in_text < addition.offset {
      in_text = after_next_ascii(text, in_text)
      in_file = after_next_ascii(contents, in_file)
    }

    moved.push(Addition { ..addition, offset: in_file })
  }

  moved
}

fn after_next_ascii(bytes: [u8], from: Size) -> Size {
  for at in from..bytes.size {
    if bytes[at] < 0x80 { return at + 1 }
  }

  panic("an amperage is still to come")
}

fn inserted(contents: [u8], additions: [Addition]) -> List<u8> {
  var output = List<u8>(), done: Size = 0
  for addition in additions {
    output.extend(contents.slice(done, addition.offset) else panic("the additions are in order"))
    output.extend(" for {addition.berth.text}")
    done = addition.offset
  }

  output.extend(contents[done..])
  output
}
