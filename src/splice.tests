import ./assign { reserved, with_sockets }

test "a name is added as its berth spells it, even if it's `for`" {
  name = each("for", "Ka\u{30a}RE")
  berth = "berth {name} at 0m cable 1m accepts 16A"
  expect reserved(with_sockets("socket S 016A#\n", berth))
    == with_sockets("socket S 016A for {name}#\n", berth).bytes
}

fn among_comments(comment: [u8], first: Str, second: Str) -> List<u8> {
  concat([
    "\u{feff}pontoon Å length 9m \{ pedestal P at 0m \{ #",
    comment,
    "\rsocket Ø 16A{first}#",
    comment,
    "\nsocket T 32A{second}} berth B at 0m cable 1m accepts 32A",
    " berth C at 0m cable 1m accepts 16A } #",
    comment,
  ])
}

test "a comment's bytes are kept, and move no reservation, even if they aren't UTF-8" {
  pieces: List<List<u8>> = [[], ['A'], [0xe5], [0x80], [0xf0, 0x9f, 0x9a], [0xef, 0xbf, 0xbd], [0]]
  for a in pieces {
    for b in pieces {
      for c in pieces {
        comment = a + b + c
        expect reserved(among_comments(comment, "", ""))
          == among_comments(comment, " for C", " for B")
      }
    }
  }
}
