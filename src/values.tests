import ./marina { Location }

const here = Location { line: 3, column: 7 }

fn token(text: Str) -> Token { Token { text, location: here } }

fn problem(message: Str) -> Problem { Problem { location: here, message } }

test "a length is exact to the millimetre" {
  expect length(token("0m")) == 0
  expect length(token("007.50m")) == 7.5
  expect length(token("100.001m")) == 100.001
  expect length(token("1.0005m")) fails problem("expected at most 3 decimals, found `1.0005m`")
}

test "a length reads back as it's printed" (metres: Length) {
  expect length(token(marina.in_metres(metres))) == metres
}

test "a length is plain digits and its unit" {
  text =
    each("12", "m", "-1m", "+1m", ".5m", "5.m", "1.2.3m", "1e3m", "1_0m", "12ft", "12mm", "16A")
  expect length(token(text)) fails problem("expected metres, such as 12m or 7.5m, found `{text}`")
}

test "a number that's too large to work with is refused" {
  expect length(token("1000000000000000m")) == marina.max_length
  text = each("1000000000000000.001m", "99999999999999999999999m")
  expect length(token(text)) fails problem("expected at most 1000000000000000m, found `{text}`")
  expect amperage(token("9223372036854775808A")) fails problem(
    "expected at most 9223372036854775807A, found `9223372036854775808A`"
  )
}

test "an amperage is a whole number above zero and its unit" {
  expect amperage(token("16A")) == 16
  text = each("16", "A", "0A", "-16A", "+16A", "1.5A", "16a", "16m")
  expect amperage(token(text)) fails problem(
    "expected a whole amperage above zero, such as 16A, found `{text}`"
  )
}

test "a name can be in any script" {
  text = each("7", "A-1/north_2.b", "Kåre", "Ka\u{30a}re", "桟橋1", "घाट")
  expect name(token(text), :berth) == Name { text: Frozen.of(text), location: here }
}

test "a keyword or punctuation isn't a name" {
  text = each(
    "at",
    "length",
    "cable",
    "accepts",
    "pontoon",
    "finger",
    "pedestal",
    "berth",
    "socket",
    "\{",
    "}",
    ",",
  )
  expect name(token(text), :berth) fails problem("expected the berth's name, found `{text}`")
  expect name(token(""), :finger) fails problem(
    "expected the finger's name, found the end of the file"
  )
}

test "a name has nothing invisible, and a message has nothing that a terminal would act on" {
  expect name(token(each("A\u{200b}", "A\u{3164}", "A\u{a0}1", "A;")), :berth) fails Problem { .. }
  expect name(token("A\u{1b}c"), :berth) fails problem(
    "expected a name made of letters, digits and - _ . /, found `A<U+001B>c`"
  )
}

// Each of these shows as nothing, as a plain space, or as whatever a terminal makes of it.
fn cant_be_seen(c: Char) -> Bool {
  c.is_space() or c.is_unsafe_to_print() or unicode.is_default_ignorable(c)
}

test "a message has the number of each character that can't be seen" {
  for number in 0..=0x10ffff {
    c = Char.of(u32(number)) else continue
    if not cant_be_seen(c) { continue }
    expect unexpected(token("a{c}t"), "`at`")
      == problem("expected `at`, found `a<U+{number.hex(4).upper_ascii()}>t`")
  }
}

test "a message has other characters as they were written" {
  text = each("Kåre;", "Ka\u{30a}re", "桟橋", "घाट", "½", "“A”", "⚓")
  expect unexpected(token(text), "`at`") == problem("expected `at`, found `{text}`")
}
