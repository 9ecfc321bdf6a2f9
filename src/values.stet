// Reads the names, lengths and amperages in a layout file.
import unicode
import ./marina { Amperage, Kind, Length, Metres, Name, Problem }
import ./tokens { Token }

// These and the kinds can't be names, so that a name that's left out is reported as that.
const keywords: List<Text> = ["at", "length", "cable", "accepts"]

pub fn unexpected(token: Token, expected: Str) -> Problem {
  found = if token.text.is_empty() { "the end of the file" } else { "`{visible(token.text)}`" }
  Problem { location: token.location, message: "expected {expected}, found {found}" }
}

// Writes each character that can't be seen, or that a terminal would act on, as in <U+00A0>.
fn visible(word: Str) -> Text {
  var shown = ""
  for c in word.chars {
    is_blank_or_control = unicode.category(c).label.get(0) is some('Z' | 'C')
    if is_blank_or_control or unicode.is_default_ignorable(c) {
      shown.add("<U+{Int(c).hex(4).upper_ascii()}>")
    } else {
      shown.push_char(c)
    }
  }

  shown
}

pub fn name(token: Token, kind: Kind) -> Name {
  claim if succeeds {
    result.text.value == token.text and result.location == token.location
  }

  claim if token.text.is_empty() { fails }

  word = token.text
  if word is "" | "\{" | "}" | "," or keywords.has(word) or Kind.from_name(word) is not none {
    fail unexpected(token, "the {kind.name}'s name")
  }

  if not word.char_list().all(is_name_char) {
    fail unexpected(token, "a name made of letters, digits and - _ . /")
  }

  Name { text: Frozen.of(word), location: token.location }
}

// An invisible character would let two names look the same.
fn is_name_char(c: Char) -> Bool {
  if unicode.is_default_ignorable(c) { return false }
  unicode.is_letter(c) or unicode.is_digit(c) or is_accent(c) or c is '-' | '_' | '.' | '/'
}

fn is_accent(c: Char) -> Bool { unicode.category(c).label.starts_with("M") }

pub fn length(token: Token) -> Length {
  claim succeeds == (millimetres_in(token.text) is some(count) and count <= marina.max_length.units)
  claim if succeeds { millimetres_in(token.text) == result.units }

  expected = "metres, such as 12m or 7.5m"
  number = token.text.strip_suffix("m") else fail unexpected(token, expected)
  (whole, decimals) = number.cut('.')
  if not is_digits(whole) { fail unexpected(token, expected) }
  if decimals is some(digits) {
    if not is_digits(digits) { fail unexpected(token, expected) }
    if digits.size > 3 { fail unexpected(token, "at most 3 decimals") }
  }

  if Metres.read(number) is some(metres) and Length.of(metres) is some(in_range) { return in_range }
  fail unexpected(token, "at most {marina.in_metres(marina.max_length)}")
}

pub fn amperage(token: Token) -> Amperage {
  claim succeeds == (amperes_in(token.text) is some(count) and 1 <= count < 1 << 63)
  claim if succeeds { amperes_in(token.text) == result }

  expected = "a whole amperage above zero, such as 16A"
  digits = token.text.strip_suffix("A") else fail unexpected(token, expected)
  if not is_digits(digits) { fail unexpected(token, expected) }
  number = digits.to_int() else fail unexpected(token, "at most {Int.max_value()}A")
  Amperage.of(number) else fail unexpected(token, expected)
}

fn is_digits(text: Str) -> Bool {
  not text.is_empty() and text.bytes.all(byte => byte.is_digit())
}

// What a word such as 7.5m or 16A means, if it has the form that README.md gives.
pub spec fn millimetres_in(word: [u8]) -> Int? {
  opaque

  number = try word.strip_suffix("m")
  if number.size > Size.max_items() { return none }  // No file is this long.
  (whole, fraction) = number.cut('.')
  if not are_digits(whole) { return none }
  if fraction is some(digits) and not (are_digits(digits) and digits.size <= 3) { return none }
  (try Metres.read(number)).units
}

pub spec fn amperes_in(word: [u8]) -> Int? {
  opaque

  digits = try word.strip_suffix("A")
  if are_digits(digits) { parsed_int(digits) } else { none }
}

spec fn are_digits(word: [u8]) -> Bool {
  word.size > 0 and every byte in word { '0' <= byte <= '9' }
}
