// Splits a layout file into words, braces and commas, and says where each one is.
import ./marina { Location }

// The text is empty at the end of the file.
pub data Token { text: Str, location: Location }

pub type Tokens { cursor: Cursor, text_size: Size }
  claim is_at_token(@cursor.rest) and @cursor.rest.size <= @text_size

type Cursor { rest: Str, line: Int = 1, column: Int = 1 }
  // So the column can't overflow.
  claim 1 <= @column and @column + @rest.size <= 1 << 57

const punctuation = ascii_set("\{},")
const word_ends = ascii_set("\{},# \t\r\n")

// A comment ends at each of these, or it could hide berths that an editor shows below it. Editors
// only agree on the first two, so the others aren't blanks, and the parser refuses them.
const line_breaks: List<Text> = ["\n", "\r", "\u{b}", "\u{c}", "\u{85}", "\u{2028}", "\u{2029}"]

pub fn Tokens.new(text: Str) -> Tokens {
  claim result.words() == words_of_file(text)

  var cursor = Cursor { rest: text.trim_prefix("\u{feff}") }
  cursor.skip_blanks()
  Tokens { cursor, text_size: text.size }
}

pub fn Tokens.peek(self) -> Token {
  claim result.text.is_empty() == (@words().size == 0)
  claim if @words().size > 0 { result.text == @words()[0] }

  Cursor { rest, line, column } = @cursor
  word_size = rest.find_in(word_ends) else rest.size
  size = if rest.get(0) is some(byte) and punctuation.has(byte) { 1 } else { word_size }
  Token { text: rest[..size], location: Location { line, column } }
}

// How many bytes of the text there are, up to the end of the next token.
pub fn Tokens.end_of_next(self) -> Size { @text_size - @cursor.rest.size + @peek().text.size }

pub fn Tokens.next(edit self) -> Token {
  claim if result.text.is_empty() {
    (old self).words().size == 0 and @words().size == 0
  } else {
    (old self).words() == [result.text.bytes] + @words()
  }

  token = @peek()
  @cursor.advance(token.text.size)
  @cursor.skip_blanks()
  token
}

// Skips the next token if it's this one.
pub fn Tokens.eat(edit self, text: Str) -> Bool {
  require not text.is_empty()

  claim result == ((old self).words().first() == text.bytes)
  claim (old self).words() == if result { [text.bytes] + @words() } else { @words() }

  if @peek().text != text { return false }
  _ = @next()
  true
}

fn Cursor.skip_blanks(edit self) {
  claim is_at_token(@rest) and words_in(@rest) == words_in(old @rest)

  while @rest.get(0) is some(byte) {
    match byte {
      ' ' | '\t' => @advance(1)
      '#' => @advance(first_line_size(@rest))
      '\r' | '\n' => {
        @advance(if @rest.starts_with("\r\n") { 2 } else { 1 })
        @line += 1
        @column = 1
      }
      else => return
    }
  }
}

fn first_line_size(text: Str) -> Size {
  claim text.is_boundary(result) and text.bytes[result..] == from_line_break(text)

  for at in 0..text.size {
    invariant from_line_break(text.bytes[at..]) == from_line_break(text)

    if line_breaks.any(line_break => text.bytes[at..].starts_with(line_break)) { return at }
  }

  text.size
}

fn Cursor.advance(edit self, byte_count: Size) {
  proved require @rest.is_boundary(byte_count)

  @column += @rest[..byte_count].char_count()
  @rest = @rest[byte_count..]
}

// The words, braces and commas that are still to come.
pub spec fn Tokens.words(self) -> [[u8]] { words_in(@cursor.rest) }

pub spec fn words_of_file(text: [u8]) -> [[u8]] {
  words_in(text.strip_prefix("\u{feff}") else text)
}

spec fn words_in(text: [u8]) -> [[u8]] {
  decreases text.size

  first = text.first() else return []
  if is_blank(first) { return words_in(text[1..]) }
  if first == '#' { return words_in(from_line_break(text[1..])) }

  size = if is_mark(first) { 1 } else { text.find_where(byte => ends_word(byte)) else text.size }
  [text[..size]] + words_in(text[size..])
}

// The text from its first line break on. These are all of the breaks that Unicode has.
spec fn from_line_break(text: [u8]) -> [u8] {
  decreases text.size
  claim result.size <= text.size

  match text {
    [] | ['\n' | 0x0b | 0x0c | '\r', ..] => text
    [0xc2, 0x85, ..] | [0xe2, 0x80, 0xa8 | 0xa9, ..] => text  // U+0085, U+2028 and U+2029
    else => from_line_break(text[1..])
  }
}

spec fn is_at_token(text: [u8]) -> Bool {
  text.size == 0 or not (is_blank(text[0]) or text[0] == '#')
}

spec fn ends_word(byte: u8) -> Bool { is_blank(byte) or is_mark(byte) or byte == '#' }

spec fn is_blank(byte: u8) -> Bool { byte is ' ' | '\t' | '\r' | '\n' }

spec fn is_mark(byte: u8) -> Bool { byte is '{' | '}' | ',' }
