// Splits a layout file into words, braces and commas, and says where each one is.
import ./marina { Location }

// The text is empty at the end of the file.
pub data Token { text: Str, location: Location }

pub type Tokens { rest: Str, line: Int = 1, column: Int = 1 }

const punctuation = ascii_set("\{},")
const line_ends = ascii_set("\r\n")
const word_ends = ascii_set("\{},# \t\r\n")

pub fn Tokens.new(text: Str) -> Tokens {
  var tokens = Tokens { rest: text.trim_prefix("\u{feff}") }
  tokens.skip_blanks()
  tokens
}

pub fn Tokens.peek(self) -> Token {
  word_size = @rest.find_in(word_ends) else @rest.size
  size = if @rest.get(0) is some(byte) and punctuation.has(byte) { 1 } else { word_size }
  Token { text: @rest[..size], location: Location { line: @line, column: @column } }
}

pub fn Tokens.next(edit self) -> Token {
  token = @peek()
  @advance(token.text.size)
  @skip_blanks()
  token
}

// Skips the next token if it's this one.
pub fn Tokens.eat(edit self, text: Str) -> Bool {
  if @peek().text != text { return false }
  _ = @next()
  true
}

// A lone CR ends a line too. Otherwise a comment could hide berths that an editor shows below it.
fn Tokens.skip_blanks(edit self) {
  while @rest.get(0) is some(byte) {
    match byte {
      ' ' | '\t' => @advance(1)
      '#' => @advance(@rest.find_in(line_ends) else @rest.size)
      '\r' | '\n' => {
        @advance(if @rest.starts_with("\r\n") { 2 } else { 1 })
        @line += 1
        @column = 1
      }
      else => return
    }
  }
}

fn Tokens.advance(edit self, byte_count: Size) {
  @column += @rest[..byte_count].char_count()
  @rest = @rest[byte_count..]
}
