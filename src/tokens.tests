// Lists every token, and then the end of the file, as TEXT@LINE:COLUMN.
fn listed(text: Str) -> Text {
  var tokens = Tokens(text), found = List<Text>()
  loop {
    token = tokens.next()
    found.push("{token.text}@{token.location.line}:{token.location.column}")
    if token.text.is_empty() { return found.join(" ") }
  }
}

test "braces and commas need no spaces around them" {
  expect listed(`P{16A,32A}}`) == `P@1:1 {@1:2 16A@1:3 ,@1:6 32A@1:7 }@1:10 }@1:11 @1:12`
}

test "a comment runs to the end of its line, however that's written" {
  line_end = each("\n", "\r\n", "\r")
  expect listed("a# \} b{line_end}{line_end}  c # d") == "a@1:1 c@3:3 @3:8"
}

test "a column is one character, and a byte-order mark isn't one" {
  expect listed("\u{feff}Kå\tø") == "Kå@1:1 ø@1:4 @1:5"
}

expect listed("") == "@1:1"
