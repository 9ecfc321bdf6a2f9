// Writes reservations into a layout file, and keeps every byte that it had.
import ./marina { Name }

// `for` and this berth's name go after `text_offset` bytes of the decoded text.
pub data Addition { text_offset: Size, berth: Name }

// The same, once its place has been found among the file's own bytes.
data Insertion { file_offset: Size, berth: Name }

// `text` is the file's contents as they were decoded.
pub fn with_additions(contents: [u8], text: Str, additions: [Addition]) -> List<u8> {
  claim only_adds_reservations(result, contents)

  in_order = additions.sorted_by(addition => addition.text_offset)
  inserted(contents, located_in_file(in_order, text, contents))
}

// Offsets in the text and in the file differ after a comment that isn't UTF-8. But decoding leaves
// every ASCII byte alone, and an amperage ends with one, so this counts those.
fn located_in_file(additions: [Addition], text: [u8], contents: [u8]) -> List<Insertion> {
  var insertions = List<Insertion>(), text_offset: Size = 0, file_offset: Size = 0
  for addition in additions {
    while text_offset < addition.text_offset {
      text_offset = after_next_ascii(text, text_offset)
      file_offset = after_next_ascii(contents, file_offset)
    }

    insertions.push(Insertion { file_offset, berth: addition.berth })
  }

  insertions
}

fn after_next_ascii(bytes: [u8], from: Size) -> Size {
  for at in from..bytes.size {
    if bytes[at] < 0x80 { return at + 1 }
  }

  panic("an amperage is still to come")
}

fn inserted(contents: [u8], insertions: [Insertion]) -> List<u8> {
  claim result == spliced(contents, insertions)

  var output = List<u8>(), done: Size = 0
  for at, insertion in insertions {
    // The output is right for the part of the file that's done.
    invariant done <= contents.size and output == spliced(contents[..done], insertions[..at])
    invariant done == (insertions[..at].last()?.file_offset else 0)

    output.extend(
      contents.slice(done, insertion.file_offset) else panic("the insertions are in order")
    )
    output.extend(" for {insertion.berth.text}")
    done = insertion.file_offset
  }

  output.extend(contents[done..])
  output
}

pub spec fn only_adds_reservations(output: [u8], contents: [u8]) -> Bool {
  any insertions: List<Insertion> { output == spliced(contents, insertions) }
}

// All of these bytes in order, and nothing else but " for " and a name at each offset.
spec fn spliced(contents: [u8], insertions: [Insertion]) -> [u8] {
  decreases insertions.size

  last = insertions.last() else return contents
  if last.file_offset > contents.size { return contents }
  spliced(contents[..last.file_offset], insertions[..insertions.size - 1])
    + " for ".bytes
    + last.berth.text.bytes
    + contents[last.file_offset..]
}
