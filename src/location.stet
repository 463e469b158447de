// Lines and columns, and how they're counted.

// A place in a text. Both numbers count from 1, and a column counts Unicode characters.
pub data Location { line: Int, column: Int }

pub Location is Shown {
  fn text(self) -> Text { "line {@line}, column {@column}" }
}

pub const origin = Location { line: 1, column: 1 }

// Returns where `end` would be if the text began at `start`. Either may be inside a character. This
// examines the byte at `end` too, since that decides whether a carriage return ends a line.
pub fn measure(text: [u8], start: Size, end: Size) -> Location {
  require start <= end <= text.size

  var line = 1, column = 1
  for at in start..end {
    byte = text[at]
    if byte == '\n' or byte == '\r' and text.get(at + 1) != '\n' {
      line += 1
      column = 1
    } else if not 128 <= byte < 192 {
      column += 1
    }
  }

  Location { line, column }
}

// Returns the end of some text that starts here, given its own measure.
internal fn Location.then(self, next: Location) -> Location {
  if next.line == 1 {
    return Location { line: @line, column: @column + next.column - 1 }
  }

  Location { line: @line + next.line - 1, column: next.column }
}
