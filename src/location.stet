// Lines and columns, and how they're counted.

part proofs/location

// A place in a text. Both numbers count from 1, and a column counts Unicode characters.
pub data Location { line: Int, column: Int }

pub Location is Shown {
  fn text(self) -> Text { "line {@line}, column {@column}" }
}

pub const origin = Location { line: 1, column: 1 }

// What it means to count lines and columns from `start` up to `end`.
pub spec fn line_at(text: [u8], start: Int, end: Int) -> Int {
  decreases max(0, end - start)
  claim result >= 1

  if end <= start {
    1
  } else {
    line_at(text, start, end - 1) + Int(ends_line(text, end - 1))
  }
}

pub spec fn column_at(text: [u8], start: Int, end: Int) -> Int {
  decreases max(0, end - start)
  claim result >= 1

  if end <= start or ends_line(text, end - 1) { return 1 }
  column_at(text, start, end - 1) + Int(begins_char(text, end - 1))
}

spec fn ends_line(text: [u8], at: Int) -> Bool {
  text.get(at) == '\n' or text.get(at) == '\r' and text.get(at + 1) != '\n'
}

spec fn begins_char(text: [u8], at: Int) -> Bool {
  text.get(at) is some(byte) and (byte < 0x80 or byte >= 0xc0)
}

internal spec fn Location.measures(self, text: [u8], start: Int, end: Int) -> Bool {
  0 <= start <= end <= text.size
    and @line == line_at(text, start, end)
    and @column == column_at(text, start, end)
}

internal spec fn Location.is_at(self, text: [u8], at: Int) -> Bool { @measures(text, 0, at) }

// Returns where `end` would be if the text began at `start`. Either may be inside a character. This
// examines the byte at `end` too, since that decides whether a carriage return ends a line.
pub fn measure(text: [u8], start: Size, end: Size) -> Location {
  require start <= end <= text.size
  claim result.measures(text, start, end)

  // Only the last line's characters are counted.
  endings = count_endings(text, start, end)
  var line_start = if endings == 0 { start } else { end }
  while line_start > start and not is_ending(text, line_start - 1) {
    proof measures_join(text, line_start - 1, line_start, end)
    line_start -= 1
  }

  proof measures_join(text, start, line_start, end)
  Location { line: 1 + endings, column: 1 + count_chars(text, line_start, end) }
}

fn is_ending(text: [u8], at: Size) -> Bool {
  text[at] == '\n' or text[at] == '\r' and text.get(at + 1) != '\n'
}

// These two loops have no branches, so that they're vectorized.
simd fn count_endings(text: [u8], start: Size, end: Size) -> Int {
  require start <= end <= text.size
  claim 1 + result == line_at(text, start, end)

  if start == end { return 0 }

  var count = 0
  for at in start..end - 1 {
    count += Int((text[at] == '\n') | ((text[at] == '\r') & (text[at + 1] != '\n')))
  }

  count + Int(is_ending(text, end - 1))
}

simd fn count_chars(text: [u8], start: Size, end: Size) -> Int {
  require start <= end <= text.size
  claim if line_at(text, start, end) == 1 { 1 + result == column_at(text, start, end) }

  var count = 0
  for at in start..end { count += Int(text[at] & 0xc0 != 0x80) }

  count
}

// Returns the end of some text that starts here, given its own measure.
internal fn Location.then(self, next: Location) -> Location {
  if next.line == 1 {
    return Location { line: @line, column: @column + next.column - 1 }
  }

  Location { line: @line + next.line - 1, column: next.column }
}
