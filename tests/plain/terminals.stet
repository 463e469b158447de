// The only operations that read the text. Each says exactly how much of it was examined.

import /src/char_set { CharRange }
import /src/meaning { char_meaning, literal_meaning }
import ./outcome { Outcome }

// Examines up to and including the first byte that differs.
pub fn match_literal(literal: [u8], text: [u8], at: Size) -> Outcome {
  claim result.meaning() == literal_meaning(literal, text, at, 0)

  for index, byte in literal {
    if text.get(at + index) != byte { return Outcome.mismatched(index + 1) }
  }

  Outcome.matched(literal.size, literal.size)
}

pub fn match_char(ranges: [CharRange], text: [u8], at: Size) -> Outcome {
  claim result.meaning() == char_meaning(ranges, text, at)

  if ranges.is_empty() { return Outcome.mismatched(0) }
  if at >= text.size { return Outcome.mismatched(1) }
  if text[at] >= 128 and ranges.all(range => Int(range.high) < 128) { return Outcome.mismatched(1) }

  (char, size) = text.decode_char(at) else panic("matches only consume whole characters")
  if ranges.any(range => range.low <= char <= range.high) {
    Outcome.matched(size, size)
  } else {
    Outcome.mismatched(size)
  }
}
