// The only operations that read the text. Each says exactly how much of it was examined.

import ./outcome { Outcome }
import ./program { CharRange }

// Examines up to and including the first byte that differs.
pub fn match_literal(literal: [u8], text: [u8], at: Size) -> Outcome {
  for index, byte in literal {
    if text.get(at + index) != byte { return Outcome.mismatched(index + 1) }
  }

  Outcome.matched(literal.size, literal.size)
}

pub fn match_char(ranges: [CharRange], text: [u8], at: Size) -> Outcome {
  if ranges.is_empty() { return Outcome.mismatched(0) }
  (char, size) = text.decode_char(at) else return Outcome.mismatched(1)
  if ranges.any(range => range.low <= char <= range.high) {
    Outcome.matched(size, size)
  } else {
    Outcome.mismatched(size)
  }
}
