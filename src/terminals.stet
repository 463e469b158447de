// The operations that read the text. Each says exactly how much of it was examined.

import ./char_set { CharSet }
import ./meaning { Meaning, char_meaning, literal_meaning, matched, mismatched }

// A match consumes all that it examined.
pub data Reading { is_match: Bool, examined: Size }

pub spec fn Reading.meaning(self) -> Meaning {
  if @is_match { matched(@examined, @examined) } else { mismatched(@examined) }
}

// Examines up to and including the first byte that differs.
pub fn match_literal(literal: [u8], text: [u8], at: Size) -> Reading {
  claim result.meaning() == literal_meaning(literal, text, at, 0)

  for index, byte in literal {
    if text.get(at + index) != byte { return Reading { is_match: false, examined: index + 1 } }
  }

  Reading { is_match: true, examined: literal.size }
}

pub fn match_char(set: CharSet, text: [u8], at: Size) -> Reading {
  claim result.meaning() == char_meaning(set.ranges, text, at)

  if set.ranges.is_empty() { return Reading { is_match: false, examined: 0 } }
  if at >= text.size { return Reading { is_match: false, examined: 1 } }
  if text[at] >= 128 and set.is_ascii { return Reading { is_match: false, examined: 1 } }

  (char, size) = text.decode_char(at) else panic("matches only consume whole characters")
  Reading { is_match: set.has(char), examined: size }
}
