// The characters that a terminal accepts. A set of any size takes about as long to search.

import ./words { has_bit, with_bit, word_size }

// Up to this many ranges are just tried in turn.
const max_unindexed = 8

pub data CharRange { low: Char, high: Char }

// The ranges are as the grammar has them. The index has a bit for each character.
pub type CharSet {
  pub readonly ranges: List<CharRange>,
  pub readonly is_ascii: Bool,
  index: List<u64>?,
}
  claim @is_ascii == every range in @ranges { Int(range.high) < 128 }
  claim if @index is some(codes) { are_codes_of(codes, @ranges) }

spec fn covers(ranges: [CharRange], char: Char) -> Bool {
  any range in ranges { range.low <= char <= range.high }
}

spec fn are_codes_of(codes: [u64], ranges: [CharRange]) -> Bool {
  every char: Char { has_code(codes, Int(char)) == covers(ranges, char) }
}

spec fn has_code(codes: [u64], code: Int) -> Bool {
  codes.get(code / word_size) is some(word) and has_bit(word, code % word_size)
}

pub spec fn single_chars(chars: Str) -> [CharRange] {
  chars.chars.remaining().map(char => CharRange { low: char, high: char })
}

pub fn CharSet.of_range(low: Char, high: Char) -> CharSet {
  claim result.ranges == [CharRange { low, high }]

  CharSet { ranges: [CharRange { low, high }], is_ascii: Int(high) < 128, index: none }
}

pub fn CharSet.of_chars(chars: Str) -> CharSet {
  claim result.ranges == single_chars(chars)

  ranges = chars.char_list().map(char => CharRange { low: char, high: char })
  is_ascii = ranges.all(range => Int(range.high) < 128)
  if ranges.size <= max_unindexed { return CharSet { ranges, is_ascii, index: none } }

  var codes = List<u64>()
  for done, range in ranges {
    invariant are_codes_of(codes, ranges[..done])

    code = Int(range.low)
    codes.grow_to(code / word_size + 1, 0)
    codes[code / word_size] = with_bit(codes[code / word_size], code % word_size)
  }

  CharSet { ranges, is_ascii, index: codes }
}

pub fn CharSet.has(self, char: Char) -> Bool {
  claim result == covers(@ranges, char)

  codes = @index else return @ranges.any(range => range.low <= char <= range.high)
  codes.get(Int(char) / word_size) is some(word) and has_bit(word, Int(char) % word_size)
}
