// A word as a set of the numbers below 64.

pub const word_size = 64

pub inline fn has_bit(word: u64, bit: Int) -> Bool {
  0 <= bit < word_size and (word >> bit) & 1 == 1
}

pub inline fn with_bit(word: u64, bit: Int) -> u64 {
  require 0 <= bit < word_size
  claim every other in 0..word_size {
    has_bit(result, other) == (other == bit or has_bit(word, other))
  }

  word | (1 << bit)
}

pub inline fn union(word: u64, other: u64) -> u64 {
  claim every bit in 0..word_size {
    has_bit(result, bit) == (has_bit(word, bit) or has_bit(other, bit))
  }

  word | other
}
