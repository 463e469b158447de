// Parts of a text that's being edited, tied together so that many can be passed in one step.

// Some of the old text, or some that an edit inserted.
pub data Segment { text: Str, old_start: Size? }

// One or more segments in a row. A pair holds its size, and its two parts in the text's order.
pub type Rope = segment(Segment) | pair(Size, Rope, Rope)

pub fn Rope.of(take text: Str, old_start: Size?) -> Rope { :segment(Segment { text, old_start }) }

pub fn Rope.size(self) -> Size {
  claim if @is_measured() { result == @bytes().size }

  match self {
    :segment(segment) => segment.text.size
    :pair(size, _, _) => size
  }
}

// Removes the last `count` ropes, and returns them as one whose pairs are balanced.
pub fn tie_last(edit ropes: List<Rope>, count: Size) -> Rope {
  proved require 1 <= count <= ropes.size and are_measured(ropes)
  decreases count
  claim ropes == (old ropes)[..old ropes.size - count] and result.is_measured()
  claim bytes_of(ropes) + result.bytes() == bytes_of(old ropes)
  claim every original: List<u8> {
    if are_from(old ropes, original) { result.is_from(original) }
  }

  if count <= 1 { return ropes.pop() else panic("there are enough ropes") }

  second = tie_last(edit ropes, count / 2)
  first = tie_last(edit ropes, count - count / 2)
  :pair(first.size() + second.size(), first, second)
}

pub spec fn Rope.bytes(self) -> [u8] {
  claim result.size == 0 or not 128 <= result[0] < 192

  match self {
    :segment(segment) => segment.text.bytes
    :pair(_, first, second) => first.bytes() + second.bytes()
  }
}

pub spec fn bytes_of(ropes: [Rope]) -> [u8] { ropes.flat_map(rope => rope.bytes()) }

pub spec fn Rope.is_measured(self) -> Bool {
  match self {
    :segment(_) => true
    :pair(size, first, second) =>
      size == @bytes().size and first.is_measured() and second.is_measured()
  }
}

pub spec fn are_measured(ropes: [Rope]) -> Bool {
  every rope in ropes { rope.is_measured() }
}

// If it says where it was in the old text, whether it's right about that.
pub spec fn Segment.is_from(self, original: [u8]) -> Bool {
  start = @old_start else return true
  start + @text.size <= original.size and @text.bytes == original[start..start + @text.size]
}

pub spec fn Rope.is_from(self, original: [u8]) -> Bool {
  match self {
    :segment(segment) => segment.is_from(original)
    :pair(_, first, second) => first.is_from(original) and second.is_from(original)
  }
}

pub spec fn are_from(ropes: [Rope], original: [u8]) -> Bool {
  every rope in ropes { rope.is_from(original) }
}
