part of location

// No two places share a line and column, and a later place never seems to come first.
pub proof fn places_are_in_order(text: Str, first: Int, second: Int) {
  require first < second, text.is_boundary(first), text.is_boundary(second)
  claim line_at(text.bytes, 0, first) < line_at(text.bytes, 0, second)
    or line_at(text.bytes, 0, first) == line_at(text.bytes, 0, second)
      and column_at(text.bytes, 0, first) < column_at(text.bytes, 0, second)

  measures_join(text.bytes, 0, first + 1, second)
}

pub proof fn measures_join(text: [u8], start: Int, middle: Int, end: Int) {
  require start <= middle <= end
  decreases end - middle
  claim line_at(text, start, end) == line_at(text, start, middle) + line_at(text, middle, end) - 1
  claim column_at(text, start, end)
    == column_at(text, middle, end)
      + if line_at(text, middle, end) == 1 { column_at(text, start, middle) - 1 } else { 0 }

  if middle < end { measures_join(text, start, middle, end - 1) }
}

// A measure only depends on its own bytes and the next one.
pub proof fn measure_is_local(text: [u8], at: Int, new_text: [u8], new_at: Int, size: Int) {
  require 0 <= at <= at + size < text.size, 0 <= new_at <= new_at + size < new_text.size
  require text[at..at + size + 1] == new_text[new_at..new_at + size + 1]
  decreases size
  claim line_at(text, at, at + size) == line_at(new_text, new_at, new_at + size)
  claim column_at(text, at, at + size) == column_at(new_text, new_at, new_at + size)

  if size > 0 { measure_is_local(text, at, new_text, new_at, size - 1) }
}
