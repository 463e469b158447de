part of edits

spec fn Edit.turns(self, text: [u8], new_text: [u8]) -> Bool {
  0 <= @start <= text.size
    and 0 <= @end <= text.size
    and new_text == text[..@start] + @text.bytes + text[@end..]
}

spec fn joined(segments: [Segment]) -> [u8] { segments.flat_map(segment => segment.text.bytes) }

spec fn joined_backward(stack: [Rope]) -> [u8] {
  claim result.size == 0 or not is_inside_char(result, 0)

  last = stack.last() else return []
  last.bytes() + joined_backward(stack[..stack.size - 1])
}

spec fn EditedText.bytes(self) -> [u8] { bytes_of(@before) + joined_backward(@after) }

spec fn are_from(segments: [Segment], original: [u8]) -> Bool {
  every segment in segments { segment.is_from(original) }
}

spec fn EditedText.is_made_from(self, original: [u8]) -> Bool {
  ropes.are_from(@before, original) and ropes.are_from(@after, original)
}

pub proof fn refusal_stays(text: [u8], edits: [Edit], count: Int) {
  require 0 <= count <= edits.size
  decreases edits.size - count
  claim if edited(text, edits[..count]) fails error { edited(text, edits) fails error }

  if count < edits.size { refusal_stays(text, edits, count + 1) }
}
