// Checks edits and makes them, one at a time.

import /src/edits as public_edits { Edit, EditError }
import /src/splice { Splice }

// Fails unless each edit fits the text that the ones before it would leave.
pub fn check_all(text: Str, edits: [Edit]) fails EditError {
  // A single keystroke isn't worth a copy of the text.
  if edits is [only] { return check(text, only, 0) }

  var draft = copy text
  for index, change in edits {
    check(draft, change, index)
    _ = apply(edit draft, change)
  }
}

fn check(text: Str, change: Edit, index: Size) fails EditError {
  if not 0 <= change.start <= change.end <= text.size { fail :out_of_range(index) }
  if not text.is_boundary(change.start) or not text.is_boundary(change.end) {
    fail :splits_character(index)
  }
}

// Makes an edit that has been checked.
pub fn apply(edit text: Text, change: Edit) -> Splice {
  claim text.bytes
    == (old text).bytes[..change.start] + change.text.bytes + (old text).bytes[change.end..]
  claim result.start == change.start and result.end == change.end
  claim result.turns((old text).bytes, text.bytes)

  text.replace_range(change.start, change.end, change.text)
  Splice { start: change.start, end: change.end, new_end: change.start + change.text.size }
}
