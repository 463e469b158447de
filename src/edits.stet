// Edits as callers write them, and how they're checked and made.

import ./splice { Splice }
import ./unedited { Run, Unedited }

// Replaces the bytes from `start` up to but not including `end` with `text`.
pub data Edit { start: Int, end: Int, text: Text }

pub fn Edit.insert(at: Int, take text: Text) -> Edit { Edit { start: at, end: at, text } }

pub fn Edit.delete(start: Int, end: Int) -> Edit { Edit { start, end, text: "" } }

// Why a list of edits was refused. Each case holds the index of the first edit that didn't fit.
pub type EditError = out_of_range(Size) | splits_character(Size)

EditError is Shown {
  fn text(self) -> Text {
    match self {
      :out_of_range(index) => "the range of edit {index} is backward or outside the text"
      :splits_character(index) => "edit {index} starts or ends inside a character"
    }
  }
}

// For an edit that has been checked.
internal fn Edit.splice(self) -> Splice {
  Splice { start: @start, end: @end, new_end: @start + @text.size }
}

// Makes all of the edits, or none unless each fits the text that the ones before it would leave.
pub fn apply(edit text: Text, edits: [Edit]) -> Unedited fails EditError {
  claim if fails { identical(text, old text) }

  (whole, unedited) = combine(text, edits)
  text.replace_range(whole.start, whole.end, whole.text)
  unedited
}

// Returns one edit with the same effect as all of these, so that the text only has to move once.
fn combine(text: Str, edits: [Edit]) -> (Edit, Unedited) fails EditError {
  var draft = Draft { before: [], after: [Segment { text, old_start: 0 }], size: text.size }
  for index, change in edits {
    if not 0 <= change.start <= change.end <= draft.size { fail :out_of_range(index) }
    if not draft.replace(change.start, change.end, change.text) { fail :splits_character(index) }
  }

  size = draft.size
  segments = draft.into_segments()
  (covering_edit(segments, text.size), Unedited.new(runs_of(segments), text.size, size))
}

// Some of the old text, or some that an edit inserted.
data Segment { text: Str, old_start: Size? }

// An edited text, with a cursor between its segments. Those after the cursor are in reverse, so
// an edit is cheap if it's next to the one before it.
type Draft { before: List<Segment>, after: List<Segment>, cursor: Size = 0, size: Size }

// Returns false if either end is inside a character.
fn Draft.replace(edit self, start: Size, end: Size, take text: Str) -> Bool {
  if not @move_to(start) { return false }
  kept = @before.size
  if not @move_to(end) { return false }

  @before.truncate(kept)
  @cursor = start + text.size
  @size += text.size - (end - start)
  if not text.is_empty() { @before.push(Segment { text, old_start: none }) }
  true
}

// Returns false if the position is inside a character.
fn Draft.move_to(edit self, at: Size) -> Bool {
  while @cursor > at {
    segment = @before.pop() else panic("the cursor is after some text")
    @cursor -= segment.text.size
    @after.push(segment)
  }

  while @cursor < at {
    Segment { text, old_start } = @after.pop() else panic("the position is in the text")
    size = min(at - @cursor, text.size)
    if not text.is_boundary(size) { return false }

    @cursor += size
    @before.push(Segment { text: text[..size], old_start })
    if size < text.size {
      @after.push(Segment { text: text[size..], old_start: old_start.map(start => start + size) })
    }
  }

  true
}

fn Draft.into_segments(take self) -> List<Segment> {
  while @after.pop() is some(segment) { @before.push(segment) }
  take @before
}

// Returns an edit of all that's between the untouched start and end of the old text.
fn covering_edit(segments: [Segment], old_size: Size) -> Edit {
  var change = Edit { start: 0, end: old_size, text: "" }, middle = segments
  if middle.first() is some(first) and first.old_start == 0 {
    change.start = first.text.size
    middle = middle[1..]
  }

  if middle.last() is some(last) and last.old_start == old_size - last.text.size {
    change.end -= last.text.size
    middle = middle[..middle.size - 1]
  }

  change.text.reserve(middle.sum(segment => segment.text.size))
  for segment in middle { change.text.add(segment.text) }
  change
}

fn runs_of(segments: [Segment]) -> List<Run> {
  var runs = List<Run>(), start: Size = 0
  for segment in segments {
    size = segment.text.size
    if segment.old_start is some(old_start) and size > 0 {
      runs.push(Run { old_start, start, size })
    }

    start += size
  }

  runs
}
