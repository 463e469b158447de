// Edits as callers write them, and how they're checked and made.

part proofs/edits

import ./rope as ropes { Rope, Segment, are_measured, bytes_of, tie_last }
import ./splice { Splice }
import ./unedited { Run, Unedited }

// Replaces the bytes from `start` up to but not including `end` with `text`.
pub data Edit { start: Int, end: Int, text: Text }

pub fn Edit.insert(at: Int, take text: Text) -> Edit { Edit { start: at, end: at, text } }

pub fn Edit.delete(start: Int, end: Int) -> Edit { Edit { start, end, text: "" } }

// Why a list of edits was refused. Each case holds the index of the first edit that didn't fit.
pub type EditError = out_of_range(Size) | splits_character(Size)

EditError is Shown {
  fn text(self) -> Text {
    match self {
      :out_of_range(index) => "the range of edit {index} is backward or outside the text"
      :splits_character(index) => "edit {index} starts or ends inside a character"
    }
  }
}

// For an edit that has been checked.
internal fn Edit.splice(self) -> Splice {
  claim result == @as_splice()

  Splice { start: @start, end: @end, new_end: @start + @text.size }
}

internal spec fn Edit.as_splice(self) -> Splice {
  if not (0 <= @start <= @end <= 1 << 56 and @start + @text.size <= 1 << 56) {
    return Splice { start: 0, end: 0, new_end: 0 }
  }

  Splice { start: @start, end: @end, new_end: @start + @text.size }
}

pub spec fn splices_of(edits: [Edit]) -> [Splice] { edits.map(change => change.as_splice()) }

// What it means to make edits one at a time.
pub spec fn edited(text: [u8], edits: [Edit]) -> [u8] fails EditError {
  change = edits.last() else return text
  index = edits.size - 1
  before = edited(text, edits[..index])
  if not 0 <= change.start <= change.end <= before.size { fail :out_of_range(index) }
  if is_inside_char(before, change.start) or is_inside_char(before, change.end) {
    fail :splits_character(index)
  }

  before[..change.start] + change.text.bytes + before[change.end..]
}

spec fn is_inside_char(text: [u8], at: Int) -> Bool {
  0 <= at < text.size and 128 <= text[at] < 192
}

// Makes all of the edits, or none unless each fits the text that the ones before it would leave.
pub fn apply(edit text: Text, edits: [Edit]) -> Unedited fails EditError {
  claim if fails { identical(text, old text) }
  claim if succeeds { edited((old text).bytes, edits) == text.bytes }
  claim if succeeds { result.is_in((old text).bytes, text.bytes) }
  claim if fails error { edited((old text).bytes, edits) fails error }

  (whole, unedited) = combine(text, edits)
  text.replace_range(whole.start, whole.end, whole.text)
  unedited
}

// Returns one edit with the same effect as all of these, so that the text only has to move once.
fn combine(text: Str, edits: [Edit]) -> (Edit, Unedited) fails EditError {
  claim if succeeds { result.0.turns(text.bytes, edited(text.bytes, edits)) }
  claim if succeeds { result.1.is_in(text.bytes, edited(text.bytes, edits)) }
  claim if fails error { edited(text.bytes, edits) fails error }

  var current = EditedText { before: [], after: [Rope.of(text, 0)], size: text.size }
  for index, change in edits {
    invariant current.is_made_from(text.bytes)
    invariant edited(text.bytes, edits[..index]) == current.bytes()

    proof refusal_stays(text.bytes, edits, index + 1)
    if not 0 <= change.start <= change.end <= current.size { fail :out_of_range(index) }
    if not current.replace(change.start, change.end, change.text) { fail :splits_character(index) }
  }

  size = current.size
  segments = current.into_segments()
  (covering_edit(segments, text), Unedited.new(runs_of(segments), text.size, size))
}

// An edited text, with a cursor between its ropes. Those after the cursor are in reverse, so an
// edit is cheap if it's next to the one before it. The cursor ties together the ropes that it
// passes, so an edit that's far away only takes a few more steps.
type EditedText { before: List<Rope>, after: List<Rope>, cursor: Size = 0, size: Size }
  claim @cursor == bytes_of(@before).size and @size == @cursor + joined_backward(@after).size
  claim are_measured(@before) and are_measured(@after)

// Returns false if either end is inside a character.
fn EditedText.replace(edit self, start: Size, end: Size, take text: Str) -> Bool {
  spec before = (old self).bytes()

  proved require start <= end <= @size
  claim result == not (is_inside_char(before, start) or is_inside_char(before, end))
  claim if result { @bytes() == before[..start] + text.bytes + before[end..] }
  claim every original: List<u8> {
    if result and (old self).is_made_from(original) { @is_made_from(original) }
  }

  if not @move_to(start) { return false }
  kept = @before.size
  if not @move_to(end) { return false }

  @before.truncate(kept)
  @cursor = start + text.size
  @size += text.size - (end - start)
  if not text.is_empty() { @before.push(Rope.of(text, none)) }
  true
}

// Returns false if the position is inside a character.
fn EditedText.move_to(edit self, at: Size) -> Bool {
  spec before = (old self).bytes()

  proved require at <= @size
  claim result == not is_inside_char(before, at)
  claim if result { @cursor == at and @bytes() == before }
  claim if at >= old @cursor { (old @before).is_prefix_of(@before) }
  claim every original: List<u8> {
    if (old self).is_made_from(original) { @is_made_from(original) }
  }

  if @cursor > at { @move_back_past(at) }

  earlier_count = @before.size
  while @cursor < at {
    invariant @cursor == bytes_of(@before).size and @size == before.size and @bytes() == before

    if not @step_forward(at - @cursor) { return false }
  }

  passed_count = @before.size - earlier_count
  if passed_count > 1 {
    passed = tie_last(edit @before, passed_count)
    @before.push(passed)
  }

  true
}

// Moves back over whole ropes, until the cursor is at or before the position.
fn EditedText.move_back_past(edit self, at: Size) {
  proved require at < @cursor
  claim @cursor <= at and @bytes() == (old self).bytes()
  claim every original: List<u8> {
    if (old self).is_made_from(original) { @is_made_from(original) }
  }

  var first = @before.size
  while @cursor > at {
    first -= 1
    @cursor -= @before[first].size()
  }

  @after.push(tie_last(edit @before, @before.size - first))
}

// Passes the next rope, or divides it if it's longer than `distance`. Returns false if that would
// split a character.
fn EditedText.step_forward(edit self, distance: Size) -> Bool {
  proved require 0 < distance <= @size - @cursor
  claim result or is_inside_char(@bytes(), old @cursor + distance)
  claim @cursor <= old @cursor + distance and @bytes() == (old self).bytes()
  claim (old @before).is_prefix_of(@before)
  claim every original: List<u8> {
    if (old self).is_made_from(original) { @is_made_from(original) }
  }

  if @after.last() is some(:segment(Segment { text, .. }))
      and not text.is_boundary(min(distance, text.size)) {
    return false
  }

  next = @after.pop() else panic("the position is in the text")
  if next.size() <= distance {
    @cursor += next.size()
    @before.push(next)
    return true
  }

  match take next {
    :pair(_, first, second) => {
      @after.push(second)
      @after.push(first)
    }
    :segment(Segment { text, old_start }) => {
      @after.push(Rope.of(text[distance..], old_start.map(start => start + distance)))
      @after.push(Rope.of(text[..distance], old_start))
    }
  }

  true
}

fn EditedText.into_segments(take self) -> List<Segment> {
  claim joined(result) == (old self).bytes()
  claim every original: List<u8> {
    if (old self).is_made_from(original) { are_from(result, original) }
  }

  while @before.pop() is some(rope) {
    invariant bytes_of(@before) + joined_backward(@after) == (old self).bytes()

    // Moving a rope doesn't change where it came from.
    invariant every original: List<u8> {
      if (old self).is_made_from(original) {
        ropes.are_from(@before, original) and ropes.are_from(@after, original)
      }
    }

    @after.push(rope)
  }

  untie(take @after)
}

// Returns the segments of some ropes, which are in reverse.
fn untie(take pending: List<Rope>) -> List<Segment> {
  claim joined(result) == joined_backward(old pending)
  claim every original: List<u8> {
    if ropes.are_from(old pending, original) { are_from(result, original) }
  }

  var segments = List<Segment>()
  while pending.pop() is some(rope) {
    invariant joined(segments) + joined_backward(pending) == joined_backward(old pending)
    invariant every original: List<u8> {
      if ropes.are_from(old pending, original) {
        are_from(segments, original) and ropes.are_from(pending, original)
      }
    }

    match take rope {
      :segment(segment) => segments.push(segment)
      :pair(_, first, second) => {
        pending.push(second)
        pending.push(first)
      }
    }
  }

  segments
}

// Returns an edit of all that's between the untouched start and end of the old text.
fn covering_edit(segments: [Segment], old_text: Str) -> Edit {
  proved require are_from(segments, old_text.bytes)
  claim result.turns(old_text.bytes, joined(segments))

  old_size = old_text.size
  var change = Edit { start: 0, end: old_size, text: "" }, middle = segments
  if middle.first() is some(first) and first.old_start == 0 {
    change.start = first.text.size
    middle = middle[1..]
  }

  spec head = old_text.bytes[..change.start]
  spec rest = middle
  prove joined(segments) == head + joined(rest)
  if middle.last() is some(last) and last.old_start == old_size - last.text.size {
    change.end -= last.text.size
    middle = middle[..middle.size - 1]
  }

  change.text.reserve(middle.sum(segment => segment.text.size))
  for done, segment in middle {
    invariant change.text.bytes == joined(middle[..done])

    change.text.add(segment.text)
  }

  change
}

fn runs_of(segments: [Segment]) -> List<Run> {
  claim every original: List<u8> {
    if are_from(segments, original) {
      every run in result { run.is_in(original, joined(segments)) }
    }
  }

  var runs = List<Run>(), start: Size = 0
  for done, segment in segments {
    invariant start == joined(segments[..done]).size

    size = segment.text.size
    if segment.old_start is some(old_start) and size > 0 {
      runs.push(Run { old_start, start, size })
    }

    start += size
  }

  runs
}
