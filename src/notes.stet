// Remembers what was expected in each attempt that has been gone over, so that it's only gone over
// once however many others lead to it. Like a result, a note lasts until an edit to what it
// examined.

import ./entries { Entry }
import ./expected { Expected }
import ./gist { Gist }
import ./marks { LevelKeys }
import ./memo { BlockSize, Memo }
import ./outcome { Outcome }
import ./splice { Splice }

// An operation, and where in the text it was tried.
pub data Goal { op: Size, at: Size }

// What an attempt expected at the character that starts `distance` bytes before the end of what it
// examined. That's 0 if it stopped short of the character that was asked about.
data Note { distance: Size, expected: List<Expected> }

// This memo's keys are operations. Many of its entries have the same note, so they only hold its
// position in `all`.
pub type Notes { memo: Memo, all: Set<Note> = Set() }

pub fn Notes.new(text_size: Size, block_size: BlockSize) -> Notes {
  Notes { memo: Memo.new(text_size, block_size, LevelKeys.new(0, 0)) }
}

pub fn Notes.apply_all(edit self, splices: [Splice]) { @memo.apply_all(splices) }

// Returns a goal's result, and passes what it expected at `target` to `use`.
pub fn Notes.get(edit self, goal: Goal, target: Size, use: fn([Expected])) -> Gist? {
  entry = try @memo.get(u32(goal.op), goal.at)
  distance = goal.at + entry.outcome.examined - target
  if distance > 0 {
    note = @all.key_at(entry.note)
    if note.distance != distance { return none }
    use(note.expected)
  }

  Gist.of_outcome(entry.outcome)
}

pub fn Notes.put(edit self, goal: Goal, target: Size, gist: Gist, take expected: List<Expected>) {
  require gist.examined > 0

  note = Note { distance: max(0, goal.at + gist.examined - target), expected }
  position = @all.position(note) else @all.size
  @all.put(note)

  outcome = Outcome {
    is_match: gist.is_match,
    size: gist.size,
    examined: gist.examined,
    nodes: none,
  }

  @memo.put(goal.at, Entry { key: u32(goal.op), note: u32(position), outcome, revision: 0 })
}
