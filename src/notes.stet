// Remembers what was expected in each attempt that has been gone over, so that it's only gone over
// once however many others lead to it. Like a result, a note lasts until an edit to what it
// examined.

part proofs/notes

import ./edits { Edit, edited, splices_of }
import ./entries { Entry }
import ./expected { Expectations, Expected, distinct }
import ./failures { Scene, failures_are_local }
import ./gist { Gist }
import ./ledger { Fact, Ledger }
import ./marks { LevelKeys }
import ./meaning as definition
import ./memo { BlockSize, Memo }
import ./outcome { Outcome }
import ./splice { Splice }

// An operation, and where in the text it was tried.
pub data Goal { op: Size, at: Size }

// What an attempt expected at the character that starts `distance` bytes before the end of what it
// examined. That's 0 if it stopped short of the character that was asked about.
data Note { distance: Size, expected: List<Expected> }

// This memo's keys are operations. Many of its entries have the same note, so they only hold its
// position in `all`.
pub type Notes { memo: Memo, all: Set<Note> = Set() }

// Whether each note is what a fresh attempt would give.
pub spec fn Notes.are_true(self, scene: Scene) -> Bool {
  opaque

  @memo.is_sound() and are_borne_out(@memo.ledger.facts, @all.keys(), scene)
}

pub fn Notes.new(text_size: Size, block_size: BlockSize) -> Notes {
  claim every scene: Scene { result.are_true(scene) }

  Notes { memo: Memo.new(text_size, block_size, LevelKeys.new(0, 0)) }
}

// The scene is from before the edits.
pub fn Notes.apply_all(edit self, edits: [Edit], scene: ProofOnly<Scene>) {
  proved require @are_true(scene) and edited(scene.text, edits) succeeds
  claim @are_true(Scene { ..scene, text: edited(scene.text, edits) })

  splices = edits.map(change => change.splice())
  prove splices == splices_of(edits)
  proof survivors_are_borne_out(@memo.ledger, @all.keys(), scene, edits)
  @memo.apply_all(splices)
}

// If a goal has a note, adds what it expected at the target, and returns its result.
pub fn Notes.recall(
  edit self,
  goal: Goal,
  target: Int,
  edit expected: Expectations,
  scene: ProofOnly<Scene>,
) -> Gist? {
  spec failures = scene.failures(goal.op, goal.at, target)

  proved require @are_true(scene)
  claim @are_true(scene)
  claim expected.all == old expected.all + if result is none { [] } else { failures }
  claim if result is some(gist) { gist.is_of(scene.meaning(goal.op, goal.at)) }

  entry = try @memo.get(u32(goal.op), goal.at)
  distance = goal.at + entry.outcome.examined - target
  if distance > 0 {
    note = @all.key_at(entry.note)
    if note.distance != distance { return none }
    expected.add_all(note.expected, proof_only(failures))
  }

  Gist.of_outcome(entry.outcome)
}

pub fn Notes.put(
  edit self,
  goal: Goal,
  target: Int,
  gist: Gist,
  take expected: List<Expected>,
  scene: ProofOnly<Scene>,
) {
  require gist.examined > 0
  proved require @are_true(scene) and goal.at <= scene.text.size
  proved require gist.is_of(scene.meaning(goal.op, goal.at))
    and expected == distinct(scene.failures(goal.op, goal.at, target))
  claim @are_true(scene)

  note = Note { distance: max(0, goal.at + gist.examined - target), expected }
  position = @all.position(note) else @all.size
  @all.put(note)

  Gist { is_match, size, examined } = gist
  outcome = Outcome { is_match, size, examined, nodes: none }
  @memo.put(goal.at, Entry { key: u32(goal.op), note: u32(position), outcome, revision: 0 })
}
