// What a caller is told after a reparse.

import ./tree { Tree }

// Counts of results. A result is one rule's match or mismatch at one place.
pub data Work {
  kept: Size = 0,       // Results that the edits left alone.
  discarded: Size = 0,  // Results that had examined some edited text.
  reused: Size = 0,     // Uses of a kept result. Those inside it come with it, and aren't counted.
  evaluated: Size = 0,  // Results that had to be worked out.
}

pub type Update { pub readonly tree: Tree, pub readonly work: Work }

internal fn Update.new(take tree: Tree, work: Work) -> Update { Update { tree, work } }
