// What a caller is told after a reparse.

import ./difference { Replaced }
import ./tree { Tree }

// Counts of results. A result is one rule's match or mismatch at one place. A repetition has
// results too, each for a stretch of its items, and those count in all but `evaluated`.
pub data Work {
  kept: Size = 0,       // Results that the edits left alone.
  discarded: Size = 0,  // Results that had examined some edited text.
  reused: Size = 0,     // Uses of a kept result. Those inside it come with it, and aren't counted.
  evaluated: Size = 0,  // Results that had to be worked out.
}

pub type Update { pub readonly tree: Tree, pub readonly work: Work, previous: Tree }

internal fn Update.new(take previous: Tree, take tree: Tree, work: Work) -> Update {
  Update { tree, work, previous }
}

// Lists the nodes that left and joined the tree. Every other node has kept its id. This is only
// worked out on request, since it's the whole tree when a syntax error comes or goes.
pub fn Update.replaced(self) -> Replaced { difference.between(@previous, @tree) }
