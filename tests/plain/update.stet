// What a caller is told after a reparse.

import ./changes
import ./difference { Replaced }
import ./tree { Range, Tree }
import ./unedited { Unedited }

// Counts of results. A result is one rule's match or mismatch at one place. A repetition has
// results too, each for a stretch of its items, and those count in all but `evaluated`.
pub data Work {
  kept: Size = 0,       // Results that the edits left alone.
  discarded: Size = 0,  // Results that had examined some edited text.
  reused: Size = 0,     // Uses of a kept result. Those inside it come with it, and aren't counted.
  evaluated: Size = 0,  // Results that had to be worked out.
}

pub type Update {
  pub readonly tree: Tree,
  // The parts of the new text that were edited or are now parsed differently. They're in order, and
  // don't touch. One is empty if text was only deleted there.
  pub readonly changed_ranges: List<Range>,
  // How many of the tree's nodes were in the previous tree too.
  pub readonly reused_nodes: Size,
  pub readonly work: Work,
  previous: Tree,
}

internal fn Update.new(
  take previous: Tree,
  take tree: Tree,
  unedited: Unedited,
  work: Work,
) -> Update {
  (changed_ranges, reused_nodes): (List<Range>, Size) = match (previous.top, tree.top) {
    (:root(_), :root(root)) => {
      replaced = difference.between(previous, tree)
      (changes.changed_ranges(replaced, unedited), root.piece.node_count - replaced.added.size)
    }
    (:error(_), :error(_)) => (unedited.gaps(), 0)
    (:root(_), :error(_)) | (:error(_), :root(_)) =>
      ([Range { start: 0, end: unedited.text_size }], 0)
  }

  Update { tree, changed_ranges, reused_nodes, work, previous }
}

// Lists the nodes that left and joined the tree. Every other node has kept its id. This is only
// worked out on request, since it's the whole tree when a syntax error comes or goes.
pub fn Update.replaced(self) -> Replaced { difference.between(@previous, @tree) }
