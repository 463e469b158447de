// What a caller is told after a reparse.

import ./changes
import ./difference { Replaced }
import ./tree { Range, Tree }
import ./unedited { Unedited }

// Counts of results. A result is one rule's match or mismatch at one place. A repetition has
// results too, each for a stretch of its items, and those count in all but `evaluated`. A result
// for a level of a nested repetition only counts as `reused`, and only if it has nodes. Each
// recovering list has an error rule, which counts as the caller's do.
pub data Work {
  kept: Size = 0,       // Results that the edits left alone.
  discarded: Size = 0,  // Results that had examined some edited text.
  reused: Size = 0,     // Uses of a kept result. Those inside it come with it, and aren't counted.
  evaluated: Size = 0,  // Results that had to be worked out.
}

pub type Update {
  pub readonly tree: Tree,
  // The parts of the new text that were edited or are now parsed differently. They're in order, and
  // don't touch. One is empty if text was only deleted there.
  pub readonly changed_ranges: List<Range>,
  // How many of the tree's nodes were in the previous tree too.
  pub readonly reused_nodes: Size,
  pub readonly work: Work,
  replacement: Replacement,
}

// When a syntax error comes or goes, a whole tree is replaced, and it's only listed on request.
type Replacement = listed(Frozen<Replaced>) | all_of(Tree)

internal fn Update.new(
  take previous: Tree,
  take tree: Tree,
  unedited: Unedited,
  work: Work,
) -> Update {
  if previous.top is :root(before) and tree.top is :root(after) {
    replaced = difference.between(before, after, unedited)
    changed_ranges = changes.changed_ranges(replaced, unedited)
    reused_nodes = after.node_count() - replaced.added.size
    return Update {
      tree,
      changed_ranges,
      reused_nodes,
      work,
      replacement: :listed(Frozen.of(replaced)),
    }
  }

  changed_ranges: List<Range> = if previous.top is :error(_) and tree.top is :error(_) {
    unedited.gaps()
  } else {
    [Range { start: 0, end: unedited.text_size }]
  }

  Update { tree, changed_ranges, reused_nodes: 0, work, replacement: :all_of(previous) }
}

// Lists the nodes that left and joined the tree. Every other node has kept its id.
pub fn Update.replaced(self) -> Replaced {
  match @replacement {
    :listed(replaced) => replaced.value
    :all_of(previous) => Replaced { removed: previous.all_nodes(), added: @tree.all_nodes() }
  }
}
