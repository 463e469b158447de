// Which node each id stands for. Nothing here ever runs.
//
// A parser's `known` nodes are all that it has ever made and whose text hasn't been edited since,
// at their positions in the current text.

import ./splice { Splice }
import ./stored { Stored }

// Whether no two nodes have the same id, and none has one that's yet to be given.
pub spec fn are_numbered(known: [Stored], last_id: Int) -> Bool {
  every node in known {
    node.id <= last_id and every other in known { other.id != node.id or other == node }
  }
}

pub spec fn has_all(known: [Stored], nodes: [Stored]) -> Bool {
  every node in nodes { known.has(node) }
}

// Whether `later` only adds nodes, with ids that come after `last_id`.
pub spec fn only_gains(known: [Stored], later: [Stored], last_id: Int) -> Bool {
  known.is_prefix_of(later) and every index in known.size..later.size { later[index].id > last_id }
}

// Whether the edit left all the node's bytes in place, and side by side.
pub spec fn survives(node: Stored, splice: Splice) -> Bool {
  node.end <= splice.start
    or node.start >= splice.end
    or splice.start == splice.end == splice.new_end
}

pub spec fn after(node: Stored, splice: Splice) -> Stored {
  if node.end <= splice.start { node } else { node.shifted(splice.new_end - splice.end) }
}

// The node at its new position, or none if one of the edits touched its text.
pub spec fn after_all(node: Stored, splices: [Splice]) -> Stored? {
  claim if result is some(later) { later.id == node.id }

  last = splices.last() else return node
  earlier = try after_all(node, splices[..splices.size - 1])
  if survives(earlier, last) { after(earlier, last) } else { none }
}

pub spec fn all_after(known: [Stored], splices: [Splice]) -> [Stored] {
  opaque

  known.filter_map(node => after_all(node, splices))
}

pub proof fn survivors_are_numbered(known: [Stored], splices: [Splice], last_id: Int) {
  require are_numbered(known, last_id)
  claim are_numbered(all_after(known, splices), last_id)
}

// A node that has an old one's id is that node, moved by the edits.
pub proof fn id_names_one_node(
  known: [Stored],
  splices: [Splice],
  later: [Stored],
  last_id: Int,
  node: Stored,
) {
  require are_numbered(known, last_id),
    only_gains(all_after(known, splices), later, last_id),
    known.has(node)
  claim every other in later {
    if other.id == node.id { after_all(node, splices) == other }
  }
}
