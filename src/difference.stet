// Finds the nodes that are in only one of two trees, without looking inside those that they share.

import ./forest { Forest }
import ./stored { are_nested }
import ./tree { Node }
import ./unedited { Unedited }
import ./walk { Head, Walk }

// Each list is in the text's order, with each parent before its children.
pub data Replaced {
  removed: List<Node>,  // The nodes that left the tree, at their old positions.
  added: List<Node>,    // The nodes that joined it, at their new positions.
}

// Both trees have to come from one parser. A node that they share covers the same unedited text in
// both, so two walks that keep in step reach it together.
pub fn between(before: Forest, after: Forest, unedited: Unedited) -> Replaced {
  proved require are_nested(before.nodes()) and are_nested(after.nodes())

  var replaced = Replaced { removed: [], added: [] }, runs = unedited.by_old_position()
  var old_walk = Walk.new(before.place(0)), new_walk = Walk.new(after.place(0))
  while old_walk.head() is some(old_head) and new_walk.head() is some(new_head) {
    if old_head.id == new_head.id and old_head.is_node == new_head.is_node {
      old_walk.skip(old_head)
      new_walk.skip(new_head)
    } else if runs.new_position(old_head.start) is some(start)
        and is_before(new_head, Head { ..old_head, start }) {
      list_and_enter(edit new_walk, new_head, edit replaced.added)
    } else {
      list_and_enter(edit old_walk, old_head, edit replaced.removed)
    }
  }

  while old_walk.head() is some(head) { list_and_enter(edit old_walk, head, edit replaced.removed) }
  while new_walk.head() is some(head) { list_and_enter(edit new_walk, head, edit replaced.added) }
  replaced
}

// Of two heads that start together, the one that might hold the other comes first.
fn is_before(a: Head, b: Head) -> Bool {
  if a.start != b.start { return a.start < b.start }
  if a.node_count != b.node_count { return a.node_count > b.node_count }
  b.is_node
}

fn list_and_enter(edit walk: Walk, head: Head, edit nodes: List<Node>) {
  proved require walk.is_at(head)

  if head.is_node { nodes.push(walk.node()) }
  walk.enter()
}
