// Goes through a forest in the text's order, and only looks inside what it's told to.

import ./forest { Forest }
import ./tree { Node }

// The node or group that a walk has reached.
pub data Head { start: Size, is_node: Bool, id: Size, node_count: Size }

// What's left to visit is in reverse, at its positions in the text.
pub data Walk { pending: List<Forest> }

// The other methods all act on what this last returned.
pub fn Walk.head(self) -> Head? {
  Forest { piece, start } = try @pending.last()
  Head { start, is_node: piece.kind is :node, id: piece.id, node_count: piece.node_count }
}

pub fn Walk.node(self) -> Node { Node.at(@pending[@pending.size - 1]) }

pub fn Walk.skip(edit self) { @pending.pop() }

pub fn Walk.enter(edit self) {
  place = @pending.pop() else panic("the walk has a head")
  for part in reverse place.piece.parts { @pending.push(part.moved(place.start)) }
}
