// Nodes as the claims see them, however they're packed. Nothing here ever runs.

// A forest is a list of these, with each parent before its `descendants`.
pub spec data Stored { id: Int, rule: Text?, start: Int, end: Int, descendants: Int }

pub spec fn Stored.shifted(self, distance: Int) -> Stored {
  Stored { ..self, start: @start + distance, end: @end + distance }
}

pub spec fn shifted(nodes: [Stored], distance: Int) -> [Stored] {
  opaque

  claim result.size == nodes.size
  claim if distance == 0 { result == nodes }

  nodes.map(node => node.shifted(distance))
}

// The first node, with all that's inside it.
pub spec fn first_tree(nodes: [Stored]) -> [Stored] {
  first = nodes.first() else return []
  nodes[..max(0, min(first.descendants + 1, nodes.size))]
}

pub proof fn shift_splits(first: [Stored], second: [Stored], distance: Int) {
  claim shifted(first + second, distance) == shifted(first, distance) + shifted(second, distance)
}

pub proof fn shifts_add(nodes: [Stored], first: Int, second: Int) {
  about shifted(shifted(nodes, first), second)
  claim shifted(shifted(nodes, first), second) == shifted(nodes, first + second)
}

pub proof fn shifts_each(nodes: [Stored], distance: Int, index: Int) {
  about shifted(nodes, distance)[index]

  require 0 <= index < nodes.size

  claim shifted(nodes, distance)[index] == nodes[index].shifted(distance)
}
