// Nodes as the claims see them, however they're packed. Nothing here ever runs.

import ./name { Name }

// A forest is a list of these, with each parent before its `descendants`.
pub spec data Stored { id: Int, rule: Name?, start: Int, end: Int, descendants: Int }

pub spec fn Stored.shifted(self, distance: Int) -> Stored {
  Stored { ..self, start: @start + distance, end: @end + distance }
}

pub spec fn shifted(nodes: [Stored], distance: Int) -> [Stored] {
  opaque

  claim result.size == nodes.size
  claim if distance == 0 { result == nodes }

  nodes.map(node => node.shifted(distance))
}

// The first node, with all that's inside it.
pub spec fn first_tree(nodes: [Stored]) -> [Stored] {
  first = nodes.first() else return []
  nodes[..max(0, min(first.descendants + 1, nodes.size))]
}

pub spec fn errors_in(nodes: [Stored]) -> [Stored] {
  nodes.filter(node => node.rule?.list is not none)
}

pub spec fn has_no_errors(nodes: [Stored]) -> Bool {
  every node in nodes { node.rule?.list is none }
}

pub spec fn end_by(nodes: [Stored], at: Int) -> Bool {
  every node in nodes { node.end <= at }
}

// Whether they're in the text's order, and each covers its descendants. Only a root can be empty.
pub spec fn are_nested(nodes: [Stored]) -> Bool {
  opaque

  every later in 0..nodes.size {
    (nodes[later].start < nodes[later].end or nodes.size == 1) and every index in 0..later {
      nodes[index].start <= nodes[later].start
        and (later > index + nodes[index].descendants or nodes[later].end <= nodes[index].end)
    }
  }
}

pub proof fn part_is_nested(nodes: [Stored], start: Int, end: Int) {
  require are_nested(nodes), 0 <= start <= end <= nodes.size
  claim are_nested(nodes[start..end])
}

pub proof fn halves_are_nested(first: [Stored], second: [Stored]) {
  require are_nested(first + second)
  claim are_nested(first) and are_nested(second)
}

pub proof fn shift_splits(first: [Stored], second: [Stored], distance: Int) {
  claim shifted(first + second, distance) == shifted(first, distance) + shifted(second, distance)
}

pub proof fn shifts_add(nodes: [Stored], first: Int, second: Int) {
  about shifted(shifted(nodes, first), second)
  claim shifted(shifted(nodes, first), second) == shifted(nodes, first + second)
}

pub proof fn shifts_each(nodes: [Stored], distance: Int, index: Int) {
  about shifted(nodes, distance)[index]

  require 0 <= index < nodes.size

  claim shifted(nodes, distance)[index] == nodes[index].shifted(distance)
}
