// Goes through a forest in the text's order, and only looks inside what it's told to.

import ./forest { Forest, Place, first_cell_is_right, is_in_piece, nodes_of }
import ./stored {
  Stored, are_nested, first_tree, has_no_errors, part_is_nested, shift_splits, shifted,
}
import ./tree { Node }

// The node or group that a walk has reached. A group's id is its serial number.
pub data Head { start: Size, is_node: Bool, id: Size, node_count: Size }

// What's left to visit is in reverse, at its positions in the text. The next is never a link.
pub type Walk { pending: List<Place> }
  claim are_ready(@pending) and @pending.last()?.is_at_link() != true
  claim are_nested(nodes_left(@pending))

pub spec fn are_ready(pending: [Place]) -> Bool {
  every place in pending { place.is_ready() }
}

// The nodes at some places, which are in reverse.
pub spec fn nodes_left(pending: [Place]) -> [Stored] {
  last = pending.last() else return []
  last.nodes() + nodes_left(pending[..pending.size - 1])
}

pub spec fn Walk.nodes(self) -> [Stored] { nodes_left(@pending) }

pub spec fn Walk.is_at_node(self) -> Bool { @pending.last()?.is_at_node() == true }

pub spec fn Walk.is_at(self, head: Head) -> Bool {
  place = @pending.last() else return false
  head.is_node == place.is_at_node()
    and head.node_count <= place.nodes().size
    and head.node_count == if head.is_node { first_tree(@nodes()).size } else { place.nodes().size }
    and head.node_count
      == if place.packed_count > 0 {
        place.piece.cells.get(place.cell)?.node_count else 0
      } else {
        place.piece.node_count
      }
}

pub fn Walk.new(take node: Place) -> Walk {
  proved require node.is_ready() and are_nested(node.nodes())
  claim result.nodes() == node.nodes() and if node.is_at_node() { result.is_at_node() }

  var pending = List<Place>()
  pending.reserve(32)
  pending.push(node)
  follow_links(edit pending)
  Walk { pending }
}

pub inline fn Walk.head(self) -> Head? {
  claim if result is some(head) { @is_at(head) } else { @nodes() == [] }

  place = try @pending.last()
  Place { piece, start, cell: index, .. } = place
  match piece.kind {
    :node => Head { start, is_node: true, id: piece.id, node_count: piece.node_count }
    :group => Head { start, is_node: false, id: piece.serial, node_count: piece.node_count }
    :page => {
      cell = piece.cells[index]
      Head { start, is_node: true, id: piece.id + cell.id, node_count: cell.node_count }
    }
  }
}

// Whether the head is known to have no error node.
pub inline fn Walk.is_at_clean_head(self) -> Bool {
  claim every head: Head {
    if result and @is_at(head) { has_no_errors(@nodes()[..head.node_count]) }
  }

  @pending[@pending.size - 1].piece.is_clean
}

pub inline fn Walk.node(self) -> Node {
  proved require @is_at_node()
  claim result.nodes() == first_tree(@nodes())

  Node.at(@pending[@pending.size - 1])
}

// Moves past the head, and all that's inside it.
pub fn Walk.skip(edit self, head: Head) {
  proved require @is_at(head)
  claim @nodes() == (old self).nodes()[head.node_count..]

  proof part_is_nested(@nodes(), head.node_count, @nodes().size)
  var rest = @pending.pop() else panic("there's a head")
  later_count = rest.packed_count - head.node_count
  if later_count > 0 {
    spec place = rest
    proof first_cell_is_right(place)
    while rest.packed_count > later_count {
      invariant rest.is_ready() and later_count <= rest.packed_count <= place.packed_count
      invariant rest.nodes() == place.nodes()[place.packed_count - rest.packed_count..]
      invariant is_in_piece(rest.piece.value, rest.cell, rest.packed_count - later_count)

      rest.drop_first_cell()
    }

    @pending.push(rest)
  }

  follow_links(edit @pending)
}

// Moves to what's inside the head.
pub inline fn Walk.enter(edit self) {
  claim @nodes() == (old self).nodes()[if (old self).is_at_node() { 1 } else { 0 }..]

  proof if @nodes().size > 0 { part_is_nested(@nodes(), 1, @nodes().size) }
  edit place = @pending[@pending.size - 1]
  proof if place.packed_count > 0 { first_cell_is_right(place) }
  if place.packed_count > 1 {
    place.drop_first_cell()
  } else if @pending.pop() is some(outer) and outer.piece.kind is not :page {
    push_parts(outer.piece.parts, outer.start, edit @pending)
  }

  follow_links(edit @pending)
}

pub inline fn push_parts(parts: [Forest], origin: Int, edit pending: List<Place>) {
  from parts

  proved require are_ready(pending)
  claim has_parts_after(pending, old pending, parts, origin)
  claim are_ready(pending)
    and nodes_left(pending) == shifted(nodes_of(parts), origin) + nodes_left(old pending)

  for index, part in reverse parts {
    invariant has_parts_after(pending, old pending, parts, origin)
    invariant are_ready(pending)
      and nodes_left(pending) == shifted(nodes_of(parts[index..]), origin) + nodes_left(old pending)

    prove parts[index..] == [part] + parts[index + 1..]
    proof shift_splits(part.nodes(), nodes_of(parts[index + 1..]), origin)
    pending.push(part.place(origin))
  }
}

// Whether each place that has been added has the nodes of one of these parts.
pub spec fn has_parts_after(
  pending: [Place],
  earlier: [Place],
  parts: [Forest],
  origin: Int,
) -> Bool {
  earlier.is_prefix_of(pending) and every index in earlier.size..pending.size {
    any part in parts { pending[index].nodes() == shifted(part.nodes(), origin) }
  }
}

inline fn follow_links(edit pending: List<Place>) {
  proved require are_ready(pending)
  claim are_ready(pending)
    and pending.last()?.is_at_link() != true
    and nodes_left(pending) == nodes_left(old pending)
  claim if (old pending).last()?.is_at_link() == false { identical(pending, old pending) }

  while pending.last() is some(place)
      and place.packed_count > 0
      and place.piece.cells[place.cell].is_link() {
    invariant are_ready(pending) and nodes_left(pending) == nodes_left(old pending)
    invariant if (old pending).last()?.is_at_link() == false { identical(pending, old pending) }

    var rest = pending.pop() else panic("there's a link")
    proof first_cell_is_right(rest)
    linked = Place.at_cell(rest.piece, rest.cell, rest.start)
    rest.drop_first_cell()
    if rest.packed_count > 0 { pending.push(rest) }
    pending.push(linked)
  }
}
