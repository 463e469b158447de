// Goes through a forest in the text's order, and only looks inside what it's told to.

import ./forest { Place }
import ./tree { Node }

// The node or group that a walk has reached. A group's id is its serial number.
pub data Head { start: Size, is_node: Bool, id: Size, node_count: Size }

// What's left to visit is in reverse, at its positions in the text. The next is never a link.
pub type Walk { pending: List<Place> }

pub fn Walk.new(take node: Place) -> Walk {
  var walk = Walk { pending: [] }
  walk.pending.reserve(32)
  walk.pending.push(node)
  walk
}

pub inline fn Walk.head(self) -> Head? {
  Place { piece, start, cell: index, .. } = try @pending.last()
  match piece.kind {
    :node => Head { start, is_node: true, id: piece.id, node_count: piece.node_count }
    :group => Head { start, is_node: false, id: piece.serial, node_count: piece.node_count }
    :page => {
      cell = piece.cells[index]
      Head { start, is_node: true, id: piece.id + cell.id, node_count: cell.node_count }
    }
  }
}

pub inline fn Walk.node(self) -> Node { Node.at(@pending[@pending.size - 1]) }

// Moves past the head, and all that's inside it.
pub fn Walk.skip(edit self, head: Head) {
  edit place = @pending[@pending.size - 1]
  later_count = place.packed_count - head.node_count
  if later_count > 0 {
    var rest = place
    while rest.packed_count > later_count { rest.drop_first_cell() }
    place = rest
  } else {
    @pending.pop()
  }

  @follow_links()
}

// Moves to what's inside the head.
pub inline fn Walk.enter(edit self) {
  edit place = @pending[@pending.size - 1]
  if place.packed_count > 1 {
    place.drop_first_cell()
  } else if @pending.pop() is some(outer) and outer.piece.kind is not :page {
    for part in reverse outer.piece.parts { @pending.push(part.place(outer.start)) }
  }

  @follow_links()
}

inline fn Walk.follow_links(edit self) {
  while edit @pending.last() is some(place)
      and place.packed_count > 0
      and place.piece.cells[place.cell].is_link {
    linked = Place.at_cell(place.piece, place.cell, place.start)
    place.drop_first_cell()
    if place.packed_count == 0 { place = linked } else { @pending.push(linked) }
  }
}
