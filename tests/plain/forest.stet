// How nodes are stored. Nothing here ever changes or holds a position in the text, so a remembered
// result and any number of trees can share a node, each at its own position.

part proofs/forest

import /src/meaning { Span, moved }

// One node, or several side by side. It runs from the first one's start to the last one's end.
pub data Piece { id: Size, size: Size, node_count: Size, shape: Shape }

pub type Shape =
  | node(Size, Forest?)  // Holds the node's rule and its children.
  | pair(Forest, Forest)

// A piece and where it starts, counted from the start of whatever holds it.
pub data Forest { start: Size, piece: Frozen<Piece> }

// Hands out rising ids from 1, so a piece's id is higher than that of anything inside it.
pub type Ids { last: Size }

pub fn Ids.new() -> Ids { Ids { last: 0 } }

fn Ids.next(edit self) -> Size {
  @last += 1
  @last
}

pub fn node(rule: Size, size: Size, take children: Forest?, edit ids: Ids) -> Forest {
  claim spans(result)
    == [Span { rule, start: 0, end: size, descendants: spans(old children).size }]
      + spans(old children)

  node_count = 1 + (children?.piece.node_count else 0)
  piece = Piece { id: ids.next(), size, node_count, shape: :node(rule, children) }
  Forest { start: 0, piece: Frozen.of(piece) }
}

// The root of an empty text, which is the only node that has no size.
pub fn empty_root() -> Forest {
  piece = Piece { id: 0, size: 0, node_count: 1, shape: :node(0, none) }
  Forest { start: 0, piece: Frozen.of(piece) }
}

// Puts two forests side by side in constant time, after moving the second along by `distance`.
pub fn join(take first: Forest?, take second: Forest?, distance: Size, edit ids: Ids) -> Forest? {
  claim spans(result) == spans(old first) + moved(spans(old second), distance)

  var right = second else return first
  proof spans_move_with_piece(right.piece.value, right.start, distance)
  right.start += distance
  var left = first else return right

  start = left.start
  left.start = 0
  right.start -= start
  node_count = left.piece.node_count + right.piece.node_count
  piece = Piece { id: ids.next(), size: right.end(), node_count, shape: :pair(left, right) }
  Forest { start, piece: Frozen.of(piece) }
}

pub fn Forest.end(self) -> Size { @start + @piece.size }

// Visits what's directly inside, with positions that count from the same place as this forest's.
// The last part comes first, so that a stack gives them back in the text's order.
pub fn Forest.each_part(self, visit: fn(take Forest)) {
  match @piece.shape {
    :node(_, none) => {}
    :node(_, some(children)) => visit(children.moved(@start))
    :pair(left, right) => {
      visit(right.moved(@start))
      visit(left.moved(@start))
    }
  }
}

fn Forest.moved(self, distance: Size) -> Forest {
  Forest { start: @start + distance, piece: @piece }
}

// The nodes that a forest stands for.
pub spec fn spans(nodes: Forest?) -> [Span] {
  if nodes is some(place) { place.piece.spans_at(place.start) } else { [] }
}

spec fn Piece.spans_at(self, start: Int) -> [Span] {
  match @shape {
    :node(rule, children) => {
      inside = if children is some(child) { child.piece.spans_at(start + child.start) } else { [] }
      [Span { rule, start, end: start + @size, descendants: inside.size }] + inside
    }
    :pair(left, right) =>
      left.piece.spans_at(start + left.start) + right.piece.spans_at(start + right.start)
  }
}
