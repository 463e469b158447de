// How nodes are stored. Nothing here ever changes or holds a position in the text, so a remembered
// result and any number of trees can share a node, each at its own position.

pub type Names = Frozen<List<Text>>

// A group is several nodes side by side. Groups have ids of their own, which callers never see.
pub type Kind = node | group

pub data Piece {
  names: Names,
  kind: Kind,
  rule: u32 = 0,
  id: Size,
  size: Size,
  node_count: Size,
  parts: List<Forest>,
}

// A piece and where it starts, counted from the start of whatever holds it.
pub data Forest { piece: Frozen<Piece>, start: Size = 0 }

pub fn Forest.of(take piece: Piece) -> Forest { Forest { piece: Frozen.of(piece) } }

pub fn Forest.node_count(self) -> Size { @piece.node_count }

pub fn Forest.moved(self, distance: Size) -> Forest { Forest { ..self, start: @start + distance } }

// The root of an empty text, which is the only node that has no size.
pub fn empty_root(names: Names) -> Forest {
  Forest.of(Piece { names, kind: :node, id: 0, size: 0, node_count: 1, parts: [] })
}
