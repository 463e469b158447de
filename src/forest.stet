// How nodes are stored. Nothing here ever changes or holds a position in the text, so a remembered
// result and any number of trees can share a node, each at its own position.
//
// A long node is a piece of its own. Short ones, which are nearly all, are cells in a shared page.

pub type Names = Frozen<List<Text>>

// A group is several nodes side by side.
pub type Kind = node | group | page

// A page's `id` is what its cells' ids count from, and its `parts` are the pages that they link to.
pub data Piece {
  names: Names,
  kind: Kind,
  serial: Size,  // No other piece from the same parser has this number.
  id: Size = 0,
  rule: u32 = 0,
  size: Size = 0,
  node_count: Size = 0,
  parts: List<Forest> = [],
  cells: List<Cell> = [],
  link_depth: u8 = 0,  // The longest chain of pages that this one keeps alive.
}

// A node, or a link that stands for `node_count` nodes in other cells. A forest's cells are
// threaded in the text's order, with each parent before its children.
pub data Cell {
  id: u16,       // In a link, the first cell that it stands for.
  rule: u8 = 0,  // In a link, the page that has that cell: 0 for this one, or 1 for its first part.
  size: u8 = 0,  // In a link, how much later in the text that cell starts.
  node_count: u8,
  is_link: Bool = false,
  step: i8 = 0,     // How far it is to the next cell, in the page.
  advance: u8 = 0,  // How much later in the text that cell starts.
}

// Some nodes and where they start, counted from the start of whatever holds them. In a page,
// they're the first `packed_count` on the thread from `cell`.
pub data Forest { piece: Frozen<Piece>, start: Size = 0, cell: u16 = 0, packed_count: u8 = 0 }

pub fn Forest.of(take piece: Piece) -> Forest { Forest { piece: Frozen.of(piece) } }

pub fn Forest.at_cell(page: Frozen<Piece>, index: u16, start: Int) -> Forest {
  place = Place.at_cell(page, index, start)
  Forest {
    piece: place.piece,
    start: place.start,
    cell: u16(place.cell),
    packed_count: u8(place.packed_count),
  }
}

pub fn Forest.node_count(self) -> Size { @piece.node_count + @packed_count }

pub fn Forest.moved(self, distance: Size) -> Forest { Forest { ..self, start: @start + distance } }

// A borrowed Forest. Reading a tree through these doesn't touch the pieces that it passes over.
pub data Place { piece: read Frozen<Piece>, start: Int, cell: Int, packed_count: Int }

// `origin` is where whatever holds the forest starts.
pub inline fn Forest.place(self, origin: Int) -> Place {
  Place { piece: @piece, start: origin + @start, cell: @cell, packed_count: @packed_count }
}

// Returns the node at a cell with all that's inside it, or what a link there stands for.
pub inline fn Place.at_cell(page: Frozen<Piece>, index: Int, start: Int) -> Place {
  cell = page.cells[index]
  if not cell.is_link {
    return Place { piece: page, start, cell: index, packed_count: cell.node_count }
  }

  var linked = Place {
    piece: page,
    start: start + cell.size,
    cell: cell.id,
    packed_count: cell.node_count,
  }

  if cell.rule > 0 { linked.piece = page.parts[cell.rule - 1].piece }
  linked
}

// For a place in a page. A node's children stay in it, and a link's nodes all leave it.
pub inline fn Place.drop_first_cell(edit self) {
  cell = @piece.cells[@cell]
  @packed_count -= if cell.is_link { cell.node_count } else { 1 }
  @cell += cell.step
  @start += cell.advance
}

// The root of an empty text, which is the only node that has no size.
pub fn empty_root(names: Names) -> Forest {
  Forest.of(Piece { names, kind: :node, serial: 0, node_count: 1 })
}
