// How nodes are stored. Nothing here ever changes or holds a position in the text, so a remembered
// result and any number of trees can share a node, each at its own position.
//
// A long node is a piece of its own. Short ones, which are nearly all, are cells in a shared page.

import ./name { Name }
import ./sheet { Sheet, cell_is_right, follow, shorter_thread_is_a_prefix }
import ./stored { Stored, end_by, has_no_errors, shifted }

pub type Names = Frozen<List<Name>>

// A group is several nodes side by side.
pub type Kind = node | group | page

// A page's `id` is what its cells' ids count from, and its `parts` are in the pages that they link
// to.
pub type Piece {
  pub readonly names: Names,
  pub readonly kind: Kind,
  pub readonly serial: Size = 0,  // No other page, or group, from the same parser has this number.
  pub readonly id: Size = 0,
  pub readonly rule: u32 = 0,
  pub readonly size: Size = 0,
  pub readonly node_count: Size = 0,
  pub readonly parts: List<Forest> = [],
  pub readonly cells: List<Cell> = [],
  pub readonly link_depth: u8 = 0,  // The longest chain of pages that this one keeps alive.
  // It has no error node. That isn't worked out for a page, or if the grammar has no lists.
  pub readonly is_clean: Bool = false,
  pub readonly nodes: ProofOnly<List<Stored>> = proof_only([]),
  pub readonly sheet: ProofOnly<Sheet> = proof_only(Sheet.empty([], 0)),
}
  claim @node_count == @nodes.size
  claim if @is_clean { @kind is not :page and has_no_errors(@nodes) }
  claim if @kind is not :page {
    are_apart(@parts) and @nodes.size > 0 and @nodes[0].start >= 0
  }
  claim if @kind is :group { @nodes == nodes_of(@parts) }
  claim if @kind is :node {
    @nodes == in_node(@id, @names.value.get(@rule), @size, nodes_of(@parts))
  }
  claim if @kind is :page {
    @rule == 0
      and @size == 0
      and @node_count == 0
      and @sheet.names == @names.value
      and @sheet.first_id == @id
      and is_page_of(@sheet, @cells, @parts)
  }

// Whether each part starts after the nodes before it have ended.
pub spec fn are_apart(parts: [Forest]) -> Bool {
  every later in 0..parts.size {
    every index in 0..later { end_by(parts[index].nodes(), parts[later].start) }
  }
}

pub proof fn parts_end_by(parts: [Forest], at: Int) {
  claim end_by(nodes_of(parts), at) == every part in parts { end_by(part.nodes(), at) }
}

pub spec fn in_node(id: Int, rule: Name?, size: Int, inside: [Stored]) -> [Stored] {
  [Stored { id, rule, start: 0, end: size, descendants: inside.size }] + inside
}

pub spec fn is_page_of(sheet: Sheet, cells: [Cell], sources: [Forest]) -> Bool {
  sheet.is_right()
    and cells.size == sheet.steps.size
    and (every index in 0..cells.size { cells[index].is_step(sheet, index) })
    and are_sources_of(sheet, sources)
}

pub spec fn are_sources_of(sheet: Sheet, sources: [Forest]) -> Bool {
  sources.size == sheet.sources.size and every index in 0..sources.size {
    sources[index].piece.kind is :page and sources[index].piece.sheet.steps == sheet.sources[index]
  }
}

pub fn Piece.node(
  names: Names,
  id: Size,
  rule: u32,
  size: Size,
  take parts: List<Forest>,
  has_lists: Bool,
) -> Piece {
  proved require are_apart(parts)
  claim result.kind is :node
  claim result.nodes == in_node(id, names.value.get(rule), size, nodes_of(parts))

  node_count = 1 + count_nodes(parts)
  nodes: ProofOnly<List<Stored>> =
    proof_only(in_node(id, names.value.get(rule), size, nodes_of(parts)))
  is_clean = has_lists and not names.value[rule].is_error() and are_clean(parts)
  Piece { names, kind: :node, id, rule, size, node_count, parts, is_clean, nodes }
}

pub fn Piece.group(
  names: Names,
  serial: Size,
  size: Size,
  take parts: List<Forest>,
  has_lists: Bool,
) -> Piece {
  require parts.size > 0
  proved require are_apart(parts)
  claim result.kind is :group and result.nodes == nodes_of(parts)

  node_count = count_nodes(parts)
  prove nodes_of(parts) == parts[0].nodes() + nodes_of(parts[1..])
  nodes: ProofOnly<List<Stored>> = proof_only(nodes_of(parts))
  is_clean = has_lists and are_clean(parts)
  Piece { names, kind: :group, serial, size, node_count, parts, is_clean, nodes }
}

pub fn Piece.page(
  names: Names,
  serial: Size,
  id: Size,
  take cells: List<Cell>,
  take sources: List<Forest>,
  link_depth: u8,
  sheet: ProofOnly<Sheet>,
) -> Piece {
  proved require is_page_of(sheet, cells, sources)
  proved require sheet.names == names.value and sheet.first_id == id
  claim result.kind is :page and result.serial == serial and result.sheet == sheet
  claim identical(result.parts, sources)

  Piece { names, kind: :page, serial, id, parts: sources, cells, link_depth, sheet }
}

fn count_nodes(parts: [Forest]) -> Size {
  claim result == nodes_of(parts).size

  var count: Size = 0
  for part in parts { count += part.node_count() }

  count
}

fn are_clean(parts: [Forest]) -> Bool {
  claim if result { has_no_errors(nodes_of(parts)) }

  parts.all(part => is_clean(part.place(0)))
}

fn is_clean(take place: Place) -> Bool {
  proved require place.is_ready()
  claim if result { has_no_errors((old place).nodes()) }

  if place.packed_count == 0 { return place.piece.is_clean }

  while place.packed_count > 0 {
    invariant if has_no_errors(place.nodes()) { has_no_errors((old place).nodes()) }

    proof first_cell_is_right(place)
    cell = place.piece.cells[place.cell]
    if cell.is_link() {
      // allow(may-not-terminate): each link has fewer nodes than the one around it, or starts later
      if not is_clean(Place.at_cell(place.piece, place.cell, place.start)) { return false }
    } else if place.piece.names.value[cell.rule].is_error() {
      return false
    }

    place.drop_first_cell()
  }

  true
}

// A node, or a link that stands for `node_count` nodes in other cells. A forest's cells are
// threaded in the text's order, with each parent before its children.
pub data Cell {
  id: u16,  // In a link, the first cell that it stands for.
  // In a link, the page that has that cell: `own_page`, or 1 more for its first part.
  rule: u16 = 0,
  size: u8 = 0,  // In a link, how much later in the text that cell starts.
  node_count: u8,
  step: i8 = 0,     // How far it is to the next cell, in the page. It's 0 if that's too far to say.
  advance: u8 = 0,  // How much later in the text that cell starts.
}

// This is above the rule of any node that's in a cell.
pub const own_page = 1 << 15

pub inline fn Cell.is_link(self) -> Bool { @rule >= own_page }

pub spec fn Cell.is_step(self, sheet: Sheet, index: Int) -> Bool {
  step = sheet.steps.get(index) else return false
  self == Cell { ..step.cell, step: @step, advance: @advance }
    and if step.next != 0 and @step != 0 {
      index + @step == step.next
        and sheet.steps.get(step.next) is some(next)
        and next.start == step.start + @advance
    }
}

// Some nodes and where they start, counted from the start of whatever holds them. In a page,
// they're the first `packed_count` on the thread from `cell`.
pub type Forest {
  pub readonly piece: Frozen<Piece>,
  pub start: Size = 0,
  pub readonly cell: u16 = 0,
  pub readonly packed_count: u8 = 0,
}
  claim is_in_piece(@piece.value, @cell, @packed_count)
    and (@piece.kind is :page) == (@packed_count > 0)

pub spec fn is_in_piece(piece: Piece, cell: Int, packed_count: Int) -> Bool {
  packed_count == 0
    or piece.kind is :page and follow(piece.sheet.steps, cell, packed_count).last > 0
}

// The nodes at some place in a piece.
pub spec fn nodes_at(piece: Piece, cell: Int, packed_count: Int, start: Int) -> [Stored] {
  claim if is_in_piece(piece, cell, packed_count) { result.size == piece.nodes.size + packed_count }
  claim if is_in_piece(piece, cell, packed_count)
      and (packed_count > 0 or piece.kind is not :page) {
    result.size > 0 and result[0].start >= start
  }

  if packed_count == 0 { return shifted(piece.nodes, start) }
  first = piece.sheet.steps.get(cell) else return []
  shifted(follow(piece.sheet.steps, cell, packed_count).nodes, start - first.start)
}

pub spec fn Forest.nodes(self) -> [Stored] { nodes_at(@piece.value, @cell, @packed_count, @start) }

pub spec fn nodes_of(parts: [Forest]) -> [Stored] { parts.flat_map(part => part.nodes()) }

pub spec fn nodes_in(forest: Forest?) -> [Stored] {
  if forest is some(nodes) { nodes.nodes() } else { [] }
}

pub spec fn Piece.has_cell(self, index: Int) -> Bool {
  @kind is :page and 0 < index < @sheet.contents.size
}

// Whether a page is the one that was sealed under its serial number.
pub spec fn Piece.is_among(self, sheets: [Sheet]) -> Bool {
  @kind is :page and sheets.get(@serial) == @sheet
}

pub spec fn Piece.is_among_with_sources(self, sheets: [Sheet]) -> Bool {
  @is_among(sheets) and every source in @parts { source.piece.is_among(sheets) }
}

// For a node or a group.
pub fn Forest.of(take piece: Frozen<Piece>) -> Forest {
  proved require piece.kind is not :page
  claim identical(result.piece, piece) and result.nodes() == piece.nodes

  Forest { piece }
}

pub fn Forest.at_cell(page: Frozen<Piece>, index: u16, start: Int) -> Forest {
  proved require page.has_cell(index)
  claim result.nodes() == shifted(page.sheet.contents[index], start)
  claim result.piece.kind is :page and result.packed_count > 0 and result.start >= start
  claim identical(result.piece, page)
    or any source in page.parts { identical(source.piece, result.piece) }

  place = Place.at_cell(page, index, start)
  Forest {
    piece: place.piece,
    start: place.start,
    cell: u16(place.cell),
    packed_count: u8(place.packed_count),
  }
}

pub fn Forest.node_count(self) -> Size {
  claim result == @nodes().size

  @piece.node_count + @packed_count
}

pub fn Forest.moved(self, distance: Int) -> Forest {
  claim result.nodes() == shifted(@nodes(), distance) and result.start == @start + distance

  Forest { ..self, start: @start + distance }
}

// A borrowed Forest. Reading a tree through these doesn't touch the pieces that it passes over.
pub data Place { piece: read Frozen<Piece>, start: Int, cell: Int, packed_count: Int }

pub spec fn Place.is_valid(self) -> Bool { is_in_piece(@piece.value, @cell, @packed_count) }

// Whether it has something to read.
pub spec fn Place.is_ready(self) -> Bool {
  @is_valid() and (@piece.kind is :page) == (@packed_count > 0)
}

pub spec fn Place.is_at_link(self) -> Bool {
  @packed_count > 0 and @piece.cells.get(@cell)?.is_link() == true
}

pub spec fn Place.is_at_node(self) -> Bool {
  @is_ready() and @piece.kind is not :group and not @is_at_link()
}

// How many nodes its first cell stands for by itself.
pub spec fn Place.own_count(self) -> Int { @piece.sheet.steps.get(@cell)?.own.size else 0 }

// For a place in a page.
pub proof fn first_cell_is_right(place: Place) {
  spec page = place.piece
  spec cell = page.cells[place.cell]
  spec nodes = place.nodes()

  require place.is_valid(), place.packed_count > 0

  claim page.has_cell(place.cell)
    and place.cell < page.cells.size
    and 0 < cell.node_count <= nodes.size
  claim nodes[..cell.node_count] == shifted(page.sheet.contents[place.cell], place.start)
  claim is_in_piece(page.value, place.cell, cell.node_count)
    and nodes_at(page.value, place.cell, cell.node_count, place.start) == nodes[..cell.node_count]
  claim place.own_count() == if cell.is_link() { cell.node_count } else { 1 }
  claim cell.is_link() or nodes[0] == page.sheet.node(cell, place.start)

  shorter_thread_is_a_prefix(page.sheet.steps, place.cell, cell.node_count, place.packed_count)
}

pub spec fn Place.nodes(self) -> [Stored] { nodes_at(@piece.value, @cell, @packed_count, @start) }

// `origin` is where whatever holds the forest starts.
pub inline fn Forest.place(self, origin: Int) -> Place {
  claim result.is_ready() and result.nodes() == shifted(@nodes(), origin)

  Place { piece: @piece, start: origin + @start, cell: @cell, packed_count: @packed_count }
}

// Returns the node at a cell with all that's inside it, or what a link there stands for.
pub inline fn Place.at_cell(page: Frozen<Piece>, index: Int, start: Int) -> Place {
  claim if page.has_cell(index) {
    result.is_valid()
      and result.packed_count > 0
      and result.start >= start
      and result.nodes() == shifted(page.sheet.contents[index], start)
      and (identical(result.piece, page)
        or any source in page.parts { identical(source.piece, result.piece) })
  }

  cell = page.cells[index]
  if not cell.is_link() {
    return Place { piece: page, start, cell: index, packed_count: cell.node_count }
  }

  var linked = Place {
    piece: page,
    start: start + cell.size,
    cell: cell.id,
    packed_count: cell.node_count,
  }

  if cell.rule > own_page { linked.piece = page.parts[cell.rule - own_page - 1].piece }
  linked
}

// For a place in a page. A node's children stay in it, and a link's nodes all leave it.
pub inline fn Place.drop_first_cell(edit self) {
  spec count = (old self).own_count()

  proved require @is_valid() and @packed_count > 0
  claim @is_valid() and identical(@piece, old @piece) and @packed_count == old @packed_count - count
  claim 0 < count <= old @packed_count and @nodes() == (old self).nodes()[count..]
  claim if @packed_count > 0 { @piece.sheet.steps.get(old @cell)?.next == @cell }

  cell = @piece.cells[@cell]
  @packed_count -= if cell.is_link() { cell.node_count } else { 1 }
  if cell.step == 0 and @packed_count > 0 { panic("a forest's cells are near each other") }
  @cell += cell.step
  @start += cell.advance
}

// The root of an empty text, which is the only node that has no size.
pub fn empty_root(names: Names) -> Forest {
  claim result.piece.kind is :node and result.nodes() == in_node(0, names.value.get(0), 0, [])

  Forest.of(Frozen.of(Piece.node(names, 0, 0, 0, [], false)))
}
