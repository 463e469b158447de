// Trees and nodes as callers see them, with rule names and positions in the text.

part proofs/tree

import ./forest {
  Forest, Piece, Place, are_apart, first_cell_is_right, is_in_piece, nodes_at, nodes_of,
  parts_end_by,
}
import ./name { Name }
import ./stored { Stored, are_nested, errors_in, first_tree, halves_are_nested, shifted }
import ./walk { Walk, are_ready, nodes_left, push_parts }

// The bytes from `start` up to but not including `end`.
pub data Range { start: Int, end: Int }

// The text doesn't match the grammar. `at` is the furthest character that the parser examined, or
// the first that the start rule left over if that's further. It may be the end of the text.
pub data SyntaxError { at: Size }

SyntaxError is Shown {
  fn text(self) -> Text { "syntax error at byte {@at}" }
}

pub type Top = root(Forest) | error(SyntaxError)

// The parse of one version of a text. It's cheap to copy, and later edits don't change it.
pub type Tree { internal readonly top: Top }
  claim if @top is :root(root) { are_nested(root.nodes()) }

internal fn Tree.new(take top: Top) -> Tree {
  proved require if top is :root(root) { are_nested(root.nodes()) }

  Tree { top }
}

// Returns the start rule's node, which covers the whole text.
pub fn Tree.root(self) -> Node fails SyntaxError {
  claim if @top is :root(root) { succeeds and result.nodes() == first_tree(root.nodes()) }
  claim if @top is :error(error) { fails error }

  match @top {
    :root(root) => {
      place = root.place(0)
      is_link = place.packed_count > 0 and place.piece.cells[place.cell].is_link()
      if is_link or place.piece.kind is :group { panic("a tree begins with its root") }
      Node.at(place)
    }
    :error(error) => fail error
  }
}

internal fn Tree.all_nodes(self) -> List<Node> {
  root = @root() catch _ { return [] }
  if root.node_count() == 1 { [root] } else { root.nodes_in(root.range()) }
}

// A match of one rule, at its position in one tree. It's cheap to copy.
pub type Node {
  piece: Frozen<Piece>,
  start: Int,
  // Reading a node takes no branch, since these are 0 outside a page and are added to the piece's.
  cell: u16 = 0,
  cell_id: u16 = 0,
  cell_rule: u16 = 0,
  cell_size: u8 = 0,
  cell_node_count: u8 = 0,
}
  claim is_in_piece(@piece.value, @cell, @cell_node_count)
  claim are_nested(nodes_at(@piece.value, @cell, @cell_node_count, @start))
  claim if @cell_node_count == 0 {
    @piece.kind is :node and @cell_id == 0 and @cell_rule == 0 and @cell_size == 0
  } else {
    @piece.cells.get(@cell) is some(cell)
      and not cell.is_link()
      and cell.id == @cell_id
      and cell.rule == @cell_rule
      and cell.size == @cell_size
      and cell.node_count == @cell_node_count
  }

// This node and then all that's inside it, with each parent before its children.
internal spec fn Node.nodes(self) -> [Stored] {
  claim result.size > 0 and result[0].descendants == result.size - 1

  proof if @cell_node_count > 0 { first_cell_is_right(@as_place()) }

  nodes_at(@piece.value, @cell, @cell_node_count, @start)
}

spec fn Node.as_place(self) -> Place {
  Place { piece: @piece, start: @start, cell: @cell, packed_count: @cell_node_count }
}

// Returns a forest's first node. The forest can't begin with a group or a link.
internal inline fn Node.at(place: Place) -> Node {
  proved require place.is_at_node() and are_nested(place.nodes())
  claim result.nodes() == first_tree(place.nodes())
    and place.nodes()[0].descendants < place.nodes().size

  proof if place.packed_count > 0 { first_cell_is_right(place) }

  if place.packed_count == 0 { return Node { piece: place.piece, start: place.start } }

  cell = place.piece.cells[place.cell]
  Node {
    piece: place.piece,
    start: place.start,
    cell: u16(place.cell),
    cell_id: cell.id,
    cell_rule: cell.rule,
    cell_size: cell.size,
    cell_node_count: cell.node_count,
  }
}

fn Node.place(self) -> Place {
  claim result.is_at_node() and result.nodes() == @nodes()

  Place { piece: @piece, start: @start, cell: @cell, packed_count: @cell_node_count }
}

// A node keeps its id for as long as it's reused, and its parser never gives that id to another.
pub fn Node.id(self) -> Size {
  claim result == @nodes()[0].id

  @piece.id + @cell_id
}

pub fn Node.rule(self) -> Str {
  claim @nodes()[0].rule is some(name) and name.text == result

  @name().text
}

internal fn Node.name(self) -> read Name {
  claim @nodes()[0].rule == result

  @piece.names.value[Int(@piece.rule) + @cell_rule]
}

pub fn Node.range(self) -> Range {
  claim result.start == @nodes()[0].start and result.end == @nodes()[0].end

  Range { start: @start, end: @start + @piece.size + @cell_size }
}

// Counts this node and all the nodes inside it, in constant time.
pub fn Node.node_count(self) -> Size {
  claim result == @nodes().size

  @piece.node_count + @cell_node_count
}

pub fn Node.children(self) -> List<Node> {
  // Each child's nodes are a whole tree, so only one list can meet this.
  claim result.flat_map(child => child.nodes()) == @nodes()[1..]

  var children = List<Node>(), walk = Walk.new(@place())
  walk.enter()
  while walk.head() is some(head) {
    invariant children.flat_map(child => child.nodes()) + walk.nodes() == @nodes()[1..]

    if head.is_node {
      children.push(walk.node())
      walk.skip(head)
    } else {
      walk.enter()
    }
  }

  children
}

internal spec fn heads_of(nodes: [Node]) -> [Stored] { nodes.map(node => node.nodes()[0]) }

// Returns the error nodes from this one down, without looking inside the long ones that have none.
internal fn Node.error_nodes(self) -> List<Node> {
  claim heads_of(result) == errors_in(@nodes())

  var errors = List<Node>(), walk = Walk.new(@place())
  while walk.head() is some(head) {
    invariant heads_of(errors) + errors_in(walk.nodes()) == errors_in(@nodes())

    if walk.is_at_clean_head() {
      walk.skip(head)
    } else {
      if head.is_node and walk.node().name().is_error() { errors.push(walk.node()) }
      walk.enter()
    }
  }

  errors
}

// Returns the nodes from this one down that have a byte in `range`. They come in the text's order,
// with each parent before its children.
pub fn Node.nodes_in(self, range: Range) -> List<Node> {
  claim heads_of(result)
    == @nodes().filter(node => max(node.start, range.start) < min(node.end, range.end))

  var nodes = List<Node>()
  own = @range()
  wanted = Range { start: max(own.start, range.start), end: min(own.end, range.end) }
  proof range_can_be_narrowed(@nodes(), range, wanted)
  if wanted.start >= wanted.end { return nodes }

  // There's usually room for all, if the nodes are spread evenly.
  share = @node_count() / ((own.end - own.start) / (wanted.end - wanted.start))
  nodes.reserve_exact(min(share + share / 2, @node_count()))

  var pending: List<Place> = [@place()]
  while pending.pop() is some(place) {
    invariant are_ready(pending) and every each in pending { are_nested(each.nodes()) }
    invariant heads_of(nodes) + overlapping(nodes_left(pending), wanted)
      == overlapping(@nodes(), wanted)

    if place.packed_count > 0 {
      add_packed(place, wanted, edit nodes)
    } else {
      add_piece(place, wanted, edit nodes, edit pending)
    }
  }

  nodes
}

// Adds a long node if it's wanted, and leaves those of its parts, or a group's, that may be.
inline fn add_piece(
  place: Place,
  wanted: Range,
  edit nodes: List<Node>,
  edit pending: List<Place>,
) {
  from place

  proved require place.is_ready() and place.packed_count == 0 and are_nested(place.nodes())
  proved require are_ready(pending) and every each in pending { are_nested(each.nodes()) }
  claim are_ready(pending) and every each in pending { are_nested(each.nodes()) }
  claim heads_of(nodes) + overlapping(nodes_left(pending), wanted)
    == heads_of(old nodes)
      + overlapping(place.nodes(), wanted)
      + overlapping(nodes_left(old pending), wanted)

  parts = place.piece.parts[..]
  spec inside = shifted(nodes_of(parts), place.start)
  spec own = place.nodes()[..if place.piece.kind is :node { 1 } else { 0 }]
  prove place.nodes() == own + inside
  proof halves_are_nested(own, inside)
  if place.piece.kind is :node {
    if place.start >= wanted.end or place.start + place.piece.size <= wanted.start {
      proof none_overlaps(place.nodes(), wanted)
      return
    }

    nodes.push(Node.at(place))
  }

  end = parts.partition_point(part => place.start + part.start < wanted.end)
  first = parts[..end].find_last_where(part => place.start + part.start <= wanted.start) else 0
  proof other_parts_are_unwanted(parts, place.start, first, end, wanted)
  push_parts(parts[first..end], place.start, edit pending)
}

fn add_packed(take place: Place, wanted: Range, edit nodes: List<Node>) {
  proved require place.is_ready() and place.packed_count > 0 and are_nested(place.nodes())
  claim heads_of(nodes) == heads_of(old nodes) + overlapping(place.nodes(), wanted)

  spec all = place.nodes()
  while place.packed_count > 0 and place.start < wanted.end {
    invariant heads_of(nodes) + overlapping(place.nodes(), wanted)
      == heads_of(old nodes) + overlapping(all, wanted)

    proof first_cell_is_right(place)
    spec own = place.nodes()[..place.own_count()]
    spec rest = place.nodes()[place.own_count()..]
    spec before = heads_of(nodes)
    prove place.nodes() == own + rest
    proof halves_are_nested(own, rest)
    cell = place.piece.cells[place.cell]
    if cell.is_link() {
      // allow(may-not-terminate): each link has fewer nodes than the one around it, or starts later
      add_packed(Place.at_cell(place.piece, place.cell, place.start), wanted, edit nodes)
    } else if place.start + cell.size > wanted.start {
      nodes.push(Node.at(place))
    }

    prove heads_of(nodes) == before + overlapping(own, wanted)
    place.drop_first_cell()
  }

  proof none_overlaps(place.nodes(), wanted)
}

// Writes a node and all that's inside it without their ids, as in "(sum 0..3 (term 0..1))".
Node is Shown {
  fn text(self) -> Text {
    var out = "", pending: List<Node?> = [self]  // A none stands for a closing parenthesis.
    while pending.pop() is some(next) {
      node = next else {
        out.push(')')
        continue
      }

      if not out.is_empty() { out.push(' ') }
      out.add("({node.rule()} {node.range().start}..{node.range().end}")
      pending.push(none)
      for child in reverse node.children() { pending.push(child) }
    }

    out
  }
}
