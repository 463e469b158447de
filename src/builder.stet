// Holds the nodes that a parse has made, until the rules around them finish. The latest are packed
// into a draft of a page. Sealing that turns them into parts, of which a long node can be made.

import ./draft { Draft }
import ./forest { Cell, Forest, Names, Piece }

// A state of the builder, which it can go back to. Each operation that has matched leaves at most
// one forest. `tail` is where the draft's thread ends.
pub data Mark { forest_count: Int = 0, node_count: Int = 0, tail: u16 = 0 }

pub type Builder {
  names: Names,
  pub readonly mark: Mark = Mark {},
  parts: List<Forest> = [],  // These are at their positions in the text.
  sealed_count: Int = 0,     // The nodes in `parts`.
  draft: Draft = Draft.new(),
  last_id: Int = 0,
  draft_id: Int = 0,  // What the draft's ids count from.
  last_serial: Int = 0,
}

pub fn Builder.new(take names: Names) -> Builder { Builder { names } }

pub inline fn Builder.rewind(edit self, mark: Mark) {
  if mark.node_count < @sealed_count { _ = @parts_since(mark) }
  @mark = Mark { ..mark, tail: @tail_at(mark) }
}

// A mark's own tail may be in a draft that has since been sealed.
fn Builder.tail_at(self, mark: Mark) -> u16 {
  if mark.node_count > @sealed_count { mark.tail } else { 0 }
}

// Counts the forests since the mark as one. The plain parser takes an id for each pair that it
// joins, and this passes over as many, so that the two give each node the same id.
pub inline fn Builder.join(edit self, mark: Mark) {
  joins = max(0, @mark.forest_count - mark.forest_count - 1)
  @last_id += joins
  @mark.forest_count -= joins
}

pub fn Builder.has_nodes_since(self, mark: Mark) -> Bool { @mark.node_count > mark.node_count }

// Whether a short result that began at the mark can be packed into the draft.
pub inline fn Builder.can_pack(self, mark: Mark) -> Bool {
  mark.node_count >= @sealed_count
    and @mark.node_count - mark.node_count < u8.max_value()
    and @draft.can_cover(@tail_at(mark))
    and @last_id - @draft_id < u16.max_value()
}

// Puts a node around those since the mark, and returns its cell.
pub inline fn Builder.pack_node(edit self, mark: Mark, rule: u8, start: Int, size: u8) -> u16 {
  @last_id += 1
  @mark.node_count += 1
  @mark.forest_count = mark.forest_count + 1
  node_count = u8(@mark.node_count - mark.node_count)
  cell = Cell { id: u16(@last_id - @draft_id), rule, size, node_count }
  @draft.add_node(cell, start, @tail_at(mark), edit @mark.tail)
}

// Returns a cell for the nodes since the mark.
pub inline fn Builder.pack_group(edit self, mark: Mark, start: Int) -> u16 {
  @draft.add_group(u8(@mark.node_count - mark.node_count), start, @tail_at(mark))
}

pub fn Builder.is_draft_full(self) -> Bool { @draft.is_full() }

// The next three add a remembered result's nodes. This is for a cell of the draft.
pub fn Builder.add_again(edit self, cell: u16, start: Int) {
  @add_cell(@draft.repeat_of(cell), start)
}

// This is for nodes in a page that may be linked to.
pub fn Builder.add_link(edit self, nodes: Forest) { @add_cell(@draft.link_to(nodes), nodes.start) }

// This is for any nodes.
pub fn Builder.add_part(edit self, take nodes: Forest, forest_count: Int = 1) {
  require @is_sealed()

  @sealed_count += nodes.node_count()
  @mark = Mark { forest_count: @mark.forest_count + forest_count, node_count: @sealed_count }
  @parts.push(nodes)
}

fn Builder.add_cell(edit self, cell: Cell, start: Int) {
  @mark.forest_count += 1
  @mark.node_count += cell.node_count
  @draft.append(cell, start, edit @mark.tail)
}

pub fn Builder.is_sealed(self) -> Bool { @draft.is_empty() }

// Returns the page that the draft has become, unless it was empty.
pub fn Builder.seal(edit self) -> Frozen<Piece>? {
  id = replace(edit @draft_id, @last_id)
  if @is_sealed() { return none }

  page = Frozen.of(Piece {
    serial: @next_serial(),
    names: @names,
    kind: :page,
    id,
    parts: @draft.sources,
    cells: @draft.cells(),
    link_depth: @draft.link_depth,
  })

  @draft.each_outermost(@mark.node_count - @sealed_count, (cell, start) => {
    @parts.push(Forest.at_cell(page, cell, start))
  })

  @draft.clear()
  @sealed_count = @mark.node_count
  @mark.tail = 0
  page
}

// Returns the nodes since the mark, which have been joined, inside a node if there's a rule.
pub fn Builder.close(edit self, mark: Mark, rule: u32?, start: Int, size: Int) -> Forest {
  require @is_sealed()

  var parts = @parts_since(mark)
  for edit part in parts { part.start -= start }
  nodes = if rule is some(number) { @node(number, parts, size) } else { @group(parts, size) }

  @mark = mark
  @add_part(nodes.moved(start))
  nodes
}

fn Builder.node(edit self, rule: u32, take parts: List<Forest>, size: Int) -> Forest {
  @last_id += 1
  node_count = 1 + parts.sum(part => part.node_count())
  Forest.of(Piece {
    serial: @next_serial(),
    names: @names,
    kind: :node,
    id: @last_id,
    rule,
    size,
    node_count,
    parts,
  })
}

pub fn Builder.group(edit self, take parts: List<Forest>, size: Int) -> Forest {
  if parts is [only] { return only }

  node_count = parts.sum(part => part.node_count())
  Forest.of(Piece { serial: @next_serial(), names: @names, kind: :group, size, node_count, parts })
}

fn Builder.next_serial(edit self) -> Int {
  @last_serial += 1
  @last_serial
}

// Removes them too.
fn Builder.parts_since(edit self, mark: Mark) -> List<Forest> {
  var first = @parts.size
  while @sealed_count > mark.node_count {
    first -= 1
    @sealed_count -= @parts[first].node_count()
  }

  @parts.split_off(first)
}
