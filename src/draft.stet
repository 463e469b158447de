// The page that a parse is filling. Its cells are never removed or moved, since remembered results
// refer to them. Going back only shortens the thread that runs through them.

part proofs/draft

import ./forest {
  Cell, Forest, Piece, are_apart, are_sources_of, is_page_of, nodes_of, own_page, parts_end_by,
}
import ./name { Name }
import ./sheet as sheets {
  Sheet, Step, Thread, cell_is_right, follow, sheet_stays_right, thread_stays, threads_join,
}
import ./shorts { max_cells }
import ./stored { Stored, end_by, shifted }

// A forest is only packed if it lies within this many cells, so that its steps fit their field.
const max_span = 127

// A page keeps alive all that it links to, even from cells that nothing uses any more. Without this
// limit, one could hold on to a page from every keystroke that was ever made.
const max_link_depth = 8

// A cell, its position in the text, the one after it, and the last of those inside it.
data Slot { cell: Cell, start: Int = 0, next: u16 = 0, last: u16 = 0 }

// The thread begins at slot 0, which holds no node.
const origin = Slot { cell: Cell { id: 0, node_count: 0 } }

pub type Draft {
  slots: List<Slot> = [origin],
  pub readonly sources: List<Forest> = [],
  pub readonly link_depth: u8 = 0,
  pub readonly sheet: ProofOnly<Sheet>,
  pub readonly trail: ProofOnly<Trail> = proof_only(Trail.empty()),
}
  claim @sheet.is_right() and are_sources_of(@sheet, @sources)
  claim are_steps(@slots, @sheet.steps) and has_trail(@slots, @sheet.steps, @trail)

// An outermost cell on the thread, the last cell inside it, and their nodes.
pub spec data Outer { slot: Int, start: Int, last: Int, nodes: List<Stored> }

// The thread as it was at one time. `open` has the slots on it that it can be cut back to.
pub spec data Trail { outers: List<Outer>, open: List<Int> }

pub spec fn Trail.empty() -> Trail { Trail { outers: [], open: [0] } }

pub spec fn Trail.tail(self) -> Int { @outers.last()?.last else 0 }

pub spec fn Trail.nodes(self) -> [Stored] { nodes_of_outers(@outers) }

pub spec fn Trail.leads_to(self, later: Trail) -> Bool {
  @open.last() == @tail() and @outers.is_prefix_of(later.outers) and @open.is_prefix_of(later.open)
}

pub spec fn Trail.nodes_since(self, earlier: Trail) -> [Stored] {
  @nodes()[min(earlier.nodes().size, @nodes().size)..]
}

pub fn Draft.new(names: ProofOnly<List<Name>>) -> Draft {
  claim result.sheet == Sheet.empty(names, 0)
    and result.trail == Trail.empty()
    and result.sources.size == 0

  Draft { sheet: proof_only(Sheet.empty(names, 0)) }
}

pub fn Draft.is_empty(self) -> Bool {
  claim result == (@sheet.contents.size == 1)
  claim if result { @trail.outers.size == 0 }

  @slots.size == 1
}

pub fn Draft.is_full(self) -> Bool { @slots.size >= max_cells or @sources.size >= u8.max_value() }

// Whether there's room for a cell that covers all of the thread after `before`.
pub fn Draft.can_cover(self, before: u16) -> Bool {
  @slots.size < min(Int(before) + max_span, max_cells)
}

pub fn can_link_to(nodes: Forest) -> Bool { nodes.piece.link_depth < max_link_depth }

// This does nothing as it runs, since the thread's end is kept in the builder's checkpoint.
pub inline fn Draft.go_back(edit self, earlier: ProofOnly<Trail>) {
  proved require earlier.leads_to(@trail)
  claim @trail == earlier and @sheet == old @sheet and identical(@sources, old @sources)

  @trail = earlier
}

// Puts a node around the thread from after `before` to `tail`, and returns its slot.
pub inline fn Draft.add_node(
  edit self,
  cell: Cell,
  start: Int,
  before: u16,
  edit tail: u16,
  earlier: ProofOnly<Trail>,
  own: ProofOnly<List<Stored>>,
) -> u16 {
  spec nodes = own + (old @trail).nodes_since(earlier)

  proved require earlier.leads_to(@trail) and before == earlier.tail() and tail == @trail.tail()
  proved require @sheet.reads(cell, start, own) and own.size > 0 and cell.node_count == nodes.size
  proved require end_by(earlier.nodes(), start)
  claim earlier.leads_to(@trail)
    and tail == @trail.tail()
    and @trail.nodes() == earlier.nodes() + nodes
  claim @trail.adds_outer(earlier, start)
  claim @has_grown_from(old self) and @sheet.has_contents(result, start, nodes)

  @pin_thread(earlier)
  spec pinned = self
  proof if cell.rule == own_page {
    thread_stays(old @sheet.steps, @sheet.steps, cell.id, cell.node_count)
  }

  slot = u16(@slots.size)
  if tail == before { tail = slot }
  next = replace(edit @slots[before].next, slot)
  @slots.push(Slot { cell, start, next, last: tail })

  spec step = Step { cell, start, own, next: if tail == slot { 0 } else { next } }
  @sheet = proof_only(@sheet.with_cell(step, nodes))
  @trail = proof_only(
    Trail {
      outers: earlier.outers + [Outer { slot, start, last: tail, nodes }],
      open: earlier.open + [tail],
    }
  )

  proof {
    outers_end_by(earlier.outers, start)
    if tail != slot {
      thread_stays(pinned.sheet.steps, @sheet.steps, next, nodes.size - own.size)
    }

    new_cell_is_right(pinned.sheet, step, nodes)
    trail_stays(pinned.slots, pinned.sheet.steps, pinned.trail, earlier, @slots, @sheet.steps)
  }

  slot
}

// Returns a slot that stands for the `node_count` nodes after `before`, as seen from `start`.
pub inline fn Draft.add_group(
  edit self,
  node_count: u8,
  start: Int,
  before: u16,
  earlier: ProofOnly<Trail>,
) -> u16 {
  spec nodes = (old @trail).nodes_since(earlier)

  proved require earlier.leads_to(@trail)
    and before == earlier.tail()
    and node_count == nodes.size > 0
  claim earlier.leads_to(@trail) and @trail.outers == old @trail.outers
  claim @has_grown_from(old self) and @sheet.has_contents(result, start, nodes)

  @pin_thread(earlier)
  spec pinned = self
  first = @slots[before].next
  if @slots[first].cell.node_count == node_count and @slots[first].start == start { return first }

  cell = Cell { id: first, rule: own_page, size: u8(@slots[first].start - start), node_count }
  @slots.push(Slot { cell, start })

  spec step = Step { cell, start, own: nodes, next: 0 }
  @sheet = proof_only(@sheet.with_cell(step, nodes))
  proof new_cell_is_right(pinned.sheet, step, nodes)
  proof trail_stays(pinned.slots, pinned.sheet.steps, @trail, @trail, @slots, @sheet.steps)
  u16(@slots.size - 1)
}

// Returns a cell for what's at a slot. That can't just be threaded again, as it's in other results.
pub fn Draft.repeat_of(self, slot: u16) -> Cell {
  proved require 0 < slot < @sheet.contents.size
  claim result.node_count == @sheet.contents[slot].size > 0
  claim every start: Int {
    @sheet.reads(result, start, shifted(@sheet.contents[slot], start))
  }

  cell = @slots[slot].cell
  if cell.is_link() or cell.node_count == 1 { return cell }
  Cell { id: slot, rule: own_page, node_count: cell.node_count }
}

// Returns a cell for some nodes in another page.
pub fn Draft.link_to(edit self, nodes: Forest, pages: ProofOnly<List<Sheet>>) -> Cell {
  proved require @links_within(pages) and nodes.piece.is_among(pages) and nodes.packed_count > 0
  claim @links_within(pages) and @trail == old @trail and (old @sheet).grows_into(@sheet)
  claim result.node_count == nodes.nodes().size > 0
    and @sheet.reads(result, nodes.start, nodes.nodes())

  page = nodes.piece
  source = @sources.find_last_where(each => each.piece.serial == page.serial) else @sources.size
  if source == @sources.size {
    @sources.push(nodes)
    @sheet = proof_only(Sheet { ..@sheet, sources: @sheet.sources + [page.sheet.steps] })
    @link_depth = max(@link_depth, page.link_depth + 1)
  }

  Cell { id: nodes.cell, rule: u16(own_page + source + 1), node_count: nodes.packed_count }
}

pub fn Draft.append(
  edit self,
  cell: Cell,
  start: Int,
  edit tail: u16,
  own: ProofOnly<List<Stored>>,
) {
  proved require tail == @trail.tail()
    and @sheet.reads(cell, start, own)
    and cell.node_count == own.size > 0
  proved require end_by(@trail.nodes(), start)
  claim (old @trail).leads_to(@trail)
    and tail == @trail.tail()
    and @trail.nodes() == (old @trail).nodes() + own
  claim @has_grown_from(old self) and @trail.adds_outer(old @trail, start)

  before = tail
  _ = @add_node(cell, start, before, edit tail, proof_only(@trail), own)
}

// Adds a forest for each outermost cell, once the draft has become `page`.
pub fn Draft.add_outermost(self, page: Frozen<Piece>, node_count: Int, edit parts: List<Forest>) {
  proved require page.kind is :page and page.sheet == @sheet and node_count == @trail.nodes().size
  proved require are_apart(parts) and @trail.comes_after(nodes_of(parts))
  claim nodes_of(parts) == nodes_of(old parts) + @trail.nodes() and are_apart(parts)

  var slot = @slots[0].next, left = node_count
  spec var done = 0
  while left > 0 {
    invariant 0 <= done <= @trail.outers.size
      and left == nodes_of_outers(@trail.outers[done..]).size
    invariant if done < @trail.outers.size { slot == @trail.outers[done].slot }
    invariant are_apart(parts) and every later in done..@trail.outers.size {
      end_by(nodes_of(parts), @trail.outers[later].start)
    }

    invariant nodes_of(parts) + nodes_of_outers(@trail.outers[done..])
      == nodes_of(old parts) + @trail.nodes()

    proof cell_is_right(@sheet, slot)
    prove @trail.outers[done..] == [@trail.outers[done]] + @trail.outers[done + 1..]
    proof parts_end_by(parts, @slots[slot].start)
    parts.push(Forest.at_cell(page, slot, @slots[slot].start))
    left -= @slots[slot].cell.node_count
    slot = @slots[@slots[slot].last].next
    spec done += 1
  }
}

// A step that doesn't fit is from the last cell of a forest, so it's never followed.
pub fn Draft.cells(self) -> List<Cell> {
  claim is_page_of(@sheet, result, @sources)

  List.filled_by(@slots.size, index => {
    Slot { cell, start, next, .. } = @slots[index]
    if i8.of(next - index) is some(step) and u8.of(@slots[next].start - start) is some(advance) {
      Cell { ..cell, step, advance }
    } else {
      Cell { ..cell, step: 0 }
    }
  })
}

pub fn Draft.clear(edit self, first_id: ProofOnly<Int>) {
  claim @sheet == Sheet.empty(old @sheet.names, first_id)
    and @trail == Trail.empty()
    and @sources.size == 0

  @slots.truncate(1)
  @slots[0] = origin
  @sources.clear()
  @link_depth = 0
  @sheet = proof_only(Sheet.empty(@sheet.names, first_id))
  @trail = proof_only(Trail.empty())
}
