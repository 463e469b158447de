// The page that a parse is filling. Its cells are never removed or moved, since remembered results
// refer to them. Going back only shortens the thread that runs through them.

import ./forest { Cell, Forest }

// A forest is only packed if it lies within this many cells, so that its steps fit their field.
const max_span = 127

// A page keeps alive all that it links to, even from cells that nothing uses any more. Without this
// limit, one could hold on to a page from every keystroke that was ever made.
const max_link_depth = 8

const max_cells = 8192

// A cell, its position in the text, the one after it, and the last of those inside it.
data Slot { cell: Cell, start: Int = 0, next: u16 = 0, last: u16 = 0 }

// The thread begins at slot 0, which holds no node.
const origin = Slot { cell: Cell { id: 0, node_count: 0 } }

pub type Draft {
  slots: List<Slot> = [origin],
  pub readonly sources: List<Forest> = [],
  pub readonly link_depth: u8 = 0,
}

pub fn Draft.new() -> Draft { Draft {} }

pub fn Draft.is_empty(self) -> Bool { @slots.size == 1 }

pub fn Draft.is_full(self) -> Bool { @slots.size >= max_cells or @sources.size >= u8.max_value() }

// Whether there's room for a cell that covers all of the thread after `before`.
pub fn Draft.can_cover(self, before: u16) -> Bool {
  @slots.size < min(Int(before) + max_span, max_cells)
}

pub fn can_link_to(nodes: Forest) -> Bool { nodes.piece.link_depth < max_link_depth }

// Puts a node around the thread from after `before` to `tail`, and returns its slot.
pub inline fn Draft.add_node(
  edit self,
  cell: Cell,
  start: Int,
  before: u16,
  edit tail: u16,
) -> u16 {
  slot = u16(@slots.size)
  if tail == before { tail = slot }
  next = replace(edit @slots[before].next, slot)
  @slots.push(Slot { cell, start, next, last: tail })
  slot
}

// Returns a slot that stands for the `node_count` nodes after `before`, as seen from `start`.
pub inline fn Draft.add_group(edit self, node_count: u8, start: Int, before: u16) -> u16 {
  first = @slots[before].next
  if @slots[first].cell.node_count == node_count and @slots[first].start == start { return first }

  cell = Cell { id: first, size: u8(@slots[first].start - start), node_count, is_link: true }
  @slots.push(Slot { cell })
  u16(@slots.size - 1)
}

// Returns a cell for what's at a slot. That can't just be threaded again, as it's in other results.
pub fn Draft.repeat_of(self, slot: u16) -> Cell {
  cell = @slots[slot].cell
  if cell.is_link or cell.node_count == 1 { return cell }
  Cell { id: slot, node_count: cell.node_count, is_link: true }
}

// Returns a cell for some nodes in another page.
pub fn Draft.link_to(edit self, nodes: Forest) -> Cell {
  page = nodes.piece
  source = @sources.find_last_where(each => each.piece.serial == page.serial) else @sources.size
  if source == @sources.size {
    @sources.push(Forest { piece: page })
    @link_depth = max(@link_depth, page.link_depth + 1)
  }

  Cell { id: nodes.cell, rule: u8(source + 1), node_count: nodes.packed_count, is_link: true }
}

pub fn Draft.append(edit self, cell: Cell, start: Int, edit tail: u16) {
  before = tail
  _ = @add_node(cell, start, before, edit tail)
}

// Visits the slot and the start of each outermost cell, among the thread's first `node_count`
// nodes.
pub fn Draft.each_outermost(self, node_count: Int, visit: fn(u16, Int)) {
  var slot = @slots[0].next, left = node_count
  while left > 0 {
    visit(slot, @slots[slot].start)
    left -= @slots[slot].cell.node_count
    slot = @slots[@slots[slot].last].next
  }
}

// A step that doesn't fit is from the last cell of a forest, so it's never followed.
pub fn Draft.cells(self) -> List<Cell> {
  List.filled_by(@slots.size, index => {
    Slot { cell, start, next, .. } = @slots[index]
    Cell {
      ..cell,
      step: i8.of(next - index) else 0,
      advance: u8.of(@slots[next].start - start) else 0,
    }
  })
}

pub fn Draft.clear(edit self) {
  @slots.truncate(1)
  @slots[0] = origin
  @sources.clear()
  @link_depth = 0
}
