// What the cells of a page or a draft stand for. Nothing here ever runs.

import ./forest { Cell, own_page }
import ./name { Name }
import ./stored { Stored, shifted }

// A cell, with the nodes that are its `own`: one node, or all that a link stands for. Positions are
// those at which the draft was filled. `next` is 0 until the cell after it can no longer change.
pub spec data Step { cell: Cell, start: Int, own: List<Stored>, next: Int }

// The nodes on a thread, and the cell that it ends at. That's 0 if there's no such thread.
pub spec data Thread { nodes: List<Stored>, last: Int }

// Follows the thread from a cell for `count` nodes, which mustn't end inside a node or a link.
pub spec fn follow(steps: [Step], first: Int, count: Int) -> Thread {
  decreases max(0, count)
  claim result.last == 0
    or 0 < result.last < steps.size
      and 0 < first < steps.size
      and result.nodes.size == count
      and count > 0
      and result.nodes[0].start >= steps[first].start
      and 1 <= steps[first].own.size <= steps[first].cell.node_count <= count

  if not 0 < first < steps.size { return Thread { nodes: [], last: 0 } }
  step = steps[first]
  if not 1 <= step.own.size <= step.cell.node_count <= count {
    return Thread { nodes: [], last: 0 }
  }

  if step.own[0].start < step.start { return Thread { nodes: [], last: 0 } }
  if step.own.size == count { return Thread { nodes: step.own, last: first } }
  rest = follow(steps, step.next, count - step.own.size)
  Thread { nodes: step.own + rest.nodes, last: rest.last }
}

// Whether there's such a thread, and it has these nodes if its first cell is put at `start`.
pub spec fn spells(steps: [Step], first: Int, start: Int, nodes: [Stored]) -> Bool {
  thread = follow(steps, first, nodes.size)
  thread.last > 0 and nodes == shifted(thread.nodes, start - steps[first].start)
}

// `sources` has the steps of the pages that it links to. `contents` has each cell's nodes, with all
// that's inside them, counted from its start.
pub spec data Sheet {
  names: List<Name>,
  first_id: Int,
  steps: List<Step>,
  sources: List<List<Step>>,
  contents: List<List<Stored>>,
}

pub spec fn Sheet.empty(names: [Name], first_id: Int) -> Sheet {
  origin = Step { cell: Cell { id: 0, node_count: 0 }, start: 0, own: [], next: 0 }
  Sheet { names, first_id, steps: [origin], sources: [], contents: [[]] }
}

pub spec fn Sheet.with_cell(self, step: Step, nodes: [Stored]) -> Sheet {
  Sheet { ..self, steps: @steps + [step], contents: @contents + [shifted(nodes, -step.start)] }
}

// Whether a cell stands for these nodes, if it's put at `start`.
pub spec fn Sheet.has_contents(self, cell: Int, start: Int, nodes: [Stored]) -> Bool {
  0 < cell < @contents.size and @contents[cell] == shifted(nodes, -start)
}

pub spec fn Sheet.node(self, cell: Cell, start: Int) -> Stored {
  Stored {
    id: @first_id + cell.id,
    rule: @names.get(cell.rule),
    start,
    end: start + cell.size,
    descendants: cell.node_count - 1,
  }
}

// Whether a cell at `start` has these nodes as its own.
pub spec fn Sheet.reads(self, cell: Cell, start: Int, own: [Stored]) -> Bool {
  if not cell.is_link() { return own == [@node(cell, start)] }
  own.size == cell.node_count
    and cell.rule - own_page <= @sources.size
    and spells(
      if cell.rule == own_page { @steps } else { @sources[cell.rule - own_page - 1] },
      cell.id,
      start + cell.size,
      own,
    )
}

pub spec fn Sheet.is_right_at(self, index: Int) -> Bool {
  0 < index < @steps.size
    and index < @contents.size
    and @reads(@steps[index].cell, @steps[index].start, @steps[index].own)
    and @contents[index].size == @steps[index].cell.node_count
    and spells(@steps, index, 0, @contents[index])
}

pub spec fn Sheet.is_right(self) -> Bool {
  opaque

  claim if result { @contents.size == @steps.size >= 1 and @contents[0] == [] }

  @contents.size == @steps.size >= 1
    and @contents[0] == []
    and every index in 1..@steps.size { @is_right_at(index) }
}

pub proof fn cell_is_right(sheet: Sheet, index: Int) {
  require sheet.is_right(), 0 < index < sheet.steps.size
  claim sheet.is_right_at(index)
}

// Whether `later` only adds cells, and pins down what comes after some.
pub spec fn grows_into(steps: [Step], later: [Step]) -> Bool {
  steps.size <= later.size and every index in 0..steps.size {
    later[index] == Step { ..steps[index], next: later[index].next }
      and (steps[index].next == 0 or later[index].next == steps[index].next)
  }
}

pub proof fn thread_stays(steps: [Step], later: [Step], first: Int, count: Int) {
  require grows_into(steps, later), follow(steps, first, count).last > 0
  decreases max(0, count)
  claim follow(later, first, count) == follow(steps, first, count)

  step = steps[first]
  if step.own.size < count { thread_stays(steps, later, step.next, count - step.own.size) }
}

pub proof fn shorter_thread_is_a_prefix(steps: [Step], first: Int, count: Int, longer: Int) {
  require follow(steps, first, count).last > 0,
    follow(steps, first, longer).last > 0,
    count <= longer
  decreases max(0, count)
  claim follow(steps, first, count).nodes == follow(steps, first, longer).nodes[..count]

  step = steps[first]
  if step.own.size < count {
    shorter_thread_is_a_prefix(steps, step.next, count - step.own.size, longer - step.own.size)
  }
}

pub proof fn threads_join(steps: [Step], first: Int, count: Int, second: Int, more: Int) {
  spec head = follow(steps, first, count)
  spec tail = follow(steps, second, more)

  require head.last > 0 and tail.last > 0 and steps[head.last].next == second
  decreases max(0, count)

  claim follow(steps, first, count + more)
    == Thread { nodes: head.nodes + tail.nodes, last: tail.last }

  step = steps[first]
  if step.own.size < count {
    threads_join(steps, step.next, count - step.own.size, second, more)
  }
}

pub proof fn cell_stays_right(sheet: Sheet, later: Sheet, index: Int) {
  require sheet.is_right_at(index), sheet.grows_into(later)
  claim later.is_right_at(index)

  cell = sheet.steps[index].cell
  if cell.rule == own_page {
    thread_stays(sheet.steps, later.steps, cell.id, cell.node_count)
  }
}

pub spec fn Sheet.grows_into(self, later: Sheet) -> Bool {
  @names == later.names
    and @first_id == later.first_id
    and grows_into(@steps, later.steps)
    and @sources.is_prefix_of(later.sources)
    and @contents.is_prefix_of(later.contents)
}

pub proof fn sheet_stays_right(sheet: Sheet, later: Sheet) {
  require sheet.is_right(), sheet.grows_into(later), later.contents.size == later.steps.size
  require every index in sheet.steps.size..later.steps.size { later.is_right_at(index) }
  claim later.is_right()

  prove every index in 1..sheet.steps.size { later.is_right_at(index) } by {
    cell_stays_right(sheet, later, index)
  }
}
