part of draft

spec fn nodes_of_outers(outers: [Outer]) -> [Stored] { outers.flat_map(outer => outer.nodes) }

proof fn outers_end_by(outers: [Outer], at: Int) {
  require end_by(nodes_of_outers(outers), at)
  claim every outer in outers { end_by(outer.nodes, at) }
}

pub spec fn Trail.comes_after(self, nodes: [Stored]) -> Bool {
  every outer in @outers { end_by(nodes, outer.start) }
}

pub spec fn Trail.adds_outer(self, earlier: Trail, start: Int) -> Bool {
  @outers.size == earlier.outers.size + 1 and @outers[earlier.outers.size].start == start
}

pub proof fn trail_splits(earlier: Trail, trail: Trail) {
  require earlier.leads_to(trail)
  claim trail.nodes() == earlier.nodes() + trail.nodes_since(earlier)
}

pub spec fn Draft.links_within(self, pages: [Sheet]) -> Bool {
  every source in @sources { source.piece.is_among(pages) }
}

pub spec fn Draft.has_grown_from(self, earlier: Draft) -> Bool {
  identical(@sources, earlier.sources) and earlier.sheet.grows_into(@sheet)
}

spec fn are_steps(slots: [Slot], steps: [Step]) -> Bool {
  slots.size == steps.size and every index in 0..slots.size {
    steps[index].cell == slots[index].cell
      and steps[index].start == slots[index].start
      and (steps[index].next == 0 or steps[index].next == slots[index].next)
  }
}

spec fn has_outer(slots: [Slot], steps: [Step], outer: Outer, before: Int) -> Bool {
  0 <= before < outer.last < slots.size
    and 0 < outer.slot < slots.size
    and slots[before].next == outer.slot
    and slots[outer.slot].last == outer.last
    and slots[outer.slot].start == outer.start
    and slots[outer.slot].cell.node_count == outer.nodes.size
    and follow(steps, outer.slot, outer.nodes.size)
      == Thread { nodes: outer.nodes, last: outer.last }
}

spec fn has_trail(slots: [Slot], steps: [Step], trail: Trail) -> Bool {
  outers = trail.outers
  trail.open.first() == 0
    and trail.open.last() == trail.tail()
    and (every slot in trail.open { 0 <= slot < steps.size and steps[slot].next == 0 })
    and (every j in 0..trail.open.size {
      every i in 0..j { trail.open[i] < trail.open[j] }
    })
    and (every j in 0..outers.size {
      every i in 0..j {
        outers[i].last < outers[j].last and end_by(outers[i].nodes, outers[j].start)
      }
    })
    and every j in 0..outers.size {
      has_outer(slots, steps, outers[j], if j == 0 { 0 } else { outers[j - 1].last })
    }
}

// A trail is still there if only the slot at its end leads somewhere new.
proof fn trail_stays(
  slots: [Slot],
  steps: [Step],
  trail: Trail,
  earlier: Trail,
  new_slots: [Slot],
  new_steps: [Step],
) {
  require has_trail(slots, steps, trail),
    earlier.leads_to(trail),
    sheets.grows_into(steps, new_steps)
  require slots.size <= new_slots.size
  require every index in 0..slots.size {
    new_slots[index].cell == slots[index].cell
      and new_slots[index].start == slots[index].start
      and new_slots[index].last == slots[index].last
      and (index == earlier.tail() or new_slots[index].next == slots[index].next)
  }

  require every slot in earlier.open { new_steps[slot].next == 0 }
  claim has_trail(new_slots, new_steps, earlier)

  prove every outer in earlier.outers {
    follow(new_steps, outer.slot, outer.nodes.size) == follow(steps, outer.slot, outer.nodes.size)
  } by {
    thread_stays(steps, new_steps, outer.slot, outer.nodes.size)
  }
}

// Notes that the thread since `earlier` is in a result now, so it can't be cut any more.
inline fn Draft.pin_thread(edit self, earlier: ProofOnly<Trail>) {
  spec nodes = (old @trail).nodes_since(earlier)

  proved require earlier.leads_to(@trail)
  claim @slots == old @slots and @has_grown_from(old self) and @sheet.sources == old @sheet.sources
  claim @trail.outers == old @trail.outers and earlier.leads_to(@trail)
  claim 0 <= earlier.tail() <= @trail.tail() < @slots.size
    and (nodes.size == 0) == (earlier.tail() == @trail.tail())
  claim if nodes.size > 0 {
    follow(@sheet.steps, @slots[earlier.tail()].next, nodes.size)
      == Thread { nodes, last: @trail.tail() }
  }

  spec trail = @trail
  spec steps = pinned_steps(@slots, @sheet.steps, earlier.tail(), trail.tail())
  spec open = if earlier.tail() == trail.tail() {
    earlier.open
  } else {
    earlier.open + [trail.tail()]
  }

  proof {
    sheet_stays_right(@sheet, Sheet { ..@sheet, steps })
    prove every outer in trail.outers {
      follow(steps, outer.slot, outer.nodes.size)
        == follow(@sheet.steps, outer.slot, outer.nodes.size)
    } by {
      thread_stays(@sheet.steps, steps, outer.slot, outer.nodes.size)
    }

    prove has_trail(@slots, steps, Trail { ..trail, open })
    prove trail.outers == earlier.outers + trail.outers[earlier.outers.size..]
    if earlier.outers.size < trail.outers.size {
      outers_join(@slots, steps, Trail { ..trail, open }, earlier.outers.size)
    }
  }

  @sheet = proof_only(Sheet { ..@sheet, steps })
  @trail = proof_only(Trail { ..trail, open })
}

spec fn pinned_steps(slots: [Slot], steps: [Step], before: Int, tail: Int) -> [Step] {
  range_list(0, steps.size).map(index => {
    if before < index < min(tail, slots.size) {
      Step { ..steps[index], next: slots[index].next }
    } else {
      steps[index]
    }
  })
}

proof fn outers_join(slots: [Slot], steps: [Step], trail: Trail, first: Int) {
  spec nodes = nodes_of_outers(trail.outers[first..])

  require has_trail(slots, steps, trail), 0 <= first < trail.outers.size, slots.size == steps.size
  require every index in trail.outers[first].last..trail.tail() {
    steps[index].next == slots[index].next
  }

  decreases trail.outers.size - first

  claim follow(steps, trail.outers[first].slot, nodes.size) == Thread { nodes, last: trail.tail() }

  outer = trail.outers[first]
  if first + 1 < trail.outers.size {
    outers_join(slots, steps, trail, first + 1)
    threads_join(
      steps,
      outer.slot,
      outer.nodes.size,
      trail.outers[first + 1].slot,
      nodes_of_outers(trail.outers[first + 1..]).size,
    )
  }
}

proof fn new_cell_is_right(sheet: Sheet, step: Step, nodes: [Stored]) {
  spec later = sheet.with_cell(step, nodes)
  spec thread = follow(later.steps, sheet.steps.size, nodes.size)

  require sheet.is_right(),
    sheet.reads(step.cell, step.start, step.own),
    step.cell.node_count == nodes.size
  require thread.last > 0 and thread.nodes == nodes

  claim later.is_right()

  cell = step.cell
  if cell.rule == own_page {
    thread_stays(sheet.steps, later.steps, cell.id, cell.node_count)
  }

  sheet_stays_right(sheet, later)
}
