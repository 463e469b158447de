part of block

spec fn Block.shorts_between_end_by(self, first: Int, last: Int, end: Int) -> Bool {
  every slot in 1..@shorts.seats.size {
    seat = @shorts.seats[slot]
    if max(0, first) <= seat.offset < last { seat.offset + seat.short.examined <= end }
  }
}

// Whether `own` is what an edit does to a block. The first block gets all the inserted text.
pub spec fn is_part_of(own: Splice, whole: Splice, start: Int, size: Int) -> Bool {
  own.end == min(max(0, whole.end - start), size)
    and if start <= whole.start {
      own.start == whole.start - start < size and own.new_end == whole.new_end - start
    } else {
      own.start == 0 and own.new_end == 0
    }
}

// Where a block starts after an edit.
pub spec fn start_after(splice: Splice, start: Int) -> Int {
  if start <= splice.start { start } else { max(start, splice.end) + splice.new_end - splice.end }
}

proof fn edited_block_is_in(block: Block, later: Block, own: Splice, whole: Splice, scope: Scope) {
  spec new_scope = Scope {
    ledger: scope.ledger.after(whole),
    start: start_after(whole, scope.start),
  }

  require block.is_in(scope), is_part_of(own, whole, scope.start, block.marks.size)
  require whole.start == whole.end == whole.new_end
    or block.shorts_end_by(0, whole.start - scope.start)
  require every slot in 1..block.shorts.seats.size {
    not own.start <= block.shorts.seats[slot].offset < own.end
  }

  require identical(later.shorts.seats, block.shorts.seats.map(seat => seat.after(own)))
  require every entry in later.entries.all {
    any earlier in block.entries.all { earlier.becomes(entry, own) }
  }

  require identical(later.pages, block.pages)
  require later.misses.all.size == block.misses.all.size and every index, miss in block.misses.all {
    not own.start <= miss.offset < own.end and miss.becomes(later.misses.all[index], own)
  }

  claim later.is_in(new_scope)
}

// A block needs no change if it's after the edit, or if nothing in it examined that far.
pub proof fn untouched_block_is_in(block: Block, splice: Splice, scope: Scope) {
  spec new_scope = Scope {
    ledger: scope.ledger.after(splice),
    start: start_after(splice, scope.start),
  }

  spec end = splice.start - scope.start

  require block.is_in(scope)
  require scope.start > splice.start and scope.start >= splice.end
    or splice.start == splice.end == splice.new_end
    or block.marks.size <= end and block.entries_end_by(end) and block.shorts_end_by(0, end)

  claim block.is_in(new_scope)
}

// A short result can't reach `end` from too far back, or from before a position that none crosses.
pub proof fn early_shorts_end(block: Block, scope: Scope, barrier: Int, first: Int, end: Int) {
  require block.is_in(scope), first >= block.marks.size or block.shorts_end_by(first, end)
  require first <= end - max_examined + 1
    or scope.start + first <= 0 <= scope.start
    or scope.start + first == barrier and first <= end and not scope.ledger.crosses(barrier)
  claim block.shorts_end_by(0, end)
}

pub proof fn block_stays_in(block: Block, scope: Scope, later: Ledger) {
  require block.is_in(scope),
    scope.ledger.facts.is_prefix_of(later.facts),
    scope.ledger.pages.is_prefix_of(later.pages)
  require block.pages.draft_number == no_page or scope.ledger.draft.is_prefix_of(later.draft)
  claim block.is_in(Scope { ..scope, ledger: later })
}

pub proof fn short_is_in(block: Block, slot: Int, offset: Int, short: Short, scope: Scope) {
  require block.is_in(scope), block.shorts.holds(slot, offset, short)
  claim block.can_hold(short, offset, scope)
}
