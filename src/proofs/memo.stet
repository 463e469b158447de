part of memo

spec fn Memo.block_at(self, index: Int) -> Block {
  if index != @current.index and 0 <= index < @blocks.count() { @blocks.nth(index) } else { @block }
}

spec fn Memo.start_at(self, index: Int) -> Int { start_of(@layout.blocks(), index) }

spec fn Memo.size_at(self, index: Int) -> Int { @layout.blocks().get(index)?.size else 0 }

spec fn Memo.scope_at(self, index: Int) -> Scope {
  Scope { ledger: @ledger, start: @start_at(index) }
}

// Whether a block has its extent's size, unless it has yet to be entered, and is within its reach.
spec fn Memo.fits_at(self, index: Int) -> Bool {
  extent = @layout.blocks().get(index) else return false
  block = @block_at(index)
  block.marks.size <= extent.size and block.entries_end_by(extent.reach)
}

spec fn Memo.is_sound_at(self, index: Int) -> Bool {
  block = @block_at(index)
  @fits_at(index)
    and block.is_in(@scope_at(index))
    and (block.pages.draft_number == no_page or @draft_users.has(index))
}

spec fn Memo.has_sound_blocks(self) -> Bool {
  @start_at(@blocks.count()) == @text_size + 1
    and every index in 0..@blocks.count() { @is_sound_at(index) }
}

spec fn Memo.has_drafts_of(self, earlier: Memo) -> Bool { @draft_users == earlier.draft_users }

spec fn Memo.has_layout_of(self, earlier: Memo) -> Bool {
  @blocks.count() == earlier.blocks.count()
    and @text_size == earlier.text_size
    and @has_drafts_of(earlier)
    and (every index in 0..=@blocks.count() { @start_at(index) == earlier.start_at(index) })
    and every index in 0..@blocks.count() { @size_at(index) == earlier.size_at(index) }
}

spec fn Memo.is_in_block(self, at: Int, block: BlockStart) -> Bool {
  block.index < @blocks.count()
    and block.start == @start_at(block.index)
    and block.start <= at < block.start + @size_at(block.index)
}

// Whether no long result in the blocks before `end_index` has examined this byte.
spec fn Memo.entries_end_by(self, at: Int, end_index: Int) -> Bool {
  every index in 0..end_index { @block_at(index).entries_end_by(at - @start_at(index)) }
}

// The same for the short results in some blocks, if they start before it.
spec fn Memo.shorts_end_by(self, at: Int, first_index: Int, last_index: Int) -> Bool {
  every index in first_index..=last_index {
    @block_at(index).shorts_end_by(0, at - @start_at(index))
  }
}

spec fn Memo.differs_at_most_at(self, changed: Int, earlier: Memo) -> Bool {
  @blocks.count() == earlier.blocks.count()
    and @current == earlier.current
    and @text_size == earlier.text_size
    and @ledger == earlier.ledger
    and every index in 0..@blocks.count() {
      if index != changed {
        identical(@block_at(index), earlier.block_at(index))
          and @layout.blocks()[index] == earlier.layout.blocks()[index]
      }
    }
}

proof fn block_is_sound(memo: Memo, index: Int) {
  require memo.is_sound() or memo.has_sound_blocks(), 0 <= index < memo.blocks.count()
  claim memo.is_sound_at(index)
}

proof fn one_block_changes(memo: Memo, later: Memo, changed: Int) {
  require memo.is_sound(), later.differs_at_most_at(changed, memo), later.is_sound_at(changed)
  require every index in 0..=memo.blocks.count() { later.start_at(index) == memo.start_at(index) }
  require every index in memo.draft_users { index == changed or later.draft_users.has(index) }
  claim later.is_sound()
}

// Allows more results and pages. This does nothing as it runs.
inline fn Memo.record(edit self, ledger: ProofOnly<Ledger>) {
  proved require @is_sound()
    and @ledger.facts.is_prefix_of(ledger.facts)
    and @ledger.pages.is_prefix_of(ledger.pages)
  proved require @ledger.draft.is_prefix_of(ledger.draft) or @draft_users.is_empty()
  claim @is_sound() and identical(self, Memo { ..old self, ledger })

  @ledger = ledger
  prove every index in 0..@blocks.count() { @is_sound_at(index) } by {
    block_stays_in(@block_at(index), (old self).scope_at(index), ledger)
  }
}

// Whether the blocks before `end` are as the edit leaves them, and the rest are as they were.
spec fn Memo.is_edited_up_to(self, end: Int, earlier: Memo, splice: Splice) -> Bool {
  opaque

  claim if result {
    0 <= end <= @blocks.count() == earlier.blocks.count() and @ledger == earlier.ledger
  }

  0 <= end <= @blocks.count() == earlier.blocks.count()
    and @ledger == earlier.ledger
    and (every index in 0..=end {
      @start_at(index) == start_after(splice, earlier.start_at(index))
    })
    and (every index in end..=@blocks.count() {
      @start_at(index) - earlier.start_at(index) == @start_at(end) - earlier.start_at(end)
    })
    and (every index in 0..end {
      @fits_at(index)
        and @block_at(index).pages.draft_number == earlier.block_at(index).pages.draft_number
        and @block_at(index).is_in(Scope { ledger: @ledger.after(splice), start: @start_at(index) })
    })
    and every index in end..@blocks.count() {
      identical(@block_at(index), earlier.block_at(index))
        and @layout.blocks()[index] == earlier.layout.blocks()[index]
    }
}

proof fn edit_begins(memo: Memo, splice: Splice, first: BlockStart) {
  require memo.is_sound(), memo.is_in_block(splice.start, first)
  require splice.is_idle()
    or memo.entries_end_by(splice.start, first.index)
      and memo.shorts_end_by(splice.start, 0, first.index)
  claim memo.is_edited_up_to(first.index, memo, splice)

  prove every index in 0..first.index {
    memo.fits_at(index) and memo.block_at(index)
      .is_in(Scope { ledger: memo.ledger.after(splice), start: memo.start_at(index) })
  } by {
    untouched_block_is_in(memo.block_at(index), splice, memo.scope_at(index))
  }
}

proof fn edit_reaches(memo: Memo, original: Memo, splice: Splice, index: Int) {
  require memo.is_edited_up_to(index, original, splice), index < memo.blocks.count()
  claim identical(memo.block_at(index), original.block_at(index))
    and memo.size_at(index) == original.size_at(index)
}

proof fn edit_goes_on(
  original: Memo,
  memo: Memo,
  later: Memo,
  splice: Splice,
  own: Splice,
  index: Int,
) {
  require memo.is_edited_up_to(index, original, splice), index < memo.blocks.count()
  require is_part_of(own, splice, original.start_at(index), original.size_at(index))
  require later.differs_at_most_at(index, memo), later.fits_at(index)
  require later.block_at(index).is_in(Scope {
    ledger: original.ledger.after(splice),
    start: start_after(splice, original.start_at(index)),
  })

  require later.block_at(index).pages.draft_number == memo.block_at(index).pages.draft_number
  require later.size_at(index) == memo.size_at(index) + own.new_end - own.end
  require later.layout.blocks()
    == memo.layout.blocks().with_item_at(index, later.layout.blocks()[index])
  claim later.is_edited_up_to(index + 1, original, splice)

  starts_after_set(memo.layout.blocks(), index, later.layout.blocks()[index])
  next_start(original.layout.blocks(), index)
}

proof fn edit_ends(
  original: Memo,
  memo: Memo,
  later: Memo,
  splice: Splice,
  first: BlockStart,
  end: Int,
) {
  spec shift = splice.new_end - splice.end

  require original.is_sound(),
    memo.is_edited_up_to(end, original, splice),
    memo.has_drafts_of(original)
  require original.is_in_block(splice.start, first),
    first.index < end,
    splice.end <= original.start_at(end)
  require identical(later, Memo {
    ..memo,
    text_size: later.text_size,
    ledger: memo.ledger.after(splice),
  })

  require later.text_size == original.text_size + shift

  claim later.has_sound_blocks() and later.start_at(first.index) == first.start
  claim later.start_at(end) == original.start_at(end) + shift

  blocks = original.layout.blocks()
  next_start(blocks, first.index)
  starts_rise(blocks, first.index + 1, end)
  prove every index in 0..later.blocks.count() { later.is_sound_at(index) } by {
    block_is_sound(original, index)
    if index >= end {
      starts_rise(blocks, end, index)
      untouched_block_is_in(original.block_at(index), splice, original.scope_at(index))
    }
  }
}

proof fn division_is_sound(memo: Memo, later: Memo, end: Int, middle: [Extent]) {
  spec first = memo.current.index
  spec blocks = memo.layout.blocks()

  require memo.is_sound(), memo.draft_users.size == 0, first < end <= blocks.size
  require middle.sum(block => block.size) == memo.start_at(end) - memo.current.start
  require later.layout.blocks() == blocks[..first] + middle + blocks[end..]
  require later.current == memo.current
    and later.text_size == memo.text_size
    and later.ledger == memo.ledger
  require every index in 0..later.blocks.count() {
    block = later.block_at(index)
    if index < first {
      identical(block, memo.block_at(index))
    } else if index < first + middle.size {
      block.marks.size == 0
        and block.pages.draft_number == no_page
        and block.is_in(later.scope_at(index))
    } else {
      identical(block, memo.block_at(index - first - middle.size + end))
    }
  }

  claim later.is_sound()

  starts_after_division(blocks, first, end, middle)
  prove every index in 0..later.blocks.count() { later.is_sound_at(index) } by {
    if index < first { block_is_sound(memo, index) }
    if index >= first + middle.size { block_is_sound(memo, index - first - middle.size + end) }
  }
}
