// The remembered results, by operation and position.
//
// The text is divided into blocks, and each result is kept in the block where it starts, by its
// offset there. So an edit only rebuilds the blocks that it falls in. A later block just moves, and
// an earlier one is only searched if something in it examined that far.

part proofs/memo

import ./outcome { Outcome }
import /src/splice { Splice }

pub type BlockSize = Size where it >= 1

// `revision` says which parse worked the outcome out.
pub data Entry { outcome: Outcome, revision: Size, is_level: Bool }

data Slot { op: Size, offset: Size }

// `reach` is how far past the block's start its results have examined.
type Block { start: Size, reach: Size = 0, entries: Map<Slot, Entry> = Map() }
  claim every slot, entry in @entries { slot.offset + entry.outcome.examined <= @reach }

// The blocks are in order, and the first starts at 0.
pub type Memo { blocks: List<Block>, pub readonly block_size: BlockSize, text_size: Size }

pub fn Memo.new(text_size: Size, block_size: BlockSize) -> Memo {
  claim every op: Int, at: Int, entry: Entry { not result.has(op, at, entry) }

  Memo { blocks: empty_blocks(0, text_size, block_size), block_size, text_size }
}

// Makes at least one block. The last takes any remainder, so that none is needlessly small.
fn empty_blocks(start: Size, end: Size, block_size: BlockSize) -> List<Block> {
  claim every block in result { block.entries.size == 0 }

  count = max(1, (end - start) / block_size)
  List.filled_by(count, index => Block { start: start + index * block_size })
}

pub fn Memo.result_count(self) -> Size {
  @blocks.sum(block => block.entries.count((_, entry) => not entry.is_level))
}

pub fn Memo.get(self, op: Size, at: Size) -> read Entry? {
  claim if result is some(entry) { @has(op, at, entry) }

  block = @blocks[@block_index(at)]
  block.entries.get(Slot { op, offset: at - block.start })
}

pub fn Memo.put(edit self, op: Size, at: Size, take entry: Entry) {
  claim every other_op: Int, other_at: Int, other: Entry {
    if @has(other_op, other_at, other) {
      (old self).has(other_op, other_at, other)
        or other_op == op and other_at == at and identical(other, old entry)
    }
  }

  index = @block_index(at)
  edit block = @blocks[index]
  offset: Size = at - block.start
  block.reach = max(block.reach, offset + entry.outcome.examined)
  block.entries.put(Slot { op, offset }, entry)
}

pub fn Memo.block_start(self, at: Size) -> Size { @blocks[@block_index(at)].start }

pub fn Memo.block_end(self, at: Size) -> Size {
  @blocks.get(@block_index(at) + 1)?.start else @text_size
}

fn Memo.block_index(self, at: Size) -> Size {
  @blocks.partition_point(block => block.start <= at) - 1
}

// Discards the results that an edit could affect, and moves those that come after it.
pub fn Memo.apply(edit self, splice: Splice) {
  claim @has_only_survivors(old self, splice)

  first = @block_index(splice.start)
  start = @blocks[first].start

  // If the edited blocks have become very small, the next one is rebuilt along with them.
  last = @block_index(max(splice.end, start + @block_size / 2 - splice.shift()))
  var later = @blocks.split_off(last + 1)
  edited = @blocks.split_off(first)

  for edit block in @blocks { block.discard_affected(splice) }
  for edit block in later { block.move(splice) }
  prove every block in @blocks { block.has_only_survivors(old self, splice) }
  prove every block in later { block.has_only_survivors(old self, splice) }

  @text_size += splice.shift()
  @blocks.append(empty_blocks(start, later.first()?.start else @text_size, @block_size))
  @blocks.append(later)
  for block in edited {
    invariant @has_only_survivors(old self, splice)

    for slot, entry in block.entries {
      at = splice.new_position(block.start + slot.offset, entry.outcome.examined) else continue
      @put(slot.op, at, entry)
    }
  }
}

// For a block that comes before the edit, whose results don't move.
fn Block.discard_affected(edit self, splice: Splice) {
  claim @start == old @start
  claim every slot, entry in @entries {
    at = @start + slot.offset
    (old self).has(slot.op, at, entry)
      and (at + entry.outcome.examined <= splice.start
        or splice.end == splice.new_end and (at >= splice.end or splice.start == splice.end))
  }

  start = @start
  if start + @reach <= splice.start { return }

  @entries.retain((slot, entry) => {
    at = start + slot.offset
    splice.new_position(at, entry.outcome.examined) == at
  })

  var reach: Size = 0
  for slot, entry in @entries { reach = max(reach, slot.offset + entry.outcome.examined) }
  @reach = reach
}

// For a block that comes after the edit.
fn Block.move(edit self, splice: Splice) {
  require @start >= splice.end

  @start += splice.shift()
}

pub spec fn Memo.has(self, op: Int, at: Int, entry: Entry) -> Bool {
  any block in @blocks { block.has(op, at, entry) }
}

spec fn Block.has(self, op: Int, at: Int, entry: Entry) -> Bool {
  any slot, stored in @entries {
    slot.op == op and @start + slot.offset == at and identical(stored, entry)
  }
}

// Whether each result is one that `earlier` had, and that examined nothing which the edit touched.
pub spec fn Memo.has_only_survivors(self, earlier: Memo, splice: Splice) -> Bool {
  every op: Int, at: Int, entry: Entry {
    if @has(op, at, entry) { earlier.has_survivor(splice, op, at, entry) }
  }
}

// `at` is the result's position after the edit.
pub spec fn Memo.has_survivor(self, splice: Splice, op: Int, at: Int, entry: Entry) -> Bool {
  is_before = at + entry.outcome.examined <= splice.start
  is_idle = splice.start == splice.end == splice.new_end
  (is_before or is_idle) and @has(op, at, entry)
    or at >= splice.new_end and @has(op, at - splice.new_end + splice.end, entry)
}
