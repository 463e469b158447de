// The remembered results, by operation and position.
//
// The text is divided into blocks, and each result is kept in the block where it starts, by its
// offset there. So an edit only rebuilds the blocks that it falls in. A later block just moves, and
// an earlier one is only searched if something in it examined that far.

import ./outcome { Outcome }
import ./splice { Splice }

pub type BlockSize = Size where it >= 1

// `revision` says which parse worked the outcome out.
pub data Entry { outcome: Outcome, revision: Size }

data Slot { op: Size, offset: Size }

// `reach` is how far past the block's start its results have examined.
type Block { start: Size, reach: Size = 0, entries: Map<Slot, Entry> = Map() }

// The blocks are in order, and the first starts at 0.
pub type Memo { blocks: List<Block>, block_size: BlockSize, text_size: Size }

pub fn Memo.new(text_size: Size, block_size: BlockSize) -> Memo {
  Memo { blocks: empty_blocks(0, text_size, block_size), block_size, text_size }
}

// Makes at least one block. The last takes any remainder, so that none is needlessly small.
fn empty_blocks(start: Size, end: Size, block_size: BlockSize) -> List<Block> {
  count = max(1, (end - start) / block_size)
  List.filled_by(count, index => Block { start: start + index * block_size })
}

pub fn Memo.result_count(self) -> Size { @blocks.sum(block => block.entries.size) }

pub fn Memo.get(self, op: Size, at: Size) -> read Entry? {
  block = @blocks[@block_index(at)]
  block.entries.get(Slot { op, offset: at - block.start })
}

pub fn Memo.put(edit self, op: Size, at: Size, take entry: Entry) {
  index = @block_index(at)
  edit block = @blocks[index]
  offset: Size = at - block.start
  block.reach = max(block.reach, offset + entry.outcome.examined)
  block.entries.put(Slot { op, offset }, entry)
}

pub fn Memo.block_end(self, at: Size) -> Size {
  @blocks.get(@block_index(at) + 1)?.start else @text_size
}

fn Memo.block_index(self, at: Size) -> Size {
  @blocks.partition_point(block => block.start <= at) - 1
}

// Discards the results that an edit could affect, and moves those that come after it.
pub fn Memo.apply(edit self, splice: Splice) {
  first = @block_index(splice.start)
  start = @blocks[first].start

  // If the edited blocks have become very small, the next one is rebuilt along with them.
  last = @block_index(max(splice.end, start + @block_size / 2 - splice.shift()))
  var later = @blocks.split_off(last + 1)
  edited = @blocks.split_off(first)

  for edit block in @blocks { block.discard_affected(splice) }
  for edit block in later { block.start += splice.shift() }

  @text_size += splice.shift()
  @blocks.append(empty_blocks(start, later.first()?.start else @text_size, @block_size))
  @blocks.append(later)
  for block in edited { @put_survivors(block, splice) }
}

// For a block that comes before the edit, whose results don't move.
fn Block.discard_affected(edit self, splice: Splice) {
  start = @start
  if start + @reach <= splice.start { return }

  @entries.retain((slot, entry) => {
    at = start + slot.offset
    splice.new_position(at, entry.outcome.examined) == at
  })

  var reach: Size = 0
  for slot, entry in @entries { reach = max(reach, slot.offset + entry.outcome.examined) }
  @reach = reach
}

fn Memo.put_survivors(edit self, block: Block, splice: Splice) {
  for slot, entry in block.entries {
    at = splice.new_position(block.start + slot.offset, entry.outcome.examined) else continue
    @put(slot.op, at, entry)
  }
}
