// The remembered results, by key and position.
//
// The text is divided into blocks, and each result is kept in the block where it starts, by its
// offset there. So an edit only changes the blocks that it falls in, and any earlier one in which
// something examined that far. The end of the text is one more position in the last block.

import ./entries { Entries, Entry }
import ./extents { Extent, Extents, Location }
import ./splice { Splice }

pub type BlockSize = Size where it >= 1

pub type Memo {
  blocks: List<Entries>,
  extents: Extents,
  block_size: BlockSize,
  text_size: Size,
  pub readonly result_count: Size = 0,
}

pub fn Memo.new(text_size: Size, block_size: BlockSize) -> Memo {
  extents = divide(text_size, true, block_size)
  Memo {
    blocks: extents.map(_ => Entries.new()),
    extents: Extents.new(extents),
    block_size,
    text_size,
  }
}

// Makes at least one block. The last takes any remainder, so that none is needlessly small.
fn divide(byte_count: Size, ends_text: Bool, block_size: BlockSize) -> List<Extent> {
  var extents = List.filled(max(0, byte_count / block_size - 1), Extent { size: block_size })
  extents.push(Extent { size: byte_count - extents.size * block_size + Int(ends_text) })
  extents
}

pub fn Memo.get(edit self, key: u32, at: Size) -> Entry? {
  Location { index, start } = @extents.block_at(at)
  @blocks[index].prepare_to_get()
  @blocks[index].get(key, at - start)
}

pub fn Memo.put(edit self, at: Size, take entry: Entry) {
  if entry.joined is none { @result_count += 1 }
  @store(at, entry)
}

fn Memo.store(edit self, at: Size, take entry: Entry) {
  Location { index, start } = @extents.block_at(at)
  entry.offset = at - start
  extent = @extents.blocks()[index]
  reach = entry.offset + entry.outcome.examined
  if reach > extent.reach { @extents.set(index, Extent { ..extent, reach }) }
  @blocks[index].add(entry)
}

pub fn Memo.block_end(self, at: Size) -> Size {
  Location { index, start } = @extents.block_at(at)
  min(start + @extents.blocks()[index].size, @text_size)
}

// Discards the results that an edit could affect, and moves those that come after it.
pub fn Memo.apply(edit self, splice: Splice) {
  var first = @extents.first_reaching(splice.start)
  while first.start + @extents.blocks()[first.index].size <= splice.start and not splice.is_idle() {
    @edit_block(first.index, splice.seen_from(first.start), 0)
    first = @extents.first_reaching(splice.start)
  }

  // If the edited blocks will be very small, the next one is merged with them.
  first = @extents.block_at(splice.start)
  enough = first.start + @block_size / 2 - splice.shift()
  last = @extents.block_at(max(splice.end, min(enough, @text_size)))
  end = last.start + @extents.blocks()[last.index].size + splice.shift()

  // The first block gets the inserted text, and each loses what's deleted from it.
  var rest = splice.seen_from(first.start)
  for index in first.index..=last.index {
    own = Splice { ..rest, end: min(rest.end, @extents.blocks()[index].size) }
    @edit_block(index, own, own.shift())
    rest = Splice { start: 0, end: rest.end - own.end, new_end: 0 }
  }

  @text_size += splice.shift()
  byte_count = min(end, @text_size) - first.start
  if first.index < last.index or byte_count >= 2 * @block_size {
    @redivide(first, last.index + 1, divide(byte_count, end > @text_size, @block_size))
  }
}

fn Memo.edit_block(edit self, index: Size, splice: Splice, growth: Int) {
  edit block = @blocks[index]
  @result_count -= block.apply(splice)
  @extents.set(index, Extent { size: @extents.blocks()[index].size + growth, reach: block.reach() })
}

// Moves the results of the blocks from `first` up to `end_index` into new ones.
fn Memo.redivide(edit self, first: Location, end_index: Size, new_extents: [Extent]) {
  old_extents = copy @extents.blocks()
  old_blocks = copy @blocks[first.index..end_index]
  @extents = Extents.new(old_extents[..first.index] + new_extents + old_extents[end_index..])
  @blocks.replace_range(first.index, end_index, new_extents.map(_ => Entries.new()))

  var start = first.start
  for position, block in old_blocks {
    for entry in block.all { @store(start + entry.offset, entry) }
    start += old_extents[first.index + position].size
  }
}
