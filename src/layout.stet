// The extents of a text's blocks. They have a gap of empty ones where blocks were last split or
// merged, so doing that again nearby doesn't move all the others.

import ./extents { BlockStart, Extent, Extents, start_of, starts_after_division }

// An index here doesn't count the gap.
pub type Layout { extents: Extents, gap_start: Size, gap_size: Size, pub readonly count: Size }
  claim @gap_start <= @count and @count + @gap_size == @extents.count
  claim every index in @gap_start..@gap_start + @gap_size { @extents.blocks()[index] == Extent {} }

pub spec fn Layout.blocks(self) -> [Extent] {
  opaque

  claim result.size == @count

  @extents.blocks()[..@gap_start] + @extents.blocks()[@gap_start + @gap_size..]
}

pub fn Layout.new(blocks: [Extent], gap_size: Size = 0) -> Layout {
  claim result.blocks() == blocks and result.gap_size == gap_size

  extents = Extents.new(blocks + List.filled(gap_size, Extent {}))
  Layout { extents, gap_start: blocks.size, gap_size, count: blocks.size }
}

inline fn Layout.place_of(self, index: Size) -> Size {
  if index < @gap_start { index } else { index + @gap_size }
}

pub inline fn Layout.get(self, index: Size) -> Extent {
  require index < @count
  claim result == @blocks()[index]

  @extents.blocks()[@place_of(index)]
}

pub fn Layout.set(edit self, index: Size, extent: Extent) {
  require index < @count
  claim @blocks() == (old self).blocks().with_item_at(index, extent)

  @extents.set(@place_of(index), extent)
}

pub fn Layout.block_at(self, at: Size) -> BlockStart {
  claim if result.index < @count { result.start == start_of(@blocks(), result.index) }
  claim if result.index < @count and at < start_of(@blocks(), @count) {
    result.start <= at < result.start + @blocks()[result.index].size
  }

  proof gap_takes_no_room(self)
  @without_gap(@extents.block_at(at))
}

// Returns the first block whose results examined `at`, or else the one that it's in.
pub fn Layout.first_reaching(self, at: Size) -> BlockStart {
  claim if result.index < @count { result.start == start_of(@blocks(), result.index) }
  claim every index in 0..min(result.index, @count) {
    start_of(@blocks(), index) + @blocks()[index].length(true) <= at
  }

  proof gap_takes_no_room(self)
  @without_gap(@extents.first_reaching(at))
}

inline fn Layout.without_gap(self, block: BlockStart) -> BlockStart {
  if block.index < @gap_start { return block }
  BlockStart { ..block, index: max(@gap_start, block.index - @gap_size) }
}

// Puts `middle` in place of the blocks from `first` up to `end`.
pub fn Layout.replace(edit self, first: Size, end: Size, middle: [Extent]) {
  spec all = (old self).blocks()

  require first <= end <= @count
  claim @blocks() == all[..first] + middle + all[end..]

  if @gap_size < middle.size {
    self = Layout.new(List.filled_by(@count, index => @get(index)), @count / 2 + middle.size)
  }

  @move_gap(end)
  while @gap_start > first {
    invariant first <= @gap_start <= end and @blocks() == all[..@gap_start] + all[end..]

    @extents.set(@gap_start - 1, Extent {})
    @gap_start -= 1
    @gap_size += 1
    @count -= 1
  }

  for done, extent in middle {
    invariant @gap_start == first + done and @gap_size >= middle.size - done
    invariant @blocks() == all[..first] + middle[..done] + all[end..]

    @extents.set(@gap_start, extent)
    @gap_start += 1
    @gap_size -= 1
    @count += 1
  }
}

fn Layout.move_gap(edit self, start: Size) {
  proved require start <= @count
  claim @blocks() == (old self).blocks() and @gap_start == start and @gap_size == old @gap_size

  while @gap_start != start {
    invariant @blocks() == (old self).blocks() and @gap_size == old @gap_size

    // One block changes sides.
    index = if @gap_start < start { @gap_start } else { @gap_start - 1 }
    (extent, old_place) = (@get(index), @place_of(index))
    @extents.set(old_place, Extent {})
    @extents.set(if old_place == index { index + @gap_size } else { index }, extent)
    @gap_start += if @gap_start < start { 1 } else { -1 }
  }
}

proof fn gap_takes_no_room(layout: Layout) {
  spec all = layout.extents.blocks()
  spec gap_end = layout.gap_start + layout.gap_size

  claim every index in 0..=layout.gap_start {
    start_of(layout.blocks(), index) == start_of(all, index)
  }

  claim every index in layout.gap_start..=gap_end {
    start_of(all, index) == start_of(all, layout.gap_start)
  }

  claim every index in layout.gap_start..=layout.count {
    start_of(layout.blocks(), index) == start_of(all, index + layout.gap_size)
  }

  starts_after_division(all, layout.gap_start, gap_end, [])
}
