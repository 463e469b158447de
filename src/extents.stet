// Where each block of a text starts, and how far its results have examined. It's a tree of sums, so
// a block can grow or shrink without a visit to each one after it.

part proofs/extents

// Both count from the start of a block, or of several in a row.
pub data Extent { size: Size = 0, reach: Size = 0 }

fn Extent.then(self, next: Extent) -> Extent {
  Extent { size: @size + next.size, reach: max(@reach, @size + next.reach) }
}

// The root is at 1, the halves of n are at 2n and 2n + 1, and the blocks begin at `first_leaf`.
pub type Extents { sums: List<Extent>, first_leaf: Size, pub readonly count: Size }
  claim @sums.size == 2 * @first_leaf and @count <= @first_leaf and is_power_of_two(@first_leaf)
  claim every sum in 1..@first_leaf { is_sum_at(@sums, sum) }

// Where a block starts. One past the last is the end of them all.
pub spec fn start_of(blocks: [Extent], index: Int) -> Int {
  opaque

  claim result >= 0 and (index > 0 or result == 0)

  blocks[..max(0, min(index, blocks.size))].sum(block => block.size)
}

pub fn Extents.new(blocks: [Extent]) -> Extents {
  claim result.blocks() == blocks

  var first_leaf: Size = 1
  while first_leaf < blocks.size { first_leaf *= 2 }

  var sums = List.filled(2 * first_leaf, Extent {})
  sums[first_leaf..first_leaf + blocks.size].copy_from(blocks)
  for sum in reverse 1..first_leaf { sums[sum] = sums[2 * sum].then(sums[2 * sum + 1]) }

  Extents { sums, first_leaf, count: blocks.size }
}

pub fn Extents.blocks(self) -> [Extent] { @sums[@first_leaf..@first_leaf + @count] }

pub fn Extents.set(edit self, index: Size, extent: Extent) {
  require index < @count
  claim @blocks() == (old self).blocks().with_item_at(index, extent)

  var sum = @first_leaf + index
  @sums[sum] = extent
  while sum > 1 {
    invariant every other in 1..@first_leaf { other == sum / 2 or is_sum_at(@sums, other) }

    sum /= 2
    @sums[sum] = @sums[2 * sum].then(@sums[2 * sum + 1])
  }
}

pub data BlockStart { index: Size, start: Size }

pub fn Extents.block_at(self, at: Size) -> BlockStart {
  claim if result.index < @count { result.start == start_of(@blocks(), result.index) }
  claim if result.index < @count and at < start_of(@blocks(), @count) {
    result.start <= at < result.start + @blocks()[result.index].size
  }

  @first_past(at, false)
}

// Returns the first block whose results examined `at`, or else the one that it's in.
pub fn Extents.first_reaching(self, at: Size) -> BlockStart {
  claim if result.index < @count { result.start == start_of(@blocks(), result.index) }
  claim every index in 0..min(result.index, @count) {
    start_of(@blocks(), index) + @blocks()[index].length(true) <= at
  }

  @first_past(at, true)
}

pub fn Extent.length(self, with_reach: Bool) -> Size {
  if with_reach { max(@size, @reach) } else { @size }
}

inline fn Extents.first_past(self, at: Size, with_reach: Bool) -> BlockStart {
  claim if result.index < @count { result.start == start_of(@blocks(), result.index) <= at }
  claim if result.index < @count and at < start_of(@blocks(), @count) and not with_reach {
    at < result.start + @blocks()[result.index].size
  }

  claim every index in 0..min(result.index, @count) {
    start_of(@blocks(), index) + @blocks()[index].length(with_reach) <= at
  }

  spec leaves = @sums[@first_leaf..]
  spec var low = 0
  spec var width: Int = @first_leaf
  var sum = 1, start: Size = 0
  while sum < @first_leaf {
    invariant @covers(sum, low, width) and start == start_of(leaves, low) <= at
    invariant every index in 0..low {
      start_of(leaves, index) + leaves[index].length(with_reach) <= at
    }

    invariant with_reach or at < start_of(leaves, low + width) or low + width == @first_leaf

    sum *= 2
    spec width /= 2
    proof sum_is_right(self, sum, low, width)
    if start + @sums[sum].length(with_reach) <= at {
      start += @sums[sum].size
      sum += 1
      spec low += width
    }
  }

  proof halves_are_covered(self, sum, low, width)
  prove every index in 0..=@count { start_of(leaves, index) == start_of(@blocks(), index) }
  BlockStart { index: sum - @first_leaf, start }
}
