// Where each block of a text starts, and how far its results have examined. It's a tree of sums, so
// a block can grow or shrink without a visit to each one after it.

// Both count from the start of a block, or of several in a row.
pub data Extent { size: Size = 0, reach: Size = 0 }

fn Extent.then(self, next: Extent) -> Extent {
  Extent { size: @size + next.size, reach: max(@reach, @size + next.reach) }
}

// The root is at 1, the halves of n are at 2n and 2n + 1, and the blocks begin at `first_leaf`.
pub type Extents { sums: List<Extent>, first_leaf: Size, count: Size }

pub fn Extents.new(blocks: [Extent]) -> Extents {
  var first_leaf: Size = 1
  while first_leaf < blocks.size { first_leaf *= 2 }

  var sums = List.filled(2 * first_leaf, Extent {})
  sums[first_leaf..first_leaf + blocks.size].copy_from(blocks)
  for sum in reverse 1..first_leaf { sums[sum] = sums[2 * sum].then(sums[2 * sum + 1]) }
  Extents { sums, first_leaf, count: blocks.size }
}

pub fn Extents.blocks(self) -> [Extent] { @sums[@first_leaf..@first_leaf + @count] }

pub fn Extents.set(edit self, index: Size, extent: Extent) {
  var sum = @first_leaf + index
  @sums[sum] = extent
  while sum > 1 {
    sum /= 2
    @sums[sum] = @sums[2 * sum].then(@sums[2 * sum + 1])
  }
}

pub data Location { index: Size, start: Size }

pub fn Extents.block_at(self, at: Size) -> Location { @first_past(at, extent => extent.size) }

// Returns the first block whose results examined `at`, or else the one that it's in.
pub fn Extents.first_reaching(self, at: Size) -> Location {
  @first_past(at, extent => max(extent.size, extent.reach))
}

fn Extents.first_past(self, at: Size, length: fn(Extent) -> Size) -> Location {
  var sum = 1, start: Size = 0
  while sum < @first_leaf {
    sum *= 2
    if start + length(@sums[sum]) <= at {
      start += @sums[sum].size
      sum += 1
    }
  }

  Location { index: sum - @first_leaf, start }
}
