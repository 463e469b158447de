part of extents

spec fn is_power_of_two(number: Int) -> Bool {
  decreases max(0, number)
  claim if result { number >= 1 }

  number == 1 or number > 1 and number % 2 == 0 and is_power_of_two(number / 2)
}

spec fn is_sum_at(sums: [Extent], sum: Int) -> Bool {
  if not (0 < sum and 2 * sum + 1 < sums.size) { return false }
  (first, second) = (sums[2 * sum], sums[2 * sum + 1])
  sums[sum].size == first.size + second.size
    and sums[sum].reach == max(first.reach, first.size + second.reach)
}

// Whether a sum is over the `width` leaves from `low`.
spec fn Extents.covers(self, sum: Int, low: Int, width: Int) -> Bool {
  opaque

  claim if result { sum >= 1 and width >= 1 and 0 <= low <= @first_leaf - width }

  sum >= 1
    and is_power_of_two(width)
    and 0 <= low <= @first_leaf - width
    and sum * width == @first_leaf + low
}

proof fn halves_are_covered(extents: Extents, sum: Int, low: Int, width: Int) {
  require extents.covers(sum, low, width)
  claim if sum < extents.first_leaf {
    width % 2 == 0
      and extents.covers(2 * sum, low, width / 2)
      and extents.covers(2 * sum + 1, low + width / 2, width / 2)
  } else {
    width == 1 and sum == extents.first_leaf + low
  }
}

proof fn sum_is_right(extents: Extents, sum: Int, low: Int, width: Int) {
  spec leaves = extents.sums[extents.first_leaf..]

  require extents.covers(sum, low, width)
  decreases width

  claim sum < extents.sums.size
    and extents.sums[sum].size == start_of(leaves, low + width) - start_of(leaves, low)
  claim every index in low..low + width {
    start_of(leaves, index) + leaves[index].size <= start_of(leaves, low + width)
      and start_of(leaves, index) + leaves[index].reach
        <= start_of(leaves, low) + extents.sums[sum].reach
  }

  halves_are_covered(extents, sum, low, width)
  if sum < extents.first_leaf {
    sum_is_right(extents, 2 * sum, low, width / 2)
    sum_is_right(extents, 2 * sum + 1, low + width / 2, width / 2)
  }
}

pub proof fn next_start(blocks: [Extent], index: Int) {
  require 0 <= index < blocks.size
  claim start_of(blocks, index + 1) == start_of(blocks, index) + blocks[index].size
}

pub proof fn starts_rise(blocks: [Extent], index: Int, later: Int) {
  require 0 <= index <= later <= blocks.size
  claim start_of(blocks, index) <= start_of(blocks, later)
}

pub proof fn starts_after_set(blocks: [Extent], changed: Int, extent: Extent) {
  require 0 <= changed < blocks.size
  claim every index in 0..=blocks.size {
    start_of(blocks.with_item_at(changed, extent), index)
      == start_of(blocks, index)
        + if index > changed { extent.size - blocks[changed].size } else { 0 }
  }
}

// Dividing some blocks in another way doesn't move the others.
pub proof fn starts_after_division(blocks: [Extent], first: Int, end: Int, middle: [Extent]) {
  spec divided = blocks[..first] + middle + blocks[end..]

  require 0 <= first <= end <= blocks.size
  require middle.sum(block => block.size) == start_of(blocks, end) - start_of(blocks, first)

  claim every index in 0..=first { start_of(divided, index) == start_of(blocks, index) }
  claim every index in first + middle.size..=divided.size {
    start_of(divided, index) == start_of(blocks, index - first - middle.size + end)
  }
}
