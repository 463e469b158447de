// A text's blocks, on either side of where some were last split or merged. Doing that again nearby
// doesn't move all the others.

import ./block { Block }

// Those in `after` are in reverse.
pub type Blocks { before: List<Block>, after: List<Block> = [] }

pub fn Blocks.new(take all: List<Block>) -> Blocks { Blocks { before: all } }

pub fn Blocks.count(self) -> Int { @before.size + @after.size }

pub fn Blocks.nth(self, index: Int) -> edit Block {
  if index < @before.size { @before[index] } else { @after[@count() - 1 - index] }
}

// Puts `middle` in place of the blocks from `first` up to `end`, and returns those.
pub fn Blocks.replace(edit self, first: Size, end: Size, take middle: List<Block>) -> List<Block> {
  spec added = (old middle).size

  require first <= end <= @count()
  claim @count() == (old self).count() - (end - first) + added and result.size == end - first
  claim every index, block in result { identical(block, (old self).nth(first + index)) }
  claim every index in 0..@count() {
    if index < first {
      identical(@nth(index), (old self).nth(index))
    } else if index < first + added {
      identical(@nth(index), (old middle)[index - first])
    } else {
      identical(@nth(index), (old self).nth(index - first - added + end))
    }
  }

  while @before.size != end {
    invariant @count() == (old self).count()
    invariant every index in 0..@count() { identical(@nth(index), (old self).nth(index)) }

    if @before.size < end {
      @before.push(@after.pop() else panic("the end is among the blocks"))
    } else {
      @after.push(@before.pop() else panic("the end is among the blocks"))
    }
  }

  replaced = @before.split_off(first)
  @before.append(middle)
  replaced
}
