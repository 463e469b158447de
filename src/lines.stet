// Finds lines and columns without counting from the start of the text each time. It remembers the
// measure of each block of text, until an edit to what that examined. Blocks pay no heed to where
// lines end, so a very long line costs no more than many short ones.

import ./location { Location, measure, measure_is_local, measures_join, origin }
import ./memo { BlockSize }
import ./unedited { Unedited }

data Measured { start: Size, end: Size, measure: Location }

// The blocks are in the text's order. Edits leave gaps between them.
pub type Lines { block_size: BlockSize, blocks: List<Measured> = [], may_have_gaps: Bool = true }

// Whether each block has the measure that a fresh count would give.
pub spec fn Lines.are_true(self, text: [u8]) -> Bool { are_measured(@blocks, text) }

spec fn are_measured(blocks: [Measured], text: [u8]) -> Bool {
  every block in blocks { block.is_true(text) }
}

spec fn Measured.is_true(self, text: [u8]) -> Bool { @measure.measures(text, @start, @end) }

// Nothing is measured until a place is asked for.
pub fn Lines.new(block_size: BlockSize) -> Lines { Lines { block_size } }

// Moves the blocks that some edits left alone, and forgets the rest.
pub fn Lines.keep(edit self, unedited: Unedited) {
  claim every old_text: List<u8> {
    every text: List<u8> {
      if (old self).are_true(old_text) and unedited.is_in(old_text, text) { @are_true(text) }
    }
  }

  @blocks = @blocks.filter_map(block => block.moved(unedited))
  @may_have_gaps = true
}

fn Measured.moved(self, unedited: Unedited) -> Measured? {
  claim every old_text: List<u8> {
    every text: List<u8> {
      if @is_true(old_text) and unedited.is_in(old_text, text) and result is some(block) {
        block.is_true(text)
      }
    }
  } by {
    if @is_true(old_text) and unedited.is_in(old_text, text) and result is some(block) {
      measure_is_local(old_text, @start, text, block.start, @end - @start)
    }
  }

  size = @end - @start
  start = try unedited.new_position(@start, examined: size + 1)
  Measured { start, end: start + size, measure: @measure }
}

// Returns the location of each offset. They may come in any order.
pub fn Lines.locate(edit self, text: [u8], offsets: [Int]) -> List<Location> {
  require (@blocks.last()?.end else 0) <= text.size, offsets.all(at => 0 <= at <= text.size)
  proved require @are_true(text)
  claim @are_true(text) and result.size == offsets.size
  claim every index, location in result { location.is_at(text, offsets[index]) }

  if @may_have_gaps { @fill_gaps(text) }

  // In the text's order, no byte is counted twice, however many offsets a block has.
  var order = List.filled_by(offsets.size, index => index)
  order.sort_by_int(index => offsets[index])

  var locations = List.filled(offsets.size, origin), counter = LineCounter { blocks: @blocks }
  for done, index in order {
    invariant every earlier in order[..done] { locations[earlier].is_at(text, offsets[earlier]) }

    counter.advance(text, offsets[index])
    locations[index] = counter.location
  }

  locations
}

fn Lines.fill_gaps(edit self, text: [u8]) {
  proved require @are_true(text)
  claim @are_true(text)

  var all = List<Measured>()
  all.reserve(@blocks.size)
  for block in @blocks {
    // A small gap takes in the block after it, so that it doesn't stay as a tiny one.
    if 0 < block.start - (all.last()?.end else 0) < @block_size { continue }

    measure_up_to(edit all, text, block.start, @block_size)
    all.push(block)
  }

  measure_up_to(edit all, text, text.size, @block_size)
  @blocks = all
  @may_have_gaps = false
}

// The last new block takes what's left over, or else each keystroke would add a tiny one.
fn measure_up_to(edit blocks: List<Measured>, text: [u8], goal: Size, block_size: BlockSize) {
  proved require are_measured(blocks, text)
  claim are_measured(blocks, text)

  var start = blocks.last()?.end else 0
  while start < goal {
    end = if goal - start < 2 * block_size { goal } else { start + block_size }
    blocks.push(Measured { start, end, measure: measure(text, start, end) })
    start = end
  }
}

// Goes forward through a text. It's in the first of `blocks`, which begins at `block_location`.
type LineCounter {
  blocks: [Measured],
  block_start: Size = 0,
  block_location: Location = origin,
  at: Size = 0,
  location: Location = origin,
}

spec fn LineCounter.is_true(self, text: [u8]) -> Bool {
  are_measured(@blocks, text)
    and @block_location.is_at(text, @block_start)
    and @location.is_at(text, @at)
}

fn LineCounter.advance(edit self, text: [u8], goal: Size) {
  proved require @is_true(text)
  claim @is_true(text) and @at == goal

  while @blocks.first() is some(block) and block.end <= goal {
    if block.start != @block_start { panic("the blocks cover the text in order") }
    proof measures_join(text, 0, block.start, block.end)
    @block_start = block.end
    @block_location = @block_location.then(block.measure)
    @at = block.end
    @location = @block_location
    @blocks = @blocks[1..]
  }

  proof if @at <= goal { measures_join(text, 0, @at, goal) }
  @location = @location.then(measure(text, @at, goal))
  @at = goal
}
