// Finds lines and columns without counting from the start of the text each time. It remembers the
// measure of each block of text, until an edit to what that examined. Blocks pay no heed to where
// lines end, so a very long line costs no more than many short ones.

import ./location { Location, measure, origin }
import ./memo { BlockSize }
import ./unedited { Unedited }

data Measured { start: Size, end: Size, measure: Location }

// The blocks are in the text's order. Edits leave gaps between them.
pub type Lines { block_size: BlockSize, blocks: List<Measured> = [], may_have_gaps: Bool = true }

// Nothing is measured until a place is asked for.
pub fn Lines.new(block_size: BlockSize) -> Lines { Lines { block_size } }

// Moves the blocks that some edits left alone, and forgets the rest.
pub fn Lines.keep(edit self, unedited: Unedited) {
  @blocks = @blocks.filter_map(block => block.moved(unedited))
  @may_have_gaps = true
}

fn Measured.moved(self, unedited: Unedited) -> Measured? {
  size = @end - @start
  start = try unedited.new_position(@start, examined: size + 1)
  Measured { start, end: start + size, measure: @measure }
}

// Returns the location of each offset. They may come in any order.
pub fn Lines.locate(edit self, text: [u8], offsets: [Int]) -> List<Location> {
  if @may_have_gaps { @fill_gaps(text) }

  // In the text's order, no byte is counted twice, however many offsets a block has.
  var order = List.filled_by(offsets.size, index => index)
  order.sort_by_int(index => offsets[index])

  var locations = List.filled(offsets.size, origin), cursor = Cursor { blocks: @blocks }
  for index in order {
    cursor.advance(text, offsets[index])
    locations[index] = cursor.location
  }

  locations
}

fn Lines.fill_gaps(edit self, text: [u8]) {
  var all = List<Measured>()
  all.reserve(@blocks.size)
  for block in @blocks {
    measure_up_to(edit all, text, block.start, @block_size)
    all.push(block)
  }

  measure_up_to(edit all, text, text.size, @block_size)
  @blocks = all
  @may_have_gaps = false
}

// The last new block takes what's left over, or else each keystroke would add a tiny one.
fn measure_up_to(edit blocks: List<Measured>, text: [u8], goal: Size, block_size: BlockSize) {
  var start = blocks.last()?.end else 0
  while start < goal {
    end = if goal - start < 2 * block_size { goal } else { start + block_size }
    blocks.push(Measured { start, end, measure: measure(text, start, end) })
    start = end
  }
}

// Goes forward through a text. It's in the first of `blocks`, which begins at `block_location`.
type Cursor {
  blocks: [Measured],
  block_location: Location = origin,
  at: Size = 0,
  location: Location = origin,
}

fn Cursor.advance(edit self, text: [u8], goal: Size) {
  while @blocks.first() is some(block) and block.end <= goal {
    @block_location = @block_location.then(block.measure)
    @at = block.end
    @location = @block_location
    @blocks = @blocks[1..]
  }

  @location = @location.then(measure(text, @at, goal))
  @at = goal
}
