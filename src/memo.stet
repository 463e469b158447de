// The remembered results, by key and position.
//
// The text is divided into blocks, and each result is kept in the block where it starts, by its
// offset there. So an edit only changes the blocks that it falls in, and any earlier one in which
// something examined that far. The end of the text is one more position in the last block.

import ./block { Block }
import ./entries { Entry }
import ./extents { Extent, Extents, Location }
import ./forest { Piece }
import ./pages { no_page }
import ./shorts { Short, max_examined }
import ./splice { Splice }

pub type BlockSize = Size where it >= 1

pub type Memo {
  // The block that `seek` went to is moved out of the list, so that it's quicker to reach.
  pub readonly block: Block = Block.new(),
  blocks: List<Block>,
  extents: Extents,
  block_size: BlockSize,
  text_size: Int,
  pub readonly result_count: Int = 0,
  pub readonly revision: Int = 0,  // This is 0 for the first parse, and rises between parses.
  current: Location = Location { index: 0, start: 0 },
  draft_users: List<Int> = [],  // The blocks with results whose nodes are in the builder's draft.
}

pub fn Memo.new(text_size: Int, block_size: BlockSize) -> Memo {
  extents = divide(text_size, true, block_size)
  Memo {
    blocks: extents.map(_ => Block.new()),
    extents: Extents.new(extents),
    block_size,
    text_size,
  }
}

// Makes at least one block. The last takes any remainder, so that none is needlessly small.
fn divide(byte_count: Int, ends_text: Bool, block_size: BlockSize) -> List<Extent> {
  var extents = List.filled(max(0, byte_count / block_size - 1), Extent { size: block_size })
  extents.push(Extent { size: byte_count - extents.size * block_size + Int(ends_text) })
  extents
}

// From now on, all the results so far count as kept from an earlier parse.
pub fn Memo.begin_revision(edit self) {
  @revision += 1
  @enter(@current)
}

// Goes to the block that a position is in, and returns its offset there.
pub inline fn Memo.seek(edit self, at: Int) -> Int {
  offset = at - @current.start
  if 0 <= offset < @block.marks.size { offset } else { @enter_block_at(at) }
}

fn Memo.nth(self, index: Int) -> edit Block {
  if index == @current.index { @block } else { @blocks[index] }
}

fn Memo.enter_block_at(edit self, at: Int) -> Int {
  @enter(@extents.block_at(at))
  at - @current.start
}

fn Memo.enter(edit self, location: Location) {
  index = location.index
  size = @size_of(index)

  // The first parse fills the blocks in order, so it can judge by the last and trim the one before.
  var expected_count = size
  if @revision == 0 and index >= 2 and @nth(index).marks.is_empty() {
    expected_count = @nth(index - 1).shorts.slots.size * 3 / 2
    @nth(index - 2).trim()
  }

  if index != @current.index {
    swap(edit @block, edit @blocks[@current.index])
    swap(edit @block, edit @blocks[index])
  }

  @block.enter(@revision, size, expected_count)
  @current = location
}

fn Memo.locate(edit self, at: Int) -> Location {
  _ = @seek(at)
  @current
}

fn Memo.size_of(self, index: Int) -> Int { @extents.blocks()[index].size }

pub inline fn Memo.marks_at(edit self, at: Int) -> u32 {
  offset = @seek(at)
  @block.marks[offset]
}

pub inline fn Memo.block_end(edit self, at: Int) -> Int {
  _ = @seek(at)
  min(@current.start + @block.marks.size, @text_size)
}

// This doesn't look among the short results.
pub fn Memo.get(edit self, key: u32, at: Int) -> Entry? {
  offset = @seek(at)
  @block.entry(key, offset)
}

pub fn Memo.put(edit self, at: Int, take entry: Entry) {
  if entry.joined is none { @result_count += 1 }

  entry.offset = @seek(at)
  extent = @extents.blocks()[@current.index]
  reach = entry.offset + entry.outcome.examined
  if reach > extent.reach { @extents.set(@current.index, Extent { ..extent, reach }) }
  @block.add_entry(entry)
}

// The offset is from `seek`, and the block has to have room.
pub inline fn Memo.put_short(edit self, offset: Int, short: Short) {
  @result_count += 1
  @block.add_short(offset, short)
}

// Adds results that are only marks, or else counts `uses` of them as reused. Returns false, and
// does nothing, if they have to be worked out one at a time.
pub inline fn Memo.put_marks(edit self, at: Int, marks: u32, uses: u16, edit reused: Int) -> Bool {
  offset = @seek(at)
  if @block.has_kept_all(offset, marks) {
    reused += uses
  } else {
    @result_count += @block.add_marks(offset, marks) else return false
  }

  true
}

// Returns what the current block calls the builder's draft, or none if it has too many pages.
pub inline fn Memo.draft_number(edit self) -> u8? {
  number = @block.pages.draft_number
  if number != no_page { number } else { @number_draft() }
}

fn Memo.number_draft(edit self) -> u8? {
  number = try @block.pages.number_draft()
  @draft_users.push(@current.index)
  number
}

pub fn Memo.seal_draft(edit self, page: Frozen<Piece>) {
  while @draft_users.pop() is some(index) { @nth(index).pages.seal_draft(page) }
}

// Discards the results that an edit could affect, and moves those that come after it.
pub fn Memo.apply_all(edit self, splices: [Splice]) {
  var barrier = 0
  for splice in splices {
    @apply(splice, barrier)
    if not splice.is_idle() { barrier = splice.start }
  }
}

// No result may have examined both sides of `barrier`, so the search can stop there.
fn Memo.apply(edit self, splice: Splice, barrier: Int = 0) {
  first = @locate(splice.start)
  if not splice.is_idle() { @discard_reaching(splice, first, barrier) }

  // If the edited blocks will be very small, the next one is merged with them.
  enough = first.start + @block_size / 2 - splice.shift()
  last = @locate(max(splice.end, min(enough, @text_size)))
  end = last.start + @size_of(last.index) + splice.shift()

  // The first block gets the inserted text, and each loses what's deleted from it.
  var rest = splice.seen_from(first.start)
  for index in first.index..=last.index {
    size = @size_of(index)
    own = Splice { ..rest, end: min(rest.end, size) }
    @nth(index).enter(@revision, size, 0)
    @result_count -= @nth(index).edit_offsets(own)
    @measure(index)
    rest = Splice { start: 0, end: rest.end - own.end, new_end: 0 }
  }

  @enter(first)
  @text_size += splice.shift()
  byte_count = min(end, @text_size) - first.start
  if first.index < last.index or byte_count >= 2 * @block_size {
    @redivide(first, last.index + 1, divide(byte_count, end > @text_size, @block_size))
  }
}

// Discards what starts before the edit and examined it, apart from the long results in its block.
fn Memo.discard_reaching(edit self, splice: Splice, edited: Location, barrier: Int) {
  loop {
    Location { index, start } = @extents.first_reaching(splice.start)
    if index == edited.index { break }
    @result_count -= @nth(index).edit_entries(splice.seen_from(start))
    @measure(index)
  }

  earliest = max(splice.start - max_examined + 1, if barrier <= splice.start { barrier } else { 0 })
  var end = edited.start + @size_of(edited.index)
  for index in reverse 0..=edited.index {
    if end <= earliest { break }
    end -= @size_of(index)
    @result_count -= @nth(index).discard_shorts_reaching(earliest - end, splice.start - end)
  }
}

fn Memo.measure(edit self, index: Int) {
  block = @nth(index)
  @extents.set(index, Extent { size: block.marks.size, reach: block.entries.reach() })
}

// Moves the results of the blocks from `first` up to `end_index` into new ones.
fn Memo.redivide(edit self, first: Location, end_index: Int, new_extents: [Extent]) {
  all = @extents.blocks()
  @extents = Extents.new(all[..first.index] + new_extents + all[end_index..])

  old_blocks = List.filled_by(
    end_index - first.index,
    index => replace(edit @nth(first.index + index), Block.new()),
  )
  @blocks.replace_range(first.index, end_index, new_extents.map(_ => Block.new()))

  result_count = @result_count
  var start = first.start
  for block in old_blocks {
    for offset in 0..block.marks.size {
      if block.marks[offset] == 0 { continue }
      new_offset = @seek(start + offset)
      @block.set_marks(new_offset, block.marks[offset])
      block.shorts.each_at(offset, short => @put_moved(start + offset, short, block))
    }

    for entry in block.entries.all { @put(start + entry.offset, entry) }
    start += block.marks.size
  }

  @result_count = result_count
}

// A short result becomes a long one if its new block has no room for it.
fn Memo.put_moved(edit self, at: Int, short: Short, old_block: Block) {
  offset = @seek(at)
  if @block.shorts.has_room() {
    if short.page == no_page { return @put_short(offset, short) }

    page = old_block.pages.get(short.page) else panic("a parse seals its last draft")
    if @block.pages.number(page) is some(number) {
      return @put_short(offset, Short { ..short, page: number })
    }
  }

  @put(at, Entry { key: short.key, outcome: old_block.outcome_of(short), revision: @revision })
}
