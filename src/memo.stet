// The remembered results, by key and position. forms.stet says how each is kept and found.
//
// The text is divided into blocks, and each result is kept in the block where it starts, by its
// offset there. So an edit only changes the blocks that it falls in, and any earlier one in which
// something examined that far. The end of the text is one more position in the last block.

part forms, proofs/memo

import ./automaton { Automaton }
import ./block {
  Block, block_stays_in, early_shorts_end, is_part_of, short_is_in, start_after,
  untouched_block_is_in,
}
import ./blocks { Blocks }
import ./entries { Entry }
import ./extents {
  BlockStart, Extent, next_start, start_of, starts_after_division, starts_after_set, starts_rise,
}
import ./forest { Piece }
import ./gist { Gist }
import ./glance { Move }
import ./layout { Layout }
import ./ledger { Fact, Ledger, Scope }
import ./marks { LevelKeys, mark_of, shared_mark }
import ./misses { Miss, mismatch_fact }
import ./outcome { Outcome }
import ./pages { no_page }
import ./program { Program }
import ./settled { KeySets, Visit, empty_set }
import ./shorts { Short, key_count, max_examined }
import ./splice { Splice }
import ./stored { Stored }

pub type BlockSize = Size where it >= 1

pub type Memo {
  // The block that `seek` went to is moved out of the list, so that it's quicker to reach.
  pub readonly block: Block = Block.new(),
  blocks: Blocks,
  layout: Layout,
  pub readonly block_size: BlockSize,
  pub readonly levels: LevelKeys,
  is_wide: Bool,
  key_sets: KeySets = KeySets.new(),
  pub readonly text_size: Int,
  pub readonly result_count: Int = 0,  // This leaves out shortcuts, and the results of levels.
  pub readonly revision: Int = 0,      // This is 0 for the first parse, and rises between parses.
  current: BlockStart = BlockStart { index: 0, start: 0 },
  draft_users: List<Int> = [],  // The blocks with results whose nodes are in the builder's draft.
  pub readonly ledger: ProofOnly<Ledger> = proof_only(Ledger { facts: [], pages: [], draft: [] }),
}
  claim @current.index < @blocks.count() == @layout.count

// Whether every result that it has is in its ledger, at the right position. So none has outlived an
// edit to what it examined.
pub spec fn Memo.is_sound(self) -> Bool {
  opaque

  claim if result { @block.is_in(@scope()) }

  @has_sound_blocks() and @current.start == @start_at(@current.index)
}

// For the block that `seek` went to.
pub spec fn Memo.scope(self) -> Scope { Scope { ledger: @ledger, start: @current.start } }

// Whether it's sound, and has only changed in ways that its ledger doesn't show.
pub spec fn Memo.is_like(self, earlier: Memo) -> Bool { @is_sound() and @ledger == earlier.ledger }

pub fn Memo.new(
  text_size: Int,
  block_size: BlockSize,
  levels: LevelKeys,
  is_wide: Bool = false,
) -> Memo {
  claim result.is_sound() and result.ledger == Ledger { facts: [], pages: [], draft: [] }

  extents = divide(text_size, true, block_size)
  prove start_of(extents, extents.size) == text_size + 1
  Memo {
    blocks: Blocks.new(extents.map(_ => Block.new())),
    layout: Layout.new(extents),
    block_size,
    levels,
    is_wide,
    text_size,
  }
}

// Makes at least one block. The last takes any remainder, so that none is needlessly small.
fn divide(byte_count: Int, ends_text: Bool, block_size: BlockSize) -> List<Extent> {
  claim result.size > 0 and result.sum(block => block.size) == byte_count + Int(ends_text)

  var extents = List.filled(max(0, byte_count / block_size - 1), Extent { size: block_size })
  extents.push(Extent { size: byte_count - extents.size * block_size + Int(ends_text) })
  extents
}

// From now on, all the results so far count as kept from an earlier parse.
pub fn Memo.begin_revision(edit self) {
  proved require @is_sound()
  claim @is_like(old self)

  @revision += 1
  @enter(@current)
}

pub inline fn Memo.is_reparse(self) -> Bool { @revision > 0 }

// Goes to the block that a position is in, and returns its offset there.
pub inline fn Memo.seek(edit self, at: Int) -> Int {
  proved require @is_sound()
  claim @is_like(old self)
  claim result == at - @scope().start and @text_size == old @text_size and @has_drafts_of(old self)
  claim if at <= @text_size { 0 <= result < @size_at(@current.index) }
  claim identical(@layout, old @layout)

  offset = at - @current.start
  if 0 <= offset < @block.marks.size { offset } else { @enter_block_at(at) }
}

fn Memo.nth(self, index: Int) -> edit Block {
  if index == @current.index { @block } else { @blocks.nth(index) }
}

fn Memo.enter_block_at(edit self, at: Int) -> Int {
  proved require @is_sound()
  claim @is_like(old self)
  claim result == at - @scope().start and @text_size == old @text_size and @has_drafts_of(old self)
  claim if at <= @text_size { 0 <= result < @size_at(@current.index) }
  claim identical(@layout, old @layout)

  @enter(@layout.block_at(at))
  at - @current.start
}

fn Memo.enter(edit self, target: BlockStart) {
  proved require @has_sound_blocks()
  proved require if target.index < @blocks.count() { target.start == @start_at(target.index) }
  claim @is_like(old self) and @current == target and @has_drafts_of(old self)
  claim @text_size == old @text_size and identical(@layout, old @layout)

  index = target.index
  size = @size_of(index)

  // The first parse fills the blocks in order, so it can judge by the last and trim the one before.
  var expected_count = size
  if @revision == 0 and index >= 2 and @nth(index).marks.is_empty() {
    expected_count = @nth(index - 1).shorts.slots.size * 3 / 2
    @nth(index - 2).trim()
  }

  if index != @current.index {
    swap(edit @block, edit @blocks.nth(@current.index))
    swap(edit @block, edit @blocks.nth(index))
  }

  @block.enter(@revision, size, expected_count)
  @current = target
  prove every other in 0..@blocks.count() { @is_sound_at(other) }
}

fn Memo.seek_block(edit self, at: Int) -> BlockStart {
  proved require @is_sound()
  claim @is_like(old self)
  claim result == @current and result.start == @start_at(result.index) and @has_drafts_of(old self)
  claim if at <= @text_size { result.start <= at < result.start + @size_at(result.index) }
  claim @text_size == old @text_size and identical(@layout, old @layout)

  _ = @seek(at)
  @current
}

fn Memo.size_of(self, index: Int) -> Int { @layout.get(index).size }

pub inline fn Memo.marks_at(edit self, at: Int) -> u32 {
  proved require @is_sound()
  claim @is_like(old self)

  offset = @seek(at)
  @block.marks[offset]
}

pub inline fn Memo.block_start(edit self, at: Int) -> Int {
  proved require @is_sound()
  claim @is_like(old self)

  at - @seek(at)
}

// This and the next are for the block that `seek` went to.
pub inline fn Memo.block_end(self) -> Int { min(@current.start + @block.marks.size, @text_size) }

// Returns the position of the kept stretch that a new one should end at, if it starts at `offset`.
pub inline fn Memo.next_landmark(edit self, key: u32, offset: Int) -> Int? {
  proved require @is_sound()
  claim @is_like(old self)

  if not @is_reparse() { return none }

  spec before = self
  landmark = @block.next_landmark(key, offset)
  proof one_block_changes(before, self, @current.index)
  @current.start + try landmark
}

// This only looks among the entries.
pub fn Memo.get(edit self, key: u32, at: Int) -> Entry? {
  proved require @is_sound()
  claim @is_like(old self)
  claim if result is some(entry) { entry.key == key and @ledger.has(entry.fact(at)) }

  offset = @seek(at)
  @block.entry(key, offset)
}

// Like `get`, but passes over any that examined the byte at `end`. A shortcut may have, though the
// first of its stretches didn't.
pub fn Memo.get_within(edit self, key: u32, at: Int, end: Int) -> Entry? {
  proved require @is_sound()
  claim @is_like(old self)
  claim if result is some(entry) {
    entry.key == key and @ledger.has(entry.fact(at)) and at + entry.outcome.examined <= end
  }

  latest = try @get(key, at)
  if at + latest.outcome.examined <= end { return latest }
  offset = @seek(at)
  @block.entry_within(key, offset, end - at)
}

pub fn Memo.put(edit self, at: Int, take entry: Entry) {
  proved require @is_sound() and entry.outcome.examined > 0
  claim @is_sound() and @ledger == (old @ledger).with_fact(entry.fact(at))

  @result_count += Int(entry.is_counted(@levels))
  @record(proof_only(@ledger.with_fact(entry.fact(at))))
  @store(at, entry)
}

fn Memo.store(edit self, at: Int, take entry: Entry) {
  proved require @is_sound() and entry.outcome.examined > 0 and @ledger.has(entry.fact(at))
  claim @is_like(old self) and @text_size == old @text_size and @has_drafts_of(old self)

  entry.offset = @seek(at)
  spec before = self
  extent = @layout.get(@current.index)
  reach = entry.offset + entry.outcome.examined
  if reach > extent.reach {
    longer = Extent { ..extent, reach }
    proof starts_after_set(@layout.blocks(), @current.index, longer)
    @layout.set(@current.index, longer)
  }

  @block.add_entry(entry, proof_only(before.scope()))
  proof one_block_changes(before, self, @current.index)
}

// Returns what the current block calls the builder's draft, or none if it has too many pages.
pub inline fn Memo.draft_number(edit self) -> u8? {
  proved require @is_sound()
  claim @is_like(old self) and @scope() == (old self).scope()
  claim if result is some(number) { number == @block.pages.draft_number and number != no_page }

  number = @block.pages.draft_number
  if number != no_page { number } else { @number_draft() }
}

fn Memo.number_draft(edit self) -> u8? {
  proved require @block.pages.draft_number == no_page
  proved require @is_sound()
  claim @is_like(old self) and @scope() == (old self).scope()
  claim if result is some(number) { number == @block.pages.draft_number and number != no_page }

  number = @block.number_draft()
  if number is not none { @draft_users.push(@current.index) }
  number
}

pub fn Memo.seal_draft(edit self, page: Frozen<Piece>) {
  spec pages = old @ledger.pages + [page.sheet]

  proved require @is_sound()
    and page.is_among_with_sources(pages)
    and @ledger.draft.is_prefix_of(page.sheet.contents)
  claim @is_sound() and @ledger == Ledger { ..old @ledger, pages, draft: [] }

  @record(proof_only(Ledger { ..@ledger, pages }))
  while @draft_users.last() is some(index) {
    invariant @is_sound() and @ledger == Ledger { ..old @ledger, pages }

    spec before = self
    scope: ProofOnly<Scope> = proof_only(@scope_at(index))
    @nth(index).seal_draft(page, scope)
    _ = @draft_users.pop()
    proof one_block_changes(before, self, index)
  }

  @record(proof_only(Ledger { ..@ledger, draft: [] }))
}

// Discards the results that an edit could affect, and moves those that come after it.
pub fn Memo.apply_all(edit self, splices: [Splice]) {
  proved require @is_sound()
  claim @is_sound() and @ledger == (old @ledger).after_all(splices)

  var barrier: Size = 0
  for done, splice in splices {
    invariant @is_sound() and @ledger == (old @ledger).after_all(splices[..done])

    // An edit discards every result that crosses its start, so the next can stop searching there.
    invariant barrier == 0 or not @ledger.crosses(barrier)

    @apply(splice, barrier)
    if not splice.is_idle() { barrier = splice.start }
  }
}

// No result has examined both sides of `barrier`, so the search can stop there.
fn Memo.apply(edit self, splice: Splice, barrier: Size = 0) {
  require splice.end <= @text_size and @draft_users.is_empty()
  proved require @is_sound() and (barrier == 0 or not @ledger.crosses(barrier))
  claim @is_sound() and @ledger == (old @ledger).after(splice)

  first = @seek_block(splice.start)

  // If the edited blocks will be very small, the next one is merged with them.
  enough = first.start + @block_size / 2 - splice.shift()
  last = @seek_block(max(splice.end, min(enough, @text_size)))
  end = last.start + @size_of(last.index) + splice.shift()
  proof {
    next_start(@layout.blocks(), last.index)
    starts_rise(@layout.blocks(), last.index + 1, @blocks.count())
    if last.index < first.index { starts_rise(@layout.blocks(), last.index + 1, first.index) }
  }

  if not splice.is_idle() {
    @discard_entries_reaching(splice, first)
    @discard_shorts_reaching(splice.start, first, barrier)
  }

  @edit_blocks(splice, first, last.index)
  @enter(first)
  byte_count = min(end, @text_size) - first.start
  if first.index < last.index or byte_count >= 2 * @block_size {
    @redivide(first, last.index + 1, divide(byte_count, end > @text_size, @block_size))
  }
}

// Discards the long results that start in a block before the edit's, and examined the edit.
fn Memo.discard_entries_reaching(edit self, splice: Splice, edited: BlockStart) {
  proved require @is_sound() and @is_in_block(splice.start, edited)
  claim @is_like(old self)
    and @has_layout_of(old self)
    and @entries_end_by(splice.start, edited.index)

  loop {
    invariant @is_like(old self) and @has_layout_of(old self)

    BlockStart { index, start } = @layout.first_reaching(splice.start)
    if index == edited.index { break }

    spec before = self
    proof {
      block_is_sound(self, index)
      starts_rise(@layout.blocks(), index + 1, edited.index)
    }

    scope: ProofOnly<Scope> = proof_only(@scope_at(index))
    @result_count -= @nth(index).discard_entries_reaching(splice.seen_from(start), @levels, scope)
    @measure(index, @size_of(index))
    proof one_block_changes(before, self, index)
  }

  prove every index in 0..edited.index {
    @block_at(index).entries_end_by(splice.start - @start_at(index))
  }
}

// Discards the short results that start before a byte, and examined it.
fn Memo.discard_shorts_reaching(edit self, at: Size, edited: BlockStart, barrier: Size) {
  proved require @is_sound()
    and @is_in_block(at, edited)
    and (barrier == 0 or not @ledger.crosses(barrier))
  proved require @entries_end_by(at, edited.index)
  claim @is_like(old self) and @has_layout_of(old self) and @entries_end_by(at, edited.index)
  claim @shorts_end_by(at, 0, edited.index)

  earliest = max(at - max_examined + 1, if barrier <= at { barrier } else { 0 })
  var index = edited.index + 1, end = edited.start + @size_of(edited.index)
  proof next_start(@layout.blocks(), edited.index)
  while end > earliest {
    invariant @is_like(old self) and @has_layout_of(old self) and @entries_end_by(at, edited.index)
    invariant 0 <= index <= edited.index + 1
      and end == @start_at(index)
      and @shorts_end_by(at, index, edited.index)

    index -= 1
    end -= @size_of(index)
    spec before = self
    proof block_is_sound(self, index)
    proof next_start(@layout.blocks(), index)
    scope: ProofOnly<Scope> = proof_only(@scope_at(index))
    @result_count -= @nth(index).discard_shorts_reaching(earliest - end, at - end, @levels, scope)
    proof early_shorts_end(@block_at(index), scope, barrier, earliest - end, at - end)
    proof one_block_changes(before, self, index)
  }

  prove every earlier in 0..index {
    @block_at(earlier).shorts_end_by(0, at - @start_at(earlier))
  } by {
    block_is_sound(self, earlier)
    starts_rise(@layout.blocks(), earlier + 1, index)
    early_shorts_end(
      @block_at(earlier),
      @scope_at(earlier),
      barrier,
      earliest - @start_at(earlier),
      at - @start_at(earlier),
    )
  }
}

// The first block gets the inserted text, and each loses what's deleted from it.
fn Memo.edit_blocks(edit self, splice: Splice, first: BlockStart, last_index: Size) {
  proved require @is_sound()
    and @is_in_block(splice.start, first)
    and first.index <= last_index < @blocks.count()
  proved require splice.end <= @start_at(last_index + 1)
  proved require splice.is_idle()
    or @entries_end_by(splice.start, first.index) and @shorts_end_by(splice.start, 0, first.index)
  claim @has_sound_blocks() and @ledger == (old @ledger).after(splice) and @has_drafts_of(old self)
  claim @text_size == old @text_size + splice.shift() and @blocks.count() == old @blocks.count()
  claim @start_at(first.index) == first.start
  claim @start_at(last_index + 1) == (old self).start_at(last_index + 1) + splice.shift()

  proof edit_begins(self, splice, first)
  var rest = splice.seen_from(first.start)
  for index in first.index..last_index + 1 {
    invariant if index == first.index {
      rest == splice.seen_from(first.start)
    } else {
      rest.start == 0
        and rest.new_end == 0
        and rest.end == max(0, splice.end - (old self).start_at(index))
    }

    spec before = self
    own = Splice { ..rest, end: min(rest.end, @size_of(index)) }
    proof {
      block_is_sound(old self, index)
      next_start((old self).layout.blocks(), first.index)

      next_start((old self).layout.blocks(), index)
      edit_reaches(self, old self, splice, index)
    }

    @edit_block(index, own, proof_only(splice), proof_only((old self).scope_at(index)))
    proof edit_goes_on(old self, before, self, splice, own, index)
    rest = Splice { start: 0, end: rest.end - own.end, new_end: 0 }
  }

  spec edited = self
  @text_size += splice.shift()
  @ledger = proof_only(@ledger.after(splice))
  proof edit_ends(old self, edited, self, splice, first, last_index + 1)
}

fn Memo.edit_block(
  edit self,
  index: Size,
  own: Splice,
  whole: ProofOnly<Splice>,
  scope: ProofOnly<Scope>,
) {
  proved require index < @blocks.count()
    and @block_at(index).is_in(scope)
    and @block_at(index).marks.size <= @size_at(index)
  proved require is_part_of(own, whole, scope.start, @size_at(index))
  proved require whole.is_idle() or @block_at(index).shorts_end_by(0, whole.start - scope.start)
  claim @differs_at_most_at(index, old self) and @has_drafts_of(old self) and @fits_at(index)
  claim @block_at(index)
    .is_in(Scope { ledger: scope.ledger.after(whole), start: start_after(whole, scope.start) })
  claim @block_at(index).pages.draft_number == (old self).block_at(index).pages.draft_number
  claim @size_at(index) == (old self).size_at(index) + own.shift()
  claim @layout.blocks() == (old self).layout.blocks().with_item_at(index, @layout.blocks()[index])

  size = @size_of(index)
  @nth(index).enter(@revision, size, 0)
  @result_count -= @nth(index).edit_offsets(own, @levels, @key_sets, whole, scope)
  @measure(index, size + own.shift())
}

fn Memo.measure(edit self, index: Size, size: Size) {
  claim identical(self, Memo { ..old self, layout: @layout }) and index < @blocks.count()
  claim @layout.blocks() == (old self).layout.blocks().with_item_at(index, @layout.blocks()[index])
  claim @size_at(index) == size and @block_at(index).entries_end_by(@layout.blocks()[index].reach)
  claim if size == (old self).size_at(index) { @has_layout_of(old self) }

  extent = Extent { size, reach: @nth(index).entries.reach() }
  @layout.set(index, extent)
}

// Moves the results of the blocks from `first` up to `end_index` into new ones.
fn Memo.redivide(edit self, first: BlockStart, end_index: Size, new_extents: [Extent]) {
  proved require @is_sound() and @current == first and first.index < end_index <= @blocks.count()
  proved require new_extents.size > 0
    and new_extents.sum(block => block.size) == @start_at(end_index) - first.start
  proved require @draft_users.is_empty()
  claim @is_like(old self)

  sizes = List.filled_by(end_index - first.index, index => @size_of(first.index + index))
  old_blocks = @replace_blocks(end_index, new_extents)
  var start = first.start
  for index, block in old_blocks {
    invariant @is_like(old self)
      and @draft_users.is_empty()
      and start == (old self).start_at(first.index + index)

    proof block_is_sound(old self, first.index + index)
    proof next_start((old self).layout.blocks(), first.index + index)
    @adopt_results(block, start)
    @adopt_misses(block, start)
    if not block.settled.is_unused() { @adopt_sets(block, start) }
    start += sizes[index]
  }
}

// Puts empty blocks in place of those from the current one up to `end_index`, and returns those.
fn Memo.replace_blocks(edit self, end_index: Size, new_extents: [Extent]) -> List<Block> {
  spec first = old @current.index

  proved require @is_sound() and first < end_index <= @blocks.count() and @draft_users.is_empty()
  proved require new_extents.size > 0
    and new_extents.sum(block => block.size) == @start_at(end_index) - @current.start
  claim @is_like(old self) and @draft_users.is_empty() and result.size == end_index - first
  claim every index, block in result { identical(block, (old self).block_at(first + index)) }

  index = @current.index
  @blocks.nth(index) = replace(edit @block, Block.new())
  old_blocks = @blocks.replace(index, end_index, new_extents.map(_ => Block.new()))
  @layout.replace(index, end_index, new_extents)
  proof division_is_sound(old self, self, end_index, new_extents)
  old_blocks
}

fn Memo.adopt_results(edit self, block: Block, start: Int) {
  spec scope = Scope { ledger: old @ledger, start }

  proved require @is_sound() and @draft_users.is_empty() and block.is_in(scope)
  claim @is_like(old self) and @draft_users.is_empty()

  for offset in 0..block.marks.size {
    invariant @is_like(old self) and @draft_users.is_empty()

    if block.marks[offset] == 0 { continue }
    new_offset = @seek(start + offset)
    spec before = self
    @block.set_marks(new_offset, block.marks[offset])
    proof one_block_changes(before, self, @current.index)

    var slot = block.shorts.slot_after(0, offset)
    while slot != 0 {
      proof short_is_in(block, slot, offset, block.shorts.slots[slot], scope)
      @adopt_short(start + offset, block.shorts.slots[slot], block)
      slot = block.shorts.slot_after(slot, offset)
    }
  }

  for entry in block.entries.all { @store(start + entry.offset, entry) }
}

// Their marks have already been adopted.
fn Memo.adopt_misses(edit self, block: Block, start: Int) {
  proved require @is_sound()
    and @draft_users.is_empty()
    and block.is_in(Scope { ledger: @ledger, start })
  claim @is_like(old self) and @draft_users.is_empty()

  for miss in block.misses.all {
    offset = @seek(start + miss.offset)
    spec before = self
    @block.add_miss(Miss { ..miss, offset: u32(offset) }, 0, proof_only(@scope()))
    proof one_block_changes(before, self, @current.index)
  }
}

fn Memo.adopt_sets(edit self, block: Block, start: Int) {
  proved require @is_sound() and @draft_users.is_empty()
  claim @is_like(old self) and @draft_users.is_empty()

  for offset in 0..block.marks.size {
    set = block.settled.set_at(offset)
    if set == empty_set { continue }
    new_offset = @seek(start + offset)
    spec before = self
    @block.add_set(new_offset, set)
    proof one_block_changes(before, self, @current.index)
  }
}

// A short result becomes a long one if its new block has no room for it.
fn Memo.adopt_short(edit self, at: Int, short: Short, owner: Block) {
  proved require @is_sound() and @draft_users.is_empty()
  proved require owner.can_hold(short, 0, Scope { ledger: @ledger, start: at })
  claim @is_like(old self) and @draft_users.is_empty()

  offset = @seek(at)
  spec before = self
  scope: ProofOnly<Scope> = proof_only(@scope())
  if @block.shorts.has_room() and @block.adopt(short, owner, scope) is some(own) {
    @block.add_short(offset, own, scope)
    proof one_block_changes(before, self, @current.index)
  } else {
    proof one_block_changes(before, self, @current.index)
    @store(at, Entry {
      key: short.key(),
      outcome: owner.outcome_of(short, @ledger),
      revision: @revision,
    })
  }
}
