// All the results that start in one block of the text.

part proofs/block

import bitset { BitSet }
import ./entries { Entries, Entry }
import ./forest { Forest, Piece }
import ./growth
import ./ledger { Ledger, Scope }
import ./marks { LevelKeys, mark_of, shared_mark }
import ./misses { Miss, Misses }
import ./outcome { Outcome }
import ./pages { Pages, no_page }
import ./settled { KeySets, Settled, empty_set }
import ./shorts { Short, Shorts, max_examined }
import ./splice { Splice }
import ./stretches { Landmarks }

// A parse only indexes a block's entries once it has searched them this often. Most blocks are just
// passed over, and an index takes about as much memory as the entries do.
const max_plain_searches = 8

pub type Block {
  pub readonly marks: List<u32> = [],  // By offset.
  pub readonly shorts: Shorts = Shorts.empty(),
  pub readonly pages: Pages = Pages.new(),
  pub readonly entries: Entries = Entries.new(),
  pub readonly misses: Misses = Misses.new(),
  pub readonly settled: Settled = Settled.new(),
  // The latest parse to come here. Unless that was the first, the sets have the short results that
  // it added, and the offsets at which it added every result.
  revision: Int = 0,
  new_slots: BitSet = BitSet.new(),
  new_offsets: BitSet = BitSet.new(),
  new_end: Int = 0,  // It has added nothing from this offset on.
  search_count: Int = 0,
  landmarks: Landmarks? = none,  // These are found once it needs them.
}
  claim @shorts.heads.size == @marks.size and @misses.start_before(@marks.size)
  claim every entry in @entries.all { entry.offset < @marks.size and entry.outcome.examined > 0 }

// Whether each of its results is in the ledger, with the nodes that the ledger says.
pub spec fn Block.is_in(self, scope: Scope) -> Bool {
  opaque

  @pages.are_among(scope.ledger)
    and @misses.are_in(scope)
    and (every entry in @entries.all { scope.ledger.has(entry.fact(scope.start + entry.offset)) })
    and every slot in 1..@shorts.seats.size {
      if @shorts.is_used(slot) { @has_short_in(slot, scope) }
    }
}

spec fn Block.has_short_in(self, slot: Int, scope: Scope) -> Bool {
  seat = @shorts.seats.get(slot) else return false
  @can_hold(seat.short, seat.offset, scope) and @pages.are_used_by(seat.short.page, slot)
}

pub spec fn Block.can_hold(self, short: Short, offset: Int, scope: Scope) -> Bool {
  0 < short.examined <= max_examined
    and scope.ledger.has(short.fact(scope.start + offset))
    and @pages.have_nodes_of(short, scope.ledger)
}

// Whether it has the same size and long results as `earlier`, and no short one that that lacked.
pub spec fn Block.adds_nothing_to(self, earlier: Block) -> Bool {
  @marks.size == earlier.marks.size and @keeps_entries_of(earlier) and every scope: Scope {
    if earlier.is_in(scope) { @is_in(scope) }
  }
}

pub spec fn Block.keeps_entries_of(self, earlier: Block) -> Bool {
  identical(@entries.all, earlier.entries.all) and @pages.draft_number == earlier.pages.draft_number
}

// Whether no long result has examined the byte at this offset, or any after it.
pub spec fn Block.entries_end_by(self, end: Int) -> Bool {
  every entry in @entries.all { entry.offset + entry.outcome.examined <= end }
}

// The same for the short results that start from `first` up to that byte.
pub spec fn Block.shorts_end_by(self, first: Int, end: Int) -> Bool {
  @misses.end_by(first, end, end) and every slot in 1..@shorts.seats.size {
    seat = @shorts.seats[slot]
    if max(0, first) <= seat.offset < end { seat.offset + seat.short.examined <= end }
  }
}

// A block takes little memory until it's entered.
pub fn Block.new() -> Block {
  claim result.marks.size == 0
    and result.entries.all.size == 0
    and result.pages.draft_number == no_page
  claim every scope: Scope { result.is_in(scope) }

  Block {}
}

pub fn Block.enter(edit self, revision: Int, size: Int, expected_count: Int) {
  claim @marks.size == max(size, old @marks.size) and @keeps_entries_of(old self)
  claim every scope: Scope {
    if (old self).is_in(scope) { @is_in(scope) }
  }

  claim @shorts.seats.size <= 1 or identical(@shorts.seats, old @shorts.seats)

  if @marks.size < size {
    @marks = growth.filled(size, 0)
    @shorts = Shorts.new(size, expected_count)
  }

  if replace(edit @revision, revision) != revision {
    @new_slots.clear()
    @new_offsets.clear()
    @new_end = 0
    @search_count = 0
    @landmarks = none
    @misses.begin_revision()
    @settled.begin_revision()
  }
}

pub fn Block.trim(edit self) {
  claim @adds_nothing_to(old self)

  @shorts.trim()
  @entries.trim()
  @misses.trim()
}

// Whether an earlier parse worked out the short result in this slot.
pub fn Block.is_kept(self, slot: u16) -> Bool { @revision > 0 and not @new_slots.has(slot) }

pub fn Block.is_all_new(self, offset: Int) -> Bool { @revision == 0 or @new_offsets.has(offset) }

// Whether an earlier parse worked out all of these. It may say no when it isn't sure.
pub inline fn Block.has_kept_all(self, offset: Int, wanted: u32) -> Bool {
  @revision > 0 and offset >= @new_end and @marks[offset] & wanted == wanted
}

inline fn Block.note_new(edit self, offset: Int) {
  claim identical(self, Block { ..old self, new_offsets: @new_offsets, new_end: @new_end })

  if @revision > 0 and @marks[offset] == 0 { @new_offsets.add(offset) }
  @new_end = max(@new_end, offset + 1)
}

// Adds results that are only marks, and returns how many weren't there. Returns none, and adds
// nothing, if they couldn't then be told from those of an earlier parse.
pub inline fn Block.add_marks(edit self, offset: Int, more: u32, levels: LevelKeys) -> Int? {
  claim @adds_nothing_to(old self)

  known = @marks[offset]
  if @revision > 0 {
    if known != 0 and not @new_offsets.has(offset) { return none }
    @note_new(offset)
  }

  @marks[offset] = known | more
  marks.result_count(more & ~known, levels)
}

pub fn Block.set_marks(edit self, offset: Int, all: u32) {
  claim @adds_nothing_to(old self)

  @marks[offset] = all
}

// `mark` is for any of its keys that the offset may not have a mark for yet.
pub inline fn Block.add_miss(edit self, miss: Miss, mark: u32, scope: ProofOnly<Scope>) {
  proved require @is_in(scope) and miss.is_at(scope.start + miss.offset, scope.ledger)
  claim @is_in(scope) and @marks.size == old @marks.size and @keeps_entries_of(old self)

  @marks[miss.offset] |= mark
  @misses.add(miss, scope)
}

// The set of settled results that earlier parses left at an offset.
pub inline fn Block.kept_set(self, offset: Int) -> u32 {
  if @revision == 0 { empty_set } else { @settled.kept_at(offset) }
}

pub inline fn Block.add_set(edit self, offset: Int, set: u32) {
  claim @adds_nothing_to(old self)

  if @revision > 0 { @settled.save_kept(offset) }
  @settled.put(offset, set, @marks.size)
}

pub inline fn Block.add_short(edit self, offset: Int, short: Short, scope: ProofOnly<Scope>) {
  proved require @is_in(scope) and @can_hold(short, offset, scope)
  claim @is_in(scope) and @marks.size == old @marks.size and @keeps_entries_of(old self)

  slot = if @revision == 0 { @shorts.add(offset, short) } else { @add_new_short(offset, short) }
  @marks[offset] |= mark_of(short.key())
  @pages.add_user(short.page, slot)
}

fn Block.add_new_short(edit self, offset: Int, short: Short) -> u16 {
  claim @shorts.has_others_of(old @shorts, result) and @shorts.is_at(result, offset) and offset >= 0
  claim identical(@shorts.seats[result].short, short)
  claim identical(@pages, old @pages) and identical(@entries, old @entries)

  @note_new(offset)
  @shorts.make_room()
  slot = @shorts.add(offset, short)
  @new_slots.add(slot)
  slot
}

// Returns what it calls the builder's draft from now on, or none if it has too many pages.
pub fn Block.number_draft(edit self) -> u8? {
  proved require @pages.draft_number == no_page
  claim @pages.draft_number == (result else no_page) and result != no_page
  claim @marks.size == old @marks.size and identical(@entries.all, old @entries.all)
  claim every scope: Scope {
    if (old self).is_in(scope) { @is_in(scope) }
  }

  @pages.number_draft()
}

// Returns a result of another block's as this one would hold it, or none if it has too many pages.
pub fn Block.adopt(edit self, short: Short, owner: Block, scope: ProofOnly<Scope>) -> Short? {
  proved require @is_in(scope)
    and @pages.draft_number == no_page
    and owner.pages.have_nodes_of(short, scope.ledger)
  claim @is_in(scope) and @marks.size == old @marks.size and @keeps_entries_of(old self)
  claim if result is some(own) {
    identical(own, Short { ..short, page: own.page }) and @pages.have_nodes_of(own, scope.ledger)
  }

  if short.page == no_page { return short }
  page = owner.pages.get(short.page) else panic("a parse seals its last draft")
  Short { ..short, page: try @pages.number(page, proof_only(scope.ledger)) }
}

pub fn Block.seal_draft(edit self, page: Frozen<Piece>, scope: ProofOnly<Scope>) {
  proved require @is_in(scope) and page.is_among_with_sources(scope.ledger.pages)
  proved require scope.ledger.draft.is_prefix_of(page.sheet.contents)
  claim @is_in(scope) and @pages.draft_number == no_page
  claim @marks.size == old @marks.size and identical(@entries.all, old @entries.all)

  @pages.seal_draft(page)
}

// Spells out a short result, whose page has been sealed.
pub fn Block.outcome_of(self, short: Short, ledger: ProofOnly<Ledger>) -> Outcome {
  proved require @pages.have_nodes_of(short, ledger)
  claim result.fact(short.key(), 0) == short.fact(0)

  nodes: Forest? = if short.page == no_page {
    none
  } else {
    Forest.at_cell(
      @pages.get(short.page) else panic("a parse seals its last draft"),
      short.cell(),
      0,
    )
  }

  Outcome { is_match: short.is_match(), size: short.consumed(), examined: short.examined, nodes }
}

pub fn Block.entry(edit self, key: u32, offset: Int) -> Entry? {
  claim @adds_nothing_to(old self)
  claim every scope: Scope {
    if result is some(entry) and @is_in(scope) {
      entry.key == key and scope.ledger.has(entry.fact(scope.start + offset))
    }
  }

  if @marks[offset] & shared_mark == 0 { return none }
  @search_count += 1
  if @search_count > max_plain_searches { @entries.prepare_to_get(key) }
  @entries.get(key, offset)
}

// Returns the latest that has examined no more than `limit` bytes.
pub fn Block.entry_within(self, key: u32, offset: Int, limit: Int) -> Entry? {
  claim every scope: Scope {
    if result is some(entry) and @is_in(scope) {
      entry.key == key
        and entry.outcome.examined <= limit
        and scope.ledger.has(entry.fact(scope.start + offset))
    }
  }

  @entries.all.last_where(
    each => each.offset == offset and each.key == key and each.outcome.examined <= limit
  )
}

// Returns the offset of the kept stretch that a new one should end at, if it starts at `offset`.
pub inline fn Block.next_landmark(edit self, key: u32, offset: Int) -> Size? {
  claim @adds_nothing_to(old self)

  if @landmarks is none { @landmarks = Landmarks.new(@entries.all, @revision) }
  @landmarks?.next(key, offset)
}

pub fn Block.add_entry(edit self, take entry: Entry, scope: ProofOnly<Scope>) {
  proved require @is_in(scope)
    and entry.outcome.examined > 0
    and scope.ledger.has(entry.fact(scope.start + entry.offset))
  claim @is_in(scope)
    and @marks.size == old @marks.size
    and @pages.draft_number == old @pages.draft_number
  claim identical(@entries.all, old @entries.all + [entry])

  @note_new(entry.offset)
  @marks[entry.offset] |= mark_of(entry.key) | shared_mark
  @entries.add(entry)
}

// Discards the short results from `earliest` on that start before `at` and examined it. This and
// the next two return how many results they discarded. Positions count from the block's start, and
// may be outside it.
pub fn Block.discard_shorts_reaching(
  edit self,
  earliest: Int,
  at: Int,
  levels: LevelKeys,
  scope: ProofOnly<Scope>,
) -> Int {
  proved require @is_in(scope)
  claim @is_in(scope) and @marks.size == old @marks.size and @keeps_entries_of(old self)
  claim @shorts_end_by(earliest, at)

  var count = 0, done = max(0, earliest)
  while @shorts.first_reaching(done, at) is some(offset) {
    invariant done >= 0 and @shorts_between_end_by(earliest, done, at)

    count += Int(not levels.has(@discard_first_short(offset, scope)))
    done = offset
  }

  count + @misses.discard(earliest, at, at, edit @marks)
}

// For an edit that comes after the block.
pub fn Block.discard_entries_reaching(
  edit self,
  splice: Splice,
  levels: LevelKeys,
  scope: ProofOnly<Scope>,
) -> Int {
  proved require @is_in(scope) and @marks.size <= splice.start
  claim @is_in(scope)
    and @marks.size == old @marks.size
    and @pages.draft_number == old @pages.draft_number

  @entries.apply(splice, edit @marks, levels)
}

// For an edit to the block's own text, which is its part of `whole`.
pub fn Block.edit_offsets(
  edit self,
  splice: Splice,
  levels: LevelKeys,
  key_sets: KeySets,
  whole: ProofOnly<Splice>,
  scope: ProofOnly<Scope>,
) -> Int {
  proved require @is_in(scope) and is_part_of(splice, whole, scope.start, @marks.size)
  proved require whole.start == whole.end == whole.new_end
    or @shorts_end_by(0, whole.start - scope.start)
  claim @is_in(Scope { ledger: scope.ledger.after(whole), start: start_after(whole, scope.start) })
  claim @marks.size == old @marks.size + splice.new_end - splice.end
  claim @pages.draft_number == old @pages.draft_number

  var count = @discard_shorts_in(splice.start, splice.end, levels, scope)
  count += @misses.discard(splice.start, splice.end, splice.start, edit @marks)
  spec emptied = self
  count += @entries.apply(splice, edit @marks, levels)
  count += @marks[splice.start..splice.end].sum(each => marks.result_count(each, levels))
  count += @settled.apply(splice, key_sets)
  @shorts.apply(splice)
  @misses.apply(splice)
  splice.apply_to(edit @marks, 0)
  proof edited_block_is_in(emptied, self, splice, whole, scope)
  count
}

fn Block.discard_shorts_in(
  edit self,
  start: Size,
  end: Size,
  levels: LevelKeys,
  scope: ProofOnly<Scope>,
) -> Int {
  proved require @is_in(scope)
  claim @is_in(scope) and @keeps_entries_of(old self) and @shorts.has_others_of(old @shorts, 0)
  claim every slot in 1..@shorts.seats.size { not start <= @shorts.seats[slot].offset < end }

  var count = 0
  for offset in start..end {
    while @shorts.has_any_at(offset) {
      count += Int(not levels.has(@discard_first_short(offset, scope)))
    }
  }

  count
}

// Returns its key.
inline fn Block.discard_first_short(edit self, offset: Int, scope: ProofOnly<Scope>) -> u16 {
  proved require @is_in(scope) and 0 <= offset < @marks.size and @shorts.heads[offset] != 0
  claim @is_in(scope) and @keeps_entries_of(old self) and @shorts.has_others_of(old @shorts, 0)

  (slot, short) = @shorts.remove_first(offset)
  marks.remove(edit @marks[offset], short.key())
  @pages.remove_user(short.page, slot)
  short.key()
}
