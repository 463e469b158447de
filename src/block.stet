// All the results that start in one block of the text.

import bitset { BitSet }
import ./entries { Entries, Entry }
import ./forest { Forest }
import ./growth
import ./marks { mark_of, shared_mark }
import ./outcome { Outcome }
import ./pages { Pages, no_page }
import ./shorts { Short, Shorts, mismatch }
import ./splice { Splice }

pub type Block {
  pub readonly marks: List<u32> = [],  // By offset.
  pub readonly shorts: Shorts = Shorts.empty(),
  pub pages: Pages = Pages.new(),
  pub readonly entries: Entries = Entries.new(),
  // The latest parse to come here. Unless that was the first, the sets have the short results that
  // it added, and the offsets at which it added every result.
  revision: Int = 0,
  new_slots: BitSet = BitSet.new(),
  new_offsets: BitSet = BitSet.new(),
  new_end: Int = 0,  // It has added nothing from this offset on.
}

// A block takes little memory until it's entered.
pub fn Block.new() -> Block { Block {} }

pub fn Block.enter(edit self, revision: Int, size: Int, expected_count: Int) {
  if @marks.size < size {
    @marks = growth.filled(size, 0)
    @shorts = Shorts.new(size, expected_count)
  }

  if replace(edit @revision, revision) != revision {
    @new_slots.clear()
    @new_offsets.clear()
    @new_end = 0
  }
}

pub fn Block.trim(edit self) {
  @shorts.trim()
  @entries.trim()
}

// Whether an earlier parse worked out the short result in this slot.
pub fn Block.is_kept(self, slot: u16) -> Bool { @revision > 0 and not @new_slots.has(slot) }

pub fn Block.is_all_new(self, offset: Int) -> Bool { @revision == 0 or @new_offsets.has(offset) }

// Whether an earlier parse worked out all of these. It may say no when it isn't sure.
pub inline fn Block.has_kept_all(self, offset: Int, wanted: u32) -> Bool {
  @revision > 0 and offset >= @new_end and @marks[offset] & wanted == wanted
}

inline fn Block.note_new(edit self, offset: Int) {
  if @revision > 0 and @marks[offset] == 0 { @new_offsets.add(offset) }
  @new_end = max(@new_end, offset + 1)
}

// Adds results that are only marks, and returns how many weren't there. Returns none, and adds
// nothing, if they couldn't then be told from those of an earlier parse.
pub inline fn Block.add_marks(edit self, offset: Int, more: u32) -> Int? {
  known = @marks[offset]
  if @revision > 0 {
    if known != 0 and not @new_offsets.has(offset) { return none }
    @note_new(offset)
  }

  @marks[offset] = known | more
  marks.result_count(more & ~known)
}

pub fn Block.set_marks(edit self, offset: Int, all: u32) { @marks[offset] = all }

pub inline fn Block.add_short(edit self, offset: Int, short: Short) {
  if @revision == 0 { _ = @shorts.add(offset, short) } else { @add_new_short(offset, short) }
  @marks[offset] |= mark_of(short.key)
  @pages.add_user(short.page)
}

fn Block.add_new_short(edit self, offset: Int, short: Short) {
  @note_new(offset)
  @shorts.make_room()
  @new_slots.add(@shorts.add(offset, short))
}

// Spells out a short result, whose page has been sealed.
pub fn Block.outcome_of(self, short: Short) -> Outcome {
  if short.size == mismatch { return Outcome.mismatched(short.examined) }

  page = if short.page == no_page { none } else { @pages.get(short.page) }
  nodes = page.map(sealed => Forest.at_cell(sealed, short.cell, 0))
  Outcome { is_match: true, size: short.size, examined: short.examined, nodes }
}

pub fn Block.entry(edit self, key: u32, offset: Int) -> Entry? {
  if @marks[offset] & shared_mark == 0 { return none }
  @entries.prepare_to_get()
  @entries.get(key, offset)
}

pub fn Block.add_entry(edit self, take entry: Entry) {
  @note_new(entry.offset)
  @marks[entry.offset] |= mark_of(entry.key) | shared_mark
  @entries.add(entry)
}

// The next three return how many results they discarded. Positions count from the block's start.
pub fn Block.discard_shorts_reaching(edit self, earliest: Int, at: Int) -> Int {
  var count = 0
  @shorts.discard_reaching(earliest, at, (offset, short) => {
    marks.remove(edit @marks[offset], short.key)
    @pages.remove_user(short.page)
    count += 1
  })

  count
}

pub fn Block.edit_entries(edit self, splice: Splice) -> Int {
  var count = 0
  @entries.apply(splice, entry => {
    marks.remove(edit @marks[entry.offset], entry.key)
    if entry.joined is none { count += 1 }
  })

  count
}

// For an edit to the block's own text.
pub fn Block.edit_offsets(edit self, splice: Splice) -> Int {
  var count = @edit_entries(splice)
  @shorts.apply(splice, (offset, short) => {
    marks.remove(edit @marks[offset], short.key)
    @pages.remove_user(short.page)
    count += 1
  })

  count += @marks[splice.start..splice.end].sum(marks.result_count)
  splice.apply_to(edit @marks, 0)
  count
}
