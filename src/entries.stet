// The results of any length that start in one block of the text.

import ./growth
import ./ledger { Fact }
import ./marks { LevelKeys }
import ./outcome { Outcome }
import ./splice { Splice }

// Up to this many entries are quicker to search than to index.
const max_unindexed = 96

// How many results an entry stands for, how many of those an earlier parse had worked out, and how
// many have nodes.
pub data Tally { results: Size, kept: Size, forests: Size }

// Stands for a key in a set of 64 bits, where it may be taken for another.
pub fn bit_of(key: u32) -> u64 { 1 << (key % 64) }

pub data Entry {
  key: u32,       // Which rule or repetition it's for.
  note: u32 = 0,  // This is only for the memo in notes.stet.
  offset: Size = 0,
  outcome: Outcome,
  revision: Size,                 // Which parse worked it out.
  joined: Frozen<Tally>? = none,  // It's only a shortcut over these stretches of a repetition.
}

pub spec fn Entry.fact(self, at: Int) -> Fact { Fact { ..@outcome.fact(@key, at), note: @note } }

pub fn Entry.is_counted(self, levels: LevelKeys) -> Bool {
  @joined is none and not levels.has(@key)
}

pub fn Entry.tally(self, revision: Size) -> Tally {
  own = @joined?.value else Tally { results: 1, kept: 0, forests: Int(@outcome.nodes is not none) }
  if @revision < revision { Tally { ..own, kept: own.results } } else { own }
}

// `index` has the last position of each key and offset, for the keys in `indexed`. Most keys are
// never looked for, and an index takes about as much memory as its entries do.
pub type Entries {
  pub readonly all: List<Entry> = [],
  index: Map<(u32, Size), Size> = Map(),
  indexed: u64 = 0,
}
  claim every place, position in @index {
    position < @all.size and @all[position].key == place.0 and @all[position].offset == place.1
  }

pub fn Entries.new() -> Entries {
  claim result.all.size == 0

  Entries {}
}

pub fn Entries.trim(edit self) {
  claim identical(@all, old @all)

  @all.shrink_to_fit()
}

// If there are several, this is the latest, which is a shortcut over the others.
pub fn Entries.get(self, key: u32, offset: Size) -> read Entry? {
  claim if result is some(entry) {
    entry.key == key and entry.offset == offset and any kept in @all { identical(kept, entry) }
  }

  if @is_indexed(key) { return @all[try @index.get((key, offset))] }
  @all.last_where(entry => entry.offset == offset and entry.key == key)
}

pub fn Entries.add(edit self, take entry: Entry) {
  claim identical(@all, old @all + [entry])

  if @is_indexed(entry.key) { @index[(entry.key, entry.offset)] = @all.size }
  if entry.revision > 0 { growth.make_room(edit @all, 1) }
  @all.push(entry)
}

fn Entries.is_indexed(self, key: u32) -> Bool { @indexed & bit_of(key) != 0 }

// Makes `get` quick for a key, until the next edit.
pub fn Entries.prepare_to_get(edit self, key: u32) {
  claim identical(@all, old @all)

  if @all.size <= max_unindexed or @is_indexed(key) { return }
  @indexed |= bit_of(key)
  for position, entry in @all {
    if bit_of(entry.key) == bit_of(key) { @index[(entry.key, entry.offset)] = position }
  }
}

// Returns how many results it discarded, and clears their marks. The splice counts from the block's
// start.
pub fn Entries.apply(edit self, splice: Splice, edit all_marks: [u32], levels: LevelKeys) -> Int {
  claim every entry in @all {
    any earlier in old @all { earlier.becomes(entry, splice) }
  }

  if @index.size > 0 { @index = Map() }
  @indexed = 0

  var kept: Size = 0, discarded = 0
  for position in 0..@all.size {
    invariant kept <= position and @all.size == old @all.size and @index.size == 0
    invariant every later in position..@all.size { identical(@all[later], (old @all)[later]) }

    edit entry = @all[position]
    if splice.new_position(entry.offset, entry.outcome.examined) is some(offset) {
      entry.offset = offset
      if kept < position { @all.swap(kept, position) }
      kept += 1
    } else {
      marks.remove(edit all_marks[entry.offset], entry.key)
      discarded += Int(entry.is_counted(levels))
    }
  }

  @all.truncate(kept)
  discarded
}

// Whether this survives the edit, and is `later` afterward.
pub spec fn Entry.becomes(self, later: Entry, splice: Splice) -> Bool {
  fact = @fact(@offset)
  fact.survives(splice) and later.fact(later.offset) == fact.after(splice)
}

// How far past the block's start these have examined.
pub fn Entries.reach(self) -> Size {
  claim every entry in @all { entry.offset + entry.outcome.examined <= result }

  var reach: Size = 0
  for entry in @all { reach = max(reach, entry.offset + entry.outcome.examined) }
  reach
}
