// The results of any length that start in one block of the text.

import ./growth
import ./outcome { Outcome }
import ./splice { Splice }

// Up to this many entries are quicker to search than to index.
const max_unindexed = 96

// How many results an entry stands for, how many of those an earlier parse had worked out, and how
// many have nodes.
pub data Tally { results: Size, kept: Size, forests: Size }

pub data Entry {
  key: u32,  // Which rule or repetition it's for.
  offset: Size = 0,
  outcome: Outcome,
  revision: Size,                 // Which parse worked it out.
  joined: Frozen<Tally>? = none,  // It's only a shortcut over these stretches of a repetition.
}

pub fn Entry.tally(self, revision: Size) -> Tally {
  own = @joined?.value else Tally { results: 1, kept: 0, forests: Int(@outcome.nodes is not none) }
  if @revision < revision { Tally { ..own, kept: own.results } } else { own }
}

// `index` has the last position of each key and offset, unless it's empty.
pub type Entries { pub readonly all: List<Entry> = [], index: Map<(u32, Size), Size> = Map() }

pub fn Entries.new() -> Entries { Entries {} }

pub fn Entries.trim(edit self) { @all.shrink_to_fit() }

// If there are several, this is the latest, which is a shortcut over the others.
pub fn Entries.get(self, key: u32, offset: Size) -> read Entry? {
  if @index.size > 0 { return @all[try @index.get((key, offset))] }
  @all.last_where(entry => entry.offset == offset and entry.key == key)
}

pub fn Entries.add(edit self, take entry: Entry) {
  if @index.size > 0 { @index[(entry.key, entry.offset)] = @all.size }
  if entry.revision > 0 { growth.make_room(edit @all, 1) }
  @all.push(entry)
}

// Makes `get` quick, until the next edit.
pub fn Entries.prepare_to_get(edit self) {
  if @all.size <= max_unindexed or @index.size > 0 { return }
  for position, entry in @all { @index[(entry.key, entry.offset)] = position }
}

// The splice counts from the block's start.
pub fn Entries.apply(edit self, splice: Splice, on_discard: fn(Entry)) {
  var kept: Size = 0
  for position in 0..@all.size {
    edit entry = @all[position]
    if splice.new_position(entry.offset, entry.outcome.examined) is some(offset) {
      entry.offset = offset
      if kept < position { @all.swap(kept, position) }
      kept += 1
    } else {
      on_discard(entry)
    }
  }

  @all.truncate(kept)
  if @index.size > 0 { @index = Map() }
}

// How far past the block's start these have examined.
pub fn Entries.reach(self) -> Size {
  var reach: Size = 0
  for entry in @all { reach = max(reach, entry.offset + entry.outcome.examined) }
  reach
}
