// Decides where a repetition's stretches end, and which of them are remembered. That never changes
// a tree, but all of it shows in the counts of work, so NOTES.md has the same rules.
//
// A repetition is remembered in stretches of items, so that a reparse doesn't take a step for each
// item of a long list. A stretch is full once an item runs past its limit, and the items that are
// left after the last full one are the repetition's ending. For a block of 2 KB:
//
//                              | Going onward                   | Retracing
//   A stretch's limit is       | its block's end, or a landmark | those, or a step of 32 bytes
//   A full first one is lost   | in a reparse, if it has under  | if it has nodes
//                              | 128 bytes and under 8 nodes    |
//   An ending is long          | over 256 bytes                 | over 32 bytes
//
// Every other full stretch is remembered. An ending is only remembered once it's stable.

import ./entries { Entry, bit_of }
import ./memo { BlockSize, Memo }
import ./shorts { key_count }

const steps_per_block = 64
const long_endings_per_block = 8
const slight_stretches_per_block = 16
const few_nodes = 8
const long_streak = 12

// A rule that fails at the end of a long list may be tried again from each of its items. Each try
// would go over all the items up to the end of its block, and keep its own copy of their nodes. So
// a repetition that starts in text which it has passed over is retracing, up to the position here.
// It makes short stretches there, and the later tries soon reach one of those.
type Pace = onward | retracing(Int)

// A parse's running totals. Only their differences matter.
pub data Totals { node_count: Int, evaluated: Int }

// Divides one repetition into stretches. All but the pace is about its current one.
pub type Divider {
  pace: Pace,
  start: Int,
  pub readonly limit: Int = 0,
  is_first: Bool = true,
  // Only a reparse updates these after each item. The streak is how many items have had nodes since
  // a rule last ran.
  has_run_rules: Bool = false,
  streak: Int = 0,
  totals: Totals = Totals { node_count: 0, evaluated: 0 },
}

// For a repetition that starts at `at`. Its first stretch has yet to begin.
pub inline fn Divider.new(key: u32, at: Int, passes: Passes, edit memo: Memo) -> Divider {
  proved require memo.is_sound()
  claim memo.is_like(old memo)

  Divider { pace: passes.pace_at(key, memo.block_start(at), at), start: at }
}

// `at` is after any remembered stretches that the repetition has skipped.
pub inline fn Divider.begin_stretch(edit self, key: u32, at: Int, totals: Totals, edit memo: Memo) {
  proved require memo.is_sound()
  claim memo.is_like(old memo)

  limit = @pace.limit_from(key, at, edit memo)
  self = Divider { pace: @pace, start: at, limit, is_first: @is_first and at == @start, totals }
}

// Blocks and landmarks move with the text, so new stretches soon line up with the old ones.
inline fn Pace.limit_from(self, key: u32, at: Int, edit memo: Memo) -> Int {
  proved require memo.is_sound()
  claim memo.is_like(old memo)

  offset = memo.seek(at)
  limit = if memo.next_landmark(key, offset) is some(start) { start - 1 } else { memo.block_end() }
  if self is :retracing(end) and at < end {
    step = max(1, memo.block_size / steps_per_block)
    return min(limit, at + step - offset % step)
  }

  limit
}

// Notes an item that has matched without running past the limit.
pub inline fn Divider.add_item(edit self, totals: Totals) {
  if totals.evaluated != @totals.evaluated {
    @streak = 0
    @has_run_rules = true
  } else {
    @streak += Int(totals.node_count > @totals.node_count)
  }

  @totals = totals
}

// Returns whether to remember a full stretch, which has so many nodes.
pub fn Divider.end_stretch(
  self,
  key: u32,
  end: Int,
  node_count: Int,
  edit passes: Passes,
  edit memo: Memo,
) -> Bool {
  proved require memo.is_sound()
  claim memo.is_like(old memo)

  if @is_first and @pace.loses_first(end - @start, node_count, memo) { return false }
  passes.add(key, memo.block_start(@start), end)
  true
}

fn Pace.loses_first(self, size: Int, node_count: Int, memo: Memo) -> Bool {
  match self {
    // Each item that's added at the front of a list would leave a stretch, with little to share.
    :onward => memo.is_reparse()
      and size < memo.block_size / slight_stretches_per_block
      and node_count < few_nodes
    // Each try would leave behind a copy of the nodes.
    :retracing(_) => node_count > 0
  }
}

// Returns whether to remember the repetition's ending.
pub inline fn Divider.end_repetition(
  self,
  key: u32,
  end: Int,
  totals: Totals,
  edit passes: Passes,
  edit memo: Memo,
) -> Bool {
  proved require memo.is_sound()
  claim memo.is_like(old memo)

  is_remembered = @is_stable(end, totals, memo.block_size)
  if is_remembered or is_worth_retracing(end - @start, memo.block_size) {
    passes.add(key, memo.block_start(@start), end)
  }

  is_remembered
}

// If an ending weren't remembered, each result around the list would have its own copy of those
// nodes, and each attempt that leads there would go over them all. But a list that's growing at its
// end would leave an ending behind for each item, so it's only stable if no rule has just run.
inline fn Divider.is_stable(self, end: Int, totals: Totals, block_size: BlockSize) -> Bool {
  is_long = not @is_first and not @has_run_rules and @is_long_ending(end, block_size)
  (is_long or @streak >= long_streak) and totals.evaluated == @totals.evaluated
}

// One that isn't long, and had no item added, is neither remembered nor a pass.
pub inline fn Divider.is_long_ending(self, end: Int, block_size: BlockSize) -> Bool {
  parts = match @pace {
    :onward => long_endings_per_block
    :retracing(_) => steps_per_block
  }

  end - @start > block_size / parts
}

// Whether later tries should retrace an ending that isn't remembered. A short one is cheaper to go
// over again than to divide, whatever the pace of the try that found it.
inline fn is_worth_retracing(size: Int, block_size: BlockSize) -> Bool {
  size > block_size / long_endings_per_block
}

// Where one parse's repetitions have already been. `ends` is by a repetition's key, and the start
// of the block where its stretches began.
pub type Passes { ends: Map<(u32, Int), Int> = Map(), furthest: Int = 0 }

pub fn Passes.new() -> Passes { Passes {} }

fn Passes.add(edit self, key: u32, block_start: Int, end: Int) {
  edit known = @ends.get_or_insert((key, block_start), end)
  known = max(known, end)
  @furthest = max(@furthest, end)
}

inline fn Passes.pace_at(self, key: u32, block_start: Int, at: Int) -> Pace {
  if at >= @furthest { return :onward }
  end = @ends.get((key, block_start)) else return :onward
  if at < end { :retracing(end) } else { :onward }
}

// Where a stretch that an earlier parse remembered starts, in one block of the text.
//
// When items are added at the front of a list, a new stretch ends where a longer one starts, and
// goes over any that's no longer. So the stretches there double in size, like the digits of a
// binary counter. All the earlier results for the list then share its nodes, in a few parts each.
data Landmark { key: u32, offset: Size, size: Size }

// They're in order of key, and then of offset. Most repetitions have none, which `key_bits` shows.
pub type Landmarks { all: List<Landmark>, key_bits: u64 }

pub fn Landmarks.new(entries: [Entry], revision: Size) -> Landmarks {
  var all = List<Landmark>(), key_bits: u64 = 0
  for entry in entries {
    if entry.key >= key_count and entry.joined is none and entry.revision < revision {
      all.push(Landmark { key: entry.key, offset: entry.offset, size: entry.outcome.size })
      key_bits |= bit_of(entry.key)
    }
  }

  if all.size > 1 { all.sort_by(landmark => (landmark.key, landmark.offset)) }
  Landmarks { all, key_bits }
}

// Returns the offset of the first stretch after `start` that's longer than the way to it.
pub inline fn Landmarks.next(self, key: u32, start: Int) -> Size? {
  if @key_bits & bit_of(key) == 0 { return none }

  first = @all.partition_point(each => each.key < key or each.key == key and each.offset <= start)
  for landmark in @all[first..] {
    if landmark.key != key { break }
    if landmark.size > landmark.offset - start { return landmark.offset }
  }

  none
}
