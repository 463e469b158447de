// The short results that start in one block of the text. Nearly all results are short, and each of
// these takes 8 bytes.

import ./growth
import ./pages { no_page }
import ./splice { Splice }

pub const max_examined = 254
pub const mismatch = 255  // This stands in for a size.
pub const key_count = 256

// A result's nodes are at a cell of a page. The results at one offset are in a chain, and those
// that examined the most come first.
pub data Short { key: u8, size: u8, examined: u8, page: u8 = no_page, cell: u16 = 0, next: u16 = 0 }

// Every chain ends at this, in slot 0.
const chain_end = Short { key: 0, size: mismatch, examined: 0 }

pub type Shorts {
  heads: List<u16> = [],  // By offset.
  pub readonly slots: List<Short> = [],
  first_free: u16 = 0,
}

pub fn Shorts.empty() -> Shorts { Shorts {} }

pub fn Shorts.new(size: Int, expected_count: Int) -> Shorts {
  var shorts = Shorts { heads: growth.filled(size, 0) }
  shorts.slots.reserve_exact(1 + expected_count)
  shorts.slots.push(chain_end)
  shorts
}

pub fn Shorts.trim(edit self) { @slots.shrink_to_fit() }

// Returns the result's slot.
pub fn Shorts.find(self, key: u32, offset: Int) -> u16? {
  if key >= key_count { return none }

  var slot = @heads[offset]
  while slot != 0 {
    if @slots[slot].key == key { return slot }
    slot = @slots[slot].next
  }

  none
}

pub fn Shorts.each_at(self, offset: Int, visit: fn(Short)) {
  var slot = @heads[offset]
  while slot != 0 {
    visit(@slots[slot])
    slot = @slots[slot].next
  }
}

pub fn Shorts.has_room(self) -> Bool { @slots.size <= u16.max_value() or @first_free != 0 }

// Returns the result's slot.
pub inline fn Shorts.add(edit self, offset: Int, short: Short) -> u16 {
  var previous: u16 = 0, next = @heads[offset]
  while @slots[next].examined > short.examined {
    previous = next
    next = @slots[next].next
  }

  var slot = @first_free
  if slot == 0 {
    slot = u16(@slots.size)
    @slots.push(Short { ..short, next })
  } else {
    @first_free = @slots[slot].next
    @slots[slot] = Short { ..short, next }
  }

  if previous == 0 { @heads[offset] = slot } else { @slots[previous].next = slot }
  slot
}

pub fn Shorts.make_room(edit self) {
  if @first_free == 0 { growth.make_room(edit @slots, 1) }
}

// Discards the results from `earliest` on that start before `at` and examined it. Both of those may
// be outside the block.
pub fn Shorts.discard_reaching(edit self, earliest: Int, at: Int, on_discard: fn(Int, Short)) {
  for offset in max(0, earliest)..min(at, @heads.size) {
    while offset + @slots[@heads[offset]].examined > at {
      on_discard(offset, @remove_first(offset))
    }
  }
}

// Discards the results that start in the edited text, and moves those after it.
pub fn Shorts.apply(edit self, splice: Splice, on_discard: fn(Int, Short)) {
  for offset in splice.start..splice.end {
    while @heads[offset] != 0 { on_discard(offset, @remove_first(offset)) }
  }

  splice.apply_to(edit @heads, 0)
}

fn Shorts.remove_first(edit self, offset: Int) -> Short {
  slot = @heads[offset]
  short = @slots[slot]
  @heads[offset] = short.next
  @slots[slot].next = replace(edit @first_free, slot)
  short
}
