// The short results that start in one block of the text. Nearly all results are short, and each of
// these takes 8 bytes.

part proofs/shorts

import ./growth
import ./ledger { Fact }
import ./pages { no_page }
import ./splice { Splice }
import ./stored { Stored }

pub const max_examined = 254
const mismatch = 255  // This stands in for a size.

// A short result has 16 bits for both its cell's number and its band, which says which 256 keys its
// key is among. So more keys would mean fewer cells in a page.
const key_bands = 8
pub const key_count = 256 * key_bands
pub const max_cells = (1 << 16) / key_bands

// A result's nodes are at a cell of a page. The results at one offset are in a chain, and those
// that examined the most come first.
pub data Short {
  low_key: u8,
  size: u8,
  examined: u8,
  page: u8 = no_page,
  cell_and_band: u16 = 0,
  next: u16 = 0,
  nodes: ProofOnly<List<Stored>> = proof_only([]),
}

// It has no nodes yet.
pub inline fn Short.new(key: u32, size: u8, examined: u8) -> Short {
  require key < key_count
  claim result.key() == key and result.size == size and result.examined == examined
  claim result.page == no_page and result.nodes == []

  Short { low_key: u8(key % 256), size, examined, cell_and_band: u16(key / 256) }
}

pub inline fn Short.mismatched(key: u32, examined: u8) -> Short {
  claim result.key() == key and not result.is_match() and result.examined == examined
  claim result.page == no_page and result.nodes == []

  Short.new(key, mismatch, examined)
}

pub inline fn Short.is_match(self) -> Bool { @size != mismatch }

pub inline fn Short.consumed(self) -> u8 {
  if @is_match() { @size } else { 0 }
}

pub inline fn Short.key(self) -> u16 { @cell_and_band % key_bands * 256 + @low_key }

pub inline fn Short.cell(self) -> u16 { @cell_and_band / key_bands }

pub inline fn Short.set_cell(edit self, cell: u16) {
  claim identical(self, Short { ..old self, cell_and_band: @cell_and_band })
  claim @cell() == cell and @key() == (old self).key()

  @cell_and_band = cell * key_bands + @cell_and_band % key_bands
}

pub spec fn Short.fact(self, at: Int) -> Fact {
  Fact {
    key: @key(),
    at,
    is_match: @is_match(),
    size: @consumed(),
    examined: @examined,
    nodes: @nodes,
  }
}

// What a slot holds. The offset of a free one is -1.
pub spec data Seat { offset: Int, short: Short }

// Every chain ends at this, in slot 0.
const chain_end = Short { low_key: 0, size: mismatch, examined: 0 }

pub type Shorts {
  pub readonly heads: List<u16> = [],  // By offset.
  pub readonly slots: List<Short> = [],
  first_free: u16 = 0,
  longest: u8 = 0,  // None has examined more than this.
  pub readonly seats: ProofOnly<List<Seat>> = proof_only([]),
  heights: ProofOnly<Heights> = proof_only(Heights { by_slot: [] }),
}
  claim @seats.size == @slots.size == @heights.by_slot.size
  claim @slots.size == 0 or @slots[0].examined == 0
  claim every slot in 1..@slots.size { @is_in_chain(slot) }
  claim every slot in 1..@seats.size { @seats[slot].short.examined <= @longest }
  claim every offset in -1..@heads.size {
    @head_of(offset) == 0 or @is_at(@head_of(offset), offset)
  }
  claim every slot in 1..@slots.size {
    every other in 1..@slots.size { @are_in_order(slot, other) }
  }

pub spec fn Shorts.is_at(self, slot: Int, offset: Int) -> Bool {
  0 < slot < @seats.size and @seats[slot].offset == offset
}

pub spec fn Shorts.is_used(self, slot: Int) -> Bool {
  0 < slot < @seats.size and @seats[slot].offset >= 0
}

// Whether a slot holds this result, apart from its link to the next.
pub spec fn Shorts.holds(self, slot: Int, offset: Int, short: Short) -> Bool {
  @is_at(slot, offset)
    and offset >= 0
    and identical(short, Short { ..@seats[slot].short, next: short.next })
}

// Whether all the other slots that are used hold what they did in `earlier`.
pub spec fn Shorts.has_others_of(self, earlier: Shorts, changed: Int) -> Bool {
  @heads.size == earlier.heads.size and every slot in 1..@seats.size {
    if slot != changed and @is_used(slot) {
      earlier.is_used(slot) and identical(@seats[slot], earlier.seats[slot])
    }
  }
}

pub fn Shorts.empty() -> Shorts {
  claim result.heads.size == 0 and result.seats.size == 0

  Shorts {}
}

pub fn Shorts.new(size: Int, expected_count: Int) -> Shorts {
  claim result.heads.size == max(0, size) and result.seats.size == 1

  var slots = List<Short>()
  slots.reserve_exact(1 + expected_count)
  slots.push(chain_end)
  Shorts {
    heads: growth.filled(size, 0),
    slots,
    seats: proof_only([Seat { offset: -1, short: chain_end }]),
    heights: proof_only(Heights { by_slot: [0] }),
  }
}

pub fn Shorts.trim(edit self) {
  claim identical(self, old self)

  @slots.shrink_to_fit()
}

// Returns the result's slot.
pub fn Shorts.find(self, key: u32, offset: Int) -> u16? {
  claim if result is some(slot) {
    slot < @slots.size and @holds(slot, offset, @slots[slot]) and @slots[slot].key() == key
  }

  if key >= key_count { return none }

  var slot = @heads[offset]
  while slot != 0 {
    invariant slot == 0 or @is_at(slot, offset)

    if @slots[slot].key() == key { return slot }
    slot = @slots[slot].next
  }

  none
}

// Returns the next slot at an offset, or the first if `slot` is 0. It's 0 if there are no more.
pub fn Shorts.slot_after(self, slot: u16, offset: Int) -> u16 {
  proved require offset >= 0 and (slot == 0 or @is_at(slot, offset))
  claim result == 0 or result < @slots.size and @holds(result, offset, @slots[result])

  if slot == 0 { @heads[offset] } else { @slots[slot].next }
}

pub fn Shorts.has_room(self) -> Bool { @slots.size <= u16.max_value() or @first_free != 0 }

// Returns the result's slot.
pub inline fn Shorts.add(edit self, offset: Int, short: Short) -> u16 {
  claim not (old self).is_used(result) and @has_others_of(old self, result)
  claim @is_at(result, offset)
    and identical(@seats[result].short, short)
    and 0 <= offset < @heads.size

  var previous: u16 = 0, next = @heads[offset]
  while @slots[next].examined > short.examined {
    invariant next == 0 or @is_at(next, offset)
    invariant if previous == 0 {
      next == @heads[offset]
    } else {
      @is_at(previous, offset)
        and @slots[previous].next == next
        and @slots[previous].examined > short.examined
    }

    previous = next
    next = @slots[next].next
  }

  var slot = @first_free
  if slot == 0 {
    slot = u16(@slots.size)
    @slots.push(Short { ..short, next })
  } else {
    @first_free = @slots[slot].next
    @slots[slot] = Short { ..short, next }
  }

  if previous == 0 { @heads[offset] = slot } else { @slots[previous].next = slot }
  @longest = max(@longest, short.examined)
  @heights = proof_only((old self).heights_with(slot, offset, next))
  @seats = proof_only(with_seat(@seats, slot, Seat { offset, short }))
  slot
}

pub fn Shorts.make_room(edit self) {
  claim identical(self, old self)

  if @first_free == 0 { growth.make_room(edit @slots, 1) }
}

// Returns the first offset from `first` on with a result that starts before `at` and examined it.
pub fn Shorts.first_reaching(self, first: Size, at: Int) -> Size? {
  claim if result is some(offset) { first <= offset < @heads.size and @heads[offset] != 0 }
  claim every slot in 1..@seats.size {
    seat = @seats[slot]
    if first <= seat.offset < (result else at) { seat.offset + seat.short.examined <= at }
  }

  for offset in max(first, at - @longest)..min(at, @heads.size) {
    if offset + @most_examined(offset) > at { return offset }
  }

  none
}

// How much was examined by the first result at an offset, which is the most of any there.
inline fn Shorts.most_examined(self, offset: Int) -> u8 {
  claim every slot in 1..@seats.size {
    if @is_at(slot, offset) { @seats[slot].short.examined <= result }
  }

  claim 0 <= offset < @heads.size and if result > 0 { @heads[offset] != 0 }

  @slots[@heads[offset]].examined
}

pub fn Shorts.has_any_at(self, offset: Int) -> Bool {
  claim 0 <= offset < @heads.size and result == (@heads[offset] != 0)
  claim result or every slot in 1..@seats.size { not @is_at(slot, offset) }

  @heads[offset] != 0
}

// Returns the slot that it was in too.
pub inline fn Shorts.remove_first(edit self, offset: Int) -> (u16, Short) {
  proved require 0 <= offset < @heads.size and @heads[offset] != 0
  claim (old self).holds(result.0, offset, result.1)
  claim not @is_used(result.0) and @has_others_of(old self, result.0)

  slot = @heads[offset]
  short = @slots[slot]
  spec height = (old self).height_of(@first_free) + 1
  @heads[offset] = short.next
  @slots[slot].next = replace(edit @first_free, slot)
  @heights = proof_only(Heights { by_slot: @heights.by_slot.with_item_at(slot, height) })
  @seats = proof_only(@seats.with_item_at(slot, Seat { ..@seats[slot], offset: -1 }))
  (slot, short)
}

// Moves the results that come after an edit. None may start in the text that it removes.
pub fn Shorts.apply(edit self, splice: Splice) {
  proved require every slot in 1..@seats.size {
    not splice.start <= @seats[slot].offset < splice.end
  }

  claim @heads.size == old @heads.size + splice.new_end - splice.end
  claim identical(@seats, (old @seats).map(seat => seat.after(splice)))

  splice.apply_to(edit @heads, 0)
  @seats = proof_only(@seats.map(seat => seat.after(splice)))
}

pub spec fn Seat.after(self, splice: Splice) -> Seat {
  if @offset < splice.end {
    self
  } else {
    Seat { ..self, offset: @offset + splice.new_end - splice.end }
  }
}
