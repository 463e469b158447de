part of shorts

// How many slots there are from each to the end of its chain. The free ones are a chain too.
spec data Heights { by_slot: List<Int> }

spec fn Shorts.height_of(self, slot: Int) -> Int {
  if 0 < slot < @heights.by_slot.size { @heights.by_slot[slot] } else { 0 }
}

spec fn Shorts.head_of(self, offset: Int) -> Int { @heads.get(offset) else @first_free }

spec fn Shorts.is_in_chain(self, slot: Int) -> Bool {
  if not (0 < slot < @slots.size and slot < @seats.size) { return false }
  Seat { offset, short } = @seats[slot]
  next = @slots[slot].next
  -1 <= offset < @heads.size
    and identical(@slots[slot], Short { ..short, next })
    and 1 <= @height_of(slot) <= @height_of(@head_of(offset))
    and (next == 0 or @is_at(next, offset))
    and @height_of(next) == @height_of(slot) - 1
}

spec fn Shorts.are_in_order(self, slot: Int, other: Int) -> Bool {
  if not (0 < slot < @seats.size and slot != other and @is_at(other, @seats[slot].offset)) {
    return true
  }

  @height_of(slot) != @height_of(other)
    and if @is_used(slot) and @height_of(slot) < @height_of(other) {
      @seats[slot].short.examined <= @seats[other].short.examined
    }
}

// The heights once `added` has been put just before `next`.
spec fn Shorts.heights_with(self, added: Int, offset: Int, next: Int) -> Heights {
  Heights {
    by_slot: range_list(0, max(@seats.size, added + 1)).map(slot => {
      is_raised = @is_at(slot, offset) and @height_of(slot) > @height_of(next)
      if slot == added {
        @height_of(next) + 1
      } else if is_raised {
        @height_of(slot) + 1
      } else {
        @height_of(slot)
      }
    }),
  }
}

spec fn with_seat(seats: [Seat], slot: Int, seat: Seat) -> [Seat] {
  if 0 <= slot < seats.size { seats.with_item_at(slot, seat) } else { seats + [seat] }
}
