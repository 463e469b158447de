// A push doubles a full list's memory, which is too much if every block gains a few items.

// Makes room for `more` items, and at most about a sixteenth to spare.
pub inline fn make_room<T>(edit items: List<T>, more: Int) {
  needed = items.size + more
  spare = (1 << max(2, u64(needed).bit_width() - 5)) - 1
  items.reserve_exact((needed | spare) - items.size)
}

// Returns a list that can grow a little where it is.
pub fn filled<T: Copy>(size: Int, item: T) -> List<T> {
  var items = List<T>()
  make_room(edit items, size)
  items.grow_to(size, item)
  items
}
