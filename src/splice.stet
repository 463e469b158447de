// Decides which results an edit leaves usable, and where it moves them.

import ./growth

// An edit without its text. The bytes from `start` up to `end` now run up to `new_end`.
pub data Splice { start: Size, end: Size, new_end: Size } where start <= end and start <= new_end

// How far the text after the edit has moved.
pub fn Splice.shift(self) -> Int { @new_end - @end }

pub fn Splice.is_idle(self) -> Bool { @start == @end == @new_end }

// The same edit, in positions that count from `origin`.
pub fn Splice.seen_from(self, origin: Size) -> Splice {
  Splice { start: @start - origin, end: @end - origin, new_end: @new_end - origin }
}

// Edits a list that has an item for each position, and gives the new ones `blank`.
pub fn Splice.apply_to<T: Plain>(self, edit items: List<T>, blank: T) {
  claim items.size == old items.size + @new_end - @end and @end <= old items.size
  claim every index in 0..items.size {
    identical(
      items[index],
      if index < @start {
        (old items)[index]
      } else if index < @new_end {
        blank
      } else {
        (old items)[index - @new_end + @end]
      },
    )
  }

  later_count = items.size - @end
  if @shift() > 0 { growth.make_room(edit items, @shift()) }
  items.grow_to(@new_end + later_count, blank)
  items.copy_items(@end, @new_end, later_count)
  items.truncate(@new_end + later_count)
  items[@start..@new_end].fill(blank)
}

// Returns where a result now starts, or none if the edit removed a byte that it examined, or put
// new bytes between two that it examined.
pub fn Splice.new_position(self, at: Size, examined: Size) -> Size? {
  if at + examined <= @start or @is_idle() { return at }
  if at >= @end { return at + @shift() }
  none
}

// Whether the texts are the same outside the edit.
pub spec fn Splice.turns(self, text: [u8], new_text: [u8]) -> Bool {
  @end <= text.size
    and @new_end <= new_text.size
    and text[..@start] == new_text[..@start]
    and text[@end..] == new_text[@new_end..]
}
