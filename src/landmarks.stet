// Where the stretches that earlier parses remembered start, in one block of the text.
//
// When items are added at the front of a list, a new stretch ends where a longer one starts, and
// goes over any that's no longer. So the stretches there double in size, like the digits of a
// binary counter. All the earlier results for the list then share its nodes, in a few parts each.

import ./entries { Entry, bit_of }
import ./shorts { key_count }

data Landmark { key: u32, offset: Size, size: Size }

// They're in order of key, and then of offset. Most repetitions have none, which `key_bits` shows.
pub type Landmarks { all: List<Landmark>, key_bits: u64 }

pub fn Landmarks.new(entries: [Entry], revision: Size) -> Landmarks {
  var all = List<Landmark>(), key_bits: u64 = 0
  for entry in entries {
    if entry.key >= key_count and entry.joined is none and entry.revision < revision {
      all.push(Landmark { key: entry.key, offset: entry.offset, size: entry.outcome.size })
      key_bits |= bit_of(entry.key)
    }
  }

  if all.size > 1 { all.sort_by(landmark => (landmark.key, landmark.offset)) }
  Landmarks { all, key_bits }
}

// Returns the offset of the first stretch after `start` that's longer than the way to it.
pub inline fn Landmarks.next(self, key: u32, start: Int) -> Size? {
  if @key_bits & bit_of(key) == 0 { return none }

  first = @all.partition_point(each => each.key < key or each.key == key and each.offset <= start)
  for landmark in @all[first..] {
    if landmark.key != key { break }
    if landmark.size > landmark.offset - start { return landmark.offset }
  }

  none
}
