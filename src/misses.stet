// The short mismatches in one block of the text, where many rules fail at the same place. Keywords
// that begin alike do that, and each then takes only a bit.

import ./ledger { Fact, Ledger, Scope }
import ./marks
import ./shorts { max_examined }
import ./splice { Splice }
import ./words { has_bit, with_bit, word_size }

// Some keys of one group, whose rules all failed having examined the same bytes. None is a level's.
pub data Miss {
  offset: u32,
  group: u16,
  examined: u8,
  is_new: Bool,  // The latest reparse worked them out.
  keys: u64,
}

pub spec fn mismatch_fact(key: Int, at: Int, examined: Int) -> Fact {
  Fact { key, at, is_match: false, size: 0, examined, nodes: [] }
}

// Whether the ledger has each of its results at this position.
pub spec fn Miss.is_at(self, at: Int, ledger: Ledger) -> Bool {
  0 < @examined <= max_examined and every bit in 0..word_size {
    if has_bit(@keys, bit) {
      ledger.has(mismatch_fact(Int(@group) * word_size + bit, at, @examined))
    }
  }
}

pub fn Miss.of_key(key: u32, offset: Int, examined: u8, is_new: Bool) -> Miss {
  claim result.offset == offset and every at: Int, ledger: Ledger {
    if 0 < examined <= max_examined and ledger.has(mismatch_fact(key, at, examined)) {
      result.is_at(at, ledger)
    }
  }

  keys = with_bit(0, key % word_size)
  Miss { offset: u32(offset), group: u16(key / word_size), examined, is_new, keys }
}

// They're in order of offset.
pub type Misses { pub readonly all: List<Miss> = [], has_new: Bool = false }

pub spec fn Misses.are_in(self, scope: Scope) -> Bool {
  every miss in @all { miss.is_at(scope.start + miss.offset, scope.ledger) }
}

pub spec fn Misses.start_before(self, end: Int) -> Bool {
  every miss in @all { miss.offset < end }
}

// Whether none that starts from `first` up to `end` has examined this byte, or any after it.
pub spec fn Misses.end_by(self, first: Int, end: Int, byte: Int) -> Bool {
  every miss in @all {
    if first <= miss.offset < end and Int(miss.offset) + miss.examined > byte {
      every bit in 0..word_size { not has_bit(miss.keys, bit) }
    }
  }
}

fn Miss.reaches(self, first: Int, end: Int, byte: Int) -> Bool {
  first <= @offset < end and Int(@offset) + @examined > byte
}

pub fn Misses.new() -> Misses {
  claim result.all == []

  Misses {}
}

pub fn Misses.trim(edit self) {
  claim @all == old @all

  @all.shrink_to_fit()
}

// From now on, they all count as kept from an earlier parse.
pub fn Misses.begin_revision(edit self) {
  claim @all.size == old @all.size
  claim every index, miss in @all { miss == Miss { ..(old @all)[index], is_new: miss.is_new } }

  if replace(edit @has_new, false) { @all = @all.map(miss => Miss { ..miss, is_new: false }) }
}

// How many start at or before an offset. A parse is usually at the last of them, or past it.
inline fn Misses.count_up_to(self, offset: Int) -> Size {
  claim result <= @all.size

  last = @all.last() else return 0
  if last.offset <= offset {
    @all.size
  } else {
    @all.partition_point(miss => miss.offset <= offset)
  }
}

pub inline fn Misses.find(self, key: u32, offset: Int) -> Miss? {
  claim every scope: Scope {
    if result is some(miss) and @are_in(scope) {
      miss.examined > 0
        and scope.ledger.has(mismatch_fact(key, scope.start + offset, miss.examined))
    }
  }

  for miss in reverse @all[..@count_up_to(offset)] {
    if miss.offset != offset { break }
    if miss.group == key / word_size and has_bit(miss.keys, key % word_size) { return miss }
  }

  none
}

pub inline fn Misses.add(edit self, added: Miss, scope: ProofOnly<Scope>) {
  proved require @are_in(scope) and added.is_at(scope.start + added.offset, scope.ledger)
  claim @are_in(scope)
  claim every miss in @all { miss.offset == added.offset or (old @all).has(miss) }

  @has_new = @has_new or added.is_new
  end = @count_up_to(added.offset)
  for index in reverse 0..end {
    miss = @all[index]
    if miss.offset != added.offset { break }
    if miss == (Miss { ..added, keys: miss.keys }) {
      @all[index].keys = words.union(miss.keys, added.keys)
      return
    }
  }

  @all.insert(end, added)
}

// Discards those from `first` up to `end` that examined a byte, or any after it. Returns how many
// results that was, and clears their marks.
pub fn Misses.discard(edit self, first: Int, end: Int, byte: Int, edit all_marks: [u32]) -> Int {
  claim @all == (old @all).filter(miss => not miss.reaches(first, end, byte))

  var count = 0
  for miss in @all {
    if not miss.reaches(first, end, byte) { continue }
    count += miss.keys.count_ones()
    if miss.group == 0 {
      marks.remove_all(edit all_marks[miss.offset], u32.wrap(miss.keys))
    }
  }

  @all.retain(miss => not miss.reaches(first, end, byte))
  count
}

// Moves those that come after an edit.
pub fn Misses.apply(edit self, splice: Splice) {
  claim @all.size == old @all.size
  claim every index, miss in @all { (old @all)[index].becomes(miss, splice) }

  for index in 0..@all.size {
    offset = @all[index].offset
    if offset >= splice.end { @all[index].offset = u32(offset + splice.shift()) }
  }
}

pub spec fn Miss.becomes(self, later: Miss, splice: Splice) -> Bool {
  later == Miss { ..self, offset: later.offset }
    and later.offset == @offset + if @offset < splice.end { 0 } else { splice.new_end - splice.end }
}
