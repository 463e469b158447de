// Each position in the text has a set of marks, which tells a parse at once that a rule has no
// result there. The first few keys have a mark each, which is set just while there's a result. A
// mark can also be all that's kept of a result, as forms.stet says.

pub const own_mark_count = 31

// This is set by the other keys and by any entry, and stays until its position is deleted.
pub const shared_mark: u32 = 1 << own_mark_count

pub fn mark_of(key: u32) -> u32 { 1 << min(key, own_mark_count) }

pub fn remove(edit marks: u32, key: u32) { remove_all(edit marks, mark_of(key)) }

pub fn remove_all(edit marks: u32, removed: u32) { marks &= ~removed | shared_mark }

// The keys of a grammar's levels, which come just after those of the caller's rules. The counts of
// work leave out their results.
pub type LevelKeys { first: u32, end: u32, rule_marks: u32 }

pub fn LevelKeys.new(rule_count: Size, level_count: Size) -> LevelKeys {
  first = u32(rule_count)
  LevelKeys { first, end: u32(rule_count + level_count), rule_marks: mark_of(first) - 1 }
}

pub inline fn LevelKeys.has(self, key: u32) -> Bool { @first <= key < @end }

// How many results these marks stand for, apart from those of levels.
pub inline fn result_count(marks: u32, levels: LevelKeys) -> Size {
  (marks & levels.rule_marks).count_ones()
}
