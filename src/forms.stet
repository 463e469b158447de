// The five forms in which the memo keeps a result, when each is used, and how one is found. The
// form only saves time and memory, and never changes an answer or a count. A rule's results are
// kept by its key, and a grammar is narrow or wide by how many keys it has.
//
// If the byte where a rule starts settles its result, as glance.stet says, then all that's kept is
// that it's there. `put_settled` keeps it as one of these:
// 1. A mark (marks.stet), which is a bit at its position. That's for a narrow grammar. A rule with
//    no mark of its own is run instead, and so is one whose mark a reparse couldn't tell was new.
// 2. A member of a set (settled.stet), whose number is at its position. That's for a wide grammar.
//
// Any other result takes the first of these that suits it. `put_mismatch` chooses for a mismatch.
// For a match, the machine asks `fits_short`, and then whether its builder can pack the nodes.
// 3. A miss (misses.stet), which is a bit in 16 bytes that up to 64 rules share. That's for a short
//    mismatch in a wide grammar, at a place that `is_crowded`.
// 4. A short (shorts.stet), which takes 8 bytes, and has any nodes in a page. Nearly all fit one.
// 5. An entry (entries.stet), which can hold anything. A stretch of a repetition is always one.
//
// Those three also set their key's mark, and an entry sets the shared one too. So `find` can
// usually tell from the marks that there's nothing to search for.

part of memo

// A grammar with more keys than this is wide. With only a few keys that share a mark, sets wouldn't
// pay.
pub const max_narrow_keys = 40

// A miss takes the memory of two shorts, so it only pays where several rules fail together. Once
// this many results are at a place, more are likely to come.
const crowd_size = 3

// A result as `find` gives it. A member of a set is never looked for, since in a wide grammar a
// move always passes over the rules that its byte settles. A Bool says that an earlier parse worked
// the result out, which an entry has a tally for.
pub type Remembered = mark(Bool) | miss(u8, Bool) | short(Short, Bool) | entry(Entry)

// This is none for a mark, since the ledger doesn't have the results that a byte settles.
pub spec fn Remembered.fact(self, key: Int, at: Int) -> Fact? {
  match self {
    :mark(_) => none
    :miss(examined, _) => mismatch_fact(key, at, examined)
    :short(short, _) => short.fact(at)
    :entry(entry) => entry.fact(at)
  }
}

// This is none for a mark, whose result is read from the verdict on the current text.
pub inline fn Remembered.gist(self) -> Gist? {
  match self {
    :mark(_) => none
    :miss(examined, _) => Gist { is_match: false, size: 0, examined }
    :short(short, _) => Gist {
      is_match: short.is_match(),
      size: short.consumed(),
      examined: short.examined,
    }
    :entry(entry) => Gist.of_outcome(entry.outcome)
  }
}

// Returns a rule's result at a position, and goes to that block. `mark` is the key's, which a state
// has ready.
pub inline fn Memo.find(edit self, key: u32, mark: u32, at: Int) -> Remembered? {
  proved require @is_sound()
  claim @is_like(old self)
  claim if result?.fact(key, at) is some(fact) { fact.key == key and @ledger.has(fact) }
  claim if result is some(:short(short, _)) {
    @block.can_hold(short, at - @scope().start, @scope())
  }

  offset = @seek(at)
  present = @block.marks[offset]
  if present & mark == 0 { return none }

  if @block.shorts.find(key, offset) is some(slot) {
    proof short_is_in(@block, slot, offset, @block.shorts.slots[slot], @scope())
    return :short(@block.shorts.slots[slot], @block.is_kept(slot))
  }

  if @block.misses.find(key, offset) is some(miss) {
    return :miss(miss.examined, @is_reparse() and not miss.is_new)
  }

  if present & shared_mark != 0 and @get(key, at) is some(entry) { return :entry(entry) }

  // The shared mark may have been set for another key.
  if mark == shared_mark { none } else { :mark(not @block.is_all_new(offset)) }
}

// Adds the results that a state's move settles, or else counts them as reused. Returns false, and
// does nothing, if they have to be worked out one at a time.
pub inline fn Memo.put_settled(
  edit self,
  at: Int,
  state: u32,
  class: u16,
  move: Move,
  program: Program,
  automaton: Automaton,
  edit reused: Int,
) -> Bool {
  proved require @is_sound()
  claim @is_like(old self)

  if not @is_wide { return @put_marks(at, move.marks, move.uses, edit reused) }
  reused += @put_set(at, state, class, program, automaton)
  true
}

pub inline fn Memo.put_mismatch(edit self, key: u32, at: Int, examined: Int) {
  proved require @is_sound() and examined > 0
  claim @is_sound() and @ledger == (old @ledger).with_fact(mismatch_fact(key, at, examined))

  offset = @seek(at)
  if examined <= max_examined and @is_crowded(key, offset) {
    @put_miss(offset, key, u8(examined))
  } else if @fits_short(key, examined) {
    @put_short(offset, Short.mismatched(key, u8(examined)), proof_only(@ledger.draft))
  } else {
    @put(at, Entry { key, outcome: Outcome.mismatched(examined), revision: @revision })
  }
}

// This and the next are for the block that `seek` went to. The marks can't count the keys that
// share one, so for such a key it's enough that the shared mark is already set.
inline fn Memo.is_crowded(self, key: u32, offset: Int) -> Bool {
  if not @is_wide or @levels.has(key) { return false }
  present = @block.marks[offset]
  present & mark_of(key) != 0 or present.count_ones() >= crowd_size
}

pub inline fn Memo.fits_short(self, key: u32, examined: Int) -> Bool {
  examined <= max_examined and key < key_count and @block.shorts.has_room()
}

// The offset is from `seek`, and the block has to have room. The result's nodes, if it has any, are
// in the draft.
pub inline fn Memo.put_short(
  edit self,
  offset: Int,
  short: Short,
  draft: ProofOnly<List<List<Stored>>>,
) {
  spec ledger = Ledger {
    ..(old @ledger).with_fact(short.fact((old self).scope().start + offset)),
    draft,
  }

  proved require @is_sound()
    and 0 < short.examined <= max_examined
    and @ledger.draft.is_prefix_of(draft)
  proved require if short.page == no_page {
    short.nodes.size == 0
  } else {
    short.page == @block.pages.draft_number
      and short.cell() > 0
      and draft.get(short.cell()) == short.nodes
  }

  claim @is_sound() and @ledger == ledger

  @result_count += Int(not @levels.has(short.key()))
  @record(proof_only(ledger))
  @block.add_short(offset, short, proof_only(@scope()))
}

// The offset is from `seek`, and the key isn't a level's.
inline fn Memo.put_miss(edit self, offset: Int, key: u32, examined: u8) {
  spec ledger =
    (old @ledger).with_fact(mismatch_fact(key, (old self).scope().start + offset, examined))

  proved require @is_sound() and 0 < examined <= max_examined
  claim @is_sound() and @ledger == ledger

  @result_count += 1
  @record(proof_only(ledger))
  miss = Miss.of_key(key, offset, examined, @is_reparse())
  @block.add_miss(miss, mark_of(key), proof_only(@scope()))
}

// Adds results that are only marks, or else counts `uses` of them as reused. Returns false, and
// does nothing, if they have to be worked out one at a time.
inline fn Memo.put_marks(edit self, at: Int, marks: u32, uses: u16, edit reused: Int) -> Bool {
  proved require @is_sound()
  claim @is_like(old self)

  offset = @seek(at)
  spec before = self
  if @block.has_kept_all(offset, marks) {
    reused += uses
  } else {
    added = @block.add_marks(offset, marks, @levels)
    proof one_block_changes(before, self, @current.index)
    @result_count += added else return false
  }

  true
}

// Adds the results that a move settles to the set there. Returns how many it reused instead.
fn Memo.put_set(
  edit self,
  at: Int,
  state: u32,
  class: u16,
  program: Program,
  automaton: Automaton,
) -> Int {
  proved require @is_sound()
  claim @is_like(old self)

  offset = @seek(at)
  spec before = self
  visit = Visit { state, class, kept: @block.kept_set(offset), now: @block.settled.set_at(offset) }
  effect = @key_sets.effect_of(visit, program, automaton)
  if effect.set != visit.now { @block.add_set(offset, effect.set) }
  proof one_block_changes(before, self, @current.index)
  @result_count += effect.added
  effect.reused
}
