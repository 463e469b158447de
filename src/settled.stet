// The results that a position's byte settles, in a grammar that has too many keys for marks.
//
// As with a mark, all that's kept of such a result is that it's there. Hundreds of rules may be
// settled at each word, but they're nearly always the same ones. So a position only has the number
// of a set of keys, and what a move does to a set is only worked out once.

import bitset { BitSet }
import ./automaton { Action, Automaton }
import ./glance { Verdict }
import ./growth
import ./program { Program }
import ./splice { Splice }

pub const empty_set = 0

// A move is named by its state and its class. It's made where there's the set `now`, of which
// earlier parses worked out `kept`.
pub data Visit { state: u32, class: u16, kept: u32, now: u32 }

// The set that a visit leaves, and how many results it has added and reused.
pub data Effect { set: u32, added: u32, reused: u32 }

// A set's number is its position in both `bits` and `result_counts`.
pub type KeySets {
  bits: Set<List<u64>> = Set(),
  result_counts: List<u32> = [],
  effects: Map<Visit, Effect> = Map(),
}

pub fn KeySets.new() -> KeySets { KeySets {} }

// How many results a set stands for, apart from those of levels.
pub fn KeySets.result_count(self, set: u32) -> Int {
  if set == empty_set { 0 } else { @result_counts[set - 1] }
}

fn KeySets.keys_of(self, set: u32) -> BitSet {
  if set == empty_set { BitSet.new() } else { BitSet.of_words(@bits.key_at(set - 1)) }
}

pub inline fn KeySets.effect_of(
  edit self,
  visit: Visit,
  program: Program,
  automaton: Automaton,
) -> Effect {
  @effects.get(visit) else @work_out(visit, program, automaton)
}

// Goes through the rules that the move stands for, as a parse would.
fn KeySets.work_out(edit self, visit: Visit, program: Program, automaton: Automaton) -> Effect {
  kept = @keys_of(visit.kept)
  var keys = @keys_of(visit.now), added: u32 = 0, reused: u32 = 0
  var pending = ops_passed(visit, program, automaton)
  while pending.pop() is some(op) {
    match program.ops[op] {
      :literal(_) | :char_in(_) => {}
      :sequence(first, second) | :choice(first, second) => {
        goes_on: Verdict = if program.ops[op] is :sequence(_, _) { :empty } else { :mismatch }
        pending.push(first)
        if verdict_of(first, visit.class, program, automaton) == goes_on { pending.push(second) }
      }
      :repeat(inner) | :unless(inner) => pending.push(inner)
      :rule(_, _) if automaton.fixed_results[op] is not none => {}
      :rule(body, _) => {
        key = automaton.op_keys[op]
        weight = u32(Int(not automaton.levels.has(key)))
        if kept.has(key) {
          reused += weight
        } else if keys.add(key) {
          added += weight
          pending.push(body)
        }
      }
    }
  }

  effect = Effect { set: @number_of(keys, @result_count(visit.now) + added), added, reused }
  @effects[visit] = effect
  effect
}

fn KeySets.number_of(edit self, keys: BitSet, result_count: Int) -> u32 {
  if @bits.position(keys.key()) is some(position) { return u32(position + 1) }

  @bits.add(keys.key())
  @result_counts.push(u32(result_count))
  u32(@bits.size)
}

// The operations of the states that a move passes over.
fn ops_passed(visit: Visit, program: Program, automaton: Automaton) -> List<Size> {
  var ops = List<Size>(), index = visit.state
  while index >= Action.all.size {
    state = automaton.states[index]
    verdict = verdict_of(state.op, visit.class, program, automaton)
    if verdict is :unknown { break }
    ops.push(state.op)
    if verdict is :one_byte { break }
    index = state.next(verdict is :empty)
  }

  ops
}

fn verdict_of(op: Size, class: u16, program: Program, automaton: Automaton) -> Verdict {
  :repeat(item) = program.ops[op] else return automaton.glances.verdicts_of(u32(op))[class]
  if automaton.glances.verdicts_of(u32(item))[class] is :mismatch { :empty } else { :unknown }
}

// The set at each offset in one block of the text. It takes no memory until there is one.
pub type Settled {
  sets: List<u32> = [],
  // The latest reparse has changed the sets at these offsets. Any that wasn't empty is in `kept`.
  changed: BitSet = BitSet.new(),
  kept: Map<Int, u32> = Map(),
}

pub fn Settled.new() -> Settled { Settled {} }

pub fn Settled.is_unused(self) -> Bool { @sets.is_empty() }

pub inline fn Settled.set_at(self, offset: Int) -> u32 {
  if @is_unused() { empty_set } else { @sets[offset] }
}

// What a position's set was when the latest reparse began.
pub inline fn Settled.kept_at(self, offset: Int) -> u32 {
  if @changed.has(offset) { @kept.get(offset) else empty_set } else { @set_at(offset) }
}

pub inline fn Settled.put(edit self, offset: Int, set: u32, block_size: Int) {
  if @is_unused() { @sets = growth.filled(block_size, empty_set) }
  @sets[offset] = set
}

// A reparse calls this before it changes a set.
pub fn Settled.save_kept(edit self, offset: Int) {
  if @changed.add(offset) and @set_at(offset) != empty_set { @kept[offset] = @set_at(offset) }
}

pub fn Settled.begin_revision(edit self) {
  @changed.clear()
  @kept.clear()
}

// Returns how many results it discarded. The splice counts from the block's start.
pub fn Settled.apply(edit self, splice: Splice, key_sets: KeySets) -> Int {
  if @is_unused() { return 0 }

  discarded = @sets[splice.start..splice.end].sum(set => key_sets.result_count(set))
  splice.apply_to(edit @sets, empty_set)
  discarded
}
