// What the next byte alone settles. Most attempts fail on their first byte, so the machine looks up
// where they lead, and only marks the rules that it would have run on the way.

part proofs/glance

import ./automaton { Action, Keys, State, are_wired }
import ./char_set { CharRange }
import ./marks as position_marks { shared_mark }
import ./meaning as definition { Meaning, is_stretch, matched, meaning, stretch_grows }
import ./plan { Plan, Point, Trial }
import ./program { Op, Program }
import ./traits { fixed_holds, is_fixed }

// How an operation ends, if it examines at most one character and makes no node.
pub type Verdict = unknown | mismatch | empty | one_byte

// `marks` has the mark of every rule that it runs. `uses` counts its own calls of them, unless the
// grammar is wide.
data Glance { verdict: Verdict = :unknown, marks: u32 = 0, uses: Size = 0 }

// What to do instead of a state's own action. An `advance` has the state that comes after it.
pub data Move { action: Action, examined: u8 = 0, uses: u16 = 0, marks: u32 = 0, state: u32 }

// Bytes are in one class if no terminal tells them apart, and the end of the text is in the last.
// `moves` is by class and then state, and `verdicts` is by operation and then class. A repetition
// has its item's verdicts, where no rule is involved.
pub data Glances {
  classes: [u8; 256],
  class_count: u16,
  moves: List<Move>,
  verdicts: List<Verdict>,
  samples: ProofOnly<List<u8?>>,  // One of each class.
}

pub inline fn Glances.class_at(self, text: [u8], at: Int) -> u16 {
  claim result == @class_of(text.get(at))

  if text.get(at) is some(byte) { @classes[byte] } else { @class_count - 1 }
}

pub inline fn Glances.verdicts_of(self, op: u32) -> [Verdict] {
  @verdicts[Int(op) * @class_count..]
}

// Passes over a repetition's items of one byte, up to `end`. Returns whether that's all of its
// items.
pub inline fn Glances.skip_items(
  self,
  repeat: u32,
  text: [u8],
  edit at: Int,
  end: Int,
  program: ProofOnly<Program>,
) -> Bool {
  spec item = item_of(program, repeat)

  proved require @have_right_verdicts(program) and 0 <= at <= text.size
  proved require program.ops.get(repeat) is some(:repeat(_)) and is_fixed(program, repeat, none)
  claim old at <= at <= text.size
    and is_stretch(program, item, text, old at, matched(at - old at, at - old at))
  claim if result { meaning(program, repeat, text, at) == matched(0, 1) }

  verdicts = @verdicts_of(repeat)
  part = text[..end]
  while part.get(at) is some(byte) {
    verdict = verdicts[@classes[byte]]
    proof verdict_is_right(self, program, repeat, trial_at(text, at))
    proof fixed_holds(program, repeat, none, trial_at(text, at))
    if verdict is not :one_byte { return verdict is :mismatch }
    proof stretch_grows(program, item, text, old at, matched(at - old at, at - old at))
    at += 1
  }

  false
}

// `ranked` has each operation after all that it may call at its own start. `marks` is by operation.
// The rules from `rule_count` on are levels.
pub fn Glances.new(
  program: Program,
  ranked: [Size],
  marks: [u32],
  is_wide: Bool,
  rule_count: Size,
  states: [State],
  plans: ProofOnly<List<Plan>>,
  keys: ProofOnly<Keys>,
) -> Glances {
  proved require are_wired(program, keys, states, plans)
  claim result.are_right(program, states, plans)

  (classes, samples) = classes_of(program)
  var moves = List<Move>(), verdicts = List.filled(program.ops.size * samples.size, Verdict.unknown)
  moves.reserve_exact(states.size * samples.size)
  for class, byte in samples {
    invariant moves.size == class * states.size
      and are_right_moves(moves, program, states, plans, samples)
    invariant are_right_verdicts(verdicts, program, samples)

    glances = glances_at(byte, program, ranked, marks, is_wide, rule_count)
    for op, seen in glances {
      verdicts[op * samples.size + class] = match program.ops[op] {
        :repeat(item) => if glances[item].marks == 0 { glances[item].verdict } else { :unknown }
        else => seen.verdict
      }
    }

    row = moves_of(states, glances, proof_only(program), plans, keys, proof_only(byte))

    moves.extend(row)
  }

  Glances { classes, class_count: u16(samples.size), moves, verdicts, samples: proof_only(samples) }
}

// The glances are by operation.
fn glances_at(
  byte: u8?,
  program: Program,
  ranked: [Size],
  marks: [u32],
  is_wide: Bool,
  rule_count: Size,
) -> List<Glance> {
  claim result.size == program.ops.size
  claim every op in 0..result.size { settles(result[op].verdict, program, op, byte) }

  var glances = List.filled(program.ops.size, Glance {})
  for op in ranked {
    seen = glance(program.ops[op], marks[op], is_wide, op >= rule_count, byte, glances)
    proof verdict_follows(program, op, byte, glances, seen.verdict)
    glances[op] = seen
  }

  glances
}

// Returns each byte's class. With it go the lowest byte of each class, and then none for the end of
// the text.
fn classes_of(program: Program) -> ([u8; 256], List<u8?>) {
  claim are_classes(program, result.0, result.1)

  begins_class = class_starts(program)
  var classes = [u8(0); 256], samples: List<u8?> = [0]
  for byte in 1..256 {
    invariant 1 <= samples.size <= byte and classes[byte - 1] == samples.size - 1

    if begins_class[byte] { samples.push(u8(byte)) }

    classes[byte] = u8(samples.size - 1)
  }

  samples.push(none)
  (classes, samples)
}

fn class_starts(program: Program) -> [Bool; 257] {
  claim result[128] and every op in program.ops { is_divided(op, result) }

  var begins_class = [false; 257]
  begins_class[128] = true
  for op in program.ops {
    if op is :literal(text) and text.get(0) is some(byte) {
      begins_class[byte] = true
      begins_class[Int(byte) + 1] = true
    } else if op is :char_in(set) {
      for range in set.ranges {
        begins_class[min(Int(range.low), 128)] = true
        begins_class[min(Int(range.high) + 1, 128)] = true
      }
    }
  }

  begins_class
}

fn glance(
  op: Op,
  own_mark: u32,
  is_wide: Bool,
  is_level: Bool,
  byte: u8?,
  earlier: [Glance],
) -> Glance {
  claim follows_from(result.verdict, op, byte, earlier)

  match op {
    :literal(_) | :char_in(_) => Glance { verdict: terminal_verdict(op, byte) }
    :sequence(first, rest) => match earlier[first].verdict {
      :empty => earlier[first].then(earlier[rest])
      :mismatch => earlier[first]
      :one_byte | :unknown => Glance {}
    }
    :choice(first, other) => if earlier[first].verdict is :mismatch {
      earlier[first].then(earlier[other])
    } else {
      earlier[first]
    }
    :repeat(item) => if earlier[item].verdict is :mismatch {
      Glance { ..earlier[item], verdict: :empty }
    } else {
      Glance {}
    }
    :unless(inner) => Glance { ..earlier[inner], verdict: negated(earlier[inner].verdict) }
    :rule(body, is_visible) => {
      Glance { verdict, marks, .. } = earlier[body]
      if is_visible and verdict is :one_byte { return Glance {} }

      // A level that the byte settles without a rule is quicker to settle again than to remember.
      if is_level and marks == 0 { return Glance { verdict } }
      if is_wide { return Glance { verdict, marks: marks | own_mark } }
      if own_mark == shared_mark { return Glance {} }
      Glance { verdict, marks: marks | own_mark, uses: Int(own_mark != 0 and not is_level) }
    }
  }
}

fn Glance.then(self, next: Glance) -> Glance {
  Glance { ..next, marks: @marks | next.marks, uses: @uses + next.uses }
}

table negated(verdict: Verdict) -> Verdict {
  :unknown            => :unknown
  :mismatch           => :empty
  :empty or :one_byte => :mismatch
}

fn terminal_verdict(op: Op, next: u8?) -> Verdict {
  claim is_terminal_verdict(result, op, next)

  if op is :literal("") { return :empty }

  byte = next else return :mismatch
  match op {
    :literal(text) if text[0] == byte => if text.size == 1 { :one_byte } else { :unknown }
    :char_in(set) if byte >= 128 and not set.is_ascii => :unknown
    :char_in(set) if set.has(Char(byte)) => :one_byte
    else => :mismatch
  }
}

// Returns each state's move for one class. A state comes after its successors, so it can use
// theirs.
fn moves_of(
  states: [State],
  glances: [Glance],
  program: ProofOnly<Program>,
  plans: ProofOnly<List<Plan>>,
  keys: ProofOnly<Keys>,
  byte: ProofOnly<u8?>,
) -> List<Move> {
  proved require are_wired(program, keys, states, plans)
  proved require every op in 0..glances.size { settles(glances[op].verdict, program, op, byte) }
  claim result.size == states.size and every index in 0..states.size {
    result[index].is_right(program, states, plans, index, byte)
  }

  var moves = List<Move>()
  moves.reserve_exact(states.size)
  for index, state in states {
    invariant moves.size == index
      and every done in 0..index { moves[done].is_right(program, states, plans, done, byte) }

    own = Move { action: state.action, state: u32(index) }
    seen = if index < Action.all.size { Glance {} } else { glances[state.op] }
    shortcut: Move? = match seen.verdict {
      :unknown => none
      :one_byte => seen.before(Move { action: :advance, state: state.on_match })
      :empty | :mismatch => seen.before(moves[state.next(seen.verdict is :empty)])
    }

    proof if shortcut is some(move) {
      shortcut_is_right(move, seen.verdict, moves, program, keys, states, plans, byte)
    }

    moves.push(shortcut else own)
  }

  moves
}

fn Glance.before(self, next: Move) -> Move? {
  Move { ..next, examined: 1, uses: try u16.of(@uses + next.uses), marks: @marks | next.marks }
}
