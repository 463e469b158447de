// What the next byte alone settles. Most attempts fail on their first byte, so the machine looks up
// where they lead, and only marks the rules that it would have run on the way.

import ./automaton { Action, State }
import ./marks as position_marks { shared_mark }
import ./program { Op, Program }

// How an operation ends, if it examines at most one character and makes no node.
pub type Verdict = unknown | mismatch | empty | one_byte

// `marks` has every rule that it runs, and `uses` counts its own calls of them.
data Glance { verdict: Verdict = :unknown, marks: u32 = 0, uses: Size = 0 }

// What to do instead of a state's own action. An `advance` has the state that comes after it.
pub data Move { action: Action, examined: u8 = 0, uses: u16 = 0, marks: u32 = 0, state: u32 }

// Bytes are in one class if no terminal tells them apart, and the end of the text is in the last.
// `moves` is by class and then state, and `verdicts` is by operation and then class. A repetition
// has its item's verdicts, where no rule is involved.
pub data Glances {
  classes: [u8; 256],
  class_count: u16,
  moves: List<Move>,
  verdicts: List<Verdict>,
}

pub inline fn Glances.class_at(self, text: [u8], at: Int) -> u16 {
  if text.get(at) is some(byte) { @classes[byte] } else { @class_count - 1 }
}

pub inline fn Glances.verdicts_of(self, op: u32) -> [Verdict] {
  @verdicts[Int(op) * @class_count..]
}

// Passes over a repetition's items of one byte, up to `end`. Returns whether that's all of its
// items.
pub inline fn Glances.skip_items(self, repeat: u32, text: [u8], edit at: Int, end: Int) -> Bool {
  verdicts = @verdicts_of(repeat)
  part = text[..end]
  while part.get(at) is some(byte) {
    verdict = verdicts[@classes[byte]]
    if verdict is not :one_byte { return verdict is :mismatch }
    at += 1
  }

  false
}

// `ranked` has each operation after all that it may call at its own start. `marks` is by operation.
pub fn Glances.new(program: Program, ranked: [Size], marks: [u32], states: [State]) -> Glances {
  samples = class_samples(program)
  var classes = [u8(0); 256]
  for class, sample in samples {
    if sample is some(first) { classes[first..].fill(u8(class)) }
  }

  var moves = List<Move>(), verdicts = List.filled(program.ops.size * samples.size, Verdict.unknown)
  var glances = List.filled(program.ops.size, Glance {})
  moves.reserve_exact(states.size * samples.size)
  for class, byte in samples {
    for op in ranked {
      glances[op] = glance(program.ops[op], marks[op], byte, glances)
      verdicts[op * samples.size + class] = match program.ops[op] {
        :repeat(item) => if glances[item].marks == 0 { glances[item].verdict } else { :unknown }
        else => glances[op].verdict
      }
    }

    add_moves(states, glances, edit moves)
  }

  Glances { classes, class_count: u16(samples.size), moves, verdicts }
}

// Returns the lowest byte of each class, and then none for the end of the text.
fn class_samples(program: Program) -> List<u8?> {
  var begins_class = [false; 257]
  begins_class[0] = true
  begins_class[128] = true
  for op in program.ops {
    if op is :literal(text) and text.get(0) is some(byte) {
      begins_class[byte..Int(byte) + 2].fill(true)
    } else if op is :char_in(ranges) {
      for range in ranges {
        begins_class[min(Int(range.low), 128)] = true
        begins_class[min(Int(range.high) + 1, 128)] = true
      }
    }
  }

  var samples = List<u8?>()
  for byte in 0..256 {
    if begins_class[byte] { samples.push(u8(byte)) }
  }

  samples.push(none)
  samples
}

fn glance(op: Op, own_mark: u32, byte: u8?, earlier: [Glance]) -> Glance {
  match op {
    :literal(_) | :char_in(_) => Glance { verdict: terminal_verdict(op, byte) }
    :sequence(first, rest) => match earlier[first].verdict {
      :empty => earlier[first].then(earlier[rest])
      :mismatch => earlier[first]
      :one_byte | :unknown => Glance {}
    }
    :choice(first, other) => if earlier[first].verdict is :mismatch {
      earlier[first].then(earlier[other])
    } else {
      earlier[first]
    }
    :repeat(item) => if earlier[item].verdict is :mismatch {
      Glance { ..earlier[item], verdict: :empty }
    } else {
      Glance {}
    }
    :unless(inner) => Glance { ..earlier[inner], verdict: negated(earlier[inner].verdict) }
    :rule(body, is_visible) => {
      Glance { verdict, marks, .. } = earlier[body]
      if own_mark == shared_mark or is_visible and verdict is :one_byte { return Glance {} }
      Glance { verdict, marks: marks | own_mark, uses: Int(own_mark != 0) }
    }
  }
}

fn Glance.then(self, next: Glance) -> Glance {
  Glance { ..next, marks: @marks | next.marks, uses: @uses + next.uses }
}

table negated(verdict: Verdict) -> Verdict {
  :unknown            => :unknown
  :mismatch           => :empty
  :empty or :one_byte => :mismatch
}

fn terminal_verdict(op: Op, next: u8?) -> Verdict {
  if op is :literal("") { return :empty }

  byte = next else return :mismatch
  match op {
    :literal(text) if text[0] == byte => if text.size == 1 { :one_byte } else { :unknown }
    :char_in(ranges) if byte >= 128 and ranges.any(range => Int(range.high) >= 128) => :unknown
    :char_in(ranges) if ranges.any(range => Int(range.low) <= byte <= Int(range.high)) => :one_byte
    else => :mismatch
  }
}

// Adds each state's move for one class. A state comes after its successors, so it can use theirs.
fn add_moves(states: [State], glances: [Glance], edit moves: List<Move>) {
  first = moves.size
  for index, state in states {
    own = Move { action: state.action, state: u32(index) }
    seen = if index < Action.all.size { Glance {} } else { glances[state.op] }
    moves.push(match seen.verdict {
      :unknown => own
      :one_byte => seen.before(Move { action: :advance, state: state.on_match }) else own
      :empty | :mismatch => seen.before(moves[first + state.next(seen.verdict is :empty)]) else own
    })
  }
}

fn Glance.before(self, next: Move) -> Move? {
  Move { ..next, examined: 1, uses: try u16.of(@uses + next.uses), marks: @marks | next.marks }
}
