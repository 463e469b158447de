part of glance

pub spec fn trial_at(text: [u8], at: Int) -> Trial {
  Trial { text, point: Point { at, reach: at, spans: [] } }
}

pub spec fn item_of(program: Program, op: Int) -> Int {
  if program.ops.get(op) is some(:repeat(item)) { item } else { op }
}

// Whether no terminal can tell these two apart.
spec fn look_alike(program: Program, next: u8?, sample: u8?) -> Bool {
  opaque

  claim if next == sample { result }

  (next is none) == (sample is none)
    and every op in program.ops { look_alike_to(op, next else 0, sample else 0) }
}

spec fn look_alike_to(op: Op, byte: u8, other: u8) -> Bool {
  match op {
    :literal(text) => text.size == 0 or (text.bytes[0] == byte) == (text.bytes[0] == other)
    :char_in(set) => (byte >= 128) == (other >= 128)
      and (byte >= 128
        or every range in set.ranges { has_byte(range, byte) == has_byte(range, other) })
    else => true
  }
}

spec fn has_byte(range: CharRange, byte: u8) -> Bool { Int(range.low) <= byte <= Int(range.high) }

spec fn is_range_divided(range: CharRange, begins_class: [Bool; 257]) -> Bool {
  begins_class[min(Int(range.low), 128)] and begins_class[min(Int(range.high) + 1, 128)]
}

spec fn is_divided(op: Op, begins_class: [Bool; 257]) -> Bool {
  match op {
    :literal(text) =>
      text.size == 0 or begins_class[text.bytes[0]] and begins_class[Int(text.bytes[0]) + 1]
    :char_in(set) => every range in set.ranges { is_range_divided(range, begins_class) }
    else => true
  }
}

spec fn are_classes(program: Program, classes: [u8; 256], samples: [u8?]) -> Bool {
  samples.size > 0 and samples[samples.size - 1] is none and every byte in 0..256 {
    classes[byte] < samples.size and look_alike(program, u8(byte), samples[classes[byte]])
  }
}

pub spec fn Glances.class_of(self, next: u8?) -> Int {
  if next is some(byte) { @classes[byte] } else { @class_count - 1 }
}

spec fn is_before(trial: Trial, program: Program, sample: u8?) -> Bool {
  trial.is_valid() and look_alike(program, trial.text.get(trial.point.at), sample)
}

pub spec fn Verdict.describes(self, found: Meaning) -> Bool {
  self is :unknown
    or found.examined <= 1
      and found.spans.size == 0
      and found.is_match == (self is not :mismatch)
      and found.size == if self is :one_byte { 1 } else { 0 }
}

// Whether the operation has this verdict wherever the next byte is in the sample's class.
spec fn settles(verdict: Verdict, program: Program, op: Int, sample: u8?) -> Bool {
  opaque

  claim if verdict is :unknown { result }

  every trial: Trial {
    if is_before(trial, program, sample) { verdict.describes(trial.of(program, op)) }
  }
}

spec fn is_terminal_verdict(verdict: Verdict, op: Op, next: u8?) -> Bool {
  verdict is :unknown or match op {
    :literal(text) => {
      if text.size == 0 {
        verdict is :empty
      } else if next != text.bytes[0] {
        verdict is :mismatch
      } else {
        text.size == 1 and verdict is :one_byte
      }
    }
    :char_in(set) => {
      if next is some(byte) and byte < 128 and any range in set.ranges { has_byte(range, byte) } {
        verdict is :one_byte
      } else {
        verdict is :mismatch and ((next else 0) < 128 or definition.are_ascii(set.ranges))
      }
    }
    else => true
  }
}

spec fn verdict_in(glances: [Glance], op: Int) -> Verdict { glances.get(op)?.verdict else :unknown }

spec fn follows_from(verdict: Verdict, op: Op, next: u8?, glances: [Glance]) -> Bool {
  verdict is :unknown or match op {
    :literal(_) | :char_in(_) => is_terminal_verdict(verdict, op, next)
    :sequence(first, rest) => {
      head = verdict_in(glances, first)
      head is :mismatch and verdict is :mismatch
        or head is :empty and verdict == verdict_in(glances, rest)
    }
    :choice(first, other) => verdict
      == verdict_in(glances, if verdict_in(glances, first) is :mismatch { other } else { first })
    :repeat(item) => verdict_in(glances, item) is :mismatch and verdict is :empty
    :unless(inner) => {
      tried = verdict_in(glances, inner)
      tried is not :unknown
        and verdict == if tried is :mismatch { Verdict.empty } else { :mismatch }
    }
    :rule(body, is_visible) =>
      verdict == verdict_in(glances, body) and not (is_visible and verdict is :one_byte)
  }
}

proof fn verdict_follows(
  program: Program,
  op: Int,
  sample: u8?,
  glances: [Glance],
  verdict: Verdict,
) {
  require 0 <= op < program.ops.size, follows_from(verdict, program.ops[op], sample, glances)
  require every other in 0..glances.size { settles(glances[other].verdict, program, other, sample) }
  claim settles(verdict, program, op, sample)

  prove every trial: Trial {
    if is_before(trial, program, sample) { verdict.describes(trial.of(program, op)) }
  }
}

pub spec fn Move.point_after(self, point: Point) -> Point {
  Point {
    ..point,
    at: point.at + if @action is :advance { 1 } else { 0 },
    reach: max(point.reach, point.at + @examined),
  }
}

// Whether making the move leads to the same finish as running the state would. The first state is
// only there to keep the others' numbers, and nothing goes to it.
pub spec fn Move.is_right_in(
  self,
  trial: Trial,
  program: Program,
  states: [State],
  plans: [Plan],
  index: Int,
) -> Bool {
  if not (0 <= index < plans.size and @state < plans.size == states.size) { return false }
  whole = trial.finish(program, plans[index])
  later = Trial { ..trial, point: @point_after(trial.point) }
  whole.action is :advance
    or @examined <= 1
      and later.is_valid()
      and whole == later.finish(program, plans[@state])
      and (@action is :advance or @action == states[@state].action)
}

spec fn Move.is_right(
  self,
  program: Program,
  states: [State],
  plans: [Plan],
  index: Int,
  sample: u8?,
) -> Bool {
  opaque

  every trial: Trial {
    if is_before(trial, program, sample) { @is_right_in(trial, program, states, plans, index) }
  }
}

// The move is for the state that comes after those of `moves`.
proof fn shortcut_is_right(
  move: Move,
  verdict: Verdict,
  moves: [Move],
  program: Program,
  keys: Keys,
  states: [State],
  plans: [Plan],
  sample: u8?,
) {
  spec index = moves.size
  spec state = states[index]
  spec next = if verdict is :mismatch { state.on_mismatch } else { state.on_match }

  require are_wired(program, keys, states, plans), Action.all.size <= index < states.size
  require verdict is not :unknown,
    settles(verdict, program, state.op, sample),
    move.examined == 1,
    next < index
  require if verdict is :one_byte {
    move.action is :advance and move.state == next
  } else {
    moves[next].is_right(program, states, plans, next, sample)
      and move.action == moves[next].action
      and move.state == moves[next].state
  }

  claim move.is_right(program, states, plans, index, sample)
}

spec fn are_right_moves(
  moves: [Move],
  program: Program,
  states: [State],
  plans: [Plan],
  samples: [u8?],
) -> Bool {
  states.size > 0 and every index in 0..moves.size {
    index / states.size < samples.size
      and moves[index].is_right(
        program,
        states,
        plans,
        index % states.size,
        samples[index / states.size],
      )
  }
}

spec fn are_right_verdicts(verdicts: [Verdict], program: Program, samples: [u8?]) -> Bool {
  samples.size > 0 and every index in 0..verdicts.size {
    settles(
      verdicts[index],
      program,
      item_of(program, index / samples.size),
      samples[index % samples.size],
    )
  }
}

pub spec fn Glances.have_right_verdicts(self, program: Program) -> Bool {
  opaque

  @class_count == @samples.size
    and are_classes(program, @classes, @samples)
    and are_right_verdicts(@verdicts, program, @samples)
}

pub spec fn Glances.are_right(self, program: Program, states: [State], plans: [Plan]) -> Bool {
  @have_right_verdicts(program) and are_right_moves(@moves, program, states, plans, @samples)
}

pub proof fn verdict_is_right(glances: Glances, program: Program, op: Int, trial: Trial) {
  spec class = glances.class_of(trial.text.get(trial.point.at))
  spec index = op * glances.class_count + class

  require glances.have_right_verdicts(program), trial.is_valid(), op >= 0

  claim if glances.verdicts.get(index) is some(verdict) {
    verdict.describes(trial.of(program, item_of(program, op)))
  }
}

pub proof fn move_is_right(
  glances: Glances,
  program: Program,
  states: [State],
  plans: [Plan],
  state: Int,
  trial: Trial,
) {
  spec class = glances.class_of(trial.text.get(trial.point.at))
  spec index = class * states.size + state

  require glances.are_right(program, states, plans), trial.is_valid(), 0 <= state < states.size

  claim if glances.moves.get(index) is some(move) {
    move.is_right_in(trial, program, states, plans, state)
  }
}
