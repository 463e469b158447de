// A Program as states that name their successors. Most sequences and choices become plain jumps, so
// the machine only needs its stack for rules, repetitions and places that it may go back to.

import ./forest { Names }
import ./glance { Glances }
import ./marks { mark_of }
import ./program { Program }
import ./shorts { key_count }
import ./traits { Traits, ranked_ops, traits_of }

pub type Action =
  | advance  // Consumes a byte that a glance has matched.
  | literal
  | char_in
  | call  // Runs a rule, which ends with `accept` or `reject`.
  | accept
  | reject
  | repeat  // Runs an item, which ends with `next_item` or `end_repeat`.
  | next_item
  | end_repeat
  | attempt  // Notes the position, and runs a body that ends with one of the next four.
  | commit
  | backtrack
  | forbid  // What a negative lookahead looked for is there.
  | allow
  | succeed
  | give_up

// An action that ends a body goes on from the state that began it, so it has no fields of its own.
pub data State {
  action: Action,
  op: u32 = 0,
  key: u32 = 0,  // What the results of a rule or a repetition are remembered by.
  mark: u32 = 0,
  makes_node: Bool = false,
  body: u32 = 0,
  on_match: u32 = 0,
  on_mismatch: u32 = 0,
}

pub fn State.next(self, is_match: Bool) -> u32 {
  if is_match { @on_match } else { @on_mismatch }
}

// The names are by key.
pub data Automaton { states: List<State>, start: u32, names: Names, glances: Glances }

pub fn Automaton.new(program: Program, names: [Text]) -> Automaton {
  // Low keys are cheaper to remember, so they go to the rules that others begin with. A
  // repetition's is too high for a short result, since its stretches are only looked for among the
  // long ones.
  ranked = ranked_ops(program)
  ranked_rules = ranked.filter(op => op < names.size)
  var keys = List.filled_by(program.ops.size, op => u32(key_count + op))
  for key, op in ranked_rules { keys[op] = u32(key) }

  var compiler = Compiler {
    program,
    keys,
    traits: traits_of(program, ranked),
    states: Action.all.map(action => State { action }),
    bodies: List.filled_by(program.ops.size, _ => none),
  }

  start = compiler.add_op(0, ending(:succeed, :give_up))

  // Bodies are added afterward, since a rule can call itself.
  var next = Action.all.size
  while next < compiler.states.size {
    body = compiler.body_of(compiler.states[next])
    compiler.states[next].body = body
    next += 1
  }

  // A rule that examines nothing isn't remembered.
  own_marks = List.filled_by(keys.size, op => {
    if compiler.traits[op].fixed_result is none { mark_of(keys[op]) } else { 0 }
  })

  Automaton {
    glances: Glances.new(program, ranked, own_marks, compiler.states),
    states: take compiler.states,
    start,
    names: Frozen.of(ranked_rules.map(op => names[op])),
  }
}

// Where to go after an operation. `joins` says that the first of them joins the operation's nodes.
data Exits { on_match: u32, on_mismatch: u32, joins: Bool }

// The first states are one for each action.
fn ending(on_match: Action, on_mismatch: Action) -> Exits {
  Exits { on_match: u32(Int(on_match)), on_mismatch: u32(Int(on_mismatch)), joins: true }
}

type Compiler {
  program: read Program,
  keys: List<u32>,
  traits: List<Traits>,
  states: List<State>,
  bodies: List<u32?>,  // By operation.
}

fn Compiler.body_of(edit self, state: State) -> u32 {
  if @bodies[state.op] is some(body) { return body }

  body: u32 = match @program.ops[state.op] {
    :literal(_) | :char_in(_) => 0
    :rule(inner, _) => @add_op(inner, ending(:accept, :reject))
    :repeat(item) => @add_undoable(item, ending(:next_item, :end_repeat))
    :unless(inner) => @add_op(inner, ending(:forbid, :allow))
    :sequence(_, _) => @add_sequence(state.op, ending(:commit, :backtrack))
    :choice(_, _) => @add_choice(state.op, ending(:commit, :backtrack))
  }

  @bodies[state.op] = body
  body
}

// Returns the operation's first state. A state is always added after its successors.
fn Compiler.add_op(edit self, op: Size, exits: Exits) -> u32 {
  own = @traits[op]
  if own.fixed_result is some(is_match) {
    return if is_match { exits.on_match } else { exits.on_mismatch }
  }

  needs_frame = own.is_subroutine or own.can_join and not exits.joins
  match @program.ops[op] {
    :literal(_) => @add(:literal, op, exits)
    :char_in(_) => @add(:char_in, op, exits)
    :rule(_, _) => @add(:call, op, exits)
    :repeat(_) => @add(:repeat, op, exits)
    // allow(may-not-terminate): it only goes as deep as one rule's expression
    :sequence(_, _) if not needs_frame => @add_sequence(op, exits)
    :choice(_, _) if not needs_frame => @add_choice(op, exits)
    :sequence(_, _) | :choice(_, _) | :unless(_) => @add(:attempt, op, exits)
  }
}

// For an operation whose mismatch has to leave the position and the nodes as they were.
fn Compiler.add_undoable(edit self, op: Size, exits: Exits) -> u32 {
  needs_frame = @traits[op].can_fail_late and @traits[op].fixed_result is none
  if needs_frame { @add(:attempt, op, exits) } else { @add_op(op, exits) }
}

fn Compiler.add_sequence(edit self, op: Size, exits: Exits) -> u32 {
  var parts = List<Size>(), last = op
  while @program.ops[last] is :sequence(first, rest) {
    parts.push(first)
    last = rest
  }

  var next = @add_op(last, exits)
  for part in reverse parts {
    next = @add_op(part, Exits { ..exits, on_match: next, joins: false })
  }

  next
}

fn Compiler.add_choice(edit self, op: Size, exits: Exits) -> u32 {
  var options = List<Size>(), last = op
  while @program.ops[last] is :choice(first, other) {
    options.push(first)
    last = other
  }

  var next = @add_op(last, exits)
  for option in reverse options {
    next = @add_undoable(option, Exits { ..exits, on_mismatch: next })
  }

  next
}

fn Compiler.add(edit self, action: Action, op: Size, exits: Exits) -> u32 {
  @states.push(State {
    action,
    op: u32(op),
    key: @keys[op],
    mark: mark_of(@keys[op]),
    makes_node: @program.ops[op] is :rule(_, true),
    on_match: exits.on_match,
    on_mismatch: exits.on_mismatch,
  })

  u32(@states.size - 1)
}
