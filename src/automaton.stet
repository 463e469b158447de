// A Program as states that name their successors. Most sequences and choices become plain jumps, so
// the machine only needs its stack for rules, repetitions and places that it may go back to.

part proofs/automaton

import ./forest { Names }
import ./glance { Glances }
import ./marks { LevelKeys, mark_of }
import ./memo { max_narrow_keys }
import ./name { Name }
import ./plan { Plan, Trial, acts_alike, acts_as, goes_back, point_moves_twice }
import ./program { Op, Program }
import ./shorts { key_count }
import ./traits { Traits, are_right, is_fixed, never_consumes, never_fails, ranked_ops, traits_of }

pub type Action =
  | advance  // Consumes a byte that a glance has matched.
  | literal
  | char_in
  | call  // Runs a rule, which ends with `accept` or `reject`.
  | accept
  | reject
  | repeat  // Runs an item, which ends with `next_item` or `end_repeat`.
  | next_item
  | end_repeat
  | attempt  // Notes the position, and runs a body that ends with one of the next four.
  | commit
  | backtrack
  | forbid  // What a negative lookahead looked for is there.
  | allow
  | succeed
  | give_up

// An action that ends a body goes on from the state that began it, so it has no fields of its own.
pub data State {
  action: Action,
  op: u32 = 0,
  key: u32 = 0,  // What the results of a rule or a repetition are remembered by.
  mark: u32 = 0,
  makes_node: Bool = false,
  body: u32 = 0,
  on_match: u32 = 0,
  on_mismatch: u32 = 0,
}

pub fn State.next(self, is_match: Bool) -> u32 {
  if is_match { @on_match } else { @on_mismatch }
}

// The names are by key, and the plans by state. `op_keys` and `fixed_results` are by operation.
pub data Automaton {
  states: List<State>,
  start: u32,
  names: Names,
  levels: LevelKeys,
  is_wide: Bool,
  glances: Glances,
  op_keys: List<u32>,
  fixed_results: List<Bool?>,
  plans: ProofOnly<List<Plan>>,
  keys: ProofOnly<Keys>,
}

// Whether each state, and each shortcut that a glance takes, does what a fresh parse would.
pub spec fn Automaton.runs(self, program: Program, names: [Name]) -> Bool {
  opaque

  @keys.are_right(program, names, @names.value)
    and are_wired(program, @keys, @states, @plans)
    and (every index in Action.all.size..@states.size {
      has_body(program, @states[index].op, @states[index].body, @plans)
    })
    and begins(program, @start, :step(0, :end(:succeed), :end(:give_up)), @plans)
    and @glances.are_right(program, @states, @plans)
    and @op_keys.size == @fixed_results.size == program.ops.size
    and every op in 0..program.ops.size {
      @keys.op_of(@op_keys[op]) == op and is_fixed(program, op, @fixed_results[op])
    }
}

pub fn Automaton.new(program: Program, names: [Name]) -> Automaton {
  proved require names.size > 0 and are_rules_first(program.ops, names.size)
  claim result.runs(program, names)

  // Low keys are cheaper to remember, so they go to the rules that others begin with, and then to
  // the levels. A repetition's is too high for a short result, since its stretches are only looked
  // for among the long ones.
  ranked = ranked_ops(program)
  ranked_rules = ranked.filter(op => op < names.size)
  ranked_levels = ranked.filter(op => op >= names.size and program.ops[op] is :rule(_, _))
  keys = keys_of(ranked_rules, ranked_levels, program.ops.size, names.size)

  var compiler = Compiler {
    program,
    keys,
    traits: traits_of(program, ranked),
    states: Action.all.map(action => State { action }),
    bodies: List.filled_by(program.ops.size, _ => none),
    plans: proof_only(Action.all.map(action => Plan.end(action))),
    ops: proof_only(Keys { rules: ranked_rules, levels: ranked_levels }),
  }

  start = compiler.add_op(0, compiler.ending(:succeed, :give_up))
  compiler.add_bodies()

  is_wide = names.size + ranked_levels.size > max_narrow_keys

  // A rule that examines nothing isn't remembered.
  own_marks = List.filled_by(keys.size, op => {
    if compiler.traits[op].fixed_result is none { mark_of(keys[op]) } else { 0 }
  })

  Automaton {
    glances: Glances.new(
      program, ranked, own_marks, is_wide, names.size, compiler.states, compiler.plans,
      compiler.ops,
    ),
    states: compiler.states,
    start,
    names: Frozen.of(ranked_rules.map(op => names[op])),
    levels: LevelKeys.new(names.size, ranked_levels.size),
    is_wide,
    op_keys: compiler.keys,
    fixed_results: compiler.traits.map(own => own.fixed_result),
    plans: compiler.plans,
    keys: compiler.ops,
  }
}

// The keys are by operation.
fn keys_of(rules: [Size], levels: [Size], op_count: Size, rule_count: Size) -> List<u32> {
  require rules.size == rule_count
  proved require every op in 0..rule_count { rules.has(op) }
  claim result.size == op_count
    and every op in 0..op_count { Keys { rules, levels }.op_of(result[op]) == op }

  called = rules + levels
  var keys = List.filled_by(op_count, op => u32(key_count + levels.size + op))
  for key, op in called {
    invariant every other in 0..op_count {
      keys[other] < key and called[keys[other]] == other
        or keys[other] == key_count + levels.size + other and not called[..key].has(other)
    }

    keys[op] = u32(key)
  }

  keys
}

// Where to go after an operation. `joins` says that the first of them joins the operation's nodes.
data Exits { on_match: u32, on_mismatch: u32, joins: Bool }

// The first states are one for each action.
fn Compiler.ending(self, on_match: Action, on_mismatch: Action) -> Exits {
  claim @has_exits(result)
    and @plan_at(result.on_match) == :end(on_match)
    and @plan_at(result.on_mismatch) == :end(on_mismatch)

  Exits { on_match: u32(Int(on_match)), on_mismatch: u32(Int(on_mismatch)), joins: true }
}

type Compiler {
  program: read Program,
  keys: List<u32>,
  traits: List<Traits>,
  states: List<State>,
  bodies: List<u32?>,  // By operation.
  plans: ProofOnly<List<Plan>>,
  ops: ProofOnly<Keys>,
}
  claim @keys.size == @traits.size == @bodies.size == @program.ops.size
  claim every op in 0..@keys.size {
    @ops.op_of(@keys[op]) == op and are_right(@program, op, @traits)
  }
  claim are_wired(@program, @ops, @states, @plans)
  claim every op in 0..@bodies.size {
    if @bodies[op] is some(body) { has_body(@program, op, body, @plans) }
  }

// Bodies are added afterward, since a rule can call itself.
fn Compiler.add_bodies(edit self) {
  claim @has_plans_of(old self)
  claim every index in Action.all.size..@states.size {
    has_body(@program, @states[index].op, @states[index].body, @plans)
  }

  var next = Action.all.size
  while next < @states.size {
    body = @body_of(@states[next].op)
    @states[next].body = body
    next += 1
  }
}

fn Compiler.body_of(edit self, op: Size) -> u32 {
  claim @extends(old self) and has_body(@program, op, result, @plans)

  if @bodies[op] is some(body) { return body }

  body: u32 = match @program.ops[op] {
    :literal(_) | :char_in(_) => 0
    :rule(inner, _) => @add_op(inner, @ending(:accept, :reject))
    :repeat(item) => @add_undoable(item, @ending(:next_item, :end_repeat))
    :unless(inner) => @add_op(inner, @ending(:forbid, :allow))
    :sequence(_, _) => @add_sequence(op, @ending(:commit, :backtrack))
    :choice(_, _) => @add_choice(op, @ending(:commit, :backtrack))
  }

  @bodies[op] = body
  body
}

// Returns the operation's first state. A state is always added after its successors.
fn Compiler.add_op(edit self, op: Size, exits: Exits) -> u32 {
  proved require op < @traits.size and @has_exits(exits) and @can_fail_to(op, exits)
  claim @extends(old self) and begins(@program, result, (old self).plan_of(op, exits), @plans)

  own = @traits[op]
  if own.fixed_result is some(is_match) {
    return if is_match { exits.on_match } else { exits.on_mismatch }
  }

  needs_frame = own.can_join and not exits.joins
  match @program.ops[op] {
    :literal(_) => @add(:literal, op, exits)
    :char_in(_) => @add(:char_in, op, exits)
    :rule(_, _) => @add(:call, op, exits)
    :repeat(_) => @add(:repeat, op, exits)
    // allow(may-not-terminate): it only goes as deep as one rule's expression
    :sequence(_, _) if not needs_frame => @add_sequence(op, exits)
    :choice(_, _) if not needs_frame => @add_choice(op, exits)
    :sequence(_, _) | :choice(_, _) | :unless(_) => @add(:attempt, op, exits)
  }
}

// For an operation whose mismatch has to leave the position and the nodes as they were.
fn Compiler.add_undoable(edit self, op: Size, exits: Exits) -> u32 {
  proved require op < @traits.size and @has_exits(exits)
  claim @extends(old self) and begins(@program, result, (old self).plan_of(op, exits), @plans)

  needs_frame = @traits[op].can_fail_late and @traits[op].fixed_result is none
  if needs_frame { @add(:attempt, op, exits) } else { @add_op(op, exits) }
}

fn Compiler.add_sequence(edit self, op: Size, exits: Exits) -> u32 {
  proved require op < @traits.size
    and @has_exits(exits)
    and (@goes_back_at(exits) or not @traits[op].can_fail_late)
  claim @extends(old self) and begins(@program, result, (old self).plan_of(op, exits), @plans)

  var parts = List<Size>(), last = op
  spec var chain: List<Int> = [op]
  while @program.ops[last] is :sequence(first, rest) {
    invariant chain.size == parts.size + 1 and chain[0] == op and chain[parts.size] == last
    invariant every link in chain {
      0 <= link < @traits.size and (@goes_back_at(exits) or not @traits[link].can_fail_late)
    }

    invariant every index in 0..parts.size {
      @program.ops[chain[index]] is :sequence(part, next)
        and part == parts[index]
        and next == chain[index + 1]
    }

    parts.push(first)
    last = rest
    spec chain = chain + [rest]
  }

  var next = @add_op(last, exits)
  for index, part in reverse parts {
    invariant @extends(old self)
      and begins(@program, next, (old self).plan_of(chain[index], exits), @plans)

    spec rest = @plan_at(next)
    next = @add_op(part, Exits { ..exits, on_match: next, joins: false })
    proof sequence_is_two_steps(
      @program,
      chain[index],
      @plan_at(next),
      rest,
      @plan_at(exits.on_match),
      @plan_at(exits.on_mismatch),
    )
  }

  next
}

fn Compiler.add_choice(edit self, op: Size, exits: Exits) -> u32 {
  proved require op < @traits.size
    and @has_exits(exits)
    and (@goes_back_at(exits) or not @traits[op].can_fail_late)
  claim @extends(old self) and begins(@program, result, (old self).plan_of(op, exits), @plans)

  var options = List<Size>(), last = op
  spec var chain: List<Int> = [op]
  while @program.ops[last] is :choice(first, other) {
    invariant chain.size == options.size + 1 and chain[0] == op and chain[options.size] == last
    invariant every link in chain {
      0 <= link < @traits.size and (@goes_back_at(exits) or not @traits[link].can_fail_late)
    }

    invariant every index in 0..options.size {
      @program.ops[chain[index]] is :choice(option, next)
        and option == options[index]
        and next == chain[index + 1]
    }

    options.push(first)
    last = other
    spec chain = chain + [other]
  }

  var next = @add_op(last, exits)
  for index, option in reverse options {
    invariant @extends(old self)
      and begins(@program, next, (old self).plan_of(chain[index], exits), @plans)

    spec rest = @plan_at(next)
    next = @add_undoable(option, Exits { ..exits, on_mismatch: next })
    proof choice_is_two_steps(
      @program,
      chain[index],
      @plan_at(next),
      rest,
      @plan_at(exits.on_match),
      @plan_at(exits.on_mismatch),
    )
  }

  next
}

fn Compiler.add(edit self, action: Action, op: Size, exits: Exits) -> u32 {
  proved require op < @traits.size and @has_exits(exits)
  proved require action == action_of(@program.ops[op]) and @traits[op].fixed_result is none
  claim @extends(old self) and begins(@program, result, (old self).plan_of(op, exits), @plans)

  @states.push(State {
    action,
    op: u32(op),
    key: @keys[op],
    mark: mark_of(@keys[op]),
    makes_node: @program.ops[op] is :rule(_, true),
    on_match: exits.on_match,
    on_mismatch: exits.on_mismatch,
  })

  @plans = proof_only(@plans + [(old self).plan_of(op, exits)])
  u32(@states.size - 1)
}
