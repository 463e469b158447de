part of automaton

// The rules' operations by key, and then the levels'.
pub spec data Keys { rules: List<Int>, levels: List<Int> }

pub spec fn Keys.op_of(self, key: Int) -> Int {
  if 0 <= key < @rules.size {
    @rules[key]
  } else if 0 <= key - @rules.size < @levels.size {
    @levels[key - @rules.size]
  } else if key - key_count - @levels.size >= @rules.size {
    key - key_count - @levels.size
  } else {
    -1
  }
}

pub spec fn Keys.are_right(self, program: Program, names: [Name], names_by_key: [Name]) -> Bool {
  are_rules_first(program.ops, names.size)
    and @rules.size == names_by_key.size == names.size
    and (every level in @levels { level >= names.size })
    and every key in 0..@rules.size {
      0 <= @rules[key] < names.size and names_by_key[key] == names[@rules[key]]
    }
}

// Any later rule is a level, which makes no node.
pub spec fn are_rules_first(ops: [Op], rule_count: Int) -> Bool {
  0 < rule_count <= ops.size and every op in 0..ops.size {
    if op < rule_count { ops[op] is :rule(_, _) } else { ops[op] is not :rule(_, true) }
  }
}

pub spec fn action_of(op: Op) -> Action {
  match op {
    :literal(_) => :literal
    :char_in(_) => :char_in
    :rule(_, _) => :call
    :repeat(_) => :repeat
    :sequence(_, _) | :choice(_, _) | :unless(_) => :attempt
  }
}

pub spec fn is_wired(
  program: Program,
  keys: Keys,
  states: [State],
  plans: [Plan],
  index: Int,
) -> Bool {
  if not 0 <= index < min(states.size, plans.size) { return false }
  state = states[index]
  if index < Action.all.size {
    return Int(state.action) == index and plans[index] == :end(state.action)
  }

  state.op < program.ops.size
    and state.on_match < index
    and state.on_mismatch < index
    and plans[index] == :step(state.op, plans[state.on_match], plans[state.on_mismatch])
    and state.action == action_of(program.ops[state.op])
    and state.makes_node == (program.ops[state.op] is :rule(_, true))
    and keys.op_of(state.key) == state.op
    and is_fixed(program, state.op, none)
}

pub spec fn are_wired(program: Program, keys: Keys, states: [State], plans: [Plan]) -> Bool {
  states.size == plans.size >= Action.all.size
    and every index in 0..states.size { is_wired(program, keys, states, plans, index) }
}

pub spec fn begins(program: Program, state: Int, plan: Plan, plans: [Plan]) -> Bool {
  0 <= state < plans.size and acts_as(program, plans[state], plan)
}

// What the body of an operation that has a frame does.
pub spec fn body_plan(program: Program, op: Int) -> Plan? {
  match try program.ops.get(op) {
    :literal(_) | :char_in(_) => none
    :rule(inner, _) => Plan.step(inner, :end(:accept), :end(:reject))
    :repeat(item) => Plan.step(item, :end(:next_item), :end(:end_repeat))
    :unless(inner) => Plan.step(inner, :end(:forbid), :end(:allow))
    :sequence(_, _) | :choice(_, _) => Plan.step(op, :end(:commit), :end(:backtrack))
  }
}

pub spec fn has_body(program: Program, op: Int, body: Int, plans: [Plan]) -> Bool {
  if body_plan(program, op) is some(plan) { begins(program, body, plan, plans) }
}

spec fn Compiler.plan_at(self, state: Int) -> Plan { @plans.get(state) else :end(:give_up) }

spec fn Compiler.plan_of(self, op: Int, exits: Exits) -> Plan {
  :step(op, @plan_at(exits.on_match), @plan_at(exits.on_mismatch))
}

spec fn Compiler.has_exits(self, exits: Exits) -> Bool {
  exits.on_match < @plans.size and exits.on_mismatch < @plans.size
}

spec fn Compiler.goes_back_at(self, exits: Exits) -> Bool {
  @plan_at(exits.on_mismatch) is :end(action) and goes_back(action)
}

// Whether a mismatch can go straight to its exit, with whatever it has consumed.
spec fn Compiler.can_fail_to(self, op: Int, exits: Exits) -> Bool {
  own = @traits.get(op) else return false
  not own.can_fail_late or own.fixed_result is not none or @goes_back_at(exits)
}

spec fn Compiler.has_plans_of(self, earlier: Compiler) -> Bool {
  identical(@program, earlier.program)
    and @traits == earlier.traits
    and @ops == earlier.ops
    and earlier.plans.is_prefix_of(@plans)
}

spec fn Compiler.extends(self, earlier: Compiler) -> Bool {
  @has_plans_of(earlier) and earlier.states.is_prefix_of(@states)
}

proof fn sequence_is_two_steps(
  program: Program,
  op: Int,
  plan: Plan,
  rest: Plan,
  on_match: Plan,
  on_mismatch: Plan,
) {
  spec whole = Plan.step(op, on_match, on_mismatch)

  require program.ops.get(op) is some(:sequence(first, second))
    and acts_as(program, plan, :step(first, rest, on_mismatch))
    and acts_as(program, rest, :step(second, on_match, on_mismatch))
    and (on_mismatch is :end(action) and goes_back(action)
      or never_consumes(program, first)
      or never_fails(program, second))

  claim acts_as(program, plan, whole)

  prove every trial: Trial {
    if trial.is_valid() { trial.finish(program, plan) == trial.finish(program, whole) }
  } by {
    if trial.is_valid() and program.ops[op] is :sequence(first, second) {
      head = trial.of(program, first)
      later = trial.after(head)
      acts_alike(program, rest, :step(second, on_match, on_mismatch), later)
      if later.of(program, second).is_match {
        point_moves_twice(trial.point, head, later.of(program, second))
      }
    }
  }
}

proof fn choice_is_two_steps(
  program: Program,
  op: Int,
  plan: Plan,
  rest: Plan,
  on_match: Plan,
  on_mismatch: Plan,
) {
  spec whole = Plan.step(op, on_match, on_mismatch)

  require program.ops.get(op) is some(:choice(first, other))
    and acts_as(program, plan, :step(first, on_match, rest))
    and acts_as(program, rest, :step(other, on_match, on_mismatch))

  claim acts_as(program, plan, whole)
}
