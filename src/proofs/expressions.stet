part of expressions

spec fn weight(expr: Expr) -> Int {
  claim result >= 1

  match expr {
    :literal(_) | :range(_, _) | :one_of(_) | :any_char | :rule(_) => 1
    :sequence(parts) | :choice(parts) => 1 + parts.sum(part => weight(part))
    :optional(inner) | :zero_or_more(inner) | :one_or_more(inner) => 1 + weight(inner)
    :followed_by(inner) | :not_followed_by(inner) => 1 + weight(inner)
    :recovering_list(item, end, skip) => 7 + weight(item) + weight(end) + weight(skip)
  }
}

spec fn weight_of_all(parts: [Expr]) -> Int {
  claim result >= 0 and every part in parts { weight(part) <= result }

  parts.sum(part => weight(part))
}

pub proof fn meaning_holds(program: Program, names: [Text], expr: Expr, op: Int, trial: Trial) {
  require means(program, names, expr, op), trial.is_valid()
  claim trial.of(program, op)
    == Context { program, names, text: trial.text }.attempt(expr, trial.point.at)
}

// The expressions of a sequence or a choice, from `first` on.
pub spec data Chain { exprs: List<Expr>, first: Int, is_choice: Bool }

spec fn Context.attempt_chain(self, chain: Chain, at: Int) -> Meaning {
  if chain.is_choice {
    @first_of(chain.exprs, chain.first, at)
  } else {
    @all_of(chain.exprs, chain.first, at)
  }
}

pub spec fn means_chain(program: Program, names: [Text], chain: Chain, op: Int) -> Bool {
  opaque

  every trial: Trial {
    if trial.is_valid() {
      trial.of(program, op)
        == Context { program, names, text: trial.text }.attempt_chain(chain, trial.point.at)
    }
  }
}

proof fn chain_holds(program: Program, names: [Text], chain: Chain, op: Int, trial: Trial) {
  require means_chain(program, names, chain, op), trial.is_valid()
  claim trial.of(program, op)
    == Context { program, names, text: trial.text }.attempt_chain(chain, trial.point.at)
}

pub proof fn chain_goes_on(
  program: Program,
  names: [Text],
  chain: Chain,
  head: Size,
  rest: Size,
  op: Int,
) {
  spec later = Chain { ..chain, first: chain.first + 1 }

  require 0 <= chain.first < chain.exprs.size, means(program, names, chain.exprs[chain.first], head)
  require means_chain(program, names, later, rest)
  require program.ops.get(op)
    == if chain.is_choice { Op.choice(head, rest) } else { Op.sequence(head, rest) }

  claim means_chain(program, names, chain, op)

  prove every trial: Trial {
    if trial.is_valid() {
      trial.of(program, op)
        == Context { program, names, text: trial.text }.attempt_chain(chain, trial.point.at)
    }
  } by {
    if trial.is_valid() {
      chain_holds(program, names, later, rest, trial.after(trial.of(program, head)))
    }
  }
}

// Whether an operation is the right one for an expression, given that its operands are.
pub spec fn is_built_for(program: Program, names: [Text], expr: Expr, index: Int) -> Bool {
  if expr is :rule(name) { return names.find(name) == index }
  if expr is :sequence(exprs) | :choice(exprs) and exprs.size > 0 {
    return means_chain(
      program,
      names,
      Chain { exprs, first: 0, is_choice: expr is :choice(_) },
      index,
    )
  }

  op = program.ops.get(index) else return false
  match expr {
    :literal(text) => op is :literal(own) and own == text
    :range(low, high) => op is :char_in(ranges) and ranges == [CharRange { low, high }]
    :one_of(chars) => op is :char_in(ranges) and ranges == single_chars(chars)
    :any_char =>
      op is :char_in(ranges) and ranges == [CharRange { low: '\u{0}', high: '\u{10FFFF}' }]
    :rule(_) => false
    :sequence(_) => op is :literal("")
    :choice(_) => op is :char_in(ranges) and ranges.size == 0
    :optional(inner) => op is :choice(first, other)
      and means(program, names, inner, first)
      and program.ops.get(other) is some(:literal(""))
    :zero_or_more(inner) => op is :repeat(item) and means(program, names, inner, item)
    :one_or_more(inner) => op is :sequence(item, rest)
      and means(program, names, inner, item)
      and program.ops.get(rest) == :repeat(item)
    :followed_by(inner) => op is :unless(outer)
      and program.ops.get(outer) is some(:unless(wanted))
      and means(program, names, inner, wanted)
    :not_followed_by(inner) => op is :unless(wanted) and means(program, names, inner, wanted)
    :recovering_list(item, end, skip) =>
      op is :repeat(entry) and is_entry(program, names, item, error_body(item, end, skip), entry)
  }
}

// Whether an operation is `item / error`.
spec fn is_entry(program: Program, names: [Text], item: Expr, error: Expr, op: Int) -> Bool {
  program.ops.get(op) is some(:choice(first, other))
    and means(program, names, item, first)
    and other >= names.size
    and program.ops.get(other) is some(:rule(body, true))
    and means(program, names, error, body)
}

pub proof fn built_op_is_right(program: Program, names: [Text], expr: Expr, op: Int) {
  require is_built_for(program, names, expr, op)
  claim means(program, names, expr, op)

  prove every trial: Trial {
    if trial.is_valid() {
      trial.of(program, op)
        == Context { program, names, text: trial.text }.attempt(expr, trial.point.at)
    }
  } by {
    if trial.is_valid() { built_op_holds(program, names, expr, op, trial) }
  }
}

proof fn built_op_holds(program: Program, names: [Text], expr: Expr, op: Int, trial: Trial) {
  require is_built_for(program, names, expr, op), trial.is_valid()
  claim trial.of(program, op)
    == Context { program, names, text: trial.text }.attempt(expr, trial.point.at)

  match expr {
    :literal(_) | :range(_, _) | :one_of(_) | :any_char | :rule(_) => {}
    :sequence(exprs) | :choice(exprs) => if exprs.size > 0 {
      chain_holds(
        program,
        names,
        Chain { exprs, first: 0, is_choice: expr is :choice(_) },
        op,
        trial,
      )
    }
    :optional(inner) => if program.ops[op] is :choice(first, _) {
      meaning_holds(program, names, inner, first, trial)
    }
    :zero_or_more(inner) => if program.ops[op] is :repeat(item) {
      repetition_holds(program, names, inner, item, op, trial)
    }
    :one_or_more(inner) => if program.ops[op] is :sequence(item, rest) {
      meaning_holds(program, names, inner, item, trial)
      repetition_holds(program, names, inner, item, rest, trial.after(trial.of(program, item)))
    }
    :followed_by(inner) => if program.ops[op] is :unless(outer)
        and program.ops[outer] is :unless(wanted) {
      meaning_holds(program, names, inner, wanted, trial)
    }
    :not_followed_by(inner) => if program.ops[op] is :unless(wanted) {
      meaning_holds(program, names, inner, wanted, trial)
    }
    :recovering_list(_, _, _) => {}
  }
}

proof fn repetition_holds(
  program: Program,
  names: [Text],
  inner: Expr,
  item: Size,
  op: Int,
  trial: Trial,
) {
  require means(program, names, inner, item), program.ops.get(op) == :repeat(item), trial.is_valid()
  decreases trial.text.size - trial.point.at
  claim trial.of(program, op)
    == Context { program, names, text: trial.text }.many_of(inner, trial.point.at)

  head = trial.of(program, item)
  if head.is_match {
    repetition_holds(program, names, inner, item, op, trial.after(head))
  }
}
