part of expressions

spec fn weight(expr: Expr) -> Int {
  claim result >= 1

  match expr {
    :literal(_) | :range(_, _) | :one_of(_) | :any_char | :rule(_) => 1
    :sequence(parts) | :choice(parts) => 1 + parts.sum(part => weight(part))
    :optional(inner) | :zero_or_more(inner) | :one_or_more(inner) => 1 + weight(inner)
    :followed_by(inner) | :not_followed_by(inner) => 1 + weight(inner)
    :recovering_list(item, end, skip) => 7 + weight(item) + weight(end) + weight(skip)
  }
}

spec fn weight_of_all(parts: [Expr]) -> Int {
  claim result >= 0 and every part in parts { weight(part) <= result }

  parts.sum(part => weight(part))
}

spec fn context_of(program: Program, names: [Text], trial: Trial) -> Context {
  Context { program, names, text: trial.text }
}

spec fn with_rules_up_to(found: Meaning, last: Int) -> Meaning {
  Meaning { ..found, spans: spans_up_to(found.spans, last) }
}

spec fn spans_up_to(spans: [Span], last: Int) -> [Span] {
  opaque

  claim result.size == spans.size

  spans.map(span => Span { ..span, rule: min(span.rule, last) })
}

proof fn then_keeps_rules(first: Meaning, second: Meaning, last: Int) {
  claim with_rules_up_to(first.then(second), last)
    == with_rules_up_to(first, last).then(with_rules_up_to(second, last))
}

proof fn node_is_an_error(inner: Meaning, op: Int, last: Int) {
  require op >= last
  claim with_rules_up_to(inner.in_node(op), last) == with_rules_up_to(inner, last).in_node(last)
}

// An operation's second operand is tried where its first ends.
proof fn operands_join(program: Program, names: [Text], first: Int, second: Int, trial: Trial) {
  spec context = context_of(program, names, trial)
  spec head = trial.of(program, first)
  spec rest = trial.after(head).of(program, second)

  claim with_rules_up_to(head.then(rest), names.size)
    == context.run(first, trial.point.at).then(context.run(second, trial.point.at + head.size))

  then_keeps_rules(head, rest, names.size)
}

pub proof fn meaning_holds(program: Program, names: [Text], expr: Expr, op: Int, trial: Trial) {
  require means(program, names, expr, op), trial.is_valid()
  claim context_of(program, names, trial).run(op, trial.point.at)
    == context_of(program, names, trial).attempt(expr, trial.point.at)
}

// The expressions of a sequence or a choice, from `first` on.
pub spec data Chain { exprs: List<Expr>, first: Int, is_choice: Bool }

spec fn Context.attempt_chain(self, chain: Chain, at: Int) -> Meaning {
  if chain.is_choice {
    @first_of(chain.exprs, chain.first, at)
  } else {
    @all_of(chain.exprs, chain.first, at)
  }
}

pub spec fn means_chain(program: Program, names: [Text], chain: Chain, op: Int) -> Bool {
  opaque

  every trial: Trial {
    if trial.is_valid() {
      context_of(program, names, trial).run(op, trial.point.at)
        == context_of(program, names, trial).attempt_chain(chain, trial.point.at)
    }
  }
}

proof fn chain_holds(program: Program, names: [Text], chain: Chain, op: Int, trial: Trial) {
  require means_chain(program, names, chain, op), trial.is_valid()
  claim context_of(program, names, trial).run(op, trial.point.at)
    == context_of(program, names, trial).attempt_chain(chain, trial.point.at)
}

pub proof fn chain_goes_on(
  program: Program,
  names: [Text],
  chain: Chain,
  head: Size,
  rest: Size,
  op: Int,
) {
  spec later = Chain { ..chain, first: chain.first + 1 }

  require 0 <= chain.first < chain.exprs.size, means(program, names, chain.exprs[chain.first], head)
  require means_chain(program, names, later, rest)
  require program.ops.get(op)
    == if chain.is_choice { Op.choice(head, rest) } else { Op.sequence(head, rest) }

  claim means_chain(program, names, chain, op)

  prove every trial: Trial {
    if trial.is_valid() {
      context_of(program, names, trial).run(op, trial.point.at)
        == context_of(program, names, trial).attempt_chain(chain, trial.point.at)
    }
  } by {
    if trial.is_valid() {
      chain_holds(program, names, later, rest, trial.after(trial.of(program, head)))
      operands_join(program, names, head, rest, trial)
    }
  }
}

// Whether an operation is the right one for an expression, given that its operands are.
pub spec fn is_built_for(program: Program, names: [Text], expr: Expr, index: Int) -> Bool {
  if expr is :rule(name) { return names.find(name) == index }
  if expr is :sequence(exprs) | :choice(exprs) and exprs.size > 0 {
    return means_chain(
      program,
      names,
      Chain { exprs, first: 0, is_choice: expr is :choice(_) },
      index,
    )
  }

  op = program.ops.get(index) else return false
  match expr {
    :literal(text) => op is :literal(own) and own == text
    :range(low, high) => op is :char_in(set) and set.ranges == [CharRange { low, high }]
    :one_of(chars) => op is :char_in(set) and set.ranges == single_chars(chars)
    :any_char =>
      op is :char_in(set) and set.ranges == [CharRange { low: '\u{0}', high: '\u{10FFFF}' }]
    :rule(_) => false
    :sequence(_) => op is :literal("")
    :choice(_) => op is :char_in(set) and set.ranges.size == 0
    :optional(inner) => op is :choice(first, other)
      and means(program, names, inner, first)
      and program.ops.get(other) is some(:literal(""))
    :zero_or_more(inner) => op is :repeat(item) and means(program, names, inner, item)
    :one_or_more(inner) => op is :sequence(item, rest)
      and means(program, names, inner, item)
      and program.ops.get(rest) == :repeat(item)
    :followed_by(inner) => op is :unless(outer)
      and program.ops.get(outer) is some(:unless(wanted))
      and means(program, names, inner, wanted)
    :not_followed_by(inner) => op is :unless(wanted) and means(program, names, inner, wanted)
    :recovering_list(item, end, skip) =>
      op is :repeat(entry) and is_entry(program, names, item, error_body(item, end, skip), entry)
  }
}

// Whether an operation is `item / error`.
spec fn is_entry(program: Program, names: [Text], item: Expr, error: Expr, op: Int) -> Bool {
  program.ops.get(op) is some(:choice(first, other))
    and means(program, names, item, first)
    and is_error_rule(program, names, error, other)
}

pub spec fn is_error_rule(program: Program, names: [Text], error: Expr, op: Int) -> Bool {
  op >= names.size
    and program.ops.get(op) is some(:rule(body, true))
    and means(program, names, error, body)
}

pub proof fn built_op_is_right(program: Program, names: [Text], expr: Expr, op: Int) {
  require is_built_for(program, names, expr, op)
  claim means(program, names, expr, op)

  prove every trial: Trial {
    if trial.is_valid() {
      context_of(program, names, trial).run(op, trial.point.at)
        == context_of(program, names, trial).attempt(expr, trial.point.at)
    }
  } by {
    if trial.is_valid() { built_op_holds(program, names, expr, op, trial) }
  }
}

proof fn built_op_holds(program: Program, names: [Text], expr: Expr, op: Int, trial: Trial) {
  require is_built_for(program, names, expr, op), trial.is_valid()
  claim context_of(program, names, trial).run(op, trial.point.at)
    == context_of(program, names, trial).attempt(expr, trial.point.at)

  match expr {
    :literal(_) | :range(_, _) | :one_of(_) | :any_char | :rule(_) => {}
    :sequence(exprs) | :choice(exprs) => if exprs.size > 0 {
      chain_holds(
        program,
        names,
        Chain { exprs, first: 0, is_choice: expr is :choice(_) },
        op,
        trial,
      )
    }
    :optional(inner) => if program.ops[op] is :choice(first, _) {
      meaning_holds(program, names, inner, first, trial)
    }
    :zero_or_more(inner) => if program.ops[op] is :repeat(item) {
      repetition_holds(program, names, inner, item, op, trial)
    }
    :one_or_more(inner) => if program.ops[op] is :sequence(item, rest) {
      meaning_holds(program, names, inner, item, trial)
      repetition_holds(program, names, inner, item, rest, trial.after(trial.of(program, item)))
      operands_join(program, names, item, rest, trial)
    }
    :followed_by(inner) => if program.ops[op] is :unless(outer)
        and program.ops[outer] is :unless(wanted) {
      meaning_holds(program, names, inner, wanted, trial)
    }
    :not_followed_by(inner) => if program.ops[op] is :unless(wanted) {
      meaning_holds(program, names, inner, wanted, trial)
    }
    :recovering_list(item, end, skip) => if program.ops[op] is :repeat(entry) {
      list_holds(program, names, item, error_body(item, end, skip), entry, op, trial)
    }
  }
}

proof fn repetition_holds(
  program: Program,
  names: [Text],
  inner: Expr,
  item: Size,
  op: Int,
  trial: Trial,
) {
  require means(program, names, inner, item), program.ops.get(op) == :repeat(item), trial.is_valid()
  decreases trial.text.size - trial.point.at
  claim context_of(program, names, trial).run(op, trial.point.at)
    == context_of(program, names, trial).many_of(inner, trial.point.at)

  head = trial.of(program, item)
  if head.is_match {
    repetition_holds(program, names, inner, item, op, trial.after(head))
    operands_join(program, names, item, op, trial)
  }
}

proof fn list_holds(
  program: Program,
  names: [Text],
  item: Expr,
  error: Expr,
  entry: Size,
  op: Int,
  trial: Trial,
) {
  require is_entry(program, names, item, error, entry),
    program.ops.get(op) == :repeat(entry),
    trial.is_valid()
  decreases trial.text.size - trial.point.at
  claim context_of(program, names, trial).run(op, trial.point.at)
    == context_of(program, names, trial).list_of(item, error, trial.point.at)

  if program.ops[entry] is :choice(first, other) and program.ops[other] is :rule(body, _) {
    meaning_holds(program, names, item, first, trial)
    meaning_holds(program, names, error, body, trial)
    node_is_an_error(trial.of(program, body), other, names.size)
  }

  head = trial.of(program, entry)
  if head.is_match {
    list_holds(program, names, item, error, entry, op, trial.after(head))
    operands_join(program, names, entry, op, trial)
  }
}

pub proof fn error_body_is_right(
  program: Program,
  names: [Text],
  item: Expr,
  end: Expr,
  skip: Expr,
  op: Int,
) {
  require program.ops.get(op) is some(:sequence(step, more))
    and program.ops.get(more) == :repeat(step)
    and program.ops.get(step) is some(:sequence(not_item, unless_end))
    and program.ops.get(unless_end) is some(:sequence(not_end, bad_text))
    and program.ops.get(bad_text) is some(:choice(skipped, any_char))
    and is_built_for(program, names, :not_followed_by(item), not_item)
    and is_built_for(program, names, :not_followed_by(end), not_end)
    and means(program, names, skip, skipped)
    and is_built_for(program, names, :any_char, any_char)
  claim means(program, names, error_body(item, end, skip), op)

  // These steps build the expression from the inside out, as Translator.add_expr would.
  options: List<Expr> = [skip, :any_char]
  parts: List<Expr> = [:not_followed_by(item), :not_followed_by(end), :choice(options)]
  if program.ops[op] is :sequence(step, _)
      and program.ops[step] is :sequence(not_item, unless_end)
      and program.ops[unless_end] is :sequence(not_end, bad_text)
      and program.ops[bad_text] is :choice(skipped, any_char) {
    chain_goes_on(
      program,
      names,
      Chain { exprs: options, first: 0, is_choice: true },
      skipped,
      any_char,
      bad_text,
    )
    chain_goes_on(
      program,
      names,
      Chain { exprs: parts, first: 1, is_choice: false },
      not_end,
      bad_text,
      unless_end,
    )
    chain_goes_on(
      program,
      names,
      Chain { exprs: parts, first: 0, is_choice: false },
      not_item,
      unless_end,
      step,
    )
    built_op_is_right(program, names, :sequence(parts), step)
  }
}
