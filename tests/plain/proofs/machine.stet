part of machine

spec fn Input.meaning(self, op: Int, at: Int) -> Meaning { meaning(@program, op, @text, at) }

spec fn Machine.is_sound(self, input: Input) -> Bool {
  is_true_of(@memo, input.program, input.text) and every goal, outcome in @textless {
    is_result(input.program, goal.op, input.text, goal.at, outcome.meaning())
  }
}

// Whether the step gives the goal's true outcome, or is on the way to it.
spec fn Step.serves(self, goal: Goal, input: Input) -> Bool {
  match self {
    :done(outcome) => outcome.meaning() == input.meaning(goal.op, goal.at)
    :call(frame, operand) => frame.goal == goal and frame.awaits(operand, input)
  }
}

// Whether each frame awaits the next, from the start rule down to `goal`.
spec fn leads_to(stack: [Frame], goal: Goal, input: Input) -> Bool {
  top = stack.last() else return goal.op == 0 and goal.at == 0
  stack[0].goal.op == 0
    and stack[0].goal.at == 0
    and top.awaits(goal, input)
    and every index in 1..stack.size { stack[index - 1].awaits(stack[index].goal, input) }
}

// Whether all that the frame holds is true, and `operand` is what it needs next.
spec fn Frame.awaits(self, operand: Goal, input: Input) -> Bool {
  opaque

  claim if result { @goal.at <= operand.at <= input.text.size }

  at = @goal.at
  if not (@goal.op < input.program.ops.size and at <= operand.at <= input.text.size) {
    return false
  }

  op = input.program.ops[@goal.op]
  match @stage {
    :first => operand.at == at and first_operand(op) == operand.op
    :rest_of_sequence(head) => {
      op is :sequence(first, rest)
        and head.is_match
        and head.meaning() == input.meaning(first, at)
        and operand.op == rest
        and operand.at == at + head.size
    }
    :other_choice(examined) => {
      op is :choice(first, other)
        and not input.meaning(first, at).is_match
        and examined == input.meaning(first, at).examined
        and operand.op == other
        and operand.at == at
    }
    :next_item(Repetition { item, earlier, stretch, .. }) => {
      op == :repeat(item)
        and is_stretch(input.program, item, input.text, at, earlier.meaning())
        and is_stretch(input.program, item, input.text, at + earlier.size, stretch.meaning())
        and operand.op == item
        and operand.at == at + earlier.size + stretch.size
    }
  }
}

spec fn Frame.is_answered_by(self, outcome: Outcome, input: Input) -> Bool {
  any operand: Goal {
    @awaits(operand, input) and outcome.meaning() == input.meaning(operand.op, operand.at)
  }
}

spec fn first_operand(op: Op) -> Size? {
  match op {
    :sequence(first, _) | :choice(first, _) | :unless(first) | :rule(first, _) => first
    :literal(_) | :char_in(_) | :repeat(_) => none
  }
}

// Whether the goal is a repetition, and `items` is a stretch at its start.
spec fn Goal.starts_with(self, items: Outcome, input: Input) -> Bool {
  input.program.ops.get(@op) is some(:repeat(_))
    and is_result(input.program, @op, input.text, @at, items.meaning())
}

proof fn stretches_join(input: Input, goal: Goal, first: Outcome, second: Outcome) {
  require goal.starts_with(first, input)
  require is_result(input.program, goal.op, input.text, goal.at + first.size, second.meaning())
  claim is_result(
    input.program,
    goal.op,
    input.text,
    goal.at,
    first.meaning().then(second.meaning()),
  )

  :repeat(item) = input.program.ops[goal.op] else return
  definition.stretches_join(
    input.program,
    item,
    input.text,
    goal.at,
    first.meaning(),
    second.meaning(),
  )
}

proof fn repeat_splits(input: Input, goal: Goal, items: Outcome) {
  require goal.starts_with(items, input)
  claim input.meaning(goal.op, goal.at)
    == items.meaning().then(input.meaning(goal.op, goal.at + items.size))

  :repeat(item) = input.program.ops[goal.op] else return
  definition.repeat_splits(input.program, goal.op, item, input.text, goal.at, items.meaning())
}

// What survives an edit is as true of the new text as it was of the old.
pub proof fn survivors_stay_true(
  program: Program,
  memo: Memo,
  text: [u8],
  splice: Splice,
  new_memo: Memo,
  new_text: [u8],
) {
  require is_true_of(memo, program, text)
  require splice.turns(text, new_text), new_memo.has_only_survivors(memo, splice)
  claim is_true_of(new_memo, program, new_text)

  prove every op: Int, at: Int, entry: Entry {
    if new_memo.has(op, at, entry) {
      is_result(program, op, new_text, at, entry.outcome.meaning())
    }
  } by {
    survivor_stays_true(program, memo, text, splice, new_text, op, at, entry)
  }
}

proof fn survivor_stays_true(
  program: Program,
  memo: Memo,
  text: [u8],
  splice: Splice,
  new_text: [u8],
  op: Int,
  at: Int,
  entry: Entry,
) {
  require is_true_of(memo, program, text), splice.turns(text, new_text)
  require memo.has_survivor(splice, op, at, entry)
  claim is_result(program, op, new_text, at, entry.outcome.meaning())

  earlier_at = at - splice.new_end + splice.end
  old_at = if at >= splice.new_end and memo.has(op, earlier_at, entry) { earlier_at } else { at }
  definition.result_is_local(program, op, text, old_at, new_text, at, entry.outcome.meaning())
}
