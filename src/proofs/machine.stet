part of machine

// Whether the step gives the goal's true outcome, or is on the way to it.
spec fn Step.serves(self, goal: Goal, program: Program, text: [u8]) -> Bool {
  match self {
    :done(outcome) => outcome.meaning() == meaning(program, goal.op, text, goal.at)
    :call(frame, operand) => frame.goal == goal and frame.awaits(operand, program, text)
  }
}

// Whether each frame awaits the next, from the start rule down to `goal`.
spec fn leads_to(stack: [Frame], goal: Goal, program: Program, text: [u8]) -> Bool {
  top = stack.last() else return goal.op == 0 and goal.at == 0
  stack[0].goal.op == 0
    and stack[0].goal.at == 0
    and top.awaits(goal, program, text)
    and every index in 1..stack.size { stack[index - 1].awaits(stack[index].goal, program, text) }
}

// Whether all that the frame holds is true, and `operand` is what it needs next.
spec fn Frame.awaits(self, operand: Goal, program: Program, text: [u8]) -> Bool {
  opaque

  claim if result { @goal.at <= operand.at <= text.size }

  at = @goal.at
  if not (@goal.op < program.ops.size and at <= operand.at <= text.size) { return false }
  op = program.ops[@goal.op]
  match @stage {
    :first => operand.at == at and first_operand(op) == operand.op
    :rest_of_sequence(head) => {
      op is :sequence(first, rest)
        and head.is_match
        and head.meaning() == meaning(program, first, text, at)
        and operand.op == rest
        and operand.at == at + head.size
    }
    :other_choice(examined) => {
      op is :choice(first, other)
        and not meaning(program, first, text, at).is_match
        and examined == meaning(program, first, text, at).examined
        and operand.op == other
        and operand.at == at
    }
    :next_item(Repetition { item, earlier, stretch, .. }) => {
      op == :repeat(item)
        and is_stretch(program, item, text, at, earlier.meaning())
        and is_stretch(program, item, text, at + earlier.size, stretch.meaning())
        and operand.op == item
        and operand.at == at + earlier.size + stretch.size
    }
  }
}

spec fn Frame.is_answered_by(self, outcome: Outcome, program: Program, text: [u8]) -> Bool {
  any operand: Goal {
    @awaits(operand, program, text)
      and outcome.meaning() == meaning(program, operand.op, text, operand.at)
  }
}

spec fn first_operand(op: Op) -> Size? {
  match op {
    :sequence(first, _) | :choice(first, _) | :unless(first) | :rule(first, _) => first
    :literal(_) | :char_in(_) | :repeat(_) => none
  }
}

// What survives an edit is as true of the new text as it was of the old.
pub proof fn survivors_stay_true(
  program: Program,
  memo: Memo,
  text: [u8],
  splice: Splice,
  new_memo: Memo,
  new_text: [u8],
) {
  require is_true_of(memo, program, text)
  require splice.turns(text, new_text), new_memo.has_only_survivors(memo, splice)
  claim is_true_of(new_memo, program, new_text)

  prove every op: Int, at: Int, entry: Entry {
    if new_memo.has(op, at, entry) {
      is_result(program, op, new_text, at, entry.outcome.meaning())
    }
  } by {
    survivor_stays_true(program, memo, text, splice, new_text, op, at, entry)
  }
}

proof fn survivor_stays_true(
  program: Program,
  memo: Memo,
  text: [u8],
  splice: Splice,
  new_text: [u8],
  op: Int,
  at: Int,
  entry: Entry,
) {
  require is_true_of(memo, program, text), splice.turns(text, new_text)
  require memo.has_survivor(splice, op, at, entry)
  claim is_result(program, op, new_text, at, entry.outcome.meaning())

  earlier_at = at - splice.new_end + splice.end
  old_at = if at >= splice.new_end and memo.has(op, earlier_at, entry) { earlier_at } else { at }
  prove is_result(program, op, text, old_at, entry.outcome.meaning())
  definition.result_is_local(program, op, text, old_at, new_text, at, entry.outcome.meaning())
}
