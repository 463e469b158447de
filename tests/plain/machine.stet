// Runs a Program on a text. It keeps a stack of its own, so the text can nest to any depth.

part proofs/machine

import ./forest { Ids }
import /src/meaning as definition { Meaning, is_result, is_stretch, meaning }
import ./memo { Entry, Memo }
import ./outcome { Outcome }
import /src/program { Op, Program }
import /src/splice { Splice }
import ./terminals

// What lasts from one parse to the next. The counts are for the latest parse.
pub data Machine {
  memo: Memo,
  rule_count: Size,  // Any later rule is a level.
  // Results that examined nothing have no text to move with, so they only last for one parse.
  textless: Map<Goal, Outcome> = Map(),
  // How far each repetition has gone in this parse, by the block where those stretches began.
  passed_ends: Map<Goal, Size> = Map(),
  ids: Ids = Ids.new(),
  revision: Size = 0,
  reused: Size = 0,
  evaluated: Size = 0,
}

data Input { program: read Program, text: [u8] }

// An operation to try, and where in the text.
data Goal { op: Size, at: Size }

// A goal that's waiting for the outcome of one of its operands.
data Frame { goal: Goal, stage: Stage }

type Stage =
  | first
  | rest_of_sequence(Outcome)  // Holds the match of the first part.
  | other_choice(Size)         // Holds how much the failed alternative examined.
  | next_item(Repetition)

// A repetition is remembered in stretches, each of which ends with the first item that runs past
// the end of a memo block, or reaches a longer one that was kept. So a reparse takes one step for
// each unchanged block of a long list, and not one for each item. Blocks move with the text, so new
// stretches soon line up with the old ones. One that starts before `passed_end` is retracing, and
// its stretches end with a step of their block until it gets there.
data Repetition {
  item: Size,
  passed_end: Size,
  earlier: Outcome,
  stretch: Outcome,
  limit: Size,
  streak: Streak,
}

// How many items with nodes a stretch has had since the count of rules that ran became `evaluated`.
data Streak { size: Size = 0, is_whole: Bool = true, evaluated: Size }

type Step = done(Outcome) | call(Frame, Goal)

// Whether every remembered result is what a fresh attempt on this text would give.
pub spec fn is_true_of(memo: Memo, program: Program, text: [u8]) -> Bool {
  every op: Int, at: Int, entry: Entry {
    if memo.has(op, at, entry) { is_result(program, op, text, at, entry.outcome.meaning()) }
  }
}

// Tries the start rule at the start of the text.
pub fn Machine.run(edit self, program: Program, text: [u8]) -> Outcome {
  proved require is_true_of(@memo, program, text)
  claim is_true_of(@memo, program, text) and result.meaning() == meaning(program, 0, text, 0)

  @revision += 1
  @reused = 0
  @evaluated = 0
  @textless.clear()
  @passed_ends.clear()

  input = Input { program, text }
  var stack = List<Frame>()
  var step = @begin(input, Goal { op: 0, at: 0 })
  spec var goal = Goal { op: 0, at: 0 }
  loop {
    // What's remembered stays true, and the step is working on the goal that the stack awaits.
    invariant @is_sound(input)
    invariant leads_to(stack, goal, input) and step.serves(goal, input)

    step = match take step {
      :call(frame, operand) => {
        stack.push(frame)
        spec goal = operand
        @begin(input, operand)
      }
      :done(outcome) => {
        frame = stack.pop() else return outcome
        spec goal = frame.goal
        @resume(input, frame, outcome)
      }
    }
  }
}

fn Machine.begin(edit self, input: Input, goal: Goal) -> Step {
  proved require @is_sound(input) and goal.at <= input.text.size
  claim @is_sound(input) and result.serves(goal, input)

  match input.program.ops[goal.op] {
    :literal(literal) => :done(terminals.match_literal(literal, input.text, goal.at))
    :char_in(set) => :done(terminals.match_char(set.ranges, input.text, goal.at))
    :sequence(first, _) | :choice(first, _) | :unless(first) => goal.call(first, 0, :first)
    :repeat(item) => {
      passed_end = @passed_ends.get(@at_block_start(goal)) else 0
      @begin_stretch(input, goal, item, passed_end, Outcome.matched(0, 0))
    }
    :rule(body, _) => :done(@recall(goal) else return goal.call(body, 0, :first))
  }
}

// Carries on with a goal, given the outcome that it was waiting for.
fn Machine.resume(edit self, input: Input, take frame: Frame, take outcome: Outcome) -> Step {
  proved require @is_sound(input)
  proved require frame.is_answered_by(outcome, input)
  claim @is_sound(input) and result.serves(old frame.goal, input)

  goal = frame.goal
  match take frame.stage {
    :first => @after_first(input, goal, outcome)
    :rest_of_sequence(first) => :done(first.then(outcome, edit @ids))
    :other_choice(examined) => :done(outcome.also_examining(examined))
    :next_item(repetition) => @after_item(input, goal, repetition, outcome)
  }
}

fn Machine.after_first(edit self, input: Input, goal: Goal, take first: Outcome) -> Step {
  proved require @is_sound(input)
  proved require Frame { goal, stage: :first }.is_answered_by(first, input)
  claim @is_sound(input) and result.serves(goal, input)

  match input.program.ops[goal.op] {
    :sequence(_, rest) if first.is_match => goal.call(rest, first.size, :rest_of_sequence(first))
    :choice(_, other) if not first.is_match => goal.call(other, 0, :other_choice(first.examined))
    :sequence(_, _) | :choice(_, _) => :done(first)
    :unless(_) => :done(first.negated())
    :rule(_, makes_node) => {
      outcome = if makes_node { first.in_node(goal.op, edit @ids) } else { first }
      if outcome.examined == 0 {
        @textless[goal] = outcome
      } else {
        is_level = goal.op >= @rule_count
        @evaluated += Int(not is_level)
        @remember(goal, outcome, is_level)
      }

      :done(outcome)
    }
    :literal(_) | :char_in(_) | :repeat(_) => panic("these never wait for a first operand")
  }
}

// Skips the remembered stretches that follow `earlier`, and then tries another item.
fn Machine.begin_stretch(
  edit self,
  input: Input,
  goal: Goal,
  item: Size,
  passed_end: Size,
  take earlier: Outcome,
) -> Step {
  proved require @is_sound(input)
  proved require input.program.ops.get(goal.op) == :repeat(item)
  proved require goal.starts_with(earlier, input)
  claim @is_sound(input) and result.serves(goal, input)

  while @recall(goal.moved(earlier.size)) is some(stretch) {
    invariant goal.starts_with(earlier, input)

    proof stretches_join(input, goal, earlier, stretch)
    earlier = earlier.then(stretch, edit @ids)
  }

  at = goal.at + earlier.size
  var limit = @memo.block_end(at)
  if at < passed_end {
    step = max(1, @memo.block_size / 64)
    limit = min(limit, at + step - (at - @memo.block_start(at)) % step)
  }

  streak = Streak { evaluated: @evaluated }
  goal.call_item(Repetition {
    item,
    passed_end,
    earlier,
    stretch: Outcome.matched(0, 0),
    limit,
    streak,
  })
}

fn Machine.after_item(
  edit self,
  input: Input,
  goal: Goal,
  take repetition: Repetition,
  take outcome: Outcome,
) -> Step {
  proved require @is_sound(input)
  proved require Frame { goal, stage: :next_item(repetition) }.is_answered_by(outcome, input)
  claim @is_sound(input) and result.serves(goal, input)

  Repetition { item, passed_end, earlier, stretch, limit, streak: before } = take repetition
  is_retracing = goal.at < passed_end
  start = goal.moved(earlier.size)
  streak = if before.evaluated == @evaluated {
    Streak { ..before, size: before.size + Int(outcome.nodes is not none) }
  } else {
    Streak { is_whole: false, evaluated: @evaluated }
  }

  if not outcome.is_match {
    is_long = stretch.size > @memo.block_size / if is_retracing { 64 } else { 8 }
    is_stable =
      streak.is_whole and earlier.size > 0 and is_long or streak.size >= 12 and @revision > 1
    if is_stable { @remember(start, stretch) }
    if is_stable or stretch.size > @memo.block_size / 8 { @add_pass(start, stretch.size) }
    proof repeat_splits(input, goal, earlier)
    proof repeat_splits(input, start, stretch)
    examined = stretch.size + outcome.examined
    return :done(earlier.then(stretch.also_examining(examined), edit @ids))
  }

  proof definition.stretch_grows(input.program, item, input.text, start.at, stretch.meaning())
  block_end = @memo.block_end(start.at)
  has_arrived = any offset in stretch.size + 1..=stretch.size + outcome.size {
    start.at + offset < block_end and @has_kept_more_than(offset, start.moved(offset))
  }

  longer = stretch.then(outcome, edit @ids)
  if start.at + longer.size <= limit and not has_arrived {
    return goal.call_item(Repetition { item, passed_end, earlier, stretch: longer, limit, streak })
  }

  is_slight = (longer.nodes?.piece.node_count else 0) < 8 and longer.size < @memo.block_size / 16
  is_unwanted = if is_retracing { longer.nodes is not none } else { is_slight and @revision > 1 }
  if earlier.size > 0 or not is_unwanted {
    @remember(start, longer)
    @add_pass(start, longer.size)
  }

  proof stretches_join(input, goal, earlier, longer)
  so_far = earlier.then(longer, edit @ids)
  @begin_stretch(input, goal, item, passed_end, so_far)
}

fn Machine.at_block_start(self, goal: Goal) -> Goal {
  Goal { ..goal, at: @memo.block_start(goal.at) }
}

fn Machine.add_pass(edit self, start: Goal, size: Size) {
  edit end = @passed_ends.get_or_insert(@at_block_start(start), 0)
  end = max(end, start.at + size)
}

fn Machine.has_kept_more_than(self, size: Size, goal: Goal) -> Bool {
  entry = @memo.get(goal.op, goal.at) else return false
  entry.revision < @revision and entry.outcome.size > size
}

fn Machine.recall(edit self, goal: Goal) -> Outcome? {
  entry = @memo.get(goal.op, goal.at) else return @textless.get(goal)
  is_counted = not entry.is_level or entry.outcome.nodes is not none
  if entry.revision < @revision and is_counted { @reused += 1 }
  entry.outcome
}

fn Machine.remember(edit self, goal: Goal, outcome: Outcome, is_level: Bool = false) {
  @memo.put(goal.op, goal.at, Entry { outcome, revision: @revision, is_level })
}

// Waits at `stage` for an operand, which is tried `offset` bytes after this goal's own start.
fn Goal.call(self, operand: Size, offset: Size, take stage: Stage) -> Step {
  :call(Frame { goal: self, stage }, Goal { op: operand, at: @at + offset })
}

fn Goal.call_item(self, take repetition: Repetition) -> Step {
  item = repetition.item
  offset = repetition.earlier.size + repetition.stretch.size
  @call(item, offset, :next_item(repetition))
}

fn Goal.moved(self, offset: Size) -> Goal { Goal { op: @op, at: @at + offset } }
