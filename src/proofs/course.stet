part of machine

// Where a run has got to. `empty` is the builder's checkpoint from before it began.
spec data Course {
  empty: Checkpoint,
  frames: List<Frame>,
  repetitions: List<Repetition>,
  now: Frame,
}

spec fn state_at(input: Input, index: Int) -> State {
  input.automaton.states.get(index) else State { action: :advance }
}

spec fn plan_at(input: Input, index: Int) -> Plan {
  input.automaton.plans.get(index) else :end(:advance)
}

spec fn finish_of(input: Input, plan: Plan, point: Point) -> Finish {
  finish(input.program, input.text, plan, point)
}

// How the innermost body will end, going on from here.
spec fn Frame.goal(self, input: Input) -> Finish {
  finish_of(input, plan_at(input, @state), @point(input))
}

// How the body of this frame's operation ends, going on from a point.
spec fn Frame.body_goal(self, point: Point, input: Input) -> Finish {
  finish_of(input, body_plan(input.program, state_at(input, @state).op) else :end(:advance), point)
}

spec fn Frame.body_start(self, input: Input) -> Point {
  if state_at(input, @state).action is :attempt { @point(input) } else { @entry(input) }
}

spec fn Course.before_frame(self) -> Course {
  frame = @frames.last() else return self
  Course { ..self, frames: @frames[..@frames.size - 1], now: frame }
}

spec fn Course.before_repetition(self) -> Course {
  repetition = @repetitions.last() else return self
  Course { ..self, repetitions: @repetitions[..@repetitions.size - 1], now: repetition.stretch }
}

spec fn Repetition.has_items(self, op: Int, input: Input) -> Bool {
  is_stretch(input.program, item_of(input.program, op), input.text, @stretch.cursor.at, @items)
    and @reach == @stretch.cursor.at + @items.examined
}

// Whether its next item begins at `now`.
spec fn Repetition.is_at(self, now: Frame, op: Int, input: Input) -> Bool {
  @has_items(op, input)
    and @stretch.checkpoint.leads_to(now.checkpoint)
    and now.point(input) == @stretch.entry(input).after(@items)
}

spec fn Repetition.with_item(self, input: Input, op: Int) -> Meaning {
  @items.then(input.meaning(item_of(input.program, op), @stretch.cursor.at + @items.size))
}

// Whether the innermost body will end as a fresh parse of it would, and so on for each around it.
spec fn Course.is_right(self, input: Input) -> Bool {
  opaque

  decreases @frames.size + @repetitions.size
  claim if result { @now.is_past_its_nodes() }
  claim if result {
    @now.state < input.automaton.states.size and 0 <= @now.cursor.at <= input.text.size
  }

  if not (@now.state < input.automaton.states.size and 0 <= @now.cursor.at <= input.text.size) {
    return false
  }

  if not @now.is_past_its_nodes() { return false }
  goal = @now.goal(input)
  match goal.action {
    :succeed | :give_up => {
      start = Point { at: 0, reach: 0, spans: [] }
      @empty.leads_to(@now.checkpoint)
        and goal == finish_of(input, :step(0, :end(:succeed), :end(:give_up)), start)
    }
    :next_item | :end_repeat => {
      repetition = @repetitions.last() else return false
      stretch = repetition.stretch
      is_state(input, state_at(input, stretch.state), :repeat)
        and stretch.is_in(input)
        and stretch.checkpoint.leads_to(@now.checkpoint)
        and repetition.has_items(state_at(input, stretch.state).op, input)
        and goal == stretch.body_goal(stretch.entry(input).after(repetition.items), input)
        and @before_repetition().is_right(input)
    }
    :accept | :reject | :commit | :backtrack | :forbid | :allow => {
      frame = @frames.last() else return false
      state = state_at(input, frame.state)
      (is_state(input, state, :call) or is_state(input, state, :attempt))
        and frame.is_in(input)
        and frame.checkpoint.leads_to(@now.checkpoint)
        and goal == frame.body_goal(frame.body_start(input), input)
        and @before_frame().is_right(input)
    }
    :advance | :literal | :char_in | :call | :repeat | :attempt => false
  }
}

// Whether a sound machine has got to where a right course has, and this is its next action.
spec fn Machine.is_on(self, course: Course, cursor: Cursor, action: Action, input: Input) -> Bool {
  @is_sound(input)
    and course.is_right(input)
    and cursor.at <= cursor.reach
    and identical(course.now, @frame(course.now.state, cursor))
    and state_at(input, course.now.state).action == action
}

spec fn is_ending(action: Action) -> Bool {
  action is not :literal | :char_in | :call | :repeat | :attempt
}

// A state either ends a body, or tries an operation. None goes to the first states of the others.
proof fn state_is_wired(input: Input, course: Course) {
  spec index = course.now.state
  spec state = state_at(input, index)

  require is_valid(input), course.is_right(input)

  claim state.action is not :advance
  claim if is_ending(state.action) {
    plan_at(input, index) == :end(state.action)
  } else {
    is_state(input, state, state.action)
      and max(state.on_match, state.on_mismatch) < input.automaton.states.size
      and plan_at(input, index)
        == :step(state.op, plan_at(input, state.on_match), plan_at(input, state.on_mismatch))
      and has_body(input.program, state.op, state.body, input.automaton.plans)
  }

  claim input.automaton.plans.size == input.automaton.states.size
  claim input.automaton.glances.have_right_verdicts(input.program)
}

proof fn course_begins(input: Input, course: Course) {
  require is_valid(input),
    course.empty.leads_to(course.now.checkpoint),
    course.now.checkpoint.nodes() == []
  require course.now.state == input.automaton.start, course.now.cursor == Cursor { at: 0, reach: 0 }
  claim course.is_right(input)
}

proof fn same_goal_keeps_course(input: Input, course: Course, now: Frame) {
  require course.is_right(input), now.goal(input) == course.now.goal(input)
  require now.is_past_its_nodes()
  require course.now.checkpoint.leads_to(now.checkpoint)
    or identical(course.now.checkpoint, now.checkpoint)
  require now.state < input.automaton.states.size, 0 <= now.cursor.at <= input.text.size
  claim Course { ..course, now }.is_right(input)

  unfold Course { ..course, now }.is_right(input)
}

proof fn move_keeps_course(input: Input, course: Course, move: Move, now: Frame) {
  spec automaton = input.automaton
  spec start = course.now
  spec class = automaton.glances.class_of(input.text.get(start.cursor.at))

  require is_valid(input),
    course.is_right(input),
    now.state == move.state,
    identical(now.checkpoint, start.checkpoint)
  require automaton.glances.moves.get(class * automaton.states.size + start.state) == move
    or move == Move { action: state_at(input, start.state).action, state: start.state }
  require now.cursor.at == start.cursor.at + if move.action is :advance { 1 } else { 0 }
  require now.cursor.reach == max(start.cursor.reach, start.cursor.at + move.examined)

  claim Course { ..course, now }.is_right(input)
  claim move.action is :advance or move.action == state_at(input, now.state).action

  state_is_wired(input, course)
  move_is_right(
    automaton.glances,
    input.program,
    automaton.states,
    automaton.plans,
    start.state,
    Trial { text: input.text, point: start.point(input) },
  )
  same_goal_keeps_course(input, course, now)
}

// The state's operation is done, and `now` is just after it.
proof fn op_keeps_course(input: Input, course: Course, now: Frame) {
  spec state = state_at(input, course.now.state)
  spec found = input.meaning(state.op, course.now.cursor.at)

  require is_valid(input),
    course.is_right(input),
    not is_ending(state.action),
    now.is_after(course.now, found, input)
  require now.state == if found.is_match { state.on_match } else { state.on_mismatch }

  claim Course { ..course, now }.is_right(input)

  state_is_wired(input, course)
  definition.meaning_holds_its_spans(input.program, state.op, input.text, course.now.cursor.at)
  result_is_passed(input, course.now, now, found)
  same_goal_keeps_course(input, course, now)
}

proof fn skip_keeps_course(input: Input, course: Course, now: Frame) {
  spec state = state_at(input, course.now.state)

  require is_valid(input),
    course.is_right(input),
    state.action is :repeat,
    now.skips_from(course.now, state.op, input)

  claim Course { ..course, now }.is_right(input)

  state_is_wired(input, course)
  repeat_matches(input.program, state.op, input.text, course.now.cursor.at)
  same_goal_keeps_course(input, course, now)
}

proof fn body_begins(input: Input, course: Course, now: Frame) {
  spec state = state_at(input, course.now.state)

  require is_valid(input), course.is_right(input), state.action is :call | :attempt | :repeat
  require now.state == state.body, 0 <= now.cursor.at <= input.text.size

  claim now.state < input.automaton.states.size
    and now.goal(input) == course.now.body_goal(now.point(input), input)
  claim if state.action is :repeat {
    now.goal(input).action is :next_item | :end_repeat
  } else {
    now.goal(input).action is :accept | :reject | :commit | :backtrack | :forbid | :allow
  }

  state_is_wired(input, course)
  if body_plan(input.program, state.op) is some(plan) {
    acts_alike(input.program, plan_at(input, now.state), plan, Trial {
      text: input.text,
      point: now.point(input),
    })
  }
}

proof fn frame_begins(input: Input, course: Course, now: Frame) {
  spec state = state_at(input, course.now.state)
  spec later = Course { ..course, frames: course.frames + [course.now], now }

  require is_valid(input),
    course.is_right(input),
    state.action is :call | :attempt,
    course.now.is_in(input)
  require now.state == state.body,
    course.now.checkpoint.leads_to(now.checkpoint),
    now.point(input) == course.now.body_start(input)

  require now.is_past_its_nodes()

  claim later.is_right(input)

  state_is_wired(input, course)
}

proof fn frame_ends(input: Input, course: Course) {
  spec action = state_at(input, course.now.state).action
  spec frame = course.before_frame().now
  spec state = state_at(input, frame.state)
  spec found = input.meaning(state.op, frame.cursor.at)
  spec inner = body_meaning(input, state.op, frame.cursor.at)
  spec point = course.now.point(input)

  require is_valid(input),
    course.is_right(input),
    action is :accept | :reject | :commit | :backtrack | :forbid | :allow

  claim course.frames.size > 0 and course.before_frame().is_right(input)
  claim frame.is_in(input) and frame.checkpoint.leads_to(course.now.checkpoint)
  claim is_state(input, state, if action is :accept | :reject { Action.call } else { :attempt })
  claim found.is_match == (action is :accept | :commit | :allow)
  claim match action {
    :accept => inner.is_match and point == frame.entry(input).after(inner)
    :commit => point == frame.point(input).after(found)
    :reject =>
      found.size == 0 and found.spans == [] and point.reach == frame.cursor.at + found.examined
    else => found.size == 0
      and found.spans == []
      and point.reach == max(frame.cursor.reach, frame.cursor.at + found.examined)
  }

  state_is_wired(input, course)
  unfold course.is_right(input)
  prove course.now.goal(input).action == action
}

proof fn item_begins(input: Input, course: Course, repetition: Repetition, now: Frame) {
  spec state = state_at(input, course.now.state)
  spec later = Course { ..course, repetitions: course.repetitions + [repetition], now }

  require is_valid(input), course.is_right(input), state.action is :repeat, course.now.is_in(input)
  require identical(repetition.stretch, course.now),
    now.state == state.body,
    repetition.is_at(now, state.op, input)

  claim later.is_right(input)

  state_is_wired(input, course)
  body_begins(input, course, now)
  definition.result_holds_its_spans(
    input.program, state.op, input.text, course.now.cursor.at, repetition.items,
  )
  result_is_passed(input, course.now, now, repetition.items)
}

proof fn item_ends(input: Input, course: Course) {
  spec action = state_at(input, course.now.state).action
  spec stretch = course.before_repetition().now
  spec state = state_at(input, stretch.state)
  spec point = course.now.point(input)

  require is_valid(input), course.is_right(input), action is :next_item | :end_repeat

  claim course.before_repetition().is_right(input) and is_state(input, state, :repeat)
  claim stretch.is_in(input) and stretch.checkpoint.leads_to(course.now.checkpoint)
  claim course.repetitions.last() is some(repetition)
    and if action is :next_item {
      longer = repetition.with_item(input, state.op)
      longer.size > 0
        and is_result(input.program, state.op, input.text, stretch.cursor.at, longer)
        and point == stretch.entry(input).after(longer)
    } else {
      found = input.meaning(state.op, stretch.cursor.at)
      found.is_match
        and point == stretch.entry(input).after(found)
        and repetition.has_items(state.op, input)
        and found.size == repetition.items.size
        and found.spans == repetition.items.spans
    }

  state_is_wired(input, course)
  unfold course.is_right(input)
  prove course.now.goal(input).action == action
  if course.repetitions.last() is some(repetition) {
    (item, items, at) = (item_of(input.program, state.op), repetition.items, stretch.cursor.at)
    head = input.meaning(item, at + items.size)
    prove head.is_match == (action is :next_item)
      and point == stretch.entry(input).after(items).after(head)
    if head.is_match {
      definition.stretch_grows(input.program, item, input.text, at, items)
      point_moves_twice(stretch.entry(input), items, head)
    } else {
      definition.repeat_splits(input.program, state.op, item, input.text, at, items)
      prove input.meaning(state.op, at + items.size) == matched(0, head.examined)
      point_moves_twice(stretch.entry(input), items, matched(0, head.examined))
    }
  }
}

proof fn course_ends(input: Input, course: Course) {
  spec action = state_at(input, course.now.state).action
  spec whole = input.meaning(0, 0)

  require is_valid(input), course.is_right(input), action is :succeed | :give_up

  claim course.empty.leads_to(course.now.checkpoint) and whole.is_match == (action is :succeed)
  claim course.now.point(input)
    == Point { at: whole.size, reach: whole.examined, spans: whole.spans }

  state_is_wired(input, course)
}
