// How the machine runs a repetition. stretches.stet decides what's remembered of it.

part of machine

// One that's under way. `stretch` is how things stood when its current stretch began.
data Repetition {
  divider: Divider,
  stretch: Frame,
  reach: Int,  // How far the stretch's items have examined.
  checkpoint: Checkpoint,
  items: ProofOnly<Meaning>,
}

// `index` is its state's. A short run of one-byte items is over without being pushed.
inline fn Machine.begin_repetition(
  edit self,
  index: u32,
  automaton: Automaton,
  text: [u8],
  edit repetitions: List<Repetition>,
  edit cursor: Cursor,
  input: ProofOnly<Input>,
  course: ProofOnly<Course>,
) -> u32 {
  proved require @is_on(course, cursor, :repeat, input) and index == course.now.state
  proved require identical(repetitions, course.repetitions)
  proved require identical(automaton, input.automaton) and input.text == text
  claim @continues(old self, input)
  claim Course { ..course, repetitions, now: @frame(result, cursor) }.is_right(input)

  proof state_is_wired(input, course)
  repeat = automaton.states[index]
  glances = automaton.glances
  checkpoint = @builder.checkpoint
  var divider = Divider.new(repeat.key, cursor.at, @passes, edit @memo)
  if @memo.marks_at(cursor.at) & shared_mark != 0 {
    cursor = @skip_stretches(repeat, checkpoint, cursor, input)
  }

  stretch = @frame(index, cursor)
  spec skipped = Course { ..course, now: stretch }
  proof skip_keeps_course(input, course, stretch)
  divider.begin_stretch(repeat.key, cursor.at, @totals(), edit @memo)
  is_over =
    glances.skip_items(repeat.op, text, edit cursor.at, divider.limit, proof_only(input.program))
  spec items = matched(cursor.at - stretch.cursor.at, cursor.at - stretch.cursor.at)
  if is_over and not divider.is_long_ending(cursor.at, @memo.block_size) {
    cursor.reach = max(cursor.reach, cursor.at + 1)
    spec item = item_of(input.program, repeat.op)
    proof definition.repeat_splits(input.program, repeat.op, item, text, stretch.cursor.at, items)
    proof op_keeps_course(input, skipped, @frame(repeat.on_match, cursor))
    return repeat.on_match
  }

  repetition = Repetition {
    divider,
    stretch,
    reach: cursor.at,
    checkpoint,
    items: proof_only(items),
  }

  repetitions.push(repetition)
  cursor.reach = cursor.at
  proof item_begins(input, skipped, repetition, @frame(repeat.body, cursor))
  repeat.body
}

inline fn Machine.next_item(
  edit self,
  states: [State],
  glances: Glances,
  text: [u8],
  edit repetitions: List<Repetition>,
  edit cursor: Cursor,
  input: ProofOnly<Input>,
  course: ProofOnly<Course>,
) -> u32 {
  proved require @is_on(course, cursor, :next_item, input)
  proved require identical(repetitions, course.repetitions) and states == input.automaton.states
  proved require identical(glances, input.automaton.glances) and input.text == text
  claim @continues(old self, input)
  claim Course { ..course, repetitions, now: @frame(result, cursor) }.is_right(input)

  proof item_ends(input, course)
  last = repetitions.size - 1
  repeat = states[repetitions[last].stretch.state]
  @add_item(repeat, edit repetitions[last], glances, text, edit cursor, input)
  proof skip_keeps_course(input, course.before_repetition(), repetitions[last].stretch)
  spec outer = Course { ..course.before_repetition(), now: repetitions[last].stretch }
  proof item_begins(input, outer, repetitions[last], @frame(repeat.body, cursor))
  repeat.body
}

inline fn Machine.end_repetition(
  edit self,
  states: [State],
  edit repetitions: List<Repetition>,
  edit cursor: Cursor,
  input: ProofOnly<Input>,
  course: ProofOnly<Course>,
) -> u32 {
  proved require @is_on(course, cursor, :end_repeat, input)
  proved require identical(repetitions, course.repetitions) and states == input.automaton.states
  claim @continues(old self, input)
  claim Course { ..course, repetitions, now: @frame(result, cursor) }.is_right(input)

  proof item_ends(input, course)
  Repetition { divider, stretch, reach, checkpoint, items } = last_of(edit repetitions)
  repeat = states[stretch.state]
  if divider.end_repetition(repeat.key, cursor.at, @totals(), edit @passes, edit @memo) {
    @remember_stretch(repeat, stretch, Cursor { at: cursor.at, reach }, input, items)
  }

  @join(checkpoint, input)
  cursor.reach = max(cursor.reach, stretch.cursor.reach)
  proof op_keeps_course(input, course.before_repetition(), @frame(repeat.on_match, cursor))
  repeat.on_match
}

// Adds the item that has just matched to its stretch, and passes over any that are known.
inline fn Machine.add_item(
  edit self,
  repeat: State,
  edit repetition: Repetition,
  glances: Glances,
  text: [u8],
  edit cursor: Cursor,
  input: ProofOnly<Input>,
) {
  spec start = old repetition.stretch
  spec longer = (old repetition).with_item(input, repeat.op)

  proved require @is_sound(input) and is_state(input, repeat, :repeat)
  proved require identical(glances, input.automaton.glances) and input.text == text
  proved require start.is_in(input)
    and longer.size > 0
    and is_result(input.program, repeat.op, text, start.cursor.at, longer)
  proved require @has_found(longer, start, cursor, input)
  claim @continues(old self, input) and repetition.stretch.skips_from(start, repeat.op, input)
  claim repetition.is_at(@frame(0, cursor), repeat.op, input)

  stretch = repetition.stretch
  @join(stretch.checkpoint, input)
  spec var items = longer
  if cursor.at > repetition.divider.limit {
    node_count = @builder.checkpoint.node_count - stretch.checkpoint.node_count
    if repetition.divider.end_stretch(repeat.key, cursor.at, node_count, edit @passes, edit @memo) {
      @remember_stretch(repeat, stretch, cursor, input, proof_only(longer))
    }

    cursor.reach = max(cursor.reach, stretch.cursor.reach)
    spec remembered = @frame(stretch.state, cursor)
    proof stretch_is_skipped(input, repeat.op, stretch, remembered, longer)
    cursor = @skip_stretches(repeat, repetition.checkpoint, cursor, input)
    repetition.stretch = @frame(stretch.state, cursor)
    repetition.divider.begin_stretch(repeat.key, cursor.at, @totals(), edit @memo)
    cursor.reach = cursor.at
    spec items = matched(0, 0)
    proof checkpoint_is_current(@builder)
  } else if @memo.is_reparse() {
    repetition.divider.add_item(@totals())
  }

  spec at = cursor.at
  _ = glances.skip_items(
    repeat.op,
    text,
    edit cursor.at,
    repetition.divider.limit,
    proof_only(input.program),
  )
  spec bytes = matched(cursor.at - at, cursor.at - at)
  proof definition.stretches_join(
    input.program,
    item_of(input.program, repeat.op),
    text,
    repetition.stretch.cursor.at,
    items,
    bytes,
  )
  repetition.reach = max(cursor.reach, cursor.at)
  repetition.items = proof_only(items.then(bytes))
}

inline fn Machine.totals(self) -> Totals {
  Totals {
    node_count: @builder.checkpoint.node_count,
    evaluated: @memo.result_count - @new_stretches,
  }
}

fn Machine.remember_stretch(
  edit self,
  repeat: State,
  stretch: Frame,
  end: Cursor,
  input: ProofOnly<Input>,
  items: ProofOnly<Meaning>,
) {
  require end.at > stretch.cursor.at
  proved require @is_sound(input) and is_state(input, repeat, :repeat) and stretch.is_in(input)
  proved require is_result(input.program, repeat.op, input.text, stretch.cursor.at, items)
    and @has_found(items, stretch, end, input)
  claim @continues(old self, input) and @has_found(items, stretch, end, input)

  @new_stretches += 1
  @remember_long(repeat, false, stretch, end, input, items)
}

// Returns the cursor after the remembered stretches that follow it.
fn Machine.skip_stretches(
  edit self,
  repeat: State,
  checkpoint: Checkpoint,
  take cursor: Cursor,
  input: ProofOnly<Input>,
) -> Cursor {
  proved require @is_sound(input)
    and is_state(input, repeat, :repeat)
    and @frame(0, cursor).is_in(input)
  claim @continues(old self, input)
    and @frame(0, result).skips_from((old self).frame(0, cursor), repeat.op, input)

  spec start = @frame(0, cursor)
  if shortcuts.recall(
    repeat.key,
    cursor.at,
    @memo.revision,
    edit @memo,
    edit @builder,
    input,
    @known,
  ) is some(entry) {
    spec items = input.meaning_of(entry.fact(cursor.at))
    @reuse(entry, edit cursor, input)
    proof stretch_is_skipped(input, repeat.op, start, @frame(0, cursor), items)
  }

  @join(checkpoint, input)
  cursor
}
