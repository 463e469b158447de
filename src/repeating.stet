// How the machine runs a repetition. stretches.stet decides what's remembered of it.

part of machine

// One that's under way. `stretch` is how things stood when its current stretch began.
data Repetition {
  divider: Divider,
  stretch: Frame,
  reach: Int,  // How far the stretch's items have examined.
  checkpoint: Checkpoint,
  items: ProofOnly<Meaning>,
}

// Adds the item that has just matched to its stretch, and passes over any that are known.
inline fn Machine.add_item(
  edit self,
  repeat: State,
  edit repetition: Repetition,
  glances: Glances,
  text: [u8],
  edit cursor: Cursor,
  input: ProofOnly<Input>,
) {
  spec start = old repetition.stretch
  spec longer = (old repetition).with_item(input, repeat.op)

  proved require @is_sound(input) and is_state(input, repeat, :repeat)
  proved require identical(glances, input.automaton.glances) and input.text == text
  proved require start.is_in(input)
    and longer.size > 0
    and is_result(input.program, repeat.op, text, start.cursor.at, longer)
  proved require @has_found(longer, start, cursor, input)
  claim @continues(old self, input) and repetition.stretch.skips_from(start, repeat.op, input)
  claim repetition.is_at(@frame(0, cursor), repeat.op, input)

  stretch = repetition.stretch
  @join(stretch.checkpoint, input)
  spec var items = longer
  if cursor.at > repetition.divider.limit {
    node_count = @builder.checkpoint.node_count - stretch.checkpoint.node_count
    if repetition.divider.end_stretch(repeat.key, cursor.at, node_count, edit @passes, edit @memo) {
      @remember_stretch(repeat, stretch, cursor, input, proof_only(longer))
    }

    cursor.reach = max(cursor.reach, stretch.cursor.reach)
    spec remembered = @frame(stretch.state, cursor)
    proof stretch_is_skipped(input, repeat.op, stretch, remembered, longer)
    cursor = @skip_stretches(repeat, repetition.checkpoint, cursor, input)
    repetition.stretch = @frame(stretch.state, cursor)
    repetition.divider.begin_stretch(repeat.key, cursor.at, @totals(), edit @memo)
    cursor.reach = cursor.at
    spec items = matched(0, 0)
    proof checkpoint_is_current(@builder)
  } else if @memo.is_reparse() {
    repetition.divider.add_item(@totals())
  }

  spec at = cursor.at
  _ = glances.skip_items(
    repeat.op,
    text,
    edit cursor.at,
    repetition.divider.limit,
    proof_only(input.program),
  )
  spec bytes = matched(cursor.at - at, cursor.at - at)
  proof definition.stretches_join(
    input.program,
    item_of(input.program, repeat.op),
    text,
    repetition.stretch.cursor.at,
    items,
    bytes,
  )
  repetition.reach = max(cursor.reach, cursor.at)
  repetition.items = proof_only(items.then(bytes))
}

inline fn Machine.totals(self) -> Totals {
  Totals {
    node_count: @builder.checkpoint.node_count,
    evaluated: @memo.result_count - @new_stretches,
  }
}

fn Machine.remember_stretch(
  edit self,
  repeat: State,
  stretch: Frame,
  end: Cursor,
  input: ProofOnly<Input>,
  items: ProofOnly<Meaning>,
) {
  require end.at > stretch.cursor.at
  proved require @is_sound(input) and is_state(input, repeat, :repeat) and stretch.is_in(input)
  proved require is_result(input.program, repeat.op, input.text, stretch.cursor.at, items)
    and @has_found(items, stretch, end, input)
  claim @continues(old self, input) and @has_found(items, stretch, end, input)

  @new_stretches += 1
  @remember_long(repeat, false, stretch, end, input, items)
}

// Returns the cursor after the remembered stretches that follow it.
fn Machine.skip_stretches(
  edit self,
  repeat: State,
  checkpoint: Checkpoint,
  take cursor: Cursor,
  input: ProofOnly<Input>,
) -> Cursor {
  proved require @is_sound(input)
    and is_state(input, repeat, :repeat)
    and @frame(0, cursor).is_in(input)
  claim @continues(old self, input)
    and @frame(0, result).skips_from((old self).frame(0, cursor), repeat.op, input)

  spec start = @frame(0, cursor)
  if shortcuts.recall(
    repeat.key,
    cursor.at,
    @memo.revision,
    edit @memo,
    edit @builder,
    input,
    @known,
  ) is some(entry) {
    spec items = input.meaning_of(entry.fact(cursor.at))
    @reuse(entry, edit cursor, input)
    proof stretch_is_skipped(input, repeat.op, start, @frame(0, cursor), items)
  }

  @join(checkpoint, input)
  cursor
}
