// How the machine makes a rule's node, and gives its result to the memo.

part of machine

// An empty match makes no node, since it could be used twice at the same place, and two nodes of
// one tree would then have the same id.
inline fn Machine.accept(
  edit self,
  rule: State,
  frame: Frame,
  end: Cursor,
  input: ProofOnly<Input>,
) {
  spec inner = body_meaning(input, rule.op, frame.cursor.at)

  proved require @is_sound(input) and is_state(input, rule, :call) and frame.is_in(input)
  proved require inner.is_match and @has_found(inner, frame, end, input)
  claim @continues(old self, input)
    and @has_found(input.meaning(rule.op, frame.cursor.at), frame, end, input)

  proof fixed_holds(input.program, rule.op, none, trial_at(input.text, frame.cursor.at))
  @join(frame.checkpoint, input)
  makes_node = rule.makes_node and end.at > frame.cursor.at
  if not @remember_short(rule, makes_node, frame, end, input, proof_only(inner)) {
    @remember_long(rule, makes_node, frame, end, input, proof_only(inner))
  }
}

inline fn Machine.reject(
  edit self,
  rule: State,
  frame: Frame,
  reach: Int,
  input: ProofOnly<Input>,
) {
  spec found = input.meaning(rule.op, frame.cursor.at)

  proved require @is_sound(input) and is_state(input, rule, :call) and frame.is_in(input)
  proved require frame.checkpoint.leads_to(@builder.checkpoint)
    and not found.is_match
    and reach == frame.cursor.at + found.examined
  claim @continues(old self, input) and @builder.extends(frame.checkpoint, [])

  proof fixed_holds(input.program, rule.op, none, trial_at(input.text, frame.cursor.at))
  @rewind(frame.checkpoint, input)
  examined = reach - frame.cursor.at
  spec fact = mismatch_fact(rule.key, frame.cursor.at, examined)
  proof fact_is_added(input, @memo.ledger.facts, @known, fact)
  @memo.put_mismatch(rule.key, frame.cursor.at, examined)
}

// Returns false, and does nothing, if the match can't be a short result.
inline fn Machine.remember_short(
  edit self,
  state: State,
  makes_node: Bool,
  frame: Frame,
  end: Cursor,
  input: ProofOnly<Input>,
  inner: ProofOnly<Meaning>,
) -> Bool {
  spec found = if makes_node { inner.in_node(state.op) } else { inner }

  proved require @is_sound(input) and frame.is_in(input) and @has_found(inner, frame, end, input)
  proved require can_remember(input, state, makes_node, frame.cursor.at, inner)
  claim @continues(old self, input)
    and @has_found(if result { found } else { inner }, frame, end, input)

  start = frame.cursor.at
  offset = @memo.seek(start)
  if not @memo.fits_short(state.key, end.reach - start) { return false }

  var short = Short.new(state.key, u8(end.at - start), u8(end.reach - start))
  if makes_node or @builder.has_nodes_since(frame.checkpoint) {
    if not @builder.can_pack(frame.checkpoint) { return false }
    short.page = @memo.draft_number() else return false
    if makes_node {
      spec before = self
      short.set_cell(@builder.pack_node(frame.checkpoint, u16(state.key), start, short.size))
      @note_node(
        proof_only(before),
        proof_only(state),
        proof_only(frame),
        proof_only(end),
        input,
        inner,
      )
    } else {
      short.set_cell(@builder.pack_group(frame.checkpoint, start))
    }
  }

  short.nodes = proof_only(shifted(@builder.nodes_since(frame.checkpoint), -start))
  proof found_is_true(self, input, state, frame, end, found, short.fact(start))
  proof fact_is_added(input, @memo.ledger.facts, @known, short.fact(start))
  @memo.put_short(offset, short, proof_only(@builder.draft.sheet.contents))
  true
}

fn Machine.remember_long(
  edit self,
  state: State,
  makes_node: Bool,
  frame: Frame,
  end: Cursor,
  input: ProofOnly<Input>,
  inner: ProofOnly<Meaning>,
) {
  spec found = if makes_node { inner.in_node(state.op) } else { inner }

  proved require @is_sound(input) and frame.is_in(input) and @has_found(inner, frame, end, input)
  proved require can_remember(input, state, makes_node, frame.cursor.at, inner)
  claim @continues(old self, input) and @has_found(found, frame, end, input)

  start = frame.cursor.at
  size = end.at - start
  var nodes: Forest? = none
  if makes_node {
    _ = @seal(input)
    spec before = self
    nodes = @builder.close(frame.checkpoint, state.key, start, size)
    @note_node(
      proof_only(before),
      proof_only(state),
      proof_only(frame),
      proof_only(end),
      input,
      inner,
    )
  } else {
    nodes = @group(frame.checkpoint, start, size, input)
  }

  outcome = Outcome { is_match: true, size, examined: end.reach - start, nodes }
  prove shifted(nodes_in(outcome.nodes), start) == @builder.nodes_since(frame.checkpoint)
  proof found_is_true(self, input, state, frame, end, found, outcome.fact(state.key, start))
  proof fact_is_added(input, @memo.ledger.facts, @known, outcome.fact(state.key, start))
  @memo.put(start, Entry { key: state.key, outcome, revision: @memo.revision })
}
