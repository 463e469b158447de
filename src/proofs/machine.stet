part of machine

pub spec fn is_valid(input: Input) -> Bool {
  opaque

  input.automaton.runs(input.program, input.names) and are_distinct(input.names)
}

// Whether it's sound, and has only given new ids since `earlier`.
pub spec fn Machine.continues(self, earlier: Machine, input: Input) -> Bool {
  @is_sound(input)
    and @builder.last_id >= earlier.builder.last_id
    and only_gains(earlier.known, @known, earlier.builder.last_id)
}

// Whether a state is for an operation, and has this action.
spec fn is_state(input: Input, state: State, action: Action) -> Bool {
  op = input.program.ops.get(state.op) else return false
  state.action == action
    and action == action_of(op)
    and state.makes_node == (op is :rule(_, true))
    and input.op_of(state.key) == state.op
    and is_fixed(input.program, state.op, none)
}

proof fn state_has_op(input: Input, state: State, action: Action) {
  require is_valid(input), is_state(input, state, action)
  claim input.automaton.glances.have_right_verdicts(input.program)
  claim if state.makes_node {
    input.automaton.names.value.get(state.key) is some(name) and input.names.find(name) == state.op
  }
}

spec fn body_meaning(input: Input, op: Int, at: Int) -> Meaning {
  input.meaning(if input.program.ops.get(op) is some(:rule(body, _)) { body } else { op }, at)
}

spec fn Cursor.is_after(self, start: Cursor, found: Meaning) -> Bool {
  @at == start.at + found.size and @reach == max(start.reach, start.at + found.examined)
}

spec fn Frame.point(self, input: Input) -> Point {
  Point {
    at: @cursor.at,
    reach: max(@cursor.reach, @cursor.at),
    spans: spans_of(input.names, @checkpoint.nodes()),
  }
}

// Where a rule or a stretch that starts here begins, having examined nothing.
spec fn Frame.entry(self, input: Input) -> Point { Point { ..@point(input), reach: @cursor.at } }

spec fn Frame.is_in(self, input: Input) -> Bool {
  0 <= @cursor.at <= input.text.size and @cursor.at <= @cursor.reach and @is_past_its_nodes()
}

spec fn Frame.is_past_its_nodes(self) -> Bool { end_by(@checkpoint.nodes(), @cursor.at) }

proof fn result_is_passed(input: Input, start: Frame, end: Frame, found: Meaning) {
  require start.is_past_its_nodes(), definition.holds_its_spans(found), found.size >= 0
  require end.cursor.at == start.cursor.at + found.size,
    end.point(input).spans == start.point(input).after(found).spans
  claim end.is_past_its_nodes()
}

spec fn Frame.is_after(self, start: Frame, found: Meaning, input: Input) -> Bool {
  start.checkpoint.leads_to(@checkpoint)
    and @cursor.at <= @cursor.reach
    and @point(input) == start.point(input).after(found)
}

// Whether a repetition from here ends just as it would from `start`.
spec fn Frame.skips_from(self, start: Frame, op: Int, input: Input) -> Bool {
  @state == start.state
    and @is_in(input)
    and (start.checkpoint.leads_to(@checkpoint) or identical(start.checkpoint, @checkpoint))
    and @point(input).after(input.meaning(op, @cursor.at))
      == start.point(input).after(input.meaning(op, start.cursor.at))
}

// Whether `found` is all that has been consumed, examined and built since a frame.
spec fn Machine.has_found(self, found: Meaning, frame: Frame, end: Cursor, input: Input) -> Bool {
  frame.checkpoint.leads_to(@builder.checkpoint)
    and end.at == frame.cursor.at + found.size
    and end.reach == frame.cursor.at + found.examined
    and spans_of(input.names, @builder.nodes())
      == spans_of(input.names, frame.checkpoint.nodes()) + moved(found.spans, frame.cursor.at)
}

// A reused result's nodes are the very ones that it had, with their ids, at its position.
spec fn Machine.has_reused(
  self,
  fact: Fact,
  earlier: Machine,
  start: Cursor,
  end: Cursor,
  input: Input,
) -> Bool {
  @builder.extends(earlier.builder.checkpoint, shifted(fact.nodes, start.at))
    and @frame(0, end).is_after(earlier.frame(0, start), input.meaning_of(fact), input)
}

spec fn can_remember(
  input: Input,
  state: State,
  makes_node: Bool,
  at: Int,
  inner: Meaning,
) -> Bool {
  found = if makes_node { inner.in_node(state.op) } else { inner }
  input.op_of(state.key) == state.op
    and inner.is_match
    and inner.examined > 0
    and inner.size <= inner.examined
    and is_result(input.program, state.op, input.text, at, found)
    and if makes_node {
      inner.size > 0 and is_state(input, state, :call) and state.makes_node
    }
}

// Adds the node that the builder has just made to those that are known. This does nothing as it
// runs.
inline fn Machine.note_node(
  edit self,
  earlier: ProofOnly<Machine>,
  state: ProofOnly<State>,
  frame: ProofOnly<Frame>,
  end: ProofOnly<Cursor>,
  input: ProofOnly<Input>,
  inner: ProofOnly<Meaning>,
) {
  spec inside = earlier.builder.nodes_since(frame.checkpoint)
  spec node = (old @builder).newest(state.key, frame.cursor.at, inner.size, inside)

  proved require earlier.is_sound(input) and earlier.has_found(inner, frame, end, input)
  proved require is_state(input, state, :call) and state.makes_node and inner.size > 0
  proved require identical(@memo, earlier.memo)
    and @known == earlier.known
    and @builder.has_cells_of(earlier.builder)
  proved require identical(@builder.names, earlier.builder.names)
    and @builder.last_id == earlier.builder.last_id + 1
  proved require @builder.extends(frame.checkpoint, [node] + inside)
  claim @continues(earlier, input) and @has_found(inner.in_node(state.op), frame, end, input)
  claim identical(@memo, old @memo) and identical(@builder, old @builder)

  proof {
    state_has_op(input, state, :call)
    node_is_added(input, @memo.ledger.facts, @known, node)
    prove earlier.builder.nodes() == frame.checkpoint.nodes() + inside
    node_is_wrapped(input.names, frame.checkpoint.nodes(), node, inside, inner, state.op)
  }

  @known = proof_only(@known + [node])
}

proof fn spans_since(names: [Name], before: [Stored], inside: [Stored], spans: [Span], start: Int) {
  require spans_of(names, before + inside) == spans_of(names, before) + moved(spans, start)
  claim spans_of(names, inside) == moved(spans, start)
    and spans_of(names, shifted(inside, -start)) == spans
}

proof fn node_is_wrapped(
  names: [Name],
  before: [Stored],
  node: Stored,
  inside: [Stored],
  inner: Meaning,
  op: Int,
) {
  require spans_of(names, before + inside)
      == spans_of(names, before) + moved(inner.spans, node.start),
    inner.size > 0
  require span_of(names, node)
    == Span { rule: op, start: node.start, end: node.start + inner.size, descendants: inside.size }
  claim spans_of(names, before + ([node] + inside))
    == spans_of(names, before) + moved(inner.in_node(op).spans, node.start)
}

proof fn found_is_true(
  machine: Machine,
  input: Input,
  state: State,
  frame: Frame,
  end: Cursor,
  found: Meaning,
  fact: Fact,
) {
  spec inside = machine.builder.nodes_since(frame.checkpoint)

  require has_all(machine.known, machine.builder.nodes()),
    machine.has_found(found, frame, end, input)
  require input.op_of(state.key) == state.op,
    is_result(input.program, state.op, input.text, frame.cursor.at, found)
  require fact == Fact {
    key: state.key,
    at: frame.cursor.at,
    is_match: found.is_match,
    size: found.size,
    examined: found.examined,
    nodes: shifted(inside, -frame.cursor.at),
  }

  claim input.bears_out(fact, machine.known)

  spans_since(input.names, frame.checkpoint.nodes(), inside, found.spans, frame.cursor.at)
}

proof fn stretch_is_skipped(input: Input, op: Int, start: Frame, end: Frame, items: Meaning) {
  require input.program.ops.get(op) is some(:repeat(_)),
    is_result(input.program, op, input.text, start.cursor.at, items)
  require end.is_after(start, items, input), end.state == start.state, start.is_past_its_nodes()
  claim end.skips_from(start, op, input)

  definition.repeat_splits(
    input.program,
    op,
    item_of(input.program, op),
    input.text,
    start.cursor.at,
    items,
  )
  definition.result_holds_its_spans(input.program, op, input.text, start.cursor.at, items)
  repeat_matches(input.program, op, input.text, end.cursor.at)
  point_moves_twice(start.point(input), items, input.meaning(op, end.cursor.at))
}
