// How the machine uses a remembered result in place of running a rule or a stretch.

part of machine

// If there's a result at the cursor, moves past it and returns whether it's a match.
inline fn Machine.recall(
  edit self,
  state: State,
  glances: Glances,
  class: u16,
  edit cursor: Cursor,
  input: ProofOnly<Input>,
) -> Bool? {
  spec found = input.meaning(state.op, old cursor.at)

  proved require @is_sound(input)
    and is_state(input, state, :call)
    and @frame(0, cursor).is_in(input)
  proved require identical(glances, input.automaton.glances)
    and class == glances.class_of(input.text.get(cursor.at))
  claim @continues(old self, input)
  claim if result is some(is_match) {
    is_match == found.is_match
      and @frame(0, cursor).is_after((old self).frame(0, old cursor), found, input)
  } else {
    cursor == old cursor and identical(@builder, old @builder)
  }

  remembered = try @memo.find(state.key, state.mark, cursor.at)
  proof if remembered.fact(state.key, cursor.at) is some(fact) {
    fact_is_true(input, @memo.ledger, @known, fact)
  }

  match remembered {
    :mark(is_kept) => {
      // A mark holds no result of its own, so this is always read from the current text.
      verdict = glances.verdicts_of(state.op)[class]
      if verdict is :unknown { panic("a mark is only alone if its byte settles the result") }
      proof verdict_is_right(glances, input.program, state.op, trial_at(input.text, cursor.at))

      gist = Gist.of_verdict(verdict)
      @reused += Int(is_kept and @counts_use(state.key, false))
      cursor.pass(gist.size, gist.examined)
      gist.is_match
    }
    :miss(examined, is_kept) => {
      @reused += Int(is_kept)
      cursor.pass(0, examined)
      false
    }
    :short(short, is_kept) => {
      @reused += Int(is_kept and @counts_use(state.key, short.page != no_page))
      @reuse_short(short, edit cursor, input)
      short.is_match()
    }
    :entry(entry) => {
      @reuse(entry, edit cursor, input)
      entry.outcome.is_match
    }
  }
}

// A level isn't the caller's, so using its result only counts if that brings nodes with it.
inline fn Machine.counts_use(self, key: u32, has_nodes: Bool) -> Bool {
  has_nodes or not @memo.levels.has(key)
}

inline fn Machine.reuse_short(
  edit self,
  short: Short,
  edit cursor: Cursor,
  input: ProofOnly<Input>,
) {
  spec fact = short.fact(old cursor.at)

  proved require @is_sound(input)
    and input.bears_out(fact, @known)
    and @frame(0, cursor).is_in(input)
  proved require @memo.block.can_hold(short, cursor.at - @memo.scope().start, @memo.scope())
  claim @continues(old self, input) and @has_reused(fact, old self, old cursor, cursor, input)

  proof checkpoint_is_current(@builder)
  if short.page != no_page { @reuse_packed(short, cursor.at, input) }
  proof spans_split(input.names, (old self).builder.nodes(), shifted(short.nodes, cursor.at))
  cursor.pass(short.consumed(), short.examined)
}

fn Machine.reuse_packed(edit self, short: Short, start: Int, input: ProofOnly<Input>) {
  proved require @is_sound(input) and has_all(@known, shifted(short.nodes, start))
  proved require end_by(@builder.nodes(), start)
  proved require short.page != no_page and @memo.block.pages.have_nodes_of(short, @memo.ledger)
  claim @continues(old self, input)
    and @builder.extends(old @builder.checkpoint, shifted(short.nodes, start))

  if @memo.block.pages.get(short.page) is some(page) {
    @add_packed(Forest.at_cell(page, short.cell(), start), input)
  } else if @builder.is_draft_full() {
    page = @seal(input) else panic("a full draft isn't empty")
    @add_packed(Forest.at_cell(page, short.cell(), start), input)
  } else {
    @builder.add_again(short.cell(), start)
  }
}

inline fn Machine.add_packed(edit self, nodes: Forest, input: ProofOnly<Input>) {
  proved require @is_sound(input) and has_all(@known, nodes.nodes())
  proved require end_by(@builder.nodes(), nodes.start)
  proved require nodes.piece.is_among(@builder.pages) and nodes.packed_count > 0
  claim @continues(old self, input) and @builder.extends(old @builder.checkpoint, nodes.nodes())

  if @builder.is_draft_full() { _ = @seal(input) }
  if can_link_to(nodes) { @builder.add_link(nodes) } else { @add_part(nodes, 1, input) }
}

inline fn Machine.reuse(edit self, entry: Entry, edit cursor: Cursor, input: ProofOnly<Input>) {
  spec fact = entry.fact(old cursor.at)

  proved require @is_sound(input)
    and input.bears_out(fact, @known)
    and @frame(0, cursor).is_in(input)
  claim @continues(old self, input) and @has_reused(fact, old self, old cursor, cursor, input)

  tally = entry.tally(@memo.revision)
  if @counts_use(entry.key, tally.forests > 0) { @reused += tally.kept }
  proof checkpoint_is_current(@builder)
  if entry.outcome.nodes is some(nodes) { @add_part(nodes.moved(cursor.at), tally.forests, input) }
  proof spans_split(input.names, (old self).builder.nodes(), shifted(fact.nodes, cursor.at))
  cursor.pass(entry.outcome.size, entry.outcome.examined)
}

fn Machine.add_part(edit self, take nodes: Forest, forest_count: Int, input: ProofOnly<Input>) {
  proved require @is_sound(input) and has_all(@known, nodes.nodes())
  proved require end_by(@builder.nodes(), nodes.start)
  claim @continues(old self, input) and @builder.extends(old @builder.checkpoint, nodes.nodes())

  _ = @seal(input)
  @builder.add_part(nodes, forest_count)
}
