// Runs an Automaton on a text. It keeps stacks of its own, so the text can nest to any depth.

part proofs/machine, proofs/course

import ./automaton { Action, Automaton, State, action_of, body_plan, has_body }
import ./builder { Builder, Checkpoint, checkpoint_is_current }
import ./draft { can_link_to }
import ./entries { Entry }
import ./forest { Forest, Piece, nodes_in }
import ./gist { Gist }
import ./glance as glancing { Glances, Move, item_of, move_is_right, trial_at, verdict_is_right }
import ./grammar { are_distinct }
import ./ledger { Fact }
import ./marks { shared_mark }
import ./meaning as definition { Meaning, Span, is_result, is_stretch, matched, moved }
import ./memo { Memo }
import ./misses { mismatch_fact }
import ./name { Name }
import ./numbering { are_numbered, has_all, only_gains }
import ./outcome { Outcome }
import ./pages { no_page }
import ./plan { Finish, Plan, Point, Trial, acts_alike, finish, point_moves_twice }
import ./program { Op, Program }
import ./shortcuts
import ./shorts { Short }
import ./stored { Stored, end_by, shifted }
import ./stretches { Divider, Passes, Totals }
import ./terminals
import ./traits { fixed_holds, is_fixed, repeat_matches }
import ./truth { Input, fact_is_added, fact_is_true, node_is_added, span_of, spans_of, spans_split }

const usual_depth = 32

// What lasts from one parse to the next. The counts are for the latest parse.
pub data Machine {
  memo: Memo,
  builder: Builder,
  reused: Int = 0,
  new_stretches: Int = 0,
  passes: Passes = Passes.new(),
  known: ProofOnly<List<Stored>> = proof_only([]),
}

// Whether all that it remembers is what a fresh attempt would give, and each id is for one node.
pub spec fn Machine.is_sound(self, input: Input) -> Bool {
  is_valid(input)
    and @memo.is_sound()
    and input.bears_out_all(@memo.ledger.facts, @known)
    and @memo.ledger.pages == @builder.pages
    and @memo.ledger.draft.is_prefix_of(@builder.draft.sheet.contents)
    and @builder.names.value == input.automaton.names.value
    and are_numbered(@known, @builder.last_id)
    and has_all(@known, @builder.nodes())
}

// A position, and how far the innermost rule or stretch has examined.
data Cursor { at: Int, reach: Int }

// Goes past a result that starts here.
inline fn Cursor.pass(edit self, size: Int, examined: Int) {
  @reach = max(@reach, @at + examined)
  @at += size
}

// How things stood when a state began its body.
data Frame { state: u32, cursor: Cursor, checkpoint: Checkpoint }

// One that's under way. `stretch` is how things stood when its current stretch began.
data Repetition {
  divider: Divider,
  stretch: Frame,
  reach: Int,  // How far the stretch's items have examined.
  checkpoint: Checkpoint,
  items: ProofOnly<Meaning>,
}

// Tries the start rule at the start of the text.
pub fn Machine.run(
  edit self,
  program: Program,
  automaton: Automaton,
  text: [u8],
  input: ProofOnly<Input>,
) -> Outcome {
  proved require identical(input.program, program)
    and identical(input.automaton, automaton)
    and input.text == text
  proved require @is_sound(input) and @builder.nodes() == []
  claim @continues(old self, input) and @builder.nodes() == []
  claim input.meaning_of(result.fact(0, 0)) == input.meaning(0, 0)
    and has_all(@known, nodes_in(result.nodes))

  @reused = 0
  @new_stretches = 0
  @passes = Passes.new()

  states = automaton.states[..]
  glances = automaton.glances
  moves = glances.moves[..]
  state_count = u32(states.size)
  empty = @builder.checkpoint
  var frames = List<Frame>(), repetitions = List<Repetition>()
  frames.reserve(usual_depth)
  repetitions.reserve(usual_depth / 2)

  var current = automaton.start, cursor = Cursor { at: 0, reach: 0 }
  proof course_begins(input, Course { empty, frames, repetitions, now: @frame(current, cursor) })
  loop {
    invariant @continues(old self, input)

    // The heart of the proof: finishing the frames from here gives what a fresh parse does.
    invariant Course { empty, frames, repetitions, now: @frame(current, cursor) }.is_right(input)

    spec arrived = Course { empty, frames, repetitions, now: @frame(current, cursor) }
    class = glances.class_at(text, cursor.at)
    var move = moves[Int(class) * state_count + current]
    if move.marks != 0
        and not @memo.put_settled(
          cursor.at,
          current,
          class,
          move,
          program,
          automaton,
          edit @reused,
        ) {
      move = Move { action: states[current].action, state: current }
    }

    cursor.reach = max(cursor.reach, cursor.at + move.examined)
    current = move.state
    if move.action is :advance {
      cursor.at += 1
      proof move_keeps_course(input, arrived, move, @frame(current, cursor))
      continue
    }

    proof move_keeps_course(input, arrived, move, @frame(current, cursor))
    spec course = Course { empty, frames, repetitions, now: @frame(current, cursor) }
    proof state_is_wired(input, course)
    state = states[current]
    current = match move.action {
      :advance => panic("an advance goes straight to the next move")
      :literal | :char_in => {
        next = state.next(
          read_terminal(program.ops[state.op], text, edit cursor, input, proof_only(state.op))
        )
        proof op_keeps_course(input, course, @frame(next, cursor))
        next
      }
      :call => {
        if @recall(state, glances, class, edit cursor, input) is some(is_match) {
          proof op_keeps_course(input, course, @frame(state.next(is_match), cursor))
          state.next(is_match)
        } else {
          frames.push(@frame(current, cursor))
          cursor.reach = cursor.at
          proof frame_begins(input, course, @frame(state.body, cursor))
          state.body
        }
      }
      :accept => {
        proof frame_ends(input, course)
        frame = last_of(edit frames)
        caller = states[frame.state]
        @accept(caller, frame, cursor, input)
        cursor.reach = max(cursor.reach, frame.cursor.reach)
        proof op_keeps_course(input, course.before_frame(), @frame(caller.on_match, cursor))
        caller.on_match
      }
      :reject => {
        proof frame_ends(input, course)
        frame = last_of(edit frames)
        caller = states[frame.state]
        @reject(caller, frame, cursor.reach, input)
        cursor = Cursor { at: frame.cursor.at, reach: max(cursor.reach, frame.cursor.reach) }
        proof op_keeps_course(input, course.before_frame(), @frame(caller.on_mismatch, cursor))
        caller.on_mismatch
      }
      :attempt => {
        frames.push(@frame(current, cursor))
        proof frame_begins(input, course, @frame(state.body, cursor))
        state.body
      }
      :commit => {
        proof frame_ends(input, course)
        frame = last_of(edit frames)
        @join(frame.checkpoint, input)
        proof op_keeps_course(
          input,
          course.before_frame(),
          @frame(states[frame.state].on_match, cursor),
        )
        states[frame.state].on_match
      }
      :backtrack | :forbid | :allow => {
        proof frame_ends(input, course)
        frame = last_of(edit frames)
        if state.action is :forbid { @join(frame.checkpoint, input) }
        @rewind(frame.checkpoint, input)
        cursor.at = frame.cursor.at
        next = states[frame.state].next(state.action is :allow)
        proof op_keeps_course(input, course.before_frame(), @frame(next, cursor))
        next
      }
      :repeat => {
        checkpoint = @builder.checkpoint
        var divider = Divider.new(state.key, cursor.at, @passes, edit @memo)
        if @memo.marks_at(cursor.at) & shared_mark != 0 {
          cursor = @skip_stretches(state, checkpoint, cursor, input)
        }

        stretch = @frame(current, cursor)
        spec skipped = Course { ..course, now: stretch }
        proof skip_keeps_course(input, course, stretch)
        divider.begin_stretch(state.key, cursor.at, @totals(), edit @memo)
        is_over =
          glances.skip_items(state.op, text, edit cursor.at, divider.limit, proof_only(program))
        spec items = matched(cursor.at - stretch.cursor.at, cursor.at - stretch.cursor.at)
        if is_over and not divider.is_long_ending(cursor.at, @memo.block_size) {
          cursor.reach = max(cursor.reach, cursor.at + 1)
          proof definition.repeat_splits(
            program,
            state.op,
            item_of(program, state.op),
            text,
            stretch.cursor.at,
            items,
          )
          proof op_keeps_course(input, skipped, @frame(state.on_match, cursor))
          state.on_match
        } else {
          repetition = Repetition {
            divider,
            stretch,
            reach: cursor.at,
            checkpoint,
            items: proof_only(items),
          }

          repetitions.push(repetition)
          cursor.reach = cursor.at
          proof item_begins(input, skipped, repetition, @frame(state.body, cursor))
          state.body
        }
      }
      :next_item => {
        proof item_ends(input, course)
        spec outer = course.before_repetition()
        last = repetitions.size - 1
        repeat = states[repetitions[last].stretch.state]
        @add_item(repeat, edit repetitions[last], glances, text, edit cursor, input)
        proof item_begins(
          input,
          Course { ..outer, now: repetitions[last].stretch },
          repetitions[last],
          @frame(repeat.body, cursor),
        )
        repeat.body
      }
      :end_repeat => {
        proof item_ends(input, course)
        repetition = last_of(edit repetitions)
        key = states[repetition.stretch.state].key
        if repetition.divider.end_repetition(key, cursor.at, @totals(), edit @passes, edit @memo) {
          end = Cursor { at: cursor.at, reach: repetition.reach }
          @remember_stretch(
            states[repetition.stretch.state],
            repetition.stretch,
            end,
            input,
            repetition.items,
          )
        }

        @join(repetition.checkpoint, input)
        cursor.reach = max(cursor.reach, repetition.stretch.cursor.reach)
        next = states[repetition.stretch.state].on_match
        proof op_keeps_course(input, course.before_repetition(), @frame(next, cursor))
        next
      }
      :succeed | :give_up => {
        proof course_ends(input, course)
        nodes = @group(empty, 0, cursor.at, input)
        _ = @seal(input)
        @rewind(empty, input)
        return Outcome {
          is_match: state.action is :succeed,
          size: cursor.at,
          examined: cursor.reach,
          nodes,
        }
      }
    }
  }
}

inline fn Machine.frame(self, state: u32, cursor: Cursor) -> Frame {
  Frame { state, cursor, checkpoint: @builder.checkpoint }
}

fn last_of<T>(edit stack: List<T>) -> T {
  stack.pop() else panic("a body only ends after it begins")
}

// Returns whether it matches.
inline fn read_terminal(
  op: Op,
  text: [u8],
  edit cursor: Cursor,
  input: ProofOnly<Input>,
  index: ProofOnly<Int>,
) -> Bool {
  spec found = input.meaning(index, old cursor.at)

  proved require input.text == text
    and input.program.ops.get(index) == op
    and 0 <= cursor.at <= text.size
  claim result == found.is_match and found.spans == [] and cursor.is_after(old cursor, found)

  reading = match op {
    :literal(literal) => terminals.match_literal(literal, text, cursor.at)
    :char_in(set) => terminals.match_char(set, text, cursor.at)
    else => panic("the state is for a terminal")
  }

  cursor.reach = max(cursor.reach, cursor.at + reading.examined)
  if reading.is_match { cursor.at += reading.examined }
  reading.is_match
}

// Adds the item that has just matched to its stretch, and passes over any that are known.
inline fn Machine.add_item(
  edit self,
  repeat: State,
  edit repetition: Repetition,
  glances: Glances,
  text: [u8],
  edit cursor: Cursor,
  input: ProofOnly<Input>,
) {
  spec start = old repetition.stretch
  spec longer = (old repetition).with_item(input, repeat.op)

  proved require @is_sound(input) and is_state(input, repeat, :repeat)
  proved require identical(glances, input.automaton.glances) and input.text == text
  proved require start.is_in(input)
    and longer.size > 0
    and is_result(input.program, repeat.op, text, start.cursor.at, longer)
  proved require @has_found(longer, start, cursor, input)
  claim @continues(old self, input) and repetition.stretch.skips_from(start, repeat.op, input)
  claim repetition.is_at(@frame(0, cursor), repeat.op, input)

  stretch = repetition.stretch
  @join(stretch.checkpoint, input)
  spec var items = longer
  if cursor.at > repetition.divider.limit {
    node_count = @builder.checkpoint.node_count - stretch.checkpoint.node_count
    if repetition.divider.end_stretch(repeat.key, cursor.at, node_count, edit @passes, edit @memo) {
      @remember_stretch(repeat, stretch, cursor, input, proof_only(longer))
    }

    cursor.reach = max(cursor.reach, stretch.cursor.reach)
    spec remembered = @frame(stretch.state, cursor)
    proof stretch_is_skipped(input, repeat.op, stretch, remembered, longer)
    cursor = @skip_stretches(repeat, repetition.checkpoint, cursor, input)
    repetition.stretch = @frame(stretch.state, cursor)
    repetition.divider.begin_stretch(repeat.key, cursor.at, @totals(), edit @memo)
    cursor.reach = cursor.at
    spec items = matched(0, 0)
    proof checkpoint_is_current(@builder)
  } else if @memo.is_reparse() {
    repetition.divider.add_item(@totals())
  }

  spec at = cursor.at
  _ = glances.skip_items(
    repeat.op,
    text,
    edit cursor.at,
    repetition.divider.limit,
    proof_only(input.program),
  )
  spec bytes = matched(cursor.at - at, cursor.at - at)
  proof definition.stretches_join(
    input.program,
    item_of(input.program, repeat.op),
    text,
    repetition.stretch.cursor.at,
    items,
    bytes,
  )
  repetition.reach = max(cursor.reach, cursor.at)
  repetition.items = proof_only(items.then(bytes))
}

inline fn Machine.totals(self) -> Totals {
  Totals {
    node_count: @builder.checkpoint.node_count,
    evaluated: @memo.result_count - @new_stretches,
  }
}

fn Machine.remember_stretch(
  edit self,
  repeat: State,
  stretch: Frame,
  end: Cursor,
  input: ProofOnly<Input>,
  items: ProofOnly<Meaning>,
) {
  require end.at > stretch.cursor.at
  proved require @is_sound(input) and is_state(input, repeat, :repeat) and stretch.is_in(input)
  proved require is_result(input.program, repeat.op, input.text, stretch.cursor.at, items)
    and @has_found(items, stretch, end, input)
  claim @continues(old self, input) and @has_found(items, stretch, end, input)

  @new_stretches += 1
  @remember_long(repeat, false, stretch, end, input, items)
}

// Returns the cursor after the remembered stretches that follow it.
fn Machine.skip_stretches(
  edit self,
  repeat: State,
  checkpoint: Checkpoint,
  take cursor: Cursor,
  input: ProofOnly<Input>,
) -> Cursor {
  proved require @is_sound(input)
    and is_state(input, repeat, :repeat)
    and @frame(0, cursor).is_in(input)
  claim @continues(old self, input)
    and @frame(0, result).skips_from((old self).frame(0, cursor), repeat.op, input)

  spec start = @frame(0, cursor)
  if shortcuts.recall(
    repeat.key,
    cursor.at,
    @memo.revision,
    edit @memo,
    edit @builder,
    input,
    @known,
  ) is some(entry) {
    spec items = input.meaning_of(entry.fact(cursor.at))
    @reuse(entry, edit cursor, input)
    proof stretch_is_skipped(input, repeat.op, start, @frame(0, cursor), items)
  }

  @join(checkpoint, input)
  cursor
}

// If there's a result at the cursor, moves past it and returns whether it's a match.
inline fn Machine.recall(
  edit self,
  state: State,
  glances: Glances,
  class: u16,
  edit cursor: Cursor,
  input: ProofOnly<Input>,
) -> Bool? {
  spec found = input.meaning(state.op, old cursor.at)

  proved require @is_sound(input)
    and is_state(input, state, :call)
    and @frame(0, cursor).is_in(input)
  proved require identical(glances, input.automaton.glances)
    and class == glances.class_of(input.text.get(cursor.at))
  claim @continues(old self, input)
  claim if result is some(is_match) {
    is_match == found.is_match
      and @frame(0, cursor).is_after((old self).frame(0, old cursor), found, input)
  } else {
    cursor == old cursor and identical(@builder, old @builder)
  }

  remembered = try @memo.find(state.key, state.mark, cursor.at)
  proof if remembered.fact(state.key, cursor.at) is some(fact) {
    fact_is_true(input, @memo.ledger, @known, fact)
  }

  match remembered {
    :mark(is_kept) => {
      // A mark holds no result of its own, so this is always read from the current text.
      verdict = glances.verdicts_of(state.op)[class]
      if verdict is :unknown { panic("a mark is only alone if its byte settles the result") }
      proof verdict_is_right(glances, input.program, state.op, trial_at(input.text, cursor.at))

      gist = Gist.of_verdict(verdict)
      @reused += Int(is_kept and @counts_use(state.key, false))
      cursor.pass(gist.size, gist.examined)
      gist.is_match
    }
    :miss(examined, is_kept) => {
      @reused += Int(is_kept)
      cursor.pass(0, examined)
      false
    }
    :short(short, is_kept) => {
      @reused += Int(is_kept and @counts_use(state.key, short.page != no_page))
      @reuse_short(short, edit cursor, input)
      short.is_match()
    }
    :entry(entry) => {
      @reuse(entry, edit cursor, input)
      entry.outcome.is_match
    }
  }
}

// A level isn't the caller's, so using its result only counts if that brings nodes with it.
inline fn Machine.counts_use(self, key: u32, has_nodes: Bool) -> Bool {
  has_nodes or not @memo.levels.has(key)
}

inline fn Machine.reuse_short(
  edit self,
  short: Short,
  edit cursor: Cursor,
  input: ProofOnly<Input>,
) {
  spec fact = short.fact(old cursor.at)

  proved require @is_sound(input)
    and input.bears_out(fact, @known)
    and @frame(0, cursor).is_in(input)
  proved require @memo.block.can_hold(short, cursor.at - @memo.scope().start, @memo.scope())
  claim @continues(old self, input) and @has_reused(fact, old self, old cursor, cursor, input)

  proof checkpoint_is_current(@builder)
  if short.page != no_page { @reuse_packed(short, cursor.at, input) }
  proof spans_split(input.names, (old self).builder.nodes(), shifted(short.nodes, cursor.at))
  cursor.pass(short.consumed(), short.examined)
}

fn Machine.reuse_packed(edit self, short: Short, start: Int, input: ProofOnly<Input>) {
  proved require @is_sound(input) and has_all(@known, shifted(short.nodes, start))
  proved require end_by(@builder.nodes(), start)
  proved require short.page != no_page and @memo.block.pages.have_nodes_of(short, @memo.ledger)
  claim @continues(old self, input)
    and @builder.extends(old @builder.checkpoint, shifted(short.nodes, start))

  if @memo.block.pages.get(short.page) is some(page) {
    @add_packed(Forest.at_cell(page, short.cell(), start), input)
  } else if @builder.is_draft_full() {
    page = @seal(input) else panic("a full draft isn't empty")
    @add_packed(Forest.at_cell(page, short.cell(), start), input)
  } else {
    @builder.add_again(short.cell(), start)
  }
}

inline fn Machine.add_packed(edit self, nodes: Forest, input: ProofOnly<Input>) {
  proved require @is_sound(input) and has_all(@known, nodes.nodes())
  proved require end_by(@builder.nodes(), nodes.start)
  proved require nodes.piece.is_among(@builder.pages) and nodes.packed_count > 0
  claim @continues(old self, input) and @builder.extends(old @builder.checkpoint, nodes.nodes())

  if @builder.is_draft_full() { _ = @seal(input) }
  if can_link_to(nodes) { @builder.add_link(nodes) } else { @add_part(nodes, 1, input) }
}

inline fn Machine.reuse(edit self, entry: Entry, edit cursor: Cursor, input: ProofOnly<Input>) {
  spec fact = entry.fact(old cursor.at)

  proved require @is_sound(input)
    and input.bears_out(fact, @known)
    and @frame(0, cursor).is_in(input)
  claim @continues(old self, input) and @has_reused(fact, old self, old cursor, cursor, input)

  tally = entry.tally(@memo.revision)
  if @counts_use(entry.key, tally.forests > 0) { @reused += tally.kept }
  proof checkpoint_is_current(@builder)
  if entry.outcome.nodes is some(nodes) { @add_part(nodes.moved(cursor.at), tally.forests, input) }
  proof spans_split(input.names, (old self).builder.nodes(), shifted(fact.nodes, cursor.at))
  cursor.pass(entry.outcome.size, entry.outcome.examined)
}

// An empty match makes no node, since it could be used twice at the same place, and two nodes of
// one tree would then have the same id.
inline fn Machine.accept(
  edit self,
  rule: State,
  frame: Frame,
  end: Cursor,
  input: ProofOnly<Input>,
) {
  spec inner = body_meaning(input, rule.op, frame.cursor.at)

  proved require @is_sound(input) and is_state(input, rule, :call) and frame.is_in(input)
  proved require inner.is_match and @has_found(inner, frame, end, input)
  claim @continues(old self, input)
    and @has_found(input.meaning(rule.op, frame.cursor.at), frame, end, input)

  proof fixed_holds(input.program, rule.op, none, trial_at(input.text, frame.cursor.at))
  @join(frame.checkpoint, input)
  makes_node = rule.makes_node and end.at > frame.cursor.at
  if not @remember_short(rule, makes_node, frame, end, input, proof_only(inner)) {
    @remember_long(rule, makes_node, frame, end, input, proof_only(inner))
  }
}

inline fn Machine.reject(
  edit self,
  rule: State,
  frame: Frame,
  reach: Int,
  input: ProofOnly<Input>,
) {
  spec found = input.meaning(rule.op, frame.cursor.at)

  proved require @is_sound(input) and is_state(input, rule, :call) and frame.is_in(input)
  proved require frame.checkpoint.leads_to(@builder.checkpoint)
    and not found.is_match
    and reach == frame.cursor.at + found.examined
  claim @continues(old self, input) and @builder.extends(frame.checkpoint, [])

  proof fixed_holds(input.program, rule.op, none, trial_at(input.text, frame.cursor.at))
  @rewind(frame.checkpoint, input)
  examined = reach - frame.cursor.at
  spec fact = mismatch_fact(rule.key, frame.cursor.at, examined)
  proof fact_is_added(input, @memo.ledger.facts, @known, fact)
  @memo.put_mismatch(rule.key, frame.cursor.at, examined)
}

// Returns false, and does nothing, if the match can't be a short result.
inline fn Machine.remember_short(
  edit self,
  state: State,
  makes_node: Bool,
  frame: Frame,
  end: Cursor,
  input: ProofOnly<Input>,
  inner: ProofOnly<Meaning>,
) -> Bool {
  spec found = if makes_node { inner.in_node(state.op) } else { inner }

  proved require @is_sound(input) and frame.is_in(input) and @has_found(inner, frame, end, input)
  proved require can_remember(input, state, makes_node, frame.cursor.at, inner)
  claim @continues(old self, input)
    and @has_found(if result { found } else { inner }, frame, end, input)

  start = frame.cursor.at
  offset = @memo.seek(start)
  if not @memo.fits_short(state.key, end.reach - start) { return false }

  var short = Short.new(state.key, u8(end.at - start), u8(end.reach - start))
  if makes_node or @builder.has_nodes_since(frame.checkpoint) {
    if not @builder.can_pack(frame.checkpoint) { return false }
    short.page = @memo.draft_number() else return false
    if makes_node {
      spec before = self
      short.set_cell(@builder.pack_node(frame.checkpoint, u16(state.key), start, short.size))
      @note_node(
        proof_only(before),
        proof_only(state),
        proof_only(frame),
        proof_only(end),
        input,
        inner,
      )
    } else {
      short.set_cell(@builder.pack_group(frame.checkpoint, start))
    }
  }

  short.nodes = proof_only(shifted(@builder.nodes_since(frame.checkpoint), -start))
  proof found_is_true(self, input, state, frame, end, found, short.fact(start))
  proof fact_is_added(input, @memo.ledger.facts, @known, short.fact(start))
  @memo.put_short(offset, short, proof_only(@builder.draft.sheet.contents))
  true
}

fn Machine.remember_long(
  edit self,
  state: State,
  makes_node: Bool,
  frame: Frame,
  end: Cursor,
  input: ProofOnly<Input>,
  inner: ProofOnly<Meaning>,
) {
  spec found = if makes_node { inner.in_node(state.op) } else { inner }

  proved require @is_sound(input) and frame.is_in(input) and @has_found(inner, frame, end, input)
  proved require can_remember(input, state, makes_node, frame.cursor.at, inner)
  claim @continues(old self, input) and @has_found(found, frame, end, input)

  start = frame.cursor.at
  size = end.at - start
  var nodes: Forest? = none
  if makes_node {
    _ = @seal(input)
    spec before = self
    nodes = @builder.close(frame.checkpoint, state.key, start, size)
    @note_node(
      proof_only(before),
      proof_only(state),
      proof_only(frame),
      proof_only(end),
      input,
      inner,
    )
  } else {
    nodes = @group(frame.checkpoint, start, size, input)
  }

  outcome = Outcome { is_match: true, size, examined: end.reach - start, nodes }
  prove shifted(nodes_in(outcome.nodes), start) == @builder.nodes_since(frame.checkpoint)
  proof found_is_true(self, input, state, frame, end, found, outcome.fact(state.key, start))
  proof fact_is_added(input, @memo.ledger.facts, @known, outcome.fact(state.key, start))
  @memo.put(start, Entry { key: state.key, outcome, revision: @memo.revision })
}

// Returns the nodes since the checkpoint, counted from `start`.
fn Machine.group(
  edit self,
  checkpoint: Checkpoint,
  start: Int,
  size: Int,
  input: ProofOnly<Input>,
) -> Forest? {
  proved require @is_sound(input)
    and checkpoint.leads_to(@builder.checkpoint)
    and end_by(checkpoint.nodes(), start)
  claim @continues(old self, input) and @builder.nodes() == old @builder.nodes()
  claim @builder.extends(checkpoint, shifted(nodes_in(result), start))

  if not @builder.has_nodes_since(checkpoint) { return none }
  _ = @seal(input)
  @builder.close(checkpoint, none, start, size)
}

fn Machine.add_part(edit self, take nodes: Forest, forest_count: Int, input: ProofOnly<Input>) {
  proved require @is_sound(input) and has_all(@known, nodes.nodes())
  proved require end_by(@builder.nodes(), nodes.start)
  claim @continues(old self, input) and @builder.extends(old @builder.checkpoint, nodes.nodes())

  _ = @seal(input)
  @builder.add_part(nodes, forest_count)
}

// Returns the page that the draft has become, unless it was empty.
fn Machine.seal(edit self, input: ProofOnly<Input>) -> Frozen<Piece>? {
  proved require @is_sound(input)
  claim @continues(old self, input)
    and @builder.extends(old @builder.checkpoint, [])
    and @known == old @known
  claim (old @builder.pages).is_prefix_of(@builder.pages)
  claim if result is some(page) {
    page.sheet == old @builder.draft.sheet and page.is_among_with_sources(@builder.pages)
  }

  page = try @builder.seal()
  @memo.seal_draft(page)
  page
}

inline fn Machine.join(edit self, checkpoint: Checkpoint, input: ProofOnly<Input>) {
  proved require @is_sound(input)
  claim @continues(old self, input) and @builder.extends(old @builder.checkpoint, [])

  @builder.join(checkpoint)
}

inline fn Machine.rewind(edit self, checkpoint: Checkpoint, input: ProofOnly<Input>) {
  proved require @is_sound(input) and checkpoint.leads_to(@builder.checkpoint)
  claim @continues(old self, input) and @builder.extends(checkpoint, [])

  @builder.rewind(checkpoint)
}
