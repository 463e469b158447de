// Runs an Automaton on a text. It keeps stacks of its own, so the text can nest to any depth.

part repeating, reusing, remembering, proofs/machine, proofs/course

import ./automaton { Action, Automaton, State, action_of, body_plan, has_body }
import ./builder { Builder, Checkpoint, checkpoint_is_current }
import ./draft { can_link_to }
import ./entries { Entry }
import ./forest { Forest, Piece, nodes_in }
import ./gist { Gist }
import ./glance as glancing { Glances, Move, item_of, move_is_right, trial_at, verdict_is_right }
import ./grammar { are_distinct }
import ./ledger { Fact }
import ./marks { shared_mark }
import ./meaning as definition { Meaning, Span, is_result, is_stretch, matched, moved }
import ./memo { Memo }
import ./misses { mismatch_fact }
import ./name { Name }
import ./numbering { are_numbered, has_all, only_gains }
import ./outcome { Outcome }
import ./pages { no_page }
import ./plan { Finish, Plan, Point, Trial, acts_alike, finish, point_moves_twice }
import ./program { Op, Program }
import ./shortcuts
import ./shorts { Short }
import ./stored { Stored, end_by, shifted }
import ./stretches { Divider, Passes, Totals }
import ./terminals
import ./traits { fixed_holds, is_fixed, repeat_matches }
import ./truth { Input, fact_is_added, fact_is_true, node_is_added, span_of, spans_of, spans_split }

const usual_depth = 32

// What lasts from one parse to the next. The counts are for the latest parse.
pub data Machine {
  memo: Memo,
  builder: Builder,
  reused: Int = 0,
  new_stretches: Int = 0,
  passes: Passes = Passes.new(),
  known: ProofOnly<List<Stored>> = proof_only([]),
}

// Whether all that it remembers is what a fresh attempt would give, and each id is for one node.
pub spec fn Machine.is_sound(self, input: Input) -> Bool {
  is_valid(input)
    and @memo.is_sound()
    and input.bears_out_all(@memo.ledger.facts, @known)
    and @memo.ledger.pages == @builder.pages
    and @memo.ledger.draft.is_prefix_of(@builder.draft.sheet.contents)
    and @builder.names.value == input.automaton.names.value
    and are_numbered(@known, @builder.last_id)
    and has_all(@known, @builder.nodes())
}

// A position, and how far the innermost rule or stretch has examined.
data Cursor { at: Int, reach: Int }

// Goes past a result that starts here.
inline fn Cursor.pass(edit self, size: Int, examined: Int) {
  @reach = max(@reach, @at + examined)
  @at += size
}

// How things stood when a state began its body.
data Frame { state: u32, cursor: Cursor, checkpoint: Checkpoint }

// Tries the start rule at the start of the text.
pub fn Machine.run(
  edit self,
  program: Program,
  automaton: Automaton,
  text: [u8],
  input: ProofOnly<Input>,
) -> Outcome {
  proved require identical(input.program, program)
    and identical(input.automaton, automaton)
    and input.text == text
  proved require @is_sound(input) and @builder.nodes() == []
  claim @continues(old self, input) and @builder.nodes() == []
  claim input.meaning_of(result.fact(0, 0)) == input.meaning(0, 0)
    and has_all(@known, nodes_in(result.nodes))

  @reused = 0
  @new_stretches = 0
  @passes = Passes.new()

  states = automaton.states[..]
  glances = automaton.glances
  moves = glances.moves[..]
  state_count = u32(states.size)
  empty = @builder.checkpoint
  var frames = List<Frame>(), repetitions = List<Repetition>()
  frames.reserve(usual_depth)
  repetitions.reserve(usual_depth / 2)

  var current = automaton.start, cursor = Cursor { at: 0, reach: 0 }
  proof course_begins(input, Course { empty, frames, repetitions, now: @frame(current, cursor) })
  loop {
    invariant @continues(old self, input)

    // The heart of the proof: finishing the frames from here gives what a fresh parse does.
    invariant Course { empty, frames, repetitions, now: @frame(current, cursor) }.is_right(input)

    spec arrived = Course { empty, frames, repetitions, now: @frame(current, cursor) }
    class = glances.class_at(text, cursor.at)
    var move = moves[Int(class) * state_count + current]
    is_usable = move.marks == 0
      or @memo.put_settled(cursor.at, current, class, move, program, automaton, edit @reused)
    if not is_usable {
      move = Move { action: states[current].action, state: current }
    }

    cursor.reach = max(cursor.reach, cursor.at + move.examined)
    current = move.state
    if move.action is :advance {
      cursor.at += 1
      proof move_keeps_course(input, arrived, move, @frame(current, cursor))
      continue
    }

    proof move_keeps_course(input, arrived, move, @frame(current, cursor))
    course: ProofOnly<Course> =
      proof_only(Course { empty, frames, repetitions, now: @frame(current, cursor) })
    proof state_is_wired(input, course)
    current = match move.action {
      :advance => panic("an advance goes straight to the next move")
      :literal | :char_in => {
        state = states[current]
        next = state.next(
          read_terminal(program.ops[state.op], text, edit cursor, input, proof_only(state.op))
        )
        proof op_keeps_course(input, course, @frame(next, cursor))
        next
      }
      :call => {
        state = states[current]
        if @recall(state, glances, class, edit cursor, input) is some(is_match) {
          proof op_keeps_course(input, course, @frame(state.next(is_match), cursor))
          state.next(is_match)
        } else {
          frames.push(@frame(current, cursor))
          cursor.reach = cursor.at
          proof frame_begins(input, course, @frame(state.body, cursor))
          state.body
        }
      }
      :accept => @end_rule(:accept, states, edit frames, edit cursor, input, course)
      :reject => @end_rule(:reject, states, edit frames, edit cursor, input, course)
      :attempt => {
        frames.push(@frame(current, cursor))
        proof frame_begins(input, course, @frame(states[current].body, cursor))
        states[current].body
      }
      :commit => @end_attempt(:commit, states, edit frames, edit cursor, input, course)
      :backtrack | :forbid | :allow =>
        @end_attempt(move.action, states, edit frames, edit cursor, input, course)
      :repeat =>
        @begin_repetition(current, automaton, text, edit repetitions, edit cursor, input, course)
      :next_item => @next_item(states, glances, text, edit repetitions, edit cursor, input, course)
      :end_repeat => @end_repetition(states, edit repetitions, edit cursor, input, course)
      :succeed | :give_up => {
        proof course_ends(input, course)
        nodes = @group(empty, 0, cursor.at, input)
        _ = @seal(input)
        @rewind(empty, input)
        is_match = move.action is :succeed
        return Outcome { is_match, size: cursor.at, examined: cursor.reach, nodes }
      }
    }
  }
}

// Each step like this one takes an action, keeps the run on course, and returns the next state.
inline fn Machine.end_rule(
  edit self,
  action: Action,
  states: [State],
  edit frames: List<Frame>,
  edit cursor: Cursor,
  input: ProofOnly<Input>,
  course: ProofOnly<Course>,
) -> u32 {
  proved require @is_on(course, cursor, action, input) and action is :accept | :reject
  proved require identical(frames, course.frames) and states == input.automaton.states
  claim @continues(old self, input)
  claim Course { ..course, frames, now: @frame(result, cursor) }.is_right(input)

  proof frame_ends(input, course)
  frame = last_of(edit frames)
  rule = states[frame.state]
  if action is :accept {
    @accept(rule, frame, cursor, input)
  } else {
    @reject(rule, frame, cursor.reach, input)
    cursor.at = frame.cursor.at
  }

  cursor.reach = max(cursor.reach, frame.cursor.reach)
  next = rule.next(action is :accept)
  proof op_keeps_course(input, course.before_frame(), @frame(next, cursor))
  next
}

inline fn Machine.end_attempt(
  edit self,
  action: Action,
  states: [State],
  edit frames: List<Frame>,
  edit cursor: Cursor,
  input: ProofOnly<Input>,
  course: ProofOnly<Course>,
) -> u32 {
  proved require @is_on(course, cursor, action, input)
    and action is :commit | :backtrack | :forbid | :allow
  proved require identical(frames, course.frames) and states == input.automaton.states
  claim @continues(old self, input)
  claim Course { ..course, frames, now: @frame(result, cursor) }.is_right(input)

  proof frame_ends(input, course)
  frame = last_of(edit frames)
  if action is :commit | :forbid { @join(frame.checkpoint, input) }
  if action is not :commit {
    @rewind(frame.checkpoint, input)
    cursor.at = frame.cursor.at
  }

  next = states[frame.state].next(action is :commit | :allow)
  proof op_keeps_course(input, course.before_frame(), @frame(next, cursor))
  next
}

inline fn Machine.frame(self, state: u32, cursor: Cursor) -> Frame {
  Frame { state, cursor, checkpoint: @builder.checkpoint }
}

fn last_of<T>(edit stack: List<T>) -> T {
  stack.pop() else panic("a body only ends after it begins")
}

// Returns whether it matches.
inline fn read_terminal(
  op: Op,
  text: [u8],
  edit cursor: Cursor,
  input: ProofOnly<Input>,
  index: ProofOnly<Int>,
) -> Bool {
  spec found = input.meaning(index, old cursor.at)

  proved require input.text == text
    and input.program.ops.get(index) == op
    and 0 <= cursor.at <= text.size
  claim result == found.is_match and found.spans == [] and cursor.is_after(old cursor, found)

  reading = match op {
    :literal(literal) => terminals.match_literal(literal, text, cursor.at)
    :char_in(set) => terminals.match_char(set, text, cursor.at)
    else => panic("the state is for a terminal")
  }

  cursor.reach = max(cursor.reach, cursor.at + reading.examined)
  if reading.is_match { cursor.at += reading.examined }
  reading.is_match
}

// Returns the nodes since the checkpoint, counted from `start`.
fn Machine.group(
  edit self,
  checkpoint: Checkpoint,
  start: Int,
  size: Int,
  input: ProofOnly<Input>,
) -> Forest? {
  proved require @is_sound(input)
    and checkpoint.leads_to(@builder.checkpoint)
    and end_by(checkpoint.nodes(), start)
  claim @continues(old self, input) and @builder.nodes() == old @builder.nodes()
  claim @builder.extends(checkpoint, shifted(nodes_in(result), start))

  if not @builder.has_nodes_since(checkpoint) { return none }
  _ = @seal(input)
  @builder.close(checkpoint, none, start, size)
}

// Returns the page that the draft has become, unless it was empty.
fn Machine.seal(edit self, input: ProofOnly<Input>) -> Frozen<Piece>? {
  proved require @is_sound(input)
  claim @continues(old self, input)
    and @builder.extends(old @builder.checkpoint, [])
    and @known == old @known
  claim (old @builder.pages).is_prefix_of(@builder.pages)
  claim if result is some(page) {
    page.sheet == old @builder.draft.sheet and page.is_among_with_sources(@builder.pages)
  }

  page = try @builder.seal()
  @memo.seal_draft(page)
  page
}

inline fn Machine.join(edit self, checkpoint: Checkpoint, input: ProofOnly<Input>) {
  proved require @is_sound(input)
  claim @continues(old self, input) and @builder.extends(old @builder.checkpoint, [])

  @builder.join(checkpoint)
}

inline fn Machine.rewind(edit self, checkpoint: Checkpoint, input: ProofOnly<Input>) {
  proved require @is_sound(input) and checkpoint.leads_to(@builder.checkpoint)
  claim @continues(old self, input) and @builder.extends(checkpoint, [])

  @builder.rewind(checkpoint)
}
