// Runs an Automaton on a text. It keeps stacks of its own, so the text can nest to any depth.

import ./automaton { Automaton, State }
import ./builder { Builder, Mark }
import ./draft { can_link_to }
import ./entries { Entry }
import ./forest { Forest }
import ./glance as glancing { Move, Verdict }
import ./marks { shared_mark }
import ./memo { Memo }
import ./outcome { Outcome }
import ./pages { no_page }
import ./program { Program }
import ./shorts { Short, key_count, max_examined, mismatch }
import ./stretches
import ./terminals

const usual_depth = 32

// What lasts from one parse to the next. The counts are for the latest parse.
pub data Machine { memo: Memo, builder: Builder, reused: Int = 0, new_stretches: Int = 0 }

// A position, and how far the innermost rule or stretch has examined.
data Cursor { at: Int, reach: Int }

// How things stood when a state began its body.
data Frame { state: u32, cursor: Cursor, mark: Mark }

// A repetition is remembered in stretches, each of which ends with the first item that runs past
// the end of a memo block. So a reparse doesn't take a step for each item of a long list. Blocks
// move with the text, so new stretches soon line up with the old ones.
data Repetition { stretch: Frame, block_end: Int, mark: Mark }

// Tries the start rule at the start of the text.
pub fn Machine.run(edit self, program: Program, automaton: Automaton, text: [u8]) -> Outcome {
  @reused = 0
  @new_stretches = 0

  states = automaton.states[..]
  glances = automaton.glances
  moves = glances.moves[..]
  state_count = u32(states.size)
  empty = @builder.mark
  var frames = List<Frame>(), repetitions = List<Repetition>()
  frames.reserve(usual_depth)
  repetitions.reserve(usual_depth / 2)

  var current = automaton.start, cursor = Cursor { at: 0, reach: 0 }
  loop {
    class = glances.class_at(text, cursor.at)
    var move = moves[Int(class) * state_count + current]
    if move.marks != 0 and not @memo.put_marks(cursor.at, move.marks, move.uses, edit @reused) {
      move = Move { action: states[current].action, state: current }
    }

    cursor.reach = max(cursor.reach, cursor.at + move.examined)
    current = move.state
    state = states[current]
    current = match move.action {
      :advance => {
        cursor.at += 1
        move.state
      }
      :literal | :char_in => {
        reading = match program.ops[state.op] {
          :literal(literal) => terminals.match_literal(literal, text, cursor.at)
          :char_in(ranges) => terminals.match_char(ranges, text, cursor.at)
          else => panic("the state is for a terminal")
        }

        cursor.reach = max(cursor.reach, cursor.at + reading.examined)
        if reading.is_match { cursor.at += reading.examined }
        state.next(reading.is_match)
      }
      :call => {
        if @recall(state, () => glances.verdicts_of(state.op)[class], edit cursor)
            is some(is_match) {
          state.next(is_match)
        } else {
          frames.push(Frame { state: current, cursor, mark: @builder.mark })
          cursor.reach = cursor.at
          state.body
        }
      }
      :accept => {
        frame = last_of(edit frames)
        caller = states[frame.state]
        @accept(caller.key, caller.makes_node, frame, cursor)
        cursor.reach = max(cursor.reach, frame.cursor.reach)
        caller.on_match
      }
      :reject => {
        frame = last_of(edit frames)
        caller = states[frame.state]
        @reject(caller.key, frame, cursor.reach)
        cursor = Cursor { at: frame.cursor.at, reach: max(cursor.reach, frame.cursor.reach) }
        caller.on_mismatch
      }
      :attempt => {
        frames.push(Frame { state: current, cursor, mark: @builder.mark })
        state.body
      }
      :commit => {
        frame = last_of(edit frames)
        @builder.join(frame.mark)
        states[frame.state].on_match
      }
      :backtrack | :forbid | :allow => {
        frame = last_of(edit frames)
        if state.action is :forbid { @builder.join(frame.mark) }
        @builder.rewind(frame.mark)
        cursor.at = frame.cursor.at
        states[frame.state].next(state.action is :allow)
      }
      :repeat => {
        mark = @builder.mark
        if @memo.marks_at(cursor.at) & shared_mark != 0 {
          cursor = @skip_stretches(state.key, mark, cursor)
        }

        start = cursor
        block_end = @memo.block_end(cursor.at)
        if glances.skip_items(state.op, text, edit cursor.at, block_end, proof_only(program)) {
          cursor.reach = max(cursor.reach, cursor.at + 1)
          state.on_match
        } else {
          stretch = Frame { state: current, cursor: start, mark: @builder.mark }
          repetitions.push(Repetition { stretch, block_end, mark })
          cursor.reach = cursor.at
          state.body
        }
      }
      :next_item => {
        edit repetition = repetitions[repetitions.size - 1]
        stretch = repetition.stretch
        repeat = states[stretch.state]
        @builder.join(stretch.mark)
        if cursor.at > repetition.block_end {
          @new_stretches += 1
          @remember_long(repeat.key, false, stretch, cursor)
          cursor.reach = max(cursor.reach, stretch.cursor.reach)
          cursor = @skip_stretches(repeat.key, repetition.mark, cursor)
          repetition.stretch = Frame { state: stretch.state, cursor, mark: @builder.mark }
          repetition.block_end = @memo.block_end(cursor.at)
          cursor.reach = cursor.at
        }

        _ = glances.skip_items(
          repeat.op,
          text,
          edit cursor.at,
          repetition.block_end,
          proof_only(program),
        )
        repeat.body
      }
      :end_repeat => {
        repetition = last_of(edit repetitions)
        @builder.join(repetition.mark)
        cursor.reach = max(cursor.reach, repetition.stretch.cursor.reach)
        states[repetition.stretch.state].on_match
      }
      :succeed | :give_up => {
        nodes = @close(empty, none, 0, cursor.at)
        @seal()
        @builder.rewind(empty)
        return Outcome {
          is_match: state.action is :succeed,
          size: cursor.at,
          examined: cursor.reach,
          nodes,
        }
      }
    }
  }
}

fn last_of<T>(edit stack: List<T>) -> T {
  stack.pop() else panic("a body only ends after it begins")
}

// Returns the cursor after the remembered stretches that follow it.
fn Machine.skip_stretches(edit self, key: u32, mark: Mark, take cursor: Cursor) -> Cursor {
  if stretches.recall(key, cursor.at, @memo.revision, edit @memo, edit @builder) is some(entry) {
    @reuse(entry, edit cursor)
  }

  @builder.join(mark)
  cursor
}

// If there's a result at the cursor, moves past it and returns whether it's a match.
inline fn Machine.recall(
  edit self,
  state: State,
  glance: fn() -> Verdict,
  edit cursor: Cursor,
) -> Bool? {
  offset = @memo.seek(cursor.at)
  block = @memo.block
  if block.marks[offset] & state.mark == 0 { return none }
  if block.shorts.find(state.key, offset) is some(slot) {
    short = block.shorts.slots[slot]
    @reused += Int(block.is_kept(slot))
    if short.page != no_page { @reuse_packed(short, cursor.at) }
    cursor.reach = max(cursor.reach, cursor.at + short.examined)
    if short.size != mismatch { cursor.at += short.size }
    return short.size != mismatch
  }

  if block.marks[offset] & shared_mark != 0 and @memo.get(state.key, cursor.at) is some(entry) {
    @reuse(entry, edit cursor)
    return entry.outcome.is_match
  }

  if state.mark == shared_mark { return none }

  verdict = glance()
  @reused += Int(not @memo.block.is_all_new(offset))
  cursor.reach = max(cursor.reach, cursor.at + 1)
  cursor.at += Int(verdict is :one_byte)
  verdict is not :mismatch
}

fn Machine.reuse_packed(edit self, short: Short, start: Int) {
  if @builder.is_draft_full() { @seal() }

  page = @memo.block.pages.get(short.page) else return @builder.add_again(short.cell, start)
  nodes = Forest.at_cell(page, short.cell, start)
  if can_link_to(nodes) { @builder.add_link(nodes) } else { @add_part(nodes, 1) }
}

inline fn Machine.reuse(edit self, entry: Entry, edit cursor: Cursor) {
  tally = entry.tally(@memo.revision)
  @reused += tally.kept
  if entry.outcome.nodes is some(nodes) { @add_part(nodes.moved(cursor.at), tally.forests) }
  cursor.reach = max(cursor.reach, cursor.at + entry.outcome.examined)
  cursor.at += entry.outcome.size
}

// An empty match makes no node, since it could be used twice at the same place, and two nodes of
// one tree would then have the same id.
inline fn Machine.accept(edit self, key: u32, is_visible: Bool, frame: Frame, end: Cursor) {
  @builder.join(frame.mark)
  makes_node = is_visible and end.at > frame.cursor.at
  if not @remember_short(key, makes_node, frame, end) {
    @remember_long(key, makes_node, frame, end)
  }
}

inline fn Machine.reject(edit self, key: u32, frame: Frame, reach: Int) {
  @builder.rewind(frame.mark)
  examined = reach - frame.cursor.at
  offset = @memo.seek(frame.cursor.at)
  if @is_short(key, examined) {
    @memo.put_short(
      offset,
      Short { key: u8(key), size: mismatch, examined: u8(examined) },
      proof_only(@builder.draft.sheet.contents),
    )
  } else {
    @remember(key, frame.cursor.at, Outcome.mismatched(examined))
  }
}

// Whether a result can be a short one, in the block that the memo is at.
inline fn Machine.is_short(self, key: u32, examined: Int) -> Bool {
  examined <= max_examined and key < key_count and @memo.block.shorts.has_room()
}

// Returns false, and does nothing, if the match can't be a short result.
inline fn Machine.remember_short(
  edit self,
  key: u32,
  makes_node: Bool,
  frame: Frame,
  end: Cursor,
) -> Bool {
  start = frame.cursor.at
  offset = @memo.seek(start)
  if not @is_short(key, end.reach - start) { return false }

  var short = Short { key: u8(key), size: u8(end.at - start), examined: u8(end.reach - start) }
  if makes_node or @builder.has_nodes_since(frame.mark) {
    if not @builder.can_pack(frame.mark) { return false }
    short.page = @memo.draft_number() else return false
    short.cell = if makes_node {
      @builder.pack_node(frame.mark, short.key, start, short.size)
    } else {
      @builder.pack_group(frame.mark, start)
    }
  }

  @memo.put_short(offset, short, proof_only(@builder.draft.sheet.contents))
  true
}

fn Machine.remember_long(edit self, key: u32, makes_node: Bool, frame: Frame, end: Cursor) {
  start = frame.cursor.at
  size = end.at - start
  nodes = @close(frame.mark, if makes_node { key } else { none }, start, size)
  @remember(key, start, Outcome { is_match: true, size, examined: end.reach - start, nodes })
}

fn Machine.remember(edit self, key: u32, at: Int, take outcome: Outcome) {
  @memo.put(at, Entry { key, outcome, revision: @memo.revision })
}

fn Machine.close(edit self, mark: Mark, rule: u32?, start: Int, size: Int) -> Forest? {
  if rule is none and not @builder.has_nodes_since(mark) { return none }
  @seal()
  @builder.close(mark, rule, start, size)
}

fn Machine.add_part(edit self, take nodes: Forest, forest_count: Int) {
  @seal()
  @builder.add_part(nodes, forest_count)
}

fn Machine.seal(edit self) {
  if @builder.seal() is some(page) { @memo.seal_draft(page) }
}
