// Runs an Automaton on a text. It keeps stacks of its own, so the text can nest to any depth.

import ./automaton { Automaton }
import ./builder { Builder, Mark }
import ./entries { Entry }
import ./marks { mark_of }
import ./memo { Memo }
import ./outcome { Outcome }
import ./program { Program }
import ./shorts { Short, key_count, max_examined, mismatch }
import ./stretches
import ./terminals

// What lasts from one parse to the next. The counts are for the latest parse.
pub data Machine { memo: Memo, builder: Builder, reused: Size = 0, evaluated: Size = 0 }

// A position, and how far the innermost rule or stretch has examined.
data Cursor { at: Size, reach: Size }

// How things stood when a state began its body.
data Frame { state: Size, cursor: Cursor, mark: Mark }

// A repetition is remembered in stretches, each of which ends with the first item that runs past
// the end of a memo block. So a reparse doesn't take a step for each item of a long list. Blocks
// move with the text, so new stretches soon line up with the old ones.
data Repetition { stretch: Frame, block_end: Size, mark: Mark }

// Tries the start rule at the start of the text.
pub fn Machine.run(edit self, program: Program, automaton: Automaton, text: [u8]) -> Outcome {
  @reused = 0
  @evaluated = 0

  states = automaton.states[..]
  empty = @builder.mark
  var frames = List<Frame>(), repetitions = List<Repetition>()
  var current: Size = automaton.start, cursor = Cursor { at: 0, reach: 0 }
  loop {
    cursor.reach = max(cursor.reach, cursor.at)
    state = states[current]
    current = match state.action {
      :literal | :char_in => {
        reading = match program.ops[state.op] {
          :literal(literal) => terminals.match_literal(literal, text, cursor.at)
          :char_in(ranges) => terminals.match_char(ranges, text, cursor.at)
          else => panic("the state is for a terminal")
        }

        cursor.reach = max(cursor.reach, cursor.at + reading.examined)
        if reading.is_match { cursor.at += reading.examined }
        state.next(reading.is_match)
      }
      :call => {
        if @recall(state.key, edit cursor) is some(is_match) {
          state.next(is_match)
        } else {
          frames.push(Frame { state: current, cursor, mark: @builder.mark })
          cursor.reach = cursor.at
          state.body
        }
      }
      :accept | :reject => {
        frame = last_of(edit frames)
        caller = states[frame.state]
        if state.action is :accept {
          @builder.join(frame.mark)
          @remember_match(caller.key, program.ops[caller.op] is :rule(_, true), frame, cursor)
        } else {
          @remember(caller.key, frame.cursor.at, Outcome.mismatched(cursor.reach - frame.cursor.at))
          @builder.rewind(frame.mark)
          cursor.at = frame.cursor.at
        }

        @evaluated += 1
        cursor.reach = max(cursor.reach, frame.cursor.reach)
        caller.next(state.action is :accept)
      }
      :attempt => {
        frames.push(Frame { state: current, cursor, mark: @builder.mark })
        state.body
      }
      :commit => {
        frame = last_of(edit frames)
        @builder.join(frame.mark)
        states[frame.state].on_match
      }
      :backtrack | :forbid | :allow => {
        frame = last_of(edit frames)
        if state.action is :forbid { @builder.join(frame.mark) }
        @builder.rewind(frame.mark)
        cursor.at = frame.cursor.at
        states[frame.state].next(state.action is :allow)
      }
      :repeat => {
        repetitions.push(@begin_stretch(current, state.key, @builder.mark, edit cursor))
        state.body
      }
      :next_item => {
        edit repetition = repetitions[repetitions.size - 1]
        stretch = repetition.stretch
        repeat = states[stretch.state]
        @builder.join(stretch.mark)
        if cursor.at > repetition.block_end {
          @remember_match(repeat.key, false, stretch, cursor)
          cursor.reach = max(cursor.reach, stretch.cursor.reach)
          repetition = @begin_stretch(stretch.state, repeat.key, repetition.mark, edit cursor)
        }

        repeat.body
      }
      :end_repeat => {
        repetition = last_of(edit repetitions)
        @builder.join(repetition.mark)
        cursor.reach = max(cursor.reach, repetition.stretch.cursor.reach)
        states[repetition.stretch.state].on_match
      }
      :succeed | :give_up => {
        nodes = @builder.close(empty, none, 0, cursor.at)
        @builder.rewind(empty)
        return Outcome {
          is_match: state.action is :succeed,
          size: cursor.at,
          examined: cursor.reach,
          nodes,
        }
      }
    }
  }
}

fn last_of<T>(edit stack: List<T>) -> T {
  stack.pop() else panic("a body only ends after it begins")
}

// Skips the remembered stretches at the cursor, and begins a new one after them.
fn Machine.begin_stretch(
  edit self,
  state: Size,
  key: u32,
  mark: Mark,
  edit cursor: Cursor,
) -> Repetition {
  if stretches.recall(key, cursor.at, @memo.revision, edit @memo, edit @builder) is some(entry) {
    @reuse(entry, edit cursor)
  }

  @builder.join(mark)

  stretch = Frame { state, cursor, mark: @builder.mark }
  cursor.reach = cursor.at
  Repetition { stretch, block_end: @memo.block_end(cursor.at), mark }
}

// If there's a result at the cursor, moves past it and returns whether it's a match.
fn Machine.recall(edit self, key: u32, edit cursor: Cursor) -> Bool? {
  offset = @memo.seek(cursor.at)
  block = @memo.block()
  if block.marks[offset] & mark_of(key) == 0 { return none }
  if block.shorts.find(key, offset) is some(slot) {
    short = block.shorts.slots[slot]
    @reused += Int(block.is_kept(slot))
    cursor.reach = max(cursor.reach, cursor.at + short.examined)
    if short.size != mismatch { cursor.at += short.size }
    return short.size != mismatch
  }

  entry = try @memo.get(key, cursor.at)
  @reuse(entry, edit cursor)
  entry.outcome.is_match
}

fn Machine.reuse(edit self, entry: Entry, edit cursor: Cursor) {
  tally = entry.tally(@memo.revision)
  @reused += tally.kept
  if entry.outcome.nodes is some(nodes) { @builder.add(nodes.moved(cursor.at), tally.forests) }
  cursor.reach = max(cursor.reach, cursor.at + entry.outcome.examined)
  cursor.at += entry.outcome.size
}

// An empty match makes no node, since it could be used twice at the same place, and two nodes of
// one tree would then have the same id.
fn Machine.remember_match(edit self, key: u32, makes_node: Bool, frame: Frame, end: Cursor) {
  start = frame.cursor.at
  size = end.at - start
  nodes = @builder.close(frame.mark, if makes_node and size > 0 { key } else { none }, start, size)
  @remember(key, start, Outcome { is_match: true, size, examined: end.reach - start, nodes })
}

fn Machine.remember(edit self, key: u32, at: Size, take outcome: Outcome) {
  offset = @memo.seek(at)
  if outcome.nodes is none
      and outcome.examined <= max_examined
      and key < key_count
      and @memo.block().shorts.has_room() {
    size = if outcome.is_match { outcome.size } else { mismatch }
    return @memo.put_short(offset, Short {
      key: u8(key),
      size: u8(size),
      examined: u8(outcome.examined),
    })
  }

  @memo.put(at, Entry { key, outcome, revision: @memo.revision })
}
