// Goes over an attempt that a parse has already made. It passes over each rule and stretch by what
// the memo has for it, and adds nothing there, so no later id or count changes.

import ./automaton { Automaton }
import ./gist { Gist }
import ./memo { Memo }
import ./program { Program }
import ./shorts { mismatch }
import ./terminals

pub data Replay { program: read Program, automaton: read Automaton, text: [u8] }

// A loop follows the rest of a sequence or a choice, so this only recurses as deep as one rule's
// expression.
pub fn Replay.attempt(self, take op: Size, start: Size, edit memo: Memo) -> Gist {
  var done = Gist.empty(0)
  loop {
    at = start + done.size
    match @program.ops[op] {
      :literal(text) => return done.then(Gist.of_reading(terminals.match_literal(text, @text, at)))
      :char_in(ranges) => return done.then(Gist.of_reading(terminals.match_char(ranges, @text, at)))
      :sequence(first, rest) => {
        done = done.then(@attempt(first, at, edit memo))
        if not done.is_match { return done }
        op = rest
      }
      :choice(first, other) => {
        tried = @attempt(first, at, edit memo)
        if tried.is_match { return done.then(tried) }
        done = done.then(Gist.empty(tried.examined))
        op = other
      }
      :repeat(item) => return done.then(@repeat(op, item, at, edit memo))
      :unless(inner) => {
        tried = @attempt(inner, at, edit memo)
        return done.then(Gist { is_match: not tried.is_match, size: 0, examined: tried.examined })
      }
      :rule(_, _) => return done.then(@recall(op, at, edit memo))
    }
  }
}

fn Replay.repeat(self, op: Size, item: Size, start: Size, edit memo: Memo) -> Gist {
  var done = Gist.empty(0)
  loop {
    at = start + done.size
    if memo.get(@automaton.op_keys[op], at) is some(stretch) {
      done = done.then(Gist.of_outcome(stretch.outcome))
      continue
    }

    next = @attempt(item, at, edit memo)
    if not next.is_match { return done.then(Gist.empty(next.examined)) }
    done = done.then(next)
  }
}

// Returns the result of a rule that the attempt ran.
fn Replay.recall(self, op: Size, at: Size, edit memo: Memo) -> Gist {
  if @automaton.fixed_results[op] is some(is_match) {
    return Gist { is_match, size: 0, examined: 0 }
  }

  glances = @automaton.glances
  verdict = glances.verdicts_of(u32(op))[glances.class_at(@text, at)]
  if verdict is not :unknown {
    return Gist { is_match: verdict is not :mismatch, size: Int(verdict is :one_byte), examined: 1 }
  }

  key = @automaton.op_keys[op]
  offset = memo.seek(at)
  if memo.block.shorts.find(key, offset) is some(slot) {
    short = memo.block.shorts.slots[slot]
    is_match = short.size != mismatch
    return Gist { is_match, size: if is_match { short.size } else { 0 }, examined: short.examined }
  }

  entry = memo.get(key, at) else panic("a result is kept for as long as any that used it")
  Gist.of_outcome(entry.outcome)
}
