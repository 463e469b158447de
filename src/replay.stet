// Goes over an attempt that a parse has already made, to find what it expected at one character,
// the target. It passes over each rule and stretch that stopped short of the target by what the
// memo has for it. It adds nothing there, so no later id or count changes.

import ./automaton { Automaton }
import ./expected { Expected, Role }
import ./gist { Gist }
import ./memo { Memo }
import ./notes { Goal, Notes }
import ./program { Program }
import ./shorts { mismatch }
import ./terminals

// The roles are by operation.
pub data Replay { program: read Program, automaton: read Automaton, roles: [Role], text: Str }

// `expected` is what the latest pass over a goal has found. A pass never enters a rule, since the
// text can nest to any depth. If it needs a note that's missing, it adds that goal to `pending`,
// and is made again afterward.
pub data Search { notes: Notes, expected: Set<Expected> = Set(), pending: List<Goal> = [] }

// Whether an attempt examined the target. No attempt that's gone over examined anything after it.
fn reaches(at: Int, examined: Int, target: Size?) -> Bool {
  target is some(start) and examined > 0 and at + examined > start
}

// Returns a goal's result.
pub fn Replay.result_of(self, goal: Goal, edit memo: Memo, edit search: Search) -> Gist {
  @attempt(goal.op, goal.at, none, edit memo, edit search)
}

// Returns what a goal expected at the last character that it examined, which starts at `target`.
pub fn Replay.expected_by(
  self,
  whole: Goal,
  target: Size,
  edit memo: Memo,
  edit search: Search,
) -> List<Expected> {
  if not reaches(whole.at, @result_of(whole, edit memo, edit search).examined, target) { return [] }

  search.pending.push(whole)
  while search.pending.last() is some(goal) {
    if search.notes.get(goal, target, _ => {}) is none {
      count = search.pending.size
      search.expected.clear()
      gist = @attempt(goal.op, goal.at, target, edit memo, edit search)
      if search.pending.size > count { continue }
      search.notes.put(goal, target, gist, search.expected.keys())
    }

    _ = search.pending.pop()
  }

  search.expected.clear()
  _ = search.add_noted(whole, target) else panic("the whole attempt was the last to get a note")
  search.expected.keys()
}

// Adds what a goal expected, and returns its result, if it has a note.
fn Search.add_noted(edit self, goal: Goal, target: Size) -> Gist? {
  gist = @notes.get(goal, target, all => @expected.extend(all))
  if gist is none { @pending.push(goal) }
  gist
}

// There's no target where nothing counts. A loop follows the rest of a sequence or a choice, so
// this only recurses as deep as one rule's expression.
fn Replay.attempt(
  self,
  take op: Size,
  start: Size,
  target: Size?,
  edit memo: Memo,
  edit search: Search,
) -> Gist {
  var done = Gist.empty(0)
  loop {
    at = start + done.size
    if target is not none and @roles[op] is not :plain {
      tried = @attempt(op, at, none, edit memo, edit search)
      if @roles[op] is :expects(own)
          and not tried.is_match
          and reaches(at, tried.examined, target) {
        search.expected.add(own)
      }

      return done.then(tried)
    }

    match @program.ops[op] {
      :literal(text) => return done.then(Gist.of_reading(terminals.match_literal(text, @text, at)))
      :char_in(ranges) => return done.then(Gist.of_reading(terminals.match_char(ranges, @text, at)))
      :sequence(first, rest) => {
        done = done.then(@attempt(first, at, target, edit memo, edit search))
        if not done.is_match { return done }
        op = rest
      }
      :choice(first, other) => {
        tried = @attempt(first, at, target, edit memo, edit search)
        if tried.is_match { return done.then(tried) }
        done = done.then(Gist.empty(tried.examined))
        op = other
      }
      :repeat(item) => return done.then(@repeat(op, item, at, target, edit memo, edit search))
      :unless(inner) => {
        // A "followed by" is two of these, and they only get one call.
        var operand = inner, wants_match = false
        if @program.ops[inner] is :unless(wanted) and @roles[inner] is :plain {
          (operand, wants_match) = (wanted, true)
        }

        Gist { is_match, examined, .. } = @attempt(operand, at, target, edit memo, edit search)
        return done.then(Gist { is_match: is_match == wants_match, size: 0, examined })
      }
      :rule(body, _) => {
        tried = @recall(op, at, edit memo)
        if target is some(char) and reaches(at, tried.examined, target) {
          _ = search.add_noted(Goal { op: body, at }, char)
        }

        return done.then(tried)
      }
    }
  }
}

fn Replay.repeat(
  self,
  op: Size,
  item: Size,
  start: Size,
  target: Size?,
  edit memo: Memo,
  edit search: Search,
) -> Gist {
  var done = Gist.empty(0)
  loop {
    at = start + done.size
    if memo.get_within(@automaton.op_keys[op], at, target else @text.size + 1) is some(stretch) {
      done = done.then(Gist.of_outcome(stretch.outcome))
      continue
    }

    next = @attempt(item, at, target, edit memo, edit search)
    if not next.is_match { return done.then(Gist.empty(next.examined)) }
    done = done.then(next)

    // If many items reach the target, as unclosed brackets do, each may hold all the later ones.
    if target is some(char)
        and reaches(at, next.examined, target)
        and search.add_noted(Goal { op, at: at + next.size }, char) is some(rest) {
      return done.then(rest)
    }
  }
}

// Returns the result of a rule that the attempt ran.
fn Replay.recall(self, op: Size, at: Size, edit memo: Memo) -> Gist {
  if @automaton.fixed_results[op] is some(is_match) {
    return Gist { is_match, size: 0, examined: 0 }
  }

  glances = @automaton.glances
  verdict = glances.verdicts_of(u32(op))[glances.class_at(@text, at)]
  if verdict is not :unknown {
    return Gist { is_match: verdict is not :mismatch, size: Int(verdict is :one_byte), examined: 1 }
  }

  key = @automaton.op_keys[op]
  offset = memo.seek(at)
  if memo.block.shorts.find(key, offset) is some(slot) {
    short = memo.block.shorts.slots[slot]
    is_match = short.size != mismatch
    return Gist { is_match, size: if is_match { short.size } else { 0 }, examined: short.examined }
  }

  entry = memo.get(key, at) else panic("a result is kept for as long as any that used it")
  Gist.of_outcome(entry.outcome)
}
