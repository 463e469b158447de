// Goes over an attempt that a parse has already made, to find what it expected at one character,
// the target. It passes over each rule and stretch that stopped short of the target by what the
// memo has for it. It adds nothing there, so no later id or count changes.

import ./automaton { Automaton }
import ./expected { Expectations, Expected, Role, distinct }
import ./failures { Scene, has_reached, stretch_expects_nothing }
import ./gist { Gist, are_alike }
import ./glance { trial_at, verdict_is_right }
import ./marks { mark_of }
import ./meaning as definition
import ./memo { Memo }
import ./notes { Goal, Notes }
import ./program { Program }
import ./stored { Stored }
import ./terminals
import ./traits { fixed_holds }
import ./truth { Input, fact_is_true }

// The roles are by operation.
pub data Replay {
  program: read Program,
  automaton: read Automaton,
  roles: [Role],
  text: Str,
  input: ProofOnly<Input>,
  known: ProofOnly<List<Stored>>,
}

pub spec fn Replay.scene(self) -> Scene {
  Scene { program: @input.program, roles: @roles, text: @input.text }
}

// `expected` is what the latest pass over a goal has found. A pass never enters a rule, since the
// text can nest to any depth. If it needs a note that's missing, it adds that goal to `pending`,
// and is made again afterward.
pub data Search {
  notes: Notes,
  expected: Expectations = Expectations.new(),
  pending: List<Goal> = [],
}

// Whether every result in the memo is true.
pub spec fn Replay.can_use(self, memo: Memo) -> Bool {
  identical(@input.program, @program)
    and identical(@input.automaton, @automaton)
    and @input.text == @text.bytes
    and @automaton.runs(@program, @input.names)
    and memo.is_sound()
    and @input.bears_out_all(memo.ledger.facts, @known)
}

pub spec fn Search.is_sound(self, scene: Scene) -> Bool {
  @notes.are_true(scene) and every goal in @pending { goal.at <= scene.text.size }
}

// Whether it has found just these failures since `earlier`, or else has missed a note.
spec fn Search.follows(self, earlier: Search, failures: [Expected]) -> Bool {
  @pending.size > earlier.pending.size
    or @pending.size == earlier.pending.size and @expected.all == earlier.expected.all + failures
}

// No attempt that's gone over examined any character after the target.
fn reaches(at: Int, examined: Int, target: Int?) -> Bool {
  claim result == has_reached(at, examined, target)

  target is some(start) and examined > 0 and at + examined > start
}

// Returns a goal's result.
pub fn Replay.result_of(self, goal: Goal, edit memo: Memo, edit search: Search) -> Gist {
  require goal.at <= @text.size
  proved require @can_use(memo) and search.is_sound(@scene())
  claim memo.is_like(old memo) and search.is_sound(@scene())
  claim result.is_of(@scene().meaning(goal.op, goal.at))

  @attempt(goal.op, goal.at, none, edit memo, edit search)
}

// Returns what a goal expected at the last character that it examined, which starts at `target`.
pub fn Replay.expected_by(
  self,
  whole: Goal,
  target: Int,
  edit memo: Memo,
  edit search: Search,
) -> List<Expected> {
  proved require @can_use(memo) and search.is_sound(@scene())
  claim memo.is_like(old memo) and search.is_sound(@scene())
  claim result == distinct(@scene().failures(whole.op, whole.at, target))

  scene: ProofOnly<Scene> = proof_only(@scene())
  if not reaches(whole.at, @result_of(whole, edit memo, edit search).examined, target) { return [] }

  search.pending.push(whole)
  while search.pending.last() is some(goal) {
    if search.notes.recall(goal, target, edit search.expected, scene) is none {
      count = search.pending.size
      search.expected.clear()
      gist = @attempt(goal.op, goal.at, target, edit memo, edit search)
      if search.pending.size > count { continue }
      search.notes.put(goal, target, gist, search.expected.list(), scene)
    }

    _ = search.pending.pop()
  }

  search.expected.clear()
  _ = search.notes.recall(whole, target, edit search.expected, scene)
    else panic("it has a note now")
  search.expected.list()
}

// Adds what a goal expected, and returns its result, if it has a note.
fn Search.add_noted(edit self, goal: Goal, target: Int, scene: ProofOnly<Scene>) -> Gist? {
  spec failures = scene.failures(goal.op, goal.at, target)

  proved require @is_sound(scene) and goal.at <= scene.text.size
  claim @is_sound(scene) and @follows(old self, failures)
  claim if result is some(gist) {
    gist.is_of(scene.meaning(goal.op, goal.at))
  } else {
    @pending.size > old @pending.size
  }

  gist = @notes.recall(goal, target, edit @expected, scene)
  if gist is none { @pending.push(goal) }
  gist
}

// There's no target where nothing counts. A loop follows the rest of a sequence or a choice, so
// this takes less stack than it took to make the grammar.
fn Replay.attempt(
  self,
  take op: Size,
  start: Size,
  target: Int?,
  edit memo: Memo,
  edit search: Search,
) -> Gist {
  spec scene = @scene()
  spec whole = scene.meaning(old op, start)
  spec failures = scene.failures(old op, start, target)

  proved require @can_use(memo) and search.is_sound(scene) and start <= @text.size
  claim memo.is_like(old memo) and search.is_sound(scene)
  claim result.is_of(whole) and search.follows(old search, failures)

  var done = Gist.empty(0)
  spec var found: List<Expected> = []
  loop {
    invariant memo.is_like(old memo)
      and search.is_sound(scene)
      and search.follows(old search, found)
    invariant done.is_match and done.size <= done.examined and start + done.size <= @text.size
    invariant are_alike(whole, done.meaning().then(scene.meaning(op, start + done.size)))
    invariant failures == found + scene.failures(op, start + done.size, target)

    at = start + done.size
    if target is not none and @roles[op] is not :plain {
      // allow(may-not-terminate): each call is for an operand in the same rule, or drops the target
      tried = @attempt(op, at, none, edit memo, edit search)
      if @roles[op] is :expects(own)
          and not tried.is_match
          and reaches(at, tried.examined, target) {
        search.expected.add(own)
      }

      return done.then(tried)
    }

    match @program.ops[op] {
      :literal(text) => return done.then(Gist.of_reading(terminals.match_literal(text, @text, at)))
      :char_in(set) => return done.then(Gist.of_reading(terminals.match_char(set, @text, at)))
      :sequence(first, rest) => {
        done = done.then(@attempt(first, at, target, edit memo, edit search))
        if not done.is_match { return done }
        spec found = found + scene.failures(first, at, target)
        op = rest
      }
      :choice(first, other) => {
        tried = @attempt(first, at, target, edit memo, edit search)
        if tried.is_match { return done.then(tried) }
        done = done.then(Gist.empty(tried.examined))
        spec found = found + scene.failures(first, at, target)
        op = other
      }
      :repeat(item) => return done.then(@repeat(op, item, at, target, edit memo, edit search))
      :unless(inner) => {
        // A "followed by" is two of these, and they only get one call.
        var operand = inner, wants_match = false
        if @program.ops[inner] is :unless(wanted) and @roles[inner] is :plain {
          (operand, wants_match) = (wanted, true)
        }

        Gist { is_match, examined, .. } = @attempt(operand, at, target, edit memo, edit search)
        return done.then(Gist { is_match: is_match == wants_match, size: 0, examined })
      }
      :rule(body, _) => {
        tried = @recall(op, at, edit memo)
        if target is some(char) and reaches(at, tried.examined, target) {
          _ = search.add_noted(Goal { op: body, at }, char, proof_only(scene))
        }

        return done.then(tried)
      }
    }
  }
}

fn Replay.repeat(
  self,
  op: Size,
  item: Size,
  start: Size,
  target: Int?,
  edit memo: Memo,
  edit search: Search,
) -> Gist {
  spec scene = @scene()
  spec whole = scene.meaning(op, start)
  spec failures = scene.failures(op, start, target)

  proved require @can_use(memo) and search.is_sound(scene) and start <= @text.size
  proved require @program.ops.get(op) == :repeat(item) and scene.is_plain(op, target)
  claim memo.is_like(old memo) and search.is_sound(scene)
  claim result.is_of(whole) and search.follows(old search, failures)

  var done = Gist.empty(0)
  spec var found: List<Expected> = []
  loop {
    invariant memo.is_like(old memo)
      and search.is_sound(scene)
      and search.follows(old search, found)
    invariant done.is_match and done.size <= done.examined and start + done.size <= @text.size
    invariant are_alike(whole, done.meaning().then(scene.meaning(op, start + done.size)))
    invariant failures == found + scene.failures(op, start + done.size, target)

    at = start + done.size
    if memo.get_within(@automaton.op_keys[op], at, target else @text.size + 1) is some(stretch) {
      proof {
        fact_is_true(@input, memo.ledger, @known, stretch.fact(at))
        items = @input.meaning_of(stretch.fact(at))
        definition.repeat_splits(scene.program, op, item, scene.text, at, items)
        stretch_expects_nothing(scene, op, item, at, items.size, target)
      }

      done = done.then(Gist.of_outcome(stretch.outcome))
      continue
    }

    next = @attempt(item, at, target, edit memo, edit search)
    if not next.is_match { return done.then(Gist.empty(next.examined)) }
    done = done.then(next)
    spec found = found + scene.failures(item, at, target)

    // If many items reach the target, as unclosed brackets do, each may hold all the later ones.
    if target is some(char)
        and reaches(at, next.examined, target)
        and search.add_noted(Goal { op, at: at + next.size }, char, proof_only(scene))
          is some(rest) {
      return done.then(rest)
    }
  }
}

// Returns the result of a rule that the attempt ran.
fn Replay.recall(self, op: Size, at: Size, edit memo: Memo) -> Gist {
  proved require @can_use(memo) and at <= @text.size and @program.ops.get(op) is some(:rule(_, _))
  claim memo.is_like(old memo) and result.is_of(@scene().meaning(op, at))

  proof fixed_holds(@input.program, op, @automaton.fixed_results[op], trial_at(@input.text, at))
  if @automaton.fixed_results[op] is some(is_match) {
    return Gist { is_match, size: 0, examined: 0 }
  }

  glances = @automaton.glances
  verdict = glances.verdicts_of(u32(op))[glances.class_at(@text, at)]
  if verdict is not :unknown {
    proof verdict_is_right(glances, @input.program, op, trial_at(@input.text, at))
    return Gist.of_verdict(verdict)
  }

  key = @automaton.op_keys[op]
  found = memo.find(key, mark_of(key), at)
  proof if found?.fact(key, at) is some(fact) { fact_is_true(@input, memo.ledger, @known, fact) }
  found?.gist() else panic("a result is kept for as long as any that used it")
}
