// A grammar in the form that the parser runs: a flat list of small operations, which refer to each
// other by position.

part proofs/program

import ./char_set { CharSet }

pub type Op =
  | literal(Text)
  | char_in(CharSet)
  | sequence(Size, Size)
  | choice(Size, Size)
  | repeat(Size)
  | unless(Size)      // Matches no text, and only where its operand doesn't match.
  | rule(Size, Bool)  // Holds the rule's body, and whether a match makes a node.

// What shows that an operation can't go on forever. Before it has consumed any text, it only calls
// operations of a lower rank.
pub data Progress { rank: Size, can_be_empty: Bool }

// Each case holds an operation that could go on forever.
pub type Endless = left_recursion(Size) | empty_repeat(Size)

// The first operations are the grammar's rules, in order, and then its lists' error rules. A parse
// starts with the first. Any later rule is a level, as levels.stet describes.
pub type Program { pub readonly ops: List<Op>, pub readonly progress: List<Progress> }
  claim all_advance(@ops, @progress)

pub fn Program.new(take ops: List<Op>) -> Program fails Endless {
  claim if succeeds { result.ops == ops }

  progress = rank_ops(ops)
  Program { ops, progress }
}

pub spec fn all_advance(ops: [Op], progress: [Progress]) -> Bool {
  progress.size == ops.size
    and every index in 0..ops.size { advances(ops[index], progress[index], progress) }
}

// Whether an operation's rank is above that of all that it may call at its own start, it only
// repeats what can't be empty, and it doesn't wrongly deny that it can be empty itself.
pub spec fn advances(op: Op, own: Progress, progress: [Progress]) -> Bool {
  match op {
    :literal(text) => own.can_be_empty or text.size > 0
    :char_in(_) => true
    :sequence(first, second) => {
      is_below(first, own, progress)
        and if progress[first].can_be_empty { can_defer_to(second, own, progress) }
    }
    :choice(first, second) =>
      can_defer_to(first, own, progress) and can_defer_to(second, own, progress)
    :repeat(item) =>
      own.can_be_empty and is_below(item, own, progress) and not progress[item].can_be_empty
    :unless(inner) => own.can_be_empty and is_below(inner, own, progress)
    :rule(body, _) => can_defer_to(body, own, progress)
  }
}

spec fn is_below(callee: Size, own: Progress, progress: [Progress]) -> Bool {
  callee < progress.size and progress[callee].rank < own.rank
}

spec fn can_defer_to(callee: Size, own: Progress, progress: [Progress]) -> Bool {
  is_below(callee, own, progress) and (own.can_be_empty or not progress[callee].can_be_empty)
}

// Ranks the operations in the order that a depth-first search finishes them.
fn rank_ops(ops: [Op]) -> List<Progress> fails Endless {
  claim if succeeds { all_advance(ops, result) }

  var found: List<Progress?> = List.filled_by(ops.size, _ => none)
  var pending = List.filled_by(ops.size, index => Size(ops.size - 1 - index))
  var is_entered = List.filled(ops.size, false), rank: Size = 0
  while pending.pop() is some(op) {
    invariant every index in 0..ops.size {
      if found[index] is some(own) { own.rank < rank and is_finished(ops[index], own, found) }
    }

    if found[op] is not none { continue }
    is_entered[op] = true
    match emptiness(ops[op], found) {
      :known(can_be_empty) => {
        found[op] = Progress { rank, can_be_empty }
        rank += 1
      }
      :depends_on(callee) => {
        if is_entered[callee] { fail :left_recursion(callee) }
        pending.extend([op, callee])
      }
    }
  }

  progress = found.map(each => each else panic("the search starts from every operation"))
  for index, op in ops {
    if op is :repeat(item) and progress[item].can_be_empty { fail :empty_repeat(index) }
  }

  progress
}

type Emptiness = known(Bool) | depends_on(Size)

// Says whether an operation can match no text, once all that it may call at its own start is found.
fn emptiness(op: Op, found: [Progress?]) -> Emptiness {
  match op {
    :literal(text) => :known(text.is_empty())
    :char_in(_) => :known(false)
    :sequence(first, second) => {
      head = found[first] else return :depends_on(first)
      if not head.can_be_empty { return :known(false) }
      tail = found[second] else return :depends_on(second)
      :known(tail.can_be_empty)
    }
    :choice(first, second) => {
      preferred = found[first] else return :depends_on(first)
      other = found[second] else return :depends_on(second)
      :known(preferred.can_be_empty or other.can_be_empty)
    }
    :repeat(inner) | :unless(inner) => {
      if found[inner] is none { :depends_on(inner) } else { :known(true) }
    }
    :rule(body, _) => {
      inner = found[body] else return :depends_on(body)
      :known(inner.can_be_empty)
    }
  }
}
