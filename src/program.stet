// A grammar in the form that the parser runs: a flat list of small operations, which refer to each
// other by position.

pub data CharRange { low: Char, high: Char }

pub type Op =
  | literal(Text)
  | char_in(List<CharRange>)
  | sequence(Size, Size)
  | choice(Size, Size)
  | repeat(Size)
  | unless(Size)      // Matches no text, and only where its operand doesn't match.
  | rule(Size, Bool)  // Holds the rule's body, and whether a match makes a node.

// What shows that an operation can't go on forever. Before it has consumed any text, it only calls
// operations of a lower rank.
pub data Progress { rank: Size, can_be_empty: Bool }

// Each case holds an operation that could go on forever.
pub type Endless = left_recursion(Size) | empty_repeat(Size)

// The first operations are the grammar's rules, in order, and a parse starts with the first.
pub type Program { pub readonly ops: List<Op>, pub readonly progress: List<Progress> }

pub fn Program.new(take ops: List<Op>) -> Program fails Endless {
  progress = rank_ops(ops)
  Program { ops, progress }
}

// Ranks the operations in the order that a depth-first search finishes them.
fn rank_ops(ops: [Op]) -> List<Progress> fails Endless {
  var found: List<Progress?> = List.filled_by(ops.size, _ => none)
  var is_entered = List.filled(ops.size, false), path = List<Size>(), rank: Size = 0
  for root in 0..ops.size {
    if found[root] is none { path.push(root) }
    while path.last() is some(op) {
      is_entered[op] = true
      match emptiness(ops[op], found) {
        :known(can_be_empty) => {
          found[op] = Progress { rank, can_be_empty }
          rank += 1
          _ = path.pop()
        }
        :depends_on(callee) => {
          if is_entered[callee] { fail :left_recursion(callee) }
          path.push(callee)
        }
      }
    }
  }

  progress = found.map(each => each else panic("the search starts from every operation"))
  for index, op in ops {
    if op is :repeat(item) and progress[item].can_be_empty { fail :empty_repeat(index) }
  }

  progress
}

type Emptiness = known(Bool) | depends_on(Size)

// Says whether an operation can match no text, once all that it may call at its own start is found.
fn emptiness(op: Op, found: [Progress?]) -> Emptiness {
  match op {
    :literal(text) => :known(text.is_empty())
    :char_in(_) => :known(false)
    :sequence(first, second) => {
      head = found[first] else return :depends_on(first)
      if not head.can_be_empty { return :known(false) }
      tail = found[second] else return :depends_on(second)
      :known(tail.can_be_empty)
    }
    :choice(first, second) => {
      preferred = found[first] else return :depends_on(first)
      other = found[second] else return :depends_on(second)
      :known(preferred.can_be_empty or other.can_be_empty)
    }
    :repeat(inner) | :unless(inner) => {
      if found[inner] is none { :depends_on(inner) } else { :known(true) }
    }
    :rule(body, _) => {
      inner = found[body] else return :depends_on(body)
      :known(inner.can_be_empty)
    }
  }
}
