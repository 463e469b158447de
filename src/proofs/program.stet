part of program

// What the search knows of an operation that it has finished.
spec fn is_finished(op: Op, own: Progress, found: [Progress?]) -> Bool {
  match op {
    :literal(text) => own.can_be_empty or text.size > 0
    :char_in(_) => true
    :sequence(first, second) => {
      first < found.size
        and found[first] is some(head)
        and head.rank < own.rank
        and if head.can_be_empty { was_found(second, own, found) }
    }
    :choice(first, second) => was_found(first, own, found) and was_found(second, own, found)
    :repeat(inner) | :unless(inner) => own.can_be_empty and was_found(inner, own, found)
    :rule(body, _) => was_found(body, own, found)
  }
}

spec fn was_found(callee: Size, own: Progress, found: [Progress?]) -> Bool {
  callee < found.size
    and found[callee] is some(other)
    and other.rank < own.rank
    and (own.can_be_empty or not other.can_be_empty)
}
