// What a caller's expressions mean, as README.md describes them. Nothing here ever runs.

part proofs/expressions

import ./char_set { CharRange, single_chars }
import ./grammar { Expr }
import ./meaning as definition {
  Meaning, Span, moved, char_meaning, literal_meaning, matched, meaning, mismatched,
}
import ./plan { Trial }
import ./program { Op, Program }

// A text, and what each named rule does in it. That's what its operation in the program does. The
// names are the caller's, and every error node's rule is the one after the last of them.
pub spec data Context { program: Program, names: List<Text>, text: List<u8> }

// What an operation does, without telling one list's error nodes from another's.
pub spec fn Context.run(self, op: Int, at: Int) -> Meaning {
  with_rules_up_to(meaning(@program, op, @text, at), @names.size)
}

pub spec fn Context.attempt(self, expr: Expr, at: Int) -> Meaning {
  decreases (2 * weight(expr), 0)

  match expr {
    :literal(literal) => literal_meaning(literal.bytes, @text, at, 0)
    :range(low, high) => char_meaning([CharRange { low, high }], @text, at)
    :one_of(chars) => char_meaning(single_chars(chars), @text, at)
    :any_char => char_meaning([CharRange { low: '\u{0}', high: '\u{10FFFF}' }], @text, at)
    :rule(name) => @run(@names.find(name) else -1, at)
    :sequence(parts) => @all_of(parts, 0, at)
    :choice(options) => @first_of(options, 0, at)
    :optional(inner) => {
      tried = @attempt(inner, at)
      if tried.is_match { tried } else { matched(0, tried.examined) }
    }
    :zero_or_more(item) => @many_of(item, at)
    :one_or_more(item) => {
      head = @attempt(item, at)
      if head.is_match { head.then(@many_of(item, at + head.size)) } else { head }
    }
    :followed_by(inner) => {
      tried = @attempt(inner, at)
      if tried.is_match { matched(0, tried.examined) } else { mismatched(tried.examined) }
    }
    :not_followed_by(inner) => @attempt(inner, at).negated()
    :recovering_list(item, end, skip) => @list_of(item, error_body(item, end, skip), at)
  }
}

pub spec fn error_body(item: Expr, end: Expr, skip: Expr) -> Expr {
  :one_or_more(:sequence([
    :not_followed_by(item),
    :not_followed_by(end),
    :choice([skip, :any_char]),
  ]))
}

// This is `(item / error)*`.
spec fn Context.list_of(self, item: Expr, error: Expr, at: Int) -> Meaning {
  decreases (2 * max(weight(item), weight(error)) + 1, max(0, @text.size - at))

  tried = @attempt(item, at)
  head = if tried.is_match {
    tried
  } else {
    @attempt(error, at).in_node(@names.size).also_examining(tried.examined)
  }

  if head.is_match and 0 < head.size <= @text.size - at {
    head.then(@list_of(item, error, at + head.size))
  } else {
    matched(0, head.examined)
  }
}

// This and the next begin at the expression with index `first`.
spec fn Context.all_of(self, parts: [Expr], first: Int, at: Int) -> Meaning {
  decreases (2 * weight_of_all(parts) + 1, max(0, parts.size - first))

  part = parts.get(first) else return matched(0, 0)
  head = @attempt(part, at)
  if head.is_match { head.then(@all_of(parts, first + 1, at + head.size)) } else { head }
}

spec fn Context.first_of(self, options: [Expr], first: Int, at: Int) -> Meaning {
  decreases (2 * weight_of_all(options) + 1, max(0, options.size - first))

  option = options.get(first) else return mismatched(0)
  tried = @attempt(option, at)
  if tried.is_match {
    tried
  } else {
    @first_of(options, first + 1, at).also_examining(tried.examined)
  }
}

// In a grammar that's accepted, an item that matches always consumes some of the text.
spec fn Context.many_of(self, item: Expr, at: Int) -> Meaning {
  decreases (2 * weight(item) + 1, max(0, @text.size - at))

  head = @attempt(item, at)
  if head.is_match and 0 < head.size <= @text.size - at {
    head.then(@many_of(item, at + head.size))
  } else {
    matched(0, head.examined)
  }
}

// Whether an operation does what an expression does, at any point in any text.
pub spec fn means(program: Program, names: [Text], expr: Expr, op: Int) -> Bool {
  opaque

  every trial: Trial {
    if trial.is_valid() {
      context_of(program, names, trial).run(op, trial.point.at)
        == context_of(program, names, trial).attempt(expr, trial.point.at)
    }
  }
}
