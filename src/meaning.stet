// What a program means: the plain recursive definition of a fresh parse, which remembers nothing.
// It never runs, and is only what the claims compare the real parser with.

part proofs/meaning

import ./char_set { CharRange }
import ./program { Program }

// A tree is a list of these, with each parent before its `descendants`.
pub spec data Span { rule: Int, start: Int, end: Int, descendants: Int }

// Like an Outcome, but its nodes are spelled out, and have no ids.
pub spec data Meaning { is_match: Bool, size: Int, examined: Int, spans: List<Span> }

// The result of trying an operation at a position. The program's ranks are why this always ends.
pub spec fn meaning(program: Program, op: Int, text: [u8], at: Int) -> Meaning {
  decreases (max(0, text.size - at), program.progress.get(op)?.rank else 0)
  claim is_sane(result, text, at)
  claim if result.is_match and result.size == 0 { program.progress.get(op)?.can_be_empty == true }

  if not (0 <= op < program.ops.size and 0 <= at <= text.size) { return mismatched(0) }
  match program.ops[op] {
    :literal(literal) => literal_meaning(literal.bytes, text, at, 0)
    :char_in(set) => char_meaning(set.ranges, text, at)
    :sequence(first, second) => {
      head = meaning(program, first, text, at)
      if head.is_match { head.then(meaning(program, second, text, at + head.size)) } else { head }
    }
    :choice(first, second) => {
      preferred = meaning(program, first, text, at)
      if preferred.is_match { return preferred }
      meaning(program, second, text, at).also_examining(preferred.examined)
    }
    :repeat(item) => {
      head = meaning(program, item, text, at)
      if not head.is_match { return matched(0, head.examined) }
      head.then(meaning(program, op, text, at + head.size))
    }
    :unless(inner) => meaning(program, inner, text, at).negated()
    :rule(body, makes_node) => {
      inner = meaning(program, body, text, at)
      if makes_node { inner.in_node(op) } else { inner }
    }
  }
}

// The first items of a repetition, as many as it takes to consume `size` bytes.
pub spec fn stretch(program: Program, item: Int, text: [u8], at: Int, size: Int) -> Meaning {
  decreases max(0, size)
  claim is_sane(result, text, at)

  if size <= 0 { return matched(0, 0) }
  head = meaning(program, item, text, at)
  if head.size == 0 { return mismatched(head.examined) }
  head.then(stretch(program, item, text, at + head.size, size - head.size))
}

pub spec fn is_stretch(program: Program, item: Int, text: [u8], at: Int, items: Meaning) -> Bool {
  items.is_match and items == stretch(program, item, text, at, items.size)
}

// Whether `found` may be remembered for an operation. For a repetition, any stretch may be.
pub spec fn is_result(program: Program, op: Int, text: [u8], at: Int, found: Meaning) -> Bool {
  if not (0 <= op < program.ops.size and 0 <= at <= text.size) { return false }
  if program.ops[op] is :repeat(item) { return is_stretch(program, item, text, at, found) }
  found == meaning(program, op, text, at)
}

spec fn is_sane(found: Meaning, text: [u8], at: Int) -> Bool {
  0 <= found.size <= found.examined
    and (found.size == 0 or found.is_match and at + found.size <= text.size)
    and (found.size > 0 or found.spans.size == 0)
}

// The first `done` bytes are known to match.
pub spec fn literal_meaning(literal: [u8], text: [u8], at: Int, done: Int) -> Meaning {
  decreases max(0, literal.size - done)
  claim result.spans.size == 0 and result.examined >= min(max(0, done), literal.size)
  claim result.size == (if result.is_match { literal.size } else { 0 })
    and result.size <= result.examined
  claim if result.is_match and 0 <= done < literal.size { at + literal.size <= text.size }

  if not 0 <= done < literal.size { return matched(literal.size, literal.size) }
  if text.get(at + done) != literal[done] { return mismatched(done + 1) }
  literal_meaning(literal, text, at, done + 1)
}

pub spec fn char_meaning(ranges: [CharRange], text: [u8], at: Int) -> Meaning {
  if ranges.size == 0 { return mismatched(0) }
  lead = text.get(at) else return mismatched(1)
  if lead >= 128 and are_ascii(ranges) { return mismatched(1) }
  size = utf8_width(lead)
  if at + size <= text.size and is_in(ranges, text[at..at + size]) {
    matched(size, size)
  } else {
    mismatched(size)
  }
}

pub spec fn are_ascii(ranges: [CharRange]) -> Bool {
  every range in ranges { Int(range.high) < 128 }
}

pub spec fn is_in(ranges: [CharRange], encoded: [u8]) -> Bool {
  encoded.size <= 4
    and encoded.decode_char(0) is some((char, _))
    and any range in ranges { range.low <= char <= range.high }
}

pub spec fn matched(size: Int, examined: Int) -> Meaning {
  Meaning { is_match: true, size, examined, spans: [] }
}

pub spec fn mismatched(examined: Int) -> Meaning {
  Meaning { is_match: false, size: 0, examined, spans: [] }
}

pub spec fn Meaning.then(self, next: Meaning) -> Meaning {
  examined = max(@examined, @size + next.examined)
  if not next.is_match { return mismatched(examined) }
  Meaning {
    is_match: true,
    size: @size + next.size,
    examined,
    spans: @spans + moved(next.spans, @size),
  }
}

pub spec fn Meaning.also_examining(self, examined: Int) -> Meaning {
  Meaning { ..self, examined: max(@examined, examined) }
}

pub spec fn Meaning.negated(self) -> Meaning {
  if @is_match { mismatched(@examined) } else { matched(0, @examined) }
}

pub spec fn Meaning.in_node(self, rule: Int) -> Meaning {
  if @size == 0 { return self }
  Meaning {
    ..self,
    spans: [Span { rule, start: 0, end: @size, descendants: @spans.size }] + @spans,
  }
}

pub spec fn moved(spans: [Span], distance: Int) -> [Span] {
  opaque

  claim result.size == spans.size

  spans.map(span => Span { ..span, start: span.start + distance, end: span.end + distance })
}
