part of meaning

// Whether two texts have the same `count` bytes, where the end of a text is unlike any byte.
pub spec fn agree(text: [u8], at: Int, other: [u8], other_at: Int, count: Int) -> Bool {
  0 <= at <= text.size
    and 0 <= other_at <= other.size
    and every index in at..at + count { text.get(index) == other.get(index - at + other_at) }
}

// A result depends on nothing but the bytes that it says it examined.
pub proof fn result_is_local(
  program: Program,
  op: Int,
  text: [u8],
  at: Int,
  other: [u8],
  other_at: Int,
  found: Meaning,
) {
  require is_result(program, op, text, at, found), agree(text, at, other, other_at, found.examined)
  claim is_result(program, op, other, other_at, found)

  if program.ops[op] is :repeat(item) {
    stretch_is_local(program, item, text, at, other, other_at, found.size)
  } else {
    meaning_is_local(program, op, text, at, other, other_at)
  }
}

pub proof fn meaning_is_local(
  program: Program,
  op: Int,
  text: [u8],
  at: Int,
  other: [u8],
  other_at: Int,
) {
  require agree(text, at, other, other_at, meaning(program, op, text, at).examined)
  decreases (max(0, text.size - at), program.progress.get(op)?.rank else 0)
  claim meaning(program, op, other, other_at) == meaning(program, op, text, at)

  if not 0 <= op < program.ops.size { return }
  match program.ops[op] {
    :literal(literal) => literal_is_local(literal.bytes, text, at, other, other_at, 0)
    :char_in(set) => char_is_local(set.ranges, text, at, other, other_at)
    :sequence(first, second) => {
      meaning_is_local(program, first, text, at, other, other_at)
      head = meaning(program, first, text, at)
      if head.is_match {
        meaning_is_local(program, second, text, at + head.size, other, other_at + head.size)
      }
    }
    :choice(first, second) => {
      meaning_is_local(program, first, text, at, other, other_at)
      if not meaning(program, first, text, at).is_match {
        meaning_is_local(program, second, text, at, other, other_at)
      }
    }
    :repeat(item) => {
      meaning_is_local(program, item, text, at, other, other_at)
      head = meaning(program, item, text, at)
      if head.is_match {
        meaning_is_local(program, op, text, at + head.size, other, other_at + head.size)
      }
    }
    :unless(inner) | :rule(inner, _) => meaning_is_local(program, inner, text, at, other, other_at)
  }
}

proof fn stretch_is_local(
  program: Program,
  item: Int,
  text: [u8],
  at: Int,
  other: [u8],
  other_at: Int,
  size: Int,
) {
  require agree(text, at, other, other_at, stretch(program, item, text, at, size).examined)
  decreases max(0, size)
  claim stretch(program, item, other, other_at, size) == stretch(program, item, text, at, size)

  if size <= 0 { return }
  meaning_is_local(program, item, text, at, other, other_at)
  step = meaning(program, item, text, at).size
  if step > 0 {
    stretch_is_local(program, item, text, at + step, other, other_at + step, size - step)
  }
}

proof fn literal_is_local(
  literal: [u8],
  text: [u8],
  at: Int,
  other: [u8],
  other_at: Int,
  done: Int,
) {
  require agree(text, at, other, other_at, literal_meaning(literal, text, at, done).examined)
  decreases max(0, literal.size - done)
  claim literal_meaning(literal, other, other_at, done) == literal_meaning(literal, text, at, done)

  if 0 <= done < literal.size and text.get(at + done) == literal[done] {
    literal_is_local(literal, text, at, other, other_at, done + 1)
  }
}

proof fn char_is_local(ranges: [CharRange], text: [u8], at: Int, other: [u8], other_at: Int) {
  require agree(text, at, other, other_at, char_meaning(ranges, text, at).examined)
  claim char_meaning(ranges, other, other_at) == char_meaning(ranges, text, at)
}

// A repetition is any stretch of it, followed by the same repetition from there.
pub proof fn repeat_splits(
  program: Program,
  op: Int,
  item: Int,
  text: [u8],
  at: Int,
  items: Meaning,
) {
  require 0 <= op < program.ops.size, program.ops[op] is :repeat(repeated) and repeated == item
  require 0 <= at <= text.size, is_stretch(program, item, text, at, items)
  decreases max(0, items.size)
  claim meaning(program, op, text, at) == items.then(meaning(program, op, text, at + items.size))

  rest = meaning(program, op, text, at + items.size)
  if items.size > 0 {
    head = meaning(program, item, text, at)
    tail = stretch(program, item, text, at + head.size, items.size - head.size)
    repeat_splits(program, op, item, text, at + head.size, tail)
    then_regroups(head, tail, rest)
  }
}

pub proof fn stretches_join(
  program: Program,
  item: Int,
  text: [u8],
  at: Int,
  first: Meaning,
  second: Meaning,
) {
  require is_stretch(program, item, text, at, first)
  require is_stretch(program, item, text, at + first.size, second)
  decreases max(0, first.size)
  claim is_stretch(program, item, text, at, first.then(second))

  if first.size > 0 {
    head = meaning(program, item, text, at)
    tail = stretch(program, item, text, at + head.size, first.size - head.size)
    stretches_join(program, item, text, at + head.size, tail, second)
    then_regroups(head, tail, second)
  }
}

pub proof fn stretch_grows(program: Program, item: Int, text: [u8], at: Int, items: Meaning) {
  require is_stretch(program, item, text, at, items)
  require meaning(program, item, text, at + items.size).size > 0
  claim is_stretch(
    program,
    item,
    text,
    at,
    items.then(meaning(program, item, text, at + items.size)),
  )

  stretches_join(program, item, text, at, items, meaning(program, item, text, at + items.size))
}

proof fn then_regroups(first: Meaning, second: Meaning, third: Meaning) {
  require second.is_match
  claim first.then(second).then(third) == first.then(second.then(third))
}

// Whether each node covers its descendants and some of the consumed text, and they're all in order.
pub spec fn holds_its_spans(found: Meaning) -> Bool {
  spans = found.spans
  every later in 0..spans.size {
    0 <= spans[later].start < spans[later].end <= found.size
      and spans[later].rule >= 0
      and later + spans[later].descendants < spans.size
      and every index in 0..later {
        spans[index].start <= spans[later].start
          and (later > index + spans[index].descendants or spans[later].end <= spans[index].end)
      }
  }
}

pub proof fn result_holds_its_spans(
  program: Program,
  op: Int,
  text: [u8],
  at: Int,
  found: Meaning,
) {
  require is_result(program, op, text, at, found)
  claim holds_its_spans(found) and found.size <= found.examined

  if program.ops[op] is :repeat(item) {
    stretch_holds_its_spans(program, item, text, at, found.size)
  } else {
    meaning_holds_its_spans(program, op, text, at)
  }
}

pub proof fn meaning_holds_its_spans(program: Program, op: Int, text: [u8], at: Int) {
  decreases (max(0, text.size - at), program.progress.get(op)?.rank else 0)
  claim holds_its_spans(meaning(program, op, text, at))

  if not (0 <= op < program.ops.size and 0 <= at <= text.size) { return }
  match program.ops[op] {
    :literal(_) | :char_in(_) | :unless(_) => {}
    :sequence(first, second) => {
      meaning_holds_its_spans(program, first, text, at)
      head = meaning(program, first, text, at)
      if head.is_match {
        meaning_holds_its_spans(program, second, text, at + head.size)
      }
    }
    :choice(first, second) => {
      meaning_holds_its_spans(program, first, text, at)
      meaning_holds_its_spans(program, second, text, at)
    }
    :repeat(item) => {
      meaning_holds_its_spans(program, item, text, at)
      head = meaning(program, item, text, at)
      if head.is_match { meaning_holds_its_spans(program, op, text, at + head.size) }
    }
    :rule(body, _) => meaning_holds_its_spans(program, body, text, at)
  }
}

proof fn stretch_holds_its_spans(program: Program, item: Int, text: [u8], at: Int, size: Int) {
  decreases max(0, size)
  claim holds_its_spans(stretch(program, item, text, at, size))

  head = meaning(program, item, text, at)
  if size > 0 and head.size > 0 {
    meaning_holds_its_spans(program, item, text, at)
    stretch_holds_its_spans(program, item, text, at + head.size, size - head.size)
  }
}
