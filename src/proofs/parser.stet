part of parser

// What survives some edits is as true of the new text as it was of the old.
proof fn survivors_stay_true(input: Input, ledger: Ledger, known: [Stored], edits: [Edit]) {
  spec splices = splices_of(edits)

  require input.bears_out_all(ledger.facts, known), edited(input.text, edits) succeeds
  require every change in edits {
    change.as_splice().new_end == change.start + change.text.size
      and change.as_splice().end == change.end
  }

  decreases edits.size

  claim Input { ..input, text: edited(input.text, edits) }.bears_out_all(
    ledger.after_all(splices).facts,
    all_after(known, splices),
  )

  if edits.last() is some(last) {
    earlier = edits[..edits.size - 1]
    survivors_stay_true(input, ledger, known, earlier)
    before = Input { ..input, text: edited(input.text, earlier) }
    ledger_stays_true(
      before,
      ledger.after_all(splices_of(earlier)),
      all_after(known, splices_of(earlier)),
      last.as_splice(),
      edited(input.text, edits),
      all_after(known, splices),
    )
  }
}

spec fn has_survivors_of(later: [Stored], known: [Stored], splice: Splice) -> Bool {
  every node in known {
    if numbering.survives(node, splice) { later.has(numbering.after(node, splice)) }
  }
}

proof fn ledger_stays_true(
  input: Input,
  ledger: Ledger,
  known: [Stored],
  splice: Splice,
  text: [u8],
  later: [Stored],
) {
  require input.bears_out_all(ledger.facts, known),
    splice.turns(input.text, text),
    has_survivors_of(later, known, splice)
  claim Input { ..input, text }.bears_out_all(ledger.after(splice).facts, later)

  prove every fact in ledger.facts {
    if fact.survives(splice) { Input { ..input, text }.bears_out(fact.after(splice), later) }
  } by {
    if fact.survives(splice) { survivor_stays_true(input, fact, known, splice, text, later) }
  }
}

proof fn survivor_stays_true(
  input: Input,
  fact: Fact,
  known: [Stored],
  splice: Splice,
  text: [u8],
  later: [Stored],
) {
  require input.bears_out(fact, known),
    fact.survives(splice),
    splice.turns(input.text, text),
    has_survivors_of(later, known, splice)
  claim Input { ..input, text }.bears_out(fact.after(splice), later)

  (op, found, at) = (input.op_of(fact.key), input.meaning_of(fact), fact.after(splice).at)
  definition.result_is_local(input.program, op, input.text, fact.at, text, at, found)
  definition.result_holds_its_spans(input.program, op, input.text, fact.at, found)
}

proof fn errors_are_as_spans(names: [Name], nodes: [Stored], spans: [Span]) {
  require spans_of(names, nodes) == spans, every span in spans { span.rule >= 0 }
  claim spans_of(names, errors_in(nodes)) == error_spans(names, spans)
  claim every node in nodes { node.rule is some(name) and names.has(name) }
}
