// Joins the remembered stretches of a repetition into a balanced tree of shortcuts. An edit only
// discards the shortcuts that pass over it, so a reparse crosses a list of any length in a few
// steps.

import ./builder { Builder }
import ./entries { Entry, Tally }
import ./forest { Forest, nodes_in }
import ./ledger { Fact }
import ./meaning { result_holds_its_spans, stretches_join }
import ./memo { Memo }
import ./outcome { Outcome }
import ./stored { Stored, end_by, shift_splits, shifted }
import ./truth { Input, fact_is_added, fact_is_true }

// An entry, where it starts, and how many stretches come before it in its row.
data Found { entry: Entry, start: Size, rank: Size }

// Returns one entry for all the stretches that follow each other from `start`.
pub fn recall(
  key: u32,
  start: Size,
  revision: Size,
  edit memo: Memo,
  edit builder: Builder,
  input: ProofOnly<Input>,
  known: ProofOnly<List<Stored>>,
) -> Entry? {
  proved require is_repetition(input, key) and is_true(memo, input, known)
  claim is_true(memo, input, known)
    and memo.ledger.pages == old memo.ledger.pages
    and memo.ledger.draft == old memo.ledger.draft
  claim builder.is_same_as(old builder)
  claim if result is some(entry) {
    entry.key == key and input.bears_out(entry.fact(start), known)
  }

  var row = List<Found>(), at = start, rank: Size = 0
  while memo.get(key, at) is some(entry) {
    invariant memo.is_like(old memo) and is_row(row, key, input, known)
    invariant if row.last() is some(last) {
      row[0].start == start and at == last.end()
    } else {
      at == start
    }

    proof fact_is_true(input, memo.ledger, known, entry.fact(at))
    row.push(Found { entry, start: at, rank })
    at += entry.outcome.size
    rank += entry.tally(revision).results
  }

  if row.is_empty() {
    none
  } else {
    join(row, rank, revision, edit memo, edit builder, input, known)
  }
}

fn join(
  row: [Found],
  end_rank: Size,
  revision: Size,
  edit memo: Memo,
  edit builder: Builder,
  input: ProofOnly<Input>,
  known: ProofOnly<List<Stored>>,
) -> Entry {
  spec key = row.first()?.entry.key else 0

  proved require is_repetition(input, key) and is_true(memo, input, known)
  claim is_true(memo, input, known)
    and memo.ledger.pages == old memo.ledger.pages
    and memo.ledger.draft == old memo.ledger.draft
  claim builder.is_same_as(old builder)
  proved require row.size > 0 and is_row(row, key, input, known)
  claim result.key == key and input.bears_out(result.fact(row[0].start), known)
  claim row[0].start + result.outcome.size == row[row.size - 1].end()

  if row is [only] { return only.entry }

  middle_rank = (row[0].rank + end_rank) / 2
  split = min(row.partition_point(found => found.rank < middle_rank), row.size - 1)
  if split == 0 { panic("the first stretch is before the middle") }

  // allow(may-not-terminate): two levels down, there's only one entry or half of the stretches
  first = join(row[..split], row[split].rank, revision, edit memo, edit builder, input, known)
  second = join(row[split..], end_rank, revision, edit memo, edit builder, input, known)

  spec found = input.meaning_of(first.fact(row[0].start))
  proof result_holds_its_spans(input.program, input.op_of(key), input.text, row[0].start, found)
  outcome = both(first.outcome, second.outcome, edit builder)
  (a, b) = (first.tally(revision), second.tally(revision))
  tally = Tally {
    results: a.results + b.results,
    kept: a.kept + b.kept,
    forests: a.forests + b.forests,
  }

  entry = Entry { key: first.key, outcome, revision, joined: Frozen.of(tally) }
  if entry.outcome.examined == 0 { panic("a stretch is never empty") }
  proof shortcut_is_true(
    input,
    known,
    first.fact(row[0].start),
    second.fact(row[split].start),
    entry.fact(row[0].start),
  )
  proof fact_is_added(input, memo.ledger.facts, known, entry.fact(row[0].start))
  memo.put(row[0].start, entry)
  entry
}

fn both(first: Outcome, second: Outcome, edit builder: Builder) -> Outcome {
  proved require end_by(nodes_in(first.nodes), first.size)
  claim builder.is_same_as(old builder)
    and result.is_match
    and result.size == first.size + second.size
  claim result.examined == max(first.examined, first.size + second.examined)
  claim nodes_in(result.nodes)
    == nodes_in(first.nodes) + shifted(nodes_in(second.nodes), first.size)

  size = first.size + second.size
  later: Forest? = if second.nodes is some(nodes) { nodes.moved(first.size) } else { none }
  nodes = if first.nodes is some(left) and later is some(right) {
    builder.group([left, right], size)
  } else {
    first.nodes else later
  }

  Outcome {
    is_match: true,
    size,
    examined: max(first.examined, first.size + second.examined),
    nodes,
  }
}

spec fn Found.end(self) -> Int { @start + @entry.outcome.size }

pub spec fn is_repetition(input: Input, key: Int) -> Bool {
  input.program.ops.get(input.op_of(key)) is some(:repeat(_))
}

spec fn is_true(memo: Memo, input: Input, known: [Stored]) -> Bool {
  memo.is_sound() and input.bears_out_all(memo.ledger.facts, known)
}

// Whether these are true stretches, each of which starts where the one before it ends.
spec fn is_row(row: [Found], key: Int, input: Input, known: [Stored]) -> Bool {
  (every found in row {
    found.entry.key == key and input.bears_out(found.entry.fact(found.start), known)
  }) and every index in 1..row.size { row[index].start == row[index - 1].end() }
}

proof fn shortcut_is_true(
  input: Input,
  known: [Stored],
  first: Fact,
  second: Fact,
  shortcut: Fact,
) {
  require is_repetition(input, first.key),
    input.bears_out(first, known),
    input.bears_out(second, known)
  require second.key == first.key and second.at == first.at + first.size
  require shortcut == Fact {
    ..first,
    is_match: true,
    size: first.size + second.size,
    examined: max(first.examined, first.size + second.examined),
    nodes: first.nodes + shifted(second.nodes, first.size),
    note: 0,
  }

  claim input.bears_out(shortcut, known)

  shift_splits(first.nodes, shifted(second.nodes, first.size), first.at)
  if input.program.ops[input.op_of(first.key)] is :repeat(item) {
    stretches_join(
      input.program,
      item,
      input.text,
      first.at,
      input.meaning_of(first),
      input.meaning_of(second),
    )
  }
}
