// Joins the remembered stretches of a repetition into a balanced tree of shortcuts. An edit only
// discards the shortcuts that pass over it, so a reparse crosses a list of any length in a few
// steps.

import ./builder { Builder }
import ./entries { Entry, Tally }
import ./memo { Memo }
import ./outcome { Outcome }

// An entry, where it starts, and how many stretches come before it in its row.
data Found { entry: Entry, start: Size, rank: Size }

// Returns one entry for all the stretches that follow each other from `start`.
pub fn recall(
  key: u32,
  start: Size,
  revision: Size,
  edit memo: Memo,
  edit builder: Builder,
) -> Entry? {
  var row = List<Found>(), at = start, rank: Size = 0
  while memo.get(key, at) is some(entry) {
    row.push(Found { entry, start: at, rank })
    at += entry.outcome.size
    rank += entry.tally(revision).results
  }

  if row.is_empty() { none } else { join(row, rank, revision, edit memo, edit builder) }
}

fn join(
  row: [Found],
  end_rank: Size,
  revision: Size,
  edit memo: Memo,
  edit builder: Builder,
) -> Entry {
  if row is [only] { return only.entry }

  middle_rank = (row[0].rank + end_rank) / 2
  split = min(row.partition_point(found => found.rank < middle_rank), row.size - 1)

  // allow(may-not-terminate): two levels down, there's only one entry or half of the stretches
  first = join(row[..split], row[split].rank, revision, edit memo, edit builder)
  second = join(row[split..], end_rank, revision, edit memo, edit builder)

  outcome = both(first.outcome, second.outcome, edit builder)
  (a, b) = (first.tally(revision), second.tally(revision))
  tally = Tally {
    results: a.results + b.results,
    kept: a.kept + b.kept,
    forests: a.forests + b.forests,
  }

  entry = Entry { key: first.key, outcome, revision, joined: Frozen.of(tally) }
  memo.put(row[0].start, entry)
  entry
}

fn both(first: Outcome, second: Outcome, edit builder: Builder) -> Outcome {
  size = first.size + second.size
  later = second.nodes.map(nodes => nodes.moved(first.size))
  nodes = if first.nodes is some(left) and later is some(right) {
    builder.group([left, right], size)
  } else {
    first.nodes else later
  }

  Outcome {
    is_match: true,
    size,
    examined: max(first.examined, first.size + second.examined),
    nodes,
  }
}
