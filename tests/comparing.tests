// Compares the package with the model, on random grammars, texts and edits.

import random
import reparser { Edit, Grammar, Parser, Range }
import ../src/parser { parse_in_blocks }
import ./models/model { Model, Origins, Row }
import ./support/generate {
  random_edits, random_line_edits, random_lines, random_long_text, random_recovering_rules,
  random_rules, random_text, so_many_edits, with_high_keys, with_spare_rules,
}
import ./support/grammars { statement_rules }
import ./support/watched { Watched, add_rows, are_only_in, rows_of, without_ids }

test "a fresh parse gives the model's tree" (seed: u64) {
  var rng = random.new(seed)
  rules = random_rules(edit rng)
  grammar = Grammar.new(rules)
  for _ in 0..10 {
    text = random_text(edit rng, 12)
    var model = Model.new(text)
    expect without_ids(rows_of(Parser.new(grammar, text).tree())) == without_ids(model.parse(rules))
  }
}

test "a series of edits has the same effects as in the model" (seed: u64) {
  var rng = random.new(seed)
  var watched = Watched.new(random_rules(edit rng), random_text(edit rng, 24), each(1, 4, 1000))
  for _ in 0..12 {
    _ = watched.apply(random_edits(edit rng, watched.parser.text))
    watched.expect_a_fresh_tree()
  }
}

test "edits have the model's effects if the errors are only asked for now and then" (seed: u64) {
  var rng = random.new(seed)
  rules = random_recovering_rules(edit rng)
  var watched = Watched.new(rules, random_text(edit rng, 24), each(1, 4, 1000))
  for _ in 0..12 {
    watched.asks_for_errors = rng.below(3) == 0
    _ = watched.apply(random_edits(edit rng, watched.parser.text))
    watched.expect_a_fresh_tree()
  }
}

test "edits have the model's effects in a text of many lines" (seed: u64) {
  var rng = random.new(seed)
  rules = if rng.below(2) == 0 { statement_rules() } else { random_recovering_rules(edit rng) }
  var watched = Watched.new(rules, random_lines(edit rng, 20), each(1, 4, 1000))
  for _ in 0..8 {
    watched.asks_for_errors = rng.below(3) > 0
    _ = watched.apply(random_line_edits(edit rng, watched.parser.text))
  }
}

// Has texts that are too long for short results, and rules that may be too many for marks, for one
// band of keys or for short results.
fn large_case(edit rng: random.Rng) -> Watched {
  own_rules = random_rules(edit rng)
  rules = if rng.below(8) == 0 {
    with_high_keys(edit rng, own_rules)
  } else {
    with_spare_rules(own_rules, [0, 0, 28, 40, 254][rng.below(5)])
  }

  Watched.new(rules, random_long_text(edit rng), [1, 4, 30, 300, 2048][rng.below(5)])
}

test "edits have the model's effects with long texts and many rules" (seed: u64) {
  set_time_limit(120s)

  var rng = random.new(seed)
  var watched = large_case(edit rng)
  for _ in 0..6 {
    _ = watched.apply(random_edits(edit rng, watched.parser.text))
  }

  watched.expect_a_fresh_tree()
}

test "nodes_in finds just the nodes that have a byte in the range, from any node" (seed: u64) {
  set_time_limit(120s)

  var rng = random.new(seed)
  var watched = large_case(edit rng)
  for _ in 0..3 {
    var node = watched.apply(random_edits(edit rng, watched.parser.text)).tree.root() catch _ {
      continue
    }

    loop {
      var rows = List<Row>()
      add_rows(node, 0, edit rows)
      for _ in 0..8 {
        start = node.range().start - 2 + rng.below(node.range().end - node.range().start + 4)
        end = start - 1 + rng.below([4, 40, 900][rng.below(3)])
        wanted = rows.filter(row => max(row.start, start) < min(row.end, end))
        expect are_only_in(node.nodes_in(Range { start, end }), wanted, [])
      }

      node = rng.choice(node.children()) else break
    }
  }
}

fn expect_the_models_ranges(edit parser: Parser, edits: [Edit]) {
  before = rows_of(parser.tree())
  var origins = Origins.new(parser.text)
  for change in edits { origins.apply(change) }

  ranges = parser.apply(edits).changed_ranges
  after = rows_of(parser.tree())
  for at, is_changed in origins.changed_bytes(before, after) {
    is_reported = ranges.any(range => range.start <= at < range.end)
    expect is_reported == is_changed
    expect is_reported or origins.looks_the_same(at, before, after)
  }

  for at in 0..=parser.text.size {
    if origins.is_seam(at) { expect ranges.any(range => range.start <= at <= range.end) }
  }

  for index, range in ranges {
    expect 0 <= range.start <= range.end <= parser.text.size
    expect range.start < range.end or origins.is_seam(range.start)
    expect index == 0 or ranges[index - 1].end < range.start
  }
}

test "the changed ranges are the model's, and leave nothing stale on an editor's screen" (
  seed: u64,
) {
  var rng = random.new(seed)
  var parser = parse_in_blocks(Grammar.new(random_rules(edit rng)), random_text(edit rng, 24), 4)
  for _ in 0..12 {
    expect_the_models_ranges(edit parser, random_edits(edit rng, parser.text))
  }
}

test "the changed ranges are the model's with recovering lists" (seed: u64) {
  var rng = random.new(seed)
  grammar = Grammar.new(random_recovering_rules(edit rng))
  var parser = parse_in_blocks(grammar, random_text(edit rng, 24), 4)
  for _ in 0..12 {
    expect_the_models_ranges(edit parser, random_edits(edit rng, parser.text))
  }
}

test "the changed ranges are the model's in a long text" (seed: u64) {
  set_time_limit(120s)

  var rng = random.new(seed)
  var parser = parse_in_blocks(Grammar.new(random_rules(edit rng)), random_long_text(edit rng), 100)
  for _ in 0..3 {
    expect_the_models_ranges(edit parser, random_edits(edit rng, parser.text))
  }
}

test "a call with hundreds of edits in no order has the same effects as in the model" (seed: u64) {
  set_time_limit(120s)

  var rng = random.new(seed)
  var watched = Watched.new(random_rules(edit rng), random_text(edit rng, 200), 30)
  edits = so_many_edits(edit rng, watched.parser.text, rng.below(300))

  var parser = copy watched.parser
  expect_the_models_ranges(edit parser, edits)
  _ = watched.apply(edits)
}
