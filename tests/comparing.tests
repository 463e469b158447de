// Compares the package with the model, on random grammars, texts and edits.

import random
import reparser { Grammar, Node, Parser, Tree }
import ../src/parser { parse_in_blocks }
import ./generate { random_edits, random_rules, random_text }
import ./model { Model, Origins, Row }
import ./samples { shown }

const one_block = 1000  // No text here is this long.

fn rows_of(tree: Tree) -> List<Row> {
  var rows = List<Row>()
  add_rows(tree.root() catch _ { return [] }, 0, edit rows)
  rows
}

fn add_rows(node: Node, depth: Int, edit rows: List<Row>) {
  rows.push(row_of(node, depth))
  for child in node.children() { add_rows(child, depth + 1, edit rows) }
}

fn row_of(node: Node, depth: Int) -> Row {
  Row { id: node.id(), depth, rule: node.rule(), start: node.range().start, end: node.range().end }
}

// Whether `nodes` are just the rows whose ids `others` doesn't have.
fn are_only_in(nodes: [Node], rows: [Row], others: [Row]) -> Bool {
  only = rows.filter(row => not others.any(other => other.id == row.id))
  nodes.map(node => row_of(node, 0)) == only.map(row => Row { ..row, depth: 0 })
}

fn without_ids(rows: [Row]) -> List<Row> { rows.map(row => Row { ..row, id: 0 }) }

// The package and the model number their nodes differently, but have to agree on which are the
// same.
type IdPairs { by_ours: Map<Int, Int> = Map(), by_models: Map<Int, Int> = Map() }

// Returns whether each id on one side has only ever been paired with one id on the other.
fn IdPairs.add(edit self, ours: [Row], models: [Row]) -> Bool {
  for index, row in ours {
    model_id = models[index].id
    if @by_ours.get_or_insert(row.id, model_id) != model_id { return false }
    if @by_models.get_or_insert(model_id, row.id) != row.id { return false }
  }

  Set.of(ours.map(row => row.id)).size == ours.size
}

test "a fresh parse gives the model's tree" (seed: u64) {
  var rng = random.new(seed)
  rules = random_rules(edit rng)
  grammar = Grammar.new(rules)
  for _ in 0..10 {
    text = random_text(edit rng, 12)
    var model = Model.new(text)
    expect without_ids(rows_of(Parser.new(grammar, text).tree())) == without_ids(model.parse(rules))
  }
}

test "a series of edits has the same effects as in the model" (seed: u64) {
  var rng = random.new(seed)
  rules = random_rules(edit rng)
  grammar = Grammar.new(rules)
  var model = Model.new(random_text(edit rng, 24))
  block_size = each(1, 4, one_block)
  var parser = parse_in_blocks(grammar, model.text, block_size)
  var id_pairs = IdPairs {}
  expect id_pairs.add(rows_of(parser.tree()), model.parse(rules))

  for _ in 0..12 {
    before = rows_of(parser.tree())
    earlier = copy model
    edits = random_edits(edit rng, model.text)
    for change in edits { model.apply(change) }
    kept = model.result_count()
    update = parser.apply(edits)
    after = rows_of(update.tree)
    expect parser.text == model.text

    var fresh = Model.new(model.text)
    expect without_ids(after) == without_ids(fresh.parse(rules))
    expect shown(update.tree) == shown(Parser.new(grammar, model.text).tree())

    expect id_pairs.add(after, model.parse(rules))
    expect are_only_in(update.replaced().removed, before, after)
    expect are_only_in(update.replaced().added, after, before)
    expect update.reused_nodes == after.count(row => before.any(other => other.id == row.id))

    work = update.work
    expect work.evaluated == model.rules_run - earlier.rules_run

    // With several blocks, the package also keeps stretches of items, which the model doesn't have.
    discarded = earlier.result_count() - kept
    expect work.kept >= kept and work.discarded >= discarded
    if block_size == one_block { expect work.kept == kept and work.discarded == discarded }
  }
}

test "the changed ranges are the model's, and leave nothing stale on an editor's screen" (
  seed: u64,
) {
  var rng = random.new(seed)
  var parser = parse_in_blocks(Grammar.new(random_rules(edit rng)), random_text(edit rng, 24), 4)
  for _ in 0..12 {
    before = rows_of(parser.tree())
    edits = random_edits(edit rng, parser.text)
    var origins = Origins.new(parser.text)
    for change in edits { origins.apply(change) }

    ranges = parser.apply(edits).changed_ranges
    after = rows_of(parser.tree())
    for at, is_changed in origins.changed_bytes(before, after) {
      is_reported = ranges.any(range => range.start <= at < range.end)
      expect is_reported == is_changed
      expect is_reported or origins.looks_the_same(at, before, after)
    }

    for at in 0..=parser.text.size {
      if origins.is_seam(at) { expect ranges.any(range => range.start <= at <= range.end) }
    }

    for index, range in ranges {
      expect 0 <= range.start <= range.end <= parser.text.size
      expect range.start < range.end or origins.is_seam(range.start)
      expect index == 0 or ranges[index - 1].end < range.start
    }
  }
}
