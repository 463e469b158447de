// Compares the package with the model, on random grammars, texts and edits.

import random
import reparser { Edit, Grammar, Node, Parser, Range, Rule, Tree, Update, Work }
import ../src/parser { parse_in_blocks }
import ./explaining
import ./generate {
  random_edits, random_long_text, random_recovering_rules, random_rules, random_text, so_many_edits,
  with_spare_rules,
}
import ./locating { random_line_edits, random_lines }
import ./model { Model, Origins, Row }
import ./samples { shown, statement_rules }

fn rows_of(tree: Tree) -> List<Row> {
  var rows = List<Row>()
  add_rows(tree.root() catch _ { return [] }, 0, edit rows)
  rows
}

fn add_rows(node: Node, depth: Int, edit rows: List<Row>) {
  first = rows.size
  rows.push(row_of(node, depth))
  for child in node.children() { add_rows(child, depth + 1, edit rows) }
  expect node.node_count() == rows.size - first
}

fn row_of(node: Node, depth: Int) -> Row {
  Row { id: node.id(), depth, rule: node.rule(), start: node.range().start, end: node.range().end }
}

// Whether `nodes` are just the rows whose ids `others` doesn't have.
fn are_only_in(nodes: [Node], rows: [Row], others: [Row]) -> Bool {
  other_ids = Set.of(others.map(other => other.id))
  only = rows.filter(row => not other_ids.has(row.id))
  nodes.map(node => row_of(node, 0)) == only.map(row => Row { ..row, depth: 0 })
}

fn without_ids(rows: [Row]) -> List<Row> { rows.map(row => Row { ..row, id: 0 }) }

// The package and the model number their nodes differently, but have to agree on which are the
// same.
type IdPairs { by_ours: Map<Int, Int> = Map(), by_models: Map<Int, Int> = Map() }

// Returns whether each id on one side has only ever been paired with one id on the other.
fn IdPairs.add(edit self, ours: [Row], models: [Row]) -> Bool {
  for index, row in ours {
    model_id = models[index].id
    if @by_ours.get_or_insert(row.id, model_id) != model_id { return false }
    if @by_models.get_or_insert(model_id, row.id) != row.id { return false }
  }

  Set.of(ours.map(row => row.id)).size == ours.size
}

test "a fresh parse gives the model's tree" (seed: u64) {
  var rng = random.new(seed)
  rules = random_rules(edit rng)
  grammar = Grammar.new(rules)
  for _ in 0..10 {
    text = random_text(edit rng, 12)
    var model = Model.new(text)
    expect without_ids(rows_of(Parser.new(grammar, text).tree())) == without_ids(model.parse(rules))
  }
}

// A parser that's compared with the model after each call.
pub type Watched {
  pub readonly parser: Parser,
  rules: List<Rule>,
  model: Model,
  id_pairs: IdPairs = IdPairs {},
  rows: List<Row> = [],
  pub asks_for_errors: Bool = true,
}

pub fn Watched.new(rules: [Rule], text: Str, block_size: Int) -> Watched {
  parser = parse_in_blocks(Grammar.new(rules), text, block_size)
  var watched = Watched { parser, rules, model: Model.new(text, block_size) }
  watched.expect_the_models_tree()
  watched
}

fn Watched.expect_the_models_tree(edit self) {
  @rows = rows_of(@parser.tree())
  expected = @model.parse(@rules)
  expect without_ids(@rows) == without_ids(expected)
  expect @id_pairs.add(@rows, expected)
  if @model.error_at is some(at) { expect @parser.tree().root() fails error and error.at == at }

  // The model is never asked, so its ids and counts show that asking changes none.
  if @asks_for_errors { @expect_the_models_errors() }
}

// No test gives this a rule of its own named error.
fn Watched.expect_the_models_errors(edit self) {
  errors = @parser.errors()
  is_clean = @model.error_at is none and not @rows.any(row => row.rule == "error")
  expect errors.is_empty() == is_clean
  if not is_clean { expect errors == explaining.errors_of(@rules, @model.text) }
}

pub fn Watched.apply(edit self, edits: [Edit]) -> Update {
  update = @parser.apply(edits)

  before = copy @rows
  (remembered, rules_run, reuse_count) =
    (@model.result_count(), @model.rules_run, @model.reuse_count)
  for change in edits { @model.apply(change) }
  kept = @model.result_count()
  expect @parser.text == @model.text
  @expect_the_models_tree()

  replaced = update.replaced()
  expect rows_of(update.tree) == @rows
  expect are_only_in(replaced.removed, before, @rows)
  expect are_only_in(replaced.added, @rows, before)
  expect update.reused_nodes == before.size - replaced.removed.size
  expect update.work == Work {
    kept,
    discarded: remembered - kept,
    reused: @model.reuse_count - reuse_count,
    evaluated: @model.rules_run - rules_run,
  }

  update
}

fn Watched.expect_a_fresh_tree(self) {
  var fresh = Model.new(@model.text)
  expect without_ids(@rows) == without_ids(fresh.parse(@rules))
  expect shown(@parser.tree()) == shown(Parser.new(Grammar.new(@rules), @model.text).tree())
}

test "a series of edits has the same effects as in the model" (seed: u64) {
  var rng = random.new(seed)
  var watched = Watched.new(random_rules(edit rng), random_text(edit rng, 24), each(1, 4, 1000))
  for _ in 0..12 {
    _ = watched.apply(random_edits(edit rng, watched.parser.text))
    watched.expect_a_fresh_tree()
  }
}

test "edits have the model's effects if the errors are only asked for now and then" (seed: u64) {
  var rng = random.new(seed)
  rules = random_recovering_rules(edit rng)
  var watched = Watched.new(rules, random_text(edit rng, 24), each(1, 4, 1000))
  for _ in 0..12 {
    watched.asks_for_errors = rng.below(3) == 0
    _ = watched.apply(random_edits(edit rng, watched.parser.text))
    watched.expect_a_fresh_tree()
  }
}

test "edits have the model's effects in a text of many lines" (seed: u64) {
  var rng = random.new(seed)
  rules = if rng.below(2) == 0 { statement_rules() } else { random_recovering_rules(edit rng) }
  var watched = Watched.new(rules, random_lines(edit rng, 20), each(1, 4, 1000))
  for _ in 0..8 {
    watched.asks_for_errors = rng.below(3) > 0
    _ = watched.apply(random_line_edits(edit rng, watched.parser.text))
  }
}

// Has texts that are too long for short results, and rules that are too many for marks or for
// one byte of a key.
fn large_case(edit rng: random.Rng) -> Watched {
  rules = with_spare_rules(random_rules(edit rng), [0, 0, 28, 40, 254][rng.below(5)])
  Watched.new(rules, random_long_text(edit rng), [1, 4, 30, 300, 2048][rng.below(5)])
}

test "edits have the model's effects with long texts and many rules" (seed: u64) {
  set_time_limit(120s)

  var rng = random.new(seed)
  var watched = large_case(edit rng)
  for _ in 0..6 {
    _ = watched.apply(random_edits(edit rng, watched.parser.text))
  }

  watched.expect_a_fresh_tree()
}

test "nodes_in finds just the nodes that have a byte in the range, from any node" (seed: u64) {
  set_time_limit(120s)

  var rng = random.new(seed)
  var watched = large_case(edit rng)
  for _ in 0..3 {
    var node = watched.apply(random_edits(edit rng, watched.parser.text)).tree.root() catch _ {
      continue
    }

    loop {
      var rows = List<Row>()
      add_rows(node, 0, edit rows)
      for _ in 0..8 {
        start = node.range().start - 2 + rng.below(node.range().end - node.range().start + 4)
        end = start - 1 + rng.below([4, 40, 900][rng.below(3)])
        wanted = rows.filter(row => max(row.start, start) < min(row.end, end))
        expect are_only_in(node.nodes_in(Range { start, end }), wanted, [])
      }

      node = rng.choice(node.children()) else break
    }
  }
}

fn expect_the_models_ranges(edit parser: Parser, edits: [Edit]) {
  before = rows_of(parser.tree())
  var origins = Origins.new(parser.text)
  for change in edits { origins.apply(change) }

  ranges = parser.apply(edits).changed_ranges
  after = rows_of(parser.tree())
  for at, is_changed in origins.changed_bytes(before, after) {
    is_reported = ranges.any(range => range.start <= at < range.end)
    expect is_reported == is_changed
    expect is_reported or origins.looks_the_same(at, before, after)
  }

  for at in 0..=parser.text.size {
    if origins.is_seam(at) { expect ranges.any(range => range.start <= at <= range.end) }
  }

  for index, range in ranges {
    expect 0 <= range.start <= range.end <= parser.text.size
    expect range.start < range.end or origins.is_seam(range.start)
    expect index == 0 or ranges[index - 1].end < range.start
  }
}

test "the changed ranges are the model's, and leave nothing stale on an editor's screen" (
  seed: u64,
) {
  var rng = random.new(seed)
  var parser = parse_in_blocks(Grammar.new(random_rules(edit rng)), random_text(edit rng, 24), 4)
  for _ in 0..12 {
    expect_the_models_ranges(edit parser, random_edits(edit rng, parser.text))
  }
}

test "the changed ranges are the model's with recovering lists" (seed: u64) {
  var rng = random.new(seed)
  grammar = Grammar.new(random_recovering_rules(edit rng))
  var parser = parse_in_blocks(grammar, random_text(edit rng, 24), 4)
  for _ in 0..12 {
    expect_the_models_ranges(edit parser, random_edits(edit rng, parser.text))
  }
}

test "the changed ranges are the model's in a long text" (seed: u64) {
  set_time_limit(120s)

  var rng = random.new(seed)
  var parser = parse_in_blocks(Grammar.new(random_rules(edit rng)), random_long_text(edit rng), 100)
  for _ in 0..3 {
    expect_the_models_ranges(edit parser, random_edits(edit rng, parser.text))
  }
}

test "a call with hundreds of edits in no order has the same effects as in the model" (seed: u64) {
  set_time_limit(120s)

  var rng = random.new(seed)
  var watched = Watched.new(random_rules(edit rng), random_text(edit rng, 200), 30)
  edits = so_many_edits(edit rng, watched.parser.text, rng.below(300))

  var parser = copy watched.parser
  expect_the_models_ranges(edit parser, edits)
  _ = watched.apply(edits)
}
