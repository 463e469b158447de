// Checks each answer of a parser against the models.

import reparser { Edit, Grammar, Node, Parser, Rule, Tree, Update, Work }
import ../../src/parser { parse_in_blocks }
import ../models/explaining
import ../models/model { Model, Row }
import ./inspecting { shown }

// A parser that's compared with the model after each call.
pub type Watched {
  pub readonly parser: Parser,
  rules: List<Rule>,
  model: Model,
  id_pairs: IdPairs = IdPairs {},
  rows: List<Row> = [],
  pub asks_for_errors: Bool = true,
}

pub fn Watched.new(rules: [Rule], text: Str, block_size: Int) -> Watched {
  parser = parse_in_blocks(Grammar.new(rules), text, block_size)
  var watched = Watched { parser, rules, model: Model.new(text, block_size) }
  watched.expect_the_models_tree()
  watched
}

fn Watched.expect_the_models_tree(edit self) {
  @rows = rows_of(@parser.tree())
  expected = @model.parse(@rules)
  expect without_ids(@rows) == without_ids(expected)
  expect @id_pairs.add(@rows, expected)
  if @model.error_at is some(at) { expect @parser.tree().root() fails error and error.at == at }

  // The model is never asked, so its ids and counts show that asking changes none.
  if @asks_for_errors { @expect_the_models_errors() }
}

// No test gives this a rule of its own named error.
fn Watched.expect_the_models_errors(edit self) {
  errors = @parser.errors()
  is_clean = @model.error_at is none and not @rows.any(row => row.rule == "error")
  expect errors.is_empty() == is_clean
  if not is_clean { expect errors == explaining.errors_of(@rules, @model.text) }
}

pub fn Watched.apply(edit self, edits: [Edit]) -> Update {
  update = @parser.apply(edits)

  before = copy @rows
  (remembered, rules_run, reuse_count) =
    (@model.result_count(), @model.rules_run, @model.reuse_count)
  for change in edits { @model.apply(change) }
  kept = @model.result_count()
  expect @parser.text == @model.text
  @expect_the_models_tree()

  replaced = update.replaced()
  expect rows_of(update.tree) == @rows
  expect are_only_in(replaced.removed, before, @rows)
  expect are_only_in(replaced.added, @rows, before)
  expect update.reused_nodes == before.size - replaced.removed.size
  expect update.work == Work {
    kept,
    discarded: remembered - kept,
    reused: @model.reuse_count - reuse_count,
    evaluated: @model.rules_run - rules_run,
  }

  update
}

pub fn Watched.expect_a_fresh_tree(self) {
  var fresh = Model.new(@model.text)
  expect without_ids(@rows) == without_ids(fresh.parse(@rules))
  expect shown(@parser.tree()) == shown(Parser.new(Grammar.new(@rules), @model.text).tree())
}

// The package and the model number their nodes differently, but have to agree on which are the
// same.
type IdPairs { by_ours: Map<Int, Int> = Map(), by_models: Map<Int, Int> = Map() }

// Returns whether each id on one side has only ever been paired with one id on the other.
fn IdPairs.add(edit self, ours: [Row], models: [Row]) -> Bool {
  for index, row in ours {
    model_id = models[index].id
    if @by_ours.get_or_insert(row.id, model_id) != model_id { return false }
    if @by_models.get_or_insert(model_id, row.id) != row.id { return false }
  }

  Set.of(ours.map(row => row.id)).size == ours.size
}

pub fn rows_of(tree: Tree) -> List<Row> {
  var rows = List<Row>()
  add_rows(tree.root() catch _ { return [] }, 0, edit rows)
  rows
}

pub fn add_rows(node: Node, depth: Int, edit rows: List<Row>) {
  first = rows.size
  rows.push(row_of(node, depth))
  for child in node.children() { add_rows(child, depth + 1, edit rows) }
  expect node.node_count() == rows.size - first
}

fn row_of(node: Node, depth: Int) -> Row {
  Row { id: node.id(), depth, rule: node.rule(), start: node.range().start, end: node.range().end }
}

// Whether `nodes` are just the rows whose ids `others` doesn't have.
pub fn are_only_in(nodes: [Node], rows: [Row], others: [Row]) -> Bool {
  other_ids = Set.of(others.map(other => other.id))
  only = rows.filter(row => not other_ids.has(row.id))
  nodes.map(node => row_of(node, 0)) == only.map(row => Row { ..row, depth: 0 })
}

pub fn without_ids(rows: [Row]) -> List<Row> { rows.map(row => Row { ..row, id: 0 }) }
