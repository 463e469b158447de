// Compares the package with the model, on random grammars, texts and edits.

import random
import reparser { Edit, Grammar, Node, Parser, Tree }
import ../src/parser { parse_in_blocks }
import ./generate { random_edit, random_rules, random_text }
import ./model { Model, Row }
import ./samples { shown }

fn rows_of(tree: Tree) -> List<Row> {
  var rows = List<Row>()
  add_rows(tree.root() catch _ { return [] }, 0, edit rows)
  rows
}

fn add_rows(node: Node, depth: Int, edit rows: List<Row>) {
  range = node.range()
  rows.push(Row { id: node.id(), depth, rule: node.rule(), start: range.start, end: range.end })
  for child in node.children() { add_rows(child, depth + 1, edit rows) }
}

fn without_ids(rows: [Row]) -> List<Row> { rows.map(row => Row { ..row, id: 0 }) }

test "a fresh parse gives the model's tree" (seed: u64) {
  var rng = random.new(seed)
  rules = random_rules(edit rng)
  grammar = Grammar.new(rules)
  for _ in 0..10 {
    text = random_text(edit rng, 12)
    var model = Model.new(text)
    expect without_ids(rows_of(Parser.new(grammar, text).tree())) == without_ids(model.parse(rules))
  }
}

test "a series of edits has the same effects as in the model" (seed: u64) {
  var rng = random.new(seed)
  rules = random_rules(edit rng)
  grammar = Grammar.new(rules)
  var model = Model.new(random_text(edit rng, 24))
  var parser = parse_in_blocks(grammar, model.text, each(1, 4, 1000))
  _ = model.parse(rules)

  for _ in 0..12 {
    earlier = copy model
    var edits = List<Edit>()
    for _ in 0..(if rng.below(2) == 0 { 1 } else { rng.below(5) }) {
      change = random_edit(edit rng, model.text)
      model.apply(change)
      edits.push(change)
    }

    kept = model.result_count()
    _ = model.parse(rules)
    update = parser.apply(edits)
    expect parser.text == model.text

    var fresh = Model.new(model.text)
    expect without_ids(rows_of(update.tree)) == without_ids(fresh.parse(rules))
    expect shown(update.tree) == shown(Parser.new(grammar, model.text).tree())

    expect update.work.evaluated == model.rules_run - earlier.rules_run
    expect update.work.kept == kept and update.work.discarded == earlier.result_count() - kept
  }
}
