// Compares the package with the model, on random grammars and texts.

import random
import reparser { Grammar, Node, Parser, Tree }
import ./generate { random_rules, random_text }
import ./model { Model, Row }

fn rows_of(tree: Tree) -> List<Row> {
  var rows = List<Row>()
  add_rows(tree.root() catch _ { return [] }, 0, edit rows)
  rows
}

fn add_rows(node: Node, depth: Int, edit rows: List<Row>) {
  range = node.range()
  rows.push(Row { id: node.id(), depth, rule: node.rule(), start: range.start, end: range.end })
  for child in node.children() { add_rows(child, depth + 1, edit rows) }
}

fn without_ids(rows: [Row]) -> List<Row> { rows.map(row => Row { ..row, id: 0 }) }

test "a fresh parse gives the model's tree" (seed: u64) {
  var rng = random.new(seed)
  rules = random_rules(edit rng)
  grammar = Grammar.new(rules)
  for _ in 0..10 {
    text = random_text(edit rng, 12)
    var model = Model.new(text)
    expect without_ids(rows_of(Parser.new(grammar, text).tree())) == without_ids(model.parse(rules))
  }
}
