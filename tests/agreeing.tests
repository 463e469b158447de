// Compares the package with the plain parser. Every answer has to be the same, even ids and counts.

import random { Rng }
import reparser { Edit, Grammar, Node, Parser, Range, Tree }
import ../bench/editor/typist { Language }
import ../src/parser { parse_in_blocks }
import ./generate { random_edits, random_long_text, random_rules, random_text, with_spare_rules }
import ./plain/parser as plain_parser
import ./plain/tree as plain_tree
import ./samples { lists }

data Facts { id: Int, rule: Str, start: Int, end: Int, node_count: Int }

fn facts(nodes: [Node]) -> List<Facts> {
  nodes.map(node => {
    (start, end) = (node.range().start, node.range().end)
    Facts { id: node.id(), rule: node.rule(), start, end, node_count: node.node_count() }
  })
}

fn plain_facts(nodes: [plain_tree.Node]) -> List<Facts> {
  nodes.map(node => {
    (start, end) = (node.range().start, node.range().end)
    Facts { id: node.id(), rule: node.rule(), start, end, node_count: node.node_count() }
  })
}

fn expect_same_part(tree: Tree, plain: plain_tree.Tree, start: Int, end: Int) {
  plain_root = plain.root() catch error {
    expect samples.shown(tree) == "{error}"
    return
  }

  nodes = tree.root().nodes_in(Range { start, end })
  plain_nodes = plain_root.nodes_in(plain_tree.Range { start, end })
  expect facts(nodes) == plain_facts(plain_nodes)
  for index in 0..nodes.size by 7 {
    expect facts(nodes[index].children()) == plain_facts(plain_nodes[index].children())
    expect facts(nodes[index].nodes_in(Range { start: start + 9, end: start + 14 }))
      == plain_facts(plain_nodes[index].nodes_in(plain_tree.Range {
        start: start + 9,
        end: start + 14,
      }))
  }
}

type Pair { fast: Parser, plain: plain_parser.Parser }

fn Pair.new(grammar: Grammar, text: Str, block_size: Int) -> Pair {
  pair = Pair {
    fast: parse_in_blocks(grammar, text, block_size),
    plain: plain_parser.parse_in_blocks(grammar, text, block_size),
  }

  pair.expect_same_trees()
  pair
}

fn Pair.expect_same_trees(self) {
  expect_same_part(@fast.tree(), @plain.tree(), 0, @fast.text.size)
}

fn Pair.apply(edit self, edits: [Edit]) {
  plain = @plain.apply(edits) catch refusal {
    expect @fast.apply(edits) fails error and error == refusal
    expect @fast.text == @plain.text
    return
  }

  fast = @fast.apply(edits)
  expect @fast.text == @plain.text
  expect "{fast.work}" == "{plain.work}"
  expect "{fast.changed_ranges}" == "{plain.changed_ranges}"
  expect fast.reused_nodes == plain.reused_nodes

  (replaced, plain_replaced) = (fast.replaced(), plain.replaced())
  expect facts(replaced.removed) == plain_facts(plain_replaced.removed)
  expect facts(replaced.added) == plain_facts(plain_replaced.added)

  at = edits.first()?.start else 0
  expect_same_part(fast.tree, plain.tree, at - 10, at + 20)
}

test "they agree on random grammars, texts and edits" (seed: u64) {
  var rng = random.new(seed)
  spares = [0, 0, 0, 28, 40][rng.below(5)]
  grammar = Grammar.new(with_spare_rules(random_rules(edit rng), spares))
  text = if rng.below(2) == 0 { random_text(edit rng, 24) } else { random_long_text(edit rng) }
  var pair = Pair.new(grammar, text, [1, 4, 30, 2048][rng.below(4)])
  for _ in 0..15 { pair.apply(random_edits(edit rng, pair.fast.text)) }
  pair.expect_same_trees()
}

test "they agree on many edits at once, some of which are refused" (seed: u64) {
  var rng = random.new(seed)
  var pair = Pair.new(lists(), "(if a (b c)) ;é\n".repeat(4), 8)
  for _ in 0..10 {
    edits = List.filled_by(rng.below(12), _ => {
      start = rng.below(pair.fast.text.size + 2)
      text = ["", "", "x", " if ", "(a)", ";é\n"][rng.below(6)]
      Edit { start, end: start + [0, 0, 1, 2, 7][rng.below(5)], text }
    })

    pair.apply(edits)
  }
}

test "they agree on an editor's work" {
  set_time_limit(120s)

  language = each(Language.all)
  var rng = random.new(1)
  var pair = Pair.new(Grammar.new(language.rules()), language.file(edit rng, 9000), each(200, 2048))
  for round in 0..6 {
    for key in typist.burst(language, edit rng, pair.fast.text) { pair.apply([key]) }
    for key in typist.open_and_undo(language, edit rng, pair.fast.text) { pair.apply([key]) }
    pair.apply([typist.cut_or_paste(language, edit rng, pair.fast.text)])
    if round == 3 { pair.apply(typist.replace_all(pair.fast.text)) }
    pair.expect_same_trees()
  }
}
