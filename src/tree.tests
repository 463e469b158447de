import ./edits { Edit }
import ./grammar { Expr, Grammar, Rule }
import ./parser { Parser }

fn sample() -> Parser {
  items = Expr.zero_or_more(:choice([:literal(" "), :rule("word"), :rule("list")]))
  list = Rule { name: "list", body: :sequence([:literal("("), items, :literal(")")]) }
  word = Rule { name: "word", body: :one_or_more(:range('a', 'z')) }
  Parser.new(Grammar.new([list, word]), "(ab (c) de)")
}

test "a node's children come in order, with their positions in the text" {
  root = sample().tree().root()
  expect "{root}" == "(list 0..11 (word 1..3) (list 4..7 (word 5..6)) (word 8..10))"
  expect root.node_count() == 5
}

test "a node that's shared has the same ids at another position" {
  var parser = sample()
  here = parser.tree().root()
  update = parser.apply([Edit.insert(11, ")"), Edit.insert(0, "(".pad_end(20))])
  there = update.tree.root().children()[0]
  expect "{there}" == "(list 20..31 (word 21..23) (list 24..27 (word 25..26)) (word 28..30))"
  expect there.children().map(node => node.id()) == here.children().map(node => node.id())
}

fn starts_in(start: Int, end: Int) -> List<Int> {
  sample().tree().root().nodes_in(Range { start, end }).map(node => node.range().start)
}

test "nodes_in finds the nodes that have a byte in the range" {
  expect starts_in(5, 6) == [0, 4, 5]
  expect starts_in(3, 4) == [0]
  expect starts_in(2, 5) == [0, 1, 4]
  expect starts_in(-9, 99) == [0, 1, 4, 5, 8]
  expect starts_in(5, 5) == [] and starts_in(6, 2) == []
}

test "error_nodes finds each one, in short nodes and long ones, parents first" {
  items = Expr.recovering_list(:rule("word"), :literal(")"), :rule("list"))
  list = Rule { name: "list", body: :sequence([:literal("("), items, :literal(")")]) }
  word = Rule { name: "word", body: :sequence([:one_or_more(:range('a', 'z')), :literal(" ")]) }
  words = "ab ".repeat(each(1, 100, 3000))
  var parser = Parser.new(Grammar.new([list, word]), "({words}?({words}!{words}){words})")
  starts = [1 + words.size, 3 + 2 * words.size]
  expect parser.tree().root().error_nodes().map(node => node.range().start) == starts

  root = parser.apply([Edit.insert(1, "c")]).tree.root()
  expect root.error_nodes().map(node => node.range().start - 1) == starts
}
