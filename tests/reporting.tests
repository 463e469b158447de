// What an update reports, in cases that were worked out by hand.

import reparser { Edit, Node, Parser, Range }
import ./support/grammars { lists }
import ./support/inspecting { shown }

fn labels(nodes: [Node]) -> List<Text> {
  nodes.map(node => "{node.rule()} {node.range().start}..{node.range().end}")
}

test "only the nodes around an edit are replaced" {
  var parser = Parser.new(lists(), "(a) (b c) (d)")
  replaced = parser.apply([Edit.insert(6, "xx")]).replaced()
  expect labels(replaced.removed) == ["file 0..13", "list 4..9", "word 5..6"]
  expect labels(replaced.added) == ["file 0..15", "list 4..11", "word 5..8"]
}

test "a reused node keeps its id and moves, while the old tree stays as it was" {
  var parser = Parser.new(lists(), "a (b)")
  before = parser.tree()
  list = parser.apply([Edit.insert(0, "xyz")]).tree.root().children()[1]
  expect list.id() == before.root().children()[1].id()
  expect "{list}" == "(list 5..8 (word 6..7))"
  expect shown(before) == "(file 0..5 (word 0..1) (list 2..5 (word 3..4)))"
}

test "a node is replaced if it looked at the edited character just past its end" {
  var parser = Parser.new(lists(), "ab (c)")
  replaced = parser.apply([Edit { start: 2, end: 3, text: "\n" }]).replaced()
  expect labels(replaced.added) == ["file 0..6", "word 0..2"]
}

test "nodes come back with their ids when a syntax error is mended" {
  var parser = Parser.new(lists(), "(a)")
  word = parser.tree().root().nodes_in(Range { start: 1, end: 2 })[2]

  broken = parser.apply([Edit.insert(0, "(")])
  expect shown(broken.tree) == "syntax error at byte 4"
  expect broken.replaced().removed.size == 3 and broken.replaced().added.is_empty()

  mended = parser.apply([Edit.insert(4, ")")]).replaced()
  expect labels(mended.added) == ["file 0..5", "list 0..5", "list 1..4", "word 2..3"]
  expect mended.added[3].id() == word.id() and mended.removed.is_empty()
}

test "an edit at the bottom of a very deep tree replaces each list around it" {
  depth = 100_000
  var parser = Parser.new(lists(), "(".repeat(depth) + ")".repeat(depth))
  replaced = parser.apply([Edit.insert(depth, "a")]).replaced()
  expect replaced.removed.size == depth + 1 and replaced.added.size == depth + 2
}

fn changed_texts(text: Str, edits: [Edit]) -> List<Text> {
  var parser = Parser.new(lists(), text)
  update = parser.apply(edits)
  update.changed_ranges.map(range => copy parser.text[range.start..range.end])
}

test "an edit that keeps the structure changes only its own text" {
  expect changed_texts("(ab) (cd)", [Edit.insert(2, "x"), Edit.insert(10, " y")]) == ["x", " y"]
  expect changed_texts("(abc)", [Edit.delete(2, 3)]) == [""]
  expect changed_texts("(abc)", [Edit.insert(2, "x"), Edit.delete(2, 3)]) == []
}

test "text that's parsed differently is changed too" {
  expect changed_texts("a (b) c\nd", [Edit.insert(2, ";")]) == [";(b) c"]
  expect changed_texts("(a if b)", [Edit.insert(5, "s")]) == ["ifs"]
  expect changed_texts("(a b c d)", [Edit.delete(4, 5)]) == ["bc"]
}

test "the whole text changes when a syntax error comes or goes, but not while it stays" {
  expect changed_texts("a b", [Edit.insert(2, "(")]) == ["a (b"]
  expect changed_texts("a (b", [Edit.insert(4, "c")]) == ["c"]
  expect changed_texts("a (b", [Edit.insert(4, ")")]) == ["a (b)"]
}
