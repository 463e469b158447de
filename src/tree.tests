import ./forest { Ids }

fn view(place: Forest) -> Node { Node { names: Frozen.of(["list", "word"]), place } }

// The nodes of "(ab (c) de)".
fn sample(edit ids: Ids) -> Forest {
  inner = forest.join(none, forest.node(1, 1, none, edit ids), 1, edit ids)
  var items = forest.join(none, forest.node(1, 2, none, edit ids), 1, edit ids)
  items = forest.join(items, forest.node(0, 3, inner, edit ids), 4, edit ids)
  items = forest.join(items, forest.node(1, 2, none, edit ids), 8, edit ids)
  forest.node(0, 11, items, edit ids)
}

test "a node's children come in order, with their positions in the text" {
  var ids = Ids.new()
  root = view(sample(edit ids))
  expect "{root}" == "(list 0..11 (word 1..3) (list 4..7 (word 5..6)) (word 8..10))"
  expect root.node_count() == 5
}

test "a node that's shared has the same ids at another position" {
  var ids = Ids.new()
  here = view(sample(edit ids))
  there = view(Forest { start: 20, piece: here.place.piece })
  expect "{there}" == "(list 20..31 (word 21..23) (list 24..27 (word 25..26)) (word 28..30))"
  expect there.children().map(node => node.id()) == here.children().map(node => node.id())
}

fn starts_in(start: Int, end: Int) -> List<Int> {
  var ids = Ids.new()
  view(sample(edit ids)).nodes_in(Range { start, end }).map(node => node.range().start)
}

test "nodes_in finds the nodes that have a byte in the range" {
  expect starts_in(5, 6) == [0, 4, 5]
  expect starts_in(3, 4) == [0]
  expect starts_in(2, 5) == [0, 1, 4]
  expect starts_in(-9, 99) == [0, 1, 4, 5, 8]
  expect starts_in(5, 5) == [] and starts_in(6, 2) == []
}
