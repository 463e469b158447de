// Checks that a long log with its newest line first keeps every result and every id.

import reparser { Edit, Grammar, Parser, Tree }
import ../tests/support/grammars { log_rules }
import ./support/measure { check }

const line = "hello world\n"
const line_count = 100_000
const undone_count = 20_000

fn main() {
  var parser = Parser.new(Grammar.new(log_rules()), "")
  var root_ids = List<Int>(), line_ids = List<Int>()
  for count in 1..=line_count {
    update = parser.apply([Edit.insert(0, line)])
    check(update.work.evaluated == 2, "only the file and the new line are evaluated")
    check(update.reused_nodes == count - 1, "every earlier line keeps its id")

    [root, newest] = update.replaced().added else panic("only the root and a line are new")
    root_ids.push(root.id())
    line_ids.push(newest.id())
    if count == undone_count { undo_all(copy parser, root_ids, line_ids) }
  }

  check_lines(parser.tree(), line_ids)
}

// The ids are those of each call's new nodes.
fn undo_all(take parser: Parser, root_ids: [Int], line_ids: [Int]) {
  kept = parser.tree()
  for count in reverse 1..line_ids.size {
    update = parser.apply([Edit.delete(0, line.size)])
    check(update.work.evaluated == 0, "this text has been parsed before")
    check(update.tree.root().id() == root_ids[count - 1], "the root gets its old id back")
    check(update.reused_nodes == count, "every remaining line keeps its id")
    if count % 1000 == 1 { check_lines(update.tree, line_ids[..count]) }
  }

  check("{parser.tree().root()}" == "(file 0..12 (line 0..12))", "the first line is left")
  check_lines(kept, line_ids)
}

fn check_lines(tree: Tree, ids: [Int]) {
  root = tree.root()
  check(root.node_count() == ids.size + 1, "there's a node for each line, and the root")
  for index, node in root.children() {
    check(node.id() == ids[ids.size - 1 - index], "a line has the id that it was first given")
    check(node.range().start == index * line.size, "a line is at its position in this tree")
  }
}
