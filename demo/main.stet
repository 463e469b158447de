// Edits a short file, and prints what an editor would be told after each edit.

import reparser { Edit, Node, Parser, Update }
import ./language

fn main() {
  var parser = Parser.new(language.grammar(), "width = 4\narea = width * 3\ndepth = 2\n")
  Console.print("lines: {labels(parser.tree().root().children())}")

  for change in [Edit.insert(9, "0"), Edit.insert(26, "("), Edit.insert(28, " + 1)")] {
    Console.print("\ntype \"{change.text}\" at {change.start}")
    update = parser.apply([change])
    print_update(update, parser.text)
  }
}

fn print_update(update: Update, text: Str) {
  replaced = update.replaced()
  Console.print("  lines:   {labels(update.tree.root().children())}")
  Console.print("  removed: {rules(replaced.removed)}")
  Console.print("  added:   {rules(replaced.added)}")
  for range in update.changed_ranges {
    Console.print("  changed: {text[range.start..range.end].trim()}")
  }

  Console.print("  work:    {update.reused_nodes} nodes reused, {update.work.evaluated} rules run")
}

fn labels(nodes: [Node]) -> Text {
  nodes.map(node => "{node.rule()}#{node.id()} at {node.range().start}").join(", ")
}

fn rules(nodes: [Node]) -> Text { nodes.map(node => node.rule()).join(" ") }
