// Trees and nodes as callers see them, with rule names and positions in the text.

import ./forest { Forest }
import ./walk { Walk }

// The bytes from `start` up to but not including `end`.
pub data Range { start: Int, end: Int }

// The text doesn't match the grammar. `at` is the furthest character that the parser examined, or
// the first that the start rule left over if that's further. It may be the end of the text.
pub data SyntaxError { at: Size }

SyntaxError is Shown {
  fn text(self) -> Text { "syntax error at byte {@at}" }
}

pub type Top = root(Forest) | error(SyntaxError)

// The parse of one version of a text. It's cheap to copy, and later edits don't change it.
pub type Tree { internal top: Top }

// Returns the start rule's node, which covers the whole text.
pub fn Tree.root(self) -> Node fails SyntaxError {
  match @top {
    :root(place) => Node.at(place)
    :error(error) => fail error
  }
}

internal fn Tree.all_nodes(self) -> List<Node> {
  root = @root() catch _ { return [] }
  if root.node_count() == 1 { [root] } else { root.nodes_in(root.range()) }
}

// A match of one rule, at its position in one tree. It's cheap to copy.
pub type Node { place: Forest }

internal fn Node.at(place: Forest) -> Node { Node { place } }

// A node keeps its id for as long as it's reused, and its parser never gives that id to another.
pub fn Node.id(self) -> Size { @place.piece.id }

pub fn Node.rule(self) -> Str { @place.piece.names.value[@rule_number()] }

internal fn Node.rule_number(self) -> Size { @place.piece.rule }

pub fn Node.range(self) -> Range {
  Range { start: @place.start, end: @place.start + @place.piece.size }
}

// Counts this node and all the nodes inside it, in constant time.
pub fn Node.node_count(self) -> Size { @place.piece.node_count }

pub fn Node.children(self) -> List<Node> {
  var children = List<Node>(), walk = Walk { pending: [@place] }
  walk.enter()
  while walk.head() is some(head) {
    if head.is_node {
      children.push(walk.node())
      walk.skip()
    } else {
      walk.enter()
    }
  }

  children
}

// Returns the nodes from this one down that have a byte in `range`. They come in the text's order,
// with each parent before its children.
pub fn Node.nodes_in(self, range: Range) -> List<Node> {
  var nodes = List<Node>(), pending: List<Forest> = [@place]
  while pending.pop() is some(place) {
    end = place.start + place.piece.size
    if max(place.start, range.start) >= min(end, range.end) { continue }
    if place.piece.kind is :node { nodes.push(Node.at(place)) }
    for part in reverse place.piece.parts { pending.push(part.moved(place.start)) }
  }

  nodes
}

// Writes a node and all that's inside it without their ids, as in "(sum 0..3 (term 0..1))".
Node is Shown {
  fn text(self) -> Text {
    var out = "", pending: List<Node?> = [self]  // A none stands for a closing parenthesis.
    while pending.pop() is some(next) {
      node = next else {
        out.push(')')
        continue
      }

      if not out.is_empty() { out.push(' ') }
      out.add("({node.rule()} {node.range().start}..{node.range().end}")
      pending.push(none)
      for child in reverse node.children() { pending.push(child) }
    }

    out
  }
}
