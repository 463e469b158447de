// Trees and nodes as callers see them, with rule names and positions in the text.

import ./forest { Forest }
import /src/name { Name }

// The bytes from `start` up to but not including `end`.
pub data Range { start: Int, end: Int }

// The text doesn't match the grammar. `at` is the furthest character that the parser examined, or
// the first that the start rule left over if that's further. It may be the end of the text.
pub data SyntaxError { at: Size }

SyntaxError is Shown {
  fn text(self) -> Text { "syntax error at byte {@at}" }
}

pub type Top = root(Forest) | error(SyntaxError)

// The parse of one version of a text. It's cheap to copy, and later edits don't change it.
pub type Tree { internal names: Frozen<List<Name>>, internal top: Top }

// Returns the start rule's node, which covers the whole text.
pub fn Tree.root(self) -> Node fails SyntaxError {
  match @top {
    :root(place) => Node { names: @names, place }
    :error(error) => fail error
  }
}

// A match of one rule, at its position in one tree. It's cheap to copy.
pub type Node { internal names: Frozen<List<Name>>, internal place: Forest }

// A node keeps its id for as long as it's reused, and its parser never gives that id to another.
pub fn Node.id(self) -> Size { @place.piece.id }

pub fn Node.rule(self) -> Str {
  :node(rule, _) = @place.piece.shape else panic("a Node is never made from a pair")
  @names.value[rule].text
}

pub fn Node.range(self) -> Range { Range { start: @place.start, end: @place.end() } }

// Counts this node and all the nodes inside it, in constant time.
pub fn Node.node_count(self) -> Size { @place.piece.node_count }

pub fn Node.children(self) -> List<Node> {
  var children = List<Node>(), pending = List<Forest>()
  @place.each_part(part => pending.push(part))
  while pending.pop() is some(place) {
    if place.piece.shape is :node(_, _) {
      children.push(Node { names: @names, place })
    } else {
      place.each_part(part => pending.push(part))
    }
  }

  children
}

// Returns the nodes from this one down that have a byte in `range`. They come in the text's order,
// with each parent before its children.
pub fn Node.nodes_in(self, range: Range) -> List<Node> {
  var nodes = List<Node>(), pending: List<Forest> = [@place]
  while pending.pop() is some(place) {
    if max(place.start, range.start) >= min(place.end(), range.end) { continue }
    place.each_part(part => pending.push(part))
    if place.piece.shape is :node(_, _) { nodes.push(Node { names: @names, place }) }
  }

  nodes
}

// Writes a node and all that's inside it without their ids, as in "(sum 0..3 (term 0..1))".
Node is Shown {
  fn text(self) -> Text {
    var out = "", pending: List<Node?> = [self]  // A none stands for a closing parenthesis.
    while pending.pop() is some(next) {
      node = next else {
        out.push(')')
        continue
      }

      if not out.is_empty() { out.push(' ') }
      out.add("({node.rule()} {node.range().start}..{node.range().end}")
      pending.push(none)
      for child in reverse node.children() { pending.push(child) }
    }

    out
  }
}
