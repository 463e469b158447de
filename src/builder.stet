// Holds the nodes that a parse has made, until the rules around them finish.

import ./forest { Forest, Kind, Names, Piece }

// A state of the builder, which it can go back to.
pub data Mark { forest_count: Size = 0, node_count: Size = 0 }

pub type Builder {
  names: Names,
  pub readonly mark: Mark = Mark {},
  parts: List<Forest> = [],  // These are at their positions in the text.
  last_id: Size = 0,
  last_group_id: Size = 0,
}

pub fn Builder.new(take names: Names) -> Builder { Builder { names } }

pub fn Builder.rewind(edit self, mark: Mark) {
  @parts.truncate(@first_part_since(mark))
  @mark = mark
}

// Counts the forests since the mark as one. The plain parser takes an id for each pair that it
// joins, and this passes over as many, so that the two give each node the same id.
pub fn Builder.join(edit self, mark: Mark) {
  joins = max(0, @mark.forest_count - mark.forest_count - 1)
  @last_id += joins
  @mark.forest_count -= joins
}

pub fn Builder.add(edit self, take nodes: Forest, forest_count: Size = 1) {
  @mark.forest_count += forest_count
  @mark.node_count += nodes.node_count()
  @parts.push(nodes)
}

// Returns the nodes since the mark, which have been joined, inside a node if there's a rule.
pub fn Builder.close(edit self, mark: Mark, rule: u32?, start: Size, size: Size) -> Forest? {
  if rule is none and @mark.node_count == mark.node_count { return none }

  var parts = @parts.split_off(@first_part_since(mark))
  for edit part in parts { part.start -= start }
  nodes = if rule is some(number) { @node(number, parts, size) } else { @group(parts, size) }

  @mark = mark
  @add(nodes.moved(start))
  nodes
}

fn Builder.node(edit self, rule: u32, take parts: List<Forest>, size: Size) -> Forest {
  @last_id += 1
  node_count = 1 + parts.sum(part => part.node_count())
  Forest.of(Piece { names: @names, kind: :node, rule, id: @last_id, size, node_count, parts })
}

pub fn Builder.group(edit self, take parts: List<Forest>, size: Size) -> Forest {
  if parts is [only] { return only }

  @last_group_id += 1
  node_count = parts.sum(part => part.node_count())
  Forest.of(Piece { names: @names, kind: :group, id: @last_group_id, size, node_count, parts })
}

fn Builder.first_part_since(self, mark: Mark) -> Size {
  var first = @parts.size, node_count = @mark.node_count
  while node_count > mark.node_count {
    first -= 1
    node_count -= @parts[first].node_count()
  }

  first
}
