part of tree

spec fn overlapping(nodes: [Stored], range: Range) -> [Stored] {
  nodes.filter(node => node.start < range.end and node.end > range.start)
}

proof fn range_can_be_narrowed(nodes: [Stored], range: Range, wanted: Range) {
  require are_nested(nodes), nodes.size > 0, nodes[0].descendants == nodes.size - 1
  require wanted.start == max(nodes[0].start, range.start),
    wanted.end == min(nodes[0].end, range.end)
  claim nodes.filter(node => max(node.start, range.start) < min(node.end, range.end))
    == if wanted.start < wanted.end { overlapping(nodes, wanted) } else { [] }
}

// The first node is after the range, or else it's before it and holds all the others.
proof fn none_overlaps(nodes: [Stored], range: Range) {
  require are_nested(nodes)
  require nodes.size == 0
    or nodes[0].start >= range.end
    or nodes[0].end <= range.start and nodes[0].descendants == nodes.size - 1
  claim overlapping(nodes, range) == []
}

proof fn other_parts_are_unwanted(
  parts: [Forest],
  origin: Int,
  first: Int,
  end: Int,
  range: Range,
) {
  spec all = shifted(nodes_of(parts), origin)

  require are_apart(parts), are_nested(all), 0 <= first <= end <= parts.size
  require first == 0 or first < end and origin + parts[first].start <= range.start
  require end == parts.size or origin + parts[end].start >= range.end

  claim overlapping(all, range) == overlapping(shifted(nodes_of(parts[first..end]), origin), range)
  claim every part in parts { are_nested(shifted(part.nodes(), origin)) }

  (before, middle, later) =
    (nodes_of(parts[..first]), nodes_of(parts[first..end]), nodes_of(parts[end..]))
  parts_split(parts, origin, first, end)
  if end < parts.size {
    prove later == parts[end].nodes() + nodes_of(parts[end + 1..])
  }

  none_overlaps(shifted(later, origin), range)
  if first > 0 { parts_end_by(parts[..first], parts[first].start) }
  prove overlapping(shifted(before, origin), range) == []
  prove every index in 0..parts.size { are_nested(shifted(parts[index].nodes(), origin)) } by {
    parts_split(parts, origin, index, index + 1)
    head = shifted(nodes_of(parts[..index]), origin)
    own = shifted(nodes_of(parts[index..index + 1]), origin)
    halves_are_nested(head, own)
  }
}

proof fn parts_split(parts: [Forest], origin: Int, first: Int, end: Int) {
  spec before = nodes_of(parts[..first])
  spec middle = nodes_of(parts[first..end])
  spec later = nodes_of(parts[end..])

  require 0 <= first <= end <= parts.size

  claim shifted(nodes_of(parts), origin)
    == shifted(before, origin) + shifted(middle, origin) + shifted(later, origin)
}
