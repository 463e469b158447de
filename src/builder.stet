// Holds the nodes that a parse has made, until the rules around them finish.

import ./forest { Forest, Ids }

// A state of the builder, which it can go back to.
pub data Mark { forest_count: Size }

// Each operation that has matched leaves at most one forest, at its position in the text.
pub type Builder { forests: List<Forest>, ids: Ids }

pub fn Builder.new() -> Builder { Builder { forests: [], ids: Ids.new() } }

pub fn Builder.mark(self) -> Mark { Mark { forest_count: @forests.size } }

pub fn Builder.rewind(edit self, mark: Mark) { @forests.truncate(mark.forest_count) }

// Makes one forest of all that have been left since the mark.
pub fn Builder.join(edit self, mark: Mark) {
  while @forests.size > mark.forest_count + 1 {
    second = @forests.pop()
    @add(forest.join(@forests.pop(), second, 0, edit @ids), 0)
  }
}

// Adds the nodes of a result that starts at `start`.
pub fn Builder.add(edit self, take nodes: Forest?, start: Size) {
  var placed = nodes else return
  placed.start += start
  @forests.push(placed)
}

// Returns the nodes since the mark, which have been joined, inside a node if there's a rule.
pub fn Builder.close(edit self, mark: Mark, rule: Size?, start: Size, size: Size) -> Forest? {
  var nodes: Forest? = if @forests.size > mark.forest_count { @forests.pop() } else { none }
  if edit nodes is some(inside) { inside.start -= start }
  if rule is some(name) { nodes = forest.node(name, size, nodes, edit @ids) }
  @add(nodes, start)
  nodes
}
