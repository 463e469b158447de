// The result of trying an operation at one place, and the ways that results combine.

import ./forest { Forest, Ids }
import /src/meaning { Meaning }

// Everything here counts from where the attempt began, so a result can move with its text.
pub data Outcome {
  is_match: Bool,
  size: Size,      // The bytes that were consumed, which is 0 for a mismatch.
  examined: Size,  // The bytes that it depends on. Finding the end of the text counts as one.
  nodes: Forest?,
}

pub spec fn Outcome.meaning(self) -> Meaning {
  Meaning { is_match: @is_match, size: @size, examined: @examined, spans: forest.spans(@nodes) }
}

pub fn Outcome.matched(size: Size, examined: Size) -> Outcome {
  Outcome { is_match: true, size, examined, nodes: none }
}

pub fn Outcome.mismatched(examined: Size) -> Outcome {
  Outcome { is_match: false, size: 0, examined, nodes: none }
}

// The result of this match followed by `next`, which was tried where this one ended.
pub fn Outcome.then(take self, take next: Outcome, edit ids: Ids) -> Outcome {
  claim result.meaning() == (old self).meaning().then((old next).meaning())

  examined = max(@examined, @size + next.examined)
  if not next.is_match { return Outcome.mismatched(examined) }

  nodes = forest.join(take @nodes, take next.nodes, @size, edit ids)
  Outcome { is_match: true, size: @size + next.size, examined, nodes }
}

// The same result, which also depends on what a failed attempt examined.
pub fn Outcome.also_examining(take self, examined: Size) -> Outcome {
  claim result.meaning() == (old self).meaning().also_examining(examined)

  Outcome {
    is_match: @is_match,
    size: @size,
    examined: max(@examined, examined),
    nodes: take @nodes,
  }
}

// The result of a negative lookahead at this one.
pub fn Outcome.negated(self) -> Outcome {
  claim result.meaning() == @meaning().negated()

  Outcome { is_match: not @is_match, size: 0, examined: @examined, nodes: none }
}

// Wraps a rule's result in its node. An empty match makes none, since it could be used twice at the
// same place, and two nodes of one tree would then have the same id.
pub fn Outcome.in_node(take self, rule: Size, edit ids: Ids) -> Outcome {
  claim result.meaning() == (old self).meaning().in_node(rule)

  if @size == 0 { return self }
  nodes = forest.node(rule, @size, take @nodes, edit ids)
  Outcome { is_match: @is_match, size: @size, examined: @examined, nodes }
}
