// The result of trying a rule at one place.

import ./forest { Forest, nodes_in }
import ./ledger { Fact }

// Everything here counts from where the attempt began, so a result can move with its text.
pub data Outcome {
  is_match: Bool,
  size: Size,      // The bytes that were consumed, which is 0 for a mismatch.
  examined: Size,  // The bytes that it depends on. Finding the end of the text counts as one.
  nodes: Forest?,
}

pub fn Outcome.mismatched(examined: Size) -> Outcome {
  Outcome { is_match: false, size: 0, examined, nodes: none }
}

pub spec fn Outcome.fact(self, key: Int, at: Int) -> Fact {
  Fact { key, at, is_match: @is_match, size: @size, examined: @examined, nodes: nodes_in(@nodes) }
}
