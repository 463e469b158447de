// A result without its nodes.

import ./glance { Verdict }
import ./meaning { Meaning }
import ./outcome { Outcome }
import ./terminals { Reading }

pub data Gist { is_match: Bool, size: Size, examined: Size }

pub spec fn Gist.meaning(self) -> Meaning {
  Meaning { is_match: @is_match, size: @size, examined: @examined, spans: [] }
}

// Whether these only differ in their nodes.
pub spec fn are_alike(a: Meaning, b: Meaning) -> Bool {
  a.is_match == b.is_match and a.size == b.size and a.examined == b.examined
}

pub spec fn Gist.is_of(self, found: Meaning) -> Bool { are_alike(@meaning(), found) }

// A match that consumes nothing.
pub fn Gist.empty(examined: Size) -> Gist { Gist { is_match: true, size: 0, examined } }

pub fn Gist.of_outcome(outcome: Outcome) -> Gist {
  Gist { is_match: outcome.is_match, size: outcome.size, examined: outcome.examined }
}

pub fn Gist.of_reading(reading: Reading) -> Gist {
  Reading { is_match, examined } = reading
  Gist { is_match, size: if is_match { examined } else { 0 }, examined }
}

// For a verdict that's known.
pub inline fn Gist.of_verdict(verdict: Verdict) -> Gist {
  Gist { is_match: verdict is not :mismatch, size: Int(verdict is :one_byte), examined: 1 }
}

pub fn Gist.then(self, next: Gist) -> Gist {
  Gist {
    is_match: next.is_match,
    size: if next.is_match { @size + next.size } else { 0 },
    examined: max(@examined, @size + next.examined),
  }
}
