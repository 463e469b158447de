// The results that a memo is allowed to have, as the claims see them. Nothing here ever runs.

import ./sheet { Sheet }
import ./splice { Splice }
import ./stored { Stored }

// A result, in whatever form it's kept. All but `at` counts from `at`.
pub spec data Fact {
  key: Int,
  at: Int,
  is_match: Bool,
  size: Int,
  examined: Int,
  nodes: List<Stored>,
  note: Int = 0,
}

// Whether the edit left all the bytes that it examined in place, and side by side.
pub spec fn Fact.survives(self, splice: Splice) -> Bool {
  @at + @examined <= splice.start
    or splice.start == splice.end == splice.new_end
    or @at >= splice.end
}

pub spec fn Fact.after(self, splice: Splice) -> Fact {
  if @at + @examined <= splice.start {
    self
  } else {
    Fact { ..self, at: @at + splice.new_end - splice.end }
  }
}

// `facts` has each result that a parse has worked out, for as long as no edit touches what it
// examined. `pages` has those that were sealed, and `draft` has the contents of the draft's cells.
pub spec data Ledger { facts: List<Fact>, pages: List<Sheet>, draft: List<List<Stored>> }

pub spec fn Ledger.has(self, fact: Fact) -> Bool {
  opaque

  @facts.has(fact)
}

pub spec fn Ledger.with_fact(self, fact: Fact) -> Ledger {
  Ledger { ..self, facts: @facts + [fact] }
}

pub spec fn Ledger.after(self, splice: Splice) -> Ledger {
  opaque

  claim result.pages == @pages and result.draft == @draft

  Ledger {
    ..self,
    facts: @facts.filter(fact => fact.survives(splice)).map(fact => fact.after(splice)),
  }
}

pub spec fn Ledger.after_all(self, splices: [Splice]) -> Ledger {
  claim result.pages == @pages and result.draft == @draft

  last = splices.last() else return self
  @after_all(splices[..splices.size - 1]).after(last)
}

// Whether any result examined the bytes on both sides of a position.
pub spec fn Ledger.crosses(self, at: Int) -> Bool {
  any fact in @facts { fact.at < at < fact.at + fact.examined }
}

pub proof fn survivor_is_kept(ledger: Ledger, splice: Splice, fact: Fact) {
  about ledger.after(splice), ledger.has(fact)

  require ledger.has(fact), fact.survives(splice)

  claim ledger.after(splice).has(fact.after(splice))
}

// A ledger, and where some block starts.
pub spec data Scope { ledger: Ledger, start: Int }
