// What it means for a remembered result to be right. Nothing here ever runs.

import ./automaton { Automaton }
import ./ledger { Fact, Ledger }
import ./meaning as definition { Meaning, Span, holds_its_spans, is_result, meaning, moved }
import ./name { Name }
import ./numbering { has_all }
import ./program { Program }
import ./stored { Stored, are_nested, end_by, shifted }

// All that a parse reads. The names are by operation.
pub spec data Input { program: Program, names: List<Name>, automaton: Automaton, text: List<u8> }

pub spec fn Input.meaning(self, op: Int, at: Int) -> Meaning { meaning(@program, op, @text, at) }

pub spec fn Input.op_of(self, key: Int) -> Int { @automaton.keys.op_of(key) }

pub spec fn span_of(names: [Name], node: Stored) -> Span {
  rule = if node.rule is some(name) { names.find(name) else -1 } else { -1 }
  Span { rule, start: node.start, end: node.end, descendants: node.descendants }
}

// The nodes as a fresh parse has them, with their rules' positions and without their ids.
pub spec fn spans_of(names: [Name], nodes: [Stored]) -> [Span] {
  opaque

  claim result.size == nodes.size

  nodes.map(node => span_of(names, node))
}

pub proof fn spans_split(names: [Name], first: [Stored], second: [Stored]) {
  claim spans_of(names, first + second) == spans_of(names, first) + spans_of(names, second)
}

pub proof fn spans_move(names: [Name], nodes: [Stored], distance: Int) {
  about spans_of(names, shifted(nodes, distance))
  claim spans_of(names, shifted(nodes, distance)) == moved(spans_of(names, nodes), distance)
}

pub proof fn nodes_are_as_spans(names: [Name], nodes: [Stored], found: Meaning) {
  require spans_of(names, nodes) == found.spans, holds_its_spans(found)
  claim are_nested(nodes) and end_by(nodes, found.size)
}

pub spec fn Input.meaning_of(self, fact: Fact) -> Meaning {
  Meaning {
    is_match: fact.is_match,
    size: fact.size,
    examined: fact.examined,
    spans: spans_of(@names, fact.nodes),
  }
}

// Whether a result is what a fresh attempt would give, and its nodes are known by their ids.
pub spec fn Input.bears_out(self, fact: Fact, known: [Stored]) -> Bool {
  is_result(@program, @op_of(fact.key), @text, fact.at, @meaning_of(fact))
    and has_all(known, shifted(fact.nodes, fact.at))
}

pub spec fn Input.bears_out_all(self, facts: [Fact], known: [Stored]) -> Bool {
  opaque

  claim if facts.size == 0 { result }

  every fact in facts { @bears_out(fact, known) }
}

pub proof fn fact_is_true(input: Input, ledger: Ledger, known: [Stored], fact: Fact) {
  require input.bears_out_all(ledger.facts, known), ledger.has(fact)
  claim input.bears_out(fact, known)
}

pub proof fn fact_is_added(input: Input, facts: [Fact], known: [Stored], fact: Fact) {
  require input.bears_out_all(facts, known), input.bears_out(fact, known)
  claim input.bears_out_all(facts + [fact], known)
}

pub proof fn node_is_added(input: Input, facts: [Fact], known: [Stored], node: Stored) {
  require input.bears_out_all(facts, known)
  claim input.bears_out_all(facts, known + [node])
}
