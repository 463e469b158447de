// Keeps a text and its tree.

import ./forest { Ids }
import ./grammar { Grammar }
import ./machine
import ./outcome { Outcome }
import ./tree { SyntaxError, Top, Tree }

pub type Parser { grammar: Grammar, pub readonly text: Text, outcome: Outcome }

// Parses a text from scratch. If it doesn't match the grammar, the tree says where.
pub fn Parser.new(grammar: Grammar, take text: Text) -> Parser {
  var ids = Ids.new()
  outcome = machine.run(grammar.program.value, text, edit ids)
  Parser { grammar, text, outcome }
}

// Returns the tree of the current text, in constant time.
pub fn Parser.tree(self) -> Tree { Tree { names: @grammar.names, top: top_of(@outcome, @text) } }

// There's only a root if the start rule matched the whole text.
fn top_of(outcome: Outcome, text: Str) -> Top {
  if outcome.is_match and outcome.size == text.size {
    return :root(outcome.nodes else forest.empty_root())
  }

  var at = max(outcome.size, outcome.examined - 1)
  while not text.is_boundary(at) { at -= 1 }
  :error(SyntaxError { at })
}
