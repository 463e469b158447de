// Keeps a text, its tree and the remembered results in step.

import ./builder { Builder }
import ./edits as text_edits { Edit, EditError }
import ./forest { Names }
import ./grammar { Grammar }
import ./machine { Machine }
import ./memo { BlockSize, Memo }
import ./outcome { Outcome }
import ./tree { SyntaxError, Top, Tree }
import ./update { Update, Work }

// This is also how long a stretch is, so changing it would change the counts of work.
const usual_block_size = 2048

pub type Parser { grammar: Grammar, pub readonly text: Text, machine: Machine, outcome: Outcome }

// Parses a text from scratch. If it doesn't match the grammar, the tree says where.
pub fn Parser.new(grammar: Grammar, take text: Text) -> Parser {
  parse_in_blocks(grammar, text, usual_block_size)
}

// Tests pass a small block size, so that a short text has many blocks.
pub fn parse_in_blocks(grammar: Grammar, take text: Text, block_size: BlockSize) -> Parser {
  var machine = Machine {
    memo: Memo.new(text.size, block_size),
    builder: Builder.new(grammar.automaton.names),
  }

  outcome = machine.run(grammar.program.value, grammar.automaton.value, text)
  Parser { grammar, text, machine, outcome }
}

// Makes the edits in order, and then reparses once. Each edit's range refers to the text that the
// ones before it leave. If one doesn't fit, none is made.
pub fn Parser.apply(edit self, edits: [Edit]) -> Update fails EditError {
  claim if succeeds { identical(result.tree, @tree()) } else { identical(self, old self) }

  previous = @tree()
  unedited = text_edits.apply(edit @text, edits)

  remembered = @machine.memo.result_count
  @machine.memo.apply_all(edits.map(change => change.splice()))

  kept = @machine.memo.result_count
  @machine.memo.begin_revision()
  @outcome = @machine.run(@grammar.program.value, @grammar.automaton.value, @text)
  work = Work {
    kept,
    discarded: remembered - kept,
    reused: @machine.reused,
    evaluated: @machine.memo.result_count - kept - @machine.new_stretches,
  }

  Update.new(previous, @tree(), unedited, work)
}

// Returns the tree of the current text, in constant time.
pub fn Parser.tree(self) -> Tree { Tree { top: top_of(@outcome, @text, @grammar.names) } }

// There's only a root if the start rule matched the whole text.
fn top_of(outcome: Outcome, text: Str, names: Names) -> Top {
  if outcome.is_match and outcome.size == text.size {
    if text.is_empty() { return :root(forest.empty_root(names)) }
    return :root(outcome.nodes else panic("the start rule isn't hidden"))
  }

  var at = max(outcome.size, outcome.examined - 1)
  while not text.is_boundary(at) { at -= 1 }
  :error(SyntaxError { at })
}
