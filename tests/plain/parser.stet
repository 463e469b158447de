// The plain parser, which is proved to give the tree of a fresh parse. The package's own has to
// give the same answers, and tests/agreeing.tests compares the two.

import ./edits as text_edits
import /src/edits as public_edits { Edit, EditError }
import ./forest
import /src/grammar { Grammar, names_of, program_of }
import ./machine { Machine, is_true_of, survivors_stay_true }
import /src/meaning { Meaning }
import ./memo { BlockSize, Memo }
import ./outcome { Outcome }
import ./tree { SyntaxError, Top, Tree }
import ./unedited { Unedited }
import ./update { Update, Work }

pub type Parser { grammar: Grammar, pub readonly text: Text, machine: Machine, outcome: Outcome }
  // Whatever edits led to this text, the outcome is that of a fresh parse, and nothing is stale.
  claim @outcome.meaning() == fresh_parse(@grammar, @text)
  claim is_true_of(@machine.memo, program_of(@grammar), @text.bytes)

spec fn fresh_parse(grammar: Grammar, text: Str) -> Meaning {
  meaning.meaning(program_of(grammar), 0, text.bytes, 0)
}

// Parses a text from scratch. Tests pass a small block size, so that a short text has many blocks.
pub fn parse_in_blocks(grammar: Grammar, take text: Text, block_size: BlockSize) -> Parser {
  var machine = Machine {
    memo: Memo.new(text.size, block_size),
    rule_count: names_of(grammar).value.size,
  }

  outcome = machine.run(program_of(grammar), text)
  Parser { grammar, text, machine, outcome }
}

// Makes the edits in order, and then reparses once. Each edit's range refers to the text that the
// ones before it leave. If one doesn't fit, none is made.
pub fn Parser.apply(edit self, edits: [Edit]) -> Update fails EditError {
  claim if succeeds { identical(result.tree, @tree()) } else { identical(self, old self) }

  text_edits.check_all(@text, edits)

  program = program_of(@grammar)
  previous = @tree()
  remembered = @machine.memo.result_count()
  var unedited = Unedited.new(@text.size)
  for change in edits {
    spec old_text = @text.bytes
    spec old_memo = @machine.memo
    splice = text_edits.apply(edit @text, change)
    @machine.memo.apply(splice)
    proof survivors_stay_true(program, old_memo, old_text, splice, @machine.memo, @text.bytes)
    unedited.apply(splice)
  }

  kept = @machine.memo.result_count()
  @outcome = @machine.run(program, @text)
  work = Work {
    kept,
    discarded: remembered - kept,
    reused: @machine.reused,
    evaluated: @machine.evaluated,
  }

  Update.new(previous, @tree(), unedited, work)
}

// Returns the tree of the current text, in constant time.
pub fn Parser.tree(self) -> Tree {
  spec fresh = fresh_parse(@grammar, @text)

  claim (result.top is :root(_)) == (fresh.is_match and fresh.size == @text.size)
  claim if result.top is :root(root) and @text.size > 0 { forest.spans(root) == fresh.spans }

  Tree { names: names_of(@grammar), top: top_of(@outcome, @text) }
}

// There's only a root if the start rule matched the whole text.
fn top_of(outcome: Outcome, text: Str) -> Top {
  if outcome.is_match and outcome.size == text.size {
    if text.is_empty() { return :root(forest.empty_root()) }
    return :root(outcome.nodes else panic("the start rule isn't hidden"))
  }

  var at = max(outcome.size, outcome.examined - 1)
  while not text.is_boundary(at) { at -= 1 }
  :error(SyntaxError { at })
}
