// Repetitions that are nested in one rule. test/nested_repetitions.stet times them.

import reparser { Edit, Expr, Parser }
import ./support/grammars { grammar_of, repeated }
import ./support/inspecting { shown }

// Anything between two brackets, or else one character.
fn span(open: Str, inner: Expr, close: Str) -> Expr {
  inside = Expr.zero_or_more(:sequence([:not_followed_by(:literal(close)), inner]))
  :choice([:sequence([:literal(open), inside, :literal(close)]), :any_char])
}

test "three kinds of unclosed bracket don't hang a parse or an edit" {
  spans = span("[", span("\{", span("<", :any_char, ">"), "}"), "]")
  text = "if a[i < n \{ more text here\n".repeat(1000)
  var parser = Parser.new(grammar_of([("file", :zero_or_more(spans))]), text)
  expect shown(parser.tree()) == "(file 0..28000)"

  update = parser.apply([Edit.insert(14_000, "x")])
  expect shown(update.tree) == "(file 0..28001)" and update.work.evaluated == 1
}

test "eight levels that each fail late don't hang a parse" {
  needs_one = each(false, true)
  var level = Expr.literal("a")
  for _ in 0..8 {
    level = :choice([:sequence([repeated(level, needs_one), :literal("b")]), :literal("a")])
  }

  grammar = grammar_of([("file", repeated(level, needs_one))])
  expect shown(Parser.new(grammar, "a".repeat(50)).tree()) == "(file 0..50)"
}

test "a node inside levels comes back with its id, and only the caller's rules count as run" {
  spans = span("[", span("\{", :rule("word"), "}"), "]")
  grammar = grammar_of([("file", :zero_or_more(spans)), ("word", :one_or_more(:range('a', 'z')))])
  var parser = Parser.new(grammar, "[\{ab}]")
  expect shown(parser.tree()) == "(file 0..6 (word 2..4))"
  word = parser.tree().root().children()[0]

  opened = parser.apply([Edit.delete(5, 6)])
  expect shown(opened.tree) == "(file 0..5)" and opened.work.evaluated == 1

  closed = parser.apply([Edit.insert(5, "]")])
  expect shown(closed.tree) == "(file 0..6 (word 2..4))" and closed.work.evaluated == 1
  expect closed.tree.root().children()[0].id() == word.id()
}
