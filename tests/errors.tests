// Lists of errors, which were worked out by hand.

import reparser { Edit, Expr, ParseError, Parser, Range }
import ./samples { grammar_of, nothing, sets }

fn error(start: Int, end: Int, position: Size) -> ParseError {
  ParseError { range: Range { start, end }, position }
}

fn errors_in(text: Str, grammar: reparser.Grammar = sets()) -> List<ParseError> {
  var parser = Parser.new(grammar, text)
  parser.errors()
}

test "an error comes and goes with its node" {
  var parser = Parser.new(sets(), "a=1;b=\{c=2;d=3;}e=4;")
  expect parser.errors() == []
  _ = parser.apply([Edit.delete(9, 10)])
  expect parser.errors() == [error(7, 10, 9)]
  _ = parser.apply([Edit.insert(9, "2")])
  expect parser.errors() == []
}

test "an error moves with its text" {
  var parser = Parser.new(sets(), "a=;b=1;c=2;")
  expect parser.errors() == [error(0, 3, 2)]
  _ = parser.apply([Edit { start: 9, end: 10, text: "7" }])
  _ = parser.apply([Edit.insert(0, "z=0;")])
  expect parser.errors() == [error(4, 7, 6)]
}

test "an error's position can be far past its range" {
  var parser = Parser.new(sets(), "a=\{b=1;")
  expect parser.errors() == [error(0, 3, 7)]
  _ = parser.apply([Edit.insert(7, "c=2;")])
  expect parser.errors() == [error(0, 3, 11)]
  _ = parser.apply([Edit.insert(11, "}")])
  expect parser.errors() == []
}

test "errors come in the text's order, with parents first" {
  expect errors_in("?\{a=;}b=1;") == [error(0, 6, 0), error(2, 5, 4)]
  expect errors_in("a=1;}é") == [error(4, 7, 4)]
  expect errors_in("") == []
}

test "an item that examines nothing fails at its node's start" {
  list = Expr.recovering_list(nothing(), nothing(), nothing())
  expect errors_in("xab", grammar_of([("file", :sequence([:any_char, list]))])) == [error(1, 3, 1)]
}

test "a node of the caller's own rule named error isn't an error" {
  grammar = grammar_of([("file", :zero_or_more(:rule("error"))), ("error", :literal("e"))])
  expect errors_in("ee", grammar) == []
}

test "a text with no tree has one error" {
  guarded = Expr.sequence([:literal("x"), :not_followed_by(:literal("y")), :literal("z")])
  grammar = grammar_of([("file", :zero_or_more(:choice([:literal("true"), guarded])))])
  expect errors_in("tré", grammar) == [error(2, 2, 2)]
  expect errors_in("true?", grammar) == [error(4, 4, 4)]
  expect errors_in("xy", grammar) == [error(1, 1, 1)]
}
