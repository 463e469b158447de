// The lines and columns of errors, which were worked out by hand.

import reparser { Edit, Expr, Grammar, Location, ParseError, Parser, Rule }
import ./support/grammars { grammar_of, nothing, statements }
import ./support/inspecting { errors_in }

fn spaced_statements() -> Grammar {
  space = Expr.rule("_")
  list = Expr.recovering_list(:sequence([:rule("statement"), space]), nothing(), nothing())
  statement = Expr.sequence([
    :rule("name"),
    space,
    :literal("="),
    space,
    :rule("number"),
    space,
    :literal(";"),
  ])
  Grammar.new([
    Rule { name: "file", body: :sequence([space, list]) },
    Rule { name: "statement", body: statement },
    Rule { name: "name", body: :one_or_more(:range('a', 'z')), is_token: true },
    Rule { name: "number", body: :one_or_more(:range('0', '9')), is_token: true },
    Rule { name: "_", body: :zero_or_more(:one_of(" \t\r\n")), is_token: true, is_hidden: true },
  ])
}

fn short(location: Location) -> Text { "{location.line}:{location.column}" }

fn places(errors: [ParseError]) -> List<Text> {
  errors.map(error => {
    bytes = "{error.range.start}..{error.range.end} at {error.position}"
    "{bytes} is {short(error.start_location)}..{short(error.end_location)} at {short(error.location)}"
  })
}

test "an error has the lines and columns of the text that it was listed for" {
  var parser = Parser.new(spaced_statements(), "a=1;\nb=;\nc=3;\n")
  first = parser.errors()
  expect places(first) == ["5..9 at 7 is 2:1..3:1 at 2:3"]
  expect "{first[0]}" == "expected number at line 2, column 3"

  _ = parser.apply([Edit.insert(0, "z=0;\n\n")])
  expect places(parser.errors()) == ["11..15 at 13 is 4:1..5:1 at 4:3"]
  expect short(first[0].location) == "2:3"

  _ = parser.apply([Edit.delete(10, 11)])
  expect places(parser.errors()) == ["10..14 at 12 is 3:5..4:1 at 3:7"]

  _ = parser.apply([Edit.insert(12, "2")])
  expect parser.errors() == []
}

test "a carriage return ends one line, with or without a line feed" {
  expect places(errors_in("a=1;\r\n\r\nb=;\r\nc=3;", spaced_statements()))
    == ["8..13 at 10 is 3:1..4:1 at 3:3"]
  expect places(errors_in("a=1;\r\rb=;\rc=3;", spaced_statements()))
    == ["6..10 at 8 is 3:1..4:1 at 3:3"]
}

test "a column counts characters" {
  errors = errors_in("\t\u{e9}\u{1f600}e\u{301}\u{2028}a=1;b=?", spaced_statements())
  expect places(errors) == ["1..13 at 1 is 1:2..1:7 at 1:2", "17..20 at 19 is 1:11..1:14 at 1:13"]
  expect "{errors[0]}" == "expected name at line 1, column 2"
}

test "the end of the text is on a new line after a final line ending" {
  errors = errors_in("a=1;\nb=\n", spaced_statements())
  expect places(errors) == ["5..8 at 8 is 2:1..3:1 at 3:1"]
  expect "{errors[0]}" == "expected number at line 3, column 1"
}

test "the error of a text with no tree has one place, and the root's failure stays in bytes" {
  item = Expr.sequence([:literal("x"), :not_followed_by(:literal("y")), :optional(:literal("\n"))])
  grammar = grammar_of([("file", :one_or_more(item))])
  expect places(errors_in("", grammar)) == ["0..0 at 0 is 1:1..1:1 at 1:1"]
  expect "{errors_in("", grammar)[0]}" == `expected "x" at line 1, column 1`

  var parser = Parser.new(grammar, "x\nxy")
  expect places(parser.errors()) == ["3..3 at 3 is 2:2..2:2 at 2:2"]
  expect "{parser.errors()[0]}" == "syntax error at line 2, column 2"
  expect parser.tree().root() fails error and "{error}" == "syntax error at byte 3"
}

test "an error can be between a carriage return and its line feed" {
  expect places(errors_in("x\r\n", grammar_of([("file", :literal("x\r"))])))
    == ["2..2 at 2 is 1:3..1:3 at 1:3"]
}

test "an error can end before the one that's listed ahead of it" {
  expect places(errors_in("?\{a=\n;}\nb=1;", statements()))
    == ["0..8 at 0 is 1:1..3:1 at 1:1", "2..6 at 4 is 1:3..2:2 at 1:5"]
}
