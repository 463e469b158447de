// Lists of errors, which were worked out by hand.

import reparser { Edit, Expected, Expr, Grammar, Location, ParseError, Parser, Range, Rule }
import ./support/grammars { grammar_of, nothing, rules_of, statement_rules, statements }
import ./support/inspecting { errors_in }

const a_name: List<Expected> = [:token("name")]
const a_value: List<Expected> = [:token("number"), :literal("\{")]
const a_name_or_closer: List<Expected> = [:token("name"), :literal("}")]

// For a text of one line, in which each character is one byte.
fn error(start: Int, end: Int, position: Size, expected: [Expected]) -> ParseError {
  ParseError {
    range: Range { start, end },
    position,
    expected,
    location: Location { line: 1, column: position + 1 },
    start_location: Location { line: 1, column: start + 1 },
    end_location: Location { line: 1, column: end + 1 },
  }
}

test "an error comes and goes with its node" {
  var parser = Parser.new(statements(), "a=1;b=\{c=2;d=3;}e=4;")
  expect parser.errors() == []
  _ = parser.apply([Edit.delete(9, 10)])
  expect parser.errors() == [error(7, 10, 9, a_value)]
  _ = parser.apply([Edit.insert(9, "2")])
  expect parser.errors() == []
}

test "an error moves with its text" {
  var parser = Parser.new(statements(), "a=;b=1;c=2;")
  expect parser.errors() == [error(0, 3, 2, a_value)]
  _ = parser.apply([Edit { start: 9, end: 10, text: "7" }])
  _ = parser.apply([Edit.insert(0, "z=0;")])
  expect parser.errors() == [error(4, 7, 6, a_value)]
}

test "an error's position can be far past its range" {
  var parser = Parser.new(statements(), "a=\{b=1;")
  expect parser.errors() == [error(0, 3, 7, a_name_or_closer)]
  _ = parser.apply([Edit.insert(7, "c=2;")])
  expect parser.errors() == [error(0, 3, 11, a_name_or_closer)]
  _ = parser.apply([Edit.insert(11, "}")])
  expect parser.errors() == []
}

test "errors come in the text's order, with parents first" {
  expect errors_in("?\{a=;}b=1;") == [error(0, 6, 0, a_name), error(2, 5, 4, a_value)]
  expect errors_in("a=1;}é")
    == [ParseError { ..error(4, 7, 4, a_name), end_location: Location { line: 1, column: 7 } }]
  expect errors_in("") == []
}

test "an item that examines nothing fails at its node's start" {
  list = Expr.recovering_list(nothing(), nothing(), nothing())
  expect errors_in("xab", grammar_of([("file", :sequence([:any_char, list]))]))
    == [error(1, 3, 1, [])]
}

test "a node of the caller's own rule named error isn't an error" {
  grammar = grammar_of([("file", :zero_or_more(:rule("error"))), ("error", :literal("e"))])
  expect errors_in("ee", grammar) == []
}

test "a text with no tree has one error" {
  guarded = Expr.sequence([:literal("x"), :not_followed_by(:literal("y")), :literal("z")])
  grammar = grammar_of([("file", :zero_or_more(:choice([:literal("true"), guarded])))])
  expect errors_in("tré", grammar) == [error(2, 2, 2, [:literal("true")])]
  expect errors_in("true?", grammar)
    == [error(4, 4, 4, [:literal("true"), :literal("x"), :end_of_text])]
  expect errors_in("xy", grammar) == [error(1, 1, 1, [])]
}

test "nothing inside a token is expected" {
  expect errors_in("a=12") == [error(0, 4, 4, [:literal(";")])]

  plain = Grammar.new(statement_rules().map(rule => Rule { ..rule, is_token: false }))
  expect errors_in("a=12", plain) == [error(0, 4, 4, [:range('0', '9'), :literal(";")])]
}

// For a text that doesn't match. `_word` is a token, and so is `_none`.
fn expected_by(body: Expr, text: Str) -> List<Expected> {
  word = Expr.sequence([:literal("a"), :literal("b")])
  rules = rules_of([("file", body), ("_word", word), ("_none", nothing())])
  [only] = errors_in(text, Grammar.new(rules.map(rule => Rule {
    ..rule,
    is_token: rule.is_hidden,
  }))) else {
    panic("there's one error")
  }

  only.expected
}

test "a token is only expected if it failed having examined the error's character" {
  word = Expr.rule("_word")
  expect expected_by(word, "a?") == [:token("_word")]
  expect expected_by(:choice([word, :literal("a?!")]), "a??") == [:literal("a?!")]
  expect expected_by(:sequence([:any_char, :rule("_none")]), "é") == []
}

test "terminals are expected as they were written, and only once" {
  a = Expr.literal("a")
  options = Expr.choice([a, :one_of("a"), :one_of(""), :range('a', 'a'), :any_char, a])
  expect expected_by(options, "") == [:literal("a"), :one_of("a"), :range('a', 'a'), :any_char]
}

test "all that failed on one character count, whichever of its bytes they stopped at" {
  expect expected_by(:choice([:literal("a"), :literal("é"), :range('α', 'ω')]), "è")
    == [:literal("a"), :literal("é"), :range('α', 'ω')]
}

test "what's inside a lookahead counts, unless that's negative" {
  a = Expr.literal("a")
  expect expected_by(:followed_by(a), "b") == [:literal("a")]
  expect expected_by(:not_followed_by(:not_followed_by(a)), "b") == []

  // The rule's result is remembered from where it didn't count.
  word = Expr.rule("_word")
  expect expected_by(:sequence([:not_followed_by(word), word]), "b") == [:token("_word")]
}

test "the end of the text isn't expected if the first rule stopped before the error" {
  expect expected_by(:optional(:literal("ab")), "a?") == [:literal("ab")]
  expect expected_by(:literal("a"), "ab") == [:end_of_text]
}

test "an attempt can nest more deeply than the native stack" {
  set_time_limit(120s)

  p = Expr.sequence([:literal("("), :optional(:rule("p")), :literal(")")])
  expect errors_in("(".repeat(100_000), grammar_of([("p", p)]))
    == [error(100_000, 100_000, 100_000, [:literal("("), :literal(")")])]
}

test "a rule that's tried twice at each depth is only gone over once" {
  closed = [")", "]"].map(closer => Expr.sequence([:literal("("), :rule("p"), :literal(closer)]))
  expect errors_in("(".repeat(200), grammar_of([("p", :choice(closed))]))
    == [error(200, 200, 200, [:literal("(")])]
}

test "a choice can be far longer than the native stack is deep" {
  set_time_limit(120s)

  words = List.filled_by(70_000, index => "a{index}")
  expect expected_by(:choice(words.map(word => Expr.literal(word))), "a")
    == words.map(word => Expected.literal(word))
}

test "an error prints as a sentence" {
  expect "{error(7, 10, 9, a_value)}" == `expected number or "{" at line 1, column 10`
  expect "{error(0, 1, 0, a_name)}" == "expected name at line 1, column 1"
  expect "{error(1, 1, 1, [])}" == "syntax error at line 1, column 2"
  expect "{error(4, 4, 4, [:range('0', '9'), :one_of("+-"), :any_char, :end_of_text])}"
    == `expected [0-9], one of "+-", any character or end of text at line 1, column 5`
}

test "what an error expects is escaped when it's printed" {
  expect "{error(0, 0, 0, [:literal("é\"\\\n"), :range('\u{0}', ']'), :token("a\u{2028}b")])}"
    == `expected "é\"\\\n", [\u{0}-\]] or a\u{2028}b at line 1, column 1`
}

test "any error prints as one line" (any_error: ParseError) {
  expect not "{any_error}".char_list().any(char => char.is_unsafe_to_print())
}

test "a set is expected as it was written" {
  errors = errors_in("a漢孖", grammar_of([("file", :one_or_more(:one_of("字a漢a")))]))
  expect "{errors[0]}" == `expected one of "字a漢a" or end of text at line 1, column 3`
}
