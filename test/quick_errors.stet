// Checks that listing the errors after each keystroke is quick, even if a failed attempt is long.

import reparser { Edit, Expected, Expr, Grammar, Location, ParseError, Parser, Range, Rule }
import ../tests/support/grammars { nothing, statement_rules }
import ./support/measure { check, check_in_some_try }

const key_count = 100
const max_parses = 5  // The keystrokes and lists together take less than this many fresh parses.
const statement_count = 1_250_000

// The keys are typed at `first_key`, and then each `step` bytes further on.
data Case {
  title: Str,
  rules: List<Rule>,
  text: Text,
  key: Str,
  first_key: Int,
  step: Int = 0,
  is_listed_first: Bool = false,
}

fn main() {
  check_unclosed_block()
  for case in cases() { expect_quick(case) }
  expect_a_deep_nest_quick()
  expect_a_deep_nest_quick_to_extend()
  expect_many_errors_quick()
  expect_a_crowded_line_quick()
}

fn nest_rules() -> List<Rule> {
  [Rule { name: "p", body: :sequence([:literal("("), :optional(:rule("p")), :literal(")")]) }]
}

fn check_unclosed_block() {
  var parser = Parser.new(Grammar.new(statement_rules()), "a=\{" + "b=1;".repeat(statement_count))
  check(parser.tree().root().node_count() == 3_750_002, "the tree has every statement")

  expected: List<Expected> = [:token("name"), :literal("}")]
  for typed in 0..=key_count {
    if typed > 0 { _ = parser.apply([Edit.insert(2_500_003, "b")]) }
    only = ParseError {
      range: Range { start: 0, end: 3 },
      position: 5_000_003 + typed,
      expected,
      location: Location { line: 1, column: 5_000_004 + typed },
      start_location: Location { line: 1, column: 1 },
      end_location: Location { line: 1, column: 4 },
    }

    check(parser.errors() == [only], "only the error's position changes")
  }
}

fn cases() -> List<Case> {
  statements = "b=1;".repeat(statement_count)
  part = "b=1;".repeat(statement_count / 5)
  letters = "word ".repeat(1_000_000)
  word = Rule { name: "word", body: :one_or_more(:range('a', 'z')) }
  words = Expr.zero_or_more(:sequence([:rule("word"), :zero_or_more(:literal(" "))]))
  quoted = Expr.sequence([:literal("'"), words, :literal("'")])
  bad_statement =
    Expr.sequence([:literal("b"), :recovering_list(:literal("="), :literal(";"), nothing())])
  after_a_false_start = Expr.choice([:sequence([bad_statement, :literal("!")]), :rule("statement")])
  false_starts = Expr.recovering_list(after_a_false_start, nothing(), nothing())
  [
    Case {
      title: "an unclosed block",
      rules: statement_rules(),
      text: "a=\{" + statements,
      key: "b",
      first_key: 2_500_003,
    },
    Case {
      title: "five unclosed blocks, typed in from the end",
      rules: statement_rules(),
      text: ("a=\{" + part).repeat(5),
      key: "b",
      first_key: 4_999_999,
      step: -50_000,
    },
    Case {
      title: "five short errors",
      rules: statement_rules(),
      text: (part + "c=;").repeat(5),
      key: "b",
      first_key: 0,
      step: 40_001,
    },
    Case {
      title: "error nodes that were all given up",
      rules: [Rule { name: "file", body: false_starts }] + statement_rules()[1..],
      text: statements + "?",
      key: "b=1;",
      first_key: 400,
      step: 40_000,
    },
    Case {
      title: "no tree, typed in from the end",
      rules: [Rule { name: "file", body: quoted }, word],
      text: "'" + letters,
      key: "b",
      first_key: 4_999_000,
      step: -50_000,
    },
    Case {
      title: "an unclosed string, which is very quick to parse",
      rules: [
        Rule {
          name: "file",
          body: :sequence([:literal("'"), :zero_or_more(:range(' ', '&')), :literal("'")]),
        },
      ],
      text: "'" + "#".repeat(5_000_000),
      key: "#",
      first_key: 4_999_000,
      step: -50_000,
    },
    Case {
      title: "millions of lines, with new ones typed before the error",
      rules: [Rule { name: "file", body: :zero_or_more(:one_of("\r\n")) }],
      text: "\r\n\n\r".repeat(statement_count) + "?",
      key: "\n",
      first_key: 1,
      step: 40_000,
    },
    Case {
      title: "an item that isn't a rule",
      rules: [Rule { name: "file", body: :recovering_list(quoted, nothing(), nothing()) }, word],
      text: "'" + letters,
      key: "b",
      first_key: 1,
      step: 50_000,
    },
  ]
}

fn expect_quick(case: Case) {
  grammar = Grammar.new(case.rules)
  check_in_some_try("the keys and their lists take a few fresh parses", () => {
    started = measure.time_so_far()
    var parser = Parser.new(grammar, case.text)
    fresh = measure.time_so_far() - started

    var errors = if case.is_listed_first { parser.errors() } else { List<ParseError>() }
    opened = measure.time_so_far()
    for typed in 0..key_count {
      _ = parser.apply([Edit.insert(case.first_key + typed * case.step, case.key)])
      errors = parser.errors()
    }

    typing = measure.time_so_far() - opened
    Console.print("{case.title}: {fresh.ms()} ms to parse, and {typing.ms()} ms to type and list")
    var anew = Parser.new(grammar, parser.text)
    check(not errors.is_empty() and errors == anew.errors(), "the errors are a fresh parse's")
    typing < fresh * max_parses
  })
}

// Returns the quickest times for a fresh parse and its first list.
fn first_times(title: Str, rules: [Rule], text: Str, error_count: Int) -> (Duration, Duration) {
  all = measure.tries(() => {
    started = measure.time_so_far()
    var parser = Parser.new(Grammar.new(rules), text)
    parsed = measure.time_so_far()
    check(parser.errors().size == error_count, "there are {error_count} errors")
    (parsed - started, measure.time_so_far() - parsed)
  })

  parse = measure.least(all.map(times => times.0))
  list = measure.least(all.map(times => times.1))
  Console.print("{title}: {parse.ms()} ms to parse, and {list.ms()} ms to list")
  (parse, list)
}

fn expect_a_deep_nest_quick() {
  (parse, list) = first_times("100,000 open brackets", nest_rules(), "(".repeat(100_000), 1)
  check(parse + list < 500ms, "a deep nest is parsed and listed quickly")
}

// Every bracket's attempt examined the end, but a key at the front only discards the newest.
fn expect_a_deep_nest_quick_to_extend() {
  expect_quick(Case {
    title: "a million open brackets, once they've been listed",
    rules: nest_rules(),
    text: "(".repeat(1_000_000),
    key: "(",
    first_key: 0,
    is_listed_first: true,
  })
}

// Each of these errors' attempts holds all the later ones.
fn expect_many_errors_quick() {
  (parse, list) =
    first_times("20,000 unclosed blocks", statement_rules(), "a=\{b=1;".repeat(20_000), 20_000)
  check(list < parse * max_parses, "the first list takes a few fresh parses")
}

// Counting each column from the start of the line would take hundreds of parses.
fn expect_a_crowded_line_quick() {
  line = ("é" + "a=1;".repeat(5)).repeat(100_000)
  (parse, list) = first_times("100,000 errors on one line", statement_rules(), line, 100_000)
  check(list < parse * max_parses, "the first list takes a few fresh parses")
}
