// Checks that listing the errors after each keystroke is quick, even if a failed attempt is long.

import reparser { Edit, Expected, Expr, Grammar, Location, ParseError, Parser, Range, Rule }

const key_count = 100
const max_parses = 5  // The keystrokes and lists together take less than this many fresh parses.
const max_tries = 3   // A busy machine can spoil one.
const set_count = 1_250_000

// The keys are typed at `first_key`, and then each `step` bytes further on.
data Case {
  title: Str,
  rules: List<Rule>,
  text: Text,
  key: Str,
  first_key: Int,
  step: Int = 0,
  is_listed_first: Bool = false,
}

fn main() -> u8 {
  check_unclosed_block()
  verdicts = cases().map(case => is_quick(case)) + [
    is_deep_nest_quick(),
    is_deep_nest_quick_to_extend(),
    are_many_errors_quick(),
    is_crowded_line_quick(),
  ]
  if verdicts.has(false) { 1 } else { 0 }
}

fn nothing() -> Expr { :choice([]) }

fn set_rules(file: Expr = :recovering_list(:rule("set"), nothing(), :rule("block"))) -> List<Rule> {
  value = Expr.choice([:sequence([:rule("number"), :literal(";")]), :rule("block")])
  inside = Expr.recovering_list(:rule("set"), :literal("}"), :rule("block"))
  [
    Rule { name: "file", body: file },
    Rule { name: "set", body: :sequence([:rule("name"), :literal("="), value]) },
    Rule { name: "block", body: :sequence([:literal("\{"), inside, :literal("}")]) },
    Rule { name: "name", body: :one_or_more(:range('a', 'z')), is_token: true },
    Rule { name: "number", body: :one_or_more(:range('0', '9')), is_token: true },
  ]
}

fn nest_rules() -> List<Rule> {
  [Rule { name: "p", body: :sequence([:literal("("), :optional(:rule("p")), :literal(")")]) }]
}

fn check_unclosed_block() {
  var parser = Parser.new(Grammar.new(set_rules()), "a=\{" + "b=1;".repeat(set_count))
  if parser.tree().root().node_count() != 3_750_002 { panic("the tree should have every set") }

  expected: List<Expected> = [:token("name"), :literal("}")]
  for typed in 0..=key_count {
    if typed > 0 { _ = parser.apply([Edit.insert(2_500_003, "b")]) }
    only = ParseError {
      range: Range { start: 0, end: 3 },
      position: 5_000_003 + typed,
      expected,
      location: Location { line: 1, column: 5_000_004 + typed },
      start_location: Location { line: 1, column: 1 },
      end_location: Location { line: 1, column: 4 },
    }

    if parser.errors() != [only] { panic("only the error's position should change") }
  }
}

fn cases() -> List<Case> {
  sets = "b=1;".repeat(set_count)
  part = "b=1;".repeat(set_count / 5)
  letters = "word ".repeat(1_000_000)
  word = Rule { name: "word", body: :one_or_more(:range('a', 'z')) }
  words = Expr.zero_or_more(:sequence([:rule("word"), :zero_or_more(:literal(" "))]))
  quoted = Expr.sequence([:literal("'"), words, :literal("'")])
  bad_set =
    Expr.sequence([:literal("b"), :recovering_list(:literal("="), :literal(";"), nothing())])
  after_a_false_start = Expr.choice([:sequence([bad_set, :literal("!")]), :rule("set")])
  [
    Case {
      title: "an unclosed block",
      rules: set_rules(),
      text: "a=\{" + sets,
      key: "b",
      first_key: 2_500_003,
    },
    Case {
      title: "five unclosed blocks, typed in from the end",
      rules: set_rules(),
      text: ("a=\{" + part).repeat(5),
      key: "b",
      first_key: 4_999_999,
      step: -50_000,
    },
    Case {
      title: "five short errors",
      rules: set_rules(),
      text: (part + "c=;").repeat(5),
      key: "b",
      first_key: 0,
      step: 40_001,
    },
    Case {
      title: "error nodes that were all given up",
      rules: set_rules(:recovering_list(after_a_false_start, nothing(), nothing())),
      text: sets + "?",
      key: "b=1;",
      first_key: 400,
      step: 40_000,
    },
    Case {
      title: "no tree, typed in from the end",
      rules: [Rule { name: "file", body: quoted }, word],
      text: "'" + letters,
      key: "b",
      first_key: 4_999_000,
      step: -50_000,
    },
    Case {
      title: "an unclosed string, which is very quick to parse",
      rules: [
        Rule {
          name: "file",
          body: :sequence([:literal("'"), :zero_or_more(:range(' ', '&')), :literal("'")]),
        },
      ],
      text: "'" + "#".repeat(5_000_000),
      key: "#",
      first_key: 4_999_000,
      step: -50_000,
    },
    Case {
      title: "millions of lines, with new ones typed before the error",
      rules: [Rule { name: "file", body: :zero_or_more(:one_of("\r\n")) }],
      text: "\r\n\n\r".repeat(set_count) + "?",
      key: "\n",
      first_key: 1,
      step: 40_000,
    },
    Case {
      title: "an item that isn't a rule",
      rules: [Rule { name: "file", body: :recovering_list(quoted, nothing(), nothing()) }, word],
      text: "'" + letters,
      key: "b",
      first_key: 1,
      step: 50_000,
    },
  ]
}

fn is_quick(case: Case) -> Bool {
  grammar = Grammar.new(case.rules)
  for _ in 0..max_tries {
    started = Clock.monotonic()
    var parser = Parser.new(grammar, case.text)
    fresh = Clock.monotonic() - started

    var errors = if case.is_listed_first { parser.errors() } else { List<ParseError>() }
    opened = Clock.monotonic()
    for typed in 0..key_count {
      _ = parser.apply([Edit.insert(case.first_key + typed * case.step, case.key)])
      errors = parser.errors()
    }

    typing = Clock.monotonic() - opened
    Console.print("{case.title}: {fresh.ms()} ms to parse, and {typing.ms()} ms to type and list")
    var anew = Parser.new(grammar, parser.text)
    if errors.is_empty() or errors != anew.errors() {
      panic("the errors should be a fresh parse's")
    }

    if typing < fresh * max_parses { return true }
  }

  false
}

// Returns the quickest times for a fresh parse and its first list.
fn first_times(title: Str, rules: [Rule], text: Str, error_count: Int) -> (Duration, Duration) {
  var parse = 1h, list = 1h
  for _ in 0..max_tries {
    started = Clock.monotonic()
    var parser = Parser.new(Grammar.new(rules), text)
    parsed = Clock.monotonic()
    if parser.errors().size != error_count { panic("there should be {error_count} errors") }
    (parse, list) = (min(parse, parsed - started), min(list, Clock.monotonic() - parsed))
  }

  Console.print("{title}: {parse.ms()} ms to parse, and {list.ms()} ms to list")
  (parse, list)
}

fn is_deep_nest_quick() -> Bool {
  (parse, list) = first_times("100,000 open brackets", nest_rules(), "(".repeat(100_000), 1)
  parse + list < 500ms
}

// Every bracket's attempt examined the end, but a key at the front only discards the newest.
fn is_deep_nest_quick_to_extend() -> Bool {
  is_quick(Case {
    title: "a million open brackets, once they've been listed",
    rules: nest_rules(),
    text: "(".repeat(1_000_000),
    key: "(",
    first_key: 0,
    is_listed_first: true,
  })
}

// Each of these errors' attempts holds all the later ones.
fn are_many_errors_quick() -> Bool {
  (parse, list) =
    first_times("20,000 unclosed blocks", set_rules(), "a=\{b=1;".repeat(20_000), 20_000)
  list < parse * max_parses
}

// Counting each column from the start of the line would take hundreds of parses.
fn is_crowded_line_quick() -> Bool {
  line = ("é" + "a=1;".repeat(5)).repeat(100_000)
  (parse, list) = first_times("100,000 errors on one line", set_rules(), line, 100_000)
  list < parse * max_parses
}
