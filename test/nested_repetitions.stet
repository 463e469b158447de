// Checks that repetitions written inside each other cost about what they do in separate rules.

import reparser { Edit, Expr, Grammar, Parser, Rule }

const max_ratio = 3
const max_tries = 3  // A busy machine can spoil one.
const noise = 2ms

// Each level is an expression that may use the one before it, by the name "inner".
data Nest { levels: List<Expr>, text: Text, change: Edit }

fn main() -> u8 {
  if is_quick("three kinds of unclosed bracket", markup()) { 0 } else { 1 }
}

fn markup() -> Nest {
  Nest {
    levels: [:any_char, span("<", ">"), span("\{", "}"), span("[", "]")],
    text: "if a[i < n \{ more text here\n".repeat(1000),
    change: Edit.insert(14_000, "x"),
  }
}

fn span(open: Str, close: Str) -> Expr {
  inside = Expr.zero_or_more(:sequence([:not_followed_by(:literal(close)), :rule("inner")]))
  :choice([:sequence([:literal(open), inside, :literal(close)]), :any_char])
}

// The first rule repeats the last level.
fn Nest.grammar(self, has_level_rules: Bool) -> Grammar {
  var rules = List<Rule>(), inner = Expr.any_char
  for index, level in @levels {
    inner = around(inner, level)
    if has_level_rules {
      rules.push(Rule { name: "level{index}", body: inner, is_hidden: true })
      inner = :rule("level{index}")
    }
  }

  Grammar.new([Rule { name: "file", body: :zero_or_more(inner) }] + rules)
}

fn around(inner: Expr, expr: Expr) -> Expr {
  match expr {
    :rule("inner") => copy inner
    :literal(_) | :range(_, _) | :one_of(_) | :any_char | :rule(_) => expr
    :sequence(parts) => :sequence(parts.map(part => around(inner, part)))
    :choice(options) => :choice(options.map(option => around(inner, option)))
    :optional(part) => :optional(around(inner, part))
    :zero_or_more(item) => :zero_or_more(around(inner, item))
    :one_or_more(item) => :one_or_more(around(inner, item))
    :followed_by(part) => :followed_by(around(inner, part))
    :not_followed_by(part) => :not_followed_by(around(inner, part))
  }
}

data Run { fresh: Duration, edited: Duration, tree: Text }

fn Nest.run(self, has_level_rules: Bool) -> Run {
  grammar = @grammar(has_level_rules)
  started = Clock.monotonic()
  var parser = Parser.new(grammar, @text)
  parsed = Clock.monotonic()
  update = parser.apply([@change])
  Run { fresh: parsed - started, edited: Clock.monotonic() - parsed, tree: "{update.tree.root()}" }
}

fn is_quick(title: Str, nest: Nest) -> Bool {
  for _ in 0..max_tries {
    (one, many) = (nest.run(false), nest.run(true))
    if one.tree != many.tree { panic("hidden rules shouldn't change the tree") }

    Console.print("{title}, {nest.text.size} bytes:")
    Console.print("  {one.fresh.ms()} ms and then {one.edited.ms()} ms in one rule")
    Console.print("  {many.fresh.ms()} ms and then {many.edited.ms()} ms in separate ones")
    if is_near(one.fresh, many.fresh) and is_near(one.edited, many.edited) { return true }
  }

  false
}

fn is_near(time: Duration, yardstick: Duration) -> Bool { time <= yardstick * max_ratio + noise }
