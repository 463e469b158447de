// Checks that repetitions written inside each other cost about what they do in separate rules.

import random { Rng }
import reparser { Edit, Expr, Grammar, Parser, Rule }
import ../tests/support/grammars { repeated }
import ./support/measure { check, check_in_some_try }

const max_ratio = 3
const noise = 2ms
const long_enough = 20ms
const max_text_size = 30_000

// Each level is an expression that may use the one before it, by the name "inner".
data Nest { levels: List<Expr>, text: Text, change: Edit }

fn main() {
  // The shallow ones come first, so that a fault is found before it takes forever.
  var rng = random.new(1)
  for depth in [2, 2, 3, 3, 5, 8, 20, 150, 300] {
    for _ in 0..8 { expect_a_random_nest_quick(depth, edit rng) }
  }

  for depth in [2, 3, 5, 20] {
    for _ in 0..6 { expect_a_random_nest_quick(depth, edit rng, has_lists: true) }
  }

  expect_quick("three kinds of unclosed bracket", markup())
  expect_links_quick()
}

// A link is tried at each letter of a word, and all those tries lead to the same bracket.
fn expect_links_quick() {
  text = "if abcdefghijkl[i < n \{ more text\n".repeat(6000)
  expect_near("links", text, Edit.insert(14_000, "x"), links(false), links(true))
}

fn links(has_span_rule: Bool) -> Grammar {
  inside = span("[", "]", false)
  word = Expr.one_or_more(:range('a', 'z'))
  Grammar.new([
    Rule { name: "file", body: :zero_or_more(:choice([:rule("link"), :any_char])) },
    Rule {
      name: "link",
      body: :sequence([word, if has_span_rule { :rule("span") } else { inside }]),
    },
    Rule { name: "span", body: inside, is_hidden: true },
    Rule { name: "inner", body: :any_char, is_hidden: true },
  ])
}

fn markup() -> Nest {
  spans = [("<", ">"), ("\{", "}"), ("[", "]")].map(((open, close)) => span(open, close, false))
  Nest {
    levels: [Expr.any_char] + spans.map(each => Expr.choice([each, :any_char])),
    text: "if a[i < n \{ more text here\n".repeat(1000),
    change: Edit.insert(14_000, "x"),
  }
}

fn span(open: Str, close: Str, needs_one: Bool) -> Expr {
  item = Expr.sequence([:not_followed_by(:literal(close)), :rule("inner")])
  :sequence([:literal(open), repeated(item, needs_one), :literal(close)])
}

// Draws a nest, and lengthens its text until a parse is long enough to time.
fn expect_a_random_nest_quick(depth: Size, edit rng: Rng, has_lists: Bool = false) {
  levels = [random_innermost(edit rng)] + List.filled_by(depth, _ => if has_lists {
    random_list_level(edit rng)
  } else {
    random_level(edit rng)
  })

  pieces = ["a", "aaaaaaaa", "[", "[", "<", " ", "é"]
  phrase = List.filled_by(2 + rng.below(8), _ => pieces[rng.below(pieces.size)]).join("")

  var count = 2
  loop {
    change = Edit.insert(phrase.size * rng.below(count), "x")
    nest = Nest { levels: copy levels, text: phrase.repeat(count), change }
    is_long = [false, true].any(
      is_divided => run(nest.grammar(is_divided), nest.text, change).fresh > long_enough
    )
    if is_long or nest.text.size > max_text_size {
      return expect_quick("{depth} levels on \"{phrase}\"", nest)
    }

    count += count / 2
  }
}

fn random_innermost(edit rng: Rng) -> Expr {
  match rng.below(4) {
    0 => :any_char
    1 => :choice([:rule("word"), :any_char])
    2 => :choice(keywords().map(keyword => Expr.rule(keyword.name)) + [Expr.any_char])
    else => :choice(keywords().map(keyword => keyword.body) + [Expr.any_char])
  }
}

// No text has a "!", a "]" or a ">", so most of these fail late.
fn random_level(edit rng: Rng) -> Expr {
  needs_one = rng.chance(0.5)
  unended = Expr.sequence([repeated(:rule("inner"), needs_one), :literal("!")])
  after_a_run = Expr.sequence([:zero_or_more(:literal("a")), :rule("inner")])
  attempt: Expr = match rng.below(7) {
    0 => span("[", "]", needs_one)
    1 => span("<", ">", needs_one)
    2 => unended
    3 => :sequence([:followed_by(repeated(:rule("inner"), needs_one)), :any_char])
    4 => :sequence([:not_followed_by(unended), :any_char])
    5 => :sequence([:optional(unended), :literal("a")])
    else => :sequence([repeated(:choice([after_a_run, :any_char]), needs_one), :literal("!")])
  }

  :choice([attempt, :any_char])
}

// The level before it is the item, the end or the skip of a recovering list that's never closed.
fn random_list_level(edit rng: Rng) -> Expr {
  unended = Expr.sequence([:rule("inner"), :literal("!")])
  list: Expr = match rng.below(4) {
    0 => :recovering_list(:rule("inner"), :literal("]"), :choice([]))
    1 => :recovering_list(unended, :literal("]"), :choice([]))
    2 => :recovering_list(:literal("a"), unended, :choice([]))
    else => :recovering_list(:literal("a"), :literal("]"), :rule("inner"))
  }

  :choice([:sequence([:literal("["), list, :literal("]")]), :any_char])
}

fn keywords() -> List<Rule> {
  List.filled_by(25, index => Rule { name: "keyword{index}", body: :literal("aa{index}") })
}

// The first rule repeats the last level.
fn Nest.grammar(self, has_level_rules: Bool) -> Grammar {
  var rules = List<Rule>(), inner = Expr.any_char
  for index, level in @levels {
    inner = around(inner, level)
    if has_level_rules {
      rules.push(Rule { name: "level{index}", body: inner, is_hidden: true })
      inner = :rule("level{index}")
    }
  }

  word = Rule { name: "word", body: :one_or_more(:range('a', 'z')) }
  Grammar.new([Rule { name: "file", body: :zero_or_more(inner) }, word] + keywords() + rules)
}

fn around(inner: Expr, expr: Expr) -> Expr {
  match expr {
    :rule("inner") => copy inner
    :literal(_) | :range(_, _) | :one_of(_) | :any_char | :rule(_) => expr
    :sequence(parts) => :sequence(parts.map(part => around(inner, part)))
    :choice(options) => :choice(options.map(option => around(inner, option)))
    :optional(part) => :optional(around(inner, part))
    :zero_or_more(item) => :zero_or_more(around(inner, item))
    :one_or_more(item) => :one_or_more(around(inner, item))
    :followed_by(part) => :followed_by(around(inner, part))
    :not_followed_by(part) => :not_followed_by(around(inner, part))
    :recovering_list(item, end, skip) =>
      :recovering_list(around(inner, item), around(inner, end), around(inner, skip))
  }
}

data Run { fresh: Duration, edited: Duration, tree: Text }

Run is Shown {
  fn text(self) -> Text { "{@fresh.ms()} + {@edited.ms()} ms" }
}

fn run(grammar: Grammar, text: Str, change: Edit) -> Run {
  started = measure.time_so_far()
  var parser = Parser.new(grammar, text)
  parsed = measure.time_so_far()
  update = parser.apply([change])
  Run {
    fresh: parsed - started,
    edited: measure.time_so_far() - parsed,
    tree: "{update.tree.root()}",
  }
}

fn expect_quick(title: Str, nest: Nest) {
  expect_near(title, nest.text, nest.change, nest.grammar(false), nest.grammar(true))
}

fn expect_near(title: Str, text: Str, change: Edit, whole: Grammar, divided: Grammar) {
  check_in_some_try("one rule is about as quick as many", () => {
    (one, many) = (run(whole, text, change), run(divided, text, change))
    check(one.tree == many.tree, "hidden rules don't change the tree")

    Console.print("{title}, {text.size} bytes: {one} in one rule, and {many} in many")
    is_near(one.fresh, many.fresh) and is_near(one.edited, many.edited)
  })
}

fn is_near(time: Duration, yardstick: Duration) -> Bool { time <= yardstick * max_ratio + noise }
