fn grammar_of(bodies: [(Str, Expr)]) -> Grammar {
  Grammar.new(bodies.map(((name, body)) => Rule { name, body }))
}

test "a grammar needs a visible first rule" {
  expect Grammar.new([]) fails :no_rules
  expect Grammar.new([Rule { name: "a", body: :any_char, is_hidden: true }]) fails :hidden_start(
    "a"
  )
}

test "each name stands for exactly one rule" {
  expect grammar_of([("a", :any_char), ("a", :any_char)]) fails :duplicate_rule("a")
  expect grammar_of([("a", :optional(:rule("b")))]) fails :unknown_rule("b")
}

test "a backward range is refused" {
  expect grammar_of([("a", :range('z', 'a'))]) fails :backward_range('z', 'a')
}

fn each_empty_match() -> Expr {
  each(
    Expr.literal(""),
    Expr.sequence([]),
    Expr.choice([:any_char, :literal("")]),
    Expr.optional(:any_char),
    Expr.zero_or_more(:any_char),
    Expr.followed_by(:any_char),
    Expr.not_followed_by(:any_char),
  )
}

test "left recursion is refused, even through other rules and after an empty match" {
  expect grammar_of([("a", :rule("a"))]) fails :left_recursion("a")
  expect grammar_of([("a", :not_followed_by(:rule("a")))]) fails :left_recursion("a")

  indirect = Expr.sequence([each_empty_match(), :rule("c")])
  back = Expr.choice([:any_char, :rule("b")])
  expect grammar_of([("a", :rule("b")), ("b", indirect), ("c", back)]) fails :left_recursion("b")
}

test "recursion is allowed once some text has been consumed" {
  nested = Expr.sequence([:literal("("), :zero_or_more(:rule("a")), :literal(")")])
  expect grammar_of([("a", nested)]).names.value == [Name { text: "a" }]
}

test "a repetition that could go on forever is refused" {
  repeated = each(Expr.zero_or_more(:rule("c")), Expr.one_or_more(:rule("c")))
  empty = each_empty_match()
  expect grammar_of([("a", :any_char), ("b", repeated), ("c", empty)]) fails :empty_repetition("b")
}

test "a refused grammar prints as a sentence" {
  expect grammar_of([("a", :rule("a"))]) fails error
    and "{error}" == "the rule a can reach itself without consuming any text"
  expect grammar_of([("a", :zero_or_more(:optional(:literal("x"))))]) fails error
    and "{error}" == "the rule a repeats something that can match no text"
  expect grammar_of([("a", :range('z', 'a'))]) fails error
    and "{error}" == "the range from z to a is backward"
}
