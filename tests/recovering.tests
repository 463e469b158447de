// The trees that recovering lists give, which were worked out by hand.

import reparser { Edit, Expr, Grammar, Node, Parser, Range, Rule, Work }
import ./support/grammars { grammar_of, nothing, statements }
import ./support/inspecting { shown }

// Leaves out names and numbers.
fn outline(node: Node) -> Text {
  children = node.children().filter(child => child.rule() != "name" and child.rule() != "number")
  inside = children.map(child => " {outline(child)}").join("")
  "({node.rule()} {node.range().start}..{node.range().end}{inside})"
}

fn outline_of(parser: Parser) -> Text { outline(parser.tree().root()) }

// The id of the innermost node of this rule that has a byte at `at`.
fn id_at(parser: Parser, rule: Str, at: Int) -> Int? {
  nodes = parser.tree().root().nodes_in(Range { start: at, end: at + 1 })
  nodes.last_where(node => node.rule() == rule)?.id()
}

fn statement_ids(parser: Parser, starts: [Int]) -> List<Int> {
  starts.map(at => id_at(parser, "statement", at) else panic("there's a statement there"))
}

test "an error that comes and goes only changes its own statement" {
  var parser = Parser.new(statements(), "a=1;b=\{c=2;d=3;}e=4;")
  (whole, ids) = (outline_of(parser), statement_ids(parser, [0, 11, 16]))

  expect parser.apply([Edit.delete(9, 10)]).changed_ranges == [Range { start: 7, end: 10 }]
  expect outline_of(parser)
    == "(file 0..19 (statement 0..4) "
      + "(statement 4..15 (block 6..15 (error 7..10) (statement 10..14))) (statement 15..19))"
  expect statement_ids(parser, [0, 10, 15]) == ids

  expect parser.apply([Edit.insert(9, "2")]).changed_ranges == [Range { start: 7, end: 11 }]
  expect outline_of(parser) == whole and statement_ids(parser, [0, 11, 16]) == ids
}

test "an error node keeps its id through edits elsewhere" {
  var parser = Parser.new(statements(), "a=;b=1;c=2;")
  expect outline_of(parser) == "(file 0..11 (error 0..3) (statement 3..7) (statement 7..11))"
  id = id_at(parser, "error", 0) else panic("there's an error")

  _ = parser.apply([Edit { start: 9, end: 10, text: "7" }])
  expect id_at(parser, "error", 0) == id
  _ = parser.apply([Edit.insert(0, "z=0;")])
  expect id_at(parser, "error", 4) == id
}

test "a statement keeps its id when the block around it is closed" {
  var parser = Parser.new(statements(), "a=\{b=1;")
  expect outline_of(parser) == "(file 0..7 (error 0..3) (statement 3..7))"
  ids = statement_ids(parser, [3])

  _ = parser.apply([Edit.insert(7, "c=2;")])
  expect statement_ids(parser, [3]) == ids
  _ = parser.apply([Edit.insert(11, "}")])
  expect outline_of(parser)
    == "(file 0..12 (statement 0..12 (block 2..12 (statement 3..7) (statement 7..11))))"
  expect statement_ids(parser, [3]) == ids
}

test "an error's children are what the skip made, and it passes over whole characters" {
  expect outline_of(Parser.new(statements(), "?\{a=;}b=1;"))
    == "(file 0..10 (error 0..6 (block 1..6 (error 2..5))) (statement 6..10))"
  expect outline_of(Parser.new(statements(), "a=1;}é"))
    == "(file 0..7 (statement 0..4) (error 4..7))"
  expect outline_of(Parser.new(statements(), "a=12")) == "(file 0..4 (error 0..4))"
  expect outline_of(Parser.new(statements(), "")) == "(file 0..0)"
}

fn bracketed() -> Expr {
  list = Expr.recovering_list(:literal("a"), :literal("]"), nothing())
  :choice([:sequence([:literal("["), list, :literal("]")]), :literal("[b]")])
}

test "an alternative that recovers wins, and there's no tree if the first rule still fails" {
  grammar = grammar_of([("file", bracketed())])
  expect shown(Parser.new(grammar, "[b]").tree()) == "(file 0..3 (error 1..2))"
  expect shown(Parser.new(grammar, "[b").tree()) == "syntax error at byte 2"
}

test "the name error is only taken in a grammar that has a list, and can't be referred to" {
  own = ("error", Expr.literal("e"))
  expect grammar_of([("file", bracketed()), own]) fails :duplicate_rule("error")
  expect shown(Parser.new(grammar_of([("file", :zero_or_more(:rule("error"))), own]), "ee").tree())
    == "(file 0..2 (error 0..1) (error 1..2))"

  list = Expr.recovering_list(:rule("error"), nothing(), nothing())
  expect grammar_of([("file", list)]) fails :unknown_rule("error")
}

test "a list that could go on forever is refused" {
  a = Expr.literal("a")
  empty = each(
    Expr.recovering_list(:optional(a), nothing(), nothing()),
    Expr.recovering_list(a, nothing(), :zero_or_more(:literal("b"))),
  )
  expect grammar_of([("top", a), ("file", empty)]) fails :empty_repetition("file")

  recursive = each(
    Expr.recovering_list(:rule("file"), nothing(), nothing()),
    Expr.recovering_list(a, :rule("file"), nothing()),
    Expr.recovering_list(a, nothing(), :rule("file")),
  )
  expect grammar_of([("top", a), ("file", recursive)]) fails :left_recursion("file")
}

test "text that another list now skips gets a new node, but isn't changed" {
  list = Expr.recovering_list(:literal("a"), nothing(), nothing())
  body = Expr.choice([:sequence([:literal("x"), list]), :sequence([:literal("y"), list])])
  var parser = Parser.new(grammar_of([("file", body)]), "xa??")
  update = parser.apply([Edit { start: 0, end: 1, text: "y" }])
  expect update.replaced().added.map(node => node.rule()) == ["file", "error"]
  expect update.changed_ranges == [Range { start: 0, end: 1 }]
}

test "each try of the error rule is one result, however much it skips" {
  list = Expr.recovering_list(:literal("a"), nothing(), nothing())
  var parser = Parser.new(grammar_of([("file", list)]), "a???a")
  expect parser.apply([Edit.insert(2, "??")]).work
    == Work { kept: 1, discarded: 2, reused: 1, evaluated: 2 }
}

test "lists that are nested in one rule don't make a grammar or a parse grow exponentially" {
  var item = Expr.literal("a")
  for _ in 0..60 {
    item =
      :sequence([:literal("("), :recovering_list(item, :literal(")"), nothing()), :literal(")")])
  }

  grammar = grammar_of([("file", :recovering_list(item, nothing(), nothing()))])
  expect shown(Parser.new(grammar, "(".repeat(60) + "a?" + ")".repeat(60)).tree())
    == "(file 0..122 (error 61..62))"
  expect shown(Parser.new(grammar, "(".repeat(200)).tree()) == "(file 0..200 (error 0..200))"
}

test "an unclosed bracket takes a later one's closer" {
  expect outline_of(Parser.new(statements(), "a=\{b=\{c=1;d=2;}"))
    == "(file 0..15 (error 0..3) "
      + "(statement 3..15 (block 5..15 (statement 6..10) (statement 10..14))))"
}

test "the README's comma-separated list recovers at the next item" {
  value = Expr.choice([:rule("number"), :rule("array")])
  item = Expr.sequence([value, :choice([:literal(","), :followed_by(:literal("]"))])])
  items = Expr.recovering_list(item, :literal("]"), :rule("array"))
  grammar = Grammar.new([
    Rule { name: "array", body: :sequence([:literal("["), items, :literal("]")]) },
    Rule { name: "number", body: :one_or_more(:range('0', '9')), is_token: true },
  ])

  var parser = Parser.new(grammar, "[1,2?,3]")
  expect shown(parser.tree()) == "(array 0..8 (number 1..2) (error 3..6) (number 6..7))"
  expect parser.errors().map(error => "{error}") == [`expected "," or "]" at line 1, column 5`]

  _ = parser.apply([Edit.delete(4, 5)])
  expect parser.errors() == []
}
