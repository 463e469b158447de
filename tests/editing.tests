// Edits whose effects were worked out by hand.

import reparser { Edit, Expr, Grammar, Parser, Range, Rule, Work }
import ../src/parser { parse_in_blocks }
import ./support/grammars { grammar_of, lists, words }
import ./support/inspecting { ids_of, shown }

test "a match isn't reused if its lookahead saw the edited character" {
  var parser = Parser.new(lists(), "if x")
  expect shown(parser.apply([Edit.delete(2, 3)]).tree) == "(file 0..3 (word 0..3))"
}

test "a match isn't reused if an alternative that failed saw the edited character" {
  grammar = grammar_of([
    ("top", :sequence([:rule("head"), :zero_or_more(:any_char)])),
    ("head", :choice([:rule("long"), :literal("a")])),
    ("long", :literal("abcde!")),
  ])

  var parser = Parser.new(grammar, "abcde?")
  expect shown(parser.tree()) == "(top 0..6 (head 0..1))"
  expect shown(parser.apply([Edit.insert(5, "!")]).tree) == "(top 0..7 (head 0..6 (long 0..6)))"
}

test "a match that saw the end of the text isn't reused after an append" {
  var parser = Parser.new(lists(), "")
  expect shown(parser.apply([Edit.insert(0, "if")]).tree) == "(file 0..2 (keyword 0..2))"
  expect shown(parser.apply([Edit.insert(2, "s")]).tree) == "(file 0..3 (word 0..3))"
}

test "the counts say what was kept, discarded, reused and evaluated" {
  line = Expr.sequence([:one_or_more(:range('a', 'z')), :literal("\n")])
  grammar = grammar_of([("top", :zero_or_more(:rule("line"))), ("line", line)])

  // The five results are the top, three lines, and the line that isn't there at the end.
  var parser = Parser.new(grammar, "a\nb\nc\n")
  expect parser.apply([Edit.insert(3, "x")]).work
    == Work { kept: 3, discarded: 2, reused: 3, evaluated: 2 }
  expect parser.apply([]).work == Work { kept: 5, reused: 1 }
  expect parser.apply([Edit.insert(3, "")]).work == Work { kept: 5, reused: 1 }
}

test "a character that's replaced by itself is edited" {
  var parser = Parser.new(words(), "one two")
  before = ids_of(parser.tree())

  update = parser.apply([Edit { start: 0, end: 1, text: "o" }])
  expect shown(update.tree) == "(file 0..7 (word 0..3) (word 4..7))"
  expect update.changed_ranges == [Range { start: 0, end: 1 }] and update.work.evaluated == 2
  expect ids_of(update.tree).map(id => before.has(id)) == [false, false, true]
  expect ids_of(update.tree)[2] == before[2]
}

test "a text that's deleted and typed again gets new ids" {
  var parser = Parser.new(words(), "one two")
  used = ids_of(parser.tree()) + [0]

  emptied = parser.apply([Edit.delete(0, 7)])
  expect shown(emptied.tree) == "(file 0..0)" and emptied.tree.root().id() == 0
  expect emptied.changed_ranges == [Range { start: 0, end: 0 }] and emptied.work.evaluated == 1

  retyped = parser.apply([Edit.insert(0, "one two")])
  expect shown(retyped.tree) == "(file 0..7 (word 0..3) (word 4..7))"
  expect retyped.changed_ranges == [Range { start: 0, end: 7 }] and retyped.work.evaluated == 4
  expect Set.of(ids_of(retyped.tree).filter(id => not used.has(id))).size == 3
}

test "each edit's range refers to the text that the earlier ones leave" {
  var parser = Parser.new(lists(), "a")
  _ = parser.apply([Edit.insert(0, "(b "), Edit.insert(4, ")")])
  expect parser.text == "(b a)"
}

test "edits that are refused change nothing" {
  var parser = Parser.new(lists(), "a ;é")
  outside =
    each(Edit.delete(-1, 0), Edit.delete(2, 1), Edit.insert(6, ""), Edit.delete(0, Int.max_value()))
  expect parser.apply([outside]) fails :out_of_range(0)
  expect parser.apply([Edit.delete(0, 1), outside]) fails :out_of_range(1)
  expect parser.apply([Edit.delete(4, 5)]) fails :splits_character(0)
  expect parser.apply([Edit.insert(0, "é"), Edit.delete(0, 1)]) fails :splits_character(1)

  expect parser.text == "a ;é"
  expect parser.apply([]).work.evaluated == 0
}

test "a refused edit prints as a sentence" {
  var parser = Parser.new(words(), "one two")
  expect parser.apply([Edit.insert(0, "é"), Edit.insert(1, "x")]) fails error
    and "{error}" == "edit 1 starts or ends inside a character"
  expect parser.apply([Edit.insert(8, "x")]) fails error
    and "{error}" == "the range of edit 0 is backward or outside the text"
}

test "an edit in a long list doesn't visit every item" {
  var parser = Parser.new(lists(), "(a b)\n".repeat(20_000))
  for at in [1, 60_002, 119_997] {
    work = parser.apply([Edit.insert(at, "x")]).work
    expect work.evaluated < 10 and work.reused < 1_000
  }

  expect shown(parser.tree()) == shown(Parser.new(lists(), parser.text).tree())
}

test "a list that's typed an item at a time is as cheap to edit as one that's loaded" {
  var parser = parse_in_blocks(lists(), "", 64)
  is_typed_backward = each(false, true)
  for _ in 0..1000 {
    _ = parser.apply([Edit.insert(if is_typed_backward { 0 } else { parser.text.size }, "(a)")])
  }

  expect parser.apply([Edit.insert(1501, "x")]).work.reused < 150
}

test "a rule that examines no text isn't counted" {
  item = Expr.choice([:rule("never"), :any_char])
  grammar = grammar_of([("top", :zero_or_more(item)), ("never", :choice([]))])
  var parser = parse_in_blocks(grammar, "aaaa", each(1, 100))
  update = parser.apply([Edit.insert(0, "bb")])
  expect shown(update.tree) == "(top 0..6)" and update.work.evaluated == 1
}

test "rules that examine no text don't take exponential time" {
  rules = List.filled_by(100, level => {
    next = if level < 99 { Expr.rule("r{level + 1}") } else { Expr.literal("") }
    Rule { name: "r{level}", body: :sequence([next, next]) }
  })

  var parser = Parser.new(Grammar.new(rules), "a")
  expect shown(parser.apply([Edit.delete(0, 1)]).tree) == "(r0 0..0)"
}
