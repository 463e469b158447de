// Grammars with a rule for each of many keywords. test/many_keywords.stet times them.

import reparser { Edit, Expected, Expr, Grammar, Parser, Rule }
import ./samples { rules_of, shown }

test "one of 500 keywords is replaced by another, and then by an error" {
  words = List.filled_by(500, number => "K{number.zero_pad(3)}")
  rules = rules_of([
    ("file", :zero_or_more(:sequence([:choice([:rule("keyword"), :rule("name")]), :literal(" ")]))),
    ("name", :one_or_more(:range('a', 'z'))),
    ("keyword", :choice(words.map(word => Expr.rule(word)))),
  ]) + words.map(word => Rule { name: word, body: :literal(word) })

  var parser = Parser.new(Grammar.new(rules), "word K499 word ")
  expect shown(parser.tree()) == "(file 0..15 (name 0..4) (keyword 5..9 (K499 5..9)) (name 10..14))"
  before = parser.tree().root().children()

  update = parser.apply([Edit { start: 8, end: 9, text: "8" }])
  expect shown(update.tree) == "(file 0..15 (name 0..4) (keyword 5..9 (K498 5..9)) (name 10..14))"
  expect update.work.evaluated == 11
  after = update.tree.root().children()
  expect after[0].id() == before[0].id() and after[2].id() == before[2].id()

  expect shown(parser.apply([Edit { start: 8, end: 9, text: "?" }]).tree)
    == "syntax error at byte 8"
  [error] = parser.errors() else panic("a text with no tree has one error")
  expect error.position == 8 and error.expected == words[490..].map(word => Expected.literal(word))
}
