// Grammars with a rule for each of many keywords. test/many_keywords.stet times them.

import reparser { Edit, Expected, Expr, Grammar, Parser, Range, Rule }
import ./support/grammars { rules_of }
import ./support/inspecting { ids_of, shown }

// For names and keywords, each of which has a space after it.
fn grammar_with(keywords: [Rule]) -> Grammar {
  rules = rules_of([
    ("file", :zero_or_more(:sequence([:choice([:rule("keyword"), :rule("name")]), :literal(" ")]))),
    ("name", :one_or_more(:range('a', 'z'))),
    ("keyword", :choice(keywords.map(keyword => Expr.rule(keyword.name)))),
  ])

  Grammar.new(rules + keywords)
}

fn literal_rules(words: [Text]) -> List<Rule> {
  words.map(word => Rule { name: word, body: :literal(word) })
}

test "one of 500 keywords is replaced by another, and then by an error" {
  words = List.filled_by(500, number => "K{number.zero_pad(3)}")
  var parser = Parser.new(grammar_with(literal_rules(words)), "word K499 word ")
  expect shown(parser.tree()) == "(file 0..15 (name 0..4) (keyword 5..9 (K499 5..9)) (name 10..14))"
  before = parser.tree().root().children()

  update = parser.apply([Edit { start: 8, end: 9, text: "8" }])
  expect shown(update.tree) == "(file 0..15 (name 0..4) (keyword 5..9 (K498 5..9)) (name 10..14))"
  expect update.work.evaluated == 11
  after = update.tree.root().children()
  expect after[0].id() == before[0].id() and after[2].id() == before[2].id()

  expect shown(parser.apply([Edit { start: 8, end: 9, text: "?" }]).tree)
    == "syntax error at byte 8"
  [error] = parser.errors() else panic("a text with no tree has one error")
  expect error.position == 8 and error.expected == words[490..].map(word => Expected.literal(word))
}

test "one of 2,100 keywords is replaced by another, and then moved" {
  words = List.filled_by(2100, number => "K{number.zero_pad(4)}")
  var parser = Parser.new(grammar_with(literal_rules(words)), "K2099 word ")
  expect shown(parser.tree()) == "(file 0..11 (keyword 0..5 (K2099 0..5)) (name 6..10))"
  name_id = ids_of(parser.tree())[3]

  update = parser.apply([Edit { start: 4, end: 5, text: "8" }])
  expect shown(update.tree) == "(file 0..11 (keyword 0..5 (K2098 0..5)) (name 6..10))"
  expect update.changed_ranges == [Range { start: 0, end: 5 }] and update.work.evaluated == 11
  expect ids_of(update.tree)[3] == name_id

  moved = parser.apply([Edit.insert(0, "a ")])
  expect moved.work.evaluated == 2103 and moved.reused_nodes == 3
}

test "keywords keep their ids while a thousand names come and go among them" {
  letters = "abcdefghijklmnopqrstuvwxy".char_list()
  words = letters.flat_map(first => letters[..20].map(second => "{first}{second}x"))
  keywords = words.map(word => {
    Rule { name: "k_{word}", body: :sequence([:literal(word), :not_followed_by(:range('a', 'z'))]) }
  })

  var parser = Parser.new(grammar_with(keywords), "wox ".repeat(600))
  first_ids = ids_of(parser.tree())
  expect first_ids.size == 1201

  inserted = parser.apply([Edit.insert(1200, "word ".repeat(1000))])
  expect inserted.tree.root().node_count() == 2201
  expect inserted.reused_nodes == 1200 and inserted.work.evaluated == 502_001

  deleted = parser.apply([Edit.delete(1200, 6200)])
  expect deleted.work.evaluated == 1 and ids_of(deleted.tree)[1..] == first_ids[1..]
}
