// Fresh parses, with trees that were worked out by hand.

import reparser { Expr, Parser }
import ./support/grammars { grammar_of, lists }
import ./support/inspecting { shown }

fn parsed(body: Expr, text: Str) -> Text {
  grammar = grammar_of([("top", body), ("x", :literal("x")), ("xs", :zero_or_more(:rule("x")))])
  shown(Parser.new(grammar, text).tree())
}

test "each visible rule makes a node" {
  expect shown(Parser.new(lists(), "(if iffy) ;é").tree())
    == "(file 0..13 (list 0..9 (keyword 1..3) (word 4..8)) (comment 10..13))"
}

test "a choice takes the first alternative that matches, and not the longest" {
  expect parsed(:choice([:literal("ab"), :literal("a")]), "ab") == "(top 0..2)"
  expect parsed(:choice([:literal("a"), :literal("ab")]), "ab") == "syntax error at byte 1"
  expect parsed(:choice([]), "") == "syntax error at byte 0"
}

test "a repetition never gives anything back" {
  expect parsed(:sequence([:rule("xs"), :rule("x")]), "xx") == "syntax error at byte 2"
  expect parsed(:one_or_more(:rule("x")), "") == "syntax error at byte 0"
}

test "lookaheads and failed alternatives leave no nodes" {
  expect parsed(:sequence([:followed_by(:rule("x")), :any_char]), "x") == "(top 0..1)"
  expect parsed(:sequence([:followed_by(:rule("x")), :any_char]), "y") == "syntax error at byte 0"
  expect parsed(:choice([:sequence([:rule("x"), :any_char]), :any_char]), "x") == "(top 0..1)"
}

test "an empty match makes no node, unless it's the root" {
  expect parsed(:sequence([:rule("xs"), :rule("xs"), :any_char]), "y") == "(top 0..1)"
  expect parsed(:rule("xs"), "") == "(top 0..0)"
}

test "characters are matched whole, and positions count bytes" {
  expect parsed(:sequence([:range('α', 'ω'), :one_of("€£"), :any_char]), "λ€😀") == "(top 0..9)"
  expect parsed(:literal("aé"), "aè") == "syntax error at byte 1"
}

test "a set has just the characters that were written, in any order" (chars: Text, other: Char) {
  grammar = grammar_of([("top", :one_of(chars))])
  for char in chars.char_list() + [other] {
    is_match = shown(Parser.new(grammar, "{char}").tree()).starts_with("(top")
    expect is_match == chars.char_list().has(char)
  }
}

test "a small or a large set can have the last character of Unicode" {
  letters = Expr.one_of(each("abcdefg", "abcdefgh") + "\u{10ffff}")
  grammar = grammar_of([
    ("file", :zero_or_more(:choice([:rule("word"), :any_char]))),
    ("word", :one_or_more(letters)),
  ])

  expect shown(Parser.new(grammar, "a\u{10ffff}\u{10fffe}g").tree())
    == "(file 0..10 (word 0..5) (word 9..10))"
}

test "a text can nest more deeply than the native stack" {
  depth = 100_000
  root = Parser.new(lists(), "(".repeat(depth) + ")".repeat(depth)).tree().root()
  expect root.nodes_in(root.range()).size == depth + 1
  expect "{root}".count("(list") == depth
}

test "nested repetitions don't make a grammar grow exponentially" {
  var body = Expr.rule("x")
  for _ in 0..60 { body = :one_or_more(:sequence([:literal("("), body])) }
  expect parsed(body, "(".repeat(60) + "x(x") == "(top 0..63 (x 60..61) (x 62..63))"
}
