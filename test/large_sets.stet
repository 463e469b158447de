// Checks that a set of characters is about as quick as a range, whatever its size and order.

import random { Rng }
import reparser { Expr, Grammar, Parser, Range, Rule }
import unicode
import ./support/measure { check }

const max_ratio = 5
const word_count = 100_000

fn main() {
  var rng = random.new(1)
  letters = chars_where(unicode.is_letter)
  var shuffled = copy letters
  rng.shuffle(edit shuffled)

  text = "漢字，".repeat(word_count)
  expect_quick("Unicode's letters", letters, text)
  expect_quick("the same in reverse", letters.reversed(), text)
  expect_quick("the same shuffled", shuffled, text)

  for _ in 0..8 { expect_a_random_set_quick(edit rng) }
}

// The set may be too scattered to join into ranges, and may have a character more than once.
fn expect_a_random_set_quick(edit rng: Rng) {
  pool = chars_where(char => char.utf8_size() == 3)
  var chars = List.filled_by([10, 1000, 30_000, 100_000][rng.below(4)], _ => any_of(pool, edit rng))
  if rng.chance(0.5) { chars.sort() }

  members = Set.of(chars)
  others = pool.filter(char => not members.has(char))
  words = List.filled_by(word_count, _ => {
    "{any_of(chars, edit rng)}{any_of(chars, edit rng)}{any_of(others, edit rng)}"
  })

  expect_quick("a random set", chars, words.join(""))
}

fn any_of(chars: [Char], edit rng: Rng) -> Char { chars[rng.below(chars.size)] }

fn chars_where(is_wanted: fn(Char) -> Bool) -> List<Char> {
  List.filled_by(0x110000, code => u32(code)).filter_map(code => Char.of(code)).filter(is_wanted)
}

// The text has words of two characters from the set, each followed by one that isn't in it.
fn expect_quick(title: Str, chars: [Char], text: Str) {
  ranges = Expr.choice([:range('a', 'z'), :range('\u{4E00}', '\u{9FFF}')])
  usual_text = "漢字，".repeat(word_count)
  usual = measure.quickest(() => parse_words(ranges, usual_text))

  set = Expr.one_of(Text.from_chars(chars))
  taken = measure.quickest(() => parse_words(set, text))
  Console.print("{title}: {taken.ms()} ms for {chars.size}, and {usual.ms()} ms for two ranges")
  check(taken <= usual * max_ratio, "the set is about as quick as the ranges")
}

fn parse_words(letter: Expr, text: Str) {
  grammar = Grammar.new([
    Rule { name: "file", body: :zero_or_more(:choice([:rule("word"), :any_char])) },
    Rule { name: "word", body: :one_or_more(letter) },
  ])

  root = Parser.new(grammar, text).tree().root()
  check(root.node_count() == word_count + 1, "there's a node for each word, and the root")
  words = root.nodes_in(Range { start: 0, end: 15 })[1..].map(word => "{word}")
  check(words == ["(word 0..6)", "(word 9..15)"], "a word is two characters")
}
