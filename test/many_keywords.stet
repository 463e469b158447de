// Checks that a rule for each of hundreds of keywords costs about what they do in one rule. Each
// run is in a process of its own.

import random { Rng }
import reparser { Edit, Expr, Grammar, Parser, Rule }
import ./support/measure { check, check_in_some_try }

const max_ratio = 10
const key_count = 200
const drawn_size = 500_000

// The keywords are the rules that `keyword` chooses among, and the keys are typed at `first_key`.
data Case { title: Text, keywords: List<Rule>, others: List<Rule>, text: Text, first_key: Int }

type Version = many_rules | one_rule

fn main() {
  if Env.args() is [index, version] {
    case = case_at(index.to_int() else panic("the first argument is a case's index"))
    return case.print_costs(if version == "one_rule" { :one_rule } else { :many_rules })
  }

  program = measure.optimized("many_keywords")
  for index in 0..2 + Spelling.all.size * Use.all.size {
    expect_quick(program, index, case_at(index).title)
  }

  check_the_answers(numbered_case(), spelled_case())
}

// After the first two, there's a random case for each spelling and use.
fn case_at(index: Int) -> Case {
  if index < 2 {
    return if index == 0 { numbered_case() } else { spelled_case() }
  }

  var rng = random.new(u64(index))
  random_case(
    Spelling.all[(index - 2) / Use.all.size],
    Use.all[(index - 2) % Use.all.size],
    edit rng,
  )
}

fn expect_quick(program: Str, index: Int, title: Str) {
  check_in_some_try("many rules cost about what one does", () => {
    many = measure.in_own_process(program, ["{index}", Version.many_rules.name])
    one = measure.in_own_process(program, ["{index}", Version.one_rule.name])
    Console.print("{title}: {shown(many)} in many rules, and {shown(one)} in one")
    every cost in 0..many.size { many[cost] <= one[cost] * max_ratio }
  })
}

fn shown(costs: [Int]) -> Text {
  "{costs[0] / 1000} ms, {costs[1] / key_count} us a key and {costs[2] >> 20} MB"
}

// These are the microseconds for a fresh parse and for all the keys, and the bytes at the peak.
fn Case.print_costs(self, version: Version) {
  grammar = @grammar(version)
  var parser = Parser.new(grammar, "")
  fresh = measure.time(() => { parser = Parser.new(grammar, @text) })
  typing = measure.time(() => {
    for _ in 0..key_count / 2 {
      _ = parser.apply([Edit.insert(@first_key, "a")])
      _ = parser.apply([Edit.delete(@first_key, @first_key + 1)])
    }
  })

  check(parser.errors().is_empty(), "the text matches")
  Console.print("{fresh.micros()} {typing.micros()} {measure.peak_memory()}")
}

fn Case.grammar(self, version: Version) -> Grammar {
  if version is :one_rule {
    keyword = Rule { name: "keyword", body: :choice(@keywords.map(each => each.body)) }
    return Grammar.new(@others + [keyword])
  }

  keyword = Rule { name: "keyword", body: :choice(@keywords.map(each => Expr.rule(each.name))) }
  Grammar.new(@others + [keyword] + @keywords)
}

fn letter() -> Expr { :range('a', 'z') }

fn word_rules() -> List<Rule> {
  word = Expr.choice([:rule("keyword"), :rule("name")])
  [
    Rule { name: "file", body: :zero_or_more(:sequence([word, :literal(" ")])) },
    Rule { name: "name", body: :one_or_more(letter()) },
  ]
}

fn numbered_case() -> Case {
  words = List.filled_by(500, number => "K{number.zero_pad(3)}")
  Case {
    title: "K000 to K499",
    keywords: words.map(word => Rule { name: word, body: :literal(word) }),
    others: word_rules(),
    text: "word ".repeat(200_000),
    first_key: 500_000,
  }
}

fn spelled_case() -> Case {
  letters = "abcdefghijklmnopqrstuvwxy".char_list()
  words = letters.flat_map(first => letters[..20].map(second => "{first}{second}x"))
  Case {
    title: "aax to ytx",
    keywords: words.map(word => {
      Rule { name: "k_{word}", body: :sequence([:literal(word), :not_followed_by(letter())]) }
    }),
    others: word_rules(),
    text: "word wox ".repeat(100_000),
    first_key: 450_001,
  }
}

type Spelling = plain | in_any_case | with_one_prefix | cyrillic

// Where the keywords are tried: at each word, at each character, or inside ten other rules.
type Use = as_words | anywhere | in_expressions

fn random_case(spelling: Spelling, use: Use, edit rng: Rng) -> Case {
  count = [45, 120, 500, 900][rng.below(4)]
  words = List.filled_by(count, _ => random_word(spelling, edit rng))
  percent = [0, 40, 100][rng.below(3)]
  var text = "", first_key = 0
  while text.size < drawn_size {
    if text.size < drawn_size / 2 { first_key = text.size }
    is_keyword = rng.below(100) < percent
    text.add(if is_keyword { words[rng.below(count)] } else { random_word(spelling, edit rng) })
    text.add(" ")
  }

  name_char = Expr.choice([letter(), :range('а', 'я')])
  keywords = List.filled_by(count, index => {
    chars = words[index].char_list().map(char => Expr.one_of("{char}" + "{char}".upper_ascii()))
    spelled = if spelling is :in_any_case { Expr.sequence(chars) } else { :literal(words[index]) }
    Rule { name: "k{index}", body: :sequence([spelled, :not_followed_by(name_char)]) }
  })

  others = rules_for(use) + [Rule { name: "name", body: :one_or_more(name_char) }]
  title = "{count} {spelling.name}, {use.name}, {percent}% of the words"
  Case { title, keywords, others, text, first_key }
}

fn random_word(spelling: Spelling, edit rng: Rng) -> Text {
  alphabet = if spelling is :cyrillic { "абвгдежзиклмнопрстуф" } else { "abcdefghiklmnopqrstu" }
  letters = alphabet.char_list()
  word = Text.from_chars(List.filled_by(2 + rng.below(7), _ => letters[rng.below(letters.size)]))
  if spelling is :with_one_prefix { "gl{word}" } else { word }
}

fn rules_for(use: Use) -> List<Rule> {
  word = Expr.choice([:rule("keyword"), :rule("name")])
  item: Expr = match use {
    :as_words => :sequence([word, :literal(" ")])
    :anywhere => :choice([:rule("keyword"), :any_char])
    :in_expressions => :sequence([:rule("level9"), :literal(" ")])
  }

  [Rule { name: "file", body: :zero_or_more(item) }] + List.filled_by(10, level => {
    operand = if level == 0 { word } else { Expr.rule("level{level - 1}") }
    more = Expr.zero_or_more(:sequence([:literal("+{level}"), operand]))
    Rule { name: "level{level}", body: :sequence([operand, more]) }
  })
}

fn check_the_answers(numbered: Case, spelled: Case) {
  var parser = Parser.new(numbered.grammar(:many_rules), numbered.text)
  names = parser.tree().root().children()
  check(parser.tree().root().node_count() == 200_001, "each word has a node")

  update = parser.apply([Edit.insert(numbered.first_key, "a")])
  check(update.work.evaluated == 503, "each rule is evaluated once")
  for index, name in update.tree.root().children() {
    check((name.id() == names[index].id()) == (index != 100_000), "every other name keeps its id")
  }

  parser = Parser.new(spelled.grammar(:many_rules), spelled.text)
  root = parser.tree().root()
  check(root.node_count() == 300_001, "a keyword has two nodes")
  check(
    root.nodes_in(root.range()).count(node => node.rule() == "k_wox") == 100_000,
    "one is k_wox",
  )
  work = parser.apply([Edit.insert(spelled.first_key, "a")]).work
  check(work.evaluated == 23, "only the keywords that begin with w are evaluated")
}
