// Random grammars, texts and edits. They use few characters, so that rules often match.

import random { Rng }
import reparser { Edit, Expr, Grammar, Rule }
import ../../src/shorts { key_count }
import ./grammars { rules_of }

const alphabet = "aabbéè".char_list()  // The last two begin with the same byte.
const names: List<Text> = ["p", "q", "r", "_s"]

pub fn random_text(edit rng: Rng, max_chars: Int) -> Text {
  Text.from_chars(List.filled_by(rng.below(max_chars + 1), _ => alphabet[rng.below(alphabet.size)]))
}

// Statements for `statement_rules`, many of which are half typed.
pub fn random_statements(edit rng: Rng, max_pieces: Int) -> Text {
  pieces = ["a=1;", "bc=23;", "a=1;", "d=\{", "}", "}", "e=\{f=4;}", "a", "=", ";", "5", "\{", "é"]
  List.filled_by(rng.below(max_pieces + 1), _ => pieces[rng.below(pieces.size)]).join("")
}

// Returns edits for one reparse, each of which fits the text that those before it leave.
pub fn random_edits(edit rng: Rng, take text: Text) -> List<Edit> {
  count = if rng.below(2) == 0 { 1 } else { rng.below(5) }
  so_many_edits(edit rng, text, count)
}

pub fn so_many_edits(edit rng: Rng, take text: Text, count: Int) -> List<Edit> {
  List.filled_by(count, _ => {
    change = random_edit(edit rng, text)
    text.replace_range(change.start, change.end, change.text)
    change
  })
}

pub fn random_edit(edit rng: Rng, text: Str) -> Edit {
  boundaries = List.filled_by(text.size + 1, at => at).filter(at => text.is_boundary(at))
  first = rng.below(boundaries.size)
  max_chars = if rng.below(6) == 0 { 9 } else { 1 }
  last = min(first + rng.below(max_chars + 1), boundaries.size - 1)
  Edit { start: boundaries[first], end: boundaries[last], text: random_text(edit rng, max_chars) }
}

// Returns rules that are accepted as a grammar. Most start rules skip what they can't match, since
// few texts would have a tree otherwise.
pub fn random_rules(edit rng: Rng) -> List<Rule> {
  is_strict = rng.below(5) == 0
  loop {
    rules = unchecked_rules(edit rng, is_strict)
    _ = Grammar.new(rules) catch _ { continue }
    return rules
  }
}

// Returns rules whose first has repetitions inside each other, around any expressions.
pub fn random_nested_rules(edit rng: Rng) -> List<Rule> {
  loop {
    var rules = random_rules(edit rng), inner = random_expr(edit rng, 2)
    for _ in 0..1 + rng.below(4) {
      item = Expr.choice([inner, random_expr(edit rng, 1)])
      repeated = if rng.below(2) == 0 { Expr.zero_or_more(item) } else { Expr.one_or_more(item) }
      middle = if rng.below(4) == 0 { Expr.followed_by(repeated) } else { repeated }
      inner = :sequence([random_expr(edit rng, 1), middle, random_expr(edit rng, 0)])
    }

    rules[0].body = :zero_or_more(:choice([inner, :any_char]))
    _ = Grammar.new(rules) catch _ { continue }
    return rules
  }
}

// Returns rules that are accepted as a grammar, and that usually have recovering lists and tokens.
pub fn random_recovering_rules(edit rng: Rng) -> List<Rule> {
  loop {
    var rules = if rng.below(3) == 0 {
      random_nested_rules(edit rng)
    } else {
      random_rules(edit rng)
    }

    rules = with_lists(edit rng, rules)
    for edit rule in rules { rule.is_token = rng.below(5) == 0 }
    if rng.below(2) == 0 {
      skip = if rng.below(2) == 0 { random_expr(edit rng, 1) } else { Expr.rule("q") }
      rules[0].body = :recovering_list(random_expr(edit rng, 2), :choice([]), skip)
    }

    _ = Grammar.new(rules) catch _ { continue }
    return rules
  }
}

// Turns some expressions into recovering lists, which may not be accepted.
pub fn with_lists(edit rng: Rng, rules: [Rule]) -> List<Rule> {
  rules.map(rule => Rule { ..rule, body: with_lists_in(edit rng, rule.body) })
}

fn with_lists_in(edit rng: Rng, expr: Expr) -> Expr {
  match expr {
    :zero_or_more(item) | :one_or_more(item) if rng.below(2) == 0 => :recovering_list(
      with_lists_in(edit rng, item),
      with_lists_in(edit rng, random_expr(edit rng, 1)),
      with_lists_in(edit rng, random_expr(edit rng, 1)),
    )
    :sequence(parts) if rng.below(6) == 0 => {
      end = Expr.literal(random_text(edit rng, 2))
      list = Expr.recovering_list(random_expr(edit rng, 1), end, random_expr(edit rng, 1))
      :sequence(parts + [list, end])
    }
    :sequence(parts) => :sequence(parts.map(part => with_lists_in(edit rng, part)))
    :choice(options) => :choice(options.map(option => with_lists_in(edit rng, option)))
    :zero_or_more(item) => :zero_or_more(with_lists_in(edit rng, item))
    :followed_by(inner) => :followed_by(with_lists_in(edit rng, inner))
    :not_followed_by(inner) => :not_followed_by(with_lists_in(edit rng, inner))
    else => expr
  }
}

pub fn unchecked_rules(edit rng: Rng, is_strict: Bool = true) -> List<Rule> {
  skipping = Expr.zero_or_more(:choice([:rule("p"), :rule("q"), :any_char]))
  var bodies = names.map(name => (name[..], random_expr(edit rng, 3)))
  bodies.insert(0, ("top", if is_strict { random_expr(edit rng, 3) } else { skipping }))
  rules_of(bodies)
}

fn random_expr(edit rng: Rng, depth: Int) -> Expr {
  match rng.below(if depth == 0 { 7 } else { 19 }) {
    0 => :literal(random_text(edit rng, 2))
    1 => :one_of(random_text(edit rng, 3))
    2 => :range('b', 'è')
    3 => :any_char
    4..=6 => :rule(names[rng.below(names.size)])
    7 => :optional(random_expr(edit rng, depth - 1))
    8 => :zero_or_more(random_expr(edit rng, depth - 1))
    9 => :one_or_more(random_expr(edit rng, depth - 1))
    10 => :followed_by(random_expr(edit rng, depth - 1))
    11 => :not_followed_by(random_expr(edit rng, depth - 1))
    12..=14 => :choice(random_exprs(edit rng, depth - 1))
    else => :sequence(random_exprs(edit rng, depth - 1))
  }
}

fn random_exprs(edit rng: Rng, depth: Int) -> List<Expr> {
  count = if rng.below(8) == 0 { rng.below(2) } else { 2 + rng.below(2) }
  List.filled_by(count, _ => random_expr(edit rng, depth))
}

// Repeats each of a few short texts, so that one result can cover hundreds of bytes.
pub fn random_long_text(edit rng: Rng) -> Text {
  List.filled_by(1 + rng.below(4), _ => random_text(edit rng, 3).repeat(rng.below(90))).join("")
}

// Adds rules that the start rule tries once and that never match, so the others get higher keys.
// With about 28, some of those share a mark. With 40 the grammar is wide, and with about 250 they
// cross into a short result's second band of keys.
pub fn with_spare_rules(rules: [Rule], count: Size) -> List<Rule> {
  spares = List.filled_by(count, index => Rule { name: "spare{index}", body: :literal("z") })
  body = Expr.choice(spares.map(spare => Expr.rule(spare.name)) + [rules[0].body])
  [Rule { name: rules[0].name, body }] + spares + rules[1..]
}

// Adds so many spare rules that all but up to three of the others have keys that are too high for
// a short result.
pub fn with_high_keys(edit rng: Rng, rules: [Rule]) -> List<Rule> {
  with_spare_rules(rules, key_count - rng.below(4))
}

// Adds rules like keywords, which two choices try in different orders wherever the start rule has
// got to. Some of them use the other rules, or each other.
pub fn with_keywords(edit rng: Rng, rules: [Rule], count: Size) -> List<Rule> {
  keywords = List.filled_by(count, index => {
    word = Expr.literal("{alphabet[rng.below(alphabet.size)]}{random_text(edit rng, 3)}")
    body: Expr = match rng.below(8) {
      0 if index > 0 => :sequence([:rule("k{rng.below(index)}"), word])
      1 => :sequence([:not_followed_by(random_expr(edit rng, 0)), word])
      4 => :sequence([:optional(random_expr(edit rng, 0)), word])
      2 | 3 => :sequence([word, :not_followed_by(:one_of("ab"))])
      else => :sequence([word, :literal("è")])
    }

    Rule { name: "k{index}", body, is_hidden: rng.below(4) == 0, is_token: rng.below(4) == 0 }
  })

  var all = keywords.map(keyword => Expr.rule(keyword.name))
  rng.shuffle(edit all)
  some_of_them = Expr.choice(all.filter(_ => rng.below(3) == 0).reversed())
  item = Expr.choice([:sequence([some_of_them, :literal("b")]), :rule("keyword")])
  list = Expr.recovering_list(item, :literal("éé"), :choice([]))
  top = Rule { name: "top", body: :sequence([list, rules[0].body]) }
  [top] + rules[1..] + [Rule { name: "keyword", body: :choice(all) }] + keywords
}

// Pieces of statements, among line endings and characters of every width.
pub fn random_lines(edit rng: Rng, max_pieces: Int) -> Text {
  pieces = [
    "\r",
    "\n",
    "\r\n",
    "a=1;",
    "b=",
    "\{",
    "}",
    "\t",
    "é",
    "\u{301}",
    "\u{2028}",
    "\u{1f600}",
  ]
  List.filled_by(rng.below(max_pieces + 1), _ => pieces[rng.below(pieces.size)]).join("")
}

pub fn random_line_edits(edit rng: Rng, take text: Text) -> List<Edit> {
  List.filled_by(rng.below(4), _ => {
    change = Edit { ..random_edit(edit rng, text), text: random_lines(edit rng, 2) }
    text.replace_range(change.start, change.end, change.text)
    change
  })
}
