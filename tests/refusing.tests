// Compares the grammars that are refused with the faults that README.md lists, which this finds
// from the rules as they're written.

import random
import reparser { Expr, Grammar, GrammarError, Parser, Rule }
import ./support/generate { random_rules, random_text, unchecked_rules, with_lists }
import ./support/inspecting { all_within, parts_of }

fn can_be_empty(expr: Expr, empty_rules: [Text]) -> Bool {
  match expr {
    :literal(text) => text.is_empty()
    :range(_, _) | :one_of(_) | :any_char => false
    :rule(name) => empty_rules.has(name)
    :sequence(parts) => parts.all(part => can_be_empty(part, empty_rules))
    :choice(options) => options.any(option => can_be_empty(option, empty_rules))
    :one_or_more(item) => can_be_empty(item, empty_rules)
    :optional(_) | :zero_or_more(_) | :followed_by(_) | :not_followed_by(_) => true
    :recovering_list(_, _, _) => true
  }
}

// The rules that an expression may call before it has consumed any text.
fn first_calls(expr: Expr, empty_rules: [Text]) -> List<Text> {
  if expr is :rule(name) { return [name] }

  var names = List<Text>()
  for part in parts_of(expr) {
    names += first_calls(part, empty_rules)
    if expr is :sequence(_) and not can_be_empty(part, empty_rules) { break }
  }

  names
}

fn faults_of(rules: [Rule]) -> List<GrammarError> {
  start = rules.first() else return [:no_rules]
  var faults = List<GrammarError>(), empty_rules = List<Text>()
  if start.is_hidden { faults.push(:hidden_start(start.name)) }
  for _ in rules {
    empty_rules = rules.filter(rule => can_be_empty(rule.body, empty_rules)).map(rule => rule.name)
  }

  for rule in rules {
    if rules.count(other => other.name == rule.name) > 1 { faults.push(:duplicate_rule(rule.name)) }

    var reached = first_calls(rule.body, empty_rules)
    for _ in rules {
      callees = rules.filter(other => reached.has(other.name))
      reached += callees.flat_map(callee => first_calls(callee.body, empty_rules))
    }

    if reached.has(rule.name) { faults.push(:left_recursion(rule.name)) }

    for expr in all_within(rule.body) {
      match expr {
        :rule(name) if not rules.any(other => other.name == name) =>
          faults.push(:unknown_rule(name))
        :range(low, high) if low > high => faults.push(:backward_range(low, high))
        :zero_or_more(item) | :one_or_more(item) if can_be_empty(item, empty_rules) =>
          faults.push(:empty_repetition(rule.name))
        :recovering_list(item, _, skip) => {
          if rules.any(other => other.name == "error") { faults.push(:duplicate_rule("error")) }
          if can_be_empty(item, empty_rules) or can_be_empty(skip, empty_rules) {
            faults.push(:empty_repetition(rule.name))
          }
        }
        else => {}
      }
    }
  }

  faults
}

fn expect_a_fair_verdict(rules: [Rule], text: Str) {
  faults = faults_of(rules)
  grammar = Grammar.new(rules) catch error {
    expect faults.has(error)
    return
  }

  expect faults == []
  expect Parser.new(grammar, text).text == text  // It neither hangs nor panics.
}

test "a grammar is refused just if it has a fault, and the error names one" (seed: u64) {
  var rng = random.new(seed)
  for _ in 0..30 {
    var rules = unchecked_rules(edit rng)
    index = rng.below(rules.size)
    match rng.below(12) {
      0 => rules.truncate(index)
      1 => rules[index].is_hidden = true
      2 => rules[index].name = "q"
      3 => rules[index].body = :choice([rules[index].body, :range('b', Char(u8('a' + index)))])
      else => {}
    }

    expect_a_fair_verdict(rules, random_text(edit rng, 8))
  }
}

test "a grammar with recovering lists is refused just if it has a fault" (seed: u64) {
  var rng = random.new(seed)
  for _ in 0..30 {
    var rules = with_lists(edit rng, random_rules(edit rng))
    if rng.below(8) == 0 { rules.push(Rule { name: "error", body: :any_char }) }
    if rng.below(8) == 0 { rules.push(Rule { name: "other", body: :rule("error") }) }
    expect_a_fair_verdict(rules, random_text(edit rng, 8))
  }
}

test "rules of any shape are refused just if they have a fault" (rules: List<Rule>, text: Text) {
  expect_a_fair_verdict(rules, text)
}
