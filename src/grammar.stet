// Grammars as callers write them, and their translation into a Program.

import ./automaton { Automaton }
import ./program { CharRange, Op, Program }

// A parsing expression.
pub type Expr =
  | literal(Text)
  | range(Char, Char)  // One character from the first to the second, inclusive.
  | one_of(Text)       // One of this text's characters.
  | any_char
  | rule(Text)  // The rule with this name.
  | sequence(List<Expr>)
  | choice(List<Expr>)  // The first alternative that matches.
  | optional(Expr)
  | zero_or_more(Expr)  // A repetition takes all that it can, and never gives any back.
  | one_or_more(Expr)
  | followed_by(Expr)  // A lookahead consumes nothing, and makes no nodes.
  | not_followed_by(Expr)

// A hidden rule makes no node of its own, so the nodes inside it go to the rule that used it.
pub data Rule { name: Text, body: Expr, is_hidden: Bool = false }

// Why a grammar was refused. Each Text is the name of a rule.
pub type GrammarError =
  | no_rules
  | hidden_start(Text)
  | duplicate_rule(Text)
  | unknown_rule(Text)
  | backward_range(Char, Char)
  | left_recursion(Text)
  | empty_repetition(Text)

GrammarError is Shown {
  fn text(self) -> Text {
    match self {
      :no_rules => "the grammar has no rules"
      :hidden_start(name) => "the first rule, {name}, makes the root, so it can't be hidden"
      :duplicate_rule(name) => "there are two rules named {name}"
      :unknown_rule(name) => "there's no rule named {name}"
      :backward_range(low, high) => "the range from {low} to {high} is backward"
      :left_recursion(name) => "the rule {name} can reach itself without consuming any text"
      :empty_repetition(name) => "the rule {name} repeats something that can match no text"
    }
  }
}

// A grammar that has been checked. Its copies share their memory.
pub type Grammar {
  internal names: Frozen<List<Text>>,
  internal program: Frozen<Program>,
  internal automaton: Frozen<Automaton>,
}

// Checks a list of rules. The first is the start rule, which has to match the whole of a text.
pub fn Grammar.new(rules: [Rule]) -> Grammar fails GrammarError {
  start = rules.first() else fail :no_rules
  if start.is_hidden { fail :hidden_start(start.name) }

  // Each rule's place is held for it, so that a body can refer to a later rule.
  var builder = Builder { ops: rules.map(_ => Op.literal("")), rule_ops: Map() }
  for index, rule in rules {
    if builder.rule_ops.has(rule.name) { fail :duplicate_rule(rule.name) }
    builder.rule_ops[rule.name] = index
  }

  var owners = List.filled_by(rules.size, index => index)  // The rule that each operation is in.
  for index, rule in rules {
    body = builder.add_expr(rule.body)
    builder.ops[index] = :rule(body, not rule.is_hidden)
    owners.grow_to(builder.ops.size, index)
  }

  program = Program.new(take builder.ops) catch endless {
    match endless {
      :left_recursion(op) => fail :left_recursion(rules[owners[op]].name)
      :empty_repeat(op) => fail :empty_repetition(rules[owners[op]].name)
    }
  }

  names = rules.map(rule => rule.name)
  automaton = Frozen.of(Automaton.new(program, names))
  Grammar { names: Frozen.of(names), program: Frozen.of(program), automaton }
}

// These two are for the plain parser in tests/plain, and callers can't reach them.
pub fn program_of(grammar: Grammar) -> read Program { grammar.program.value }
pub fn names_of(grammar: Grammar) -> Frozen<List<Text>> { grammar.names }

type Builder { ops: List<Op>, rule_ops: Map<Text, Size> }

// Adds the operations for an expression, and returns the one that stands for all of it.
fn Builder.add_expr(edit self, expr: Expr) -> Size fails GrammarError {
  op: Op = match expr {
    :literal(text) => :literal(text)
    :range(low, high) => {
      if low > high { fail :backward_range(low, high) }
      :char_in([CharRange { low, high }])
    }
    :one_of(text) => :char_in(text.char_list().map(char => CharRange { low: char, high: char }))
    :any_char => :char_in([CharRange { low: '\u{0}', high: '\u{10FFFF}' }])
    :rule(name) => return @rule_ops.get(name) else fail :unknown_rule(name)
    :sequence([]) => :literal("")
    :sequence(parts) => return @add_chain(parts, (first, rest) => :sequence(first, rest))
    :choice([]) => :char_in([])
    :choice(options) => return @add_chain(options, (first, rest) => :choice(first, rest))
    :optional(inner) => :choice(@add_expr(inner), @add(:literal("")))
    :zero_or_more(inner) => :repeat(@add_expr(inner))
    :one_or_more(inner) => {
      item = @add_expr(inner)
      :sequence(item, @add(:repeat(item)))
    }
    :followed_by(inner) => {
      wanted = @add_expr(inner)
      :unless(@add(:unless(wanted)))
    }
    :not_followed_by(inner) => :unless(@add_expr(inner))
  }

  @add(op)
}

// Links one or more expressions in pairs, each with all that come after it.
fn Builder.add_chain(edit self, exprs: [Expr], link: fn(Size, Size) -> Op) -> Size
    fails GrammarError {
  var chain = @add_expr(exprs[exprs.size - 1])
  for expr in reverse exprs[..exprs.size - 1] {
    first = @add_expr(expr)
    chain = @add(link(first, chain))
  }

  chain
}

fn Builder.add(edit self, take op: Op) -> Size {
  @ops.push(op)
  @ops.size - 1
}
