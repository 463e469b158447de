// A small programming language: its grammar, and generated files of functions.

import random { Rng }
import reparser { Expr, Rule }
import ./words { phrase, word }

pub fn rules() -> List<Rule> { statement_rules() + expression_rules() + token_rules() }

fn statement_rules() -> List<Rule> {
  name = spaced(:rule("name"))
  value = Expr.rule("expression")
  block = Expr.rule("block")
  otherwise = Expr.optional(:sequence([keyword("else"), any_of(["if", "block"])]))
  statement = any_of(["let", "if", "while", "return", "block", "assignment", "action"])

  [
    rule("file", [:rule("space"), :zero_or_more(:rule("function"))]),
    rule("function", [keyword("fn"), name, :rule("parameters"), block]),
    rule("parameters", [token("("), separated(name), token(")")]),
    rule("block", [token("\{"), :zero_or_more(:rule("statement")), token("}")]),
    Rule { name: "statement", body: statement, is_hidden: true },
    rule("let", [keyword("let"), name, token("="), value, token(";")]),
    rule("if", [keyword("if"), value, block, otherwise]),
    rule("while", [keyword("while"), value, block]),
    rule("return", [keyword("return"), :optional(value), token(";")]),
    rule("assignment", [name, token("="), value, token(";")]),
    rule("action", [value, token(";")]),
  ]
}

fn expression_rules() -> List<Rule> {
  atom = spaced(any_of(["number", "string", "boolean", "name"]))
  operand = Expr.choice([any_of(["negation", "group", "call"]), atom])

  [
    operators("expression", "sum", ["==", "!=", "<=", ">=", "<", ">"]),
    operators("sum", "product", ["+", "-"]),
    operators("product", "operand", ["*", "/", "%"]),
    Rule { name: "operand", body: operand, is_hidden: true },
    rule("negation", [spaced(:one_of("-!")), :rule("operand")]),
    rule("group", [token("("), :rule("expression"), token(")")]),
    rule("call", [spaced(:rule("name")), token("("), separated(:rule("expression")), token(")")]),
  ]
}

fn token_rules() -> List<Rule> {
  keywords = ["fn", "let", "if", "else", "while", "return", "true", "false"]
  word_end = Expr.not_followed_by(name_char())
  escape = Expr.sequence([:literal("\\"), :any_char])
  in_string = Expr.zero_or_more(:choice([escape, other_than(:one_of("\"\n"))]))
  line_comment = Expr.sequence([:literal("//"), :zero_or_more(other_than(:literal("\n")))])
  close = Expr.literal("*/")
  long_comment = Expr.sequence([:literal("/*"), :zero_or_more(other_than(close)), close])
  space = Expr.zero_or_more(:choice([:one_of(" \t\r\n"), :rule("comment")]))

  [
    rule("name", [:not_followed_by(:rule("keyword")), letter(), :zero_or_more(name_char())]),
    Rule { name: "keyword", body: :sequence([any_literal(keywords), word_end]), is_hidden: true },
    rule("boolean", [any_literal(["true", "false"]), word_end]),
    rule("number", [:one_or_more(:range('0', '9'))]),
    rule("string", [:literal("\""), in_string, :literal("\"")]),
    Rule { name: "comment", body: :choice([line_comment, long_comment]) },
    Rule { name: "space", body: space, is_hidden: true },
  ]
}

fn rule(name: Str, take parts: List<Expr>) -> Rule { Rule { name, body: :sequence(parts) } }

fn operators(name: Str, operand: Str, signs: [Str]) -> Rule {
  rule(name, [
    :rule(operand),
    :zero_or_more(:sequence([spaced(any_literal(signs)), :rule(operand)])),
  ])
}

fn any_of(names: [Str]) -> Expr { :choice(names.map(name => Expr.rule(name))) }
fn any_literal(texts: [Str]) -> Expr { :choice(texts.map(text => Expr.literal(text))) }
fn other_than(expr: Expr) -> Expr { :sequence([:not_followed_by(expr), :any_char]) }
fn letter() -> Expr { :choice([:range('a', 'z'), :range('A', 'Z'), :literal("_")]) }
fn name_char() -> Expr { :choice([letter(), :range('0', '9')]) }
fn spaced(expr: Expr) -> Expr { :sequence([expr, :rule("space")]) }
fn token(text: Str) -> Expr { spaced(:literal(text)) }

fn keyword(text: Str) -> Expr {
  spaced(:sequence([:literal(text), :not_followed_by(name_char())]))
}

fn separated(item: Expr) -> Expr {
  :optional(:sequence([item, :zero_or_more(:sequence([token(","), item]))]))
}

pub fn file(edit rng: Rng, size: Size) -> Text {
  var text = ""
  while text.size < size {
    if rng.below(12) == 0 {
      text.add("/* {phrase(edit rng)}\n   {phrase(edit rng)} */\n")
    }

    parameters = List.filled_by(rng.below(4), _ => word(edit rng)).join(", ")
    text.add("fn {word(edit rng)}_{rng.below(1000)}({parameters}) {block(edit rng, 0)}\n\n")
  }

  text
}

fn block(edit rng: Rng, depth: Size) -> Text {
  indent = "  ".repeat(depth)
  count = 1 + rng.below(10 - 3 * depth)

  // allow(may-not-terminate): nothing is nested below a fixed depth
  lines = List.filled_by(count, _ => "{indent}  {statement(edit rng, depth)}\n")
  "\{\n{lines.join("")}{indent}}"
}

pub fn statement(edit rng: Rng, depth: Size) -> Text {
  match rng.below(if depth < 3 { 13 } else { 10 }) {
    0..=3 => "let {word(edit rng)} = {expression(edit rng, 0)};"
    4 | 5 => "{word(edit rng)} = {expression(edit rng, 0)};"
    6 | 7 => "{call(edit rng, 0)};"
    8 => "return {expression(edit rng, 0)};"
    9 => "// {phrase(edit rng)}"
    10 => "while {word(edit rng)} < {expression(edit rng, 1)} {block(edit rng, depth + 1)}"
    else => {
      otherwise = if rng.below(3) == 0 { " else {block(edit rng, depth + 1)}" } else { "" }
      "if {word(edit rng)} >= {expression(edit rng, 1)} {block(edit rng, depth + 1)}{otherwise}"
    }
  }
}

fn expression(edit rng: Rng, depth: Size) -> Text {
  // allow(may-not-terminate): nothing is nested below a fixed depth
  var text = operand(edit rng, depth)
  while rng.below(5) < 2 {
    text.add(" {["+", "-", "*", "/"][rng.below(4)]} {operand(edit rng, depth)}")
  }

  text
}

fn operand(edit rng: Rng, depth: Size) -> Text {
  match rng.below(if depth < 2 { 11 } else { 9 }) {
    0..=5 => word(edit rng)
    6 | 7 => "{rng.below(1000)}"
    8 => "\"{phrase(edit rng)}\""
    9 => "({expression(edit rng, depth + 1)})"
    else => call(edit rng, depth)
  }
}

fn call(edit rng: Rng, depth: Size) -> Text {
  arguments = List.filled_by(rng.below(4), _ => expression(edit rng, depth + 1))
  "{word(edit rng)}({arguments.join(", ")})"
}
