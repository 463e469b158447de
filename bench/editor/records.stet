// JSON: its grammar, and generated files that are one long array of nested, indented records.

import random { Rng }
import reparser { Expr, Rule }
import ./words { phrase, word }

pub fn rules() -> List<Rule> {
  space = Expr.rule("space")
  digits = Expr.one_or_more(:range('0', '9'))
  whole = Expr.sequence([:optional(:literal("-")), :choice([:literal("0"), digits])])
  fraction = Expr.sequence([:literal("."), digits])
  exponent = Expr.sequence([:one_of("eE"), :optional(:one_of("+-")), digits])
  escape = Expr.sequence([:literal("\\"), :one_of("\"\\/bfnrtu")])
  plain = Expr.sequence([:not_followed_by(:one_of("\"\\\n")), :any_char])
  quote = Expr.literal("\"")
  kinds = ["object", "array", "string", "number", "boolean", "null"]

  [
    Rule { name: "file", body: :sequence([space, :rule("value"), space]) },
    Rule { name: "value", body: :choice(kinds.map(kind => Expr.rule(kind))), is_hidden: true },
    Rule { name: "object", body: list_of("\{", "member", "}") },
    Rule { name: "array", body: list_of("[", "value", "]") },
    Rule {
      name: "member",
      body: :sequence([:rule("string"), space, :literal(":"), space, :rule("value")]),
    },
    Rule {
      name: "string",
      body: :sequence([quote, :zero_or_more(:choice([escape, plain])), quote]),
    },
    Rule { name: "number", body: :sequence([whole, :optional(fraction), :optional(exponent)]) },
    Rule { name: "boolean", body: :choice([:literal("true"), :literal("false")]) },
    Rule { name: "null", body: :literal("null") },
    Rule { name: "space", body: :zero_or_more(:one_of(" \t\r\n")), is_hidden: true },
  ]
}

fn list_of(open: Str, item: Str, close: Str) -> Expr {
  space = Expr.rule("space")
  more = Expr.zero_or_more(:sequence([space, :literal(","), space, :rule(item)]))
  :sequence([
    :literal(open),
    space,
    :optional(:sequence([:rule(item), more])),
    space,
    :literal(close),
  ])
}

pub fn file(edit rng: Rng, size: Size) -> Text {
  var text = "[\n"
  while text.size < size { text.add("  {record(edit rng, 1)},\n") }
  text + "  null\n]\n"
}

fn record(edit rng: Rng, depth: Size) -> Text {
  indent = "  ".repeat(depth)

  // allow(may-not-terminate): nothing is nested below a fixed depth
  members = List.filled_by(2 + rng.below(9 - 2 * depth), _ => "{indent}  {member(edit rng, depth)}")
  "\{\n{members.join(",\n")}\n{indent}}"
}

pub fn member(edit rng: Rng, depth: Size) -> Text {
  "\"{word(edit rng)}\": {value(edit rng, depth)}"
}

fn value(edit rng: Rng, depth: Size) -> Text {
  match rng.below(if depth < 4 { 11 } else { 8 }) {
    0..=3 => "\"{phrase(edit rng)}\""
    4 | 5 => "{rng.below(100_000)}"
    6 => "-{rng.below(100)}.{rng.below(1000)}"
    7 => ["true", "false", "null"][rng.below(3)]
    8 => "[{List.filled_by(rng.below(6), _ => value(edit rng, depth + 1)).join(", ")}]"
    else => record(edit rng, depth + 1)
  }
}
