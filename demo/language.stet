// A small language whose lines look like "area = 3 * (width + 2)".

import reparser { Expr, Grammar, Rule }

pub fn grammar() -> Grammar {
  spaces = Expr.zero_or_more(:literal(" "))
  line_end = Expr.choice([:literal("\n"), :not_followed_by(:any_char)])
  rest_of_line = Expr.one_or_more(:sequence([:not_followed_by(:literal("\n")), :any_char]))
  operand =
    Expr.sequence([spaces, :choice([:rule("number"), :rule("name"), :rule("group")]), spaces])

  Grammar.new([
    Rule { name: "file", body: :zero_or_more(:choice([:literal("\n"), :rule("line")])) },
    // The last choice takes any line, so the file still has a tree while one is half typed.
    Rule { name: "line", body: :choice([:rule("setting"), :rule("mistake")]), is_hidden: true },
    Rule {
      name: "setting",
      body: :sequence([:rule("name"), spaces, :literal("="), :rule("value"), line_end]),
    },
    Rule {
      name: "value",
      body: :sequence([operand, :zero_or_more(:sequence([:one_of("+-*/"), operand]))]),
    },
    Rule { name: "group", body: :sequence([:literal("("), :rule("value"), :literal(")")]) },
    Rule { name: "name", body: :one_or_more(:range('a', 'z')) },
    Rule { name: "number", body: :one_or_more(:range('0', '9')) },
    Rule { name: "mistake", body: rest_of_line },
  ])
}
