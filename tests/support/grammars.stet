// Grammars that the tests share with each other, and with the scripts in test/.

import reparser { Expr, Grammar, Rule }

// A rule whose name begins with an underscore is hidden.
pub fn rules_of(bodies: [(Str, Expr)]) -> List<Rule> {
  bodies.map(((name, body)) => Rule { name, body, is_hidden: name.starts_with("_") })
}

pub fn grammar_of(bodies: [(Str, Expr)]) -> Grammar { Grammar.new(rules_of(bodies)) }

pub fn nothing() -> Expr { :choice([]) }

pub fn repeated(item: Expr, needs_one: Bool) -> Expr {
  if needs_one { :one_or_more(item) } else { :zero_or_more(item) }
}

// Words and spaces, as in "one two".
pub fn words() -> Grammar {
  grammar_of([
    ("file", :zero_or_more(:choice([:rule("word"), :literal(" ")]))),
    ("word", :one_or_more(:range('a', 'z'))),
  ])
}

// Lines of any characters, each of which ends with a line feed.
pub fn log_rules() -> List<Rule> {
  text = Expr.zero_or_more(:sequence([:not_followed_by(:literal("\n")), :any_char]))
  rules_of([("file", :zero_or_more(:rule("line"))), ("line", :sequence([text, :literal("\n")]))])
}

// Nested lists of words, with comments, as in "(if a (b c)) ; note".
pub fn list_rules() -> List<Rule> {
  letter = Expr.range('a', 'z')
  rest_of_line = Expr.zero_or_more(:sequence([:not_followed_by(:literal("\n")), :any_char]))
  item = Expr.choice([:rule("list"), :rule("keyword"), :rule("word"), :rule("comment")])
  rules_of([
    ("file", :rule("_items")),
    ("_items", :zero_or_more(:choice([:one_of(" \n"), item]))),
    ("list", :sequence([:literal("("), :rule("_items"), :literal(")")])),
    ("keyword", :sequence([:literal("if"), :not_followed_by(letter)])),
    ("word", :one_or_more(letter)),
    ("comment", :sequence([:literal(";"), rest_of_line])),
  ])
}

pub fn lists() -> Grammar { Grammar.new(list_rules()) }

// Statements and blocks of them, which recover from errors, as in "a=1;b={c=2;}".
pub fn statement_rules() -> List<Rule> {
  value = Expr.choice([:sequence([:rule("number"), :literal(";")]), :rule("block")])
  inside = Expr.recovering_list(:rule("statement"), :literal("}"), :rule("block"))
  rules_of([
    ("file", :recovering_list(:rule("statement"), nothing(), :rule("block"))),
    ("statement", :sequence([:rule("name"), :literal("="), value])),
    ("block", :sequence([:literal("\{"), inside, :literal("}")])),
    ("name", :one_or_more(:range('a', 'z'))),
    ("number", :one_or_more(:range('0', '9'))),
  ]).map(rule => Rule { ..rule, is_token: rule.name == "name" or rule.name == "number" })
}

pub fn statements() -> Grammar { Grammar.new(statement_rules()) }
