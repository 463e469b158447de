// Ways to look inside trees, errors and expressions, which the tests share.

import reparser { Expr, Grammar, ParseError, Parser, Tree }
import ./grammars { statements }

pub fn shown(tree: Tree) -> Text { "{tree.root() catch error { return "{error}" }}" }

pub fn errors_in(text: Str, grammar: Grammar = statements()) -> List<ParseError> {
  var parser = Parser.new(grammar, text)
  parser.errors()
}

// The id of every node, with parents first.
pub fn ids_of(tree: Tree) -> List<Int> {
  root = tree.root()
  root.nodes_in(root.range()).map(node => node.id())
}

pub fn parts_of(expr: Expr) -> List<Expr> {
  match expr {
    :literal(_) | :range(_, _) | :one_of(_) | :any_char | :rule(_) => []
    :sequence(parts) | :choice(parts) => parts
    :optional(inner) | :zero_or_more(inner) | :one_or_more(inner) => [inner]
    :followed_by(inner) | :not_followed_by(inner) => [inner]
    :recovering_list(item, end, skip) => [item, end, skip]
  }
}

pub fn all_within(expr: Expr) -> List<Expr> { [expr] + parts_of(expr).flat_map(all_within) }
