// An incremental parser for grammars of ordered choices. After an edit, it reuses every rule result
// whose examined text is unchanged, and reports which nodes were replaced.

pub module

import ./src/grammar

pub type Expr = grammar.Expr
pub type Rule = grammar.Rule
pub type Grammar = grammar.Grammar
pub type GrammarError = grammar.GrammarError
