// An incremental parser for grammars of ordered choices. After an edit, it reuses every rule result
// whose examined text is unchanged, and reports which nodes were replaced.

pub module

import ./src/difference
import ./src/edits
import ./src/errors
import ./src/expected
import ./src/grammar
import ./src/location
import ./src/parser
import ./src/tree
import ./src/update

pub type Expr = grammar.Expr
pub type Rule = grammar.Rule
pub type Grammar = grammar.Grammar
pub type GrammarError = grammar.GrammarError

pub type Parser = parser.Parser
pub type Edit = edits.Edit
pub type EditError = edits.EditError
pub type Update = update.Update
pub type Work = update.Work
pub type Replaced = difference.Replaced

pub type Tree = tree.Tree
pub type Node = tree.Node
pub type Range = tree.Range
pub type SyntaxError = tree.SyntaxError

pub type ParseError = errors.ParseError
pub type Expected = expected.Expected
pub type Location = location.Location
