// Checks that one typo at the end of a long row is quick, though a recovering list then tries the
// row at each of its characters. Each run is in a process of its own.

import random { Rng }
import reparser { Edit, Expr, Grammar, Parser, Rule }
import ../tests/support/grammars { nothing }
import ./support/measure { check }

// The aim is about a second. The rest of this allows for a slower machine.
const max_time = 5s
const usual_memory = 300 << 20

// If the cells have a rule of their own, it matches at each digit, and all those nodes are kept.
const memory_with_kept_nodes = 600 << 20
const cases_per_shape = 2
const drawn_size = 900_000

// The typo is a comma, just before the row's semicolon.
data Case {
  title: Text,
  rules: List<Rule>,
  before: Text = "",
  row: Text,
  after: Text = "",
  max_memory: Int = usual_memory,
}

type Way = typed | opened

fn main() {
  var rng = random.new(1)
  all = [row_of_numbers()] + Shape.all.flat_map(
    shape => List.filled_by(cases_per_shape, _ => random_case(shape, edit rng))
  )

  if Env.args() is [index, way] {
    case = all[index.to_int() else panic("the first argument is a case's index")]
    taken = if way == "typed" { case.type_comma() } else { case.open_with_comma() }
    Console.print("{taken.ms()} {measure.peak_memory()}")
    return
  }

  program = measure.optimized("one_typo")
  for index, case in all {
    for way in Way.all {
      costs = measure.in_own_process(program, ["{index}", way.name])
      [ms, bytes] = costs else panic("a run has two costs")
      Console.print("{case.title}, {way.name}: {ms} ms and {bytes >> 20} MB")
      check(
        ms <= max_time.ms() and bytes <= case.max_memory,
        "one typo is quick, and takes little memory",
      )
    }
  }

  check_the_answers(all[0])
}

fn digits() -> Expr { :one_or_more(:range('0', '9')) }

fn rows_of(row: Expr, number: Rule) -> List<Rule> {
  [
    Rule { name: "file", body: :recovering_list(:rule("row"), nothing(), nothing()) },
    Rule { name: "row", body: :sequence([row, :literal(";")]) },
    number,
  ]
}

fn separated(cell: Expr) -> Expr {
  :sequence([cell, :zero_or_more(:sequence([:literal(","), cell]))])
}

fn row_of_numbers() -> Case {
  number = Rule { name: "number", body: digits(), is_token: true }
  rules = rows_of(separated(:rule("number")), number)
  Case { title: "300,000 numbers", rules, row: "12,".repeat(300_000) + "1" }
}

// How a row is written in the grammar.
type Shape =
  | with_nodes
  | without_nodes
  | in_one_rule
  | comma_last
  | with_spaces
  | in_a_rule_of_cells

// The row may start and end anywhere in a block, and its numbers may have any width.
fn random_case(shape: Shape, edit rng: Rng) -> Case {
  cell = Expr.rule("number")
  row: Expr = match shape {
    :with_nodes | :without_nodes => separated(cell)
    :in_one_rule => separated(digits())
    :comma_last => :sequence([:zero_or_more(:sequence([cell, :literal(",")])), cell])
    :with_spaces => separated(:sequence([cell, :zero_or_more(:literal(" "))]))
    :in_a_rule_of_cells => :rule("cells")
  }

  number = Rule { name: "number", body: digits(), is_hidden: shape is :without_nodes }
  max_width = [1, 2, 5, 12][rng.below(4)]
  var text = ""
  while text.size < drawn_size { text.add("7".repeat(1 + rng.below(max_width)) + ",") }

  Case {
    title: "{shape.name}, with up to {max_width} digits",
    rules: rows_of(row, number) + [Rule { name: "cells", body: separated(cell) }],
    before: "1,2;".repeat(rng.below(1000)),
    row: text + "1",
    after: "1,2;".repeat(rng.below(1000)),
    max_memory: if shape is :in_a_rule_of_cells { memory_with_kept_nodes } else { usual_memory },
  }
}

fn Case.text(self, typo: Str) -> Text { "{@before}{@row}{typo};{@after}" }

fn Case.type_comma(self) -> Duration {
  var parser = Parser.new(Grammar.new(@rules), @text(""))
  check(parser.errors().is_empty(), "the text starts with no error")
  measure.time(() => {
    _ = parser.apply([Edit.insert(@before.size + @row.size, ",")])
    check(parser.errors().size == 1, "the typo is one error")
  })
}

fn Case.open_with_comma(self) -> Duration {
  measure.time(() => {
    var parser = Parser.new(Grammar.new(@rules), @text(","))
    check(parser.errors().size == 1, "the typo is one error")
  })
}

fn check_the_answers(case: Case) {
  var parser = Parser.new(Grammar.new(case.rules), case.text(""))
  first = parser.tree().root()
  check(first.node_count() == 300_003, "each number has a node")

  broken = parser.apply([Edit.insert(900_001, ",")]).tree.root()
  check("{broken}" == "(file 0..900003 (error 0..900003))", "the whole row is skipped")
  check(
    "{parser.errors()[0]}" == "expected number at line 1, column 900003",
    "a number is expected",
  )

  mended = parser.apply([Edit.delete(900_001, 900_002)])
  check(mended.tree.root().node_count() == 300_003, "each number has a node again")
  check(mended.work.evaluated == 3, "only the file, the row and the last number are evaluated")
  ids = [first, mended.tree.root()].map(
    root => root.children()[0].children().map(each => each.id())
  )
  check(ids[0][..300_000] == ids[1][..300_000], "each of the others has its first id")
}
