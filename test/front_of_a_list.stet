// Checks that adding items at the front of a list takes little more memory than adding them at its
// end. Each run is in a process of its own, which is told the case and the side.

import exec
import reparser { Edit, Expr, Grammar, Parser, Rule }
import unix
import ../bench/editor/records

const max_ratio = 3

// The list's items go between `before` and `after`, each by a call of its own.
data Case { title: Text, rules: List<Rule>, before: Text, after: Text, item: Text, count: Size }

type Side = front | end

fn main() -> u8 {
  all = cases()
  if Env.args() is [index, side] {
    case = all[index.to_int() else panic("the first argument is a case's index")]
    case.grow(if side == "front" { :front } else { :end })
    Console.print("{peak_memory()}")
    return 0
  }

  var is_all_well = true
  for index, case in all {
    (front, end) = (memory_for(index, :front), memory_for(index, :end))
    Console.print("{case.title}: {front >> 20} MB at the front, and {end >> 20} MB at the end")
    if front > end * max_ratio { is_all_well = false }
  }

  if is_all_well { 0 } else { 1 }
}

fn cases() -> List<Case> {
  line = Expr.sequence([
    :zero_or_more(:sequence([:not_followed_by(:literal("\n")), :any_char])),
    :literal("\n"),
  ])

  [
    Case {
      title: "a log",
      rules: [
        Rule { name: "file", body: :zero_or_more(:rule("line")) },
        Rule { name: "line", body: line },
      ],
      before: "",
      after: "",
      item: "hello world\n",
      count: 100_000,
    },
    Case {
      title: "a JSON array",
      rules: records.rules(),
      before: "[",
      after: "1]",
      item: "\{\"id\": 123},\n",
      count: 50_000,
    },
  ]
}

fn Case.grow(self, side: Side) {
  var parser = Parser.new(Grammar.new(@rules), @before + @after)
  for _ in 0..@count {
    at = if side is :front { @before.size } else { parser.text.size - @after.size }
    _ = parser.apply([Edit.insert(at, @item)])
  }

  _ = parser.tree().root()
}

fn memory_for(index: Int, side: Side) -> Int {
  :ok(program) = Process.program_path() else panic("this program has a file")
  output = exec.output(exec.any_program(program, ["{index}", side.name]), timeout: 5m)
  output.trim().to_int() else panic("a run prints its peak memory")
}

fn peak_memory() -> Int {
  :ok(_, _, bytes) = Process.resource_usage() else panic("a process can be measured")
  bytes
}
