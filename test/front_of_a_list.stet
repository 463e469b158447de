// Checks that adding items at the front of a list takes little more memory than adding them at its
// end. Each run is in a process of its own, which is told the case and the side.

import random { Rng }
import reparser { Edit, Expr, Grammar, Parser, Rule }
import ../bench/editor/records
import ../tests/support/grammars { log_rules }
import ./support/measure { check }

const max_ratio = 3
const cases_per_shape = 3
const drawn_item_count = 8000

// Each list begins as `before`, `loaded` and `after`, at the end of the text. Items are then added
// just before or just after `loaded`, and each of `keys` is a call of its own.
data Case {
  title: Text,
  rules: List<Rule>,
  before: Text = "",
  loaded: Text = "",
  after: Text = "",
  keys: List<Text>,
  item_count: Size,
  list_count: Size = 1,
}

type Side = front | end

fn main() {
  var rng = random.new(1)
  all = Shape.all.flat_map(
    shape => List.filled_by(cases_per_shape, _ => random_case(shape, edit rng))
  ) + large_cases()
  if Env.args() is [index, side] {
    case = all[index.to_int() else panic("the first argument is a case's index")]
    at_first = measure.peak_memory()
    case.grow(if side == "front" { :front } else { :end })
    Console.print("{measure.peak_memory() - at_first}")
    return
  }

  for index, case in all {
    (front, end) = (memory_for(index, :front), memory_for(index, :end))
    Console.print("{case.title}: {front >> 10} KB at the front, and {end >> 10} KB at the end")
    check(front <= end * max_ratio, "the front takes little more memory than the end")
  }
}

fn large_cases() -> List<Case> {
  [
    Case { title: "a log", rules: log_rules(), keys: ["hello world\n"], item_count: 100_000 },
    Case {
      title: "a JSON array",
      rules: records.rules(),
      before: "[",
      after: "1]",
      keys: ["\{\"id\": 123},\n"],
      item_count: 50_000,
    },
  ]
}

// Where a list is in its grammar. Some of these have a rule that starts just where the list does.
type Shape = own_rule | in_brackets | without_nodes | one_or_more | spaced | before_another | nested

fn random_case(shape: Shape, edit rng: Rng) -> Case {
  item = Expr.rule("item")
  items = Expr.zero_or_more(item)
  list: Expr = match shape {
    :own_rule | :in_brackets | :without_nodes => items
    :one_or_more => :one_or_more(item)
    :spaced => :zero_or_more(:choice([:literal(" "), item]))
    :before_another => :sequence([items, :literal("|"), items])
    :nested => :zero_or_more(:sequence([items, :literal("|")]))
  }

  inside = if shape is :in_brackets | :without_nodes { list } else { Expr.rule("list") }
  letters = Expr.zero_or_more(:range('a', 'z'))
  rules = [
    Rule { name: "file", body: :zero_or_more(:rule("brackets")) },
    Rule { name: "brackets", body: :sequence([:literal("("), inside, :literal(")")]) },
    Rule { name: "list", body: list, is_hidden: rng.chance(0.5) },
    Rule {
      name: "item",
      body: :sequence([letters, :literal(";")]),
      is_hidden: shape is :without_nodes,
    },
  ]

  text = (if shape is :spaced { " " } else { "" }) + "a".repeat([1, 3, 11, 60][rng.below(4)]) + ";"
  is_typed = text.size < 10 and rng.chance(0.5)
  keys: List<Text> = if is_typed { text.char_list().map(char => "{char}") } else { [text] }
  list_count = [1, 1, 8, 40][rng.below(4)]
  loaded_count = [1, 300][rng.below(2)]
  Case {
    title: "{list_count} {shape.name}, {loaded_count} loaded, {text.size} bytes, {keys.size} keys",
    rules,
    before: "(",
    loaded: text.repeat(loaded_count),
    after: match shape {
      :before_another => "|{text.repeat(100)})"
      :nested => "|)"
      else => ")"
    },
    keys,
    item_count: drawn_item_count / list_count,
    list_count,
  }
}

fn Case.grow(self, side: Side) {
  var parser = Parser.new(Grammar.new(@rules), "")
  for _ in 0..@list_count {
    front = parser.text.size + @before.size
    _ = parser.apply([Edit.insert(parser.text.size, @before + @loaded + @after)])
    for _ in 0..@item_count {
      var at = if side is :front { front } else { parser.text.size - @after.size }
      for key in @keys {
        _ = parser.apply([Edit.insert(at, key)])
        at += key.size
      }
    }
  }

  size = @before.size + @loaded.size + @item_count * @keys.sum(key => key.size) + @after.size
  check(parser.tree().root().range().end == @list_count * size, "the tree has all the text")
}

fn memory_for(index: Int, side: Side) -> Int {
  costs = measure.in_own_process(measure.this_program(), ["{index}", side.name])
  [bytes] = costs else panic("a run has one cost")
  bytes
}
