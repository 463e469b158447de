// Times fresh parses and single keystrokes, on long files in the demo's language.

import random
import reparser { Edit, Grammar, Parser }
import ../demo/language

const line = "area = 3 * (width + 20) - margin / 2\n"
const edit_count = 1000

fn main() {
  grammar = language.grammar()
  for size in [100_000, 1_000_000, 10_000_000] { measure(grammar, line.repeat(size / line.size)) }
}

fn measure(grammar: Grammar, text: Str) {
  started = Clock.monotonic()
  var parser = Parser.new(grammar, text)
  parsed = Clock.monotonic()

  var rng = random.new(1), evaluated = 0
  for _ in 0..edit_count {
    at = rng.below(parser.text.size)
    change = if rng.chance(0.5) { Edit.insert(at, "x") } else { Edit.delete(at, at + 1) }
    evaluated += parser.apply([change]).work.evaluated
  }

  each_edit = (Clock.monotonic() - parsed) / edit_count
  Console.print("{text.size.with_commas()} bytes")
  Console.print("  a fresh parse takes {parsed - started}")
  Console.print("  an edit takes {each_edit}, and runs {evaluated / edit_count} rules")
}
