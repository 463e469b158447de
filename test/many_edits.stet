// Checks that one call with many edits, in any order, isn't much slower than many small calls.

import random
import reparser { Edit, Grammar, Parser, Rule }

const edit_count = 100_000
const small_call_size = 100

// Shuffled edits take about as long as the small calls. The rest of this allows for a busy machine.
const max_ratio = 8

type Order = forward | backward | shuffled | inward | outward | strided

fn main() -> u8 {
  keys = keystrokes_in_turns()
  var verdicts: List<Bool> = [is_quick("two people's keystrokes", " ", keys, keys)]

  var rng = random.new(1)
  text = "a ".repeat(edit_count)
  forward = edits_in(:forward, edit rng)
  for order in Order.all {
    verdicts.push(is_quick(order.name, text, edits_in(order, edit rng), forward))
  }

  if verdicts.has(false) { 1 } else { 0 }
}

fn keystrokes_in_turns() -> List<Edit> {
  List.filled_by(edit_count, turn => {
    key = if turn % 8 < 6 { "a" } else { " " }
    Edit.insert(if turn % 2 == 0 { turn / 2 } else { turn + 1 }, key)
  })
}

// Replaces each word in a text of one-letter words.
fn edits_in(order: Order, edit rng: random.Rng) -> List<Edit> {
  var words = List.filled_by(edit_count, word => word)
  match order {
    :forward => {}
    :backward => words.reverse()
    :shuffled => rng.shuffle(edit words)
    :inward => words.sort_by_int(word => -(word - edit_count / 2).abs())
    :outward => words.sort_by_int(word => (word - edit_count / 2).abs())
    :strided => {
      stride = edit_count / (3 + rng.below(5))
      words.sort_by_int(word => word % stride)
    }
  }

  words.map(word => Edit { start: 2 * word, end: 2 * word + 1, text: "b" })
}

// `yardstick` has the same edits, in an order that suits small calls.
fn is_quick(title: Str, text: Str, edits: [Edit], yardstick: [Edit]) -> Bool {
  (together, together_text) = time_calls(text, edits, edits.size)
  (apart, apart_text) = time_calls(text, yardstick, small_call_size)
  Console.print("{title}: {together.ms()} ms in one call, and {apart.ms()} ms in small ones")
  if together_text != apart_text { panic("the edits should leave the same text") }
  together <= apart * max_ratio
}

fn time_calls(text: Str, edits: [Edit], call_size: Size) -> (Duration, Text) {
  grammar = Grammar.new([
    Rule { name: "file", body: :zero_or_more(:choice([:rule("word"), :literal(" ")])) },
    Rule { name: "word", body: :one_or_more(:range('a', 'z')) },
  ])

  var parser = Parser.new(grammar, text)
  started = Clock.monotonic()
  for call in edits.chunks(call_size) { _ = parser.apply(call) }
  (Clock.monotonic() - started, parser.text)
}
