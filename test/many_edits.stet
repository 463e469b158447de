// Checks that one call with many edits, in any order, isn't much slower than many small calls.

import random
import reparser { Edit, Parser }
import ../tests/support/grammars
import ./support/measure { check }

const edit_count = 100_000
const small_call_size = 100

// Shuffled edits take about as long as the small calls. The rest of this allows for a busy machine.
const max_ratio = 8

type Order = forward | backward | shuffled | inward | outward | strided

fn main() {
  keys = keystrokes_in_turns()
  expect_quick("two people's keystrokes", " ", keys, keys)

  var rng = random.new(1)
  text = "a ".repeat(edit_count)
  forward = edits_in(:forward, edit rng)
  for order in Order.all {
    expect_quick(order.name, text, edits_in(order, edit rng), forward)
  }
}

fn keystrokes_in_turns() -> List<Edit> {
  List.filled_by(edit_count, turn => {
    key = if turn % 8 < 6 { "a" } else { " " }
    Edit.insert(if turn % 2 == 0 { turn / 2 } else { turn + 1 }, key)
  })
}

// Replaces each word in a text of one-letter words.
fn edits_in(order: Order, edit rng: random.Rng) -> List<Edit> {
  var words = List.filled_by(edit_count, word => word)
  match order {
    :forward => {}
    :backward => words.reverse()
    :shuffled => rng.shuffle(edit words)
    :inward => words.sort_by_int(word => -(word - edit_count / 2).abs())
    :outward => words.sort_by_int(word => (word - edit_count / 2).abs())
    :strided => {
      stride = edit_count / (3 + rng.below(5))
      words.sort_by_int(word => word % stride)
    }
  }

  words.map(word => Edit { start: 2 * word, end: 2 * word + 1, text: "b" })
}

// `yardstick` has the same edits, in an order that suits small calls.
fn expect_quick(title: Str, text: Str, edits: [Edit], yardstick: [Edit]) {
  (together, together_text) = time_calls(text, edits, edits.size)
  (apart, apart_text) = time_calls(text, yardstick, small_call_size)
  Console.print("{title}: {together.ms()} ms in one call, and {apart.ms()} ms in small ones")
  check(together_text == apart_text, "the edits leave the same text")
  check(together <= apart * max_ratio, "one call isn't much slower than the small ones")
}

fn time_calls(text: Str, edits: [Edit], call_size: Size) -> (Duration, Text) {
  var parser = Parser.new(grammars.words(), text)
  taken = measure.time(() => {
    for call in edits.chunks(call_size) { _ = parser.apply(call) }
  })

  (taken, parser.text)
}
