// Checks that one call with many edits isn't much slower than making them in many small calls.

import reparser { Edit, Grammar, Parser, Rule }

const edit_count = 100_000
const small_call_size = 100

// The one call should be the quicker, so this only allows for a busy machine.
const max_ratio = 3

fn main() -> u8 {
  keys = List.filled_by(edit_count, turn => {
    key = if turn % 8 < 6 { "a" } else { " " }
    Edit.insert(if turn % 2 == 0 { turn / 2 } else { turn + 1 }, key)
  })

  if is_quick("two people's keystrokes, in turns", " ", keys) { 0 } else { 1 }
}

fn is_quick(title: Str, text: Str, edits: [Edit]) -> Bool {
  (together, together_text) = time_calls(text, edits, edits.size)
  (apart, apart_text) = time_calls(text, edits, small_call_size)
  Console.print("{title}: {together.ms()} ms in one call, and {apart.ms()} ms in small ones")
  if together_text != apart_text { panic("the edits should leave the same text") }
  together <= apart * max_ratio
}

fn time_calls(text: Str, edits: [Edit], call_size: Size) -> (Duration, Text) {
  grammar = Grammar.new([
    Rule { name: "file", body: :zero_or_more(:choice([:rule("word"), :literal(" ")])) },
    Rule { name: "word", body: :one_or_more(:range('a', 'z')) },
  ])

  var parser = Parser.new(grammar, text)
  started = Clock.monotonic()
  for call in edits.chunks(call_size) { _ = parser.apply(call) }
  (Clock.monotonic() - started, parser.text)
}
