// Lines and columns, compared with a slow, plain count.

import random
import reparser { Edit, Location }
import ../src/edits as text_edits
import ../src/lines as text_lines { Lines }
import ../src/location { measure }
import ./models/counting { location_of }
import ./support/generate { random_line_edits, random_lines }

fn shown_at(text: Str, at: Size) -> Text { "{measure(text, 0, at)}" }

test "each kind of line ending ends one line" {
  text = "ab" + each("\n", "\r", "\r\n")
  expect shown_at(text, 2) == "line 1, column 3"
  expect shown_at(text, text.size) == "line 2, column 1"
}

test "a line feed is on the line of a carriage return before it, but not of one after it" {
  expect shown_at("a\r\n", 2) == "line 1, column 3"
  expect shown_at("a\n\r", 3) == "line 3, column 1"
}

test "any other character is one column" {
  text = each("\t", "\u{b}", "\u{c}", "\u{85}", "\u{301}", "\u{2028}", "\u{feff}", "\u{1f600}")
  expect shown_at(text, text.size) == "line 1, column 2"
}

test "every place is where the plain count says" (seed: u64) {
  var rng = random.new(seed)
  text = random_lines(edit rng, 30)
  for at in 0..=text.size {
    if text.is_boundary(at) { expect measure(text, 0, at) == location_of(text, at) }
  }
}

test "places are where the plain count says after edits, in whatever order they're asked for" (
  seed: u64,
) {
  var rng = random.new(seed)
  var text = random_lines(edit rng, 30), lines = Lines.new(each(1, 2, 7, 1000))
  for _ in 0..12 {
    lines.keep(text_edits.apply(edit text, random_line_edits(edit rng, text)))
    if rng.below(3) == 0 { continue }

    offsets = List.filled_by(10, _ => rng.below(text.size + 1)).filter(at => text.is_boundary(at))
    expect lines.locate(text, offsets) == offsets.map(at => location_of(text, at))
  }
}

test "an edit just after a block can join or part a carriage return and a line feed" {
  var text = "a\rbcdef", lines = Lines.new(2)
  expect lines.locate(text, [7]) == [Location { line: 2, column: 6 }]
  lines.keep(text_edits.apply(edit text, [Edit.insert(2, "\n")]))
  expect lines.locate(text, [8]) == [Location { line: 2, column: 6 }]
  lines.keep(text_edits.apply(edit text, [Edit.insert(2, "x")]))
  expect lines.locate(text, [9]) == [Location { line: 3, column: 6 }]
  lines.keep(text_edits.apply(edit text, [Edit.delete(2, 3)]))
  expect lines.locate(text, [8]) == [Location { line: 2, column: 6 }]
}
