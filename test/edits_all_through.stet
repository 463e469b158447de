// Checks that one call which deletes or adds text all through a long log takes a few fresh parses.

import random { Rng }
import reparser { Edit, Expr, Grammar, Parser, Rule }
import ./support/measure { check, check_in_some_try }

const max_parses = 5
const drawn_size = 20_000_000

// What's done to some lines of each group.
type Change = delete | insert | lengthen | shorten

fn main() {
  line_count = 500_000
  log = ("x".repeat(99) + "\n").repeat(line_count)
  forward = List.filled_by(line_count / 4, kept => Edit.delete(100 * kept, 100 * kept + 300))
  backward =
    List.filled_by(line_count / 4, kept => Edit.delete(400 * kept, 400 * kept + 300)).reversed()
  for edits in [forward, backward] {
    expect_every_fourth_id(log, edits)
    expect_quick("three lines of every four are deleted", log, edits, line_count / 4)
  }

  added = "y".repeat(100)
  insertions = List.filled_by(line_count, line => Edit.insert(200 * line, added))
  expect_quick("each line is doubled", log, insertions, line_count)

  var rng = random.new(1)
  for change in Change.all {
    for is_forward in [true, false] { expect_a_random_call_quick(change, is_forward, edit rng) }
  }
}

fn expect_a_random_call_quick(change: Change, is_forward: Bool, edit rng: Rng) {
  line = "x".repeat([60, 100, 700, 5000][rng.below(4)]) + "\n"
  line_count = drawn_size / line.size
  group_size = [2, 4, 50][rng.below(3)]
  changed_count = 1 + rng.below(group_size - 1)
  (removed, added, new_lines) = match change {
    :delete => (line.size, "", -1)
    :insert => (0, line, 1)
    :lengthen => (0, line[..line.size - 1], 0)
    :shorten => (line.size - 2, "", 0)
  }

  var lines = List.filled_by(line_count, index => index)
  lines.retain(index => index % group_size < changed_count)
  if not is_forward { lines.reverse() }

  var edits = List<Edit>()
  for done, index in lines {
    start = index * line.size + if is_forward { done * (added.size - removed) } else { 0 }
    edits.push(Edit { start, end: start + removed, text: added })
  }

  way = if is_forward { "forward" } else { "backward" }
  title = "{change.name} {changed_count} of {group_size} lines of {line.size} bytes, going {way}"
  expect_quick(title, line.repeat(line_count), edits, line_count + new_lines * edits.size)
}

fn parse(text: Str) -> Parser {
  line = Expr.sequence([:zero_or_more(:range(' ', '~')), :literal("\n")])
  grammar = Grammar.new([
    Rule { name: "file", body: :zero_or_more(:rule("line")) },
    Rule { name: "line", body: line },
  ])

  Parser.new(grammar, text)
}

fn expect_every_fourth_id(log: Str, edits: [Edit]) {
  var parser = parse(log)
  old_lines = parser.tree().root().children()
  update = parser.apply(edits)
  check(update.work.evaluated == 1, "only the file is evaluated")
  for index, line in update.tree.root().children() {
    check(line.id() == old_lines[4 * index + 3].id(), "each line that's left keeps its id")
  }
}

// `line_count` is for the text that the edits leave.
fn expect_quick(title: Str, log: Str, edits: [Edit], line_count: Int) {
  check_in_some_try("the call takes a few fresh parses", () => {
    (call, edited) = time_call(log, edits, line_count)
    fresh = measure.time(() => {
      _ = parse(if edited.size > log.size { edited } else { log })
    })

    Console.print("{title}: {call.ms()} ms for the call, and {fresh.ms()} ms for a fresh parse")
    call <= fresh * max_parses
  })
}

// Returns the edited text too.
fn time_call(log: Str, edits: [Edit], line_count: Int) -> (Duration, Text) {
  var parser = parse(log)
  taken = measure.time(() => { _ = parser.apply(edits) })
  check(parser.tree().root().node_count() == line_count + 1, "each line has a node")
  (taken, parser.text)
}
