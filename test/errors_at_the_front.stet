// Checks that asking for the errors after each call is about as quick when lines are added at the
// front of a text as when they're added at its end.

import reparser { Edit, Grammar, Parser }
import ../tests/support/grammars { log_rules }
import ./support/measure { check }

const line = "hello world\n"
const line_count = 100_000
const max_ratio = 3

type Side = front | end

fn main() {
  (front, end) = (measure.time(() => add_lines(:front)), measure.time(() => add_lines(:end)))
  Console.print("{front.ms()} ms at the front, and {end.ms()} ms at the end")
  check(front <= end * max_ratio, "the front is about as quick as the end")
}

fn add_lines(side: Side) {
  var parser = Parser.new(Grammar.new(log_rules()), "x")
  for _ in 0..line_count {
    at = if side is :front { 0 } else { parser.text.size - 1 }
    check(parser.apply([Edit.insert(at, line)]).work.evaluated == 2, "only two rules run")
    check(parser.errors().size == 1, "there's one error")
  }

  error = parser.errors()[0]
  check(error.position == 1_200_001, "the error is at the end")
  check(
    "{error}" == `expected any character or "\n" at line 100001, column 2`,
    "the error has its line and column",
  )
}
