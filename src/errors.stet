// What a caller is told of the errors in a text.

import ./expected { Expected }
import ./tree { Range }

// An error node, or else the reason why a text has no tree. `position` is the furthest character
// that the failed attempt examined, which may be well past the range, or the end of the text.
// `expected` has what failed there, each once, in the order that they were first tried.
pub data ParseError { range: Range, position: Size, expected: List<Expected> }

// Writes one line, as in `expected name, "(" or end of text at byte 9`.
pub ParseError is Shown {
  fn text(self) -> Text {
    var words = @expected.map(each => "{each}")
    last = words.pop() else return "syntax error at byte {@position}"
    others = if words.is_empty() { "" } else { words.join(", ") + " or " }
    "expected {others}{last} at byte {@position}"
  }
}
