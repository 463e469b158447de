// What a caller is told of the errors in a text.

import ./expected { Expected }
import ./tree { Range }

// An error node, or else the reason why a text has no tree. `position` is the furthest character
// that the failed attempt examined, which may be well past the range, or the end of the text.
// `expected` has what failed there, each once, in the order that they were first tried.
pub data ParseError { range: Range, position: Size, expected: List<Expected> }
