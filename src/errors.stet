// What a caller is told of the errors in a text.

import ./expected { Expected }
import ./lines as text_lines { Lines }
import ./location { Location }
import ./tree { Range }

// An error node, or else the reason why a text has no tree. `position` is the furthest character
// that the failed attempt examined, which may be well past the range, or the end of the text.
// `expected` has what failed there, each once, in the order that they were first tried.
pub data ParseError {
  range: Range,
  position: Size,
  expected: List<Expected>,
  // The lines and columns of `position`, `range.start` and `range.end`.
  location: Location,
  start_location: Location,
  end_location: Location,
}

// Writes one line, as in `expected name, "(" or end of text at line 2, column 3`.
pub ParseError is Shown {
  fn text(self) -> Text {
    var words = @expected.map(each => "{each}")
    last = words.pop() else return "syntax error at {@location}"
    others = if words.is_empty() { "" } else { words.join(", ") + " or " }
    "expected {others}{last} at {@location}"
  }
}

// An error whose lines and columns haven't been counted yet.
pub data Fault { range: Range, position: Size, expected: List<Expected> }

internal spec fn ParseError.fault(self) -> Fault {
  Fault { range: @range, position: @position, expected: @expected }
}

// Whether each line and column names the same place as the byte offset beside it.
internal spec fn ParseError.is_located_in(self, text: [u8]) -> Bool {
  @location.is_at(text, @position)
    and @start_location.is_at(text, @range.start)
    and @end_location.is_at(text, @range.end)
}

pub fn locate_all(take faults: List<Fault>, text: [u8], edit lines: Lines) -> List<ParseError> {
  proved require lines.are_true(text)
  claim lines.are_true(text) and result.size == old faults.size
  claim every index, error in result {
    error.fault() == (old faults)[index] and error.is_located_in(text)
  }

  positions = lines.locate(text, faults.map(fault => Int(fault.position)))
  starts = lines.locate(text, faults.map(fault => fault.range.start))
  ends = lines.locate(text, faults.map(fault => fault.range.end))

  var errors = List<ParseError>()
  errors.reserve_exact(faults.size)
  for index, fault in take faults {
    Fault { range, position, expected } = take fault
    errors.push(ParseError {
      range,
      position,
      expected,
      location: positions[index],
      start_location: starts[index],
      end_location: ends[index],
    })
  }

  errors
}
