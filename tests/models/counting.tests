// A slow, plain count of lines and columns, which calls none of the package's code.

import reparser { Location }

pub fn location_of(text: Str, at: Int) -> Location {
  // A carriage return that a line feed follows is like any other character.
  lines =
    text.replace("\r\n", "?\n").replace("\r", "\n")[..at].split('\n').map(line => line.char_count())
  Location { line: lines.size, column: lines[lines.size - 1] + 1 }
}
