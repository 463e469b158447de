// What a failed attempt expected, and which operations have a say in that.

// Something that failed at an error's position. The first four are as the grammar has them.
pub type Expected =
  | literal(Text)
  | range(Char, Char)
  | one_of(Text)
  | any_char
  | token(Text)  // The rule with this name.
  | end_of_text

// Characters that would break the line, or not be seen, are written as escapes.
pub Expected is Shown {
  fn text(self) -> Text {
    match self {
      :literal(text) => quoted(text)
      :range(low, high) => "[{escaped(low, `\[]-`)}-{escaped(high, `\[]-`)}]"
      :one_of(chars) => "one of {quoted(chars)}"
      :any_char => "any character"
      :token(name) => name.char_list().map(char => escaped(char, "")).join("")
      :end_of_text => "end of text"
    }
  }
}

fn quoted(text: Str) -> Text {
  inside = text.char_list().map(char => escaped(char, `\"`)).join("")
  "\"{inside}\""
}

// The `special` characters get a backslash too.
fn escaped(char: Char, special: Str) -> Text {
  match char {
    '\n' => `\n`
    '\r' => `\r`
    '\t' => `\t`
    _ if char.is_unsafe_to_print() => "\\u\{{Int(char).hex(1)}}"
    _ if special.char_list().has(char) => "\\{char}"
    else => "{char}"
  }
}

pub type Role =
  | plain              // It expects whatever its operands do.
  | silent             // Nothing inside it counts.
  | expects(Expected)  // Nothing inside it counts, and this does if it fails.

// Leaves out each item that has come before.
pub spec fn distinct(all: [Expected]) -> [Expected] {
  last = all.last() else return []
  earlier = distinct(all[..all.size - 1])
  if earlier.has(last) { earlier } else { earlier + [last] }
}
