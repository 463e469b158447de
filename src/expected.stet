// What a failed attempt expected, and which operations have a say in that.

// Something that failed at an error's position. The first four are as the grammar has them.
pub type Expected =
  | literal(Text)
  | range(Char, Char)
  | one_of(Text)
  | any_char
  | token(Text)  // The rule with this name.
  | end_of_text

pub type Role =
  | plain              // It expects whatever its operands do.
  | silent             // Nothing inside it counts.
  | expects(Expected)  // Nothing inside it counts, and this does if it fails.

// Leaves out each item that has come before.
pub spec fn distinct(all: [Expected]) -> [Expected] {
  last = all.last() else return []
  earlier = distinct(all[..all.size - 1])
  if earlier.has(last) { earlier } else { earlier + [last] }
}
