// What a failed attempt expected, and which operations have a say in that.

// Something that failed at an error's position. The first four are as the grammar has them.
pub type Expected =
  | literal(Text)
  | range(Char, Char)
  | one_of(Text)
  | any_char
  | token(Text)  // The rule with this name.
  | end_of_text

// Characters that would break the line, or not be seen, are written as escapes.
pub Expected is Shown {
  fn text(self) -> Text {
    match self {
      :literal(text) => quoted(text)
      :range(low, high) => "[{escaped(low, `\[]-`)}-{escaped(high, `\[]-`)}]"
      :one_of(chars) => "one of {quoted(chars)}"
      :any_char => "any character"
      :token(name) => name.char_list().map(char => escaped(char, "")).join("")
      :end_of_text => "end of text"
    }
  }
}

fn quoted(text: Str) -> Text {
  inside = text.char_list().map(char => escaped(char, `\"`)).join("")
  "\"{inside}\""
}

// The `special` characters get a backslash too.
fn escaped(char: Char, special: Str) -> Text {
  match char {
    '\n' => `\n`
    '\r' => `\r`
    '\t' => `\t`
    _ if char.is_unsafe_to_print() => "\\u\{{Int(char).hex(1)}}"
    _ if special.char_list().has(char) => "\\{char}"
    else => "{char}"
  }
}

pub type Role =
  | plain              // It expects whatever its operands do.
  | silent             // Nothing inside it counts.
  | expects(Expected)  // Nothing inside it counts, and this does if it fails.

// Leaves out each item that has come before.
pub spec fn distinct(all: [Expected]) -> [Expected] {
  claim every each: Expected { result.has(each) == all.has(each) }

  last = all.last() else return []
  earlier = distinct(all[..all.size - 1])
  if earlier.has(last) { earlier } else { earlier + [last] }
}

// Collects what has failed, each once. `all` has every failure.
pub type Expectations {
  set: Set<Expected> = Set(),
  pub readonly all: ProofOnly<List<Expected>> = proof_only([]),
}
  claim @set.keys() == distinct(@all)

pub fn Expectations.new() -> Expectations {
  claim result.all == []

  Expectations {}
}

pub fn Expectations.list(self) -> List<Expected> {
  claim result == distinct(@all)

  @set.keys()
}

pub fn Expectations.clear(edit self) {
  claim @all == []

  @set.clear()
  @all = proof_only([])
}

pub fn Expectations.add(edit self, expected: Expected) {
  claim @all == old @all + [expected]

  @set.add(expected)
  @all = proof_only(@all + [expected])
}

pub fn Expectations.add_all(edit self, more: [Expected], failures: ProofOnly<List<Expected>>) {
  proved require more == distinct(failures)
  claim @all == old @all + failures

  for done, expected in more {
    invariant @all == old @all + more[..done]

    @add(expected)
  }

  proof repeats_add_nothing(old @all, failures)
  @all = proof_only(old @all + failures)
}

proof fn repeats_add_nothing(first: [Expected], second: [Expected]) {
  decreases second.size
  claim distinct(first + distinct(second)) == distinct(first + second)

  if second.last() is some(last) {
    earlier = second[..second.size - 1]
    repeats_add_nothing(first, earlier)
  }
}
