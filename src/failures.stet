// What an attempt expects, in a parse that remembers nothing. Nothing here ever runs.

part proofs/failures

import ./expected { Expected, Role }
import ./meaning as definition { Meaning, agree, is_stretch, meaning, stretch }
import ./program { Program }

// The roles are by operation.
pub spec data Scene { program: Program, roles: List<Role>, text: List<u8> }

pub spec fn Scene.meaning(self, op: Int, at: Int) -> Meaning { meaning(@program, op, @text, at) }

// Whether an attempt examined the byte at `target`, or any after it.
pub spec fn has_reached(at: Int, examined: Int, target: Int?) -> Bool {
  target is some(byte) and examined > 0 and at + examined > byte
}

// Lists all that count and fail having reached the target, each time that they're tried.
pub spec fn Scene.failures(self, op: Int, at: Int, target: Int?) -> [Expected] {
  decreases (max(0, @text.size - at), @program.progress.get(op)?.rank else 0)
  claim has_reached(at, @meaning(op, at).examined, target) or result == []

  if not (0 <= op < @program.ops.size and 0 <= at <= @text.size) { return [] }

  role = @roles.get(op) else :plain
  if role is :silent { return [] }
  if role is :expects(own) {
    found = @meaning(op, at)
    return if not found.is_match and has_reached(at, found.examined, target) { [own] } else { [] }
  }

  match @program.ops[op] {
    :literal(_) | :char_in(_) => []
    :sequence(first, rest) => {
      head = @meaning(first, at)
      if not head.is_match { return @failures(first, at, target) }
      @failures(first, at, target) + @failures(rest, at + head.size, target)
    }
    :choice(first, other) => {
      if @meaning(first, at).is_match { return @failures(first, at, target) }
      @failures(first, at, target) + @failures(other, at, target)
    }
    :repeat(item) => {
      head = @meaning(item, at)
      if not head.is_match { return @failures(item, at, target) }
      @failures(item, at, target) + @failures(op, at + head.size, target)
    }
    :unless(inner) | :rule(inner, _) => @failures(inner, at, target)
  }
}
