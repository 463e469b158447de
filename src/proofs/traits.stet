part of traits

pub spec fn is_ranking(program: Program, ranked: [Size]) -> Bool {
  (every op in ranked { op < program.ops.size })
    and (every op in 0..program.ops.size {
      any position in 0..ranked.size { ranked[position] == op }
    })
    and every later in 0..ranked.size {
      every earlier in 0..later {
        program.progress[ranked[earlier]].rank <= program.progress[ranked[later]].rank
      }
    }
}

// Whether the operation always has this result and examines nothing, or if it's none, always
// examines something.
pub spec fn is_fixed(program: Program, op: Int, result_everywhere: Bool?) -> Bool {
  opaque

  every trial: Trial {
    if trial.is_valid() { is_fixed_in(trial, program, op, result_everywhere) }
  }
}

pub spec fn is_fixed_in(trial: Trial, program: Program, op: Int, fixed: Bool?) -> Bool {
  found = trial.of(program, op)
  if fixed is some(is_match) {
    found == if is_match { matched(0, 0) } else { mismatched(0) }
  } else {
    found.examined > 0
  }
}

pub proof fn fixed_holds(program: Program, op: Int, fixed: Bool?, trial: Trial) {
  require is_fixed(program, op, fixed), trial.is_valid()
  claim is_fixed_in(trial, program, op, fixed)
}

pub spec fn never_fails(program: Program, op: Int) -> Bool {
  opaque

  every trial: Trial {
    if trial.is_valid() { trial.of(program, op).is_match }
  }
}

pub spec fn never_consumes(program: Program, op: Int) -> Bool {
  opaque

  every trial: Trial {
    if trial.is_valid() { trial.of(program, op).size == 0 }
  }
}

pub proof fn traits_hold(program: Program, op: Int, trial: Trial) {
  require trial.is_valid()
  claim if never_fails(program, op) { trial.of(program, op).is_match }
  claim if never_consumes(program, op) { trial.of(program, op).size == 0 }
}

pub spec fn are_right(program: Program, op: Int, all: [Traits]) -> Bool {
  0 <= op < min(all.size, program.ops.size)
    and is_fixed(program, op, all[op].fixed_result)
    and (all[op].can_fail or never_fails(program, op))
    and (all[op].can_consume or never_consumes(program, op))
    and fails_late_as(program.ops[op], all[op], all)
}

spec fn fails_late_as(op: Op, own: Traits, all: [Traits]) -> Bool {
  match op {
    :sequence(first, rest) => {
      first < all.size
        and rest < all.size
        and (own.can_fail_late
          or not (all[first].can_fail_late
            or all[rest].can_fail_late
            or all[first].can_consume and all[rest].can_fail))
    }
    :choice(first, other) =>
      first < all.size and other < all.size and own.can_fail_late == all[other].can_fail_late
    else => not own.can_fail_late
  }
}

proof fn traits_follow(program: Program, op: Int) {
  require 0 <= op < program.ops.size
  claim match program.ops[op] {
    :literal(text) => text.size > 0 or never_fails(program, op)
    :sequence(first, rest) => {
      (if never_fails(program, first) and never_fails(program, rest) { never_fails(program, op) })
        and if never_consumes(program, first) and never_consumes(program, rest) {
          never_consumes(program, op)
        }
    }
    :choice(first, other) => {
      (if never_fails(program, first) or never_fails(program, other) { never_fails(program, op) })
        and if never_consumes(program, first) and never_consumes(program, other) {
          never_consumes(program, op)
        }
    }
    :repeat(_) => never_fails(program, op)
    :unless(_) => never_consumes(program, op)
    :char_in(_) | :rule(_, _) => true
  }

  prove every trial: Trial {
    if trial.is_valid() {
      match program.ops[op] {
        :sequence(first, rest) => {
          (if never_fails(program, first) and never_fails(program, rest) {
            trial.of(program, op).is_match
          })
            and if never_consumes(program, first) and never_consumes(program, rest) {
              trial.of(program, op).size == 0
            }
        }
        :repeat(_) => trial.of(program, op).is_match
        else => true
      }
    }
  } by {
    if trial.is_valid() and program.ops[op] is :sequence(first, rest) {
      traits_hold(program, rest, trial.after(trial.of(program, first)))
    }

    if trial.is_valid() and program.ops[op] is :repeat(_) {
      repeat_matches(program, op, trial.text, trial.point.at)
    }
  }
}

pub proof fn repeat_matches(program: Program, op: Int, text: [u8], at: Int) {
  require 0 <= op < program.ops.size, program.ops[op] is :repeat(_), 0 <= at <= text.size
  decreases text.size - at
  claim meaning.meaning(program, op, text, at).is_match

  if program.ops[op] is :repeat(item) {
    head = meaning.meaning(program, item, text, at)
    if head.is_match { repeat_matches(program, op, text, at + head.size) }
  }
}
