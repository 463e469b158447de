// What can be known of each operation without a text.

import ./program { Op, Program }

// An operation that's used twice is only written out twice if it has at most this many parts, since
// nested ones would otherwise double at each level.
const max_repeated_parts = 16

pub data Traits {
  fixed_result: Bool? = none,  // Whether it matches, if it examines no text to find that out.
  can_fail: Bool = true,
  can_consume: Bool = true,
  can_fail_late: Bool = false,  // It can fail after consuming text, and doesn't go back by itself.
  can_make_nodes: Bool = false,
  can_join: Bool = false,  // It's a sequence, and several of its parts can make nodes.
  part_count: Size = 1,
  is_subroutine: Bool = false,
}

// Each operation comes after all that it may call at its own start.
pub fn ranked_ops(program: Program) -> List<Size> {
  var ops = List.filled_by(program.ops.size, op => Size(op))
  ops.sort_by_int(op => program.progress[op].rank)
  ops
}

pub fn traits_of(program: Program, ranked: [Size]) -> List<Traits> {
  var fixed: List<Bool?> = List.filled_by(program.ops.size, _ => none)
  for op in ranked { fixed[op] = fixed_result(program.ops[op], fixed) }

  // The rules come first, and any other operation comes after its operands.
  var all = List<Traits>()
  for index, op in program.ops {
    if op is :sequence(item, rest) and program.ops[rest] == :repeat(item) {
      all[item].is_subroutine = all[item].part_count > max_repeated_parts
    }

    all.push(Traits { ..combined(op, all), fixed_result: fixed[index] })
  }

  all
}

fn fixed_result(op: Op, fixed: [Bool?]) -> Bool? {
  match op {
    :literal(text) => if text.is_empty() { true } else { none }
    :char_in(ranges) => if ranges.is_empty() { false } else { none }
    :sequence(first, rest) => if try fixed[first] { fixed[rest] } else { false }
    :choice(first, other) => if try fixed[first] { true } else { fixed[other] }
    :repeat(item) => fixed[item].map(_ => true)
    :unless(inner) => fixed[inner].map(is_match => not is_match)
    :rule(body, _) => fixed[body]
  }
}

fn combined(op: Op, all: [Traits]) -> Traits {
  match op {
    :literal(_) | :char_in(_) => Traits { can_fail: op != :literal("") }
    :rule(_, _) => Traits { can_make_nodes: true }
    :sequence(first_op, rest_op) => {
      (first, rest) = (all[first_op], all[rest_op])
      Traits {
        ..either(first, rest),
        can_fail: first.can_fail or rest.can_fail,
        can_fail_late: first.can_fail_late
          or rest.can_fail_late
          or first.can_consume and rest.can_fail,
        can_join: rest.can_join or first.can_make_nodes and rest.can_make_nodes,
      }
    }
    :choice(first, other) => Traits {
      ..either(all[first], all[other]),
      can_fail: all[first].can_fail and all[other].can_fail,
      can_fail_late: all[other].can_fail_late,
    }
    :repeat(item) => Traits { ..either(all[item], Traits {}), can_fail: false }
    :unless(_) => Traits { can_consume: false }
  }
}

fn either(a: Traits, b: Traits) -> Traits {
  Traits {
    can_consume: a.can_consume or b.can_consume,
    can_make_nodes: a.can_make_nodes or b.can_make_nodes,
    part_count: min(a.part_count + b.part_count, max_repeated_parts + 1),
  }
}
