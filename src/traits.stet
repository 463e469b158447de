// What can be known of each operation without a text.

part proofs/traits

import ./meaning { matched, mismatched }
import ./plan { Trial }
import ./program { Op, Program }

pub data Traits {
  fixed_result: Bool? = none,  // Whether it matches, if it examines no text to find that out.
  can_fail: Bool = true,
  can_consume: Bool = true,
  can_fail_late: Bool = false,  // It can fail after consuming text, and doesn't go back by itself.
  can_make_nodes: Bool = false,
  can_join: Bool = false,  // It's a sequence, and several of its parts can make nodes.
}

// Each operation comes after all that it may call at its own start.
pub fn ranked_ops(program: Program) -> List<Size> {
  claim is_ranking(program, result)

  var ops = List.filled_by(program.ops.size, op => Size(op))
  ops.sort_by_int(op => program.progress[op].rank)
  ops
}

pub fn traits_of(program: Program, ranked: [Size]) -> List<Traits> {
  proved require is_ranking(program, ranked)
  claim result.size == program.ops.size
    and every op in 0..result.size { are_right(program, op, result) }

  fixed = fixed_results(program, ranked)

  // The rules come first, and any other operation comes after its operands.
  var all = List<Traits>()
  for index in 0..program.ops.size {
    all.push(Traits { ..combined(program, index, all), fixed_result: fixed[index] })
  }

  all
}

fn fixed_results(program: Program, ranked: [Size]) -> List<Bool?> {
  proved require is_ranking(program, ranked)
  claim result.size == program.ops.size
    and every op in 0..result.size { is_fixed(program, op, result[op]) }

  var fixed: List<Bool?> = List.filled_by(program.ops.size, _ => none)
  for done, op in ranked {
    invariant every earlier in 0..done {
      is_fixed(program, ranked[earlier], fixed[ranked[earlier]])
    }

    fixed[op] = fixed_result(program, op, fixed)
  }

  fixed
}

fn fixed_result(program: Program, op: Size, fixed: [Bool?]) -> Bool? {
  proved require op < program.ops.size == fixed.size
  proved require every other in 0..fixed.size {
    if program.progress[other].rank < program.progress[op].rank {
      is_fixed(program, other, fixed[other])
    }
  }

  claim is_fixed(program, op, result)

  match program.ops[op] {
    :literal(text) => if text.is_empty() { true } else { none }
    :char_in(set) => if set.ranges.is_empty() { false } else { none }
    :sequence(first, rest) => if try fixed[first] { fixed[rest] } else { false }
    :choice(first, other) => if try fixed[first] { true } else { fixed[other] }
    :repeat(item) => fixed[item].map(_ => true)
    :unless(inner) => fixed[inner].map(is_match => not is_match)
    :rule(body, _) => fixed[body]
  }
}

fn combined(program: Program, index: Size, all: [Traits]) -> Traits {
  proved require every done in 0..all.size { are_right(program, done, all) }
  claim index < program.ops.size and fails_late_as(program.ops[index], result, all)
  claim result.can_fail or never_fails(program, index)
  claim result.can_consume or never_consumes(program, index)

  op = program.ops[index]
  proof traits_follow(program, index)
  match op {
    :literal(_) | :char_in(_) => Traits { can_fail: op != :literal("") }
    :rule(_, _) => Traits { can_make_nodes: true }
    :sequence(first_op, rest_op) => {
      (first, rest) = (all[first_op], all[rest_op])
      Traits {
        ..either(first, rest),
        can_fail: first.can_fail or rest.can_fail,
        can_fail_late: first.can_fail_late
          or rest.can_fail_late
          or first.can_consume and rest.can_fail,
        can_join: rest.can_join or first.can_make_nodes and rest.can_make_nodes,
      }
    }
    :choice(first, other) => Traits {
      ..either(all[first], all[other]),
      can_fail: all[first].can_fail and all[other].can_fail,
      can_fail_late: all[other].can_fail_late,
    }
    :repeat(item) => Traits { ..either(all[item], Traits {}), can_fail: false }
    :unless(_) => Traits { can_consume: false }
  }
}

fn either(a: Traits, b: Traits) -> Traits {
  Traits {
    can_consume: a.can_consume or b.can_consume,
    can_make_nodes: a.can_make_nodes or b.can_make_nodes,
  }
}
