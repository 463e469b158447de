part of failures

// Whether what an operation expects at this target is what its operands do.
pub spec fn Scene.is_plain(self, op: Int, target: Int?) -> Bool {
  target is none or @roles.get(op) == :plain
}

// A stretch that stops short of the target expects nothing.
pub proof fn stretch_expects_nothing(
  scene: Scene,
  op: Int,
  item: Int,
  at: Int,
  size: Int,
  target: Int?,
) {
  spec items = stretch(scene.program, item, scene.text, at, size)

  require scene.program.ops.get(op) is some(:repeat(repeated)) and repeated == item
  require 0 <= at <= scene.text.size, scene.is_plain(op, target), items.is_match
  require not has_reached(at, items.examined, target)
  decreases max(0, size)

  claim scene.failures(op, at, target) == scene.failures(op, at + items.size, target)

  if size > 0 {
    step = scene.meaning(item, at).size
    stretch_expects_nothing(scene, op, item, at + step, size - step, target)
  }
}

// What an attempt expects depends on nothing but the bytes that it examined.
pub proof fn failures_are_local(
  scene: Scene,
  op: Int,
  at: Int,
  target: Int,
  text: [u8],
  shift: Int,
) {
  require agree(scene.text, at, text, at + shift, scene.meaning(op, at).examined)
  decreases (max(0, scene.text.size - at), scene.program.progress.get(op)?.rank else 0)
  claim Scene { ..scene, text }.failures(op, at + shift, target + shift)
    == scene.failures(op, at, target)

  if not 0 <= op < scene.program.ops.size { return }

  definition.meaning_is_local(scene.program, op, scene.text, at, text, at + shift)
  match scene.program.ops[op] {
    :literal(_) | :char_in(_) => {}
    :sequence(first, rest) => {
      definition.meaning_is_local(scene.program, first, scene.text, at, text, at + shift)
      failures_are_local(scene, first, at, target, text, shift)
      head = scene.meaning(first, at)
      if head.is_match {
        failures_are_local(scene, rest, at + head.size, target, text, shift)
      }
    }
    :choice(first, other) => {
      definition.meaning_is_local(scene.program, first, scene.text, at, text, at + shift)
      failures_are_local(scene, first, at, target, text, shift)
      if not scene.meaning(first, at).is_match {
        failures_are_local(scene, other, at, target, text, shift)
      }
    }
    :repeat(item) => {
      definition.meaning_is_local(scene.program, item, scene.text, at, text, at + shift)
      failures_are_local(scene, item, at, target, text, shift)
      head = scene.meaning(item, at)
      if head.is_match {
        failures_are_local(scene, op, at + head.size, target, text, shift)
      }
    }
    :unless(inner) | :rule(inner, _) => failures_are_local(scene, inner, at, target, text, shift)
  }
}
