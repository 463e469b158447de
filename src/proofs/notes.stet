part of notes

spec fn is_borne_out(fact: Fact, all: [Note], scene: Scene) -> Bool {
  note = all.get(fact.note) else return false
  found = scene.meaning(fact.key, fact.at)
  target = fact.at + fact.examined - note.distance
  0 <= fact.at <= scene.text.size
    and (fact.is_match, fact.size, fact.examined) == (found.is_match, found.size, found.examined)
    and (note.distance == 0 or note.expected == distinct(scene.failures(fact.key, fact.at, target)))
}

spec fn are_borne_out(facts: [Fact], all: [Note], scene: Scene) -> Bool {
  every fact in facts { is_borne_out(fact, all, scene) }
}

// What survives some edits is as true of the new text as it was of the old.
proof fn survivors_are_borne_out(ledger: Ledger, all: [Note], scene: Scene, edits: [Edit]) {
  require are_borne_out(ledger.facts, all, scene), edited(scene.text, edits) succeeds
  require every change in edits {
    change.as_splice().new_end == change.start + change.text.size
      and change.as_splice().end == change.end
  }

  decreases edits.size

  claim are_borne_out(ledger.after_all(splices_of(edits)).facts, all, Scene {
    ..scene,
    text: edited(scene.text, edits),
  })

  if edits.last() is some(last) {
    earlier = edits[..edits.size - 1]
    survivors_are_borne_out(ledger, all, scene, earlier)
    before = Scene { ..scene, text: edited(scene.text, earlier) }
    ledger_is_borne_out(
      ledger.after_all(splices_of(earlier)),
      all,
      before,
      last.as_splice(),
      edited(scene.text, edits),
    )
  }
}

proof fn ledger_is_borne_out(
  ledger: Ledger,
  all: [Note],
  scene: Scene,
  splice: Splice,
  text: [u8],
) {
  require are_borne_out(ledger.facts, all, scene), splice.turns(scene.text, text)
  claim are_borne_out(ledger.after(splice).facts, all, Scene { ..scene, text })

  prove every fact in ledger.facts {
    if fact.survives(splice) {
      is_borne_out(fact.after(splice), all, Scene { ..scene, text })
    }
  } by {
    if fact.survives(splice) { survivor_is_borne_out(fact, all, scene, splice, text) }
  }
}

proof fn survivor_is_borne_out(fact: Fact, all: [Note], scene: Scene, splice: Splice, text: [u8]) {
  require is_borne_out(fact, all, scene), fact.survives(splice), splice.turns(scene.text, text)
  claim is_borne_out(fact.after(splice), all, Scene { ..scene, text })

  at = fact.after(splice).at
  target = fact.at + fact.examined - all[fact.note].distance
  definition.meaning_is_local(scene.program, fact.key, scene.text, fact.at, text, at)
  failures_are_local(scene, fact.key, fact.at, target, text, at - fact.at)
}
