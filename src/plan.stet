// What an automaton's states mean, in terms of a fresh parse. Nothing here ever runs.

import ./automaton { Action }
import ./meaning as definition { Meaning, Span, meaning, moved }
import ./program { Program }

// Tries an operation and goes one way if it matches or another if not, until a body ends.
pub spec type Plan = end(Action) | step(Int, Plan, Plan)

// A position, how far the text has been examined, and the nodes so far, at their own positions.
pub spec data Point { at: Int, reach: Int, spans: List<Span> }

pub spec fn Point.after(self, found: Meaning) -> Point {
  Point {
    at: @at + found.size,
    reach: max(@reach, @at + found.examined),
    spans: @spans + moved(found.spans, @at),
  }
}

pub spec fn Point.is_in(self, text: [u8]) -> Bool { 0 <= @at <= text.size and @at <= @reach }

// How a body ends.
pub spec data Finish { action: Action, point: Point }

// These go back to where the body began, so it only matters how far it examined.
pub spec fn goes_back(action: Action) -> Bool { action is :reject | :backtrack | :allow }

pub spec fn finish(program: Program, text: [u8], plan: Plan, point: Point) -> Finish {
  match plan {
    :end(action) => Finish {
      action,
      point: if goes_back(action) { Point { at: 0, reach: point.reach, spans: [] } } else { point },
    }
    :step(op, on_match, on_mismatch) => {
      found = meaning(program, op, text, point.at)
      if found.is_match {
        finish(program, text, on_match, point.after(found))
      } else {
        finish(program, text, on_mismatch, point.after(found))
      }
    }
  }
}

// Any text, and any point in it.
pub spec data Trial { text: List<u8>, point: Point }

pub spec fn Trial.is_valid(self) -> Bool { @point.is_in(@text) }

pub spec fn Trial.of(self, program: Program, op: Int) -> Meaning {
  meaning(program, op, @text, @point.at)
}

pub spec fn Trial.after(self, found: Meaning) -> Trial {
  Trial { ..self, point: @point.after(found) }
}

pub spec fn Trial.finish(self, program: Program, plan: Plan) -> Finish {
  finish(program, @text, plan, @point)
}

pub spec fn acts_as(program: Program, plan: Plan, other: Plan) -> Bool {
  opaque

  claim if plan == other { result }

  every trial: Trial {
    if trial.is_valid() { trial.finish(program, plan) == trial.finish(program, other) }
  }
}

pub proof fn acts_alike(program: Program, plan: Plan, other: Plan, trial: Trial) {
  require acts_as(program, plan, other), trial.is_valid()
  claim trial.finish(program, plan) == trial.finish(program, other)
}

pub proof fn point_moves_twice(point: Point, first: Meaning, second: Meaning) {
  require second.is_match
  claim point.after(first).after(second) == point.after(first.then(second))
}
