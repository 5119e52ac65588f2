// Rotations, and anything else that's counted around a circle.

pub module

import ./relation { Relation, is_lawful }

// Some steps around a circle that has n of them. A Turn<4> counts quarter turns.
pub data Turn<n> { steps: Int } where 0 <= steps < n

// Takes any number of steps. A negative number turns the other way.
pub fn Turn.new(steps: Int) -> Turn<n> {
  require n > 0

  Turn { steps: steps.floor_mod(n) }
}

pub Turn<n> is Relation {
  fn identity() -> Turn<n> {
    if n > 0 { Turn { steps: 0 } } else { panic("a circle needs at least one step") }
  }

  fn then(self, next: Turn<n>) -> Turn<n> { Turn { steps: (@steps + next.steps) % n } }
  fn inverse(self) -> Turn<n> { Turn { steps: (n - @steps) % n } }
}

Turn<n> is Shown {
  fn text(self) -> Text { "{@steps}/{n} turn" }
}

// A proof is about one size at a time, and these are the quarter turns.
pub proof fn quarter_turns_are_lawful() { claim is_lawful<Turn<4>>() }
