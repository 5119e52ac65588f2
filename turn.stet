// Rotations, and anything else that's counted around a circle.

pub module

import ./relation { Relation, is_lawful }

// Some steps around a circle that has n of them. A Turn<4> counts quarter turns.
pub data Turn<n> { steps: Int } where 0 <= steps < n

// Takes any number of steps. A negative number turns the other way.
pub fn Turn.new(steps: Int) -> Turn<n> {
  require n > 0

  Turn { steps: steps.floor_mod(n) }
}

pub Turn<n> is Relation {
  fn identity() -> Turn<n> {
    if n > 0 { Turn { steps: 0 } } else { panic("a circle needs at least one step") }
  }

  fn then(self, next: Turn<n>) -> Turn<n> { Turn { steps: sum_around(n, @steps, next.steps) } }
  fn inverse(self) -> Turn<n> { Turn { steps: rest_of_circle(n, @steps) } }
}

fn sum_around(size: Int, a: Int, b: Int) -> Int { (a + b) % size }

fn rest_of_circle(size: Int, steps: Int) -> Int { (size - steps) % size }

Turn<n> is Shown {
  fn text(self) -> Text { "{@steps}/{n} turn" }
}

// A proof is about one size at a time, and these are the quarter turns.
pub proof fn quarter_turns_are_lawful() { claim is_lawful<Turn<4>>() }

// The arithmetic behind them keeps the laws on a circle of any size.
pub proof fn any_circle_keeps_the_laws(size: Size, a: Size, b: Size, c: Size) {
  require a < size, b < size, c < size
  claim sum_around(size, a, 0) == a and sum_around(size, 0, a) == a
  claim sum_around(size, a, rest_of_circle(size, a)) == 0
    and sum_around(size, rest_of_circle(size, a), a) == 0
  claim sum_around(size, sum_around(size, a, b), c) == sum_around(size, a, sum_around(size, b, c))
}
