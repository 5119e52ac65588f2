// Differences, such as how many seconds one clock is ahead of another.

pub module

import big { Integer }
import ./relation { Relation }

// A whole number that's added. It can have any size, so a long chain of offsets never overflows.
pub data Offset { amount: Integer }

pub fn Offset.new(amount: Int) -> Offset { Offset { amount: Integer.from_int(amount) } }

// Returns none if the amount doesn't fit in an Int.
pub fn Offset.to_int(self) -> Int? { @amount.to_int() }

pub Offset is Relation {
  fn identity() -> Offset { Offset.new(0) }
  fn then(self, next: Offset) -> Offset { Offset { amount: @amount.add(next.amount) } }
  fn inverse(self) -> Offset { Offset { amount: @amount.neg() } }
}

Offset is Shown {
  fn text(self) -> Text {
    if @amount.negative { "{@amount}" } else { "+{@amount}" }
  }
}
