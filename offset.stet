// Differences, such as how many seconds one clock is ahead of another.

pub module

import big { Integer }
import ./relation {
  Relation, grouping_is_irrelevant, identity_changes_nothing, inverse_undoes, keeps_laws,
}

// A whole number that's added. It can have any size, so a long chain of offsets never overflows.
pub data Offset { amount: Integer }

pub fn Offset.new(amount: Int) -> Offset {
  claim result.amount.value() == amount

  Offset { amount: Integer.from_int(amount) }
}

// Returns none if the amount doesn't fit in an Int.
pub fn Offset.to_int(self) -> Int? { @amount.to_int() }

pub Offset is Relation {
  fn identity() -> Offset { Offset.new(0) }

  fn then(self, next: Offset) -> Offset {
    claim result.amount.value() == @amount.value() + next.amount.value()

    Offset { amount: @amount.add(next.amount) }
  }

  fn inverse(self) -> Offset { Offset { amount: @amount.neg() } }
}

Offset is Shown {
  fn text(self) -> Text {
    if @amount.negative { "{@amount}" } else { "+{@amount}" }
  }
}

pub proof fn offsets_keep_the_laws() {
  claim keeps_laws<Offset>()

  unit = Offset.identity()
  prove every a: Offset { identity_changes_nothing(a) } by {
    a.then(unit).amount.equals_by_value(a.amount)
    unit.then(a).amount.equals_by_value(a.amount)
  }

  prove every a: Offset { inverse_undoes(a) } by {
    a.then(a.inverse()).amount.equals_by_value(unit.amount)
    a.inverse().then(a).amount.equals_by_value(unit.amount)
  }

  prove every a: Offset {
    every b: Offset {
      every c: Offset { grouping_is_irrelevant(a, b, c) }
    }
  } by {
    a.then(b).then(c).amount.equals_by_value(a.then(b.then(c)).amount)
  }
}
