// Same or opposite.

pub module

import ./relation { Relation, is_lawful }

// Whether two nodes are on the same side or on opposite sides, of two.
pub type Side = same | opposite

pub Side is Relation {
  fn identity() -> Side { :same }

  fn then(self, next: Side) -> Side {
    if self == next { :same } else { :opposite }
  }

  fn inverse(self) -> Side { self }
}

pub proof fn sides_are_lawful() { claim is_lawful<Side>() }
