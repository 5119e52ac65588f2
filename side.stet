// Same or opposite.

pub module

import ./relation { Relation, is_lawful }

// Whether two nodes are on the same side or on opposite sides, of two.
pub type Side = same | opposite

pub Side is Relation {
  fn identity() -> Side { :same }

  fn then(self, next: Side) -> Side {
    // The laws would hold just as well if the two names were swapped.
    claim (result == :opposite) == ((self == :opposite) != (next == :opposite))

    if self == next { :same } else { :opposite }
  }

  fn inverse(self) -> Side { self }
}

pub proof fn sides_are_lawful() { claim is_lawful<Side>() }
