// Scale factors, such as exchange rates and gear ratios.

pub module

import big { Integer, Nat }
import ./relation { Relation }

// A fraction that multiplies. It's exact at any size, and it's never zero, which couldn't be
// undone. It's kept in lowest terms, so that == compares values.
pub type Ratio { pub readonly numerator: Integer, pub readonly denominator: Nat }

pub Ratio is Equal

// Returns none if either number is zero.
pub fn Ratio.of(numerator: Int, denominator: Int) -> Ratio? {
  Ratio.of_integers(Integer.from_int(numerator), Integer.from_int(denominator))
}

// Returns none if either number is zero.
pub fn Ratio.of_integers(numerator: Integer, denominator: Integer) -> Ratio? {
  if numerator.is_zero() or denominator.is_zero() { return none }
  (top, bottom) = without_common_factor(numerator.magnitude, denominator.magnitude)
  signed(numerator.negative != denominator.negative, top, bottom)
}

fn signed(is_negative: Bool, take top: Nat, take bottom: Nat) -> Ratio {
  Ratio { numerator: Integer.from_sign_and_magnitude(is_negative, top), denominator: bottom }
}

fn without_common_factor(a: Nat, b: Nat) -> (Nat, Nat) {
  factor = a.gcd(b)
  (divided(a, factor), divided(b, factor))
}

fn divided(number: Nat, factor: Nat) -> Nat {
  number.div_rem(factor)?.quotient else panic("no part of a ratio is zero")
}

pub Ratio is Relation {
  fn identity() -> Ratio { signed(false, Nat.from_u64(1), Nat.from_u64(1)) }

  // Canceling before multiplying is much quicker when one of the two is small, as an edge's usually
  // is.
  fn then(self, next: Ratio) -> Ratio {
    (top, next_bottom) = without_common_factor(@numerator.magnitude, next.denominator)
    (next_top, bottom) = without_common_factor(next.numerator.magnitude, @denominator)
    signed(
      @numerator.negative != next.numerator.negative,
      top.mul(next_top),
      bottom.mul(next_bottom),
    )
  }

  fn inverse(self) -> Ratio {
    signed(@numerator.negative, @denominator, @numerator.magnitude)
  }
}

Ratio is Shown {
  fn text(self) -> Text { "{@numerator}/{@denominator}" }
}
