// Scale factors, such as exchange rates and gear ratios.

pub module

part proofs/ratio_laws

import big { Integer, Nat }
import ./proofs/coprime {
  are_coprime, coprime_both_ways, dividing_leaves_coprimes, greatest_divisor, one_is_coprime,
}
import ./relation { Relation }

// A fraction that multiplies. It's exact at any size, and it's never zero, which couldn't be
// undone. It's kept in lowest terms, so that == compares values.
pub type Ratio { pub readonly numerator: Integer, pub readonly denominator: Nat }
  claim if gcd_is_right() {
    is_lowest(@numerator.magnitude.value(), @denominator.value())
  }

pub Ratio is Equal

// big doesn't prove its `gcd`, so what's proved of ratios depends on this, which is tested.
pub spec fn gcd_is_right() -> Bool {
  opaque

  every a: Nat {
    every b: Nat {
      if a.gcd(b) returns factor { factor.value() == greatest_divisor(a.value(), b.value()) }
    }
  }
}

spec fn is_lowest(top: Int, bottom: Int) -> Bool {
  top > 0 and bottom > 0 and are_coprime(top, bottom)
}

pub spec fn Ratio.top(self) -> Int { @numerator.magnitude.value() }

pub spec fn Ratio.bottom(self) -> Int { @denominator.value() }

// Whether the ratio has this sign, and otherwise equals this fraction.
pub spec fn Ratio.is_worth(self, is_negative: Bool, top: Int, bottom: Int) -> Bool {
  @numerator.negative == is_negative and @top() * bottom == top * @bottom()
}

pub spec fn is_product(product: Ratio, a: Ratio, b: Ratio) -> Bool {
  product.is_worth(
    a.numerator.negative != b.numerator.negative,
    a.top() * b.top(),
    a.bottom() * b.bottom(),
  )
}

// Returns none if either number is zero.
pub fn Ratio.of(numerator: Int, denominator: Int) -> Ratio? {
  claim (result is none) == (numerator == 0 or denominator == 0)
  claim if gcd_is_right() and result is some(made) {
    made.is_worth(
      (numerator < 0) != (denominator < 0),
      max(numerator, -numerator),
      max(denominator, -denominator),
    )
  }

  Ratio.of_integers(Integer.from_int(numerator), Integer.from_int(denominator))
}

// Returns none if either number is zero.
pub fn Ratio.of_integers(numerator: Integer, denominator: Integer) -> Ratio? {
  claim (result is none) == (numerator.value() == 0 or denominator.value() == 0)
  claim if gcd_is_right() and result is some(made) {
    made.is_worth(
      numerator.negative != denominator.negative,
      numerator.magnitude.value(),
      denominator.magnitude.value(),
    )
  }

  if numerator.is_zero() or denominator.is_zero() { return none }
  (top, bottom) = without_common_factor(numerator.magnitude, denominator.magnitude)
  signed(numerator.negative != denominator.negative, top, bottom)
}

fn signed(is_negative: Bool, take top: Nat, take bottom: Nat) -> Ratio {
  proved require if gcd_is_right() { is_lowest(top.value(), bottom.value()) }
  claim result.top() == top.value() and result.bottom() == bottom.value()
  claim if top.value() > 0 { result.numerator.negative == is_negative }

  Ratio { numerator: Integer.from_sign_and_magnitude(is_negative, top), denominator: bottom }
}

fn without_common_factor(a: Nat, b: Nat) -> (Nat, Nat) {
  spec divisor = greatest_divisor(a.value(), b.value())

  claim if gcd_is_right() and a.value() > 0 and b.value() > 0 {
    is_lowest(result.0.value(), result.1.value())
      and a.value() == result.0.value() * divisor
      and b.value() == result.1.value() * divisor
  }

  factor = a.gcd(b)
  proof if gcd_is_right() and a.value() > 0 and b.value() > 0 {
    prove factor.value() == divisor by { unfold gcd_is_right() }
    dividing_leaves_coprimes(a.value(), b.value())
  }

  (divided(a, factor), divided(b, factor))
}

fn divided(number: Nat, factor: Nat) -> Nat {
  number.div_rem(factor)?.quotient else panic("no part of a ratio is zero")
}

pub Ratio is Relation {
  fn identity() -> Ratio {
    claim not result.numerator.negative and result.top() == 1 and result.bottom() == 1

    proof one_is_coprime()
    signed(false, Nat.from_u64(1), Nat.from_u64(1))
  }

  // Canceling before multiplying is much quicker when one of the two is small, as an edge's usually
  // is.
  fn then(self, next: Ratio) -> Ratio {
    claim if gcd_is_right() { is_product(result, self, next) }

    (top, next_bottom) = without_common_factor(@numerator.magnitude, next.denominator)
    (next_top, bottom) = without_common_factor(next.numerator.magnitude, @denominator)
    proof if gcd_is_right() {
      canceling_leaves_lowest_terms(
        top.value(),
        bottom.value(),
        next_top.value(),
        next_bottom.value(),
        greatest_divisor(@top(), next.bottom()),
        greatest_divisor(next.top(), @bottom()),
      )
    }

    signed(
      @numerator.negative != next.numerator.negative,
      top.mul(next_top),
      bottom.mul(next_bottom),
    )
  }

  fn inverse(self) -> Ratio {
    claim result.top() == @bottom() and result.bottom() == @top()
    claim if gcd_is_right() { result.numerator.negative == @numerator.negative }

    proof if gcd_is_right() { coprime_both_ways(@top(), @bottom()) }
    signed(@numerator.negative, @denominator, @numerator.magnitude)
  }
}

Ratio is Shown {
  fn text(self) -> Text { "{@numerator}/{@denominator}" }
}
