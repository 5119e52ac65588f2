// Shows that ratios keep the laws, since they multiply exactly and stay in lowest terms.

part of ratio

import ../relation { grouping_is_irrelevant, identity_changes_nothing, inverse_undoes, keeps_laws }
import ./coprime { factors_are_coprime, lowest_terms_are_unique, product_is_coprime }

pub proof fn ratios_keep_the_laws() {
  require gcd_is_right()
  claim keeps_laws<Ratio>()

  prove every a: Ratio { identity_changes_nothing(a) } by {
    if Ratio.identity() returns unit and a.then(unit) returns right and unit.then(a) returns left {
      equal_if_worth_the_same(right, a)
      equal_if_worth_the_same(left, a)
    }
  }

  prove every a: Ratio { inverse_undoes(a) } by {
    if Ratio.identity() returns unit
        and a.inverse() returns back
        and a.then(back) returns right
        and back.then(a) returns left {
      factor_cancels(right.top(), right.bottom(), a.top() * a.bottom())
      factor_cancels(left.top(), left.bottom(), a.top() * a.bottom())
      equal_if_worth_the_same(right, unit)
      equal_if_worth_the_same(left, unit)
    }
  }

  prove every a: Ratio {
    every b: Ratio {
      every c: Ratio { grouping_is_irrelevant(a, b, c) }
    }
  } by {
    if a.then(b) returns ab
        and b.then(c) returns bc
        and ab.then(c) returns left
        and a.then(bc) returns right {
      products_agree(a, b, c, ab, bc, left, right)
    }
  }
}

proof fn products_agree(
  a: Ratio,
  b: Ratio,
  c: Ratio,
  ab: Ratio,
  bc: Ratio,
  left: Ratio,
  right: Ratio,
) {
  require gcd_is_right(),
    is_product(ab, a, b),
    is_product(bc, b, c),
    is_product(left, ab, c),
    is_product(right, a, bc)
  claim left == right

  top = a.top() * b.top() * c.top()
  bottom = a.bottom() * b.bottom() * c.bottom()
  fraction_scales(
    ab.top(),
    ab.bottom(),
    a.top() * b.top(),
    a.bottom() * b.bottom(),
    c.top(),
    c.bottom(),
    left.top(),
    left.bottom(),
  )
  fraction_scales(
    bc.top(),
    bc.bottom(),
    b.top() * c.top(),
    b.bottom() * c.bottom(),
    a.top(),
    a.bottom(),
    right.top(),
    right.bottom(),
  )
  fractions_agree(left.top(), left.bottom(), right.top(), right.bottom(), top, bottom)
  equal_if_worth_the_same(left, right)
}

proof fn equal_if_worth_the_same(a: Ratio, b: Ratio) {
  require gcd_is_right(), a.is_worth(b.numerator.negative, b.top(), b.bottom())
  claim a == b

  lowest_terms_are_unique(a.top(), a.bottom(), b.top(), b.bottom())
  a.numerator.equals_by_value(b.numerator)
  a.denominator.equals_by_value(b.denominator)
}

// `then` has taken one common factor out of `a` and `d`, and another out of `c` and `b`.
proof fn canceling_leaves_lowest_terms(a: Int, b: Int, c: Int, d: Int, factor: Int, other: Int) {
  require is_lowest(a, d),
    is_lowest(c, b),
    are_coprime(a * factor, b * other),
    are_coprime(c * other, d * factor)
  claim is_lowest(a * c, b * d)

  factors_are_coprime(a, factor, b, other)
  factors_are_coprime(c, other, d, factor)
  product_is_coprime(a, c, b)
  product_is_coprime(a, c, d)
  product_is_coprime(b, d, a * c)
}

proof fn factor_cancels(a: Int, b: Int, factor: Int) {
  require factor > 0, a * factor == b * factor
  claim a == b
}

// If a/b is c/d, and g/h is a/b times e/f, then g/h is c/d times e/f.
proof fn fraction_scales(a: Int, b: Int, c: Int, d: Int, e: Int, f: Int, g: Int, h: Int) {
  require b > 0, a * d == c * b, g * (b * f) == a * e * h
  claim g * (d * f) == c * e * h

  prove g * (b * f) * d == a * e * h * d
  prove a * d * (e * h) == c * b * (e * h)

  factor_cancels(g * (d * f), c * e * h, b)
}

// If a/b and c/d are both e/f, they're equal.
proof fn fractions_agree(a: Int, b: Int, c: Int, d: Int, e: Int, f: Int) {
  require f > 0, a * f == e * b, c * f == e * d
  claim a * d == c * b

  prove a * f * d == e * b * d
  prove c * f * b == e * d * b

  factor_cancels(a * d, c * b, f)
}
