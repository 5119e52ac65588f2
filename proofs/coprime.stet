// Facts about whole numbers that have no common factor, which the proof of ratios needs.

// Euclid's definition of the greatest common divisor.
pub spec fn greatest_divisor(a: Int, b: Int) -> Int {
  require a >= 0, b >= 0
  decreases b

  if b == 0 { a } else { greatest_divisor(b, a % b) }
}

pub spec data Weights { first: Int, second: Int }

pub spec fn weighs(a: Int, b: Int, weights: Weights) -> Int {
  opaque
  a * weights.first + b * weights.second
}

// Two numbers have no common factor exactly when some multiples of them add up to 1.
pub spec fn are_coprime(a: Int, b: Int) -> Bool {
  any weights: Weights { weighs(a, b, weights) == 1 }
}

proof fn weights_show(a: Int, b: Int, first: Int, second: Int) {
  require a * first + b * second == 1
  claim are_coprime(a, b)

  prove weighs(a, b, Weights { first, second }) == 1
}

pub proof fn one_is_coprime() {
  claim are_coprime(1, 1)

  weights_show(1, 1, 1, 0)
}

pub proof fn coprime_both_ways(a: Int, b: Int) {
  require are_coprime(a, b)
  claim are_coprime(b, a)

  prove every w: Weights {
    if weighs(a, b, w) == 1 { are_coprime(b, a) }
  } by {
    weights_show(b, a, w.second, w.first)
  }
}

pub proof fn factors_are_coprime(a: Int, a_rest: Int, b: Int, b_rest: Int) {
  require are_coprime(a * a_rest, b * b_rest)
  claim are_coprime(a, b)

  prove every w: Weights {
    if weighs(a * a_rest, b * b_rest, w) == 1 { are_coprime(a, b) }
  } by {
    weights_show(a, b, a_rest * w.first, b_rest * w.second)
  }
}

pub proof fn product_is_coprime(a: Int, b: Int, other: Int) {
  require are_coprime(a, other), are_coprime(b, other)
  claim are_coprime(a * b, other) and are_coprime(other, a * b)

  prove every v: Weights {
    every w: Weights {
      if weighs(a, other, v) == 1 and weighs(b, other, w) == 1 { are_coprime(a * b, other) }
    }
  } by {
    prove a * v.first * (b * w.first + other * w.second) == a * v.first
    weights_show(a * b, other, v.first * w.first, a * v.first * w.second + v.second)
  }

  coprime_both_ways(a * b, other)
}

// What Euclid's steps find: the two numbers without their divisor, and weights that show those to
// be coprime.
spec data Reduced { a: Int, b: Int, first: Int, second: Int }

spec fn reduced(a: Int, b: Int) -> Reduced {
  require a >= 0, b >= 0
  decreases b

  if b == 0 { return Reduced { a: 1, b: 0, first: 1, second: 0 } }
  next = reduced(b, a % b)
  times = a / b
  Reduced {
    a: times * next.a + next.b,
    b: next.a,
    first: next.second,
    second: next.first - times * next.second,
  }
}

proof fn euclid_reduces(a: Int, b: Int) {
  require a > 0, b >= 0
  decreases b

  spec divisor = greatest_divisor(a, b)
  spec rest = reduced(a, b)

  claim divisor > 0 and a == rest.a * divisor and b == rest.b * divisor
  claim rest.a * rest.first + rest.b * rest.second == 1

  if b > 0 {
    euclid_reduces(b, a % b)
    prove a == (a / b) * b + a % b
  }
}

pub proof fn dividing_leaves_coprimes(a: Int, b: Int) {
  require a > 0, b > 0

  spec divisor = greatest_divisor(a, b)

  claim divisor > 0 and a == (a / divisor) * divisor and b == (b / divisor) * divisor
  claim are_coprime(a / divisor, b / divisor)

  rest = reduced(a, b)
  euclid_reduces(a, b)
  prove a / divisor == rest.a and b / divisor == rest.b
  weights_show(rest.a, rest.b, rest.first, rest.second)
}

// A fraction has only one form in lowest terms.
pub proof fn lowest_terms_are_unique(a: Int, b: Int, c: Int, d: Int) {
  require b > 0, d > 0, a * d == c * b, are_coprime(a, b), are_coprime(c, d)
  claim a == c and b == d

  lowest_bottom_is_least(a, b, c, d)
  lowest_bottom_is_least(c, d, a, b)
}

proof fn lowest_bottom_is_least(a: Int, b: Int, c: Int, d: Int) {
  require b > 0, d > 0, a * d == c * b, are_coprime(a, b)
  claim b <= d

  prove every w: Weights {
    if weighs(a, b, w) == 1 { b <= d }
  } by {
    prove d * (a * w.first + b * w.second) == d
    prove a * d * w.first == c * b * w.first
    prove d == b * (c * w.first + d * w.second)
    prove c * w.first + d * w.second > 0
  }
}
