import random
import ./relation { broken_law }

test "a ratio is in lowest terms, with its sign on top" {
  expect Ratio.of(6, -4)?.text() == "-3/2"
  expect Ratio.of(-6, -4) == Ratio.of(3, 2)
  expect Ratio.of(Int.min_value(), Int.min_value()) == Ratio.identity()
}

test "zero is refused on either side" { expect Ratio.of(0, 3) is none and Ratio.of(3, 0) is none }

test "a ratio may be made of numbers that are too large for an Int" {
  half = Integer.from_int(1 << 50)
  n = half.mul(half)
  expect Ratio.of_integers(n.mul(Integer.from_int(6)), n.mul(Integer.from_int(-4)))?.text()
    == "-3/2"
  expect Ratio.of_integers(n, Integer.from_int(6))?.text() == "633825300114114700748351602688/3"
  expect Ratio.of_integers(Integer.from_int(0), n) is none
    and Ratio.of_integers(n, Integer.from_int(0)) is none
}

test "ratios multiply exactly" (a: i32, b: i32, c: i32, d: i32) {
  if Ratio.of(a, b) is some(first) and Ratio.of(c, d) is some(second) {
    expect first.then(second) == Ratio.of(Int(a) * c, Int(b) * d)
    expect first.inverse() == Ratio.of(b, a)
  }
}

test "ratios keep the laws, even past the ends of an Int" (a: Int, b: Int, c: Int) {
  fractions = [(a, b), (b, c), (c, Int.max_value()), (Int.min_value(), a)]
  expect broken_law(fractions.filter_map(((top, bottom)) => Ratio.of(top, bottom))) is none
}

fn euclid(a: Nat, b: Nat) -> Nat {
  var larger = copy a, smaller = copy b
  while larger.div_rem(smaller) is some(division) {
    larger = smaller
    smaller = division.remainder
  }

  larger
}

// Returns a number of up to six limbs, many of which are all zeros or all ones.
fn any_nat(edit rng: random.Rng) -> Nat {
  var limbs = List<u64>()
  for _ in 0..rng.below(7) {
    mixed = (u64(rng.below(1 << 32)) << 32) | u64(rng.below(1 << 32))
    limbs.push([0, 1, u64.max_value(), mixed, mixed, mixed][rng.below(6)])
  }

  Nat.from_limbs(limbs)
}

// This is gcd_is_right, which every proof about ratios takes for granted.
test "big's gcd agrees with Euclid's, on numbers that share a large factor" (seed: u64) {
  var rng = random.new(seed)
  for _ in 0..10 {
    (a, b, common) = (any_nat(edit rng), any_nat(edit rng), any_nat(edit rng))
    expect a.gcd(b) == euclid(a, b)
    expect a.mul(common).gcd(b.mul(common)) == euclid(a, b).mul(common)
  }
}
