import ./relation { broken_law }

test "a ratio is in lowest terms, with its sign on top" {
  expect Ratio.of(6, -4)?.text() == "-3/2"
  expect Ratio.of(-6, -4) == Ratio.of(3, 2)
  expect Ratio.of(Int.min_value(), Int.min_value()) == Ratio.identity()
}

test "zero is refused on either side" { expect Ratio.of(0, 3) is none and Ratio.of(3, 0) is none }

test "ratios multiply exactly" (a: i32, b: i32, c: i32, d: i32) {
  if Ratio.of(a, b) is some(first) and Ratio.of(c, d) is some(second) {
    expect first.then(second) == Ratio.of(Int(a) * c, Int(b) * d)
    expect first.inverse() == Ratio.of(b, a)
  }
}

test "ratios keep the laws, even past the ends of an Int" (a: Int, b: Int, c: Int) {
  fractions = [(a, b), (b, c), (c, Int.max_value()), (Int.min_value(), a)]
  expect broken_law(fractions.filter_map(((top, bottom)) => Ratio.of(top, bottom))) is none
}
