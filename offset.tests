import ./relation { broken_law }

expect "{Offset(5)} {Offset(0)} {Offset(5).inverse()}" == "+5 +0 -5"

test "offsets add up exactly" (a: Int, b: Int) {
  expect Offset(a).then(Offset(b)).to_int() == a.checked_add(b)
}

test "offsets keep the laws, even past the ends of an Int" (a: Int, b: Int) {
  expect broken_law([a, b, 0, Int.min_value(), Int.max_value()].map(n => Offset(n))) is none
}
