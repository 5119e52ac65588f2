import ./relation { broken_law }

expect Turn<4>.new(-1) == Turn<4>.new(3)
expect "{Turn<4>.new(5)}" == "1/4 turn"

test "turns add up around the circle" (a: i32, b: i32) {
  expect Turn<360>.new(a).then(Turn.new(b)) == Turn<360>.new(Int(a) + b)
  expect Turn<360>.new(a).inverse() == Turn<360>.new(-Int(a))
}

test "turns keep the laws on the smallest circle and on a large one" (a: Int, b: Int, c: Int) {
  expect broken_law([a, b, c].map(steps => Turn<1>.new(steps))) is none
  expect broken_law([a, b, c].map(steps => Turn<1_000_000_007>.new(steps))) is none
}
