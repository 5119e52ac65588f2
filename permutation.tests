import random
import ./relation { broken_law }
import ./tests/helpers { sending }

test "a list that repeats or skips a position is refused" {
  expect Permutation.of(each([0, 0], [1, 2], [-1, 0])) is none
}

test "positions that stay put make no difference" {
  expect sending([1, 0, 2, 3]) == sending([1, 0])
  expect sending([0, 1, 2]) == Permutation.identity() and sending([]) == Permutation.identity()
  expect sending([1, 0]).apply(7) == 7
  expect "{sending([1, 0, 2])}" == "[1, 0]"
}

test "the first permutation is applied first" {
  left = sending([1, 0])
  right = sending([0, 2, 1])
  expect left.then(right) == sending([2, 0, 1])
  expect right.then(left) == sending([1, 2, 0])
}

test "permutations of different sizes keep the laws" (seed: u64) {
  var rng = random.new(seed), samples = List<Permutation>()
  for size in 0..7 {
    var images = List.filled_by(size, at => Int(at))
    rng.shuffle(edit images)
    samples.push(sending(images))
  }

  expect broken_law(samples) is none
}
