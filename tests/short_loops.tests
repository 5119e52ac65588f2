// Small graphs in which the first loop that a search meets isn't short enough.

import ../labels { Edge }
import ../offset { Offset }
import ./helpers { crossings, lettered, readings, refused, sending }

test "with one culprit, a loop of three edges is shown and not one of four" {
  found = refused(readings("ce+0 bc+0 ac+0 ad+0 de+1 bd+0 be+0"))
  expect crossings(found.steps) == "4> 6< 5>"
  expect found.net == Offset(1) and found.culprits == [4]
}

test "with two culprits, a loop of four edges is shown and not one of five" {
  found = refused(readings("cf+0 cd+0 ae+0 ab+0 bc+0 de+1 bd+0 af+0"))
  expect crossings(found.steps) == "2> 5< 6< 3<"
  expect found.net == Offset(-1) and found.culprits == [2, 5]
}

test "the shortest loop is shown when the order of composition matters" {
  found = refused(lettered("ce bc ac ad de bd be", [
    sending([1, 0]),
    sending([0, 2, 1]),
    sending([]),
    sending([]),
    sending([0, 2, 1]),
    sending([0, 2, 1]),
    sending([1, 2, 0]),
  ]))

  expect crossings(found.steps) == "4> 6< 5>"
  expect found.net == sending([1, 2, 0]) and found.culprits == [4]
}

test "with no culprit, the loop doesn't go the long way from b to e" {
  found = refused(readings("ab+0 cb+0 de+0 ef+0 ga+0 af+0 cd+1 fb+0 eg+1"))
  expect crossings(found.steps) is "3> 5< 4< 8<" | "1> 7< 3< 2< 6<"
  expect found.net == Offset(-1) and found.culprits.is_empty()
}

test "with no culprit, the loop doesn't go the long way from g to f" {
  found = refused(readings("ab+0 ca+0 de+0 af+0 cg+0 gb+1 eg+1 cf+0 cb+0 df+0"))
  expect crossings(found.steps) is "4> 5> 8<" | "2> 6> 4< 7> 9<"
  expect found.net == Offset(1) and found.culprits.is_empty()
}

// Returns a contradictory ring, and a bypass that saves one edge on the way from `start` to the far
// side. A rung ties the middle of the bypass to the ring. Every edge is given twice, so that none
// is a culprit.
fn ring_with_bypass(size: Int, start: Int) -> List<Edge<Int, Offset>> {
  // The ring's own nodes are counted from `start`, and the bypass's from `size`.
  var pairs =
    List.filled_by(size, at => ((at + size - start) % size, (at + size - start + 1) % size))
  bypass = [0] + List.filled_by(size / 2 - 2, at => size + at) + [size / 2]
  for at in 1..bypass.size { pairs.push((bypass[at - 1], bypass[at])) }
  pairs.push((bypass[size / 4], size / 4))

  edges =
    pairs.map(((from, to)) => Edge { from, to, relation: Offset(if to == 0 { 1 } else { 0 }) })
  edges + edges
}

test "a bypass that saves one edge is taken, wherever it is on a ring of up to 32" {
  for size in 8..=32 {
    for start in 0..size {
      found = refused(ring_with_bypass(size, start))
      expect found.steps.size == size - 1 and found.culprits.is_empty()
    }
  }
}
