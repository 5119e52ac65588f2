// Small graphs in which the first loop that a search meets isn't short enough.

import ../labels { Contradiction, Edge, solve }
import ../offset { Offset }
import ../permutation { Permutation }
import ../relation { Relation }

// Each edge is written as the letters of its two nodes, such as "ab" for one from a to b.
fn refused<R: Relation>(names: Str, relations: [R]) -> Contradiction<u8, R> {
  pairs = names.words().list()
  edges = List.filled_by(pairs.size, at => Edge {
    from: pairs[at][0],
    to: pairs[at][1],
    relation: relations[at],
  })

  :contradiction(found) = solve(edges) else panic("the edges were accepted")
  found
}

fn offsets(amounts: [Int]) -> List<Offset> { amounts.map(amount => Offset(amount)) }

fn sending(images: [Int]) -> Permutation { Permutation.of(images) else panic("not a permutation") }

fn crossed<R: Relation>(found: Contradiction<u8, R>) -> Text {
  found.steps
    .map(step => if step.is_backward { "{step.edge} back" } else { "{step.edge}" })
    .join(", ")
}

test "with one culprit, a loop of three edges is shown and not one of four" {
  found = refused("ce bc ac ad de bd be", offsets([0, 0, 0, 0, 1, 0, 0]))
  expect crossed(found) == "4, 6 back, 5"
  expect found.net == Offset(1) and found.culprits == [4]
}

test "with two culprits, a loop of four edges is shown and not one of five" {
  found = refused("cf cd ae ab bc de bd af", offsets([0, 0, 0, 0, 0, 1, 0, 0]))
  expect crossed(found) == "2, 5 back, 6 back, 3 back"
  expect found.net == Offset(-1) and found.culprits == [2, 5]
}

test "the shortest loop is shown when the order of composition matters" {
  found = refused("ce bc ac ad de bd be", [
    sending([1, 0]),
    sending([0, 2, 1]),
    sending([]),
    sending([]),
    sending([0, 2, 1]),
    sending([0, 2, 1]),
    sending([1, 2, 0]),
  ])

  expect crossed(found) == "4, 6 back, 5"
  expect found.net == sending([1, 2, 0]) and found.culprits == [4]
}

test "with no culprit, the loop doesn't go the long way from b to e" {
  found = refused("ab cb de ef ga af cd fb eg", offsets([0, 0, 0, 0, 0, 0, 1, 0, 1]))
  expect crossed(found) is "3, 5 back, 4 back, 8 back" | "1, 7 back, 3 back, 2 back, 6 back"
  expect found.net == Offset(-1) and found.culprits.is_empty()
}

test "with no culprit, the loop doesn't go the long way from g to f" {
  found = refused("ab ca de af cg gb eg cf cb df", offsets([0, 0, 0, 0, 0, 1, 1, 0, 0, 0]))
  expect crossed(found) is "4, 5, 8 back" | "2, 6, 4 back, 7, 9 back"
  expect found.net == Offset(1) and found.culprits.is_empty()
}

// Returns a contradictory ring, and a bypass that saves one edge on the way from `start` to the far
// side. A rung ties the middle of the bypass to the ring. Every edge is given twice, so that none
// is a culprit.
fn ring_with_bypass(size: Int, start: Int) -> List<Edge<Int, Offset>> {
  // The ring's own nodes are counted from `start`, and the bypass's from `size`.
  var pairs =
    List.filled_by(size, at => ((at + size - start) % size, (at + size - start + 1) % size))
  bypass = [0] + List.filled_by(size / 2 - 2, at => size + at) + [size / 2]
  for at in 1..bypass.size { pairs.push((bypass[at - 1], bypass[at])) }
  pairs.push((bypass[size / 4], size / 4))

  edges =
    pairs.map(((from, to)) => Edge { from, to, relation: Offset(if to == 0 { 1 } else { 0 }) })
  edges + edges
}

test "a bypass that saves one edge is taken, wherever it is on a ring of up to 32" {
  for size in 8..=32 {
    for start in 0..size {
      :contradiction(found) = solve(ring_with_bypass(size, start)) else panic("it was accepted")
      expect found.steps.size == size - 1 and found.culprits.is_empty()
    }
  }
}
