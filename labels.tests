import runtime
import sim
import tasks
import ./offset { Offset }
import ./ratio { Ratio }
import ./side { Side }
import ./test/grids { neighbors }
import ./tests/helpers { Drift, accepted, broken_law_message, fraction, lettered, refused }
import ./turn { Turn }

fn sides(from: Str, to: Str, relation: Side) -> Edge<Text, Side> { Edge { from, to, relation } }

fn quarters(from: Int, to: Int, steps: Int) -> Edge<Int, Turn<4>> {
  Edge { from, to, relation: Turn.new(steps) }
}

test "the enemy of an enemy is on the same side" {
  labels = accepted([sides("ann", "bo", :opposite), sides("bo", "cy", :opposite)])
  expect labels.value("ann") == :same and labels.value("bo") == :opposite
  expect labels.value("cy") == :same
  expect labels.value("nobody") is none
}

test "an edge is undone when it's crossed backward" {
  labels = accepted([quarters(0, 1, 1), quarters(2, 1, 3), quarters(0, 2, 2)])
  expect labels.value(2) == Turn<4>.new(2)
  expect accepted([quarters(0, 1, 0), quarters(2, 1, 1)]).value(2) == Turn<4>.new(3)
}

test "three nodes can't all be opposite each other" {
  edges = [sides("a", "b", :opposite), sides("b", "c", :opposite), sides("c", "a", :opposite)]
  found = refused(edges)
  expect found.steps.map(step => step.from) == ["a", "b", "c"] and found.net == :opposite
}

test "no edges are consistent, and so is an edge that's repeated" {
  expect accepted(List<Edge<Text, Side>>()).value("a") is none
  expect accepted([quarters(0, 1, 1), quarters(0, 1, 1), quarters(1, 0, 3)]).value(1) is not none
}

fn two_pieces() -> Labels<Int, Turn<4>> {
  accepted([quarters(1, 2, 1), quarters(8, 7, 1), quarters(2, 3, 2)])
}

test "relations are implied within a piece, and not between pieces" {
  labels = two_pieces()
  expect labels.relation(1, 3) == Turn<4>.new(3) and labels.relation(3, 1) == Turn<4>.new(1)
  expect labels.relation(1, 8) is none
  expect labels.pieces() == [[1, 2, 3].list(), [8, 7].list()]
}

test "a node that no edge mentions is related only to itself" {
  var labels = two_pieces()
  expect labels.relation(1, 99) is none and labels.relation(99, 1) is none
  expect labels.relation(99, 99) == Turn<4>.new(0)
  expect labels.anchor(99) is none
  expect labels.set_anchor(99) fails UnknownNode {}
  expect "{UnknownNode {}}" == "no edge mentions that node"
}

test "a new anchor changes the values in its own piece, and no relation" {
  var labels = two_pieces()
  expect labels.anchor(3) == 1
  labels.set_anchor(2)
  expect [1, 2, 3, 7].map(node => labels.anchor(node) else 0) == [2, 2, 2, 8]
  expect [1, 2, 3, 7].filter_map(node => labels.value(node)?.steps) == [3, 0, 2, 1]
  expect labels.relation(1, 3) == Turn<4>.new(3)
}

test "a loop leaves out the path that leads to it, and inverts the edges that it goes against" {
  found = refused([quarters(0, 1, 1), quarters(1, 2, 1), quarters(1, 3, 1), quarters(2, 3, 2)])
  expect found.steps.map(step => (step.edge, step.from, step.to, step.relation.steps))
    == [(1, 1, 2, 1), (3, 2, 3, 2), (2, 3, 1, 3)]

  expect found.steps.map(step => step.is_backward) == [false, false, true]
  expect found.net == Turn<4>.new(2)
}

test "a loop may have just one edge, or two" {
  expect refused([quarters(0, 1, 1), quarters(1, 1, 2)]).steps.map(step => step.edge) == [1]
  expect refused([quarters(0, 1, 1), quarters(1, 0, 1)]).steps.map(step => step.edge) == [0, 1]
}

test "wherever a grid has a wrong edge, the loop is one square, and the edge is a culprit" {
  facing_alike = neighbors(9).map(((from, to)) => quarters(from, to, 0))
  for wrong in 0..facing_alike.size {
    var edges = copy facing_alike
    edges[wrong].relation = Turn.new(1)
    found = refused(edges)
    expect found.steps.size == 4 and found.steps.any(step => step.edge == wrong)
    expect found.culprits.has(wrong)
  }
}

test "any edge of a lone loop is a culprit, until another edge backs it up" {
  ring = [quarters(0, 1, 1), quarters(1, 2, 1), quarters(2, 0, 1), quarters(2, 3, 1)].list()
  expect refused(ring).culprits == [0, 1, 2]
  expect refused(ring + [quarters(1, 0, 3)]).culprits == [1, 2]
}

test "no single edge is a culprit if two have to go" {
  expect refused([quarters(0, 1, 0), quarters(0, 1, 1), quarters(0, 1, 2)]).culprits.is_empty()
  expect refused([quarters(0, 0, 1), quarters(5, 5, 1)]).culprits.is_empty()
}

test "a value may pass the end of an Int, and come back" {
  most = Int.max_value()
  labels = accepted(lettered("ab bc cd", [Offset(most), Offset(most), Offset(-most)]))
  expect labels.value("c") is some(far)
    and "{far}" == "+18446744073709551614"
    and far.to_int() is none
  expect labels.value("d")?.to_int() == most
}

fn rate(from: Str, to: Str, top: Int, bottom: Int) -> Edge<Text, Ratio> {
  Edge { from, to, relation: fraction(top, bottom) }
}

test "rates that differ by one part in 2^124 contradict each other" {
  large = 1 << 62
  rates = [rate("a", "b", large + 1, large), rate("b", "c", large - 1, large)].list()
  expect refused(rates + [rate("c", "a", 1, 1)]).culprits == [0, 1, 2]

  undone = [rate("c", "d", -large, large + 1), rate("d", "a", large, 1 - large)].list()
  expect accepted(rates + undone).relation("a", "d") == Ratio.of(1 - large, large)
}

test "a relation that breaks the laws causes a panic, and not a false loop" {
  edges = [
    Edge { from: 0, to: 1, relation: Drift { seconds: 1.0 } },
    Edge { from: 2, to: 1, relation: Drift { seconds: 1e20 } },
  ]

  sim.allow_panics(1)
  expect tasks.isolated(() => solve(edges) is :contradiction(..)) fails tasks.StopReport { .. }
  expect runtime.last_stop()?.message == broken_law_message
}

// The proofs leave floats out, since a NaN isn't equal to itself.
test "with floats, there's an answer or that one panic" (drawn: List<(u8, u8, F64)>) {
  edges = drawn.map(((from, to, seconds)) => Edge {
    from: from % 8,
    to: to % 8,
    relation: Drift { seconds },
  })

  sim.allow_panics(1)
  _ = tasks.isolated(() => solve(edges) is :contradiction(..)) catch _ {
    expect runtime.last_stop()?.message == broken_law_message
  }
}
