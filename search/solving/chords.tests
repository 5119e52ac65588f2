import random
import ../../edge { Edge }
import ../../permutation { Permutation }
import ../../tests/helpers { any_permutation }
import ../forest { Forest }
import ../graph { numbered }
import ./loops { first_survey }

// Returns a ring, and then edges across it between nodes that are about as far from its first, so
// that the ring is still the first loop found. About one edge in eight is wrong.
fn laced_ring(edit rng: random.Rng) -> List<Edge<Int, Permutation>> {
  size = 1 + rng.below(40)
  var pairs = List.filled_by(size, node => (Int(node), (node + 1) % size))
  for _ in 0..rng.below(8) {
    node = rng.below(size)
    across = (size - node + rng.below(3) - 1).floor_mod(size)
    pairs.push((node, across))
  }

  var hidden = List<Permutation>(), edges = List<Edge<Int, Permutation>>()
  for _ in 0..size { hidden.push(any_permutation(edit rng)) }

  for (from, to) in pairs {
    error = if rng.below(8) == 0 { any_permutation(edit rng) } else { Permutation.identity() }
    edges.push(Edge { from, to, relation: hidden[from].inverse().then(error).then(hidden[to]) })
  }

  edges
}

// `solve` seldom leaves a chord for this step, so here no shortcut is taken first.
test "the loop that's left is contradictory, and no edge cuts across it" (seed: u64) {
  var rng = random.new(seed)
  for _ in 0..20 {
    (_, graph) = numbered(laced_ring(edit rng))
    forest = Forest.new(graph)
    violated = forest.first_violated(graph) else continue
    moves = without_chords(graph, first_survey(graph, forest, violated))
    stops = moves.map(move => graph.start(move))
    expect moves.map(move => graph.end(move)) == stops[1..] + stops[..1]
    expect Set.of(stops).size == stops.size

    var net = Permutation.identity()
    for move in moves { net = graph.carry(net, move) }

    expect net != Permutation.identity()
    for edge in graph.edges {
      if stops.find(edge.from) is some(from) and stops.find(edge.to) is some(to) {
        expect (from - to).abs() <= 1 or (from - to).abs() == stops.size - 1
      }
    }
  }
}
