import ../../edge { Edge }
import ../../side { Side }
import ../graph { numbered }
import ./ways { kept_ways }

// Returns the fewest kept edges that lead from one node to another.
fn distance(graph: Graph<Side>, is_kept: [Bool], from: Size, to: Size) -> Int? {
  var reached = Set.of([from])
  for length in 0..graph.node_count() {
    if reached.has(to) { return length }
    before = copy reached
    for index, edge in graph.edges {
      if is_kept[index] and (before.has(edge.from) or before.has(edge.to)) {
        reached.extend([edge.from, edge.to])
      }
    }
  }

  none
}

data Drawn { from: u8, to: u8, is_kept: Bool }

// With few starts, the graph has a few busy nodes.
test "the way back is a shortest route of kept edges" (drawn: List<Drawn>, starts: u8) {
  (_, graph) = numbered(drawn.map(edge => Edge {
    from: edge.from % (1 + starts % 12),
    to: edge.to % 12,
    relation: Side.same,
  }))

  is_kept = drawn.map(edge => edge.is_kept)
  ways = kept_ways(graph, is_kept)
  for index, edge in graph.edges {
    found =
      shortest_way_back(graph, proof_only(is_kept), ways, Move { edge: index, is_backward: false })
    expect found?.size == distance(graph, is_kept, edge.to, edge.from)

    moves = found else continue
    var node = edge.to
    for move in moves {
      expect is_kept[move.edge] and graph.start(move) == node
      node = graph.end(move)
    }

    expect node == edge.from
  }
}
