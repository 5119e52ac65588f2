// Finds a shortest way around an edge, along the kept ones.
//
// It searches from both ends until they meet, and remembers only the nodes that it reaches. So a
// short way takes little time, however large the graph is.

part proofs/meetings

import ../relation { Relation }
import ./graph { Graph, Move }
import ./guess { joins_pieces }
import ./routes { is_route, reversed_walk }
import ./ways { Way, are_ways }

pub spec fn is_kept_route<R: Relation>(
  graph: Graph<R>,
  is_kept: [Bool],
  from: Int,
  moves: [Move],
  to: Int,
) -> Bool {
  is_route(graph, from, moves, to) and every move in moves { is_kept.get(move.edge) == true }
}

// Whether no route of kept edges between two nodes, in either direction, has fewer moves than that.
pub spec fn are_far_apart<R: Relation>(
  graph: Graph<R>,
  is_kept: [Bool],
  a: Size,
  b: Size,
  least: Int,
) -> Bool {
  every route: [Move] {
    if is_kept_route(graph, is_kept, a, route, b) or is_kept_route(graph, is_kept, b, route, a) {
      route.size >= least
    }
  }
}

// Returns a shortest route of kept edges from a move's end back to its start, if there is one.
internal fn shortest_way_back<R: Relation>(
  graph: Graph<R>,
  is_kept: ProofOnly<List<Bool>>,
  ways: [List<Way>],
  across: Move,
) -> List<Move>? {
  proved require are_ways(graph, is_kept, ways), across.edge < graph.edges.size

  spec from = graph.end(across)
  spec to = graph.start(across)

  claim if result is some(route) {
    is_kept_route(graph, is_kept, from, route, to)
      and are_far_apart(graph, is_kept, from, to, route.size)
  } else {
    not joins_pieces(graph, is_kept)
  }

  if graph.start(across) == graph.end(across) { return List<Move>() }
  var out = Search.new(graph, is_kept, ways, graph.end(across))
  var back = Search.new(graph, is_kept, ways, graph.start(across))
  while not out.frontier.is_empty() and not back.frontier.is_empty() {
    invariant out.is_of(graph, is_kept, from)
      and back.is_of(graph, is_kept, to)
      and out.avoids(back)
    decreases 2 * graph.node_count() - out.radius - back.radius

    proof searches_are_apart(graph, is_kept, from, out, to, back)

    // Growing the cheaper side goes around a busy node, where it can.
    bridge = if out.cost <= back.cost {
      out.grow(graph, is_kept, ways, proof_only(from), back)
    } else {
      back.grow(graph, is_kept, ways, proof_only(to), out)?.reversed()
    }

    if bridge is some(move) {
      way_in = out.way_home(graph, is_kept, proof_only(from), graph.start(move))
      way_out = back.way_home(graph, is_kept, proof_only(to), graph.end(move))
      proof halves_join(graph, is_kept, from, way_in, move, way_out, to)
      return reversed_walk(way_in) + [move] + way_out
    }
  }

  proof if out.frontier.is_empty() {
    finished_search_splits(graph, is_kept, from, out, across)
  } else {
    finished_search_splits(graph, is_kept, to, back, across)
  }

  none
}

// A breadth-first search from one node, which is its home.
type Search {
  marks: Map<Size, Mark>,
  // The nodes that are `radius` moves from home, and the number of ways out of them.
  frontier: List<Size>,
  radius: Size,
  cost: i128,
}

// How far a node is from home, and the first move of the way there.
data Mark { depth: Size, homeward: Move? }

fn Search.new<R: Relation>(
  graph: Graph<R>,
  is_kept: ProofOnly<List<Bool>>,
  ways: [List<Way>],
  home: Size,
) -> Search {
  proved require are_ways(graph, is_kept, ways), home < graph.node_count()
  claim result.is_of(graph, is_kept, home) and result.radius == 0
  claim every node, _ in result.marks { node == home }

  var marks = Map<Size, Mark>()
  marks[home] = Mark { depth: 0, homeward: none }
  Search { marks, frontier: [home], radius: 0, cost: ways[home].size }
}

// Goes one move further, or stops at a move from the frontier to a node of the other search.
fn Search.grow<R: Relation>(
  edit self,
  graph: Graph<R>,
  is_kept: ProofOnly<List<Bool>>,
  ways: [List<Way>],
  home: ProofOnly<Size>,
  other: Search,
) -> Move? {
  proved require are_ways(graph, is_kept, ways), @is_of(graph, is_kept, home), @avoids(other)
  proved require @frontier.size > 0
  claim are_marks(graph, is_kept, home, @marks)
  claim if result is some(move) {
    is_kept.get(move.edge) == true
      and @marks.get(graph.start(move))?.depth == old @radius
      and other.marks.has(graph.end(move))
  } else {
    @is_of(graph, is_kept, home) and @avoids(other) and @radius == old @radius + 1
  }

  var next = List<Size>()
  for done, node in @frontier {
    invariant is_growing(graph, is_kept, home, old self, @marks, done, next) and @avoids(other)

    for at, way in ways[node] {
      invariant is_growing(graph, is_kept, home, old self, @marks, done, next) and @avoids(other)
      invariant every earlier in 0..at { @marks.has(ways[node][earlier].to) }

      if other.marks.has(way.to) { return way.move }
      if @marks.has(way.to) { continue }
      @marks[way.to] = Mark { depth: @radius + 1, homeward: way.move.reversed() }
      next.push(way.to)
    }
  }

  @cost = next.sum(node => i128(ways[node].size))
  @frontier = next
  @radius += 1
  none
}

fn Search.way_home<R: Relation>(
  self,
  graph: Graph<R>,
  is_kept: ProofOnly<List<Bool>>,
  home: ProofOnly<Size>,
  start: Size,
) -> List<Move> {
  proved require are_marks(graph, is_kept, home, @marks), @marks.has(start)
  claim is_kept_route(graph, is_kept, start, result, home) and result.size == @marks[start].depth

  var moves = List<Move>(), node = start
  while @marks[node].homeward is some(move) {
    invariant @marks.has(node) and is_kept_route(graph, is_kept, start, moves, node)
    invariant moves.size + @marks[node].depth == @marks[start].depth
    decreases @marks[node].depth

    moves.push(move)
    node = graph.end(move)
  }

  moves
}
