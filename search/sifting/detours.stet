// Finds a shortest way around an edge, along the kept ones.
//
// It searches from both ends until they meet, and remembers only the nodes that it reaches. So a
// short way takes little time, however large the graph is.

part proofs/meetings

import ../../relation { Relation }
import ../graph { Graph, Move }
import ../routes { reversed_walk }
import ../ways_back { are_far_apart, is_kept_route }
import ./kept { joins_pieces }
import ./ways { Way, are_ways, has_way, move_between }

// Returns a shortest route of kept edges from a move's end back to its start, if there is one.
internal fn shortest_way_back<R: Relation>(
  graph: Graph<R>,
  is_kept: ProofOnly<List<Bool>>,
  ways: [List<Way>],
  across: Move,
) -> List<Move>? {
  proved require are_ways(graph, is_kept, ways), across.edge < graph.edges.size

  spec from = graph.end(across)
  spec to = graph.start(across)

  claim if result is some(route) {
    is_kept_route(graph, is_kept, from, route, to)
      and are_far_apart(graph, is_kept, from, to, route.size)
  } else {
    not joins_pieces(graph, is_kept)
  }

  if graph.start(across) == graph.end(across) { return List<Move>() }
  var out = Search.new(graph, is_kept, ways, graph.end(across))
  var back = Search.new(graph, is_kept, ways, graph.start(across))
  while not out.frontier.is_empty() and not back.frontier.is_empty() {
    invariant out.is_of(graph, is_kept, from)
      and back.is_of(graph, is_kept, to)
      and out.avoids(back)
    decreases 2 * graph.node_count() - out.radius - back.radius

    proof searches_are_apart(graph, is_kept, from, out, to, back)

    if probe(graph, is_kept, ways, out, back) is some(bridge) {
      proof if bridge.size > 1 {
        frontiers_are_apart(graph, is_kept, ways, from, out, to, back)
      }

      return route_over(graph, is_kept, proof_only(from), out, bridge, back, proof_only(to))
    }

    // Growing the cheaper side goes around a busy node, where it can.
    meeting = if out.cost <= back.cost {
      out.grow(graph, is_kept, ways, proof_only(from), back)
    } else {
      back.grow(graph, is_kept, ways, proof_only(to), out)?.reversed()
    }

    if meeting is some(move) {
      return route_over(graph, is_kept, proof_only(from), out, [move], back, proof_only(to))
    }
  }

  proof if out.frontier.is_empty() {
    finished_search_splits(graph, is_kept, from, out, across)
  } else {
    finished_search_splits(graph, is_kept, to, back, across)
  }

  none
}

// Where both frontiers are a few busy nodes, such as stations that each read every item, growing
// either would reach much of the graph. So this looks up whether one move joins them, and then
// tries some of their neighbors for two. It does about as many lookups as growing would, at most.
fn probe<R: Relation>(
  graph: Graph<R>,
  is_kept: ProofOnly<List<Bool>>,
  ways: [List<Way>],
  out: Search,
  back: Search,
) -> List<Move>? {
  proved require are_ways(graph, is_kept, ways), out.frontier.size > 0, back.frontier.size > 0
  proved require every node in out.frontier { node < ways.size }
  claim if result is some(bridge) {
    is_bridge(graph, is_kept, bridge)
      and out.frontier.has(graph.start(bridge[0]))
      and back.frontier.has(graph.end(bridge[bridge.size - 1]))
      and (bridge.size == 1
        or (bridge.size == 2 and are_unjoined(ways, out.frontier, back.frontier)))
  }

  tries = min(out.cost, back.cost) / (i128(out.frontier.size) * back.frontier.size)
  if tries < 2 { return none }
  for done, from in out.frontier {
    invariant are_unjoined(ways, out.frontier[..done], back.frontier)

    for at, to in back.frontier {
      invariant every earlier in 0..at { not has_way(ways[from], back.frontier[earlier]) }

      if move_between(graph, is_kept, ways, from, to) is some(move) { return [move] }
    }
  }

  for from in out.frontier {
    for to in back.frontier {
      for at, way in ways[from] {
        if at >= tries { break }
        onward = move_between(graph, is_kept, ways, way.to, to) else continue
        return [way.move, onward]
      }
    }
  }

  none
}

// Returns the route from one search's home to the other's, by some moves that join their nodes.
fn route_over<R: Relation>(
  graph: Graph<R>,
  is_kept: ProofOnly<List<Bool>>,
  from: ProofOnly<Size>,
  out: Search,
  bridge: [Move],
  back: Search,
  to: ProofOnly<Size>,
) -> List<Move> {
  proved require are_marks(graph, is_kept, from, out.marks),
    are_marks(graph, is_kept, to, back.marks)
  proved require is_bridge(graph, is_kept, bridge)
  proved require out.marks.has(graph.start(bridge[0])),
    back.marks.has(graph.end(bridge[bridge.size - 1]))
  claim is_kept_route(graph, is_kept, from, result, to)
  claim result.size
    == out.marks[graph.start(bridge[0])].depth
      + bridge.size
      + back.marks[graph.end(bridge[bridge.size - 1])].depth

  way_in = out.way_home(graph, is_kept, from, graph.start(bridge[0]))
  way_out = back.way_home(graph, is_kept, to, graph.end(bridge[bridge.size - 1]))
  proof halves_join(graph, is_kept, from, way_in, bridge, way_out, to)
  reversed_walk(way_in) + bridge + way_out
}

// A breadth-first search from one node, which is its home.
type Search {
  marks: Map<Size, Mark>,
  // The nodes that are `radius` moves from home, and the number of ways out of them.
  frontier: List<Size>,
  radius: Size,
  cost: i128,
}

// How far a node is from home, and the first move of the way there.
data Mark { depth: Size, homeward: Move? }

fn Search.new<R: Relation>(
  graph: Graph<R>,
  is_kept: ProofOnly<List<Bool>>,
  ways: [List<Way>],
  home: Size,
) -> Search {
  proved require are_ways(graph, is_kept, ways), home < graph.node_count()
  claim result.is_of(graph, is_kept, home) and result.radius == 0
  claim every node, _ in result.marks { node == home }

  var marks = Map<Size, Mark>()
  marks[home] = Mark { depth: 0, homeward: none }
  Search { marks, frontier: [home], radius: 0, cost: ways[home].size }
}

// Goes one move further, or stops at a move from the frontier to a node of the other search.
fn Search.grow<R: Relation>(
  edit self,
  graph: Graph<R>,
  is_kept: ProofOnly<List<Bool>>,
  ways: [List<Way>],
  home: ProofOnly<Size>,
  other: Search,
) -> Move? {
  proved require are_ways(graph, is_kept, ways), @is_of(graph, is_kept, home), @avoids(other)
  proved require @frontier.size > 0
  claim are_marks(graph, is_kept, home, @marks)
  claim if result is some(move) {
    is_kept.get(move.edge) == true
      and @marks.get(graph.start(move))?.depth == old @radius
      and other.marks.has(graph.end(move))
  } else {
    @is_of(graph, is_kept, home) and @avoids(other) and @radius == old @radius + 1
  }

  var next = List<Size>()
  for done, node in @frontier {
    invariant is_widening(graph, is_kept, home, old self, @marks, done, next) and @avoids(other)

    for at, way in ways[node] {
      invariant is_widening(graph, is_kept, home, old self, @marks, done, next) and @avoids(other)
      invariant every earlier in 0..at { @marks.has(ways[node][earlier].to) }

      if other.marks.has(way.to) { return way.move }
      if @marks.has(way.to) { continue }
      spec before = @marks
      @marks[way.to] = Mark { depth: @radius + 1, homeward: way.move.reversed() }

      // Needed for an importer's release: see search/README.md.
      proof node_is_marked(graph, is_kept, home, old self, before, @marks, done, next, way.move)
      next.push(way.to)
    }

    // Needed for an importer's release: see search/README.md.
    proof {
      prove every way in ways[node] {
        @marks.get(way.to) is some(mark) and mark.depth <= @radius + 1
      }

      prove has_marked_neighbors(graph, is_kept, @marks, node, @radius)
    }
  }

  prove every node, mark in (old self).marks {
    has_marked_neighbors(graph, is_kept, @marks, node, mark.depth)
  }

  @cost = next.sum(node => i128(ways[node].size))
  @frontier = next
  @radius += 1
  none
}

fn Search.way_home<R: Relation>(
  self,
  graph: Graph<R>,
  is_kept: ProofOnly<List<Bool>>,
  home: ProofOnly<Size>,
  start: Size,
) -> List<Move> {
  proved require are_marks(graph, is_kept, home, @marks), @marks.has(start)
  claim is_kept_route(graph, is_kept, start, result, home) and result.size == @marks[start].depth

  var moves = List<Move>(), node = start
  while @marks[node].homeward is some(move) {
    invariant @marks.has(node) and is_kept_route(graph, is_kept, start, moves, node)
    invariant moves.size + @marks[node].depth == @marks[start].depth
    decreases @marks[node].depth

    moves.push(move)
    node = graph.end(move)
  }

  moves
}
