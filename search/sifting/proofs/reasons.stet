// Shows that a shortest way around a set-aside edge closes a contradictory loop, which visits no
// node twice.

part of evidence

import ../../../algebra { changes_nothing }
import ../../routes { effect, is_loop, one_move_decides, routes_join }
import ../../ways_back { are_far_apart, is_kept_route }

proof fn way_back_closes_a_loop<R: Relation>(
  graph: Graph<R>,
  guess: Guess<R>,
  across: Move,
  way_back: [Move],
) {
  require guess.is_of(graph), across.edge < graph.edges.size, way_back.size <= Size.max_items()

  spec from = graph.end(across)
  spec to = graph.start(across)
  spec moves = [across] + way_back

  require is_kept_route(graph, guess.is_kept, from, way_back, to),
    are_far_apart(graph, guess.is_kept, from, to, way_back.size)

  claim is_loop(graph, moves) and is_simple(graph, moves)
  claim if not guess.is_kept[across.edge] { is_twisted(graph, moves) }

  one_move_decides(graph, guess.values, to, [], across, way_back, to)
  if is_lawful<R>() { changes_nothing(guess.values[to], effect(graph, moves)) }

  // A route that visited a node twice, or passed its own end, could be cut short.
  prove every last in 0..way_back.size {
    every first in 0..last { graph.start(way_back[first]) != graph.start(way_back[last]) }
  } by {
    route_is_cut(graph, guess.is_kept, from, way_back, to, first, last)
  }

  prove every first in 0..way_back.size { graph.start(way_back[first]) != to } by {
    route_is_cut(graph, guess.is_kept, from, way_back, to, first, way_back.size)
  }
}

proof fn route_is_cut<R: Relation>(
  graph: Graph<R>,
  is_kept: [Bool],
  from: Size,
  route: [Move],
  to: Size,
  first: Int,
  last: Int,
) {
  require is_kept_route(graph, is_kept, from, route, to), 0 <= first < last <= route.size
  require are_far_apart(graph, is_kept, from, to, route.size), route.size <= Size.max_items()

  spec node = graph.start(route[first])

  claim node != if last < route.size { graph.start(route[last]) } else { to }

  if node == if last < route.size { graph.start(route[last]) } else { to } {
    routes_join(graph, from, route[..first], node, route[last..], to)
  }
}
