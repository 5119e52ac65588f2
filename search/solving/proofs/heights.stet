// Shows that no contradictory loop is shorter than a culprit and the shortest way back across a
// bridge between the trees at its ends.
//
// If that way has `bound` moves, each node can be given a height, from 0 at the culprit's start to
// `bound` at its end, which no other edge changes by more than 1. So no way back is shorter.

part of loops

import ../../routes {
  effect, is_route, one_move_decides, satisfy_the_rest, twisted_loop_is_violated,
}
import ../../ways_back { is_kept_route, no_twist_is_shorter }

// Whether an edge other than the culprit joins two trees.
spec fn joins_trees<R: Relation>(
  graph: Graph<R>,
  forest: Forest<R>,
  culprit: Size,
  index: Int,
) -> Bool {
  index != culprit
    and graph.edges.get(index) is some(edge)
    and forest.places.get(edge.from)?.root != forest.places.get(edge.to)?.root
}

// Whether the trees grew from the culprit's two ends, and no bridge has a route of under `bound`
// moves.
spec fn is_far_around<R: Relation>(
  graph: Graph<R>,
  forest: Forest<R>,
  culprit: Size,
  bound: Int,
) -> Bool {
  forest.is_grown(graph)
    and bound > 0
    and graph.edges.get(culprit) is some(edge)
    and edge.from != edge.to
    and forest.given == [edge.from, edge.to]
    and forest.is_root(edge.from)
    and forest.is_root(edge.to)
    and every index, other in graph.edges {
      if joins_trees(graph, forest, culprit, index) {
        forest.links[other.from].depth + 1 + forest.links[other.to].depth >= bound
      }
    }
}

spec fn height<R: Relation>(forest: Forest<R>, bound: Int, node: Int) -> Int {
  place = forest.places.get(node) else return 0
  if forest.given.first() == place.root {
    min(forest.links[node].depth, bound / 2)
  } else {
    max(bound - forest.links[node].depth, bound / 2)
  }
}

proof fn route_climbs_slowly<R: Relation>(
  graph: Graph<R>,
  forest: Forest<R>,
  culprit: Size,
  bound: Int,
  from: Size,
  route: [Move],
  to: Size,
) {
  require is_far_around(graph, forest, culprit, bound), is_route(graph, from, route, to)
  require every move in route { move.edge != culprit }
  decreases route.size
  claim (height(forest, bound, from) - height(forest, bound, to)).abs() <= route.size

  if route.last() is some(last) {
    route_climbs_slowly(
      graph,
      forest,
      culprit,
      bound,
      from,
      route[..route.size - 1],
      graph.start(last),
    )
  }
}

proof fn twists_go_far_around<R: Relation>(
  graph: Graph<R>,
  forest: Forest<R>,
  culprit: Size,
  bound: Int,
) {
  require is_lawful<R>(), is_far_around(graph, forest, culprit, bound), is_culprit(graph, culprit)
  require bound <= Size.max_items()
  claim every moves: [Move] {
    if is_twisted(graph, moves) { moves.size > bound }
  }

  across = Move { edge: culprit, is_backward: false }
  (start, end) = (graph.start(across), graph.end(across))
  is_other = range_list(0, graph.edges.size).map(index => index != culprit)
  prove every route: [Move] {
    if is_kept_route(graph, is_other, end, route, start) { route.size >= bound }
  } by {
    route_climbs_slowly(graph, forest, culprit, bound, end, route, start)
  }

  prove every route: [Move] {
    if is_kept_route(graph, is_other, start, route, end) { route.size >= bound }
  } by {
    route_climbs_slowly(graph, forest, culprit, bound, start, route, end)
  }

  prove every values: [R] {
    every moves: [Move] {
      if satisfy_the_rest(graph, values, culprit) and is_twisted(graph, moves) {
        moves.size > bound
      }
    }
  } by {
    no_twist_is_shorter(graph, values, is_other, across, bound)
  }
}

// With no bridge, no contradictory loop would be long enough.
proof fn culprit_has_a_bridge<R: Relation>(graph: Graph<R>, forest: Forest<R>, culprit: Size) {
  require is_lawful<R>(),
    is_inconsistent(graph),
    is_culprit(graph, culprit),
    is_far_around(graph, forest, culprit, 1)
  claim any index in 0..graph.edges.size { joins_trees(graph, forest, culprit, index) }

  if every index in 0..graph.edges.size { not joins_trees(graph, forest, culprit, index) } {
    twists_go_far_around(graph, forest, culprit, Size.max_items())
  }
}

// The other edges agree, so any way back that avoids the culprit contradicts it.
proof fn way_back_closes_a_twist<R: Relation>(graph: Graph<R>, across: Move, way_back: [Move]) {
  require across.edge < graph.edges.size,
    is_inconsistent(graph),
    if is_lawful<R>() { is_culprit(graph, across.edge) }
  require is_route(graph, graph.end(across), way_back, graph.start(across)),
    every move in way_back { move.edge != across.edge }
  claim is_twisted(graph, [across] + way_back)

  home = graph.start(across)
  prove every values: [R] {
    every known: [Move] {
      if is_lawful<R>()
          and satisfy_the_rest(graph, values, across.edge)
          and is_twisted(graph, known) {
        effect(graph, [across] + way_back) != R.identity()
      }
    }
  } by {
    twisted_loop_is_violated(graph, values, known)
    one_move_decides(graph, values, home, [], across, way_back, home)
  }
}
