// Shows that a shortest way around a set-aside edge makes a shortest contradictory loop.

part of evidence

import ../../../algebra { changes_nothing, regroups, undoes }
import ../../graph { relation_of }
import ../../routes {
  effect, is_loop, is_route, move_is_satisfied, one_move_decides, routes_join,
  twisted_loop_is_violated,
}
import ../../shifts { mending_shift }
import ../../turning { loop_rotates }
import ../detours { are_far_apart, is_kept_route }

proof fn way_back_closes_a_loop<R: Relation>(
  graph: Graph<R>,
  guess: Guess<R>,
  across: Move,
  way_back: [Move],
) {
  require guess.is_of(graph), across.edge < graph.edges.size, way_back.size <= Size.max_items()

  spec from = graph.end(across)
  spec to = graph.start(across)
  spec moves = [across] + way_back

  require is_kept_route(graph, guess.is_kept, from, way_back, to),
    are_far_apart(graph, guess.is_kept, from, to, way_back.size)

  claim is_loop(graph, moves) and is_simple(graph, moves)
  claim if not guess.is_kept[across.edge] { is_twisted(graph, moves) }

  one_move_decides(graph, guess.values, to, [], across, way_back, to)
  if is_lawful<R>() { changes_nothing(guess.values[to], effect(graph, moves)) }

  // A route that visited a node twice, or passed its own end, could be cut short.
  prove every last in 0..way_back.size {
    every first in 0..last { graph.start(way_back[first]) != graph.start(way_back[last]) }
  } by {
    route_is_cut(graph, guess.is_kept, from, way_back, to, first, last)
  }

  prove every first in 0..way_back.size { graph.start(way_back[first]) != to } by {
    route_is_cut(graph, guess.is_kept, from, way_back, to, first, way_back.size)
  }
}

proof fn route_is_cut<R: Relation>(
  graph: Graph<R>,
  is_kept: [Bool],
  from: Size,
  route: [Move],
  to: Size,
  first: Int,
  last: Int,
) {
  require is_kept_route(graph, is_kept, from, route, to), 0 <= first < last <= route.size
  require are_far_apart(graph, is_kept, from, to, route.size), route.size <= Size.max_items()

  spec node = graph.start(route[first])

  claim node != if last < route.size { graph.start(route[last]) } else { to }

  if node == if last < route.size { graph.start(route[last]) } else { to } {
    routes_join(graph, from, route[..first], node, route[last..], to)
  }
}

// Returns where a walk's last leg starts, which is just after it last crosses an edge.
spec fn leg_start(walk: [Move], index: Int) -> Int {
  claim 0 <= result <= walk.size

  last = walk.last() else return 0
  if last.edge == index { walk.size } else { leg_start(walk[..walk.size - 1], index) }
}

// A walk that's too short to go around an edge can only cross it back and forth. So it carries the
// values as they are on the first side, and as they'd be shifted on the other.
proof fn short_walk_carries_values<R: Relation>(
  graph: Graph<R>,
  guess: Guess<R>,
  across: Move,
  walk: [Move],
  to: Size,
) {
  require is_lawful<R>(), guess.is_of(graph), across.edge < graph.edges.size

  spec near = graph.start(across)
  spec far = graph.end(across)
  spec values = guess.values

  require near != far, are_far_apart(graph, guess.is_kept, near, far, walk.size)
  require is_route(graph, near, walk, to), stay_among(guess.is_kept, across.edge, walk)
  require walk.first() == across, walk.size <= Size.max_items()
  decreases walk.size

  spec at = leg_start(walk, across.edge)
  spec carried = values[near].followed_by(effect(graph, walk))

  claim at > 0
    and walk[at - 1].edge == across.edge
    and is_kept_route(graph, guess.is_kept, graph.end(walk[at - 1]), walk[at..], to)
  claim carried
    == if walk[at - 1] == across {
      mending_shift(graph, values, across).followed_by(values[to])
    } else {
      values[to]
    }

  (rest, last) = (walk[..walk.size - 1], walk[walk.size - 1])
  shift = mending_shift(graph, values, across)
  undoes(values[near].followed_by(relation_of(graph, across)), values[far])
  regroups(values[near], effect(graph, rest), relation_of(graph, last))
  if rest.size == 0 {
    undoes(values[near], values[near])
    return
  }

  short_walk_carries_values(graph, guess, across, rest, graph.start(last))
  if last.edge == across.edge {
    undoes(values[near], graph.edges[across.edge].relation)
  } else {
    move_is_satisfied(graph, values, last)
    regroups(shift, values[graph.start(last)], relation_of(graph, last))
  }
}

proof fn short_loop_changes_nothing<R: Relation>(graph: Graph<R>, guess: Guess<R>, moves: [Move]) {
  require is_lawful<R>(), guess.is_of(graph), is_loop(graph, moves), moves.size <= Size.max_items()
  require stay_among(guess.is_kept, moves[0].edge, moves)

  spec near = graph.start(moves[0])
  spec far = graph.end(moves[0])

  require are_far_apart(graph, guess.is_kept, near, far, moves.size)

  claim not is_twisted(graph, moves)

  prove not is_kept_route(graph, guess.is_kept, near, [], far)
  short_walk_carries_values(graph, guess, moves[0], moves, near)
  changes_nothing(guess.values[near], effect(graph, moves))
}

proof fn no_twist_is_shorter<R: Relation>(
  graph: Graph<R>,
  guess: Guess<R>,
  across: Move,
  least: Int,
) {
  require is_lawful<R>(),
    guess.is_of(graph),
    across.edge < graph.edges.size,
    least <= Size.max_items()
  require are_far_apart(graph, guess.is_kept, graph.end(across), graph.start(across), least)
  claim every other: [Move] {
    if is_twisted(graph, other) and stay_among(guess.is_kept, across.edge, other) {
      least < other.size and any move in other { move.edge == across.edge }
    }
  } by {
    twisted_loop_is_violated(graph, guess.values, other)
    if other.size <= least and other.find_where(move => move.edge == across.edge) is some(at) {
      turned = other[at..] + other[..at]
      loop_rotates(graph, other, at)
      short_loop_changes_nothing(graph, guess, turned)
    }
  }
}
