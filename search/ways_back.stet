// Shows that if the kept edges agree, then one more edge and a shortest way back along them make a
// loop that no contradictory one is shorter than.
//
// `solve` and `explain` both rely on this, but each finds the way back by a search of its own.
// `shortest_loop_through_culprit` runs once, so it can afford a forest over the whole graph, and
// needs nothing prepared. `Evidence.shortest_loop_among_kept` may run for thousands of edges, so it
// looks only near each, along ways that were listed beforehand. Where several ways back are equally
// short the two may pick different ones, so using either for both would change some answers.

import ../algebra { changes_nothing, regroups, undoes }
import ../relation { Relation, is_lawful }
import ./graph { Graph, Move, relation_of }
import ./routes {
  effect, is_loop, is_route, is_twisted, move_is_satisfied, satisfy_chosen,
  twisted_loop_is_violated,
}
import ./shifts { mending_shift }
import ./turning { loop_rotates }

pub spec fn is_kept_route<R: Relation>(
  graph: Graph<R>,
  is_kept: [Bool],
  from: Int,
  moves: [Move],
  to: Int,
) -> Bool {
  is_route(graph, from, moves, to) and every move in moves { is_kept.get(move.edge) == true }
}

// Whether no route of kept edges between two nodes, in either direction, has fewer moves than that.
pub spec fn are_far_apart<R: Relation>(
  graph: Graph<R>,
  is_kept: [Bool],
  a: Size,
  b: Size,
  least: Int,
) -> Bool {
  every route: [Move] {
    if is_kept_route(graph, is_kept, a, route, b) or is_kept_route(graph, is_kept, b, route, a) {
      route.size >= least
    }
  }
}

// Whether the moves cross only kept edges and that one.
pub spec fn stay_among(is_kept: [Bool], index: Int, moves: [Move]) -> Bool {
  every move in moves { move.edge == index or is_kept.get(move.edge) == true }
}

// Returns where a walk's last leg starts, which is just after it last crosses an edge.
spec fn leg_start(walk: [Move], index: Int) -> Int {
  claim 0 <= result <= walk.size

  last = walk.last() else return 0
  if last.edge == index { walk.size } else { leg_start(walk[..walk.size - 1], index) }
}

// A walk that's too short to go around an edge can only cross it back and forth. So it carries the
// values as they are on the first side, and as they'd be shifted on the other.
proof fn short_walk_carries_values<R: Relation>(
  graph: Graph<R>,
  values: [R],
  is_kept: [Bool],
  across: Move,
  walk: [Move],
  to: Size,
) {
  require is_lawful<R>(), satisfy_chosen(graph, values, is_kept), across.edge < graph.edges.size

  spec near = graph.start(across)
  spec far = graph.end(across)

  require near != far, are_far_apart(graph, is_kept, near, far, walk.size)
  require is_route(graph, near, walk, to), stay_among(is_kept, across.edge, walk)
  require walk.first() == across, walk.size <= Size.max_items()
  decreases walk.size

  spec at = leg_start(walk, across.edge)
  spec carried = values[near].followed_by(effect(graph, walk))

  claim at > 0
    and walk[at - 1].edge == across.edge
    and is_kept_route(graph, is_kept, graph.end(walk[at - 1]), walk[at..], to)
  claim carried
    == if walk[at - 1] == across {
      mending_shift(graph, values, across).followed_by(values[to])
    } else {
      values[to]
    }

  (rest, last) = (walk[..walk.size - 1], walk[walk.size - 1])
  shift = mending_shift(graph, values, across)
  undoes(values[near].followed_by(relation_of(graph, across)), values[far])
  regroups(values[near], effect(graph, rest), relation_of(graph, last))
  if rest.size == 0 {
    undoes(values[near], values[near])
    return
  }

  short_walk_carries_values(graph, values, is_kept, across, rest, graph.start(last))
  if last.edge == across.edge {
    undoes(values[near], graph.edges[across.edge].relation)
  } else {
    move_is_satisfied(graph, values, last)
    regroups(shift, values[graph.start(last)], relation_of(graph, last))
  }
}

proof fn short_loop_changes_nothing<R: Relation>(
  graph: Graph<R>,
  values: [R],
  is_kept: [Bool],
  moves: [Move],
) {
  require is_lawful<R>(),
    satisfy_chosen(graph, values, is_kept),
    is_loop(graph, moves),
    moves.size <= Size.max_items()
  require stay_among(is_kept, moves[0].edge, moves)

  spec near = graph.start(moves[0])
  spec far = graph.end(moves[0])

  require are_far_apart(graph, is_kept, near, far, moves.size)

  claim not is_twisted(graph, moves)

  prove not is_kept_route(graph, is_kept, near, [], far)
  short_walk_carries_values(graph, values, is_kept, moves[0], moves, near)
  changes_nothing(values[near], effect(graph, moves))
}

// A contradictory loop has to cross the edge, and then go all the way around it.
pub proof fn no_twist_is_shorter<R: Relation>(
  graph: Graph<R>,
  values: [R],
  is_kept: [Bool],
  across: Move,
  least: Int,
) {
  require is_lawful<R>(),
    satisfy_chosen(graph, values, is_kept),
    across.edge < graph.edges.size,
    least <= Size.max_items()
  require are_far_apart(graph, is_kept, graph.end(across), graph.start(across), least)
  claim every other: [Move] {
    if is_twisted(graph, other) and stay_among(is_kept, across.edge, other) {
      least < other.size and any move in other { move.edge == across.edge }
    }
  } by {
    twisted_loop_is_violated(graph, values, other)
    if other.size <= least and other.find_where(move => move.edge == across.edge) is some(at) {
      turned = other[at..] + other[..at]
      loop_rotates(graph, other, at)
      short_loop_changes_nothing(graph, values, is_kept, turned)
    }
  }
}
