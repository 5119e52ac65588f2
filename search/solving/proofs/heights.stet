// Shows that no contradictory loop is shorter than a culprit and the shortest way back across a
// bridge between the trees at its ends.
//
// If that way has `bound` moves, each node can be given a height, from 0 at the culprit's start to
// `bound` at its end, which no other edge changes by more than 1. So a route that crosses the
// culprit more often one way than the other needs more than `bound` moves to get home.

part of loops

import ../../../algebra { changes_nothing, regroups, undoes }
import ../../routes {
  effect, is_loop, is_route, one_move_decides, satisfy_the_rest, twisted_loop_is_violated,
}
import ../../shifts { mending_shift }

// Whether an edge other than the culprit joins two trees.
spec fn joins_trees<R: Relation>(
  graph: Graph<R>,
  forest: Forest<R>,
  culprit: Size,
  index: Int,
) -> Bool {
  index != culprit
    and graph.edges.get(index) is some(edge)
    and forest.places.get(edge.from)?.root != forest.places.get(edge.to)?.root
}

// Whether the trees grew from the culprit's two ends, and no bridge has a route of under `bound`
// moves.
spec fn is_far_around<R: Relation>(
  graph: Graph<R>,
  forest: Forest<R>,
  culprit: Size,
  bound: Int,
) -> Bool {
  forest.is_grown(graph)
    and bound > 0
    and graph.edges.get(culprit) is some(edge)
    and edge.from != edge.to
    and forest.given == [edge.from, edge.to]
    and forest.is_root(edge.from)
    and forest.is_root(edge.to)
    and every index, other in graph.edges {
      if joins_trees(graph, forest, culprit, index) {
        forest.links[other.from].depth + 1 + forest.links[other.to].depth >= bound
      }
    }
}

spec fn height<R: Relation>(forest: Forest<R>, bound: Int, node: Int) -> Int {
  place = forest.places.get(node) else return 0
  if forest.given.first() == place.root {
    min(forest.links[node].depth, bound / 2)
  } else {
    max(bound - forest.links[node].depth, bound / 2)
  }
}

// Whether a route of `length` moves could leave this value at its end. It has either crossed the
// culprit as often in each direction, or once more forward, or once more backward.
spec fn is_within_reach<R: Relation>(
  values: [R],
  shift: R,
  bound: Int,
  low: Int,
  high: Int,
  to: Int,
  value: R,
  length: Int,
) -> Bool {
  values.get(to) is some(end)
    and ((value == end and (high - low).abs() <= length)
      or (value == shift.followed_by(end) and low + 1 + bound - high <= length)
      or (value == shift.undone().followed_by(end) and bound - low + 1 + high <= length))
}

proof fn short_route_stays_within_reach<R: Relation>(
  graph: Graph<R>,
  forest: Forest<R>,
  culprit: Size,
  bound: Int,
  values: [R],
  from: Size,
  moves: [Move],
  to: Size,
) {
  require is_lawful<R>(),
    is_far_around(graph, forest, culprit, bound),
    satisfy_the_rest(graph, values, culprit)
  require is_route(graph, from, moves, to), moves.size <= bound
  decreases moves.size

  spec shift = mending_shift(graph, values, Move { edge: culprit, is_backward: false })

  claim is_within_reach(
    values,
    shift,
    bound,
    height(forest, bound, from),
    height(forest, bound, to),
    to,
    values[from].followed_by(effect(graph, moves)),
    moves.size,
  )

  if moves.last() is some(last) {
    rest = moves[..moves.size - 1]
    short_route_stays_within_reach(
      graph,
      forest,
      culprit,
      bound,
      values,
      from,
      rest,
      graph.start(last),
    )
    regroups(values[from], effect(graph, rest), relation_of(graph, last))
    one_move_further(
      graph,
      forest,
      culprit,
      bound,
      values,
      height(forest, bound, from),
      values[from].followed_by(effect(graph, rest)),
      rest.size,
      last,
    )
  }
}

proof fn one_move_further<R: Relation>(
  graph: Graph<R>,
  forest: Forest<R>,
  culprit: Size,
  bound: Int,
  values: [R],
  low: Int,
  value: R,
  length: Int,
  move: Move,
) {
  require is_lawful<R>(),
    is_far_around(graph, forest, culprit, bound),
    satisfy_the_rest(graph, values, culprit)
  require move.edge < graph.edges.size, 0 <= low <= bound, length < bound

  spec shift = mending_shift(graph, values, Move { edge: culprit, is_backward: false })
  spec start = graph.start(move)
  spec end = graph.end(move)

  require is_within_reach(
    values,
    shift,
    bound,
    low,
    height(forest, bound, start),
    start,
    value,
    length,
  )

  claim is_within_reach(
    values,
    shift,
    bound,
    low,
    height(forest, bound, end),
    end,
    value.followed_by(relation_of(graph, move)),
    length + 1,
  )

  regroups(shift, values[start], relation_of(graph, move))
  regroups(shift.undone(), values[start], relation_of(graph, move))
  if move.edge == culprit {
    edge = graph.edges[culprit]
    prove height(forest, bound, edge.from) == 0 and height(forest, bound, edge.to) == bound
    culprit_shifts(values[edge.from], edge.relation, values[edge.to])
  } else {
    prove (height(forest, bound, start) - height(forest, bound, end)).abs() <= 1
    move_is_satisfied(graph, values, move)
  }
}

// Crossing the culprit shifts a value, and crossing it backward shifts it back.
proof fn culprit_shifts<R: Relation>(start: R, relation: R, end: R) {
  require is_lawful<R>()

  spec shift = start.followed_by(relation).followed_by(end.undone())

  claim start.followed_by(relation) == shift.followed_by(end)
    and shift.undone().followed_by(start.followed_by(relation)) == end
  claim end.followed_by(relation.undone()) == shift.undone().followed_by(start)
    and shift.followed_by(end.followed_by(relation.undone())) == start

  undoes(start.followed_by(relation), end)
  undoes(end, shift)
  undoes(start, relation)
  regroups(shift, end, relation.undone())
  undoes(end.followed_by(relation.undone()), shift)
}

proof fn no_twist_is_shorter<R: Relation>(
  graph: Graph<R>,
  forest: Forest<R>,
  culprit: Size,
  bound: Int,
) {
  require is_lawful<R>(), is_far_around(graph, forest, culprit, bound), is_culprit(graph, culprit)
  claim every moves: [Move] {
    if is_twisted(graph, moves) { moves.size > bound }
  }

  prove every values: [R] {
    every moves: [Move] {
      if satisfy_the_rest(graph, values, culprit)
          and is_loop(graph, moves)
          and moves.size <= bound {
        effect(graph, moves) == R.identity()
      }
    }
  } by {
    home = graph.start(moves[0])
    short_route_stays_within_reach(graph, forest, culprit, bound, values, home, moves, home)
    changes_nothing(values[home], effect(graph, moves))
  }
}

// With no bridge, no contradictory loop would be long enough.
proof fn culprit_has_a_bridge<R: Relation>(graph: Graph<R>, forest: Forest<R>, culprit: Size) {
  require is_lawful<R>(),
    is_inconsistent(graph),
    is_culprit(graph, culprit),
    is_far_around(graph, forest, culprit, 1)
  claim any index in 0..graph.edges.size { joins_trees(graph, forest, culprit, index) }

  if every index in 0..graph.edges.size { not joins_trees(graph, forest, culprit, index) } {
    no_twist_is_shorter(graph, forest, culprit, Size.max_items())
  }
}

// The other edges agree, so any way back that avoids the culprit contradicts it.
proof fn way_back_closes_a_twist<R: Relation>(graph: Graph<R>, across: Move, way_back: [Move]) {
  require across.edge < graph.edges.size,
    is_inconsistent(graph),
    if is_lawful<R>() { is_culprit(graph, across.edge) }
  require is_route(graph, graph.end(across), way_back, graph.start(across)),
    every move in way_back { move.edge != across.edge }
  claim is_twisted(graph, [across] + way_back)

  home = graph.start(across)
  prove every values: [R] {
    every known: [Move] {
      if is_lawful<R>()
          and satisfy_the_rest(graph, values, across.edge)
          and is_twisted(graph, known) {
        effect(graph, [across] + way_back) != R.identity()
      }
    }
  } by {
    twisted_loop_is_violated(graph, values, known)
    one_move_decides(graph, values, home, [], across, way_back, home)
  }
}
