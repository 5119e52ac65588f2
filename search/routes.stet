// Routes, which are lists of moves: the words that the search's claims use for them, and lemmas on
// joining, cutting and reversing them.

import ../algebra {
  cancels, changes_nothing, come_to_nothing, inverse_of_both, inverts, regroups, undoes,
}
import ../relation { Relation, is_lawful }
import ./graph { Graph, Move, relation_of }

pub fn reversed_walk(moves: [Move]) -> List<Move> {
  claim result == backward(moves)

  moves.reversed().map(move => move.reversed())
}

pub spec fn backward(moves: [Move]) -> [Move] {
  claim result.size == moves.size
  claim every at, move in result { move == moves[moves.size - 1 - at].reversed() }

  moves.reversed().map(move => Move { edge: move.edge, is_backward: not move.is_backward })
}

// Whether the moves lead from one node to the other. No moves lead from a node to itself.
pub spec fn is_route<R: Relation>(graph: Graph<R>, from: Int, moves: [Move], to: Int) -> Bool {
  if moves.size == 0 { return from == to and 0 <= from < graph.node_count() }
  (every move in moves { move.edge < graph.edges.size })
    and graph.start(moves[0]) == from
    and graph.end(moves[moves.size - 1]) == to
    and every at in 1..moves.size { graph.end(moves[at - 1]) == graph.start(moves[at]) }
}

pub spec fn is_loop<R: Relation>(graph: Graph<R>, moves: [Move]) -> Bool {
  moves.size > 0
    and moves[0].edge < graph.edges.size
    and is_route(graph, graph.start(moves[0]), moves, graph.start(moves[0]))
}

// Whether no two of the moves start at the same node.
pub spec fn is_simple<R: Relation>(graph: Graph<R>, moves: [Move]) -> Bool {
  (every move in moves { move.edge < graph.edges.size }) and every last in 0..moves.size {
    every first in 0..last { graph.start(moves[first]) != graph.start(moves[last]) }
  }
}

// Whether the moves are a loop, which changes something unless the relation breaks a law.
pub spec fn is_twisted<R: Relation>(graph: Graph<R>, moves: [Move]) -> Bool {
  is_loop(graph, moves) and if is_lawful<R>() { effect(graph, moves) != R.identity() }
}

pub spec fn is_inconsistent<R: Relation>(graph: Graph<R>) -> Bool {
  any moves: [Move] { is_twisted(graph, moves) }
}

// Whether no contradictory loop has fewer moves.
pub spec fn is_shortest<R: Relation>(graph: Graph<R>, moves: [Move]) -> Bool {
  every other: [Move] {
    if is_twisted(graph, other) { moves.size <= other.size }
  }
}

// Whether the moves are a loop, and no route between two of its nodes is a shortcut.
pub spec fn is_taut<R: Relation>(graph: Graph<R>, moves: [Move]) -> Bool {
  is_loop(graph, moves) and every route: [Move] {
    every first in 0..moves.size {
      every last in 0..moves.size {
        if is_route(graph, graph.start(moves[first]), route, graph.start(moves[last])) {
          route.size >= min((last - first).abs(), moves.size - (last - first).abs())
        }
      }
    }
  }
}

// Whether an edge joins two of a loop's nodes that aren't next to each other on it.
pub spec fn is_chord<R: Relation>(graph: Graph<R>, moves: [Move], index: Int) -> Bool {
  is_loop(graph, moves) and graph.edges.get(index) is some(edge) and any first in 0..moves.size {
    any last in 0..moves.size {
      edge.from == graph.start(moves[first])
        and edge.to == graph.start(moves[last])
        and 1 < (last - first).abs() < moves.size - 1
    }
  }
}

pub spec fn has_no_chord<R: Relation>(graph: Graph<R>, moves: [Move]) -> Bool {
  every index in 0..graph.edges.size { not is_chord(graph, moves, index) }
}

// Returns what the moves compose to.
pub spec fn effect<R: Relation>(graph: Graph<R>, moves: [Move]) -> R {
  last = moves.last() else return R.identity()
  effect(graph, moves[..moves.size - 1]).followed_by(relation_of(graph, last))
}

// Whether the value of one node, followed by a relation, is the value of another.
pub spec fn leads_to<R: Relation>(values: [R], from: Int, relation: R, to: Int) -> Bool {
  values.get(from) is some(start)
    and values.get(to) is some(end)
    and start.followed_by(relation) == end
}

pub spec fn is_satisfied<R: Relation>(graph: Graph<R>, values: [R], index: Int) -> Bool {
  graph.edges.get(index) is some(edge) and leads_to(values, edge.from, edge.relation, edge.to)
}

pub spec fn are_satisfied<R: Relation>(graph: Graph<R>, values: [R], moves: [Move]) -> Bool {
  every move in moves { is_satisfied(graph, values, move.edge) }
}

pub spec fn satisfy_chosen<R: Relation>(graph: Graph<R>, values: [R], is_chosen: [Bool]) -> Bool {
  values.size == graph.node_count() and every index in 0..is_chosen.size {
    if is_chosen[index] { is_satisfied(graph, values, index) }
  }
}

// Whether the values satisfy every edge, except perhaps that one.
pub spec fn satisfy_the_rest<R: Relation>(graph: Graph<R>, values: [R], spared: Int) -> Bool {
  values.size == graph.node_count()
    and every index in 0..graph.edges.size { index == spared or is_satisfied(graph, values, index) }
}

// Whether some values satisfy all of the other edges.
pub spec fn is_culprit<R: Relation>(graph: Graph<R>, index: Int) -> Bool {
  0 <= index < graph.edges.size and any values: [R] { satisfy_the_rest(graph, values, index) }
}

pub proof fn routes_join<R: Relation>(
  graph: Graph<R>,
  from: Int,
  first: [Move],
  middle: Int,
  second: [Move],
  to: Int,
) {
  require is_route(graph, from, first, middle), is_route(graph, middle, second, to)
  claim is_route(graph, from, first + second, to)
  claim if is_lawful<R>() {
    effect(graph, first + second) == effect(graph, first).followed_by(effect(graph, second))
  } by {
    effects_join(graph, first, second)
  }
}

pub proof fn route_splits<R: Relation>(
  graph: Graph<R>,
  from: Int,
  moves: [Move],
  to: Int,
  at: Int,
) {
  require is_route(graph, from, moves, to), 0 <= at <= moves.size

  spec middle = if at < moves.size { Int(graph.start(moves[at])) } else { to }

  claim is_route(graph, from, moves[..at], middle) and is_route(graph, middle, moves[at..], to)
  claim if is_lawful<R>() {
    effect(graph, moves) == effect(graph, moves[..at]).followed_by(effect(graph, moves[at..]))
  } by {
    effects_join(graph, moves[..at], moves[at..])
  }
}

pub proof fn route_reverses<R: Relation>(graph: Graph<R>, from: Int, moves: [Move], to: Int) {
  require is_route(graph, from, moves, to)
  claim is_route(graph, to, backward(moves), from)
  claim if is_lawful<R>() {
    effect(graph, backward(moves)) == effect(graph, moves).undone()
  } by {
    effect_reverses(graph, moves)
  }
}

pub proof fn one_move<R: Relation>(graph: Graph<R>, move: Move) {
  require move.edge < graph.edges.size
  claim is_route(graph, graph.start(move), [move], graph.end(move))
  claim if is_lawful<R>() { effect(graph, [move]) == relation_of(graph, move) }
}

proof fn effects_join<R: Relation>(graph: Graph<R>, first: [Move], second: [Move]) {
  require is_lawful<R>()
  decreases second.size
  claim effect(graph, first + second) == effect(graph, first).followed_by(effect(graph, second))

  if second.last() is some(last) {
    regroups(
      effect(graph, first),
      effect(graph, second[..second.size - 1]),
      relation_of(graph, last),
    )
    effects_join(graph, first, second[..second.size - 1])
  }
}

proof fn effect_reverses<R: Relation>(graph: Graph<R>, moves: [Move]) {
  require is_lawful<R>(), every move in moves { move.edge < graph.edges.size }
  decreases moves.size
  claim effect(graph, backward(moves)) == effect(graph, moves).undone()

  if moves.last() is some(last) {
    rest = moves[..moves.size - 1]
    effect_reverses(graph, rest)
    prove backward(moves) == [last.reversed()] + backward(rest)
    effects_join(graph, [last.reversed()], backward(rest))
    one_move(graph, last.reversed())
    inverse_of_both(effect(graph, rest), relation_of(graph, last))
    inverts(graph.edges[last.edge].relation)
  }
}

// It makes no difference which way an edge is crossed.
pub proof fn move_is_satisfied<R: Relation>(graph: Graph<R>, values: [R], move: Move) {
  require is_lawful<R>(), move.edge < graph.edges.size
  claim is_satisfied(graph, values, move.edge)
    == leads_to(values, graph.start(move), relation_of(graph, move), graph.end(move))

  edge = graph.edges[move.edge]
  if values.get(edge.from) is some(start) and values.get(edge.to) is some(end) {
    undoes(start, edge.relation)
    undoes(end, edge.relation)
  }
}

pub proof fn route_carries_values<R: Relation>(
  graph: Graph<R>,
  values: [R],
  from: Int,
  moves: [Move],
  to: Int,
) {
  require is_lawful<R>(), values.size == graph.node_count()
  require is_route(graph, from, moves, to), are_satisfied(graph, values, moves)
  decreases moves.size
  claim leads_to(values, from, effect(graph, moves), to)

  if moves.last() is some(last) {
    rest = moves[..moves.size - 1]
    route_carries_values(graph, values, from, rest, graph.start(last))
    move_is_satisfied(graph, values, last)
    regroups(values[from], effect(graph, rest), relation_of(graph, last))
  }
}

// If all but one of a route's moves are satisfied, that one decides whether the whole route is.
pub proof fn one_move_decides<R: Relation>(
  graph: Graph<R>,
  values: [R],
  from: Int,
  way_in: [Move],
  move: Move,
  way_out: [Move],
  to: Int,
) {
  require move.edge < graph.edges.size, values.size == graph.node_count()
  require is_route(graph, from, way_in, graph.start(move)),
    is_route(graph, graph.end(move), way_out, to)
  require if is_lawful<R>() {
    are_satisfied(graph, values, way_in) and are_satisfied(graph, values, way_out)
  }

  claim is_route(graph, from, way_in + [move] + way_out, to)
  claim if is_lawful<R>() {
    leads_to(values, from, effect(graph, way_in + [move] + way_out), to)
      == is_satisfied(graph, values, move.edge)
  }

  routes_join(graph, from, way_in, graph.start(move), [move], graph.end(move))
  if is_lawful<R>() {
    route_carries_values(graph, values, from, way_in, graph.start(move))
    route_carries_values(graph, values, graph.end(move), way_out, to)
    move_is_satisfied(graph, values, move)
    regroups(values[from], effect(graph, way_in), relation_of(graph, move))
    regroups(values[from], effect(graph, way_in + [move]), effect(graph, way_out))
    cancels(
      values[graph.start(move)].followed_by(relation_of(graph, move)),
      values[graph.end(move)],
      effect(graph, way_out),
    )
  }
}

// Two routes between the same nodes make a loop, which changes nothing exactly when they agree.
pub proof fn out_and_back<R: Relation>(
  graph: Graph<R>,
  from: Int,
  out: [Move],
  back: [Move],
  to: Int,
) {
  require is_route(graph, from, out, to), is_route(graph, from, back, to), out.size + back.size > 0
  claim is_loop(graph, out + backward(back))
  claim if is_lawful<R>() {
    (effect(graph, out + backward(back)) == R.identity())
      == (effect(graph, out) == effect(graph, back))
  }

  route_reverses(graph, from, back, to)
  if is_lawful<R>() {
    come_to_nothing(effect(graph, out), effect(graph, back).undone())
    inverts(effect(graph, back))
  }
}

pub proof fn part_is_route<R: Relation>(graph: Graph<R>, moves: [Move], first: Int, last: Int) {
  require is_loop(graph, moves), 0 <= first <= last < moves.size
  claim is_route(graph, graph.start(moves[first]), moves[first..last], graph.start(moves[last]))
}

// A route can take the place of a part of a loop that it agrees with.
pub proof fn part_is_replaced<R: Relation>(
  graph: Graph<R>,
  moves: [Move],
  first: Int,
  last: Int,
  route: [Move],
) {
  require is_twisted(graph, moves), 0 <= first <= last < moves.size
  require is_route(graph, graph.start(moves[first]), route, graph.start(moves[last]))
  require if is_lawful<R>() { effect(graph, route) == effect(graph, moves[first..last]) }
  claim is_twisted(graph, moves[..first] + route + moves[last..])

  home = graph.start(moves[0])
  (from, to) = (graph.start(moves[first]), graph.start(moves[last]))
  route_splits(graph, home, moves, home, last)
  route_splits(graph, home, moves[..last], to, first)
  routes_join(graph, home, moves[..first], from, route, to)
}

pub proof fn twisted_loop_is_violated<R: Relation>(graph: Graph<R>, values: [R], moves: [Move]) {
  require is_lawful<R>(), is_twisted(graph, moves), values.size == graph.node_count()
  claim not are_satisfied(graph, values, moves)

  home = graph.start(moves[0])
  if are_satisfied(graph, values, moves) {
    route_carries_values(graph, values, home, moves, home)
    changes_nothing(values[home], effect(graph, moves))
  }
}

pub proof fn culprit_is_on_loop<R: Relation>(graph: Graph<R>, moves: [Move], culprit: Int) {
  require is_lawful<R>(), is_twisted(graph, moves), is_culprit(graph, culprit)
  claim any move in moves { move.edge == culprit }

  prove every values: [R] {
    if satisfy_the_rest(graph, values, culprit) {
      any move in moves { move.edge == culprit }
    }
  } by {
    twisted_loop_is_violated(graph, values, moves)
  }
}

// Visiting a node twice would be a shortcut of no moves.
pub proof fn taut_loop_is_simple<R: Relation>(graph: Graph<R>, moves: [Move]) {
  require is_taut(graph, moves)
  claim is_simple(graph, moves)

  prove every last in 0..moves.size {
    every first in 0..last {
      not is_route(graph, graph.start(moves[first]), [], graph.start(moves[last]))
    }
  }
}

pub proof fn shortest_loop_is_taut<R: Relation>(graph: Graph<R>, moves: [Move]) {
  require is_lawful<R>(),
    is_twisted(graph, moves),
    is_shortest(graph, moves),
    moves.size <= Size.max_items()
  claim is_taut(graph, moves)

  prove every route: [Move] {
    every first in 0..moves.size {
      every last in 0..moves.size {
        if is_route(graph, graph.start(moves[first]), route, graph.start(moves[last])) {
          route.size >= min((last - first).abs(), moves.size - (last - first).abs())
        }
      }
    }
  } by {
    shortest_has_no_shortcut(graph, moves, first, last, route)
  }
}

// A shortcut would split a contradictory loop into two shorter ones, of which one is contradictory.
proof fn shortest_has_no_shortcut<R: Relation>(
  graph: Graph<R>,
  moves: [Move],
  first: Int,
  last: Int,
  route: [Move],
) {
  require is_lawful<R>(),
    is_twisted(graph, moves),
    is_shortest(graph, moves),
    moves.size <= Size.max_items()
  require 0 <= first < moves.size, 0 <= last < moves.size
  require is_route(graph, graph.start(moves[first]), route, graph.start(moves[last]))
  decreases if first <= last { 0 } else { 1 }
  claim route.size >= min((last - first).abs(), moves.size - (last - first).abs())

  (from, to) = (graph.start(moves[first]), graph.start(moves[last]))
  if first > last {
    shortest_has_no_shortcut(graph, moves, last, first, backward(route))
  } else if route.size < min(last - first, moves.size - (last - first)) {
    part = moves[first..last]
    if effect(graph, route) == effect(graph, part) {
      part_is_replaced(graph, moves, first, last, route)
    } else {
      out_and_back(graph, from, route, part, to)
    }
  }
}
