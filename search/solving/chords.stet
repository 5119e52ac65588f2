// Rules out every shortcut of one edge, in two passes over the edges however many there are.
//
// The narrowest violated edge between two stops closes a contradictory loop, and each edge that
// spans less of that is satisfied. So any way forward between its ends will do, and one that always
// leaps as far as it can passes no edge that it could have taken instead.

part proofs/leaps

import ../../relation { Relation }
import ../graph { Graph, Move }
import ../routes { has_no_chord, is_simple, is_twisted }
import ./loops { Crossing, Survey }

// Returns a contradictory loop through some of the survey's stops.
internal fn without_chords<R: Relation>(graph: Graph<R>, survey: Survey<R>) -> List<Move> {
  proved require survey.is_of(graph)
  claim is_twisted(graph, result) and is_simple(graph, result) and result.size <= survey.moves.size
  claim has_no_chord(graph, result)

  closing = narrowest_violated(graph, survey)
  leaps = longest_leaps(graph, survey, closing.last_stop)
  var route = List<Move>(), stop = closing.first_stop
  while stop < closing.last_stop {
    invariant closing.first_stop <= stop <= closing.last_stop
    invariant is_leaping(graph, survey, leaps, closing.first_stop, route, stop)
    decreases closing.last_stop - stop

    proof one_more_leap(graph, survey, leaps, closing.first_stop, route, stop)
    route.push(leaps[stop].move)
    stop = leaps[stop].landing
  }

  proof leaps_close_a_twist(graph, survey, leaps, closing, route)
  proof leaps_leave_no_chord(graph, survey, leaps, closing, route)
  route + [closing.move.reversed()]
}

// Returns the edge as a crossing, if both of its ends are stops.
fn between_stops<R: Relation>(graph: Graph<R>, survey: Survey<R>, index: Size) -> Crossing? {
  proved require survey.is_of(graph), index < graph.edges.size
  claim (result is not none) == joins_stops(graph, survey, index)
  claim if result is some(crossing) {
    survey.is_crossing(graph, crossing) and crossing.move.edge == index
  }

  edge = graph.edges[index]
  if not survey.is_stop(graph, edge.from) or not survey.is_stop(graph, edge.to) { return none }
  survey.crossing(graph, index)
}

fn narrowest_violated<R: Relation>(graph: Graph<R>, survey: Survey<R>) -> Crossing {
  proved require survey.is_of(graph)
  claim is_narrowest_violated(graph, survey, result)

  proof last_edge_is_violated(graph, survey)
  var narrowest = survey.crossing(graph, survey.moves[survey.moves.size - 1].edge)
  for index in 0..graph.edges.size {
    // Needed for an importer's release: see search/README.md.
    invariant is_narrowest_so_far(graph, survey, index, narrowest)

    crossing = between_stops(graph, survey, index) else continue
    if not crossing.is_satisfied and crossing.span() < narrowest.span() { narrowest = crossing }
  }

  narrowest
}

// A satisfied move from one stop to a later one.
data Leap { move: Move, landing: Size }

// Returns, for each stop before the last, the leap that lands furthest on without passing that one.
fn longest_leaps<R: Relation>(graph: Graph<R>, survey: Survey<R>, last: Size) -> List<Leap> {
  proved require survey.is_of(graph), last < survey.moves.size
  claim result.size == last and are_leaps(graph, survey, result)
  claim are_longest(graph, survey, result)

  var leaps = List.filled_by(last, stop => Leap { move: survey.moves[stop], landing: stop + 1 })
  for index in 0..graph.edges.size {
    invariant leaps.size == last and are_leaps(graph, survey, leaps)

    Crossing { move, first_stop, last_stop, is_satisfied } =
      between_stops(graph, survey, index) else continue

    if is_satisfied and first_stop < last_stop <= last and last_stop > leaps[first_stop].landing {
      leaps[first_stop] = Leap { move, landing: last_stop }
    }
  }

  leaps
}
