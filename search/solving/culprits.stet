// Finds the edges whose removal alone would restore consistency, in one pass over the graph.
//
// Such an edge is on every contradictory loop, so it's on the surveyed one. Removing the loop's
// last edge works if no other edge is violated. Removing the edge after some stop frees the trees
// of all the later stops, whose values can then be shifted together by one relation. That works if
// one shift mends every violated edge, and breaks no other.

part proofs/counting, proofs/shifting

import ../../relation { Relation, is_lawful }
import ../graph { Graph }
import ../routes { is_culprit }
import ../shifts { mending_shift, shift_to_mend }
import ./loops { Crossing, Survey }

// Returns their positions, in order.
internal fn find_culprits<R: Relation>(graph: Graph<R>, survey: Survey<R>) -> List<Size> {
  proved require survey.is_of(graph)
  claim every culprit in result { culprit < graph.edges.size }
  claim if is_lawful<R>() {
    every index in 0..graph.edges.size { result.has(index) == is_culprit(graph, index) }
  }

  claim if is_lawful<R>() {
    every at in 1..result.size { result[at - 1] < result[at] }
  }

  moves = survey.moves
  (opened, violated) = tally(graph, survey)
  var culprits = List<Size>()
  if violated.size == 1 { culprits.push(violated[0].move.edge) }
  proof if is_lawful<R>() { lone_violation_is_a_culprit(graph, survey, violated) }

  mendable = mendable_stops(graph, survey, violated)
  var spanning = 0
  for stop, move in moves {
    invariant spanning == spanning_count(graph, survey, graph.edges.size, stop - 1)
    invariant if is_lawful<R>() { are_culprits_before(graph, survey, stop, culprits) }

    spanning += opened[stop]

    // The loop's own edge is always one of those that span the gap after this stop.
    is_freed = mendable.start <= stop < mendable.end and spanning == 1
    proof if is_lawful<R>() {
      one_more_stop(graph, survey, violated, stop, is_freed, culprits)
    }

    if is_freed { culprits.push(move.edge) }
  }

  proof if is_lawful<R>() { all_are_found(graph, survey, culprits) }
  culprits.sorted()
}

// Returns the number of satisfied crossings that start at each stop, less those that end there, and
// the crossings that are violated.
fn tally<R: Relation>(graph: Graph<R>, survey: Survey<R>) -> (List<Int>, List<Crossing>) {
  proved require survey.is_of(graph)
  claim are_opened(graph, survey, graph.edges.size, result.0)
    and are_violated(graph, survey, graph.edges.size, result.1)

  var opened = List.filled(survey.moves.size, 0), violated = List<Crossing>()
  for edge in 0..graph.edges.size {
    invariant are_opened(graph, survey, edge, opened)
      and are_violated(graph, survey, edge, violated)

    crossing = survey.crossing(graph, edge)
    if crossing.is_satisfied {
      opened[crossing.first_stop] += 1
      opened[crossing.last_stop] -= 1
    } else {
      violated.push(crossing)
    }
  }

  (opened, violated)
}

data Stretch { start: Size, end: Size }

// Returns the stops after which one shift would mend all of these crossings.
fn mendable_stops<R: Relation>(
  graph: Graph<R>,
  survey: Survey<R>,
  violated: [Crossing],
) -> Stretch {
  proved require survey.is_of(graph),
    every crossing in violated { survey.is_crossing(graph, crossing) }
  claim if is_lawful<R>() {
    every stop in 0..survey.moves.size {
      (result.start <= stop < result.end) == one_shift_mends(graph, survey, violated, stop)
    }
  }

  var stops = Stretch { start: 0, end: survey.moves.size }, common_shift: R? = none
  for at, crossing in violated {
    invariant (common_shift is none) == (at == 0)
    invariant if is_lawful<R>() {
      every done in 0..at {
        common_shift == mending_shift(graph, survey.forest.values(), violated[done].move)
      }
    }

    invariant every stop in 0..survey.moves.size {
      (stops.start <= stop < stops.end)
        == every done in 0..at { violated[done].first_stop <= stop < violated[done].last_stop }
    }

    start = survey.forest.places[graph.start(crossing.move)].value
    end = survey.forest.places[graph.end(crossing.move)].value
    shift = shift_to_mend(graph, crossing.move, start, end)
    if common_shift is some(earlier) and earlier != shift { return Stretch { start: 0, end: 0 } }
    common_shift = shift
    stops.start = max(stops.start, crossing.first_stop)
    stops.end = min(stops.end, crossing.last_stop)
  }

  stops
}
