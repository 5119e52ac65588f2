// Finds the edges whose removal alone would restore consistency, in one pass over the graph.
//
// Such an edge is on every contradictory loop, so it's on the surveyed one. Removing the loop's
// last edge works if no other edge is violated. Removing the edge after some stop frees the trees
// of all the later stops, whose values can then be shifted together by one relation. That works if
// one shift mends every violated edge, and breaks no other.

import ../relation { Relation }
import ./graph { Graph }
import ./loops { Crossing, Survey }

// Returns their positions, in order.
pub fn find_culprits<R: Relation>(graph: Graph<R>, survey: Survey<R>) -> List<Size> {
  proved require survey.is_of(graph)
  claim every culprit in result { culprit < graph.edges.size }

  moves = survey.moves

  // At each stop, the number of satisfied crossings that start there, less those that end there.
  var opened = List.filled(moves.size, 0), violated = List<Crossing>()
  for edge in 0..graph.edges.size {
    crossing = survey.crossing(graph, edge)
    if crossing.is_satisfied {
      opened[crossing.first_stop] += 1
      opened[crossing.last_stop] -= 1
    } else {
      violated.push(crossing)
    }
  }

  var culprits = List<Size>()
  if violated.size == 1 { culprits.push(violated[0].move.edge) }

  mendable = mendable_stops(graph, survey, violated)
  var spanning = 0
  for stop, move in moves {
    spanning += opened[stop]

    // The loop's own edge is always one of those that span the gap after this stop.
    if mendable.start <= stop < mendable.end and spanning == 1 { culprits.push(move.edge) }
  }

  culprits.sorted()
}

data Stops { start: Size, end: Size }

// Returns the stops after which one shift would mend all of these crossings.
fn mendable_stops<R: Relation>(graph: Graph<R>, survey: Survey<R>, violated: [Crossing]) -> Stops {
  var stops = Stops { start: 0, end: survey.moves.size }, common_shift: R? = none
  for crossing in violated {
    shift = survey.shift_to_mend(graph, crossing)
    if common_shift is some(earlier) and earlier != shift { return Stops { start: 0, end: 0 } }
    common_shift = shift
    stops.start = max(stops.start, crossing.first_stop)
    stops.end = min(stops.end, crossing.last_stop)
  }

  stops
}
