// The whole search, from a graph to either its values or a contradictory loop.
//
// This is `solve`'s way in. Its steps have `proved require` lines, so they have to stay `internal`:
// one on a `pub` function would be proved again by each program that imports the package.

import ../../relation { Relation, is_lawful }
import ../forest { Forest, agrees }
import ../graph { Graph, Move }
import ../routes {
  has_no_chord, is_culprit, is_shortest, is_simple, is_taut, is_twisted, shortest_loop_is_taut,
  taut_loop_is_simple,
}
import ../turning { starts_at_earliest_edge }
import ./chords { without_chords }
import ./culprits { find_culprits }
import ./loops { first_survey, shortened, shortest_loop_through_culprit }
import ./shortcuts { most_stops, without_shortcuts }

pub type Finding<R: Relation> = agreement(Forest<R>) | conflict(Conflict)

pub data Conflict { moves: List<Move>, culprits: List<Size> }

pub fn examine<R: Relation>(graph: Graph<R>) -> Finding<R> {
  claim if result is :agreement(forest) {
    forest.spans(graph)
      and (every node, place in forest.places { place.root <= node })
      and every edge in graph.edges { agrees(forest.places, edge.from, edge.relation, edge.to) }
  }

  claim if result is :conflict(Conflict { moves, .. }) {
    is_twisted(graph, moves)
      and is_simple(graph, moves)
      and starts_at_earliest_edge(moves)
      and if moves.size <= most_stops { is_taut(graph, moves) }
  }

  claim if is_lawful<R>() and result is :conflict(Conflict { culprits, .. }) {
    (every index in 0..graph.edges.size { culprits.has(index) == is_culprit(graph, index) })
      and (every culprit in culprits { culprit < graph.edges.size })
      and every at in 1..culprits.size { culprits[at - 1] < culprits[at] }
  }

  claim if is_lawful<R>() and result is :conflict(Conflict { moves, culprits }) {
    if culprits.size > 0 {
      is_shortest(graph, moves) and is_taut(graph, moves)
    } else {
      moves.size <= most_stops or has_no_chord(graph, moves)
    }
  }

  forest = Forest.new(graph)
  violated = forest.first_violated(graph) else return :agreement(forest)
  survey = first_survey(graph, forest, violated)
  culprits = find_culprits(graph, survey)
  short = if culprits.first() is some(culprit) {
    shortest_loop_through_culprit(graph, culprit)
  } else {
    without_chords(graph, shortened(graph, survey))
  }

  moves = without_shortcuts(graph, short)
  proof {
    if moves.size <= most_stops { taut_loop_is_simple(graph, moves) }
    if is_lawful<R>() and culprits.size > 0 { shortest_loop_is_taut(graph, moves) }
  }

  :conflict(Conflict { moves, culprits })
}
