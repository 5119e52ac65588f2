// Chooses the edges to keep, and values that satisfy just those.
//
// Like findings.stet, this is a way in to the search, so its `pub` functions have no
// `proved require`.

import ../relation { Relation }
import ./forest { Forest, Place }
import ./graph { Graph }
import ./guess { first_guess }

pub data Choice<R: Relation> { places: List<Place<R>>, is_kept: List<Bool> }

// Returns none if the trusted edges contradict each other.
pub fn choose<R: Relation>(graph: Graph<R>, is_trusted: [Bool]) -> Choice<R>? {
  require is_trusted.size == graph.edges.size

  forest = Forest.new(graph)
  if forest.first_violated(graph) is none {
    return Choice { places: forest.places, is_kept: List.filled(graph.edges.size, true) }
  }

  guess = first_guess(graph, is_trusted)
  if not guess.keeps_all(is_trusted) { return none }

  // The kept edges join all that the whole graph does, so each node stays in the same piece.
  places = List.filled_by(graph.node_count(), node => Place {
    ..forest.places[node],
    value: guess.values[node],
  })

  Choice { places, is_kept: guess.is_kept }
}

// Stops a search that has met what the laws rule out.
pub fn give_up() -> never {
  panic("the relation breaks one of its laws: try relation.broken_law")
}
