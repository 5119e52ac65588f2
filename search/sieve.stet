// Chooses the edges to keep, and values that satisfy just those.
//
// Like findings.stet, this is a way in to the search, so its `pub` functions have no
// `proved require`.

import ../relation { Relation }
import ./forest { Forest, Place }
import ./graph { Graph }
import ./guess { Guess, first_guess }
import ./swaps { swapped }
import ./tour { Tour }
import ./votes { cast_votes, find_blocs }

pub data Choice<R: Relation> { places: List<Place<R>>, is_kept: List<Bool> }

// Returns none if the trusted edges contradict each other.
pub fn choose<R: Relation>(graph: Graph<R>, is_trusted: [Bool]) -> Choice<R>? {
  require is_trusted.size == graph.edges.size

  forest = Forest.new(graph)
  if forest.first_violated(graph) is none {
    return Choice { places: forest.places, is_kept: List.filled(graph.edges.size, true) }
  }

  first = first_guess(graph, is_trusted, forest)
  if not first.keeps_all(is_trusted) { return none }
  guess = settled(graph, is_trusted, first)

  // The kept edges join all that the whole graph does, so each node stays in the same piece.
  places = List.filled_by(graph.node_count(), node => Place {
    ..forest.places[node],
    value: guess.values[node],
  })

  Choice { places, is_kept: guess.is_kept }
}

// Swaps outvoted edges for their voters, until there are none.
fn settled<R: Relation>(graph: Graph<R>, is_trusted: [Bool], take first: Guess<R>) -> Guess<R> {
  var guess = first
  loop {
    tour = Tour.new(graph, guess.is_kept)
    votes = cast_votes(graph, is_trusted, guess, tour)
    blocs = find_blocs(tour, votes)
    if blocs.is_empty() { return guess }

    next = swapped(graph, is_trusted, guess, tour, votes, blocs)
    if next.aside_count() >= guess.aside_count() or not next.keeps_all(is_trusted) { give_up() }
    guess = next
  }
}

// Stops a search that has met what the laws rule out.
pub fn give_up() -> never {
  panic("the relation breaks one of its laws: try relation.broken_law")
}
