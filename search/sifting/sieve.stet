// Chooses the edges to keep, and values that satisfy just those.
//
// Like findings.stet, this is a way in to the search, so its `pub` functions have no
// `proved require`.

import ../../relation { Relation, is_lawful, law_is_broken }
import ../forest { Forest, Place, agrees, tree_stays_inside }
import ../graph { Graph }
import ../routes { satisfy_chosen }
import ./blocs { find_blocs }
import ./evidence { Evidence }
import ./guess { Guess }
import ./kept { are_even, can_agree, includes, is_settled, joins_pieces }
import ./rounds { is_round }
import ./swaps { swapped }
import ./tour { Tour }
import ./trees { first_guess }

// If the edges all agree, there's nothing to explain, and no evidence.
pub data Choice<R: Relation> { places: List<Place<R>>, is_kept: List<Bool>, evidence: Evidence<R>? }

// Whether each node has the first node of its piece as its root, and the values satisfy the kept
// edges.
pub spec fn Choice.fits(self, graph: Graph<R>) -> Bool {
  @places.size == graph.node_count()
    and @is_kept.size == graph.edges.size
    and (every node, place in @places {
      place.root <= node and @places[place.root].root == place.root
    })
    and every index, edge in graph.edges {
      @places[edge.from].root == @places[edge.to].root
        and if @is_kept[index] { agrees(@places, edge.from, edge.relation, edge.to) }
    }
}

// Whether a chain of kept edges joins each node to its root.
pub spec fn Choice.is_joined(self, graph: Graph<R>) -> Bool {
  every marks: [Size] {
    if are_even(graph, marks, @is_kept) {
      every node, place in @places { marks.get(place.root) == marks.get(node) }
    }
  }
}

// Returns none if the trusted edges contradict each other.
pub fn choose<R: Relation>(take graph: Graph<R>, is_trusted: [Bool]) -> Choice<R>? {
  require is_trusted.size == graph.edges.size
  claim if result is some(choice) { choice.fits(graph) and includes(choice.is_kept, is_trusted) }
  claim if result is some(choice) {
    if choice.evidence is some(evidence) {
      evidence.is_about(graph, is_trusted, choice.is_kept)
    } else {
      every is_kept in choice.is_kept { is_kept }
    }
  }

  claim if is_lawful<R>() and result is some(choice) {
    can_agree(graph, choice.is_kept)
      and is_settled(graph, is_trusted, choice.is_kept)
      and choice.is_joined(graph)
  }

  claim if is_lawful<R>() and result is none { not can_agree(graph, is_trusted) }

  forest = Forest.new(graph)
  if forest.first_violated(graph) is none {
    is_kept = List.filled(graph.edges.size, true)
    proof if is_lawful<R>() {
      prove satisfy_chosen(graph, forest.values(), is_kept)
      roots_are_joined(graph, forest, is_kept)
    }

    return Choice { places: forest.places, is_kept, evidence: none }
  }

  first = first_guess(graph, is_trusted, forest)
  if not first.keeps_all(is_trusted) { return none }
  (guess, tour) = settled(graph, is_trusted, first)

  // The kept edges join all that the whole graph does, so each node stays in the same piece.
  places = List.filled_by(graph.node_count(), node => Place {
    root: forest.places[node].root,
    value: guess.values[node],
  })

  proof if is_lawful<R>() {
    prove satisfy_chosen(graph, guess.values, guess.is_kept)
    roots_are_joined(graph, forest, guess.is_kept)
  }

  evidence = Evidence.new(graph, guess, tour)
  Choice { places, is_kept: guess.is_kept, evidence }
}

// Swaps outvoted edges for their voters, until there are none.
fn settled<R: Relation>(
  graph: Graph<R>,
  is_trusted: [Bool],
  take first: Guess<R>,
) -> (Guess<R>, Tour) {
  proved require first.is_of(graph), includes(first.is_kept, is_trusted)
  proved require if is_lawful<R>() { joins_pieces(graph, first.is_kept) }
  claim is_round(graph, result.0, result.1) and result.1.is_trusted == is_trusted
  claim includes(result.0.is_kept, is_trusted)
  claim if is_lawful<R>() {
    joins_pieces(graph, result.0.is_kept) and is_settled(graph, is_trusted, result.0.is_kept)
  }

  var guess = first
  loop {
    // Every round keeps the trusted edges, and leaves each piece in one part.
    invariant guess.is_of(graph) and includes(guess.is_kept, is_trusted)
    invariant if is_lawful<R>() { joins_pieces(graph, guess.is_kept) }
    decreases guess.aside_count()

    tour = Tour.new(graph, guess.is_kept, is_trusted)
    blocs = find_blocs(graph, guess, tour)
    if blocs.is_empty() { return (guess, tour) }

    next = swapped(graph, guess, tour, blocs)
    if next.aside_count() >= guess.aside_count() or not next.keeps_all(is_trusted) {
      law_is_broken<R>()
    }

    guess = next
  }
}

proof fn roots_are_joined<R: Relation>(graph: Graph<R>, forest: Forest<R>, is_kept: [Bool]) {
  require forest.spans(graph), joins_pieces(graph, is_kept)
  claim every marks: [Size] {
    every node, place in forest.places {
      if are_even(graph, marks, is_kept) { marks.get(place.root) == marks.get(node) }
    }
  } by {
    tree_stays_inside(graph, forest, marks.map(mark => mark == marks[node]), node)
  }
}
