// Says why an edge was set aside, from what's left when the search has settled.
//
// Like findings.stet, this is a way in to the search, so its `pub` functions have no
// `proved require`.

part proofs/reasons, proofs/rivals

import ../../edge { are_rising }
import ../../relation { Relation, is_lawful, law_is_broken }
import ../graph { Graph, Move }
import ../routes { is_simple, is_twisted }
import ../turning { from_earliest_edge, loop_turns, starts_at_earliest_edge }
import ../ways_back { no_twist_is_shorter, stay_among }
import ./detours { shortest_way_back }
import ./guess { Guess }
import ./kept { can_agree, joins_pieces }
import ./rounds { is_round }
import ./tour { Tour }
import ./ways { Way, are_ways, kept_ways }

pub type Evidence<R: Relation> {
  pub readonly graph: Graph<R>,
  pub readonly guess: ProofOnly<Guess<R>>,
  tour: Tour,
  ways: List<List<Way>>,
}
  claim is_round(@graph, @guess, @tour) and are_ways(@graph, @guess.is_kept, @ways)
  claim if is_lawful<R>() { joins_pieces(@graph, @guess.is_kept) }

internal fn Evidence.new(take graph: Graph<R>, guess: Guess<R>, take tour: Tour) -> Evidence<R> {
  proved require is_round(graph, guess, tour)
  proved require if is_lawful<R>() { joins_pieces(graph, guess.is_kept) }
  claim result.is_about(graph, tour.is_trusted, guess.is_kept)

  ways = kept_ways(graph, guess.is_kept)
  Evidence { graph, guess: proof_only(guess), tour, ways }
}

pub spec fn Evidence.is_about(self, graph: Graph<R>, is_trusted: [Bool], is_kept: [Bool]) -> Bool {
  identical(@graph, graph) and @tour.is_trusted == is_trusted and @guess.is_kept == is_kept
}

// Returns a shortest contradictory loop of a set-aside edge and kept ones. ways_back.stet says
// why this isn't the search that `solve` uses.
pub fn Evidence.shortest_loop_among_kept(self, aside: Size) -> List<Move> {
  require aside < @graph.edges.size
  claim is_simple(@graph, result)
    and starts_at_earliest_edge(result)
    and stay_among(@guess.is_kept, aside, result)
  claim if not @guess.is_kept[aside] { is_twisted(@graph, result) }
  claim if is_lawful<R>() {
    every other: [Move] {
      if is_twisted(@graph, other) and stay_among(@guess.is_kept, aside, other) {
        result.size <= other.size and any move in other { move.edge == aside }
      }
    }
  }

  across = Move { edge: aside, is_backward: false }
  way_back =
    shortest_way_back(@graph, proof_only(@guess.is_kept), @ways, across) else law_is_broken<R>()

  proof {
    way_back_closes_a_loop(@graph, @guess, across, way_back)
    if is_lawful<R>() {
      no_twist_is_shorter(@graph, @guess.values, @guess.is_kept, across, way_back.size)
    }
  }

  around = [across] + way_back
  moves = from_earliest_edge(around)
  proof loop_turns(@graph, around, moves)

  moves
}

// Returns the untrusted kept edges that could have gone in place of a set-aside one, in order. Each
// is the only tie of a loose branch that the edge enters or leaves.
pub fn Evidence.rivals(self, aside: Size) -> List<Size> {
  require aside < @graph.edges.size
  claim are_rising(result, @graph.edges.size)
  claim if is_lawful<R>() and not @guess.is_kept[aside] {
    every index in 0..@graph.edges.size {
      result.has(index) == is_rival(@graph, @tour.is_trusted, @guess.is_kept, aside, index)
    }
  }

  (from, to) = (@tour.times[@graph.edges[aside].from], @tour.times[@graph.edges[aside].to])
  var rivals = @lone_ties(from, to) + @lone_ties(to, from)
  rivals.sort()
  rivals.dedup()
  proof if is_lawful<R>() and not @guess.is_kept[aside] {
    prove every index in 0..@graph.edges.size {
      rivals.has(index) == is_rival(@graph, @tour.is_trusted, @guess.is_kept, aside, index)
    } by {
      rivals_are_lone_ties(@graph, @guess, @tour, aside, index)
    }
  }

  rivals
}

pub spec fn is_rival<R: Relation>(
  graph: Graph<R>,
  is_trusted: [Bool],
  is_kept: [Bool],
  aside: Size,
  index: Size,
) -> Bool {
  aside < is_kept.size
    and is_kept.get(index) == true
    and is_trusted.get(index) == false
    and can_agree(graph, is_kept.with_item_at(aside, true).with_item_at(index, false))
}

// Returns the tie of each loose branch that has just one, and holds one time but not the other.
fn Evidence.lone_ties(self, inside: Size, outside: Size) -> List<Size> {
  proved require inside < @tour.visits.size
  claim every index in result { index < @graph.edges.size }
  claim every index: Size {
    result.has(index) == is_lone_tie(@tour, inside, outside, index)
  }

  var ties = List<Size>(), next = @tour.nearest(inside)
  while next is some(branch) and not @tour.holds(branch, outside) {
    invariant @tour.is_climbing(inside, next) and every index in ties {
      index < @graph.edges.size and is_lone_tie(@tour, inside, outside, index)
    }

    invariant every other in 0..@tour.visits.size {
      if @tour.has_climbed(inside, next, other) and lone_tie_of(@tour, other) is some(index) {
        ties.has(index)
      }
    }

    decreases next else -1

    if @tour.tie_count(branch) == 1 and @tour.visits[branch].arrival is some(move) {
      ties.push(move.edge)
    }

    next = @tour.above[branch]
  }

  ties
}
