// Says when a loose branch's ties are outvoted, and shows that if none are, the search is over.
//
// Removing the kept edges between two nodes frees something only if they're the ties of a loose
// branch, whose values can then be shifted together by one relation. Each set-aside edge that
// enters the branch votes for the shift that would satisfy it. The ties are outvoted if one shift
// has more votes than there are ties.

part proofs/outvoting

import ../../relation { Relation, is_lawful }
import ../graph { Graph, Move }
import ../shifts { mending_shift }
import ./guess { Guess }
import ./tour { Tour }

// Whether the guess and the tour are of this graph, and of the same kept edges.
pub spec fn is_round<R: Relation>(graph: Graph<R>, guess: Guess<R>, tour: Tour) -> Bool {
  guess.is_of(graph) and tour.is_of(graph, guess.is_kept)
}

// Whether a move crosses a set-aside edge into a loose branch.
pub spec fn is_voter<R: Relation>(
  graph: Graph<R>,
  guess: Guess<R>,
  tour: Tour,
  branch: Size,
  move: Move,
) -> Bool {
  require is_round(graph, guess, tour)

  branch < tour.visits.size
    and tour.is_loose(branch)
    and guess.is_kept.get(move.edge) == false
    and tour.holds(branch, tour.times[graph.end(move)])
    and not tour.holds(branch, tour.times[graph.start(move)])
}

// Whether these moves all vote for that shift of a loose branch, and outnumber its ties.
pub spec fn is_majority<R: Relation>(
  graph: Graph<R>,
  guess: Guess<R>,
  tour: Tour,
  branch: Size,
  shift: R,
  voters: [Move],
) -> Bool {
  is_round(graph, guess, tour)
    and branch < tour.visits.size
    and tour.is_loose(branch)
    and voters.size > tour.tie_count(branch)
    and voters.all_distinct(voter => voter)
    and every voter in voters {
      is_voter(graph, guess, tour, branch, voter)
        and if is_lawful<R>() { mending_shift(graph, guess.values, voter) == shift }
    }
}
