// Says what it is for all of a round's votes to be cast.

part of votes

import ../../../relation { is_lawful }
import ../../shifts { mending_shift }
import ../rounds { is_voter }

spec fn are_nested(tour: Tour, branches: [Size]) -> Bool {
  (every branch in branches { branch < tour.visits.size }) and every last in 0..branches.size {
    every first in 0..last {
      branches[first] < branches[last] and tour.end(branches[last]) <= tour.end(branches[first])
    }
  }
}

// Whether these are loose branches that start before a time, and include all such that hold it.
spec fn are_around(tour: Tour, time: Int, branches: [Size]) -> Bool {
  are_nested(tour, branches)
    and time <= tour.visits.size
    and (every branch in branches { branch < time and tour.is_loose(branch) })
    and every branch in 0..time {
      if tour.is_loose(branch) and time < tour.end(branch) { branches.has(branch) }
    }
}

pub spec fn are_votes<R: Relation>(
  graph: Graph<R>,
  guess: Guess<R>,
  tour: Tour,
  votes: [Vote<R>],
) -> Bool {
  is_round(graph, guess, tour)
    and (every vote in votes {
      is_voter(graph, guess, tour, vote.reach, vote.move)
        and vote.to == tour.times[graph.end(vote.move)]
        and if is_lawful<R>() { vote.shift == mending_shift(graph, guess.values, vote.move) }
    })
    and every last in 0..votes.size {
      every first in 0..last {
        votes[first].to <= votes[last].to and votes[first].move != votes[last].move
      }
    }
}

// Whether a move has a vote, which reaches each loose branch that it enters.
spec fn is_cast<R: Relation>(
  graph: Graph<R>,
  guess: Guess<R>,
  tour: Tour,
  votes: [Vote<R>],
  move: Move,
) -> Bool {
  is_round(graph, guess, tour) and every branch in 0..tour.visits.size {
    if is_voter(graph, guess, tour, branch, move) {
      any vote in votes { vote.move == move and vote.reach <= branch }
    }
  }
}

pub spec fn are_all_votes<R: Relation>(
  graph: Graph<R>,
  guess: Guess<R>,
  tour: Tour,
  votes: [Vote<R>],
) -> Bool {
  are_votes(graph, guess, tour, votes)
    and every move: Move { is_cast(graph, guess, tour, votes, move) }
}

pub proof fn voter_has_a_vote<R: Relation>(
  graph: Graph<R>,
  guess: Guess<R>,
  tour: Tour,
  votes: [Vote<R>],
  branch: Size,
  voter: Move,
) {
  require is_lawful<R>(), are_all_votes(graph, guess, tour, votes)
  require is_voter(graph, guess, tour, branch, voter)
  claim any vote in votes {
    vote.move == voter
      and vote.enters(tour, branch)
      and vote.shift == mending_shift(graph, guess.values, voter)
  }
}
