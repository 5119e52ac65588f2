// Shows that the allies of a vote include any majority that it's the first of.

part of blocs

import ../../../edge { are_rising }
import ../allies { are_allies }
import ../rounds { no_majority_settles }
import ../tour { arrival_is_a_tie, branches_nest }
import ../votes { are_all_votes, voter_has_a_vote }

spec fn support<R: Relation>(tour: Tour, votes: [Vote<R>], allies: [Size], branch: Size) -> [Size] {
  allies.filter(
    at => at < votes.size and branch < tour.visits.size and votes[at].enters(tour, branch)
  )
}

spec fn outvote<R: Relation>(tour: Tour, votes: [Vote<R>], allies: [Size], branch: Size) -> Bool {
  branch < tour.visits.size and support(tour, votes, allies, branch).size > tour.tie_count(branch)
}

// Whether no branch that a vote enters has a majority for its shift.
spec fn is_in_vain<R: Relation>(
  graph: Graph<R>,
  guess: Guess<R>,
  tour: Tour,
  vote: Vote<R>,
) -> Bool {
  every branch in 0..tour.visits.size {
    every voters: [Move] {
      if vote.enters(tour, branch) {
        not is_majority(graph, guess, tour, branch, vote.shift, voters)
      }
    }
  }
}

proof fn leader_is_in_vain<R: Relation>(
  graph: Graph<R>,
  guess: Guess<R>,
  tour: Tour,
  votes: [Vote<R>],
  is_spent: [Bool],
  first: Size,
  allies: [Size],
) {
  require is_lawful<R>(), are_all_votes(graph, guess, tour, votes)
  require are_allies(tour, votes, is_spent, first, votes.size, allies)
  require every at, vote in votes {
    if at < first or is_spent[at] { is_in_vain(graph, guess, tour, vote) }
  }

  require allies.size == 1 or every branch in 0..tour.visits.size {
    if tour.is_loose(branch) and votes[first].enters(tour, branch) {
      not outvote(tour, votes, allies, branch)
    }
  }

  claim is_in_vain(graph, guess, tour, votes[first])

  prove every branch in 0..tour.visits.size {
    every voters: [Move] {
      if votes[first].enters(tour, branch) {
        not is_majority(graph, guess, tour, branch, votes[first].shift, voters)
      }
    }
  } by {
    if is_majority(graph, guess, tour, branch, votes[first].shift, voters) {
      arrival_is_a_tie(graph, guess.is_kept, tour, branch)
      majority_is_allied(graph, guess, tour, votes, is_spent, first, allies, branch, voters)
    }
  }
}

proof fn majority_is_allied<R: Relation>(
  graph: Graph<R>,
  guess: Guess<R>,
  tour: Tour,
  votes: [Vote<R>],
  is_spent: [Bool],
  first: Size,
  allies: [Size],
  branch: Size,
  voters: [Move],
) {
  require is_lawful<R>(), are_all_votes(graph, guess, tour, votes)
  require are_allies(tour, votes, is_spent, first, votes.size, allies)
  require every at, vote in votes {
    if at < first or is_spent[at] { is_in_vain(graph, guess, tour, vote) }
  }

  require is_majority(graph, guess, tour, branch, votes[first].shift, voters)
  require votes[first].enters(tour, branch), voters.size <= Size.max_items()
  claim tour.is_loose(branch) and outvote(tour, votes, allies, branch)

  branches_nest(graph, guess.is_kept, tour, votes[first].reach, branch)
  members = support(tour, votes, allies, branch)
  moves = members.map(at => votes[at].move)
  prove every at, vote in votes {
    if vote.enters(tour, branch) and vote.shift == votes[first].shift { moves.has(vote.move) }
  } by {
    prove members.has(at)
  }

  // Each voter has a vote, which is one of those.
  prove every voter in voters { moves.has(voter) }

  pigeonhole(voters, voter => voter, moves)
}

proof fn members_outvote<R: Relation>(
  graph: Graph<R>,
  guess: Guess<R>,
  tour: Tour,
  votes: [Vote<R>],
  branch: Size,
  shift: R,
  members: [Size],
  voters: [Move],
) {
  require are_votes(graph, guess, tour, votes), are_rising(members, votes.size)
  require branch < tour.visits.size, tour.is_loose(branch)
  require every at in members {
    votes[at].enters(tour, branch) and if is_lawful<R>() { votes[at].shift == shift }
  }

  require tour.tie_count(branch) < voters.size <= members.size
  require every at, voter in voters { voter == votes[members[at]].move }
  claim is_majority(graph, guess, tour, branch, shift, voters)
}

proof fn vain_votes_settle<R: Relation>(
  graph: Graph<R>,
  guess: Guess<R>,
  tour: Tour,
  votes: [Vote<R>],
) {
  require is_lawful<R>(), joins_pieces(graph, guess.is_kept)
  require are_all_votes(graph, guess, tour, votes)
  require every vote in votes { is_in_vain(graph, guess, tour, vote) }
  claim is_settled(graph, tour.is_trusted, guess.is_kept)

  prove every branch: Size {
    every shift: R {
      every voters: [Move] { not is_majority(graph, guess, tour, branch, shift, voters) }
    }
  } by {
    if is_majority(graph, guess, tour, branch, shift, voters) {
      voter_has_a_vote(graph, guess, tour, votes, branch, voters[0])
    }
  }

  no_majority_settles(graph, guess, tour)
}
