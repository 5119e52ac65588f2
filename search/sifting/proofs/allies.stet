// Shows that the allies of a vote include any majority that it's the first of.

part of votes

import ../../../edge { are_rising }

spec fn are_in_order<R: Relation>(tour: Tour, votes: [Vote<R>]) -> Bool {
  (every vote in votes {
    vote.reach < tour.visits.size and tour.holds(vote.reach, vote.to)
  })
    and every last in 0..votes.size {
      every first in 0..last { votes[first].to <= votes[last].to }
    }
}

spec fn is_skip<R: Relation>(votes: [Vote<R>], at: Int, skip: Int) -> Bool {
  0 <= at < skip <= votes.size and every other in at..skip { votes[other].reach >= votes[at].reach }
}

// Whether a vote wants the same shift as an earlier one, of some branch that they both enter.
spec fn may_join<R: Relation>(tour: Tour, leader: Vote<R>, vote: Vote<R>) -> Bool {
  leader.reach < tour.visits.size
    and vote.reach <= leader.to <= vote.to < tour.end(leader.reach)
    and (identical(vote.shift, leader.shift) or vote.shift == leader.shift)
}

// Whether these are the first vote and its allies before `end`.
spec fn are_allies<R: Relation>(
  tour: Tour,
  votes: [Vote<R>],
  is_spent: [Bool],
  first: Int,
  end: Int,
  allies: [Size],
) -> Bool {
  0 <= first < end <= votes.size
    and is_spent.size == votes.size
    and allies.size > 0
    and allies[0] == first
    and are_rising(allies, end)
    and (every at in allies { may_join(tour, votes[first], votes[at]) })
    and every at in first + 1..end {
      if not is_spent[at] and may_join(tour, votes[first], votes[at]) {
        any ally in allies { ally == at }
      }
    }
}

spec fn support<R: Relation>(tour: Tour, votes: [Vote<R>], allies: [Size], branch: Size) -> [Size] {
  allies.filter(
    at => at < votes.size and branch < tour.visits.size and votes[at].enters(tour, branch)
  )
}

spec fn outvote<R: Relation>(tour: Tour, votes: [Vote<R>], allies: [Size], branch: Size) -> Bool {
  branch < tour.visits.size and support(tour, votes, allies, branch).size > tour.tie_count(branch)
}

spec fn are_all_votes<R: Relation>(
  graph: Graph<R>,
  guess: Guess<R>,
  tour: Tour,
  votes: [Vote<R>],
) -> Bool {
  are_votes(graph, guess, tour, votes)
    and every move: Move { is_cast(graph, guess, tour, votes, move) }
}

// Whether no branch that a vote enters has a majority for its shift.
spec fn is_in_vain<R: Relation>(
  graph: Graph<R>,
  guess: Guess<R>,
  tour: Tour,
  vote: Vote<R>,
) -> Bool {
  every branch in 0..tour.visits.size {
    every voters: [Move] {
      if vote.enters(tour, branch) {
        not is_majority(graph, guess, tour, branch, vote.shift, voters)
      }
    }
  }
}

proof fn voter_has_a_vote<R: Relation>(
  graph: Graph<R>,
  guess: Guess<R>,
  tour: Tour,
  votes: [Vote<R>],
  branch: Size,
  voter: Move,
) {
  require is_lawful<R>(), are_all_votes(graph, guess, tour, votes)
  require is_voter(graph, guess, tour, branch, voter)
  claim any vote in votes {
    vote.move == voter
      and vote.enters(tour, branch)
      and vote.shift == mending_shift(graph, guess.values, voter)
  }
}

proof fn leader_is_in_vain<R: Relation>(
  graph: Graph<R>,
  guess: Guess<R>,
  tour: Tour,
  votes: [Vote<R>],
  is_spent: [Bool],
  first: Size,
  allies: [Size],
) {
  require is_lawful<R>(), are_all_votes(graph, guess, tour, votes)
  require are_allies(tour, votes, is_spent, first, votes.size, allies)
  require every at, vote in votes {
    if at < first or is_spent[at] { is_in_vain(graph, guess, tour, vote) }
  }

  require every branch in 0..tour.visits.size {
    if tour.is_loose(branch) and votes[first].enters(tour, branch) {
      not outvote(tour, votes, allies, branch)
    }
  }

  claim is_in_vain(graph, guess, tour, votes[first])

  prove every branch in 0..tour.visits.size {
    every voters: [Move] {
      if votes[first].enters(tour, branch) {
        not is_majority(graph, guess, tour, branch, votes[first].shift, voters)
      }
    }
  } by {
    if is_majority(graph, guess, tour, branch, votes[first].shift, voters) {
      majority_is_allied(graph, guess, tour, votes, is_spent, first, allies, branch, voters)
    }
  }
}

proof fn majority_is_allied<R: Relation>(
  graph: Graph<R>,
  guess: Guess<R>,
  tour: Tour,
  votes: [Vote<R>],
  is_spent: [Bool],
  first: Size,
  allies: [Size],
  branch: Size,
  voters: [Move],
) {
  require is_lawful<R>(), are_all_votes(graph, guess, tour, votes)
  require are_allies(tour, votes, is_spent, first, votes.size, allies)
  require every at, vote in votes {
    if at < first or is_spent[at] { is_in_vain(graph, guess, tour, vote) }
  }

  require is_majority(graph, guess, tour, branch, votes[first].shift, voters)
  require votes[first].enters(tour, branch), voters.size <= Size.max_items()
  claim tour.is_loose(branch) and outvote(tour, votes, allies, branch)

  branches_nest(graph, guess.is_kept, tour, votes[first].reach, branch)
  members = support(tour, votes, allies, branch)
  moves = members.map(at => votes[at].move)
  prove every at, vote in votes {
    if vote.enters(tour, branch) and vote.shift == votes[first].shift { moves.has(vote.move) }
  } by {
    prove members.has(at)
  }

  // Each voter has a vote, which is one of those.
  prove every voter in voters { moves.has(voter) } by {
    voter_has_a_vote(graph, guess, tour, votes, branch, voter)
  }

  pigeonhole(voters, voter => voter, moves)
}

proof fn members_outvote<R: Relation>(
  graph: Graph<R>,
  guess: Guess<R>,
  tour: Tour,
  votes: [Vote<R>],
  branch: Size,
  shift: R,
  members: [Size],
  voters: [Move],
) {
  require are_votes(graph, guess, tour, votes), are_rising(members, votes.size)
  require branch < tour.visits.size, tour.is_loose(branch)
  require every at in members {
    votes[at].enters(tour, branch) and if is_lawful<R>() { votes[at].shift == shift }
  }

  require tour.tie_count(branch) < voters.size <= members.size
  require every at, voter in voters { voter == votes[members[at]].move }
  claim is_majority(graph, guess, tour, branch, shift, voters)
}
