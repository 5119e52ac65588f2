// Finds a vote's allies: the later votes that want the same shift of some branch that it enters.

import ../../edge { are_rising }
import ../../relation { Relation }
import ./tour { Tour }
import ./votes { Vote }

// Returns, for each vote, the position of the next one that reaches an earlier branch, or the end.
//
// A large branch may hold thousands of votes that only enter small branches deep inside it. None of
// them can be an ally of a vote that leads to an earlier time, so `allies_of` passes each run of
// them in one skip. Otherwise a long chain of branches would cost the square of its length.
internal fn skips_of<R: Relation>(votes: [Vote<R>]) -> List<Size> {
  claim result.size == votes.size and every at, skip in result { is_skip(votes, at, skip) }

  var skips = List.filled(votes.size, Size(0))
  for at, vote in reverse votes {
    var skip: Size = at + 1
    while skip < votes.size and votes[skip].reach >= vote.reach {
      decreases votes.size - skip

      skip = skips[skip]
    }

    skips[at] = skip
  }

  skips
}

// Returns the positions of a vote, and of the later ones that aren't spent and want the same shift
// of some branch. Relations can't be sorted or hashed, so it's compared with each within its reach.
internal fn allies_of<R: Relation>(
  tour: Tour,
  votes: [Vote<R>],
  skips: [Size],
  is_spent: [Bool],
  first: Size,
) -> List<Size> {
  proved require first < votes.size, is_spent.size == votes.size, are_in_order(tour, votes)
  proved require skips.size == votes.size and every at, skip in skips { is_skip(votes, at, skip) }
  claim are_allies(tour, votes, is_spent, first, votes.size, result)

  leader = votes[first]
  end = tour.end(leader.reach)
  var allies: List<Size> = [first], other: Size = first + 1
  while other < votes.size and votes[other].to < end {
    // Every ally before `other` has been found, since a skip passes only votes that reach too
    // little.
    invariant are_allies(tour, votes, is_spent, first, other, allies)
    decreases votes.size - other

    vote = votes[other]
    if vote.reach > leader.to {
      other = skips[other]
    } else {
      if not is_spent[other] and vote.shift == leader.shift { allies.push(other) }
      other += 1
    }
  }

  allies
}

pub spec fn are_in_order<R: Relation>(tour: Tour, votes: [Vote<R>]) -> Bool {
  (every vote in votes {
    vote.reach < tour.visits.size and tour.holds(vote.reach, vote.to)
  })
    and every last in 0..votes.size {
      every first in 0..last { votes[first].to <= votes[last].to }
    }
}

pub spec fn is_skip<R: Relation>(votes: [Vote<R>], at: Int, skip: Int) -> Bool {
  0 <= at < skip <= votes.size and every other in at..skip { votes[other].reach >= votes[at].reach }
}

// Whether a vote wants the same shift as an earlier one, of some branch that they both enter.
spec fn may_join<R: Relation>(tour: Tour, leader: Vote<R>, vote: Vote<R>) -> Bool {
  leader.reach < tour.visits.size
    and vote.reach <= leader.to <= vote.to < tour.end(leader.reach)
    and (identical(vote.shift, leader.shift) or vote.shift == leader.shift)
}

// Whether these are the first vote and its allies before `end`.
pub spec fn are_allies<R: Relation>(
  tour: Tour,
  votes: [Vote<R>],
  is_spent: [Bool],
  first: Int,
  end: Int,
  allies: [Size],
) -> Bool {
  0 <= first < end <= votes.size
    and is_spent.size == votes.size
    and allies.size > 0
    and allies[0] == first
    and are_rising(allies, end)
    and (every at in allies { may_join(tour, votes[first], votes[at]) })
    and every at in first + 1..end {
      if not is_spent[at] and may_join(tour, votes[first], votes[at]) {
        any ally in allies { ally == at }
      }
    }
}
