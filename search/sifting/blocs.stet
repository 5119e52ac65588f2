// Gathers allied votes into blocs, each of which outvotes the ties of one loose branch.

part proofs/majorities

import ../../relation { Relation, is_lawful }
import ../graph { Graph, Move }
import ./allies { allies_of, are_in_order, skips_of }
import ./guess { Guess }
import ./kept { is_settled, joins_pieces }
import ./rounds { is_majority, is_round }
import ./tour { Tour }
import ./votes { Vote, are_votes, cast_votes }

// The moves that vote for one shift of a loose branch.
pub data Bloc<R: Relation> {
  branch: Size,
  shift: R,
  vote_count: Size,
  // Just enough of the moves to outvote the ties, since each one holds up other blocs in its round.
  majority: List<Move>,
}

pub spec fn is_bloc<R: Relation>(
  graph: Graph<R>,
  guess: Guess<R>,
  tour: Tour,
  bloc: Bloc<R>,
) -> Bool {
  is_majority(graph, guess, tour, bloc.branch, bloc.shift, bloc.majority)
}

// Returns some blocs, if any ties are outvoted.
internal fn find_blocs<R: Relation>(graph: Graph<R>, guess: Guess<R>, tour: Tour) -> List<Bloc<R>> {
  proved require is_round(graph, guess, tour)
  claim every bloc in result { is_bloc(graph, guess, tour, bloc) }
  claim if is_lawful<R>() and joins_pieces(graph, guess.is_kept) and result.is_empty() {
    is_settled(graph, tour.is_trusted, guess.is_kept)
  }

  votes = cast_votes(graph, guess, tour)
  skips = skips_of(votes)
  var blocs = List<Bloc<R>>(), is_spent = List.filled(votes.size, false)
  for first, leader in votes {
    invariant if is_lawful<R>() and blocs.is_empty() {
      every at, vote in votes {
        if at < first or is_spent[at] { is_in_vain(graph, guess, tour, vote) }
      }
    }

    if is_spent[first] { continue }
    allies = allies_of(tour, votes, skips, is_spent, first)

    // Every branch has a tie, so a vote with no ally outvotes none, and needn't climb through them.
    if allies.size > 1 and outvoted_branch(graph, guess, tour, votes, allies) is some(branch) {
      members = allies.filter(at => votes[at].enters(tour, branch))
      for at in members { is_spent[at] = true }

      majority = members[..=tour.tie_count(branch)].map(at => votes[at].move)
      proof members_outvote(graph, guess, tour, votes, branch, leader.shift, members, majority)
      blocs.push(Bloc { branch, shift: leader.shift, vote_count: members.size, majority })
    } else {
      proof if is_lawful<R>() and blocs.is_empty() {
        leader_is_in_vain(graph, guess, tour, votes, is_spent, first, allies)
      }

      // A repeated reading enters no branch that the leader doesn't, so it would do no better.
      for at in allies {
        invariant is_spent.size == votes.size
          and if is_lawful<R>() and blocs.is_empty() {
            every done, vote in votes {
              if done <= first or is_spent[done] { is_in_vain(graph, guess, tour, vote) }
            }
          }

        if votes[at].to == leader.to and votes[at].reach == leader.reach { is_spent[at] = true }
      }
    }
  }

  proof if is_lawful<R>() and joins_pieces(graph, guess.is_kept) and blocs.is_empty() {
    vain_votes_settle(graph, guess, tour, votes)
  }

  blocs
}

// Returns a loose branch that the first of some allies enters, and whose ties they outvote.
//
// Allies tend to be against the same wrong edge, so it prefers a branch that as many as possible
// enter. Of those it takes the smallest, since only one bloc in a round can shift a branch, and a
// large one may be open to thousands.
fn outvoted_branch<R: Relation>(
  graph: Graph<R>,
  guess: Guess<R>,
  tour: Tour,
  votes: [Vote<R>],
  allies: [Size],
) -> Size? {
  proved require are_votes(graph, guess, tour, votes), allies.size > 0
  proved require every at in allies { at < votes.size }
  claim if result is some(branch) {
    branch < tour.visits.size and tour.is_loose(branch) and outvote(tour, votes, allies, branch)
  }

  claim if result is none {
    every branch in 0..tour.visits.size {
      if tour.is_loose(branch) and votes[allies[0]].enters(tour, branch) {
        not outvote(tour, votes, allies, branch)
      }
    }
  }

  leader = votes[allies[0]]
  last = last_to_share_a_branch(tour, votes, allies)
  var too_small = List<Size>(), next = tour.nearest(leader.to)
  while next is some(branch) and branch >= leader.reach {
    invariant tour.is_climbing(leader.to, next)
      and every other in too_small { other < tour.visits.size and tour.is_loose(other) }
    invariant every other in 0..tour.visits.size {
      if tour.has_climbed(leader.to, next, other) {
        too_small.has(other) or not outvote(tour, votes, allies, other)
      }
    }

    decreases next else -1

    if not tour.holds(branch, last) {
      too_small.push(branch)
    } else if can_outvote(tour, votes, allies, branch) {
      return branch
    }

    next = tour.above[branch]
  }

  too_small.first_where(branch => can_outvote(tour, votes, allies, branch))
}

// Takes the allies in order, for as long as there's a branch that they all enter, and returns the
// time that the last of those leads to.
fn last_to_share_a_branch<R: Relation>(tour: Tour, votes: [Vote<R>], allies: [Size]) -> Size {
  proved require are_in_order(tour, votes), allies.size > 0
  proved require every at in allies { at < votes.size }

  var largest_shared = votes[allies[0]].reach, last = votes[allies[0]].to
  for at in allies {
    if votes[at].to < tour.end(largest_shared) {
      largest_shared = max(largest_shared, votes[at].reach)
      last = votes[at].to
    }
  }

  last
}

fn can_outvote<R: Relation>(tour: Tour, votes: [Vote<R>], allies: [Size], branch: Size) -> Bool {
  proved require branch < tour.visits.size, every at in allies { at < votes.size }
  claim result == outvote(tour, votes, allies, branch)

  ties = tour.tie_count(branch)
  allies.size > ties and allies.count(at => votes[at].enters(tour, branch)) > ties
}
