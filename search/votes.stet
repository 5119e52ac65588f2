// Finds the kept edges that are outvoted.
//
// Removing a kept edge frees something only if a loose branch hangs by it, whose values can then be
// shifted together by one relation. Each set-aside edge that enters the branch votes for the shift
// that would satisfy it. The edge is outvoted if two of them vote for the same one.

part proofs/outvoting

import ../relation { Relation, is_lawful }
import ./graph { Graph, Move, has_no_repeats }
import ./guess { Guess, can_agree, joins_pieces }
import ./routes { mending_shift }
import ./tour { Tour, branches_nest }

// A move across a set-aside edge. `to` is the time that it leads to, and `reach` is the largest
// loose branch that it enters.
data Vote<R: Relation> { move: Move, to: Size, reach: Size, shift: R }

// The moves that vote for one shift of a loose branch: how many there are, and two of them.
pub data Bloc<R: Relation> { branch: Size, shift: R, size: Size, first: Move, second: Move }

// Whether the guess and the tour are of this graph, and of the same kept edges.
pub spec fn is_round<R: Relation>(
  graph: Graph<R>,
  is_trusted: [Bool],
  guess: Guess<R>,
  tour: Tour,
) -> Bool {
  is_trusted.size == graph.edges.size and guess.is_of(graph) and tour.is_of(graph, guess.is_kept)
}

// Whether a move crosses a set-aside edge into a loose branch.
pub spec fn is_voter<R: Relation>(
  graph: Graph<R>,
  is_trusted: [Bool],
  guess: Guess<R>,
  tour: Tour,
  branch: Size,
  move: Move,
) -> Bool {
  require is_round(graph, is_trusted, guess, tour)

  branch < tour.visits.size
    and tour.is_loose(is_trusted, branch)
    and guess.is_kept.get(move.edge) == false
    and tour.holds(branch, tour.times[graph.end(move)])
    and not tour.holds(branch, tour.times[graph.start(move)])
}

pub spec fn is_bloc<R: Relation>(
  graph: Graph<R>,
  is_trusted: [Bool],
  guess: Guess<R>,
  tour: Tour,
  bloc: Bloc<R>,
) -> Bool {
  is_round(graph, is_trusted, guess, tour)
    and is_voter(graph, is_trusted, guess, tour, bloc.branch, bloc.first)
    and is_voter(graph, is_trusted, guess, tour, bloc.branch, bloc.second)
    and bloc.first != bloc.second
    and if is_lawful<R>() {
      mending_shift(graph, guess.values, bloc.first) == bloc.shift
        and mending_shift(graph, guess.values, bloc.second) == bloc.shift
    }
}

// Whether no set-aside edge could be put back, and removing an untrusted kept edge wouldn't let
// two.
pub spec fn is_settled<R: Relation>(graph: Graph<R>, is_trusted: [Bool], is_kept: [Bool]) -> Bool {
  is_trusted.size == is_kept.size
    and (every index in 0..is_kept.size {
      is_kept[index] or not can_agree(graph, is_kept.with_item_at(index, true))
    })
    and every removed in 0..is_kept.size {
      every last in 0..is_kept.size {
        every first in 0..last {
          if is_kept[removed]
              and not is_trusted[removed]
              and not is_kept[first]
              and not is_kept[last] {
            not can_agree(
              graph,
              is_kept
                .with_item_at(removed, false)
                .with_item_at(first, true)
                .with_item_at(last, true),
            )
          }
        }
      }
    }
}

// Returns some blocs, if any edge is outvoted.
internal fn find_blocs<R: Relation>(
  graph: Graph<R>,
  is_trusted: [Bool],
  guess: Guess<R>,
  tour: Tour,
) -> List<Bloc<R>> {
  proved require is_round(graph, is_trusted, guess, tour)
  claim every bloc in result { is_bloc(graph, is_trusted, guess, tour, bloc) }
  claim if is_lawful<R>() and joins_pieces(graph, guess.is_kept) and result.is_empty() {
    is_settled(graph, is_trusted, guess.is_kept)
  }

  // Relations can't be sorted or hashed, so each vote that isn't in a bloc yet is compared with the
  // later ones within its reach.
  votes = cast_votes(graph, is_trusted, guess, tour)
  var blocs = List<Bloc<R>>(), has_joined = List.filled(votes.size, false)
  for first, leader in votes {
    invariant if blocs.is_empty() {
      not has_joined.has(true)
        and every done in 0..first { stands_alone(tour, votes, done, votes.size) }
    }

    if has_joined[first] { continue }
    var branch = leader.reach, size: Size = 1, second = first
    for other in first + 1..votes.size {
      invariant (size == 1) == (second == first)
      invariant is_voter(graph, is_trusted, guess, tour, branch, leader.move)
        and is_voter(graph, is_trusted, guess, tour, branch, votes[second].move)
        and if is_lawful<R>() { votes[second].shift == leader.shift }
      invariant if blocs.is_empty() and size == 1 {
        not has_joined.has(true)
          and branch == leader.reach
          and stands_alone(tour, votes, first, other)
      }

      vote = votes[other]
      if vote.to >= tour.end(branch) { break }
      if vote.reach > leader.to or has_joined[other] or vote.shift != leader.shift { continue }

      // Both branches hold the ends of all these votes, so they all enter the smaller one.
      proof branches_nest(
        graph,
        guess.is_kept,
        tour,
        min(branch, vote.reach),
        max(branch, vote.reach),
      )
      branch = max(branch, vote.reach)
      size += 1
      second = other
      has_joined[other] = true
    }

    if size > 1 {
      blocs.push(Bloc {
        branch,
        shift: leader.shift,
        size,
        first: leader.move,
        second: votes[second].move,
      })
    }
  }

  proof if is_lawful<R>() and joins_pieces(graph, guess.is_kept) and blocs.is_empty() {
    lone_votes_settle(graph, is_trusted, guess, tour, votes)
  }

  blocs
}

// Returns the votes in order of the times that they lead to.
fn cast_votes<R: Relation>(
  graph: Graph<R>,
  is_trusted: [Bool],
  guess: Guess<R>,
  tour: Tour,
) -> List<Vote<R>> {
  proved require is_round(graph, is_trusted, guess, tour)
  claim are_votes(graph, is_trusted, guess, tour, result)
  claim every move: Move { is_cast(graph, is_trusted, guess, tour, result, move) }

  // `around` has the loose branches that hold the current time, from the largest to the smallest.
  var votes = List<Vote<R>>(), around = List<Size>()
  for to, visit in tour.visits {
    invariant are_votes(graph, is_trusted, guess, tour, votes)
      and every vote in votes { vote.to < to }
    invariant every move: Move {
      if move.edge < graph.edges.size and tour.times[graph.end(move)] < to {
        is_cast(graph, is_trusted, guess, tour, votes, move)
      }
    }

    invariant are_around(is_trusted, tour, to, around)

    while around.last() is some(branch) and not tour.holds(branch, to) {
      invariant are_around(is_trusted, tour, to, around)

      _ = around.pop()
    }

    prove every branch in around { tour.holds(branch, to) }
    prove every branch in around { tour.end(to) <= tour.end(branch) } by {
      branches_nest(graph, guess.is_kept, tour, branch, to)
    }

    if tour.is_loose(is_trusted, to) { around.push(to) }
    prove are_around(is_trusted, tour, to + 1, around)
      and every branch in around { tour.holds(branch, to) }
    prove every branch in 0..tour.visits.size {
      if tour.is_loose(is_trusted, branch) and tour.holds(branch, to) { around.has(branch) }
    }

    prove has_no_repeats(graph.exits[visit.node])
    for at, exit in graph.exits[visit.node] {
      invariant are_votes(graph, is_trusted, guess, tour, votes)
      invariant every vote in votes {
        vote.to < to or (vote.to == to and graph.exits[visit.node][..at].has(vote.move.reversed()))
      }

      invariant every move: Move {
        if move.edge < graph.edges.size and tour.times[graph.end(move)] <= to {
          is_cast(graph, is_trusted, guess, tour, votes, move)
            or graph.exits[visit.node][at..].has(move.reversed())
        }
      }

      if guess.is_kept[exit.edge] { continue }
      reach = largest_without(tour, around, tour.times[graph.end(exit)]) else continue
      move = exit.reversed()
      votes.push(Vote { move, to, reach, shift: guess.shift_to_mend(graph, move) })
    }
  }

  votes
}

// Returns the first of some nested branches that doesn't hold a time.
fn largest_without(tour: Tour, branches: [Size], time: Size) -> Size? {
  proved require are_nested(tour, branches)
  claim if result is some(found) { branches.has(found) and not tour.holds(found, time) }
  claim every branch in branches {
    tour.holds(branch, time) or (result is some(found) and found <= branch)
  }

  branches.get(branches.partition_point(branch => tour.holds(branch, time)))
}
