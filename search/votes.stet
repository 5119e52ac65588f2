// Finds the kept edges that are outvoted.
//
// Removing a kept edge frees something only if a loose branch hangs by it, whose values can then be
// shifted together by one relation. Each set-aside edge that enters the branch votes for the shift
// that would satisfy it. The edge is outvoted if two of them vote for the same one.

import ../relation { Relation }
import ./graph { Graph, Move }
import ./guess { Guess }
import ./tour { Tour }

// A move across a set-aside edge, from one time to another. `reach` is the largest loose branch
// that it enters.
pub data Vote<R: Relation> { move: Move, from: Size, to: Size, reach: Size, shift: R }

// Two or more votes that enter a loose branch and have the same shift, by their positions among the
// votes.
pub data Bloc { branch: Size, voters: List<Size> }

// Returns the votes that enter any loose branch, in order of the times that they lead to.
internal fn cast_votes<R: Relation>(
  graph: Graph<R>,
  is_trusted: [Bool],
  guess: Guess<R>,
  tour: Tour,
) -> List<Vote<R>> {
  // `around` has the loose branches that hold the current time, from the largest to the smallest.
  var votes = List<Vote<R>>(), around = List<Size>()
  for to, visit in tour.visits {
    while around.last() is some(branch) and not tour.holds(branch, to) { _ = around.pop() }

    if tour.is_loose(is_trusted, to) { around.push(to) }
    for exit in graph.exits[visit.node] {
      if guess.is_kept[exit.edge] { continue }
      from = tour.times[graph.end(exit)]
      reach = around.get(around.partition_point(branch => tour.holds(branch, from))) else continue
      move = exit.reversed()
      votes.push(Vote { move, from, to, reach, shift: guess.shift_to_mend(graph, move) })
    }
  }

  votes
}

// Returns none only if no edge is outvoted. Relations can't be sorted or hashed, so each vote that
// isn't in a bloc yet is compared with the later ones within its reach.
internal fn find_blocs<R: Relation>(tour: Tour, votes: [Vote<R>]) -> List<Bloc> {
  var blocs = List<Bloc>(), has_joined = List.filled(votes.size, false)
  for first, leader in votes {
    if has_joined[first] { continue }
    var bloc = Bloc { branch: leader.reach, voters: [first] }
    for other in first + 1..votes.size {
      vote = votes[other]
      if vote.to >= tour.end(bloc.branch) { break }
      if vote.reach > leader.to or has_joined[other] or vote.shift != leader.shift { continue }

      // Each reach holds both votes' ends, so they both enter the smaller one.
      bloc.branch = max(bloc.branch, vote.reach)
      bloc.voters.push(other)
      has_joined[other] = true
    }

    if bloc.voters.size > 1 { blocs.push(bloc) }
  }

  blocs
}
