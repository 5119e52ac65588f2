// Casts a vote for each way that a set-aside edge enters a loose branch.

part proofs/casting

import ../../relation { Relation }
import ../graph { Graph, Move, has_no_repeats }
import ../shifts { shift_to_mend }
import ./guess { Guess }
import ./rounds { is_round }
import ./tour { Tour, branches_nest }

// A move across a set-aside edge. `to` is the time that it leads to, and `reach` is the largest
// loose branch that it enters.
pub data Vote<R: Relation> { move: Move, to: Size, reach: Size, shift: R }

// Whether a vote enters a branch that's loose.
internal fn Vote.enters(self, tour: Tour, branch: Size) -> Bool {
  @reach <= branch and tour.holds(branch, @to)
}

// Returns the votes in order of the times that they lead to.
internal fn cast_votes<R: Relation>(graph: Graph<R>, guess: Guess<R>, tour: Tour) -> List<Vote<R>> {
  proved require is_round(graph, guess, tour)
  claim are_all_votes(graph, guess, tour, result)

  // `around` has the loose branches that hold the current time, from the largest to the smallest.
  var votes = List<Vote<R>>(), around = List<Size>()
  for to, visit in tour.visits {
    invariant are_votes(graph, guess, tour, votes) and every vote in votes { vote.to < to }
    invariant every move: Move {
      if move.edge < graph.edges.size and tour.times[graph.end(move)] < to {
        is_cast(graph, guess, tour, votes, move)
      }
    }

    invariant are_around(tour, to, around)

    while around.last() is some(branch) and not tour.holds(branch, to) {
      invariant are_around(tour, to, around)

      _ = around.pop()
    }

    prove every branch in around { tour.end(to) <= tour.end(branch) } by {
      branches_nest(graph, guess.is_kept, tour, branch, to)
    }

    if tour.is_loose(to) { around.push(to) }
    prove are_around(tour, to + 1, around) and every branch in around { tour.holds(branch, to) }

    prove has_no_repeats(graph.exits[visit.node])
    for at, exit in graph.exits[visit.node] {
      invariant are_votes(graph, guess, tour, votes)
      invariant every vote in votes {
        vote.to < to or (vote.to == to and graph.exits[visit.node][..at].has(vote.move.reversed()))
      }

      invariant every move: Move {
        if move.edge < graph.edges.size and tour.times[graph.end(move)] <= to {
          is_cast(graph, guess, tour, votes, move)
            or graph.exits[visit.node][at..].has(move.reversed())
        }
      }

      if guess.is_kept[exit.edge] { continue }
      reach = largest_without(tour, around, tour.times[graph.end(exit)]) else continue
      move = exit.reversed()
      shift = shift_to_mend(graph, move, guess.values[graph.start(move)], guess.values[visit.node])
      votes.push(Vote { move, to, reach, shift })
    }
  }

  votes
}

// Returns the first of some nested branches that doesn't hold a time.
fn largest_without(tour: Tour, branches: [Size], time: Size) -> Size? {
  proved require are_nested(tour, branches)
  claim if result is some(found) { branches.has(found) and not tour.holds(found, time) }
  claim every branch in branches {
    tour.holds(branch, time) or (result is some(found) and found <= branch)
  }

  branches.get(branches.partition_point(branch => tour.holds(branch, time)))
}
