// Swaps outvoted edges for their voters, as many at once as don't disturb each other.

part proofs/gains

import ../../relation { Relation, is_lawful }
import ../graph { Graph }
import ./blocs { Bloc, is_bloc }
import ./guess { Guess }
import ./kept { includes, joins_pieces }
import ./rounds { is_round }
import ./tour { Tour }

// Returns a guess that keeps more edges, since each swap wins more than it loses.
internal fn swapped<R: Relation>(
  graph: Graph<R>,
  guess: Guess<R>,
  tour: Tour,
  blocs: [Bloc<R>],
) -> Guess<R> {
  proved require blocs.size > 0, is_round(graph, guess, tour)
  proved require every bloc in blocs { is_bloc(graph, guess, tour, bloc) }
  claim result.is_of(graph)
  claim if is_lawful<R>()
      and joins_pieces(graph, guess.is_kept)
      and includes(guess.is_kept, tour.is_trusted) {
    joins_pieces(graph, result.is_kept)
      and includes(result.is_kept, tour.is_trusted)
      and result.aside_count() < guess.aside_count()
  }

  winners = winning_blocs(graph, proof_only(guess), tour, blocs)
  shifts = shifts_by_time(graph, proof_only(guess.is_kept), tour, winners)
  next = Guess.new(
    graph,
    List.filled_by(graph.node_count(), node => shifts[tour.times[node]].then(guess.values[node])),
  )
  proof if is_lawful<R>() and joins_pieces(graph, guess.is_kept) {
    swaps_gain(Round { graph, guess, tour, winners, shifts, next })
  }

  next
}

// A vote holds only while no other branch that it enters or leaves is shifted. So a bloc waits for
// a later round if its voters cross a winner's branch, or if another's voters have crossed its own.
fn winning_blocs<R: Relation>(
  graph: Graph<R>,
  guess: ProofOnly<Guess<R>>,
  tour: Tour,
  blocs: [Bloc<R>],
) -> List<Bloc<R>> {
  proved require blocs.size > 0, is_round(graph, guess, tour)
  proved require every bloc in blocs { is_bloc(graph, guess, tour, bloc) }
  claim result.size > 0 and are_apart(graph, tour, result)
  claim every bloc in result { is_bloc(graph, guess, tour, bloc) }

  var turf = Turf { above: tour.above, fates: List.filled(tour.visits.size, :open) }
  var winners = List<Bloc<R>>()

  // A wrong edge tends to have more votes against it than the good ones that hang from it do.
  by_votes = blocs.sorted_by(bloc => -bloc.vote_count)
  prove every bloc in by_votes { is_bloc(graph, guess, tour, bloc) }
  for number, bloc in by_votes {
    invariant number > 0 or every fate in turf.fates { fate == :open }
    invariant are_apart(graph, tour, winners)
    invariant every winner in winners {
      is_bloc(graph, guess, tour, winner) and turf.is_held_by(graph, tour, winner)
    }

    if turf.fates[bloc.branch] == :open and turf.pin_loops(graph, tour, bloc) {
      proof winner_is_added(graph, guess, tour, turf, winners, bloc)
      turf.fates[bloc.branch] = :shifted
      winners.push(bloc)
    }
  }

  winners
}

// What becomes of a loose branch in this round. One that's pinned has to stay as it is.
type Fate = open | pinned | shifted

// Each list is by branch.
type Turf {
  // Like a tour's, but it may skip branches that are pinned.
  above: List<Size?>,
  fates: List<Fate>,
}

// Pins the other branches that a bloc's voters cross. Returns false if one is to be shifted.
fn Turf.pin_loops<R: Relation>(edit self, graph: Graph<R>, tour: Tour, bloc: Bloc<R>) -> Bool {
  proved require @is_of(tour), tour.can_be_climbed(), tour.times.size == graph.node_count()
  proved require every voter in bloc.majority { voter.edge < graph.edges.size }
  proved require every time in tour.times { time < tour.visits.size }
  claim @is_of(tour) and @has_only_pinned(old self, bloc.branch)
  claim if result {
    every voter in bloc.majority { @has_pinned(graph, tour, voter, bloc.branch) }
  } else {
    (old @fates).has(:shifted)
  }

  for voter in bloc.majority {
    (from, to) = (tour.times[graph.start(voter)], tour.times[graph.end(voter)])
    if not (@pin_climb(tour, to, from, bloc.branch) and @pin_climb(tour, from, to, bloc.branch)) {
      return false
    }
  }

  true
}

// Pins the loose branches that hold one time and not the other, apart from the bloc's own.
fn Turf.pin_climb(edit self, tour: Tour, inside: Size, outside: Size, own: Size) -> Bool {
  proved require @is_of(tour), tour.can_be_climbed(), inside < tour.visits.size
  claim @is_of(tour) and @has_only_pinned(old self, own)
  claim if result {
    every branch in 0..tour.visits.size {
      if tour.is_loose(branch) and tour.holds(branch, inside) and not tour.holds(branch, outside) {
        branch == own or @fates[branch] == :pinned
      }
    }
  } else {
    (old @fates).has(:shifted)
  }

  var next = tour.nearest(inside)
  while next is some(branch) and not tour.holds(branch, outside) {
    invariant tour.is_climbing(inside, next) and @is_of(tour) and @has_only_pinned(old self, own)
    invariant every other in 0..tour.visits.size {
      if tour.has_climbed(inside, next, other) { other == own or @fates[other] == :pinned }
    }

    decreases next else -1

    if @fates[branch] == :shifted { return false }
    if branch != own { @fates[branch] = :pinned }
    next = @above[branch]

    // Later climbs can skip a pinned one, so that many voters can share a long chain of branches.
    if next is some(larger) and @fates[larger] == :pinned { @above[branch] = @above[larger] }
  }

  true
}

// Returns the shift of the node at each time. A branch also moves with each one that it's inside.
fn shifts_by_time<R: Relation>(
  graph: Graph<R>,
  is_kept: ProofOnly<List<Bool>>,
  tour: Tour,
  winners: [Bloc<R>],
) -> List<R> {
  proved require tour.is_of(graph, is_kept),
    every winner in winners { winner.branch < tour.visits.size }
  claim result.size == tour.visits.size
  claim if is_lawful<R>() {
    every time in 0..result.size { is_shifted(tour, winners, result, time) }
  }

  var shifts = List.filled(tour.visits.size, R.identity())
  for at, winner in winners {
    invariant if is_lawful<R>() {
      every time, shift in shifts { shift == own_shift(winners[..at], time) }
    }

    shifts[winner.branch] = winner.shift
  }

  for time, visit in tour.visits {
    invariant if is_lawful<R>() {
      (every done in 0..time { is_shifted(tour, winners, shifts, done) })
        and every later in time..shifts.size { shifts[later] == own_shift(winners, later) }
    }

    if visit.parent is some(parent) { shifts[time] = shifts[parent].then(shifts[time]) }
  }

  shifts
}
