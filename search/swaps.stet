// Swaps outvoted edges for their voters, as many at once as don't disturb each other.

part proofs/gains

import ../relation { Relation, is_lawful }
import ./graph { Graph, Move }
import ./guess { Guess, includes, joins_pieces }
import ./tour { Tour, branch_follows_parents }
import ./votes { Bloc, is_bloc, is_round }

// Returns a guess that keeps more edges, since each swap wins more than it loses.
internal fn swapped<R: Relation>(
  graph: Graph<R>,
  is_trusted: [Bool],
  guess: Guess<R>,
  tour: Tour,
  blocs: [Bloc<R>],
) -> Guess<R> {
  proved require blocs.size > 0, is_round(graph, is_trusted, guess, tour)
  proved require every bloc in blocs { is_bloc(graph, is_trusted, guess, tour, bloc) }
  claim result.is_of(graph)
  claim if is_lawful<R>()
      and joins_pieces(graph, guess.is_kept)
      and includes(guess.is_kept, is_trusted) {
    joins_pieces(graph, result.is_kept)
      and includes(result.is_kept, is_trusted)
      and result.aside_count() < guess.aside_count()
  }

  winners = winning_blocs(graph, is_trusted, proof_only(guess), tour, blocs)
  shifts = shifts_by_time(graph, proof_only(guess.is_kept), tour, winners)
  next = Guess.new(
    graph,
    List.filled_by(graph.node_count(), node => shifts[tour.times[node]].then(guess.values[node])),
  )
  proof if is_lawful<R>() and joins_pieces(graph, guess.is_kept) {
    swaps_gain(Round { graph, is_trusted, guess, tour, winners, shifts, next })
  }

  next
}

// A vote holds only while no other branch that it enters or leaves is shifted. So each loose branch
// belongs to the first bloc that crosses its border, and any other that does waits for a later
// round.
fn winning_blocs<R: Relation>(
  graph: Graph<R>,
  is_trusted: [Bool],
  guess: ProofOnly<Guess<R>>,
  tour: Tour,
  blocs: [Bloc<R>],
) -> List<Bloc<R>> {
  proved require blocs.size > 0, is_round(graph, is_trusted, guess, tour)
  proved require every bloc in blocs { is_bloc(graph, is_trusted, guess, tour, bloc) }
  claim result.size > 0 and are_apart(graph, tour, result)
  claim every bloc in result { is_bloc(graph, is_trusted, guess, tour, bloc) }

  var turf = Turf { owners: List.filled(tour.visits.size, none) }, winners = List<Bloc<R>>()
  spec var numbers = List<Size>()

  // A wrong edge tends to have more votes against it than the good ones that hang from it do.
  by_size = blocs.sorted_by(bloc => -bloc.size)
  prove every bloc in by_size { is_bloc(graph, is_trusted, guess, tour, bloc) }
  for number, bloc in by_size {
    invariant turf.is_of(tour)
    invariant numbers.size == winners.size and (number == 0 or winners.size > 0)
    invariant number > 0 or every owner in turf.owners { owner is none }
    invariant are_apart(graph, tour, winners)
    invariant every at, winner in winners {
      is_bloc(graph, is_trusted, guess, tour, winner)
        and numbers[at] < number
        and every voter in winner.voters { turf.has_loop(graph, tour, voter, numbers[at]) }
    }

    if turf.take_loops(graph, tour, bloc.voters, number) {
      prove turf.has_loop(graph, tour, bloc.voters[0], number)
      prove turf.owners[bloc.branch] == number
      prove every at, winner in winners { turf.owners[winner.branch] == numbers[at] } by {
        prove turf.has_loop(graph, tour, winner.voters[0], numbers[at])
      }

      prove every winner in winners {
        leaves_alone(graph, tour, winner, bloc) and leaves_alone(graph, tour, bloc, winner)
      }

      winners.push(bloc)
      spec numbers = numbers + [number]
    }
  }

  winners
}

// For each branch, the number of the bloc that has it.
type Turf { owners: List<Size?> }

// Returns false if it meets a branch that another bloc has.
fn Turf.take_loops<R: Relation>(
  edit self,
  graph: Graph<R>,
  tour: Tour,
  voters: [Move],
  bloc: Size,
) -> Bool {
  proved require @is_of(tour), tour.times.size == graph.node_count()
  proved require every voter in voters { voter.edge < graph.edges.size }
  proved require every time in tour.times { time < tour.visits.size }
  claim @is_of(tour) and @has_given_only_to(old self, bloc)
  claim if result {
    every voter in voters { @has_loop(graph, tour, voter, bloc) }
  } else {
    (old self).has_another_owner(bloc)
  }

  for at, voter in voters {
    invariant @is_of(tour) and @has_given_only_to(old self, bloc)
    invariant every done in 0..at { @has_loop(graph, tour, voters[done], bloc) }

    (from, to) = (tour.times[graph.start(voter)], tour.times[graph.end(voter)])
    if not (@take_climb(tour, to, from, bloc) and @take_climb(tour, from, to, bloc)) {
      return false
    }
  }

  true
}

// Takes the loose branches that hold one time and not the other.
fn Turf.take_climb(edit self, tour: Tour, inside: Size, outside: Size, bloc: Size) -> Bool {
  proved require @is_of(tour), inside < tour.visits.size
  claim @is_of(tour) and @has_given_only_to(old self, bloc)
  claim if result {
    every branch in 0..tour.visits.size {
      if tour.is_loose(branch) and tour.holds(branch, inside) and not tour.holds(branch, outside) {
        @owners[branch] == bloc
      }
    }
  } else {
    (old self).has_another_owner(bloc)
  }

  var time = inside
  while tour.nearest[time] is some(branch) and not tour.holds(branch, outside) {
    invariant every other in 0..tour.visits.size {
      if tour.is_loose(other) and tour.holds(other, inside) {
        tour.holds(other, time) or @owners[other] == bloc
      }
    }

    decreases time

    if @owners[branch] is some(owner) and owner != bloc { return false }
    @owners[branch] = bloc
    time = tour.visits[branch].parent else panic("a loose branch has a parent")
  }

  true
}

// Returns the shift of the node at each time. A branch also moves with each one that it's inside.
fn shifts_by_time<R: Relation>(
  graph: Graph<R>,
  is_kept: ProofOnly<List<Bool>>,
  tour: Tour,
  winners: [Bloc<R>],
) -> List<R> {
  proved require tour.is_of(graph, is_kept),
    every winner in winners { winner.branch < tour.visits.size }
  claim result.size == tour.visits.size
  claim if is_lawful<R>() {
    every time in 0..result.size { is_shifted(tour, winners, result, time) }
  }

  var shifts = List.filled(tour.visits.size, R.identity())
  for at, winner in winners {
    invariant if is_lawful<R>() {
      every time, shift in shifts { shift == own_shift(winners[..at], time) }
    }

    shifts[winner.branch] = winner.shift
  }

  for time, visit in tour.visits {
    invariant if is_lawful<R>() {
      (every done in 0..time { is_shifted(tour, winners, shifts, done) })
        and every later in time..shifts.size { shifts[later] == own_shift(winners, later) }
    }

    if visit.parent is some(parent) { shifts[time] = shifts[parent].then(shifts[time]) }
  }

  shifts
}
