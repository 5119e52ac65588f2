// Swaps outvoted edges for their voters, as many at once as don't disturb each other.

import ../relation { Relation }
import ./graph { Graph }
import ./guess { Guess }
import ./tour { Tour }
import ./votes { Bloc, Vote }

// Returns a guess that keeps more edges, since each swap loses one and wins at least two.
internal fn swapped<R: Relation>(
  graph: Graph<R>,
  is_trusted: [Bool],
  guess: Guess<R>,
  tour: Tour,
  votes: [Vote<R>],
  blocs: [Bloc],
) -> Guess<R> {
  var shifts = List.filled(tour.visits.size, R.identity()), turf = Turf.new(tour, is_trusted)

  // A wrong edge tends to have more votes against it than the good ones that hang from it do.
  for number, bloc in blocs.sorted_by(bloc => -bloc.voters.size) {
    (first, second) = (votes[bloc.voters[0]], votes[bloc.voters[1]])
    if turf.take_loop(tour, first, number) and turf.take_loop(tour, second, number) {
      shifts[bloc.branch] = first.shift
    }
  }

  // A branch also moves with each one that it's inside.
  var values = copy guess.values
  for time, visit in tour.visits {
    parent = visit.parent else continue
    shifts[time] = shifts[parent].then(shifts[time])
    values[visit.node] = shifts[time].then(values[visit.node])
  }

  Guess.new(graph, values)
}

// A vote holds only while no other branch that it enters or leaves is shifted. So each loose branch
// belongs to the first bloc that crosses its border, and any other that does waits for a later
// round.
type Turf {
  // The smallest loose branch that holds each time.
  nearest: List<Size?>,
  owners: List<Size?>,
}

fn Turf.new(tour: Tour, is_trusted: [Bool]) -> Turf {
  var nearest = List<Size?>()
  for time, visit in tour.visits {
    nearest.push(
      if tour.is_loose(is_trusted, time) {
        time
      } else if visit.parent is some(parent) {
        nearest[parent]
      } else {
        none
      }
    )
  }

  Turf { nearest, owners: List.filled(tour.visits.size, none) }
}

// Returns false if it meets a branch that another bloc has.
fn Turf.take_loop<R: Relation>(edit self, tour: Tour, vote: Vote<R>, bloc: Size) -> Bool {
  @take_climb(tour, vote.to, vote.from, bloc) and @take_climb(tour, vote.from, vote.to, bloc)
}

// Takes the loose branches that hold one time and not the other.
fn Turf.take_climb(edit self, tour: Tour, inside: Size, outside: Size, bloc: Size) -> Bool {
  var time = inside
  while @nearest[time] is some(branch) and not tour.holds(branch, outside) {
    if @owners[branch] is some(owner) and owner != bloc { return false }
    @owners[branch] = bloc
    time = tour.visits[branch].parent else panic("a loose branch has a parent")
  }

  true
}
