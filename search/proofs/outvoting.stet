// Shows that if no two votes agree, then no edge is outvoted, and none can be put back.

part of votes

import ../guess { are_even, drift, drift_crosses, is_even, satisfy_chosen }
import ../routes { is_satisfied }
import ../tour {
  firm_branch_has_two_edges, kept_edge_stays_in_its_tree, marks_change_at_borders, root_is_shared,
}

spec fn are_nested(tour: Tour, branches: [Size]) -> Bool {
  (every branch in branches { branch < tour.visits.size }) and every last in 0..branches.size {
    every first in 0..last {
      branches[first] < branches[last] and tour.end(branches[last]) <= tour.end(branches[first])
    }
  }
}

// Whether these are loose branches that start before a time, and include all such that hold it.
spec fn are_around(is_trusted: [Bool], tour: Tour, time: Int, branches: [Size]) -> Bool {
  are_nested(tour, branches)
    and time <= tour.visits.size
    and (every visit in tour.visits {
      if visit.arrival is some(move) { move.edge < is_trusted.size }
    })
    and (every branch in branches { branch < time and tour.is_loose(is_trusted, branch) })
    and every branch in 0..time {
      if tour.is_loose(is_trusted, branch) and time < tour.end(branch) { branches.has(branch) }
    }
}

spec fn are_votes<R: Relation>(
  graph: Graph<R>,
  is_trusted: [Bool],
  guess: Guess<R>,
  tour: Tour,
  votes: [Vote<R>],
) -> Bool {
  is_round(graph, is_trusted, guess, tour)
    and (every vote in votes {
      is_voter(graph, is_trusted, guess, tour, vote.reach, vote.move)
        and vote.to == tour.times[graph.end(vote.move)]
        and if is_lawful<R>() { vote.shift == mending_shift(graph, guess.values, vote.move) }
    })
    and every last in 0..votes.size {
      every first in 0..last {
        votes[first].to <= votes[last].to and votes[first].move != votes[last].move
      }
    }
}

// Whether a move has a vote, which reaches each loose branch that it enters.
spec fn is_cast<R: Relation>(
  graph: Graph<R>,
  is_trusted: [Bool],
  guess: Guess<R>,
  tour: Tour,
  votes: [Vote<R>],
  move: Move,
) -> Bool {
  is_round(graph, is_trusted, guess, tour) and every branch in 0..tour.visits.size {
    if is_voter(graph, is_trusted, guess, tour, branch, move) {
      any vote in votes { vote.move == move and vote.reach <= branch }
    }
  }
}

// Whether none of the later votes before `end` shares a branch and a shift with the first.
spec fn stands_alone<R: Relation>(tour: Tour, votes: [Vote<R>], first: Int, end: Int) -> Bool {
  0 <= first < end <= votes.size
    and votes[first].reach < tour.visits.size
    and every other in first + 1..end {
      votes[other].to >= tour.end(votes[first].reach)
        or votes[other].reach > votes[first].to
        or votes[other].shift != votes[first].shift
    }
}

pub spec fn root_of(tour: Tour, node: Int) -> Size {
  time = tour.times.get(node) else return 0
  tour.visits.get(time)?.root else 0
}

pub proof fn edge_stays_in_its_tree<R: Relation>(
  graph: Graph<R>,
  is_kept: [Bool],
  tour: Tour,
  move: Move,
) {
  require tour.is_of(graph, is_kept), joins_pieces(graph, is_kept), move.edge < graph.edges.size
  claim root_of(tour, graph.start(move)) == root_of(tour, graph.end(move))

  roots = range_list(0, graph.node_count()).map(node => root_of(tour, node))
  prove every index in 0..is_kept.size {
    if is_kept[index] { is_even(graph, roots, index) }
  } by {
    kept_edge_stays_in_its_tree(graph, is_kept, tour, index)
  }

  prove are_even(graph, roots, is_kept)
}

// Whether other values satisfy every kept edge, except perhaps one.
spec fn are_rival_values<R: Relation>(
  graph: Graph<R>,
  guess: Guess<R>,
  tour: Tour,
  others: [R],
  removed: Int,
) -> Bool {
  is_lawful<R>()
    and guess.is_of(graph)
    and tour.is_of(graph, guess.is_kept)
    and joins_pieces(graph, guess.is_kept)
    and others.size == graph.node_count()
    and every index in 0..graph.edges.size {
      if guess.is_kept[index] and index != removed { is_satisfied(graph, others, index) }
    }
}

// The drift changes only at the border of the branch that hangs by the removed edge.
proof fn drift_is_even<R: Relation>(
  graph: Graph<R>,
  guess: Guess<R>,
  tour: Tour,
  others: [R],
  removed: Int,
  borders: [Size],
  a: Size,
  b: Size,
) {
  require are_rival_values(graph, guess, tour, others, removed),
    a < graph.node_count(),
    b < graph.node_count()
  require every time, visit in tour.visits {
    if visit.arrival is some(move) and move.edge == removed { borders.has(time) }
  }

  require root_of(tour, a) == root_of(tour, b)
  require every branch in borders { not tour.separates(branch, tour.times[a], tour.times[b]) }
  claim drift(guess.values, others, a) == drift(guess.values, others, b)

  marks = tour.visits.map(visit => drift(guess.values, others, visit.node))
  prove every time, visit in tour.visits {
    if visit.parent is some(parent) and not borders.has(time) { marks[time] == marks[parent] }
  } by {
    if visit.arrival is some(move) { drift_crosses(graph, guess.values, others, move) }
  }

  marks_change_at_borders(graph, guess.is_kept, tour, marks, borders, tour.times[a], tour.times[b])
}

// If no branch hangs by the removed edge, the other values satisfy no set-aside edge.
proof fn nothing_is_freed<R: Relation>(
  graph: Graph<R>,
  guess: Guess<R>,
  tour: Tour,
  others: [R],
  removed: Int,
  index: Size,
) {
  require are_rival_values(graph, guess, tour, others, removed), is_satisfied(graph, others, index)
  require every visit in tour.visits {
    if visit.arrival is some(move) { move.edge != removed }
  }

  claim guess.is_kept[index]

  move = Move { edge: index, is_backward: false }
  edge_stays_in_its_tree(graph, guess.is_kept, tour, move)
  drift_is_even(graph, guess, tour, others, removed, [], graph.start(move), graph.end(move))
  drift_crosses(graph, guess.values, others, move)
}

// Returns the move across an edge that doesn't leave a branch.
spec fn inward<R: Relation>(graph: Graph<R>, tour: Tour, branch: Size, index: Size) -> Move {
  require index < graph.edges.size, branch < tour.visits.size, tour.times.size == graph.node_count()

  Move { edge: index, is_backward: tour.holds(branch, tour.times[graph.edges[index].from]) }
}

// If one does, all the edges that the other values satisfy across its border need the same shift.
proof fn border_decides<R: Relation>(
  graph: Graph<R>,
  guess: Guess<R>,
  tour: Tour,
  others: [R],
  branch: Size,
  own: Move,
  index: Size,
) {
  require are_rival_values(graph, guess, tour, others, own.edge), is_satisfied(graph, others, index)
  require branch < tour.visits.size, tour.visits[branch].arrival == own

  spec near = drift(guess.values, others, graph.start(own))
  spec far = drift(guess.values, others, graph.end(own))

  claim guess.is_kept[index] == (near == far or not tour.is_crossed(graph, branch, index))
  claim if tour.is_crossed(graph, branch, index) {
    mending_shift(graph, guess.values, inward(graph, tour, branch, index))
      == near.undone().followed_by(far)
  }

  move = inward(graph, tour, branch, index)
  prove every time, visit in tour.visits {
    if visit.arrival is some(other) and other.edge == own.edge { time == branch }
  }

  edge_stays_in_its_tree(graph, guess.is_kept, tour, move)
  drift_crosses(graph, guess.values, others, move)
  if tour.is_crossed(graph, branch, index) {
    root_is_shared(graph, guess.is_kept, tour, branch, tour.times[graph.end(move)])
    drift_is_even(graph, guess, tour, others, own.edge, [branch], graph.end(move), graph.end(own))
    drift_is_even(
      graph,
      guess,
      tour,
      others,
      own.edge,
      [branch],
      graph.start(move),
      graph.start(own),
    )
  } else {
    drift_is_even(
      graph,
      guess,
      tour,
      others,
      own.edge,
      [branch],
      graph.start(move),
      graph.end(move),
    )
  }
}

spec fn are_lone_votes<R: Relation>(
  graph: Graph<R>,
  is_trusted: [Bool],
  guess: Guess<R>,
  tour: Tour,
  votes: [Vote<R>],
) -> Bool {
  are_votes(graph, is_trusted, guess, tour, votes)
    and (every move: Move { is_cast(graph, is_trusted, guess, tour, votes, move) })
    and every first in 0..votes.size { stands_alone(tour, votes, first, votes.size) }
}

proof fn lone_voters_differ<R: Relation>(
  graph: Graph<R>,
  is_trusted: [Bool],
  guess: Guess<R>,
  tour: Tour,
  votes: [Vote<R>],
  branch: Size,
  a: Move,
  b: Move,
) {
  require is_lawful<R>(), are_lone_votes(graph, is_trusted, guess, tour, votes), a != b
  require is_voter(graph, is_trusted, guess, tour, branch, a),
    is_voter(graph, is_trusted, guess, tour, branch, b)
  claim mending_shift(graph, guess.values, a) != mending_shift(graph, guess.values, b)

  prove is_cast(graph, is_trusted, guess, tour, votes, a)
    and is_cast(graph, is_trusted, guess, tour, votes, b)

  if votes.find_where(vote => vote.move == a and vote.reach <= branch) is some(i)
      and votes.find_where(vote => vote.move == b and vote.reach <= branch) is some(j) {
    branches_nest(graph, guess.is_kept, tour, votes[min(i, j)].reach, branch)
    prove votes[min(i, j)].shift != votes[max(i, j)].shift
  }
}

proof fn no_two_are_freed<R: Relation>(
  graph: Graph<R>,
  is_trusted: [Bool],
  guess: Guess<R>,
  tour: Tour,
  votes: [Vote<R>],
  others: [R],
  removed: Size,
  first: Size,
  last: Size,
) {
  require are_rival_values(graph, guess, tour, others, removed),
    are_lone_votes(graph, is_trusted, guess, tour, votes)
  require is_trusted.get(removed) == false, first != last
  require is_satisfied(graph, others, first), is_satisfied(graph, others, last)
  claim guess.is_kept[first] or guess.is_kept[last]

  if guess.is_kept[first] or guess.is_kept[last] { return }
  if tour.visits.find_where(visit => visit.arrival is some(move) and move.edge == removed)
        is some(branch)
      and tour.visits[branch].arrival is some(own) {
    border_decides(graph, guess, tour, others, branch, own, first)
    border_decides(graph, guess, tour, others, branch, own, last)
    prove every index in 0..graph.edges.size {
      if guess.is_kept[index] and index != removed { not tour.is_crossed(graph, branch, index) }
    } by {
      border_decides(graph, guess, tour, others, branch, own, index)
    }

    if not tour.is_loose(is_trusted, branch) {
      firm_branch_has_two_edges(graph, guess.is_kept, is_trusted, tour, branch, own)
    }

    lone_voters_differ(
      graph,
      is_trusted,
      guess,
      tour,
      votes,
      branch,
      inward(graph, tour, branch, first),
      inward(graph, tour, branch, last),
    )
  } else {
    nothing_is_freed(graph, guess, tour, others, removed, first)
  }
}

proof fn lone_votes_settle<R: Relation>(
  graph: Graph<R>,
  is_trusted: [Bool],
  guess: Guess<R>,
  tour: Tour,
  votes: [Vote<R>],
) {
  require is_lawful<R>(),
    joins_pieces(graph, guess.is_kept),
    are_lone_votes(graph, is_trusted, guess, tour, votes)
  claim is_settled(graph, is_trusted, guess.is_kept)

  is_kept = guess.is_kept
  prove every others: [R] {
    every index in 0..is_kept.size {
      if satisfy_chosen(graph, others, is_kept.with_item_at(index, true)) { is_kept[index] }
    }
  } by {
    nothing_is_freed(graph, guess, tour, others, -1, index)
  }

  prove every others: [R] {
    every removed in 0..is_kept.size {
      every last in 0..is_kept.size {
        every first in 0..last {
          if not is_trusted[removed]
              and satisfy_chosen(
                graph,
                others,
                is_kept
                  .with_item_at(removed, false)
                  .with_item_at(first, true)
                  .with_item_at(last, true),
              ) {
            is_kept[first] or is_kept[last]
          }
        }
      }
    }
  } by {
    no_two_are_freed(graph, is_trusted, guess, tour, votes, others, removed, first, last)
  }
}
