// Shows that if no votes outvote a branch's ties, then no more edges can be kept by giving up those
// between two nodes.

part of rounds

import ../../../edge { drops_only }
import ../../routes { is_satisfied, satisfy_chosen }
import ../../shifts { drift, drift_crosses }
import ../kept { is_even, is_settled, joins_pieces, kept_count }
import ../tour {
  Visit, firm_branch_is_held, kept_edge_stays_in_its_tree, marks_change_at_borders, root_is_shared,
  ties_are_counted,
}
import ./exchanges { exchange_costs, won_among }

pub spec fn root_of(tour: Tour, node: Int) -> Size {
  time = tour.times.get(node) else return 0
  tour.visits.get(time)?.root else 0
}

pub proof fn edge_stays_in_its_tree<R: Relation>(
  graph: Graph<R>,
  is_kept: [Bool],
  tour: Tour,
  move: Move,
) {
  require tour.is_of(graph, is_kept), joins_pieces(graph, is_kept), move.edge < graph.edges.size
  claim root_of(tour, graph.start(move)) == root_of(tour, graph.end(move))

  roots = range_list(0, graph.node_count()).map(node => root_of(tour, node))
  prove every index in 0..is_kept.size {
    if is_kept[index] { is_even(graph, roots, index) }
  } by {
    kept_edge_stays_in_its_tree(graph, is_kept, tour, index)
  }
}

// Whether other values satisfy every kept edge, except perhaps those between two nodes.
spec fn are_rival_values<R: Relation>(
  graph: Graph<R>,
  guess: Guess<R>,
  tour: Tour,
  others: [R],
  ends: (Size, Size),
) -> Bool {
  is_lawful<R>()
    and guess.is_of(graph)
    and tour.is_of(graph, guess.is_kept)
    and joins_pieces(graph, guess.is_kept)
    and others.size == graph.node_count()
    and every index, edge in graph.edges {
      if guess.is_kept[index] and not edge.is_between(ends.0, ends.1) {
        is_satisfied(graph, others, index)
      }
    }
}

// Whether a visit arrives by an edge between two nodes.
spec fn arrives_between<R: Relation>(graph: Graph<R>, visit: Visit, ends: (Size, Size)) -> Bool {
  visit.arrival is some(move)
    and graph.edges.get(move.edge) is some(edge)
    and edge.is_between(ends.0, ends.1)
}

// The drift changes only at the border of the branch that hangs by the removed edges.
proof fn drift_is_even<R: Relation>(
  graph: Graph<R>,
  guess: Guess<R>,
  tour: Tour,
  others: [R],
  ends: (Size, Size),
  borders: [Size],
  a: Size,
  b: Size,
) {
  require are_rival_values(graph, guess, tour, others, ends),
    a < graph.node_count(),
    b < graph.node_count()
  require every time, visit in tour.visits {
    if arrives_between(graph, visit, ends) { borders.has(time) }
  }

  require root_of(tour, a) == root_of(tour, b)
  require every branch in borders { not tour.separates(branch, tour.times[a], tour.times[b]) }
  claim drift(guess.values, others, a) == drift(guess.values, others, b)

  marks = tour.visits.map(visit => drift(guess.values, others, visit.node))
  prove every time, visit in tour.visits {
    if visit.parent is some(parent) and not borders.has(time) { marks[time] == marks[parent] }
  } by {
    if visit.arrival is some(move) { drift_crosses(graph, guess.values, others, move) }
  }

  marks_change_at_borders(graph, guess.is_kept, tour, marks, borders, tour.times[a], tour.times[b])
}

// If no branch hangs by the removed edges, the other values satisfy no set-aside edge.
proof fn nothing_is_freed<R: Relation>(
  graph: Graph<R>,
  guess: Guess<R>,
  tour: Tour,
  others: [R],
  ends: (Size, Size),
  index: Size,
) {
  require are_rival_values(graph, guess, tour, others, ends), is_satisfied(graph, others, index)
  require every visit in tour.visits { not arrives_between(graph, visit, ends) }
  claim guess.is_kept[index]

  move = Move { edge: index, is_backward: false }
  edge_stays_in_its_tree(graph, guess.is_kept, tour, move)
  drift_is_even(graph, guess, tour, others, ends, [], graph.start(move), graph.end(move))
  drift_crosses(graph, guess.values, others, move)
}

// Returns the move across an edge that doesn't leave a branch.
pub spec fn inward<R: Relation>(graph: Graph<R>, tour: Tour, branch: Size, index: Size) -> Move {
  require index < graph.edges.size, branch < tour.visits.size, tour.times.size == graph.node_count()

  Move { edge: index, is_backward: tour.holds(branch, tour.times[graph.edges[index].from]) }
}

// If one does, all the edges that the other values satisfy across its border need the same shift.
proof fn border_decides<R: Relation>(
  graph: Graph<R>,
  guess: Guess<R>,
  tour: Tour,
  others: [R],
  ends: (Size, Size),
  branch: Size,
  own: Move,
  index: Size,
) {
  require are_rival_values(graph, guess, tour, others, ends), is_satisfied(graph, others, index)
  require branch < tour.visits.size, tour.visits[branch].arrival == own
  require arrives_between(graph, tour.visits[branch], ends)

  spec near = drift(guess.values, others, graph.start(own))
  spec far = drift(guess.values, others, graph.end(own))

  claim guess.is_kept[index] == (near == far or not tour.is_crossed(graph, branch, index))
  claim if tour.is_crossed(graph, branch, index) {
    mending_shift(graph, guess.values, inward(graph, tour, branch, index))
      == near.undone().followed_by(far)
  }

  move = inward(graph, tour, branch, index)
  prove every time, visit in tour.visits {
    if arrives_between(graph, visit, ends) { time == branch }
  }

  edge_stays_in_its_tree(graph, guess.is_kept, tour, move)
  drift_crosses(graph, guess.values, others, move)
  if tour.is_crossed(graph, branch, index) {
    root_is_shared(graph, guess.is_kept, tour, branch, tour.times[graph.end(move)])
    drift_is_even(graph, guess, tour, others, ends, [branch], graph.end(move), graph.end(own))
    drift_is_even(graph, guess, tour, others, ends, [branch], graph.start(move), graph.start(own))
  } else {
    drift_is_even(graph, guess, tour, others, ends, [branch], graph.start(move), graph.end(move))
  }
}

// Whether other values satisfy the chosen edges, which leave out no kept ones but some untrusted
// ones between two nodes.
pub spec fn is_exchange<R: Relation>(
  graph: Graph<R>,
  guess: Guess<R>,
  tour: Tour,
  is_chosen: [Bool],
  others: [R],
  ends: (Size, Size),
) -> Bool {
  is_lawful<R>()
    and is_round(graph, guess, tour)
    and joins_pieces(graph, guess.is_kept)
    and drops_only(graph.edges, tour.is_trusted, guess.is_kept, is_chosen, ends.0, ends.1)
    and satisfy_chosen(graph, others, is_chosen)
}

// Returns the branch whose ties are between two nodes.
pub spec fn branch_between<R: Relation>(graph: Graph<R>, tour: Tour, ends: (Size, Size)) -> Size? {
  tour.visits.find_where(visit => arrives_between(graph, visit, ends))
}

// A set-aside edge can only come back by entering a loose branch, which then loses all of its ties.
pub proof fn exchange_frees_a_branch<R: Relation>(
  graph: Graph<R>,
  guess: Guess<R>,
  tour: Tour,
  is_chosen: [Bool],
  others: [R],
  ends: (Size, Size),
  won: Size,
) {
  require is_exchange(graph, guess, tour, is_chosen, others, ends)
  require won < graph.edges.size, is_chosen[won], not guess.is_kept[won]
  claim branch_between(graph, tour, ends) is some(branch)
    and branch < tour.visits.size
    and tour.is_loose(branch)
    and tour.is_crossed(graph, branch, won)
    and every index in 0..graph.edges.size {
      if tour.hangs_by(graph, guess.is_kept, branch, index) { not is_chosen[index] }
    }

  if branch_between(graph, tour, ends) is some(branch)
      and tour.visits[branch].arrival is some(own) {
    border_decides(graph, guess, tour, others, ends, branch, own, won)
    prove every index in 0..graph.edges.size {
      if guess.is_kept[index] and is_chosen[index] { not tour.is_crossed(graph, branch, index) }
    } by {
      border_decides(graph, guess, tour, others, ends, branch, own, index)
    }

    prove every index, edge in graph.edges {
      if guess.is_kept[index] and edge.is_between(ends.0, ends.1) {
        tour.hangs_by(graph, guess.is_kept, branch, index)
      }
    }

    if not tour.is_loose(branch) { firm_branch_is_held(graph, guess.is_kept, tour, branch) }
  } else {
    nothing_is_freed(graph, guess, tour, others, ends, won)
  }
}

pub spec fn has_no_majority<R: Relation>(graph: Graph<R>, guess: Guess<R>, tour: Tour) -> Bool {
  every branch: Size {
    every shift: R {
      every voters: [Move] { not is_majority(graph, guess, tour, branch, shift, voters) }
    }
  }
}

proof fn exchange_gains_nothing<R: Relation>(
  graph: Graph<R>,
  guess: Guess<R>,
  tour: Tour,
  is_chosen: [Bool],
  others: [R],
  ends: (Size, Size),
) {
  require is_exchange(graph, guess, tour, is_chosen, others, ends)
  require has_no_majority(graph, guess, tour)
  claim kept_count(is_chosen) <= kept_count(guess.is_kept)

  size = graph.edges.size
  won = won_among(guess.is_kept, is_chosen, size)
  if won.size == 0 {
    exchange_costs(guess.is_kept, is_chosen, is_chosen.map(_ => false), size)
    return
  }

  exchange_frees_a_branch(graph, guess, tour, is_chosen, others, ends, won[0])
  if branch_between(graph, tour, ends) is some(branch)
      and tour.visits[branch].arrival is some(own) {
    shift = mending_shift(graph, guess.values, inward(graph, tour, branch, won[0]))
    voters = inward_moves(graph, tour, branch, won)
    border_decides(graph, guess, tour, others, ends, branch, own, won[0])
    prove every at, voter in voters {
      is_voter(graph, guess, tour, branch, voter)
        and mending_shift(graph, guess.values, voter) == shift
    } by {
      border_decides(graph, guess, tour, others, ends, branch, own, won[at])
    }

    prove voters.all_distinct(voter => voter)
    prove not is_majority(graph, guess, tour, branch, shift, voters)
    ties_are_counted(graph, guess.is_kept, tour, branch)
    exchange_costs(guess.is_kept, is_chosen, tour.tie_flags(graph, guess.is_kept, branch), size)
  }
}

spec fn inward_moves<R: Relation>(
  graph: Graph<R>,
  tour: Tour,
  branch: Size,
  indexes: [Size],
) -> [Move] {
  require branch < tour.visits.size, tour.times.size == graph.node_count()
  require every index in indexes { index < graph.edges.size }
  claim result.size == indexes.size
  claim every at, move in result { move == inward(graph, tour, branch, indexes[at]) }

  indexes.map(index => inward(graph, tour, branch, index))
}

pub proof fn no_majority_settles<R: Relation>(graph: Graph<R>, guess: Guess<R>, tour: Tour) {
  require is_lawful<R>(), is_round(graph, guess, tour), joins_pieces(graph, guess.is_kept)
  require has_no_majority(graph, guess, tour)
  claim is_settled(graph, tour.is_trusted, guess.is_kept)

  prove every is_chosen: [Bool] {
    every others: [R] {
      every a: Size {
        every b: Size {
          if drops_only(graph.edges, tour.is_trusted, guess.is_kept, is_chosen, a, b)
              and satisfy_chosen(graph, others, is_chosen) {
            kept_count(is_chosen) <= kept_count(guess.is_kept)
          }
        }
      }
    }
  } by {
    exchange_gains_nothing(graph, guess, tour, is_chosen, others, (a, b))
  }
}
