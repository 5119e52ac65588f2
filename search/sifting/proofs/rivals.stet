// Shows that an edge's rivals are the lone ties of the loose branches that it enters or leaves.

part of evidence

import ../../../algebra { regroups, undoes }
import ../../graph { relation_of }
import ../../routes { is_satisfied, move_is_satisfied, satisfy_chosen }
import ../../shifts { mending_shift }
import ../rounds { branch_between, exchange_frees_a_branch, inward }
import ../tour { loose_branch_has_only_ties, ties_are_counted }

spec fn lone_tie_of(tour: Tour, branch: Int) -> Size? {
  if not (0 <= branch < tour.visits.size) { return none }
  if tour.is_loose(branch) and tour.tie_count(branch) == 1 {
    tour.visits[branch].arrival?.edge
  } else {
    none
  }
}

spec fn is_lone_tie(tour: Tour, inside: Size, outside: Size, index: Size) -> Bool {
  any branch in 0..tour.visits.size {
    lone_tie_of(tour, branch) == index
      and tour.holds(branch, inside)
      and not tour.holds(branch, outside)
  }
}

proof fn tie_is_alone<R: Relation>(
  graph: Graph<R>,
  is_kept: [Bool],
  tour: Tour,
  branch: Size,
  own: Move,
) {
  require tour.is_of(graph, is_kept), branch < tour.visits.size
  require tour.visits[branch].arrival == own
  claim tour.hangs_by(graph, is_kept, branch, own.edge)
  claim (tour.tie_count(branch) == 1) == every index in 0..graph.edges.size {
    index == own.edge or not tour.hangs_by(graph, is_kept, branch, index)
  }

  ties_are_counted(graph, is_kept, tour, branch)
}

// Shifting the branch satisfies the set-aside edge, and breaks just the tie.
proof fn lone_tie_is_a_rival<R: Relation>(
  graph: Graph<R>,
  guess: Guess<R>,
  tour: Tour,
  aside: Size,
  branch: Size,
  own: Move,
) {
  require is_lawful<R>(), is_round(graph, guess, tour), aside < graph.edges.size
  require branch < tour.visits.size, tour.visits[branch].arrival == own
  require tour.is_loose(branch), tour.tie_count(branch) == 1, tour.is_crossed(graph, branch, aside)
  claim is_rival(graph, tour.is_trusted, guess.is_kept, aside, own.edge)

  tie_is_alone(graph, guess.is_kept, tour, branch, own)
  (values, move) = (guess.values, inward(graph, tour, branch, aside))
  shift = mending_shift(graph, values, move)
  others = range_list(0, values.size).map(node => if tour.holds(branch, tour.times[node]) {
    shift.followed_by(values[node])
  } else {
    values[node]
  })

  prove is_satisfied(graph, others, aside) by {
    undoes(values[graph.start(move)].followed_by(relation_of(graph, move)), values[graph.end(move)])
    move_is_satisfied(graph, others, move)
  }

  prove every index, edge in graph.edges {
    if guess.is_kept[index] and index != own.edge { is_satisfied(graph, others, index) }
  } by {
    loose_branch_has_only_ties(graph, guess.is_kept, tour, branch, index)
    regroups(shift, values[edge.from], edge.relation)
  }
}

proof fn rival_is_a_lone_tie<R: Relation>(
  graph: Graph<R>,
  guess: Guess<R>,
  tour: Tour,
  aside: Size,
  index: Size,
  others: [R],
) {
  require is_lawful<R>(), is_round(graph, guess, tour), joins_pieces(graph, guess.is_kept)
  require guess.is_kept.get(aside) == false,
    guess.is_kept.get(index) == true,
    not tour.is_trusted[index]

  spec is_chosen = guess.is_kept.with_item_at(aside, true).with_item_at(index, false)

  require satisfy_chosen(graph, others, is_chosen)

  claim any branch in 0..tour.visits.size {
    lone_tie_of(tour, branch) == index and tour.is_crossed(graph, branch, aside)
  }

  ends = (graph.edges[index].from, graph.edges[index].to)
  exchange_frees_a_branch(graph, guess, tour, is_chosen, others, ends, aside)
  if branch_between(graph, tour, ends) is some(branch)
      and tour.visits[branch].arrival is some(own) {
    tie_is_alone(graph, guess.is_kept, tour, branch, own)
  }
}

proof fn rivals_are_lone_ties<R: Relation>(
  graph: Graph<R>,
  guess: Guess<R>,
  tour: Tour,
  aside: Size,
  index: Size,
) {
  require is_lawful<R>(), is_round(graph, guess, tour), joins_pieces(graph, guess.is_kept)
  require guess.is_kept.get(aside) == false, index < graph.edges.size

  spec from = tour.times[graph.edges[aside].from]
  spec to = tour.times[graph.edges[aside].to]

  claim is_rival(graph, tour.is_trusted, guess.is_kept, aside, index)
    == (is_lone_tie(tour, from, to, index) or is_lone_tie(tour, to, from, index))

  prove every branch in 0..tour.visits.size {
    if lone_tie_of(tour, branch) == index and tour.is_crossed(graph, branch, aside) {
      is_rival(graph, tour.is_trusted, guess.is_kept, aside, index)
    }
  } by {
    if tour.visits[branch].arrival is some(own) {
      lone_tie_is_a_rival(graph, guess, tour, aside, branch, own)
    }
  }

  if not guess.is_kept[index] or tour.is_trusted[index] { return }
  is_chosen = guess.is_kept.with_item_at(aside, true).with_item_at(index, false)
  prove every others: [R] {
    if satisfy_chosen(graph, others, is_chosen) {
      is_lone_tie(tour, from, to, index) or is_lone_tie(tour, to, from, index)
    }
  } by {
    rival_is_a_lone_tie(graph, guess, tour, aside, index, others)
  }
}
