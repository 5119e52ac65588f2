// Shows that a round of swaps keeps more edges, loses no trusted one, and splits no piece.

part of swaps

import ../../../algebra { regroups, undoes }
import ../../graph { Move, relation_of }
import ../../routes { move_is_satisfied }
import ../kept { are_even, is_even, kept_count }
import ../rounds { edge_stays_in_its_tree }
import ../tour {
  branch_follows_parents, branches_nest, loose_branch_has_only_ties, marks_change_at_borders,
  root_is_shared, ties_are_counted,
}
import ./exchanges { exchange_gains }

// Whether that's a larger loose branch that holds one, and any between them are pinned.
spec fn Turf.is_above(self, tour: Tour, inner: Int, found: Size?) -> Bool {
  @fates.size == tour.visits.size
    and 0 <= inner < tour.visits.size
    and (if found is some(outer) {
      outer < inner and tour.is_loose(outer) and tour.end(inner) <= tour.end(outer)
    })
    and every other in 0..inner {
      if tour.is_loose(other) and inner < tour.end(other) {
        @fates[other] == :pinned or (found is some(outer) and other <= outer)
      }
    }
}

spec fn Turf.is_of(self, tour: Tour) -> Bool {
  @above.size == tour.visits.size
    and @fates.size == tour.visits.size
    and every branch, found in @above { @is_above(tour, branch, found) }
}

// Whether all that has changed is that open branches, other than that one, have been pinned.
spec fn Turf.has_only_pinned(self, earlier: Turf, own: Size) -> Bool {
  @fates.size == earlier.fates.size and every branch, fate in earlier.fates {
    @fates[branch] == fate or (fate == :open and @fates[branch] == :pinned and branch != own)
  }
}

// Whether each loose branch that a voter crosses is pinned, apart from its own.
spec fn Turf.has_pinned<R: Relation>(
  self,
  graph: Graph<R>,
  tour: Tour,
  voter: Move,
  own: Size,
) -> Bool {
  @fates.size == tour.visits.size and every branch, fate in @fates {
    if tour.is_loose(branch) and tour.is_crossed(graph, branch, voter.edge) {
      branch == own or fate == :pinned
    }
  }
}

spec fn Turf.is_held_by<R: Relation>(self, graph: Graph<R>, tour: Tour, winner: Bloc<R>) -> Bool {
  @fates.get(winner.branch) == :shifted
    and every voter in winner.majority { @has_pinned(graph, tour, voter, winner.branch) }
}

proof fn winner_is_added<R: Relation>(
  graph: Graph<R>,
  guess: Guess<R>,
  tour: Tour,
  turf: Turf,
  winners: [Bloc<R>],
  bloc: Bloc<R>,
) {
  require are_apart(graph, tour, winners), is_bloc(graph, guess, tour, bloc)
  require every winner in winners {
    is_bloc(graph, guess, tour, winner) and turf.is_held_by(graph, tour, winner)
  }

  require turf.fates.get(bloc.branch) == :open
  require every voter in bloc.majority { turf.has_pinned(graph, tour, voter, bloc.branch) }
  claim are_apart(graph, tour, winners + [bloc])
}

// Whether one bloc's voters stay on one side of another's branch.
spec fn leaves_alone<R: Relation>(
  graph: Graph<R>,
  tour: Tour,
  bloc: Bloc<R>,
  other: Bloc<R>,
) -> Bool {
  every voter in bloc.majority { not tour.is_crossed(graph, other.branch, voter.edge) }
}

spec fn are_apart<R: Relation>(graph: Graph<R>, tour: Tour, blocs: [Bloc<R>]) -> Bool {
  every a in 0..blocs.size {
    every b in 0..blocs.size { a == b or leaves_alone(graph, tour, blocs[a], blocs[b]) }
  }
}

spec fn own_shift<R: Relation>(winners: [Bloc<R>], time: Int) -> R {
  last = winners.last() else return R.identity()
  if last.branch == time { last.shift } else { own_shift(winners[..winners.size - 1], time) }
}

proof fn own_shift_is_a_winners<R: Relation>(winners: [Bloc<R>], time: Int) {
  decreases winners.size
  claim (any winner in winners {
    winner.branch == time and identical(winner.shift, own_shift(winners, time))
  })
    or (identical(own_shift(winners, time), R.identity())
      and every winner in winners { winner.branch != time })

  if winners.size > 0 { own_shift_is_a_winners(winners[..winners.size - 1], time) }
}

spec fn is_shifted<R: Relation>(tour: Tour, winners: [Bloc<R>], shifts: [R], time: Size) -> Bool {
  time < shifts.size
    and shifts.size == tour.visits.size
    and if tour.visits[time].parent is some(parent) {
      parent < time and shifts[time] == shifts[parent].followed_by(own_shift(winners, time))
    }
}

spec data Round<R: Relation> {
  graph: Graph<R>,
  guess: Guess<R>,
  tour: Tour,
  winners: [Bloc<R>],
  shifts: [R],
  next: Guess<R>,
}

spec fn Round.is_sound(self) -> Bool {
  is_lawful<R>()
    and is_round(@graph, @guess, @tour)
    and joins_pieces(@graph, @guess.is_kept)
    and (every winner in @winners { is_bloc(@graph, @guess, @tour, winner) })
    and are_apart(@graph, @tour, @winners)
    and @shifts.size == @tour.visits.size
    and (every time in 0..@shifts.size { is_shifted(@tour, @winners, @shifts, time) })
    and @next.is_of(@graph)
    and every node, value in @next.values {
      value == @shifts[@tour.times[node]].followed_by(@guess.values[node])
    }
}

spec fn Round.borders(self) -> [Size] { @winners.map(winner => winner.branch) }

// Whether marks, given by time, change only where a winner's branch starts.
spec fn Round.changes_at_borders<R: Relation, Mark: Exact + Equal>(self, marks: [Mark]) -> Bool {
  marks.size == @tour.visits.size and every time, visit in @tour.visits {
    if visit.parent is some(parent) and not @borders().has(time) {
      parent < time and marks[time] == marks[parent]
    }
  }
}

proof fn shifts_change_at_borders<R: Relation>(round: Round<R>) {
  require round.is_sound()
  claim round.changes_at_borders(round.shifts)

  prove every time, visit in round.tour.visits {
    if visit.parent is some(parent) and not round.borders().has(time) {
      parent < time and round.shifts[time] == round.shifts[parent]
    }
  } by {
    own_shift_is_a_winners(round.winners, time)
  }
}

spec fn Round.hangs_by(self, branch: Size, index: Int) -> Bool {
  @tour.hangs_by(@graph, @guess.is_kept, branch, index)
}

// A kept edge stays, unless a winner's branch hangs by it.
proof fn kept_edge_stays<R: Relation>(round: Round<R>, index: Size) {
  require round.is_sound(), round.guess.is_kept.get(index) == true
  require every winner in round.winners { not round.hangs_by(winner.branch, index) }
  claim round.next.is_kept[index]

  Round { graph, guess, tour, shifts, .. } = round
  edge = graph.edges[index]
  prove every branch in round.borders() { not tour.is_crossed(graph, branch, index) } by {
    if tour.is_crossed(graph, branch, index) {
      loose_branch_has_only_ties(graph, guess.is_kept, tour, branch, index)
    }
  }

  shifts_change_at_borders(round)
  edge_stays_in_its_tree(graph, guess.is_kept, tour, Move { edge: index, is_backward: false })
  marks_change_at_borders(
    graph,
    guess.is_kept,
    tour,
    shifts,
    round.borders(),
    tour.times[edge.from],
    tour.times[edge.to],
  )
  regroups(shifts[tour.times[edge.from]], guess.values[edge.from], edge.relation)
}

spec fn Round.is_voter(self, at: Int, voter: Move) -> Bool {
  @winners.get(at) is some(winner) and winner.majority.has(voter)
}

// A voter joins the same two parts as the edges that it replaces.
proof fn voter_runs_alongside<R: Relation, Mark: Exact + Equal>(
  round: Round<R>,
  marks: [Mark],
  at: Int,
  voter: Move,
  parent: Size,
) {
  require round.is_sound(), round.changes_at_borders(marks), round.is_voter(at, voter)
  require round.tour.visits[round.winners[at].branch].parent == parent
  claim marks[round.tour.times[round.graph.end(voter)]] == marks[round.winners[at].branch]
  claim marks[round.tour.times[round.graph.start(voter)]] == marks[parent]

  Round { graph, guess, tour, winners, .. } = round
  (own, from, to) =
    (winners[at].branch, tour.times[graph.start(voter)], tour.times[graph.end(voter)])

  prove every branch in round.borders() {
    not tour.separates(branch, to, own) and not tour.separates(branch, from, parent)
  } by {
    branches_nest(graph, guess.is_kept, tour, branch, own)
    branches_nest(graph, guess.is_kept, tour, own, branch)
    branch_follows_parents(graph, guess.is_kept, tour, branch, own)
  }

  edge_stays_in_its_tree(graph, guess.is_kept, tour, voter)
  root_is_shared(graph, guess.is_kept, tour, own, to)
  marks_change_at_borders(graph, guess.is_kept, tour, marks, round.borders(), to, own)
  marks_change_at_borders(graph, guess.is_kept, tour, marks, round.borders(), from, parent)
}

proof fn voter_is_kept<R: Relation>(round: Round<R>, at: Int, voter: Move) {
  require round.is_sound(), round.is_voter(at, voter)
  claim round.next.is_kept[voter.edge]

  Round { graph, guess, tour, winners, shifts, next, .. } = round
  winner = winners[at]
  prove every other in 0..winners.size {
    if winners[other].branch == winner.branch { other == at }
  }

  own_shift_is_a_winners(winners, winner.branch)
  if tour.visits[winner.branch].parent is some(parent) {
    shifts_change_at_borders(round)
    voter_runs_alongside(round, shifts, at, voter, parent)
    shift_mends(
      shifts[parent],
      guess.values[graph.start(voter)],
      relation_of(graph, voter),
      guess.values[graph.end(voter)],
    )
    move_is_satisfied(graph, next.values, voter)
  }
}

proof fn shift_mends<R: Relation>(outer: R, start: R, relation: R, end: R) {
  require is_lawful<R>()

  spec shift = start.followed_by(relation).followed_by(end.undone())

  claim outer.followed_by(start).followed_by(relation) == outer.followed_by(shift).followed_by(end)

  regroups(outer, start, relation)
  undoes(start.followed_by(relation), end)
}

spec fn aside_count(is_kept: [Bool]) -> Int { is_kept.count(kept => not kept) }

// Returns the edges that are sure to be kept, as if the first few swaps were made one at a time.
spec fn Round.kept_after(self, count: Int) -> [Bool] {
  claim result.size == @guess.is_kept.size
  claim every index, is_kept in result { is_kept == @is_sure(count, index) }

  range_list(0, @guess.is_kept.size).map(index => @is_sure(count, index))
}

spec fn Round.is_sure(self, count: Int, index: Int) -> Bool {
  0 <= count <= @winners.size
    and if @guess.is_kept.get(index) == true {
      every at in 0..count { not @hangs_by(@winners[at].branch, index) }
    } else {
      any at in 0..count {
        any voter in @winners[at].majority { voter.edge == index }
      }
    }
}

proof fn each_swap_gains<R: Relation>(round: Round<R>, count: Int) {
  require round.is_sound(), 0 <= count <= round.winners.size
  decreases count
  claim kept_count(round.kept_after(count)) >= kept_count(round.guess.is_kept) + count

  if count > 0 {
    each_swap_gains(round, count - 1)
    one_swap_gains(round, count - 1)
  }
}

proof fn one_swap_gains<R: Relation>(round: Round<R>, at: Int) {
  require round.is_sound(), 0 <= at < round.winners.size
  claim kept_count(round.kept_after(at + 1)) > kept_count(round.kept_after(at))

  Round { graph, guess, tour, winners, .. } = round
  winner = winners[at]
  prove is_bloc(graph, guess, tour, winner)

  prove every earlier in 0..at { leaves_alone(graph, tour, winners[earlier], winner) }

  won = winner.majority.map(voter => voter.edge)
  ties_are_counted(graph, guess.is_kept, tour, winner.branch)
  is_lost = tour.tie_flags(graph, guess.is_kept, winner.branch)
  exchange_gains(round.kept_after(at), round.kept_after(at + 1), is_lost, won)
}

proof fn pieces_stay_joined<R: Relation>(round: Round<R>, marks: [Size], index: Size) {
  require round.is_sound(),
    are_even(round.graph, marks, round.next.is_kept),
    round.guess.is_kept.get(index) == true
  claim is_even(round.graph, marks, index)

  Round { graph, tour, winners, .. } = round
  by_time = tour.visits.map(visit => marks[visit.node])
  prove every time, visit in tour.visits {
    if visit.parent is some(parent) and not round.borders().has(time) {
      parent < time and by_time[time] == by_time[parent]
    }
  } by {
    if visit.arrival is some(move) {
      kept_edge_stays(round, move.edge)
      prove is_even(graph, marks, move.edge)
    }
  }

  if winners.find_where(winner => round.hangs_by(winner.branch, index)) is some(at) {
    if tour.visits[winners[at].branch].parent is some(parent) {
      voter_is_kept(round, at, winners[at].majority[0])
      voter_runs_alongside(round, by_time, at, winners[at].majority[0], parent)
    }
  } else {
    kept_edge_stays(round, index)
  }
}

proof fn swaps_gain<R: Relation>(round: Round<R>) {
  require round.is_sound()
  claim aside_count(round.next.is_kept)
      <= aside_count(round.guess.is_kept) - round.winners.size by {
    sure = round.kept_after(round.winners.size)
    each_swap_gains(round, round.winners.size)
    prove every index in 0..sure.size {
      if sure[index] { round.next.is_kept[index] }
    } by {
      sure_edge_is_kept(round, index)
    }
  }

  claim every index, is_trusted in round.tour.is_trusted {
    if is_trusted and round.guess.is_kept[index] { round.next.is_kept[index] }
  }

  claim joins_pieces(round.graph, round.next.is_kept) by {
    prove every marks: [Size] {
      if are_even(round.graph, marks, round.next.is_kept) {
        are_even(round.graph, marks, round.guess.is_kept)
      }
    } by {
      prove every index, is_kept in round.guess.is_kept {
        if is_kept { is_even(round.graph, marks, index) }
      } by {
        pieces_stay_joined(round, marks, index)
      }
    }
  }
}

proof fn sure_edge_is_kept<R: Relation>(round: Round<R>, index: Size) {
  require round.is_sound(),
    index < round.guess.is_kept.size,
    round.is_sure(round.winners.size, index)
  claim round.next.is_kept[index]

  if round.guess.is_kept[index] {
    kept_edge_stays(round, index)
  } else {
    prove every at, winner in round.winners {
      every voter in winner.majority { round.next.is_kept[voter.edge] }
    } by {
      voter_is_kept(round, at, voter)
    }
  }
}
