// Finds the kept edges that are outvoted.
//
// Removing the kept edges between two nodes frees something only if they're the ties of a loose
// branch, whose values can then be shifted together by one relation. Each set-aside edge that
// enters the branch votes for the shift that would satisfy it. The ties are outvoted if one shift
// has more votes than there are ties.

part proofs/allies, proofs/outvoting

import ../../relation { Relation, is_lawful }
import ../graph { Graph, Move, has_no_repeats }
import ../routes { mending_shift }
import ./guess { Guess }
import ./kept { is_settled, joins_pieces }
import ./tour { Tour, arrival_is_a_tie, branches_nest }

// A move across a set-aside edge. `to` is the time that it leads to, and `reach` is the largest
// loose branch that it enters.
data Vote<R: Relation> { move: Move, to: Size, reach: Size, shift: R }

// The moves that vote for one shift of a loose branch: how many there are, and enough of them to
// outvote its ties.
pub data Bloc<R: Relation> { branch: Size, shift: R, size: Size, voters: List<Move> }

// Whether the guess and the tour are of this graph, and of the same kept edges.
pub spec fn is_round<R: Relation>(graph: Graph<R>, guess: Guess<R>, tour: Tour) -> Bool {
  guess.is_of(graph) and tour.is_of(graph, guess.is_kept)
}

// Whether a move crosses a set-aside edge into a loose branch.
pub spec fn is_voter<R: Relation>(
  graph: Graph<R>,
  guess: Guess<R>,
  tour: Tour,
  branch: Size,
  move: Move,
) -> Bool {
  require is_round(graph, guess, tour)

  branch < tour.visits.size
    and tour.is_loose(branch)
    and guess.is_kept.get(move.edge) == false
    and tour.holds(branch, tour.times[graph.end(move)])
    and not tour.holds(branch, tour.times[graph.start(move)])
}

// Whether these moves all vote for that shift of a loose branch, and outnumber its ties.
pub spec fn is_majority<R: Relation>(
  graph: Graph<R>,
  guess: Guess<R>,
  tour: Tour,
  branch: Size,
  shift: R,
  voters: [Move],
) -> Bool {
  is_round(graph, guess, tour)
    and branch < tour.visits.size
    and tour.is_loose(branch)
    and voters.size > tour.tie_count(branch)
    and voters.all_distinct(voter => voter)
    and every voter in voters {
      is_voter(graph, guess, tour, branch, voter)
        and if is_lawful<R>() { mending_shift(graph, guess.values, voter) == shift }
    }
}

pub spec fn is_bloc<R: Relation>(
  graph: Graph<R>,
  guess: Guess<R>,
  tour: Tour,
  bloc: Bloc<R>,
) -> Bool {
  is_majority(graph, guess, tour, bloc.branch, bloc.shift, bloc.voters)
}

// Returns some blocs, if any ties are outvoted.
internal fn find_blocs<R: Relation>(graph: Graph<R>, guess: Guess<R>, tour: Tour) -> List<Bloc<R>> {
  proved require is_round(graph, guess, tour)
  claim every bloc in result { is_bloc(graph, guess, tour, bloc) }
  claim if is_lawful<R>() and joins_pieces(graph, guess.is_kept) and result.is_empty() {
    is_settled(graph, tour.is_trusted, guess.is_kept)
  }

  votes = cast_votes(graph, guess, tour)
  skips = skips_of(votes)
  var blocs = List<Bloc<R>>(), is_spent = List.filled(votes.size, false)
  for first, leader in votes {
    invariant if is_lawful<R>() and blocs.is_empty() {
      every at, vote in votes {
        if at < first or is_spent[at] { is_in_vain(graph, guess, tour, vote) }
      }
    }

    if is_spent[first] { continue }
    allies = allies_of(tour, votes, skips, is_spent, first)
    if outvoted_branch(graph, guess, tour, votes, allies) is some(branch) {
      members = entering(tour, votes, allies, branch)
      for at in members { is_spent[at] = true }

      voters = members[..=tour.tie_count(branch)].map(at => votes[at].move)
      proof members_outvote(graph, guess, tour, votes, branch, leader.shift, members, voters)
      blocs.push(Bloc { branch, shift: leader.shift, size: members.size, voters })
    } else {
      proof if is_lawful<R>() and blocs.is_empty() {
        leader_is_in_vain(graph, guess, tour, votes, is_spent, first, allies)
      }

      // A repeated reading enters no branch that the leader doesn't, so it would do no better.
      for at in allies {
        invariant is_spent.size == votes.size
          and if is_lawful<R>() and blocs.is_empty() {
            every done, vote in votes {
              if done <= first or is_spent[done] { is_in_vain(graph, guess, tour, vote) }
            }
          }

        if votes[at].to == leader.to and votes[at].reach == leader.reach { is_spent[at] = true }
      }
    }
  }

  proof if is_lawful<R>() and joins_pieces(graph, guess.is_kept) and blocs.is_empty() {
    vain_votes_settle(graph, guess, tour, votes)
  }

  blocs
}

// Whether a vote enters a branch that's loose.
fn Vote.enters(self, tour: Tour, branch: Size) -> Bool {
  @reach <= branch and tour.holds(branch, @to)
}

// Returns, for each vote, the position of the next one that reaches an earlier branch, or the end.
fn skips_of<R: Relation>(votes: [Vote<R>]) -> List<Size> {
  claim result.size == votes.size and every at, skip in result { is_skip(votes, at, skip) }

  var skips = List.filled(votes.size, Size(0))
  for at, vote in reverse votes {
    var skip: Size = at + 1
    while skip < votes.size and votes[skip].reach >= vote.reach {
      decreases votes.size - skip

      skip = skips[skip]
    }

    skips[at] = skip
  }

  skips
}

// Returns the positions of a vote, and of the later ones that aren't spent and want the same shift
// of some branch. Relations can't be sorted or hashed, so it's compared with each within its reach.
fn allies_of<R: Relation>(
  tour: Tour,
  votes: [Vote<R>],
  skips: [Size],
  is_spent: [Bool],
  first: Size,
) -> List<Size> {
  proved require first < votes.size, is_spent.size == votes.size, are_in_order(tour, votes)
  proved require skips.size == votes.size and every at, skip in skips { is_skip(votes, at, skip) }
  claim are_allies(tour, votes, is_spent, first, votes.size, result)

  leader = votes[first]
  end = tour.end(leader.reach)
  var allies: List<Size> = [first], other: Size = first + 1
  while other < votes.size and votes[other].to < end {
    // Every ally before `other` has been found, since a skip passes only votes that reach too
    // little.
    invariant are_allies(tour, votes, is_spent, first, other, allies)
    decreases votes.size - other

    vote = votes[other]
    if vote.reach > leader.to {
      other = skips[other]
    } else {
      if not is_spent[other] and vote.shift == leader.shift { allies.push(other) }
      other += 1
    }
  }

  allies
}

// Returns a loose branch that the first of some allies enters, and whose ties they outvote.
fn outvoted_branch<R: Relation>(
  graph: Graph<R>,
  guess: Guess<R>,
  tour: Tour,
  votes: [Vote<R>],
  allies: [Size],
) -> Size? {
  proved require are_votes(graph, guess, tour, votes), allies.size > 0
  proved require every at in allies { at < votes.size }
  claim if result is some(branch) {
    branch < tour.visits.size and tour.is_loose(branch) and outvote(tour, votes, allies, branch)
  }

  claim if result is none {
    every branch in 0..tour.visits.size {
      if tour.is_loose(branch) and votes[allies[0]].enters(tour, branch) {
        not outvote(tour, votes, allies, branch)
      }
    }
  }

  leader = votes[allies[0]]
  if allies.size == 1 {
    prove every branch in 0..tour.visits.size {
      if tour.is_loose(branch) { tour.tie_count(branch) > 0 }
    } by {
      arrival_is_a_tie(graph, guess.is_kept, tour, branch)
    }

    return none
  }

  // The best branch tends to be one that they all enter, or as many as still share one.
  var shared = leader.reach, last = leader.to
  for at in allies {
    if votes[at].to < tour.end(shared) {
      shared = max(shared, votes[at].reach)
      last = votes[at].to
    }
  }

  best = smallest_outvoted(graph, guess, tour, votes, allies, last)
  if best is not none or last == leader.to { return best }
  smallest_outvoted(graph, guess, tour, votes, allies, leader.to)
}

// Returns such a branch that also holds a time. It takes the smallest, since only one bloc in a
// round can shift a branch, and a large one may be open to thousands.
fn smallest_outvoted<R: Relation>(
  graph: Graph<R>,
  guess: Guess<R>,
  tour: Tour,
  votes: [Vote<R>],
  allies: [Size],
  held: Size,
) -> Size? {
  proved require are_votes(graph, guess, tour, votes), allies.size > 0
  proved require every at in allies { at < votes.size }
  claim if result is some(branch) {
    branch < tour.visits.size and tour.is_loose(branch) and outvote(tour, votes, allies, branch)
  }

  claim if result is none {
    every branch in 0..tour.visits.size {
      if tour.is_loose(branch)
          and votes[allies[0]].enters(tour, branch)
          and tour.holds(branch, held) {
        not outvote(tour, votes, allies, branch)
      }
    }
  }

  leader = votes[allies[0]]
  var next = tour.nearest(leader.to)
  while next is some(branch) and branch >= leader.reach {
    invariant tour.is_climbing(leader.to, next) and every other in 0..tour.visits.size {
      if tour.has_climbed(leader.to, next, other) and tour.holds(other, held) {
        not outvote(tour, votes, allies, other)
      }
    }

    decreases next else -1

    if tour.holds(branch, held) and can_outvote(tour, votes, allies, branch) { return branch }
    next = tour.above[branch]
  }

  none
}

fn can_outvote<R: Relation>(tour: Tour, votes: [Vote<R>], allies: [Size], branch: Size) -> Bool {
  proved require branch < tour.visits.size, every at in allies { at < votes.size }
  claim result == outvote(tour, votes, allies, branch)

  ties = tour.tie_count(branch)
  allies.size > ties and entering(tour, votes, allies, branch).size > ties
}

// Returns the allies that enter a loose branch.
fn entering<R: Relation>(tour: Tour, votes: [Vote<R>], allies: [Size], branch: Size) -> List<Size> {
  proved require branch < tour.visits.size, every at in allies { at < votes.size }
  claim result == support(tour, votes, allies, branch)

  var members = List<Size>()
  for at in allies {
    if votes[at].enters(tour, branch) { members.push(at) }
  }

  members
}

// Returns the votes in order of the times that they lead to.
fn cast_votes<R: Relation>(graph: Graph<R>, guess: Guess<R>, tour: Tour) -> List<Vote<R>> {
  proved require is_round(graph, guess, tour)
  claim are_votes(graph, guess, tour, result)
  claim every move: Move { is_cast(graph, guess, tour, result, move) }

  // `around` has the loose branches that hold the current time, from the largest to the smallest.
  var votes = List<Vote<R>>(), around = List<Size>()
  for to, visit in tour.visits {
    invariant are_votes(graph, guess, tour, votes) and every vote in votes { vote.to < to }
    invariant every move: Move {
      if move.edge < graph.edges.size and tour.times[graph.end(move)] < to {
        is_cast(graph, guess, tour, votes, move)
      }
    }

    invariant are_around(tour, to, around)

    while around.last() is some(branch) and not tour.holds(branch, to) {
      invariant are_around(tour, to, around)

      _ = around.pop()
    }

    prove every branch in around { tour.holds(branch, to) }
    prove every branch in around { tour.end(to) <= tour.end(branch) } by {
      branches_nest(graph, guess.is_kept, tour, branch, to)
    }

    if tour.is_loose(to) { around.push(to) }
    prove are_around(tour, to + 1, around) and every branch in around { tour.holds(branch, to) }
    prove every branch in 0..tour.visits.size {
      if tour.is_loose(branch) and tour.holds(branch, to) { around.has(branch) }
    }

    prove has_no_repeats(graph.exits[visit.node])
    for at, exit in graph.exits[visit.node] {
      invariant are_votes(graph, guess, tour, votes)
      invariant every vote in votes {
        vote.to < to or (vote.to == to and graph.exits[visit.node][..at].has(vote.move.reversed()))
      }

      invariant every move: Move {
        if move.edge < graph.edges.size and tour.times[graph.end(move)] <= to {
          is_cast(graph, guess, tour, votes, move)
            or graph.exits[visit.node][at..].has(move.reversed())
        }
      }

      if guess.is_kept[exit.edge] { continue }
      reach = largest_without(tour, around, tour.times[graph.end(exit)]) else continue
      move = exit.reversed()
      votes.push(Vote { move, to, reach, shift: guess.shift_to_mend(graph, move) })
    }
  }

  votes
}

// Returns the first of some nested branches that doesn't hold a time.
fn largest_without(tour: Tour, branches: [Size], time: Size) -> Size? {
  proved require are_nested(tour, branches)
  claim if result is some(found) { branches.has(found) and not tour.holds(found, time) }
  claim every branch in branches {
    tour.holds(branch, time) or (result is some(found) and found <= branch)
  }

  branches.get(branches.partition_point(branch => tour.holds(branch, time)))
}
