// Shows that a branch is loose exactly when the kept edges across its border are all its ties, and
// none of them is trusted.

part of tour

spec fn is_tie<R: Relation>(
  graph: Graph<R>,
  is_kept: [Bool],
  visits: [Visit],
  times: [Size],
  branch: Int,
  index: Int,
) -> Bool {
  is_kept.get(index) == true
    and graph.edges.get(index) is some(edge)
    and times.get(edge.from) is some(from)
    and times.get(edge.to) is some(to)
    and branch == max(from, to)
    and visits.get(branch) is some(visit)
    and visit.parent == min(from, to)
}

// Returns how many of the first few edges are ties of a branch.
spec fn ties_among<R: Relation>(
  graph: Graph<R>,
  is_kept: [Bool],
  visits: [Visit],
  times: [Size],
  branch: Int,
  edge_count: Int,
) -> Int {
  claim 0 <= result <= max(edge_count, 0)

  if edge_count <= 0 { return 0 }
  ties_among(graph, is_kept, visits, times, branch, edge_count - 1)
    + Int(is_tie(graph, is_kept, visits, times, branch, edge_count - 1))
}

// Whether these are each branch's ties among the first few edges.
spec fn are_counted<R: Relation>(
  graph: Graph<R>,
  is_kept: [Bool],
  is_trusted: [Bool],
  visits: [Visit],
  times: [Size],
  edge_count: Int,
  ties: [Ties],
) -> Bool {
  is_trusted.size == graph.edges.size
    and edge_count <= is_trusted.size
    and ties.size == visits.size
    and every branch, tied in ties {
      tied.count == ties_among(graph, is_kept, visits, times, branch, edge_count)
        and tied.is_any_trusted == any index in 0..edge_count {
          is_trusted[index] and is_tie(graph, is_kept, visits, times, branch, index)
        }
    }
}

// Whether that's the next larger loose branch that holds one, or else there's none.
spec fn is_above(
  visits: [Visit],
  branches: [Branch],
  ties: [Ties],
  inner: Int,
  found: Size?,
) -> Bool {
  branches.size == visits.size
    and ties.size == visits.size
    and 0 <= inner < visits.size
    and (if found is some(outer) {
      outer < inner
        and hangs_loose(visits, branches, ties, outer)
        and branches[inner].end <= branches[outer].end
    })
    and every other in 0..inner {
      if hangs_loose(visits, branches, ties, other) and inner < branches[other].end {
        found is some(outer) and other <= outer
      }
    }
}

// Whether the branches nest, and `above` leads through the loose ones. It follows from `is_of`.
pub spec fn Tour.can_be_climbed(self) -> Bool {
  @above.size == @visits.size
    and (every inner, found in @above {
      inner < @end(inner) and is_above(@visits, @branches, @ties, inner, found)
    })
    and every inner in 0..@visits.size {
      every outer in 0..inner {
        if @holds(outer, inner) { @end(inner) <= @end(outer) }
      }
    }
}

// Whether a climb through the loose branches that hold a time has come to one, or to its end.
pub spec fn Tour.is_climbing(self, time: Int, next: Size?) -> Bool {
  if next is some(branch) {
    branch < @visits.size and @is_loose(branch) and branch <= time < @end(branch)
  }
}

// Whether a branch is one that such a climb has gone through.
pub spec fn Tour.has_climbed(self, time: Int, next: Size?, branch: Int) -> Bool {
  0 <= branch < @visits.size
    and @is_loose(branch)
    and branch <= time < @end(branch)
    and if next is some(larger) { larger < branch }
}

// Returns whether each edge is a tie of the branch.
pub spec fn Tour.tie_flags<R: Relation>(
  self,
  graph: Graph<R>,
  is_kept: [Bool],
  branch: Int,
) -> [Bool] {
  claim result.size == graph.edges.size
  claim every index, flag in result { flag == @hangs_by(graph, is_kept, branch, index) }

  range_list(0, graph.edges.size).map(index => @hangs_by(graph, is_kept, branch, index))
}

pub proof fn ties_are_counted<R: Relation>(
  graph: Graph<R>,
  is_kept: [Bool],
  tour: Tour,
  branch: Size,
) {
  require tour.is_of(graph, is_kept), branch < tour.visits.size
  claim tour.tie_count(branch) == tour.tie_flags(graph, is_kept, branch).count(flag => flag)
}

// A loose branch's ties are just the kept edges that cross its border, and none is trusted.
pub proof fn loose_branch_has_only_ties<R: Relation>(
  graph: Graph<R>,
  is_kept: [Bool],
  tour: Tour,
  branch: Size,
  index: Size,
) {
  require tour.is_of(graph, is_kept), branch < tour.visits.size
  require tour.is_loose(branch), index < is_kept.size, is_kept[index]
  claim tour.is_crossed(graph, branch, index) == tour.hangs_by(graph, is_kept, branch, index)
  claim if tour.is_crossed(graph, branch, index) { not tour.is_trusted[index] }

  // In a depth-first walk, a kept edge can only leave a branch for an earlier time.
  if tour.is_crossed(graph, branch, index) {
    move = Move { edge: index, is_backward: tour.holds(branch, tour.times[graph.edges[index].to]) }
    prove is_nested(graph, tour.visits, tour.times, move) and tour.times[graph.end(move)] < branch
    prove not leaves(graph, is_kept, tour.visits, tour.times, branch, tour.end(branch), move)
    prove tour.times[graph.start(move)] == branch
  }
}

// Any other branch but a root's is held by a kept edge that's trusted, or isn't a tie.
pub proof fn firm_branch_is_held<R: Relation>(
  graph: Graph<R>,
  is_kept: [Bool],
  tour: Tour,
  branch: Size,
) {
  require tour.is_of(graph, is_kept), branch < tour.visits.size
  require tour.visits[branch].parent is not none, not tour.is_loose(branch)
  claim any index in 0..is_kept.size {
    is_kept[index]
      and tour.is_crossed(graph, branch, index)
      and (tour.is_trusted[index] or not tour.hangs_by(graph, is_kept, branch, index))
  }
}

pub proof fn arrival_is_a_tie<R: Relation>(
  graph: Graph<R>,
  is_kept: [Bool],
  tour: Tour,
  branch: Size,
) {
  require tour.is_of(graph, is_kept), branch < tour.visits.size
  claim if tour.visits[branch].arrival is some(move) {
    tour.hangs_by(graph, is_kept, branch, move.edge) and tour.tie_count(branch) > 0
  }
}
