// Walks the kept edges depth first, to find the parts of a piece that hang by one pair of nodes.
//
// A node's time is the number of nodes that were visited before it. Its branch is the node and all
// that were reached through it, and these have consecutive times. A branch is known by its first.
// Its ties are the kept edges between that node and its parent.

part proofs/branches, proofs/ties

import ../../relation { Relation }
import ../graph { Graph, Move }

// `root` and `parent` are times. A root has no parent, and no move arrives at it.
pub data Visit { node: Size, root: Size, parent: Size?, arrival: Move? }

// `earliest` is the first time that a kept edge leads to from the branch, apart from its ties.
data Branch { end: Size, earliest: Size }

data Ties { count: Size = 0, is_any_trusted: Bool = false }

pub type Tour {
  pub readonly visits: List<Visit>,
  // Each node's time.
  pub readonly times: List<Size>,
  branches: List<Branch>,
  ties: List<Ties>,
  // For each branch, the next larger loose one that holds it. To climb through the loose branches
  // that hold a time, start at `nearest`, and follow these.
  pub readonly above: List<Size?>,
  pub readonly is_trusted: ProofOnly<List<Bool>>,
}
  claim @branches.size == @visits.size and @ties.size == @visits.size

// Whether this is a tour of those edges, as the comments above describe.
pub spec fn Tour.is_of<R: Relation>(self, graph: Graph<R>, is_kept: [Bool]) -> Bool {
  is_depth_first(graph, is_kept, @visits, @times)
    and (every time, branch in @branches {
      is_measured(graph, is_kept, @visits, @times, time, branch)
    })
    and are_counted(graph, is_kept, @is_trusted, @visits, @times, graph.edges.size, @ties)
    and @above.size == @visits.size
    and every time, found in @above { is_above(@visits, @branches, @ties, time, found) }
}

internal fn Tour.new<R: Relation>(graph: Graph<R>, is_kept: [Bool], is_trusted: [Bool]) -> Tour {
  proved require is_kept.size == graph.edges.size, is_trusted.size == is_kept.size
  claim result.is_of(graph, is_kept) and result.is_trusted == is_trusted

  (visits, times) = walk(graph, is_kept)
  branches = measure(graph, is_kept, visits, times)
  ties = count_ties(graph, is_kept, is_trusted, visits, times)
  above = loose_above(graph, proof_only(is_kept), visits, proof_only(times), branches, ties)
  Tour { visits, times, branches, ties, above, is_trusted: proof_only(is_trusted) }
}

// Returns the first time after a branch.
internal fn Tour.end(self, branch: Size) -> Size { @branches[branch].end }

internal fn Tour.holds(self, branch: Size, time: Size) -> Bool { branch <= time < @end(branch) }

// Whether a branch holds just one of two times.
pub spec fn Tour.separates(self, branch: Int, a: Int, b: Int) -> Bool {
  @branches.get(branch) is some(span) and (branch <= a < span.end) != (branch <= b < span.end)
}

// Whether a branch holds just one of an edge's ends.
pub spec fn Tour.is_crossed<R: Relation>(self, graph: Graph<R>, branch: Int, index: Int) -> Bool {
  graph.edges.get(index) is some(edge)
    and @times.get(edge.from) is some(from)
    and @times.get(edge.to) is some(to)
    and @separates(branch, from, to)
}

internal fn Tour.is_loose(self, branch: Size) -> Bool {
  hangs_loose(@visits, @branches, @ties, branch)
}

// Whether a branch hangs by just its ties, and none of them is trusted.
fn hangs_loose(visits: [Visit], branches: [Branch], ties: [Ties], branch: Size) -> Bool {
  visits[branch].parent is not none
    and not ties[branch].is_any_trusted
    and branches[branch].earliest >= branch
}

// Returns the smallest loose branch that holds a time.
internal fn Tour.nearest(self, time: Size) -> Size? {
  if @is_loose(time) { time } else { @above[time] }
}

internal fn Tour.tie_count(self, branch: Size) -> Size { @ties[branch].count }

// Whether an edge is one of a branch's ties.
pub spec fn Tour.hangs_by<R: Relation>(
  self,
  graph: Graph<R>,
  is_kept: [Bool],
  branch: Int,
  index: Int,
) -> Bool {
  is_tie(graph, is_kept, @visits, @times, branch, index)
}

fn walk<R: Relation>(graph: Graph<R>, is_kept: [Bool]) -> (List<Visit>, List<Size>) {
  proved require is_kept.size == graph.edges.size
  claim is_depth_first(graph, is_kept, result.0, result.1)

  var visits = List<Visit>(), times = List.filled(graph.node_count(), Size(0))
  var is_seen = List.filled(graph.node_count(), false), pending = List<Visit>()
  for first in 0..graph.node_count() {
    invariant is_depth_first_so_far(graph, is_kept, visits, times, is_seen) and pending.is_empty()
    invariant every earlier in 0..first { is_seen[earlier] }
    invariant every move: Move {
      is_followed(graph, is_kept, visits, times, is_seen, pending, move)
    }

    pending.push(Visit { node: first, root: visits.size, parent: none, arrival: none })
    while pending.pop() is some(visit) {
      invariant is_depth_first_so_far(graph, is_kept, visits, times, is_seen)
      invariant are_pending(graph, is_kept, visits, pending)
      invariant every earlier in 0..first { is_seen[earlier] }
      invariant is_seen[first] or (pending.size == 1 and pending[0].node == first)
      invariant every move: Move {
        is_followed(graph, is_kept, visits, times, is_seen, pending, move)
      }

      decreases (is_seen.count(seen => not seen), pending.size)

      if is_seen[visit.node] { continue }
      time = visits.size
      is_seen[visit.node] = true
      times[visit.node] = time
      visits.push(visit)
      for at, move in graph.exits[visit.node] {
        invariant are_pending(graph, is_kept, visits, pending)
        invariant every other: Move {
          graph.exits[visit.node][at..].has(other)
            or is_followed(graph, is_kept, visits, times, is_seen, pending, other)
        }

        node = graph.end(move)
        if is_kept[move.edge] and not is_seen[node] {
          pending.push(Visit { node, root: visit.root, parent: time, arrival: move })
        }
      }
    }
  }

  (visits, times)
}

fn measure<R: Relation>(
  graph: Graph<R>,
  is_kept: [Bool],
  visits: [Visit],
  times: [Size],
) -> List<Branch> {
  proved require is_depth_first(graph, is_kept, visits, times)
  claim result.size == visits.size
  claim every time, branch in result { is_measured(graph, is_kept, visits, times, time, branch) }

  var branches = List.filled(visits.size, Branch { end: 0, earliest: 0 })
  for time, visit in reverse visits {
    invariant every done in time..visits.size {
      is_measured(graph, is_kept, visits, times, done, branches[done])
    }

    var branch = Branch { end: time + 1, earliest: time }
    for at, move in graph.exits[visit.node] {
      invariant every done in 0..at {
        if leaves(graph, is_kept, visits, times, time, branch.end, graph.exits[visit.node][done]) {
          branch.earliest <= times[graph.end(graph.exits[visit.node][done])]
        }
      }

      if is_kept[move.edge] and visit.parent != times[graph.end(move)] {
        branch.earliest = min(branch.earliest, times[graph.end(move)])
      }
    }

    // Each child's branch starts where the one before it ends.
    while visits.get(branch.end)?.parent is some(parent) and parent >= time {
      invariant is_measured_so_far(graph, is_kept, visits, times, time, branch)
      decreases visits.size - branch.end

      child = branches[branch.end]
      branch = Branch { end: child.end, earliest: min(branch.earliest, child.earliest) }
    }

    branches[time] = branch
  }

  branches
}

fn count_ties<R: Relation>(
  graph: Graph<R>,
  is_kept: [Bool],
  is_trusted: [Bool],
  visits: [Visit],
  times: [Size],
) -> List<Ties> {
  proved require is_depth_first(graph, is_kept, visits, times), is_trusted.size == is_kept.size
  claim are_counted(graph, is_kept, is_trusted, visits, times, graph.edges.size, result)

  var ties = List.filled(visits.size, Ties {})
  for index, edge in graph.edges {
    invariant are_counted(graph, is_kept, is_trusted, visits, times, index, ties)

    (from, to) = (times[edge.from], times[edge.to])
    if is_kept[index] and visits[max(from, to)].parent == min(from, to) {
      edit tied = ties[max(from, to)]
      tied.count += 1
      if is_trusted[index] { tied.is_any_trusted = true }
    }
  }

  ties
}

fn loose_above<R: Relation>(
  graph: Graph<R>,
  is_kept: ProofOnly<List<Bool>>,
  visits: [Visit],
  times: ProofOnly<List<Size>>,
  branches: [Branch],
  ties: [Ties],
) -> List<Size?> {
  proved require is_depth_first(graph, is_kept, visits, times)
  proved require branches.size == visits.size, ties.size == visits.size
  proved require every time, branch in branches {
    is_measured(graph, is_kept, visits, times, time, branch)
  }

  claim result.size == visits.size
    and every time, found in result { is_above(visits, branches, ties, time, found) }

  var above = List<Size?>()
  for visit in visits {
    above.push(match visit.parent {
      some(parent) => if hangs_loose(visits, branches, ties, parent) {
        parent
      } else {
        above[parent]
      }
      none => none
    })
  }

  above
}
