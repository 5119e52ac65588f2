// Walks the kept edges depth first, to find those that alone hold part of a piece to the rest.
//
// A node's time is the number of nodes that were visited before it. Its branch is the node and all
// that were reached through it, and these have consecutive times. A branch is known by its first.

import ../relation { Relation }
import ./graph { Graph, Move }

// `root` and `parent` are times. A root has no parent, and no move arrives at it.
pub data Visit { node: Size, root: Size, parent: Size?, arrival: Move? }

// `earliest` is the first time that a kept edge leads to from the branch, apart from its arrival.
data Branch { end: Size, earliest: Size }

pub type Tour {
  pub readonly visits: List<Visit>,
  // Each node's time.
  pub readonly times: List<Size>,
  branches: List<Branch>,
}

internal fn Tour.new<R: Relation>(graph: Graph<R>, is_kept: [Bool]) -> Tour {
  (visits, times) = walk(graph, is_kept)
  branches = measure(graph, is_kept, visits, times)
  Tour { visits, times, branches }
}

// Returns the first time after a branch.
internal fn Tour.end(self, branch: Size) -> Size { @branches[branch].end }

internal fn Tour.holds(self, branch: Size, time: Size) -> Bool { branch <= time < @end(branch) }

// Whether a branch hangs by just one kept edge, and that one isn't trusted.
internal fn Tour.is_loose(self, is_trusted: [Bool], branch: Size) -> Bool {
  @visits[branch].arrival is some(move)
    and not is_trusted[move.edge]
    and @branches[branch].earliest >= branch
}

fn walk<R: Relation>(graph: Graph<R>, is_kept: [Bool]) -> (List<Visit>, List<Size>) {
  var visits = List<Visit>(), times = List.filled(graph.node_count(), Size(0))
  var is_seen = List.filled(graph.node_count(), false), pending = List<Visit>()
  for first in 0..graph.node_count() {
    pending.push(Visit { node: first, root: visits.size, parent: none, arrival: none })
    while pending.pop() is some(visit) {
      if is_seen[visit.node] { continue }
      time = visits.size
      is_seen[visit.node] = true
      times[visit.node] = time
      visits.push(visit)
      for move in graph.exits[visit.node] {
        node = graph.end(move)
        if is_kept[move.edge] and not is_seen[node] {
          pending.push(Visit { node, root: visit.root, parent: time, arrival: move })
        }
      }
    }
  }

  (visits, times)
}

fn measure<R: Relation>(
  graph: Graph<R>,
  is_kept: [Bool],
  visits: [Visit],
  times: [Size],
) -> List<Branch> {
  var branches = List.filled(visits.size, Branch { end: 0, earliest: 0 })
  for time, visit in reverse visits {
    var end: Size = time + 1, earliest: Size = time
    for move in graph.exits[visit.node] {
      if is_kept[move.edge] and visit.arrival?.edge != move.edge {
        earliest = min(earliest, times[graph.end(move)])
      }
    }

    // Each child's branch starts where the one before it ends.
    while visits.get(end)?.parent is some(parent) and parent >= time {
      earliest = min(earliest, branches[end].earliest)
      end = branches[end].end
    }

    branches[time] = Branch { end, earliest }
  }

  branches
}
