// Says what a tour is, and shows how its branches nest.

part of tour

// Whether a visit comes from the given time, or from a later one.
spec fn is_under(visit: Visit, top: Int) -> Bool { visit.parent is some(parent) and parent >= top }

// Whether all the times after `top` and before `end` are in its branch.
spec fn are_under(visits: [Visit], top: Int, end: Int) -> Bool {
  0 <= top and end <= visits.size and every time in top + 1..end { is_under(visits[time], top) }
}

// Whether a visit could be made at that time, by a depth-first walk.
spec fn is_next_visit<R: Relation>(
  graph: Graph<R>,
  is_kept: [Bool],
  visits: [Visit],
  visit: Visit,
  time: Int,
) -> Bool {
  if visit.node >= graph.node_count() or is_kept.size != graph.edges.size or time > visits.size {
    return false
  }

  parent = visit.parent else return visit.arrival is none and visit.root == time
  visit.root <= parent < time
    and visit.root == visits[parent].root
    and are_under(visits, parent, time)
    and visit.arrival is some(move)
    and move.edge < is_kept.size
    and is_kept[move.edge]
    and graph.start(move) == visits[parent].node
    and graph.end(move) == visit.node
}

spec fn is_depth_first<R: Relation>(
  graph: Graph<R>,
  is_kept: [Bool],
  visits: [Visit],
  times: [Size],
) -> Bool {
  is_kept.size == graph.edges.size
    and times.size == graph.node_count()
    and (every node, time in times { time < visits.size and visits[time].node == node })
    and (every move: Move {
      if is_kept.get(move.edge) == true { is_nested(graph, visits, times, move) }
    })
    and every time, visit in visits {
      is_next_visit(graph, is_kept, visits, visit, time) and times[visit.node] == time
    }
}

spec fn is_depth_first_so_far<R: Relation>(
  graph: Graph<R>,
  is_kept: [Bool],
  visits: [Visit],
  times: [Size],
  is_seen: [Bool],
) -> Bool {
  times.size == graph.node_count()
    and is_seen.size == times.size
    and (every node, time in times {
      if is_seen[node] { time < visits.size and visits[time].node == node }
    })
    and every time, visit in visits {
      is_next_visit(graph, is_kept, visits, visit, time)
        and is_seen[visit.node]
        and times[visit.node] == time
    }
}

// Whether any of these could come next, and taking the last leaves that true of the others.
spec fn are_pending<R: Relation>(
  graph: Graph<R>,
  is_kept: [Bool],
  visits: [Visit],
  pending: [Visit],
) -> Bool {
  (every visit in pending { is_next_visit(graph, is_kept, visits, visit, visits.size) })
    and every last in 0..pending.size {
      every first in 0..last {
        pending[first].parent is some(parent) and is_under(pending[last], parent)
      }
    }
}

// Whether a move leads to an earlier time, or stays in the branch that it starts from.
spec fn is_nested<R: Relation>(
  graph: Graph<R>,
  visits: [Visit],
  times: [Size],
  move: Move,
) -> Bool {
  move.edge < graph.edges.size
    and times.get(graph.start(move)) is some(start)
    and times.get(graph.end(move)) is some(end)
    and (end <= start or are_under(visits, start, end + 1))
}

// Whether a kept move from a node that's been seen is either pending or dealt with.
spec fn is_followed<R: Relation>(
  graph: Graph<R>,
  is_kept: [Bool],
  visits: [Visit],
  times: [Size],
  is_seen: [Bool],
  pending: [Visit],
  move: Move,
) -> Bool {
  if move.edge < graph.edges.size
      and is_kept.get(move.edge) == true
      and is_seen.get(graph.start(move)) == true {
    if is_seen.get(graph.end(move)) == true {
      is_nested(graph, visits, times, move)
    } else {
      any visit in pending { visit.arrival == move }
    }
  }
}

// Whether a kept move starts between two times, and doesn't lead back to its node's parent.
spec fn leaves<R: Relation>(
  graph: Graph<R>,
  is_kept: [Bool],
  visits: [Visit],
  times: [Size],
  first: Int,
  end: Int,
  move: Move,
) -> Bool {
  move.edge < graph.edges.size
    and is_kept.get(move.edge) == true
    and graph.end(move) < times.size
    and times.get(graph.start(move)) is some(start)
    and first <= start < min(end, visits.size)
    and visits[start].parent != times[graph.end(move)]
}

spec fn has_way_out<R: Relation>(
  graph: Graph<R>,
  is_kept: [Bool],
  visits: [Visit],
  times: [Size],
  time: Int,
  branch: Branch,
) -> Bool {
  if branch.earliest < time {
    any move: Move {
      leaves(graph, is_kept, visits, times, time, branch.end, move)
        and times[graph.end(move)] == branch.earliest
    }
  }
}

spec fn is_measured_so_far<R: Relation>(
  graph: Graph<R>,
  is_kept: [Bool],
  visits: [Visit],
  times: [Size],
  time: Int,
  branch: Branch,
) -> Bool {
  time < branch.end
    and are_under(visits, time, branch.end)
    and has_way_out(graph, is_kept, visits, times, time, branch)
    and every move: Move {
      if leaves(graph, is_kept, visits, times, time, branch.end, move) {
        branch.earliest <= times[graph.end(move)]
      }
    }
}

spec fn is_measured<R: Relation>(
  graph: Graph<R>,
  is_kept: [Bool],
  visits: [Visit],
  times: [Size],
  time: Int,
  branch: Branch,
) -> Bool {
  is_measured_so_far(graph, is_kept, visits, times, time, branch)
    and (branch.end == visits.size or not is_under(visits[branch.end], time))
}

// A branch holds its first time, and any other exactly if it holds that one's parent.
pub proof fn branch_follows_parents<R: Relation>(
  graph: Graph<R>,
  is_kept: [Bool],
  tour: Tour,
  branch: Size,
  time: Size,
) {
  require tour.is_of(graph, is_kept), branch < tour.visits.size, time < tour.visits.size
  claim tour.holds(branch, time)
    == (time == branch or (tour.visits[time].parent is some(parent) and tour.holds(branch, parent)))
}

pub proof fn branches_nest<R: Relation>(
  graph: Graph<R>,
  is_kept: [Bool],
  tour: Tour,
  outer: Size,
  inner: Size,
) {
  require tour.is_of(graph, is_kept), outer < tour.visits.size, inner < tour.visits.size
  claim if tour.holds(outer, inner) { tour.end(inner) <= tour.end(outer) }
}

pub proof fn root_is_shared<R: Relation>(
  graph: Graph<R>,
  is_kept: [Bool],
  tour: Tour,
  top: Size,
  time: Size,
) {
  require tour.is_of(graph, is_kept), top <= time, are_under(tour.visits, top, time + 1)
  decreases time
  claim tour.visits[time].root == tour.visits[top].root

  if time > top and tour.visits[time].parent is some(parent) {
    root_is_shared(graph, is_kept, tour, top, parent)
  }
}

pub proof fn kept_edge_stays_in_its_tree<R: Relation>(
  graph: Graph<R>,
  is_kept: [Bool],
  tour: Tour,
  index: Size,
) {
  require tour.is_of(graph, is_kept), index < is_kept.size, is_kept[index]
  claim tour.visits[tour.times[graph.edges[index].from]].root
    == tour.visits[tour.times[graph.edges[index].to]].root

  (from, to) = (tour.times[graph.edges[index].from], tour.times[graph.edges[index].to])
  root_is_shared(graph, is_kept, tour, min(from, to), max(from, to))
}

// If a mark, given by time, changes only at the borders of some branches, then two times of one
// tree have the same mark unless one of those separates them.
pub proof fn marks_change_at_borders<R: Relation, Mark: Exact + Equal>(
  graph: Graph<R>,
  is_kept: [Bool],
  tour: Tour,
  marks: [Mark],
  borders: [Size],
  a: Size,
  b: Size,
) {
  require tour.is_of(graph, is_kept), marks.size == tour.visits.size, a < marks.size, b < marks.size
  require every time, visit in tour.visits {
    if visit.parent is some(parent) and not borders.has(time) { marks[time] == marks[parent] }
  }

  require tour.visits[a].root == tour.visits[b].root
  require every branch in borders { not tour.separates(branch, a, b) }
  decreases a + b
  claim marks[a] == marks[b]

  (earlier, later) = (min(a, b), max(a, b))
  if earlier < later and tour.visits[later].parent is some(parent) {
    marks_change_at_borders(graph, is_kept, tour, marks, borders, earlier, parent)
  }
}
