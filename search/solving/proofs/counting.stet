// Shows that the counts in find_culprits pick out just the stops that can_shift_after describes.

part of culprits

import ../../routes { culprit_is_on_loop, is_satisfied }

// Returns how many of the first few edges are satisfied, and span the gap after a stop.
spec fn spanning_count<R: Relation>(
  graph: Graph<R>,
  survey: Survey<R>,
  edge_count: Int,
  stop: Int,
) -> Int {
  claim 0 <= result <= max(edge_count, 0)
  claim if stop < 0 { result == 0 }

  if edge_count <= 0 { return 0 }
  spanning_count(graph, survey, edge_count - 1, stop)
    + if holds_gap(graph, survey, edge_count - 1, stop) { 1 } else { 0 }
}

spec fn holds_gap<R: Relation>(graph: Graph<R>, survey: Survey<R>, index: Int, stop: Int) -> Bool {
  is_satisfied(graph, survey.forest.values(), index) and spans_gap(graph, survey, index, stop)
}

spec fn are_opened<R: Relation>(
  graph: Graph<R>,
  survey: Survey<R>,
  edge_count: Int,
  opened: [Int],
) -> Bool {
  opened.size == survey.moves.size and every stop, change in opened {
    change
      == spanning_count(graph, survey, edge_count, stop)
        - spanning_count(graph, survey, edge_count, stop - 1)
  }
}

// Whether these are the violated ones among the first few edges, in order.
spec fn are_violated<R: Relation>(
  graph: Graph<R>,
  survey: Survey<R>,
  edge_count: Int,
  violated: [Crossing],
) -> Bool {
  (every crossing in violated {
    survey.is_crossing(graph, crossing)
      and not crossing.is_satisfied
      and crossing.move.edge < edge_count
  })
    and (every at in 1..violated.size { violated[at - 1].move.edge < violated[at].move.edge })
    and every index in 0..edge_count {
      is_satisfied(graph, survey.forest.values(), index)
        or any crossing in violated { crossing.move.edge == index }
    }
}

spec fn one_shift_mends<R: Relation>(
  graph: Graph<R>,
  survey: Survey<R>,
  violated: [Crossing],
  stop: Int,
) -> Bool {
  values = survey.forest.values()
  every crossing in violated {
    crossing.first_stop <= stop < crossing.last_stop
      and mending_shift(graph, values, crossing.move)
        == mending_shift(graph, values, violated[0].move)
  }
}

// Whether these are the culprits among the loop's last edge and its edges before a stop, each once.
spec fn are_culprits_before<R: Relation>(
  graph: Graph<R>,
  survey: Survey<R>,
  stop: Int,
  culprits: [Size],
) -> Bool {
  culprits.all_distinct(culprit => culprit)
    and (every culprit in culprits { is_culprit(graph, culprit) })
    and every at, move in survey.moves {
      culprits.has(move.edge)
        == ((at < stop or at == survey.moves.size - 1) and is_culprit(graph, move.edge))
    }
}

proof fn lone_violation_is_a_culprit<R: Relation>(
  graph: Graph<R>,
  survey: Survey<R>,
  violated: [Crossing],
) {
  require is_lawful<R>(),
    survey.is_of(graph),
    are_violated(graph, survey, graph.edges.size, violated)
  claim are_culprits_before(
    graph,
    survey,
    0,
    if violated.size == 1 { [violated[0].move.edge] } else { [] },
  )

  loop_edges_differ(graph, survey)
  last_edge_is_a_culprit(graph, survey)
}

proof fn one_more_stop<R: Relation>(
  graph: Graph<R>,
  survey: Survey<R>,
  violated: [Crossing],
  stop: Int,
  is_freed: Bool,
  culprits: [Size],
) {
  require is_lawful<R>(),
    survey.is_of(graph),
    are_violated(graph, survey, graph.edges.size, violated)
  require 0 <= stop < survey.moves.size, are_culprits_before(graph, survey, stop, culprits)
  require is_freed
    == (one_shift_mends(graph, survey, violated, stop)
      and spanning_count(graph, survey, graph.edges.size, stop) == 1)
  claim are_culprits_before(
    graph,
    survey,
    stop + 1,
    if is_freed { culprits + [survey.moves[stop].edge] } else { culprits },
  )

  loop_edges_differ(graph, survey)
  if stop < survey.moves.size - 1 {
    counts_decide(graph, survey, violated, stop)
    if can_shift_after(graph, survey, stop) { shift_satisfies_the_rest(graph, survey, stop) }
    if is_culprit(graph, survey.moves[stop].edge) { culprit_allows_a_shift(graph, survey, stop) }
  }
}

proof fn counts_decide<R: Relation>(
  graph: Graph<R>,
  survey: Survey<R>,
  violated: [Crossing],
  stop: Int,
) {
  require is_lawful<R>(),
    survey.is_of(graph),
    are_violated(graph, survey, graph.edges.size, violated)
  require 0 <= stop < survey.moves.size - 1
  claim can_shift_after(graph, survey, stop)
    == (one_shift_mends(graph, survey, violated, stop)
      and spanning_count(graph, survey, graph.edges.size, stop) == 1)

  own = survey.moves[stop].edge
  loop_edges_differ(graph, survey)
  count_is_one(graph, survey, graph.edges.size, stop, own)
  shift_decides(graph, survey, violated, stop)
}

// The shift decides for the violated edges, as the count does for the satisfied ones.
proof fn shift_decides<R: Relation>(
  graph: Graph<R>,
  survey: Survey<R>,
  violated: [Crossing],
  stop: Int,
) {
  require is_lawful<R>(),
    survey.is_of(graph),
    are_violated(graph, survey, graph.edges.size, violated)
  claim one_shift_mends(graph, survey, violated, stop) == every index in 0..graph.edges.size {
    is_satisfied(graph, survey.forest.values(), index) or survives_shift(graph, survey, index, stop)
  }

  last = survey.moves[survey.moves.size - 1].edge
  prove not is_satisfied(graph, survey.forest.values(), last) by {
    loop_edges_differ(graph, survey)
  }

  prove any crossing in violated { crossing.move.edge == last }
  prove every crossing in violated {
    survives_shift(graph, survey, crossing.move.edge, stop)
      == (crossing.first_stop <= stop < crossing.last_stop
        and mending_shift(graph, survey.forest.values(), crossing.move)
          == loop_shift(graph, survey))
  }
}

proof fn count_is_one<R: Relation>(
  graph: Graph<R>,
  survey: Survey<R>,
  edge_count: Int,
  stop: Int,
  own: Int,
) {
  require holds_gap(graph, survey, own, stop), edge_count >= 0
  decreases edge_count

  spec least = if own < edge_count { 1 } else { 0 }

  claim spanning_count(graph, survey, edge_count, stop) >= least
  claim (spanning_count(graph, survey, edge_count, stop) == least)
    == every index in 0..edge_count { index == own or not holds_gap(graph, survey, index, stop) }

  if edge_count > 0 { count_is_one(graph, survey, edge_count - 1, stop, own) }
}

// Every culprit is on the loop, so none is left after its last stop.
proof fn all_are_found<R: Relation>(graph: Graph<R>, survey: Survey<R>, culprits: [Size]) {
  require is_lawful<R>(),
    survey.is_of(graph),
    are_culprits_before(graph, survey, survey.moves.size, culprits)
  claim every index in 0..graph.edges.size { culprits.has(index) == is_culprit(graph, index) } by {
    if is_culprit(graph, index) { culprit_is_on_loop(graph, survey.moves, index) }
  }
}
