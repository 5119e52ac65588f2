// Shows that the edge after a stop is a culprit exactly when the later stops' trees can be shifted.

part of culprits

import ../../../algebra { regroups, undoes }
import ../../forest { arrival_is_satisfied }
import ../../graph { relation_of }
import ../../routes { move_is_satisfied, satisfy_the_rest, twisted_loop_is_violated }
import ../../shifts { drift, drift_crosses }

// Whether an edge joins the trees up to a stop to those after it.
spec fn spans_gap<R: Relation>(graph: Graph<R>, survey: Survey<R>, index: Int, stop: Int) -> Bool {
  graph.edges.get(index) is some(edge)
    and (survey.stop_of(edge.from) <= stop) != (survey.stop_of(edge.to) <= stop)
}

// Returns the shift that mends the loop's last edge.
spec fn loop_shift<R: Relation>(graph: Graph<R>, survey: Survey<R>) -> R {
  last = survey.moves.last() else return R.identity()
  mending_shift(graph, survey.forest.values(), survey.onward(graph, last.edge))
}

// Whether shifting the trees after a stop would leave an edge satisfied.
spec fn survives_shift<R: Relation>(
  graph: Graph<R>,
  survey: Survey<R>,
  index: Size,
  stop: Int,
) -> Bool {
  values = survey.forest.values()
  if is_satisfied(graph, values, index) { return not spans_gap(graph, survey, index, stop) }
  spans_gap(graph, survey, index, stop)
    and mending_shift(graph, values, survey.onward(graph, index)) == loop_shift(graph, survey)
}

spec fn can_shift_after<R: Relation>(graph: Graph<R>, survey: Survey<R>, stop: Int) -> Bool {
  survey.moves.get(stop) is some(own) and every index in 0..graph.edges.size {
    index == own.edge or survives_shift(graph, survey, index, stop)
  }
}

proof fn loop_edges_differ<R: Relation>(graph: Graph<R>, survey: Survey<R>) {
  require is_lawful<R>(), survey.is_of(graph)
  claim every at, move in survey.moves {
    is_satisfied(graph, survey.forest.values(), move.edge) == (at < survey.moves.size - 1)
  }

  claim every last in 0..survey.moves.size {
    every first in 0..last { survey.moves[first].edge != survey.moves[last].edge }
  }

  moves = survey.moves
  twisted_loop_is_violated(graph, survey.forest.values(), moves)
}

proof fn shift_satisfies_the_rest<R: Relation>(graph: Graph<R>, survey: Survey<R>, stop: Int) {
  require is_lawful<R>(),
    survey.is_of(graph),
    0 <= stop < survey.moves.size,
    can_shift_after(graph, survey, stop)
  claim is_culprit(graph, survey.moves[stop].edge)

  values = survey.forest.values()
  shift = loop_shift(graph, survey)
  shifted = range_list(0, values.size).map(node => if survey.stop_of(node) > stop {
    shift.followed_by(values[node])
  } else {
    values[node]
  })

  prove every index in 0..graph.edges.size {
    if survives_shift(graph, survey, index, stop) { is_satisfied(graph, shifted, index) }
  } by {
    move = survey.onward(graph, index)
    (start, end) = (values[graph.start(move)], values[graph.end(move)])
    move_is_satisfied(graph, values, move)
    move_is_satisfied(graph, shifted, move)
    regroups(shift, start, relation_of(graph, move))
    undoes(start.followed_by(relation_of(graph, move)), end)
  }

  prove satisfy_the_rest(graph, shifted, survey.moves[stop].edge)
}

// Whether other values satisfy every edge but the one after a stop.
spec fn is_mended_at<R: Relation>(
  graph: Graph<R>,
  survey: Survey<R>,
  others: [R],
  stop: Int,
) -> Bool {
  is_lawful<R>()
    and survey.is_of(graph)
    and 0 <= stop < survey.moves.size
    and satisfy_the_rest(graph, others, survey.moves[stop].edge)
}

proof fn tree_drifts_together<R: Relation>(
  graph: Graph<R>,
  survey: Survey<R>,
  others: [R],
  stop: Int,
  node: Size,
) {
  require is_mended_at(graph, survey, others, stop), node < graph.node_count()
  decreases survey.forest.links[node].depth
  claim drift(survey.forest.values(), others, node)
    == drift(survey.forest.values(), others, survey.forest.places[node].root)

  if survey.forest.links[node].arrival is some(move) {
    next = if stop + 1 < survey.moves.size { stop + 1 } else { 0 }
    prove graph.end(survey.moves[stop]) == graph.start(survey.moves[next])

    // The edge that's left out joins two roots, so it isn't part of any tree.
    prove move.edge != survey.moves[stop].edge
    arrival_is_satisfied(graph, survey.forest, node)
    drift_crosses(graph, survey.forest.values(), others, move)
    tree_drifts_together(graph, survey, others, stop, graph.start(move))
  }
}

// Returns the drift of a stop's node.
spec fn drift_at<R: Relation>(graph: Graph<R>, survey: Survey<R>, others: [R], stop: Int) -> R {
  if survey.moves.get(stop) is some(move) and move.edge < graph.edges.size {
    drift(survey.forest.values(), others, graph.start(move))
  } else {
    R.identity()
  }
}

// The stops on each side of the gap drift together.
proof fn stops_drift_together<R: Relation>(
  graph: Graph<R>,
  survey: Survey<R>,
  others: [R],
  stop: Int,
  at: Int,
) {
  require is_mended_at(graph, survey, others, stop), 0 <= at < survey.moves.size
  decreases at
  claim drift_at(graph, survey, others, at)
    == drift_at(graph, survey, others, if at <= stop { 0 } else { stop + 1 })

  if at != 0 and at != stop + 1 {
    loop_edges_differ(graph, survey)
    prove graph.end(survey.moves[at - 1]) == graph.start(survey.moves[at])
    drift_crosses(graph, survey.forest.values(), others, survey.moves[at - 1])
    stops_drift_together(graph, survey, others, stop, at - 1)
  }
}

// So an edge that doesn't span the gap is satisfied, and all that do need the same shift.
proof fn gap_decides<R: Relation>(
  graph: Graph<R>,
  survey: Survey<R>,
  others: [R],
  stop: Int,
  index: Size,
) {
  require is_mended_at(graph, survey, others, stop),
    index < graph.edges.size,
    index != survey.moves[stop].edge

  spec near = drift_at(graph, survey, others, 0)
  spec far = drift_at(graph, survey, others, stop + 1)

  claim is_satisfied(graph, survey.forest.values(), index)
    == (not spans_gap(graph, survey, index, stop) or near == far)
  claim if spans_gap(graph, survey, index, stop) {
    mending_shift(graph, survey.forest.values(), survey.onward(graph, index))
      == near.undone().followed_by(far)
  }

  move = survey.onward(graph, index)
  (start, end) = (graph.start(move), graph.end(move))
  drift_crosses(graph, survey.forest.values(), others, move)
  tree_drifts_together(graph, survey, others, stop, start)
  tree_drifts_together(graph, survey, others, stop, end)
  if survey.forest.places[start].root != survey.forest.places[end].root {
    prove graph.start(survey.moves[survey.stop_of(start)]) == survey.forest.places[start].root
    prove graph.start(survey.moves[survey.stop_of(end)]) == survey.forest.places[end].root
    stops_drift_together(graph, survey, others, stop, survey.stop_of(start))
    stops_drift_together(graph, survey, others, stop, survey.stop_of(end))
  }
}

proof fn culprit_allows_a_shift<R: Relation>(graph: Graph<R>, survey: Survey<R>, stop: Int) {
  require is_lawful<R>(), survey.is_of(graph), 0 <= stop < survey.moves.size - 1
  require is_culprit(graph, survey.moves[stop].edge)
  claim can_shift_after(graph, survey, stop)

  own = survey.moves[stop].edge
  last = survey.moves[survey.moves.size - 1].edge
  prove last != own and not is_satisfied(graph, survey.forest.values(), last) by {
    loop_edges_differ(graph, survey)
  }

  prove every others: [R] {
    every index in 0..graph.edges.size {
      if satisfy_the_rest(graph, others, own) and index != own {
        survives_shift(graph, survey, index, stop)
      }
    }
  } by {
    gap_decides(graph, survey, others, stop, last)
    gap_decides(graph, survey, others, stop, index)
  }
}

// No edge spans the gap after the last stop, so nothing can be shifted there.
proof fn last_edge_is_a_culprit<R: Relation>(graph: Graph<R>, survey: Survey<R>) {
  require is_lawful<R>(), survey.is_of(graph)

  spec last = survey.moves[survey.moves.size - 1].edge

  claim is_culprit(graph, last) == satisfy_the_rest(graph, survey.forest.values(), last)

  prove every others: [R] {
    every index in 0..graph.edges.size {
      if satisfy_the_rest(graph, others, last) and index != last {
        is_satisfied(graph, survey.forest.values(), index)
      }
    }
  } by {
    gap_decides(graph, survey, others, survey.moves.size - 1, index)
  }
}
