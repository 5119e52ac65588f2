// A shift is a relation that's put before a node's value. Giving some nodes the same shift changes
// nothing between them, but may satisfy an edge that leads to them from another.

import ../algebra { drifts_differ }
import ../relation { Relation, is_lawful }
import ./graph { Graph, Move, relation_of }
import ./routes { is_satisfied, move_is_satisfied }

// Returns the relation that would satisfy a move, if it came before the value at the move's end.
pub spec fn mending_shift<R: Relation>(graph: Graph<R>, values: [R], move: Move) -> R {
  if move.edge >= graph.edges.size or values.size != graph.node_count() { return R.identity() }
  values[graph.start(move)]
    .followed_by(relation_of(graph, move))
    .followed_by(values[graph.end(move)].undone())
}

// Works that out, from the values at the move's start and its end.
internal fn shift_to_mend<R: Relation>(graph: Graph<R>, move: Move, start: R, end: R) -> R {
  proved require move.edge < graph.edges.size
  claim if is_lawful<R>() {
    result == start.followed_by(relation_of(graph, move)).followed_by(end.undone())
  }

  graph.carry(start, move).then(end.inverse())
}

// Returns the shift that takes one value of a node to another.
pub spec fn drift<R: Relation>(values: [R], others: [R], node: Int) -> R {
  if others.get(node) is some(other) and values.get(node) is some(value) {
    other.followed_by(value.undone())
  } else {
    R.identity()
  }
}

// Across an edge that the other values satisfy, the drift changes by the shift that would mend it.
pub proof fn drift_crosses<R: Relation>(graph: Graph<R>, values: [R], others: [R], move: Move) {
  require is_lawful<R>(), values.size == graph.node_count(), others.size == values.size
  require is_satisfied(graph, others, move.edge)

  spec near = drift(values, others, graph.start(move))
  spec far = drift(values, others, graph.end(move))

  claim near.undone().followed_by(far) == mending_shift(graph, values, move)
  claim (near == far) == is_satisfied(graph, values, move.edge)

  (start, end) = (graph.start(move), graph.end(move))
  move_is_satisfied(graph, values, move)
  drifts_differ(values[start], values[end], others[start], others[end], relation_of(graph, move))
}
