// Edges, and walks along them.

import ./relation { Relation }

// The fact that the value of `from`, followed by `relation`, is the value of `to`.
pub data Edge<Node: Owned, R: Owned> { from: Node, to: Node, relation: R }

// One edge, as a walk crosses it. `edge` is its position in the list of edges. If the walk goes
// against it, then its ends are swapped and its relation is inverted.
pub data Step<Node: Owned, R: Owned> {
  edge: Size,
  is_backward: Bool,
  from: Node,
  to: Node,
  relation: R,
}

// Returns the step that crosses one of the edges.
pub fn step_across<Node: Owned + Copy, R: Relation>(
  edges: [Edge<Node, R>],
  index: Size,
  is_backward: Bool,
) -> Step<Node, R> {
  edge = edges[index]
  if is_backward {
    Step {
      edge: index,
      is_backward,
      from: edge.to,
      to: edge.from,
      relation: edge.relation.inverse(),
    }
  } else {
    Step { edge: index, is_backward, from: edge.from, to: edge.to, relation: edge.relation }
  }
}

// Returns what a walk's relations compose to.
pub fn compose<Node: Owned, R: Relation>(steps: [Step<Node, R>]) -> R {
  var net = R.identity()
  for step in steps { net = net.then(step.relation) }
  net
}
