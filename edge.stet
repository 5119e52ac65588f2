// Edges, and walks along them.

import ./relation { Relation }

// The fact that the value of `from`, followed by `relation`, is the value of `to`.
pub data Edge<Node: Owned, R: Owned> { from: Node, to: Node, relation: R }

// Whether an edge joins two nodes, in either direction.
pub spec fn Edge.is_between<Node: Owned + Equal, R: Owned>(self, a: Node, b: Node) -> Bool {
  (@from == a and @to == b) or (@from == b and @to == a)
}

// One edge, as a walk crosses it. `edge` is its position in the list of edges. If the walk goes
// against it, then its ends are swapped and its relation is inverted.
pub data Step<Node: Owned, R: Owned> {
  edge: Size,
  is_backward: Bool,
  from: Node,
  to: Node,
  relation: R,
}

// Returns the step that crosses one of the edges.
internal fn step_across<Node: Owned + Copy + Equal, R: Relation>(
  edges: [Edge<Node, R>],
  index: Size,
  is_backward: Bool,
) -> Step<Node, R> {
  proved require index < edges.size
  claim is_step(edges, result)

  edge = edges[index]
  if is_backward {
    Step {
      edge: index,
      is_backward,
      from: edge.to,
      to: edge.from,
      relation: edge.relation.inverse(),
    }
  } else {
    Step { edge: index, is_backward, from: edge.from, to: edge.to, relation: edge.relation }
  }
}

// Returns what a walk's relations compose to.
pub fn compose<Node: Owned, R: Relation>(steps: [Step<Node, R>]) -> R {
  claim identical(result, composition(steps))

  var net = R.identity()
  for step in steps { net = net.then(step.relation) }

  net
}

// Whether each step starts where the one before it ended, and the first where the last one did.
pub fn is_closed_chain<Node: Owned + Equal, R: Owned>(steps: [Step<Node, R>]) -> Bool {
  claim result
    == (steps.size > 0
      and steps[steps.size - 1].to == steps[0].from
      and every at in 1..steps.size { steps[at - 1].to == steps[at].from })

  last = steps.last() else return false
  for at in 1..steps.size {
    if steps[at - 1].to != steps[at].from { return false }
  }

  last.to == steps[0].from
}

// Whether a step crosses the edge that it names, in the direction that it says.
pub spec fn is_step<Node: Owned + Equal, R: Relation>(
  edges: [Edge<Node, R>],
  step: Step<Node, R>,
) -> Bool {
  edge = edges.get(step.edge) else return false
  if step.is_backward {
    step.from == edge.to
      and step.to == edge.from
      and identical(step.relation, edge.relation.inverse())
  } else {
    step.from == edge.from and step.to == edge.to and identical(step.relation, edge.relation)
  }
}

// Whether there's at least one step, each crosses an edge, and each starts where the last one
// ended.
pub spec fn is_walk<Node: Owned + Equal, R: Relation>(
  edges: [Edge<Node, R>],
  steps: [Step<Node, R>],
) -> Bool {
  steps.size > 0
    and (every step in steps { is_step(edges, step) })
    and every at in 1..steps.size { steps[at - 1].to == steps[at].from }
}

pub spec fn composition<Node: Owned, R: Relation>(steps: [Step<Node, R>]) -> R {
  last = steps.last() else return R.identity()
  composition(steps[..steps.size - 1]).then(last.relation)
}

// Whether a walk ends where it starts, and yet changes something.
pub spec fn is_contradictory_loop<Node: Owned + Equal, R: Relation>(
  edges: [Edge<Node, R>],
  steps: [Step<Node, R>],
) -> Bool {
  is_walk(edges, steps)
    and steps[steps.size - 1].to == steps[0].from
    and composition(steps) != R.identity()
}

pub spec fn visits_no_node_twice<Node: Owned + Equal, R: Owned>(steps: [Step<Node, R>]) -> Bool {
  every last in 0..steps.size {
    every first in 0..last { steps[first].from != steps[last].from }
  }
}

// Whether a walk joins the starts of two of a loop's steps, and is shorter than both ways along it.
pub spec fn is_shortcut<Node: Owned + Equal, R: Relation>(
  edges: [Edge<Node, R>],
  steps: [Step<Node, R>],
  walk: [Step<Node, R>],
) -> Bool {
  is_walk(edges, walk) and any first in 0..steps.size {
    any last in 0..steps.size {
      walk[0].from == steps[first].from
        and walk[walk.size - 1].to == steps[last].from
        and walk.size < min((last - first).abs(), steps.size - (last - first).abs())
    }
  }
}

pub spec fn has_no_shortcut<Node: Owned + Equal, R: Relation>(
  edges: [Edge<Node, R>],
  steps: [Step<Node, R>],
) -> Bool {
  every walk: List<Step<Node, R>> { not is_shortcut(edges, steps, walk) }
}

// Whether no contradictory loop has fewer steps, even one that visits a node twice.
pub spec fn is_shortest_contradiction<Node: Owned + Equal, R: Relation>(
  edges: [Edge<Node, R>],
  steps: [Step<Node, R>],
) -> Bool {
  every other: List<Step<Node, R>> {
    if is_contradictory_loop(edges, other) { steps.size <= other.size }
  }
}

// Whether the first step crosses the earliest of the steps' edges, and does so forward.
pub spec fn starts_with_earliest_edge<Node: Owned, R: Owned>(steps: [Step<Node, R>]) -> Bool {
  steps.first() is some(first)
    and not first.is_backward
    and every step in steps { first.edge <= step.edge }
}

pub spec fn satisfies_all<Node: Owned + Key, R: Relation>(
  values: SpecMap<Node, R>,
  edges: [Edge<Node, R>],
) -> Bool {
  every edge in edges {
    values.get(edge.from) is some(start)
      and values.get(edge.to) is some(end)
      and start.followed_by(edge.relation) == end
  }
}

// Whether the nodes could be given values that satisfy every edge.
pub spec fn can_all_be_true<Node: Owned + Key, R: Relation>(edges: [Edge<Node, R>]) -> Bool {
  any values: SpecMap<Node, R> { satisfies_all(values, edges) }
}

// Whether the nodes could be given values that satisfy the chosen edges.
pub spec fn can_be_true_together<Node: Owned + Key, R: Relation>(
  edges: [Edge<Node, R>],
  is_chosen: [Bool],
) -> Bool {
  any values: SpecMap<Node, R> { satisfies_chosen(values, edges, is_chosen) }
}

pub spec fn satisfies_chosen<Node: Owned + Key, R: Relation>(
  values: SpecMap<Node, R>,
  edges: [Edge<Node, R>],
  is_chosen: [Bool],
) -> Bool {
  is_chosen.size == edges.size and every at, edge in edges {
    if is_chosen[at] {
      values.get(edge.from) is some(start)
        and values.get(edge.to) is some(end)
        and start.followed_by(edge.relation) == end
    }
  }
}

// Whether the only kept edges that aren't chosen are untrusted ones between those two nodes.
pub spec fn drops_only<Node: Owned + Equal, R: Owned>(
  edges: [Edge<Node, R>],
  is_trusted: [Bool],
  is_kept: [Bool],
  is_chosen: [Bool],
  a: Node,
  b: Node,
) -> Bool {
  is_trusted.size == edges.size
    and is_kept.size == edges.size
    and is_chosen.size == edges.size
    and every at, edge in edges {
      if is_kept[at] and not is_chosen[at] { edge.is_between(a, b) and not is_trusted[at] }
    }
}

// Whether a contradictory loop is made of the chosen edges.
pub spec fn is_loop_among<Node: Owned + Equal, R: Relation>(
  edges: [Edge<Node, R>],
  is_chosen: [Bool],
  steps: [Step<Node, R>],
) -> Bool {
  is_contradictory_loop(edges, steps) and every step in steps { is_chosen.get(step.edge) == true }
}

// Whether no contradictory loop of the chosen edges has fewer steps.
pub spec fn is_shortest_among<Node: Owned + Equal, R: Relation>(
  edges: [Edge<Node, R>],
  is_chosen: [Bool],
  steps: [Step<Node, R>],
) -> Bool {
  every other: List<Step<Node, R>> {
    if is_loop_among(edges, is_chosen, other) { steps.size <= other.size }
  }
}

// Whether the positions are in a list of that size, each once and in order.
pub spec fn are_rising(positions: [Size], size: Int) -> Bool {
  (every position in positions { position < size }) and every last in 0..positions.size {
    every first in 0..last { positions[first] < positions[last] }
  }
}

// Whether no edge joins any of these nodes to a node that isn't one of them.
pub spec fn is_cut_off<Node: Owned + Key, R: Relation>(
  edges: [Edge<Node, R>],
  nodes: Set<Node>,
) -> Bool {
  every edge in edges { nodes.has(edge.from) == nodes.has(edge.to) }
}

// Returns the nodes that the edges mention, each once, in the order in which they first do.
pub spec fn mentioned_nodes<Node: Owned + Equal, R: Owned>(edges: [Edge<Node, R>]) -> [Node] {
  last = edges.last() else return []
  with_node(with_node(mentioned_nodes(edges[..edges.size - 1]), last.from), last.to)
}

pub spec fn with_node<Node: Owned + Equal>(nodes: [Node], node: Node) -> [Node] {
  if nodes.has(node) { nodes } else { nodes + [node] }
}
