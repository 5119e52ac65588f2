// Shows that the caller's nodes can be given values exactly when the numbered ones can.

part of labels

import ../edge { satisfies_all }
import ../search/routes { is_culprit, is_satisfied, satisfy_the_rest, twisted_loop_is_violated }

spec fn by_number<Node: Key + Owned + Copy, R: Relation>(
  numbering: Numbering<Node>,
  values: SpecMap<Node, R>,
) -> [R] {
  numbering.nodes.map(node => values.get(node) else R.identity())
}

// Gives the first few nodes their values.
spec fn by_name<Node: Key + Owned + Copy, R: Relation>(
  numbering: Numbering<Node>,
  values: [R],
  count: Int,
) -> SpecMap<Node, R> {
  require 0 <= count <= values.size, values.size == numbering.nodes.size
  claim every number in 0..count { result.get(numbering.nodes[number]) == values[number] }

  if count == 0 { return SpecMap<Node, R>() }
  by_name(numbering, values, count - 1).with_entry(numbering.nodes[count - 1], values[count - 1])
}

// Whether `kept` is the edges without one of them, or all of them if `spared` is -1.
spec fn is_rest<Node: Owned, R: Owned>(
  edges: [Edge<Node, R>],
  spared: Int,
  kept: [Edge<Node, R>],
) -> Bool {
  -1 <= spared < edges.size
    and identical(kept, if spared < 0 { edges } else { edges.without(spared) })
}

proof fn values_get_names<Node: Key + Owned + Copy, R: Relation>(
  edges: [Edge<Node, R>],
  numbering: Numbering<Node>,
  graph: Graph<R>,
  spared: Int,
  kept: [Edge<Node, R>],
  values: [R],
) {
  require is_lawful<R>(), numbering.stands_for(edges, graph), is_rest(edges, spared, kept)
  require satisfy_the_rest(graph, values, spared)
  claim can_all_be_true(kept)

  named = by_name(numbering, values, values.size)
  prove every at in 0..kept.size {
    named.get(kept[at].from) is some(start)
      and named.get(kept[at].to) is some(end)
      and start.followed_by(kept[at].relation) == end
  } by {
    index = if 0 <= spared <= at { at + 1 } else { at }
    prove identical(kept[at], edges[index]) and is_satisfied(graph, values, index)
  }
}

proof fn values_get_numbers<Node: Key + Owned + Copy, R: Relation>(
  edges: [Edge<Node, R>],
  numbering: Numbering<Node>,
  graph: Graph<R>,
  spared: Int,
  kept: [Edge<Node, R>],
  named: SpecMap<Node, R>,
) {
  require is_lawful<R>(), numbering.stands_for(edges, graph), is_rest(edges, spared, kept)
  require satisfies_all(named, kept)
  claim satisfy_the_rest(graph, by_number(numbering, named), spared)
}

proof fn accepted_edges_can_be_true<Node: Key + Owned + Copy, R: Relation>(
  edges: [Edge<Node, R>],
  numbering: Numbering<Node>,
  graph: Graph<R>,
  forest: Forest<R>,
) {
  require is_lawful<R>(), numbering.stands_for(edges, graph), forest.spans(graph)
  require every edge in graph.edges { agrees(forest.places, edge.from, edge.relation, edge.to) }
  claim can_all_be_true(edges)

  values = forest.values()

  values_get_names(edges, numbering, graph, -1, edges, values)
}

proof fn culprits_carry_over<Node: Key + Owned + Copy, R: Relation>(
  edges: [Edge<Node, R>],
  numbering: Numbering<Node>,
  graph: Graph<R>,
  moves: [Move],
) {
  require is_lawful<R>(), numbering.stands_for(edges, graph), is_twisted(graph, moves)
  claim not can_all_be_true(edges)
  claim every at in 0..edges.size {
    is_culprit(graph, at) == can_all_be_true(edges.without(at))
  } by {
    culprit_carries_over(edges, numbering, graph, at)
  }

  prove every named: SpecMap<Node, R> {
    if satisfies_all(named, edges) { not is_twisted(graph, moves) }
  } by {
    values_get_numbers(edges, numbering, graph, -1, edges, named)
    twisted_loop_is_violated(graph, by_number(numbering, named), moves)
  }
}

proof fn culprit_carries_over<Node: Key + Owned + Copy, R: Relation>(
  edges: [Edge<Node, R>],
  numbering: Numbering<Node>,
  graph: Graph<R>,
  at: Size,
) {
  require is_lawful<R>(), numbering.stands_for(edges, graph), at < edges.size
  claim is_culprit(graph, at) == can_all_be_true(edges.without(at))

  kept = edges.without(at)
  prove every values: [R] {
    if satisfy_the_rest(graph, values, at) { can_all_be_true(kept) }
  } by {
    values_get_names(edges, numbering, graph, at, kept, values)
  }

  prove every named: SpecMap<Node, R> {
    if satisfies_all(named, kept) { is_culprit(graph, at) }
  } by {
    values_get_numbers(edges, numbering, graph, at, kept, named)
  }
}
