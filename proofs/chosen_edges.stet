// Carries what's known of some of the edges over to the whole list: from the numbered graph, and
// from a list of just those.

part of labels

import ../edge { satisfies_chosen }
import ../search/routes { satisfy_chosen }
import ../search/sifting/kept { are_even, can_agree, includes, is_settled }
import ../search/ways_back { stay_among }

proof fn agreement_carries_over<Node: Key + Owned + Copy, R: Relation>(
  edges: [Edge<Node, R>],
  numbering: Numbering<Node>,
  graph: Graph<R>,
  is_chosen: [Bool],
) {
  require numbering.stands_for(edges, graph), is_chosen.size == edges.size
  claim if is_lawful<R>() {
    can_agree(graph, is_chosen) == can_be_true_together(edges, is_chosen)
  }

  if not is_lawful<R>() { return }
  prove every values: [R] {
    if satisfy_chosen(graph, values, is_chosen) { can_be_true_together(edges, is_chosen) }
  } by {
    prove satisfies_chosen(by_name(numbering, values, values.size), edges, is_chosen)
  }

  prove every named: SpecMap<Node, R> {
    if satisfies_chosen(named, edges, is_chosen) { can_agree(graph, is_chosen) }
  } by {
    prove satisfy_chosen(graph, by_number(numbering, named), is_chosen)
  }
}

proof fn choice_carries_over<Node: Key + Owned + Copy, R: Relation>(
  edges: [Edge<Node, R>],
  numbering: Numbering<Node>,
  graph: Graph<R>,
  is_trusted: [Bool],
  choice: Choice<R>,
) {
  require is_lawful<R>(),
    numbering.stands_for(edges, graph),
    choice.fits(graph),
    choice.is_joined(graph)
  require can_agree(graph, choice.is_kept), is_settled(graph, is_trusted, choice.is_kept)

  spec is_kept = choice.is_kept

  claim can_be_true_together(edges, is_kept) by {
    agreement_carries_over(edges, numbering, graph, is_kept)
  }

  claim if includes(is_kept, is_trusted) { can_be_true_together(edges, is_trusted) }

  claim every at in 0..edges.size {
    is_kept[at] or not can_be_true_together(edges, is_kept.with_item_at(at, true))
  }

  claim every a: Node {
    every b: Node { not are_outvoted_together(edges, is_trusted, is_kept, a, b) }
  } by {
    prove every is_chosen: [Bool] {
      if drops_only(edges, is_trusted, is_kept, is_chosen, a, b)
          and can_be_true_together(edges, is_chosen) {
        is_chosen.count(flag => flag) <= is_kept.count(flag => flag)
      }
    } by {
      no_more_agree(edges, numbering, graph, is_trusted, is_kept, is_chosen, a, b)
    }
  }

  claim every nodes: Set<Node> {
    if is_cut_off_among(edges, is_kept, nodes) {
      roots_agree(numbering.nodes, choice.places, nodes)
    }
  } by {
    prove are_even(
      graph,
      numbering.nodes.map(node => if nodes.has(node) { Size(1) } else { Size(0) }),
      is_kept,
    )
  }
}

proof fn no_more_agree<Node: Key + Owned + Copy, R: Relation>(
  edges: [Edge<Node, R>],
  numbering: Numbering<Node>,
  graph: Graph<R>,
  is_trusted: [Bool],
  is_kept: [Bool],
  is_chosen: [Bool],
  a: Node,
  b: Node,
) {
  require is_lawful<R>(), numbering.stands_for(edges, graph), is_settled(graph, is_trusted, is_kept)
  require is_kept.size == edges.size, is_chosen.size == edges.size
  claim if drops_only(edges, is_trusted, is_kept, is_chosen, a, b)
      and can_be_true_together(edges, is_chosen) {
    is_chosen.count(flag => flag) <= is_kept.count(flag => flag)
  }

  agreement_carries_over(edges, numbering, graph, is_chosen)
  if drops_only(edges, is_trusted, is_kept, is_chosen, a, b) {
    prove drops_only(
      graph.edges,
      is_trusted,
      is_kept,
      is_chosen,
      number_of(numbering, a),
      number_of(numbering, b),
    )
  }
}

// Whether `chosen` has the edges at those positions, which are the chosen ones.
spec fn are_picked<Node: Key + Owned, R: Relation>(
  edges: [Edge<Node, R>],
  is_chosen: [Bool],
  positions: [Size],
  chosen: [Edge<Node, R>],
) -> Bool {
  is_chosen.size == edges.size
    and are_positions_of(true, is_chosen, positions)
    and chosen.size == positions.size
    and every at, position in positions { identical(chosen[at], edges[position]) }
}

proof fn picks_agree_alike<Node: Key + Owned, R: Relation>(
  edges: [Edge<Node, R>],
  is_chosen: [Bool],
  positions: [Size],
  chosen: [Edge<Node, R>],
) {
  require are_picked(edges, is_chosen, positions, chosen)
  claim can_all_be_true(chosen) == can_be_true_together(edges, is_chosen)
}

proof fn culprits_move_to_whole_list<Node: Key + Owned, R: Relation>(
  edges: [Edge<Node, R>],
  is_chosen: [Bool],
  positions: [Size],
  chosen: [Edge<Node, R>],
  given: [Size],
  moved: [Size],
) {
  require are_picked(edges, is_chosen, positions, chosen), chosen.size <= Size.max_items()
  require every at in 0..chosen.size { given.has(at) == can_all_be_true(chosen.without(at)) }
  require every at in 1..given.size { given[at - 1] < given[at] }
  require moved.size == given.size,
    every at, culprit in given { culprit < chosen.size and moved[at] == positions[culprit] }
  claim are_culprits_among(edges, is_chosen, moved)

  prove every at, position in positions {
    moved.has(position) == can_be_true_together(edges, is_chosen.with_item_at(position, false))
  } by {
    picks_agree_alike(
      edges,
      is_chosen.with_item_at(position, false),
      positions.without(at),
      chosen.without(at),
    )
  }
}

// Whether two walks are alike, apart from the positions that they give their edges.
spec fn are_alike<Node: Owned, R: Owned>(a: [Step<Node, R>], b: [Step<Node, R>]) -> Bool {
  a.size == b.size and every at, step in a { identical(Step { ..step, edge: b[at].edge }, b[at]) }
}

proof fn alike_walks_compose_alike<Node: Owned, R: Relation>(
  a: [Step<Node, R>],
  b: [Step<Node, R>],
) {
  require are_alike(a, b)
  decreases a.size
  claim identical(composition(a), composition(b))

  if a.size > 0 { alike_walks_compose_alike(a[..a.size - 1], b[..b.size - 1]) }
}

proof fn loop_moves_to_whole_list<Node: Key + Owned, R: Relation>(
  edges: [Edge<Node, R>],
  is_chosen: [Bool],
  positions: [Size],
  chosen: [Edge<Node, R>],
  given: [Step<Node, R>],
  moved: [Step<Node, R>],
) {
  require are_picked(edges, is_chosen, positions, chosen), chosen.size <= Size.max_items()
  require is_contradictory_loop(chosen, given),
    visits_no_node_twice(given),
    starts_with_earliest_edge(given)
  require are_alike(given, moved),
    every at, step in given { moved[at].edge == positions[step.edge] }
  claim is_loop_among(edges, is_chosen, moved) and identical(composition(moved), composition(given))
  claim visits_no_node_twice(moved) and starts_with_earliest_edge(moved)
  claim if is_shortest_contradiction(chosen, given) {
    is_shortest_among(edges, is_chosen, moved)
  } by {
    prove every other: List<Step<Node, R>> {
      if is_loop_among(edges, is_chosen, other) { given.size <= other.size }
    } by {
      loop_moves_to_picks(edges, is_chosen, positions, chosen, other)
    }
  }

  alike_walks_compose_alike(given, moved)
}

spec fn among_picks<Node: Owned, R: Owned>(
  positions: [Size],
  steps: [Step<Node, R>],
) -> [Step<Node, R>] {
  require positions.size <= Size.max_items()

  steps.map(step => Step { ..step, edge: positions.find(step.edge) else 0 })
}

proof fn loop_moves_to_picks<Node: Key + Owned, R: Relation>(
  edges: [Edge<Node, R>],
  is_chosen: [Bool],
  positions: [Size],
  chosen: [Edge<Node, R>],
  steps: [Step<Node, R>],
) {
  require are_picked(edges, is_chosen, positions, chosen),
    chosen.size <= Size.max_items(),
    is_loop_among(edges, is_chosen, steps)
  claim is_contradictory_loop(chosen, among_picks(positions, steps))
    and among_picks(positions, steps).size == steps.size

  prove every step in steps { positions.has(step.edge) }

  alike_walks_compose_alike(steps, among_picks(positions, steps))
}

proof fn shortest_among_carries_over<Node: Key + Owned + Copy, R: Relation>(
  edges: [Edge<Node, R>],
  numbering: Numbering<Node>,
  graph: Graph<R>,
  is_kept: [Bool],
  aside: Size,
  steps: [Step<Node, R>],
) {
  require is_lawful<R>(), numbering.stands_for(edges, graph), aside < is_kept.size
  require every other: [Move] {
    if is_twisted(graph, other) and stay_among(is_kept, aside, other) { steps.size <= other.size }
  }

  claim is_shortest_among(edges, is_kept.with_item_at(aside, true), steps)

  prove every other: List<Step<Node, R>> {
    if is_loop_among(edges, is_kept.with_item_at(aside, true), other) { steps.size <= other.size }
  } by {
    walk_is_route(edges, numbering, graph, other)
    effect_is_composition(edges, numbering, graph, moves_of(other), other)
  }
}
