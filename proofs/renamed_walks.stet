// Carries what's known of a loop of moves over to the steps along the caller's own edges.

part of labels

import ../edge { is_step, is_walk }
import ../search/routes { effect, has_no_chord, is_chord, is_route, is_simple }
import ../search/turning { starts_at_earliest_edge }

spec fn follows_moves<Node: Owned, R: Owned>(steps: [Step<Node, R>], moves: [Move]) -> Bool {
  steps.size == moves.size and every at, step in steps {
    step.edge == moves[at].edge and step.is_backward == moves[at].is_backward
  }
}

spec fn number_of<Node: Key + Owned + Copy>(numbering: Numbering<Node>, node: Node) -> Size {
  numbering.numbers.get(node) else 0
}

spec fn moves_of<Node: Owned, R: Owned>(steps: [Step<Node, R>]) -> [Move] {
  claim follows_moves(steps, result)

  steps.map(step => Move { edge: step.edge, is_backward: step.is_backward })
}

// Whether each step crosses one of the caller's edges, as its move crosses the numbered one.
spec fn are_renamed<Node: Key + Owned + Copy, R: Relation>(
  edges: [Edge<Node, R>],
  numbering: Numbering<Node>,
  graph: Graph<R>,
  moves: [Move],
  steps: [Step<Node, R>],
) -> Bool {
  numbering.stands_for(edges, graph)
    and follows_moves(steps, moves)
    and every step in steps { is_step(edges, step) }
}

proof fn ends_are_renamed<Node: Key + Owned + Copy, R: Relation>(
  edges: [Edge<Node, R>],
  numbering: Numbering<Node>,
  graph: Graph<R>,
  moves: [Move],
  steps: [Step<Node, R>],
) {
  require are_renamed(edges, numbering, graph, moves, steps)
  claim every at, move in moves {
    move.edge < graph.edges.size
      and numbering.numbers.get(steps[at].from) == graph.start(move)
      and numbering.numbers.get(steps[at].to) == graph.end(move)
      and numbering.nodes[graph.start(move)] == steps[at].from
      and numbering.nodes[graph.end(move)] == steps[at].to
  }
}

proof fn effect_is_composition<Node: Key + Owned + Copy, R: Relation>(
  edges: [Edge<Node, R>],
  numbering: Numbering<Node>,
  graph: Graph<R>,
  moves: [Move],
  steps: [Step<Node, R>],
) {
  require is_lawful<R>(), are_renamed(edges, numbering, graph, moves, steps)
  decreases steps.size
  claim effect(graph, moves) == composition(steps)

  if steps.last() is some(last) {
    rest = steps.size - 1
    effect_is_composition(edges, numbering, graph, moves[..rest], steps[..rest])
  }
}

proof fn walk_is_route<Node: Key + Owned + Copy, R: Relation>(
  edges: [Edge<Node, R>],
  numbering: Numbering<Node>,
  graph: Graph<R>,
  walk: [Step<Node, R>],
) {
  require numbering.stands_for(edges, graph), is_walk(edges, walk)
  claim is_route(
    graph,
    number_of(numbering, walk[0].from),
    moves_of(walk),
    number_of(numbering, walk[walk.size - 1].to),
  )

  ends_are_renamed(edges, numbering, graph, moves_of(walk), walk)
}

proof fn loop_carries_over<Node: Key + Owned + Copy, R: Relation>(
  edges: [Edge<Node, R>],
  numbering: Numbering<Node>,
  graph: Graph<R>,
  moves: [Move],
  steps: [Step<Node, R>],
) {
  require are_renamed(edges, numbering, graph, moves, steps), is_twisted(graph, moves)
  claim if starts_at_earliest_edge(moves) { starts_with_earliest_edge(steps) }
  claim if is_simple(graph, moves) { visits_no_node_twice(steps) }
  claim if has_no_chord(graph, moves) {
    every step: Step<Node, R> { not is_shortcut(edges, steps, [step]) }
  }

  ends_are_renamed(edges, numbering, graph, moves, steps)
  prove every step: Step<Node, R> {
    if is_shortcut(edges, steps, [step]) {
      step.edge < edges.size and is_chord(graph, moves, step.edge)
    }
  } by {
    ends_are_renamed(edges, numbering, graph, moves_of([step]), [step])
  }
}

proof fn shortest_carries_over<Node: Key + Owned + Copy, R: Relation>(
  edges: [Edge<Node, R>],
  numbering: Numbering<Node>,
  graph: Graph<R>,
  moves: [Move],
  steps: [Step<Node, R>],
) {
  require is_lawful<R>(), are_renamed(edges, numbering, graph, moves, steps)
  require is_shortest(graph, moves)
  claim is_shortest_contradiction(edges, steps)

  prove every other: List<Step<Node, R>> {
    if is_contradictory_loop(edges, other) { steps.size <= other.size }
  } by {
    walk_is_route(edges, numbering, graph, other)
    effect_is_composition(edges, numbering, graph, moves_of(other), other)
  }
}

proof fn tautness_carries_over<Node: Key + Owned + Copy, R: Relation>(
  edges: [Edge<Node, R>],
  numbering: Numbering<Node>,
  graph: Graph<R>,
  moves: [Move],
  steps: [Step<Node, R>],
) {
  require are_renamed(edges, numbering, graph, moves, steps), is_taut(graph, moves)
  claim has_no_shortcut(edges, steps)

  prove every walk: List<Step<Node, R>> {
    every first in 0..steps.size {
      every last in 0..steps.size {
        if is_walk(edges, walk)
            and walk[0].from == steps[first].from
            and walk[walk.size - 1].to == steps[last].from {
          walk.size >= min((last - first).abs(), steps.size - (last - first).abs())
        }
      }
    }
  } by {
    walk_is_route(edges, numbering, graph, walk)
  }
}
