// Carries what's known of a loop of numbered nodes over to the caller's own nodes and edges.

part of labels

import ../edge { is_step, is_walk }
import ../search/shortcuts {
  ahead, is_path, is_ring, is_tight, joins, links_of, no_path_is_shorter, stops_differ, stops_of,
}

spec fn follows_moves<Node: Owned, R: Owned>(steps: [Step<Node, R>], moves: [Move]) -> Bool {
  steps.size == moves.size and every at, step in steps {
    step.edge == moves[at].edge and step.is_backward == moves[at].is_backward
  }
}

proof fn loop_has_no_shortcut<Node: Key + Owned + Copy, R: Relation>(
  edges: [Edge<Node, R>],
  numbering: Numbering<Node>,
  graph: Graph<R>,
  moves: [Move],
  steps: [Step<Node, R>],
) {
  require numbering.renames(edges, graph.edges)
  require is_contradictory_loop(edges, steps), follows_moves(steps, moves)
  claim if is_tight(links_of(graph), stops_of(graph, moves)) {
    visits_no_node_twice(steps)
      and every walk: List<Step<Node, R>> { not is_shortcut(edges, steps, walk) }
  }

  links = links_of(graph)
  stops = stops_of(graph, moves)
  if is_tight(links, stops) {
    prove every at in 0..steps.size { numbering.numbers.get(steps[at].from) == stops[at] } by {
      prove is_step(edges, steps[at])
    }

    prove every at in 0..steps.size {
      joins(links, stops[at], stops[ahead(at, 1, stops.size)])
    } by {
      prove steps[at].to == steps[ahead(at, 1, steps.size)].from
      step_joins(edges, numbering, graph, steps[at])
    }

    prove is_ring(links, stops)
    stops_differ(links, stops)

    prove every walk: List<Step<Node, R>> {
      every first in 0..steps.size {
        every last in 0..steps.size {
          if is_walk(edges, walk)
              and walk[0].from == steps[first].from
              and walk[walk.size - 1].to == steps[last].from {
            walk.size >= min((last - first).abs(), steps.size - (last - first).abs())
          }
        }
      }
    } by {
      walk_is_path(edges, numbering, graph, walk)
      no_path_is_shorter(links, stops, first, last, path_of(numbering, walk))
    }
  }
}

spec fn number_of<Node: Key + Owned + Copy>(numbering: Numbering<Node>, node: Node) -> Size {
  numbering.numbers.get(node) else 0
}

spec fn path_of<Node: Key + Owned + Copy, R: Relation>(
  numbering: Numbering<Node>,
  walk: [Step<Node, R>],
) -> [Size] {
  require walk.size > 0

  [number_of(numbering, walk[0].from)] + walk.map(step => number_of(numbering, step.to))
}

proof fn walk_is_path<Node: Key + Owned + Copy, R: Relation>(
  edges: [Edge<Node, R>],
  numbering: Numbering<Node>,
  graph: Graph<R>,
  walk: [Step<Node, R>],
) {
  require numbering.renames(edges, graph.edges), is_walk(edges, walk)
  claim is_path(links_of(graph), path_of(numbering, walk))

  path = path_of(numbering, walk)
  prove every at in 1..path.size { joins(links_of(graph), path[at - 1], path[at]) } by {
    step_joins(edges, numbering, graph, walk[at - 1])
  }
}

proof fn step_joins<Node: Key + Owned + Copy, R: Relation>(
  edges: [Edge<Node, R>],
  numbering: Numbering<Node>,
  graph: Graph<R>,
  step: Step<Node, R>,
) {
  require numbering.renames(edges, graph.edges), is_step(edges, step)
  claim joins(links_of(graph), number_of(numbering, step.from), number_of(numbering, step.to))
}
