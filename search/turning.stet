// Turns a loop so that it starts with its earliest edge, and shows that it makes no difference
// where a loop starts, or which way around it goes.

import ../algebra { come_to_nothing, inverts }
import ../relation { Relation, is_lawful }
import ./graph { Graph, Move }
import ./routes {
  backward, effect, has_no_chord, is_chord, is_loop, is_simple, is_twisted, reversed_walk,
  route_reverses, route_splits, routes_join,
}

// Returns the same loop, starting with its earliest edge and crossing that one forward.
internal fn from_earliest_edge(moves: [Move]) -> List<Move> {
  proved require moves.size > 0
  claim any at in 0..moves.size { result == from_edge(moves, at) }
  claim starts_at_earliest_edge(result)

  at = moves.find_min_by(move => move.edge) else panic("a loop has at least one move")
  turned = if moves[at].is_backward {
    reversed_walk(moves[at + 1..] + moves[..=at])
  } else {
    moves[at..] + moves[..at]
  }

  turned
}

pub spec fn starts_at_earliest_edge(moves: [Move]) -> Bool {
  moves.first() is some(first)
    and not first.is_backward
    and every move in moves { first.edge <= move.edge }
}

pub spec fn from_edge(moves: [Move], at: Int) -> [Move] {
  require 0 <= at < moves.size

  if moves[at].is_backward {
    backward(moves[at + 1..] + moves[..at + 1])
  } else {
    moves[at..] + moves[..at]
  }
}

// Whether a loop has the size of another, and whichever of its good points that one has.
pub spec fn is_as_good<R: Relation>(graph: Graph<R>, turned: [Move], moves: [Move]) -> Bool {
  is_loop(graph, turned)
    and turned.size == moves.size
    and (if is_twisted(graph, moves) { is_twisted(graph, turned) })
    and (if is_simple(graph, moves) { is_simple(graph, turned) })
    and if has_no_chord(graph, moves) { has_no_chord(graph, turned) }
}

pub proof fn loop_turns<R: Relation>(graph: Graph<R>, moves: [Move], turned: [Move]) {
  require is_loop(graph, moves), any at in 0..moves.size { turned == from_edge(moves, at) }
  claim is_as_good(graph, turned, moves)

  prove every at in 0..moves.size { is_as_good(graph, from_edge(moves, at), moves) } by {
    if moves[at].is_backward {
      loop_rotates(graph, moves, at + 1)
      loop_reverses(graph, moves[at + 1..] + moves[..at + 1])
    } else {
      loop_rotates(graph, moves, at)
    }
  }
}

pub proof fn loop_rotates<R: Relation>(graph: Graph<R>, moves: [Move], at: Int) {
  require is_loop(graph, moves), 0 <= at <= moves.size

  spec turned = moves[at..] + moves[..at]

  claim is_as_good(graph, turned, moves)

  home = graph.start(moves[0])
  middle = if at < moves.size { graph.start(moves[at]) } else { home }
  route_splits(graph, home, moves, home, at)
  routes_join(graph, middle, moves[at..], home, moves[..at], middle)
  if is_lawful<R>() {
    come_to_nothing(effect(graph, moves[..at]), effect(graph, moves[at..]))
  }

  prove every i in 0..moves.size {
    turned[i] == moves[if i + at < moves.size { i + at } else { i + at - moves.size }]
  }

  prove every index in 0..graph.edges.size {
    if is_chord(graph, turned, index) { is_chord(graph, moves, index) }
  }
}

proof fn loop_reverses<R: Relation>(graph: Graph<R>, moves: [Move]) {
  require is_loop(graph, moves)

  spec turned = backward(moves)

  claim is_as_good(graph, turned, moves)

  route_reverses(graph, graph.start(moves[0]), moves, graph.start(moves[0]))
  if is_lawful<R>() { inverts(effect(graph, moves)) }
  prove every i in 0..moves.size {
    graph.start(turned[i]) == graph.start(moves[mirrored(i, moves.size)])
  }

  // Needed for an importer's release: see search/README.md.
  prove every index in 0..graph.edges.size {
    every first in 0..moves.size {
      every last in 0..moves.size {
        if graph.edges[index].from == graph.start(turned[first])
            and graph.edges[index].to == graph.start(turned[last])
            and 1 < (last - first).abs() < moves.size - 1 {
          is_chord(graph, moves, index)
        }
      }
    }
  } by {
    chord_joins(graph, moves, index, mirrored(first, moves.size), mirrored(last, moves.size))
  }
}

// Returns where a stop is when a loop of that size goes the other way around.
spec fn mirrored(stop: Int, size: Int) -> Int {
  if stop == 0 { 0 } else { size - stop }
}

proof fn chord_joins<R: Relation>(
  graph: Graph<R>,
  moves: [Move],
  index: Int,
  first: Int,
  last: Int,
) {
  require is_loop(graph, moves), 0 <= index < graph.edges.size
  require 0 <= first < moves.size, 0 <= last < moves.size, 1 < (last - first).abs() < moves.size - 1
  require graph.edges[index].from == graph.start(moves[first]),
    graph.edges[index].to == graph.start(moves[last])
  claim is_chord(graph, moves, index)
}
