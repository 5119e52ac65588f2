// The ways from each node to its neighbors, along the kept edges. These leave out the set-aside
// edges and the repeated ones, of which a node may have thousands.

import ../../relation { Relation }
import ../graph { Graph, Move }

pub data Way { to: Size, move: Move }

// Whether each node has a way to each neighbor that a kept edge joins it to, in order, and no
// other.
pub spec fn are_ways<R: Relation>(graph: Graph<R>, is_kept: [Bool], ways: [List<Way>]) -> Bool {
  are_sound(graph, is_kept, ways, graph.node_count()) and every move: Move {
    if is_kept.get(move.edge) == true { has_way(ways[graph.start(move)], graph.end(move)) }
  }
}

// Whether the ways are kept moves, which lead in order to nodes before `end`.
spec fn are_sound<R: Relation>(
  graph: Graph<R>,
  is_kept: [Bool],
  ways: [List<Way>],
  end: Int,
) -> Bool {
  is_kept.size == graph.edges.size and ways.size == graph.node_count() and every node, own in ways {
    are_by_neighbor(own) and every way in own {
      is_kept.get(way.move.edge) == true
        and graph.start(way.move) == node
        and graph.end(way.move) == way.to
        and way.to < end
    }
  }
}

spec fn are_by_neighbor(ways: [Way]) -> Bool {
  every last in 0..ways.size {
    every first in 0..last { ways[first].to <= ways[last].to }
  }
}

pub spec fn has_way(ways: [Way], to: Int) -> Bool {
  any way in ways { way.to == to }
}

internal fn kept_ways<R: Relation>(graph: Graph<R>, is_kept: [Bool]) -> List<List<Way>> {
  proved require is_kept.size == graph.edges.size
  claim are_ways(graph, is_kept, result)

  var ways = List.filled(graph.node_count(), List<Way>())
  for to, exits in graph.exits {
    invariant are_sound(graph, is_kept, ways, to) and every move: Move {
      if is_kept.get(move.edge) == true and graph.end(move) < to {
        has_way(ways[graph.start(move)], graph.end(move))
      }
    }

    for at, exit in exits {
      invariant are_sound(graph, is_kept, ways, to + 1) and every move: Move {
        if is_kept.get(move.edge) == true and graph.end(move) <= to {
          has_way(ways[graph.start(move)], graph.end(move)) or exits[at..].has(move.reversed())
        }
      }

      from = graph.end(exit)
      if is_kept[exit.edge] and ways[from].last()?.to != to {
        ways[from].push(Way { to, move: exit.reversed() })
      }
    }
  }

  ways
}

// Returns a kept move from one node to another, if there is one.
internal fn move_between<R: Relation>(
  graph: Graph<R>,
  is_kept: ProofOnly<List<Bool>>,
  ways: [List<Way>],
  from: Size,
  to: Size,
) -> Move? {
  proved require are_ways(graph, is_kept, ways), from < ways.size
  claim if result is some(move) {
    is_kept.get(move.edge) == true and graph.start(move) == from and graph.end(move) == to
  } else {
    not has_way(ways[from], to)
  }

  way = try ways[from].get(ways[from].partition_point(each => each.to < to))
  if way.to == to { way.move } else { none }
}
