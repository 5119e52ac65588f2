// Finds a loop that contradicts itself. A loop is a list of moves that ends where it starts, and
// visits no node twice.

import ../relation { Relation }
import ./forest { Forest, reversed_walk }
import ./graph { Graph, Move }

// Returns the loop that an edge makes with the tree that both of its ends are in. It contradicts
// itself if the forest's values don't satisfy that edge.
pub fn loop_in_tree<R: Relation>(graph: Graph<R>, forest: Forest<R>, edge: Size) -> List<Move> {
  route = forest.route_across(graph, Move { edge, is_backward: false })

  // The way out from the root and the way back to it may share their upper part.
  var shared = 0
  while 2 * shared + 2 < route.size and route[shared].edge == route[route.size - 1 - shared].edge {
    shared += 1
  }

  copy route[shared..route.size - shared]
}

// Returns the same loop, starting with its earliest edge and crossing that one forward.
pub fn from_earliest_edge(moves: [Move]) -> List<Move> {
  at = moves.find_min_by(move => move.edge) else panic("a loop has at least one move")
  if moves[at].is_backward {
    reversed_walk(moves[at + 1..] + moves[..=at])
  } else {
    moves[at..] + moves[..at]
  }
}
