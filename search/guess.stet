// Guesses at the values, for edges that don't all agree.

import ../relation { Relation }
import ./graph { Graph, Move }

// A value for each node. The edges that these satisfy are kept, and the others are set aside.
pub type Guess<R: Relation> { pub readonly values: List<R>, pub readonly is_kept: List<Bool> }

internal fn Guess.new(graph: Graph<R>, take values: List<R>) -> Guess<R> {
  is_kept = graph.edges.map(edge => values[edge.from].then(edge.relation) == values[edge.to])
  Guess { values, is_kept }
}

internal fn Guess.keeps_all(self, is_trusted: [Bool]) -> Bool {
  for index, is_kept in @is_kept {
    if is_trusted[index] and not is_kept { return false }
  }

  true
}

internal fn Guess.aside_count(self) -> Size { @is_kept.count(is_kept => not is_kept) }

// Returns the relation that would satisfy a move, if it came before the value at its end.
internal fn Guess.shift_to_mend(self, graph: Graph<R>, move: Move) -> R {
  graph.carry(@values[graph.start(move)], move).then(@values[graph.end(move)].inverse())
}

// Keeps a spanning tree of each piece. It takes trusted edges first, so if they agree, it keeps
// them all.
internal fn first_guess<R: Relation>(graph: Graph<R>, is_trusted: [Bool]) -> Guess<R> {
  Guess.new(graph, spread_by_rank(graph, is_trusted.map(is_first => if is_first { 0 } else { 1 })))
}

// A move that leads out of the tree so far.
data Lead { rank: Int, move: Move }

fn is_sooner(a: Lead, b: Lead) -> Bool { a.rank < b.rank }

// Grows each piece's tree by the edge of the lowest rank that reaches a new node.
fn spread_by_rank<R: Relation>(graph: Graph<R>, ranks: [Int]) -> List<R> {
  var values = List.filled(graph.node_count(), R.identity())
  var is_reached = List.filled(graph.node_count(), false), leads = Heap<Lead>()
  for root in 0..graph.node_count() {
    if is_reached[root] { continue }
    reach(graph, ranks, root, edit is_reached, edit leads)
    while leads.pop(is_sooner) is some(Lead { move, .. }) {
      node = graph.end(move)
      if is_reached[node] { continue }
      values[node] = graph.carry(values[graph.start(move)], move)
      reach(graph, ranks, node, edit is_reached, edit leads)
    }
  }

  values
}

fn reach<R: Relation>(
  graph: Graph<R>,
  ranks: [Int],
  node: Size,
  edit is_reached: List<Bool>,
  edit leads: Heap<Lead>,
) {
  is_reached[node] = true
  for move in graph.exits[node] {
    if not is_reached[graph.end(move)] {
      leads.push(Lead { rank: ranks[move.edge], move }, is_sooner)
    }
  }
}
