// Guesses at the values, for edges that don't all agree.

import random
import ../relation { Relation }
import ./forest { Forest }
import ./graph { Graph, Move }

// A value for each node. The edges that these satisfy are kept, and the others are set aside.
pub type Guess<R: Relation> { pub readonly values: List<R>, pub readonly is_kept: List<Bool> }

internal fn Guess.new(graph: Graph<R>, take values: List<R>) -> Guess<R> {
  is_kept = graph.edges.map(edge => values[edge.from].then(edge.relation) == values[edge.to])
  Guess { values, is_kept }
}

internal fn Guess.keeps_all(self, is_trusted: [Bool]) -> Bool {
  for index, is_kept in @is_kept {
    if is_trusted[index] and not is_kept { return false }
  }

  true
}

internal fn Guess.aside_count(self) -> Size { @is_kept.count(is_kept => not is_kept) }

// Returns the relation that would satisfy a move, if it came before the value at its end.
internal fn Guess.shift_to_mend(self, graph: Graph<R>, move: Move) -> R {
  graph.carry(@values[graph.start(move)], move).then(@values[graph.end(move)].inverse())
}

// Keeps a spanning tree of each piece, with all of the trusted edges if they agree.
//
// A wrong edge in a tree misleads every node beyond it, so this takes the better of two. A
// breadth-first forest has short routes, but they all use the edges near its roots. A shuffled one
// favors no edge.
internal fn first_guess<R: Relation>(
  graph: Graph<R>,
  is_trusted: [Bool],
  forest: Forest<R>,
) -> Guess<R> {
  var ranks = List.filled(graph.edges.size, u64(1))
  for place in forest.places {
    if place.arrival is some(move) { ranks[move.edge] = 0 }
  }

  shallow = Guess.new(graph, spread_by_rank(graph, is_trusted, ranks))

  // The seed is fixed, so that the same edges always get the same answer.
  var rng = random.new(0)
  for edit rank in ranks { rank = rng.next() }

  shuffled = Guess.new(graph, spread_by_rank(graph, is_trusted, ranks))
  if shuffled.aside_count() < shallow.aside_count() { shuffled } else { shallow }
}

// Grows each piece's tree by a trusted edge if one reaches a new node, or else by the lowest ranked
// that does.
fn spread_by_rank<R: Relation>(graph: Graph<R>, is_trusted: [Bool], ranks: [u64]) -> List<R> {
  var values = List.filled(graph.node_count(), R.identity())
  var growth = Growth { is_reached: List.filled(graph.node_count(), false) }
  for root in 0..graph.node_count() {
    if growth.is_reached[root] { continue }
    growth.reach(graph, is_trusted, ranks, root)
    while growth.next_move() is some(move) {
      node = graph.end(move)
      if growth.is_reached[node] { continue }
      values[node] = graph.carry(values[graph.start(move)], move)
      growth.reach(graph, is_trusted, ranks, node)
    }
  }

  values
}

// The nodes in the trees so far, and the moves that may lead out of them.
type Growth { is_reached: List<Bool>, trusted: List<Move> = [], others: Heap<Lead> = Heap() }

data Lead { rank: u64, move: Move }

fn is_sooner(a: Lead, b: Lead) -> Bool { a.rank < b.rank }

fn Growth.reach<R: Relation>(
  edit self,
  graph: Graph<R>,
  is_trusted: [Bool],
  ranks: [u64],
  node: Size,
) {
  @is_reached[node] = true
  for move in graph.exits[node] {
    if @is_reached[graph.end(move)] { continue }
    if is_trusted[move.edge] {
      @trusted.push(move)
    } else {
      @others.push(Lead { rank: ranks[move.edge], move }, is_sooner)
    }
  }
}

fn Growth.next_move(edit self) -> Move? { @trusted.pop() else @others.pop(is_sooner)?.move }
