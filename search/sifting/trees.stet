// Makes the first guess, by growing a spanning tree in each piece.

part proofs/growth

import random
import ../../relation { Relation, is_lawful }
import ../forest { Forest }
import ../graph { Graph, Move }
import ./guess { Guess }
import ./kept { can_agree, includes, joins_pieces }

// Keeps a spanning tree of each piece, with all of the trusted edges if they agree.
//
// A wrong edge in a tree misleads every node beyond it, so this takes the better of two. A
// breadth-first forest has short routes, but they all use the edges near its roots. A shuffled one
// favors no node.
//
// Nothing here may depend on another piece, since each has to get the answer that it would alone.
internal fn first_guess<R: Relation>(
  graph: Graph<R>,
  is_trusted: [Bool],
  forest: Forest<R>,
) -> Guess<R> {
  proved require is_trusted.size == graph.edges.size, forest.is_grown(graph), forest.given == []
  claim result.is_of(graph)
    and if is_lawful<R>() { is_good_start(graph, is_trusted, result.is_kept) }

  var ranks = List.filled(graph.edges.size, 1.0)
  for link in forest.links {
    if link.arrival is some(move) { ranks[move.edge] = 0.0 }
  }

  shallow = guess_by_rank(graph, is_trusted, ranks)
  shuffled = guess_by_rank(graph, is_trusted, shuffled_ranks(graph, forest))

  // How many more edges the shuffled tree keeps in each piece, at the position of its root.
  var leads = List.filled(graph.node_count(), 0)
  for index, edge in graph.edges {
    leads[forest.places[edge.from].root] += Int(shuffled.is_kept[index])
      - Int(shallow.is_kept[index])
  }

  is_shuffled = forest.places.map(place => leads[place.root] > 0)
  guess = Guess.new(graph, List.filled_by(graph.node_count(), node => if is_shuffled[node] {
    shuffled.values[node]
  } else {
    shallow.values[node]
  }))

  proof if is_lawful<R>() {
    pieces_mix(graph, is_trusted, is_shuffled, shuffled, shallow, guess)
  }

  guess
}

// Every piece's edges get the same series of random numbers, from a fixed seed. The edges of a busy
// node are ranked later, or else a faulty source that reads every node would get much of the tree.
fn shuffled_ranks<R: Relation>(graph: Graph<R>, forest: Forest<R>) -> List<F64> {
  proved require forest.spans(graph)
  claim result.size == graph.edges.size

  var rng = random.new(0), draws = List<F64>(), ranks = List<F64>()
  var drawn = List.filled(graph.node_count(), Size(0))
  for edge in graph.edges {
    draws.push(rng.float())
    root = forest.places[edge.from].root
    busiest = max(graph.exits[edge.from].size, graph.exits[edge.to].size)
    ranks.push(draws[drawn[root]] * F64(busiest))
    drawn[root] += 1
  }

  ranks
}

pub spec fn is_good_start<R: Relation>(
  graph: Graph<R>,
  is_trusted: [Bool],
  is_kept: [Bool],
) -> Bool {
  joins_pieces(graph, is_kept) and if can_agree(graph, is_trusted) { includes(is_kept, is_trusted) }
}

// Grows each piece's tree by a trusted edge if one reaches a new node, or else by the lowest ranked
// that does.
fn guess_by_rank<R: Relation>(graph: Graph<R>, is_trusted: [Bool], ranks: [F64]) -> Guess<R> {
  proved require is_trusted.size == graph.edges.size, ranks.size == graph.edges.size
  claim result.is_of(graph)
    and if is_lawful<R>() { is_good_start(graph, is_trusted, result.is_kept) }

  var values = List.filled(graph.node_count(), R.identity())
  var growth = Growth { is_reached: List.filled(graph.node_count(), false) }
  for root in 0..graph.node_count() {
    // Each tree is finished before the next one starts.
    invariant every move: Move { not leads_out(graph, growth.is_reached, move) }
    invariant every earlier in 0..root { growth.is_reached[earlier] }

    if growth.is_reached[root] { continue }
    proof root_is_reached(graph, is_trusted, growth.is_reached, values, root)
    growth.reach(graph, is_trusted, ranks, root)
    while growth.next_move(graph, proof_only(is_trusted)) is some(move) {
      invariant growth.is_of(graph, is_trusted)
        and are_trees_so_far(graph, is_trusted, growth.is_reached, values)
      decreases growth.is_reached.count(is_reached => not is_reached)

      proof move_is_taken(graph, is_trusted, growth.is_reached, values, move)
      values[graph.end(move)] = graph.carry(values[graph.start(move)], move)
      growth.reach(graph, is_trusted, ranks, graph.end(move))
    }
  }

  guess = Guess.new(graph, values)

  // Every node has been reached, so what held of the trees holds of the whole graph.
  proof if is_lawful<R>() { all_are_reached(graph, is_trusted, growth.is_reached, guess) }
  guess
}

// The nodes in the trees so far, and the moves that may lead out of them.
type Growth { is_reached: List<Bool>, trusted: List<Move> = [], others: Heap<Lead> = Heap() }

data Lead { rank: F64, move: Move }

fn is_sooner(a: Lead, b: Lead) -> Bool { a.rank < b.rank }

fn Growth.reach<R: Relation>(
  edit self,
  graph: Graph<R>,
  is_trusted: [Bool],
  ranks: [F64],
  node: Size,
) {
  proved require @is_sound(graph, is_trusted),
    ranks.size == graph.edges.size,
    node < graph.node_count()
  proved require every move: Move {
    @has_if_needed(graph, is_trusted, move) or graph.end(move) == node
  }

  claim @is_of(graph, is_trusted) and @is_reached == (old @is_reached).with_item_at(node, true)

  @is_reached[node] = true
  for at, move in graph.exits[node] {
    invariant every other: Move {
      @has_if_needed(graph, is_trusted, other) or graph.exits[node][at..].has(other)
    }

    if @is_reached[graph.end(move)] { continue }
    if is_trusted[move.edge] {
      @trusted.push(move)
    } else {
      @others.push(Lead { rank: ranks[move.edge], move }, is_sooner)
    }
  }
}

// Returns a move to a new node, if there is one. That node has to be reached next.
fn Growth.next_move<R: Relation>(
  edit self,
  graph: Graph<R>,
  is_trusted: ProofOnly<List<Bool>>,
) -> Move? {
  proved require @is_of(graph, is_trusted)
  claim @is_reached == old @is_reached and @is_sound(graph, is_trusted)
  claim every other: Move { @has_if_needed(graph, is_trusted, other) or result == other }
  claim if result is some(move) {
    is_next_move(graph, is_trusted, @is_reached, move)
  } else {
    every move: Move { not leads_out(graph, @is_reached, move) }
  }

  while (@trusted.pop() else @others.pop(is_sooner)?.move) is some(move) {
    invariant @is_of(graph, is_trusted) and @is_reached == old @is_reached
    decreases @trusted.size + @others.size

    if not @is_reached[graph.end(move)] { return move }
  }

  none
}
