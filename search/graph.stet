// The edges with their nodes numbered, and the ways out of each node.

import ../edge { Edge, mentioned_nodes, with_node }
import ../relation { Relation }

// Numbers the nodes from 0, in the order in which the edges first mention them.
pub type Numbering<Node: Key + Owned + Copy> {
  pub readonly nodes: List<Node> = [],
  pub readonly numbers: Map<Node, Size> = Map(),
}
  claim every node, number in @numbers { number < @nodes.size and @nodes[number] == node }
  claim every number, node in @nodes { @numbers.get(node) == number }

pub fn Numbering.new() -> Numbering<Node> { Numbering {} }

// Returns the node's number, and gives it the next one if it's new.
fn Numbering.add(edit self, node: Node) -> Size {
  claim @numbers.get(node) == result and @nodes == with_node(old @nodes, node)
  claim every other, number in old @numbers { @numbers.get(other) == number }

  if @numbers.get(node) is some(number) { return number }
  number = @nodes.size
  @numbers[node] = number
  @nodes.push(node)
  number
}

// An edge, and the direction in which it's crossed.
pub data Move { edge: Size, is_backward: Bool }

pub fn Move.reversed(self) -> Move { Move { edge: @edge, is_backward: not @is_backward } }

pub type Graph<R: Relation> {
  pub readonly edges: List<Edge<Size, R>>,
  pub readonly exits: List<List<Move>>,
}
  claim every edge in @edges { edge.from < @exits.size and edge.to < @exits.size }
  claim every node in 0..@exits.size {
    every move in @exits[node] { move.edge < @edges.size and start_of(@edges, move) == node }
  }
  claim every index, edge in @edges {
    @exits[edge.from].has(Move { edge: index, is_backward: false })
      and @exits[edge.to].has(Move { edge: index, is_backward: true })
  }
  claim every moves in @exits { has_no_repeats(moves) }

pub spec fn has_no_repeats(moves: [Move]) -> Bool {
  opaque

  every last in 0..moves.size {
    every first in 0..last { moves[first] != moves[last] }
  }
}

spec fn start_of<R: Relation>(edges: [Edge<Size, R>], move: Move) -> Size {
  require move.edge < edges.size

  if move.is_backward { edges[move.edge].to } else { edges[move.edge].from }
}

// Whether `renamed` is the same edges, with each node's number in its place.
pub spec fn Numbering.renames<Node: Key + Owned + Copy, R: Relation>(
  self,
  edges: [Edge<Node, R>],
  renamed: [Edge<Size, R>],
) -> Bool {
  renamed.size == edges.size and every at, edge in edges {
    @numbers.get(edge.from) == renamed[at].from
      and @numbers.get(edge.to) == renamed[at].to
      and identical(edge.relation, renamed[at].relation)
  }
}

pub spec fn Numbering.stands_for<Node: Key + Owned + Copy, R: Relation>(
  self,
  edges: [Edge<Node, R>],
  graph: Graph<R>,
) -> Bool {
  @renames(edges, graph.edges) and @nodes.size == graph.node_count()
}

pub fn numbered<Node: Key + Owned + Copy, R: Relation>(
  edges: [Edge<Node, R>],
) -> (Numbering<Node>, Graph<R>) {
  claim result.0.stands_for(edges, result.1)
  claim result.0.nodes == mentioned_nodes(edges)

  var numbering = Numbering<Node>.new(), renamed = List<Edge<Size, R>>()
  for at, edge in edges {
    invariant numbering.renames(edges[..at], renamed)

    from = numbering.add(edge.from)
    to = numbering.add(edge.to)
    renamed.push(Edge { from, to, relation: edge.relation })
  }

  graph = Graph.new(numbering.nodes.size, renamed)
  (numbering, graph)
}

fn Graph.new(node_count: Size, take edges: List<Edge<Size, R>>) -> Graph<R> {
  proved require every edge in edges { edge.from < node_count and edge.to < node_count }
  claim identical(result.edges, old edges) and result.node_count() == node_count

  var exits = List.filled(node_count, List<Move>())
  for index, edge in edges {
    invariant every moves in exits {
      has_no_repeats(moves) and every move in moves { move.edge < index }
    }

    exits[edge.from].push(Move { edge: index, is_backward: false })
    exits[edge.to].push(Move { edge: index, is_backward: true })
  }

  Graph { edges, exits }
}

pub fn Graph.node_count(self) -> Size { @exits.size }

pub fn Graph.start(self, move: Move) -> Size {
  if move.is_backward { @edges[move.edge].to } else { @edges[move.edge].from }
}

pub fn Graph.end(self, move: Move) -> Size { @start(move.reversed()) }

pub spec fn relation_of<R: Relation>(graph: Graph<R>, move: Move) -> R {
  edge = graph.edges.get(move.edge) else return R.identity()
  if move.is_backward { edge.relation.undone() } else { edge.relation }
}

// Returns the value that a move implies at its end, given the one at its start.
pub fn Graph.carry(self, value: R, move: Move) -> R {
  claim identical(result, value.followed_by(relation_of(self, move)))

  relation = @edges[move.edge].relation
  if move.is_backward { value.then(relation.inverse()) } else { value.then(relation) }
}
