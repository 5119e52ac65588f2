// The edges with their nodes numbered, and the ways out of each node.

import ../edge { Edge }
import ../relation { Relation }

// Numbers the nodes from 0, in the order in which the edges first mention them.
pub type Numbering<Node: Key + Owned + Copy> {
  pub readonly nodes: List<Node> = [],
  pub readonly numbers: Map<Node, Size> = Map(),
}

pub fn Numbering.new() -> Numbering<Node> { Numbering {} }

// Returns the node's number, and gives it the next one if it's new.
fn Numbering.add(edit self, node: Node) -> Size {
  if @numbers.get(node) is some(number) { return number }
  number = @nodes.size
  @numbers[node] = number
  @nodes.push(node)
  number
}

// An edge, and the direction in which it's crossed.
pub data Move { edge: Size, is_backward: Bool }

pub fn Move.reversed(self) -> Move { Move { edge: @edge, is_backward: not @is_backward } }

pub type Graph<R: Relation> {
  pub readonly edges: List<Edge<Size, R>>,
  pub readonly exits: List<List<Move>>,
}

pub fn numbered<Node: Key + Owned + Copy, R: Relation>(
  edges: [Edge<Node, R>],
) -> (Numbering<Node>, Graph<R>) {
  var numbering = Numbering<Node>.new(), renamed = List<Edge<Size, R>>()
  for edge in edges {
    from = numbering.add(edge.from)
    to = numbering.add(edge.to)
    renamed.push(Edge { from, to, relation: edge.relation })
  }

  graph = Graph.new(numbering.nodes.size, renamed)
  (numbering, graph)
}

fn Graph.new(node_count: Size, take edges: List<Edge<Size, R>>) -> Graph<R> {
  var exits = List.filled(node_count, List<Move>())
  for index, edge in edges {
    exits[edge.from].push(Move { edge: index, is_backward: false })
    exits[edge.to].push(Move { edge: index, is_backward: true })
  }

  Graph { edges, exits }
}

pub fn Graph.node_count(self) -> Size { @exits.size }

pub fn Graph.start(self, move: Move) -> Size {
  if move.is_backward { @edges[move.edge].to } else { @edges[move.edge].from }
}

pub fn Graph.end(self, move: Move) -> Size { @start(move.reversed()) }

// Returns the value that a move implies at its end, given the one at its start.
pub fn Graph.carry(self, value: R, move: Move) -> R {
  relation = @edges[move.edge].relation
  if move.is_backward { value.then(relation.inverse()) } else { value.then(relation) }
}
