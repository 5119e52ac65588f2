// Turns edges that state relative facts into node values, or finds a loop that contradicts itself.

pub module

import ./edge
import ./relation { Relation }
import ./search/forest { Forest, Place }
import ./search/graph { Numbering, numbered }

pub type Edge<Node: Owned, R: Owned> = edge.Edge<Node, R>

pub type Outcome<Node: Key + Owned + Copy, R: Relation> =
  | consistent(Labels<Node, R>)
  | contradiction

// Gives each node a value that satisfies every edge, if that can be done.
pub fn solve<Node: Key + Owned + Copy, R: Relation>(edges: [Edge<Node, R>]) -> Outcome<Node, R> {
  (numbering, graph) = numbered(edges)
  forest = Forest.new(graph)
  if forest.first_violated(graph) is not none { return :contradiction }
  :consistent(Labels { numbering, places: forest.places })
}

// A value for each node that the edges mention.
pub type Labels<Node: Key + Owned + Copy, R: Relation> {
  numbering: Numbering<Node>,
  places: List<Place<R>>,
}

// Returns the node's value, or none if no edge mentions it.
pub fn Labels.value(self, node: Node) -> R? { @places[try @numbering.numbers.get(node)].value }
