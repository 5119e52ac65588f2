// Turns edges that state relative facts into node values, or finds a loop that contradicts itself.

pub module

part known
part sift
part proofs/chosen_edges
part proofs/known_values
part proofs/pieces
part proofs/renamed_values
part proofs/renamed_walks

import ./edge {
  can_all_be_true, compose, composition, has_no_shortcut, is_closed_chain, is_contradictory_loop,
  is_cut_off, is_shortcut, is_shortest_contradiction, mentioned_nodes, starts_with_earliest_edge,
  step_across, visits_no_node_twice,
}
import ./relation { Relation, is_lawful, law_is_broken }
import ./search/forest { Place, agrees }
import ./search/graph { Graph, Move, Numbering, numbered }
import ./search/routes { is_shortest, is_taut, is_twisted }
import ./search/solving/findings { Conflict, examine }

pub type Edge<Node: Owned, R: Owned> = edge.Edge<Node, R>
pub type Step<Node: Owned, R: Owned> = edge.Step<Node, R>

pub type Outcome<Node: Key + Owned + Copy, R: Relation> =
  | consistent(Labels<Node, R>)
  | contradiction(Contradiction<Node, R>)

// Gives each node a value that satisfies every edge, or shows why that can't be done.
pub fn solve<Node: Key + Owned + Copy, R: Relation>(edges: [Edge<Node, R>]) -> Outcome<Node, R> {
  // It always ends, and its only panic is one that a lawful relation is proved never to reach.
  claim never panics except [law_is_broken]
  claim terminates

  // Edges are accepted exactly when they could all be true.
  claim if is_lawful<R>() { (result is :consistent(..)) == can_all_be_true(edges) }
  claim if result is :consistent(labels) { labels.fits(edges) }

  // The nodes are in the order in which they're first mentioned, and a piece's first is its anchor.
  claim if result is :consistent(labels) {
    labels.nodes() == mentioned_nodes(edges) and labels.has_first_anchors()
  }

  claim if result is :consistent(labels) { labels.has_no_known_values() }

  // Nodes in unconnected pieces are unrelated.
  claim if result is :consistent(labels) {
    every nodes: Set<Node> {
      if is_cut_off(edges, nodes) { labels.separates(nodes) }
    }
  }

  claim if result is :contradiction(found) {
    is_contradictory_loop(edges, found.steps) and identical(found.net, composition(found.steps))
  }

  claim if result is :contradiction(found) {
    visits_no_node_twice(found.steps) and starts_with_earliest_edge(found.steps)
  }

  // An edge is a culprit exactly when the rest could all be true. Each is named once, in order.
  claim if is_lawful<R>() and result is :contradiction(found) {
    (every at in 0..edges.size { found.culprits.has(at) == can_all_be_true(edges.without(at)) })
      and (every culprit in found.culprits { culprit < edges.size })
      and every at in 1..found.culprits.size { found.culprits[at - 1] < found.culprits[at] }
  }

  // If there's a culprit, no contradictory loop is shorter, and so this one has no shortcut.
  claim if is_lawful<R>() and result is :contradiction(found) and found.culprits.size > 0 {
    is_shortest_contradiction(edges, found.steps) and has_no_shortcut(edges, found.steps)
  }

  // A loop of up to 32 edges never has a shortcut. The number is spelled out here, so that a change
  // to the search's `most_stops` can't weaken the promise.
  claim if result is :contradiction(found) and found.steps.size <= 32 {
    has_no_shortcut(edges, found.steps)
  }

  // In a loop of any size, no single edge is a shortcut.
  claim if is_lawful<R>() and result is :contradiction(found) {
    every step: Step<Node, R> { not is_shortcut(edges, found.steps, [step]) }
  }

  (numbering, graph) = numbered(edges)
  match take examine(graph) {
    :agreement(forest) => {
      prove every nodes: Set<Node> {
        if is_cut_off(edges, nodes) { roots_agree(numbering.nodes, forest.places, nodes) }
      } by {
        trees_stay_inside(edges, numbering, graph, forest, nodes)
      }

      proof if is_lawful<R>() { accepted_edges_can_be_true(edges, numbering, graph, forest) }
      :consistent(Labels.new(numbering, forest.places))
    }
    :conflict(Conflict { moves, culprits }) => {
      (steps, net) = checked_loop(edges, moves, proof_only(numbering), proof_only(graph))
      proof {
        loop_carries_over(edges, numbering, graph, moves, steps)
        if is_taut(graph, moves) { tautness_carries_over(edges, numbering, graph, moves, steps) }

        if is_lawful<R>() {
          culprits_carry_over(edges, numbering, graph, moves)
          if is_shortest(graph, moves) {
            shortest_carries_over(edges, numbering, graph, moves, steps)
          }
        }
      }

      :contradiction(Contradiction { steps, net, culprits })
    }
  }
}

// Shows that no values can satisfy all of the edges.
pub type Contradiction<Node: Owned + Copy + Equal, R: Relation> {
  // A loop that visits no node twice. If there's a culprit, no contradictory loop is shorter. If
  // there's none, it has no shortcut, or with more than 32 steps, none that's a single edge.
  pub readonly steps: List<Step<Node, R>>,
  // What the loop composes to, which is never the identity.
  pub readonly net: R,
  // The positions, in order, of the edges whose removal alone would make the rest consistent. If
  // it's empty, then at least two have to go.
  pub readonly culprits: List<Size>,
}

// Returns the steps of the search's loop, and what they compose to. A relation that breaks a law
// could mislead the search, so the loop is checked here against the caller's own edges.
fn checked_loop<Node: Key + Owned + Copy, R: Relation>(
  edges: [Edge<Node, R>],
  moves: [Move],
  numbering: ProofOnly<Numbering<Node>>,
  graph: ProofOnly<Graph<R>>,
) -> (List<Step<Node, R>>, R) {
  proved require is_twisted(graph, moves), numbering.stands_for(edges, graph)
  claim is_contradictory_loop(edges, result.0) and identical(result.1, composition(result.0))
  claim follows_moves(result.0, moves)

  steps = moves.map(move => step_across(edges, move.edge, move.is_backward))
  proof {
    ends_are_renamed(edges, numbering, graph, moves, steps)
    if is_lawful<R>() { effect_is_composition(edges, numbering, graph, moves, steps) }
  }

  if not is_closed_chain(steps) { panic("the search returned moves that aren't a loop") }
  net = compose(steps)
  if net == R.identity() { law_is_broken<R>() }
  (steps, net)
}

// A value for each node that the edges mention. A piece is a set of nodes that chains of edges
// join. Each has one anchor, which at first is its node that the edges mention first.
pub type Labels<Node: Key + Owned + Copy, R: Relation> {
  numbering: Numbering<Node>,
  // These values are relative to each piece's root, and stay as they are when its anchor moves.
  places: List<Place<R>>,
  // The anchor of each piece, at the position of its root.
  anchors: List<Size>,
  // Where the values start from in each piece that has a known one, by the number of its root.
  origins: Map<Size, Origin<R>>,
}
  claim @places.size == @numbering.nodes.size and @anchors.size == @places.size
  claim every number, place in @places {
    place.root <= number
      and @places[place.root].root == place.root
      and @anchors[place.root] < @places.size
      and @places[@anchors[place.root]].root == place.root
  }

pub data UnknownNode {}

UnknownNode is Shown {
  fn text(self) -> Text { "no edge mentions that node" }
}

fn Labels.new(take numbering: Numbering<Node>, take places: List<Place<R>>) -> Labels<Node, R> {
  proved require places.size == numbering.nodes.size
  proved require every number, place in places {
    place.root <= number and places[place.root].root == place.root
  }

  claim identical(result.numbering, numbering) and identical(result.places, places)
  claim result.has_first_anchors() and result.has_no_known_values()

  anchors = places.map(place => place.root)
  Labels { numbering, places, anchors, origins: Map() }
}

// Returns the relation that the edges imply from one node to another, or none if they're unrelated.
pub fn Labels.relation(self, from: Node, to: Node) -> R? {
  claim never panics
  claim (result is not none) == (from == to or @share_a_piece(from, to))

  if from == to { return R.identity() }
  start = @places[try @numbering.numbers.get(from)]
  end = @places[try @numbering.numbers.get(to)]
  if start.root != end.root { return none }
  start.value.inverse().then(end.value)
}

// Returns the relation from the node's anchor to the node, or none if no edge mentions it. In a
// piece that has a known value, it returns what follows from that instead.
pub fn Labels.value(self, node: Node) -> R? {
  claim never panics
  claim (result is not none) == @nodes().has(node)

  place = @places[try @numbering.numbers.get(node)]
  if @origins.get(place.root) is some(origin) { return origin.value.then(place.value) }
  @places[@anchors[place.root]].value.inverse().then(place.value)
}

// Returns the anchor of the node's piece, or none if no edge mentions the node.
pub fn Labels.anchor(self, node: Node) -> Node? {
  claim never panics
  claim if result is some(anchor) { @share_a_piece(anchor, node) } else { not @nodes().has(node) }

  place = @places[try @numbering.numbers.get(node)]
  @numbering.nodes[@anchors[place.root]]
}

// Makes a node the anchor of its piece, so that the piece's values are relative to it. Values that
// rest on a known one stay as they are.
pub fn Labels.set_anchor(edit self, node: Node) fails UnknownNode {
  claim never panics
  claim fails == ((old self).value(node) is none)
  claim if succeeds { @anchor(node) == node } else { identical(self, old self) }

  claim every other: Node {
    if @share_a_piece(node, other) { @anchor(other) == node }
  }

  // No implied relation changes.
  claim every from: Node {
    every to: Node { @relation(from, to) == (old self).relation(from, to) }
  }

  // Nor does any piece.
  claim @nodes() == (old self).nodes()
  claim every from: Node {
    every to: Node {
      @share_a_piece(from, to) == (old self).share_a_piece(from, to)
    }
  }

  // The values still satisfy all the edges that they did.
  claim every edges: List<Edge<Node, R>> {
    if (old self).fits(edges) { @fits(edges) }
  }

  // The same values rest on a known one, and those stay as they are.
  claim every other: Node {
    @rests_on_known(other) == (old self).rests_on_known(other)
      and if @rests_on_known(other) { @value(other) == (old self).value(other) }
  }

  // The other pieces keep their anchors and their values.
  claim every other: Node {
    if @relation(node, other) is none {
      @anchor(other) == (old self).anchor(other) and @value(other) == (old self).value(other)
    }
  }

  number = @numbering.numbers.get(node) else fail UnknownNode {}
  @anchors[@places[number].root] = number
}

// Returns the nodes of each piece, all in the order in which the edges first mention them.
pub fn Labels.pieces(self) -> List<List<Node>> {
  claim never panics

  // Each list is one whole piece, no node is left out, and the lists are in order.
  claim every piece in result { piece.size > 0 and piece == @piece_of(piece[0]) }
  claim every node in @nodes() {
    any piece in result { piece.has(node) }
  }

  claim every last in 0..result.size {
    every first in 0..last { @comes_before(result[first][0], result[last][0]) }
  }

  var by_root = Map<Size, List<Node>>()
  for number, node in @numbering.nodes {
    invariant every root, members in by_root {
      root < number
        and @places[root].root == root
        and members.first() == @numbering.nodes[root]
        and members == @numbering.nodes[..number].filter(other => @root_of(other) == root)
    }

    invariant every done in 0..number {
      by_root.get(@places[done].root) is some(members) and members.has(@numbering.nodes[done])
    }

    invariant every last in 0..by_root.size {
      every first in 0..last {
        by_root.entry_list()[first].key < by_root.entry_list()[last].key
      }
    }

    by_root.get_or_insert(@places[number].root, []).push(node)
  }

  by_root.values()
}

// The nodes that have values. No node is listed twice.
pub spec fn Labels.nodes(self) -> [Node] { @numbering.nodes }

pub spec fn Labels.comes_before(self, first: Node, last: Node) -> Bool {
  any at in 0..@nodes().size { @nodes()[at] == first and @nodes()[at + 1..].has(last) }
}

// Whether both nodes have values, and `relation` relates them.
pub spec fn Labels.share_a_piece(self, from: Node, to: Node) -> Bool {
  @root_of(from) is some(root) and @root_of(to) == root
}

pub spec fn Labels.piece_of(self, node: Node) -> [Node] {
  @nodes().filter(other => @share_a_piece(node, other))
}

// Whether each piece is anchored at its first node.
pub spec fn Labels.has_first_anchors(self) -> Bool {
  every node in @nodes() { @piece_of(node).first() == @anchor(node) }
}

spec fn Labels.root_of(self, node: Node) -> Size? {
  @places.get(try @numbering.numbers.get(node))?.root
}

// Whether the stored values satisfy every edge. proved.stet shows what that means for a caller.
pub spec fn Labels.fits(self, edges: [Edge<Node, R>]) -> Bool {
  every edge in edges {
    @numbering.numbers.get(edge.from) is some(from)
      and @numbering.numbers.get(edge.to) is some(to)
      and agrees(@places, from, edge.relation, to)
  }
}

// Whether each of these nodes is reported as unrelated to every node that isn't one of them.
pub spec fn Labels.separates(self, nodes: Set<Node>) -> Bool {
  every from: Node {
    every to: Node {
      if nodes.has(from) != nodes.has(to) { @relation(from, to) is none }
    }
  }
}
