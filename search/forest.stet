// Gives each node a value, by spreading values along the edges of a spanning forest.

import ../relation { Relation }
import ./graph { Graph, Move }

// Where a node is in the forest. `arrival` is the move from its parent, which a root doesn't have.
pub data Place<R: Relation> { root: Size, depth: Size, arrival: Move?, value: R }

pub type Forest<R: Relation> { pub readonly places: List<Place<R>>, is_reached: List<Bool> }

// Whether each node is a root, or hangs by an edge from a node that's higher in the same tree.
pub spec fn Forest.spans(self, graph: Graph<R>) -> Bool {
  @places.size == graph.node_count()
    and @is_reached.size == @places.size
    and every node in 0..@places.size { is_attached(graph, @places, @is_reached, node) }
}

spec fn is_attached<R: Relation>(
  graph: Graph<R>,
  places: [Place<R>],
  is_reached: [Bool],
  node: Size,
) -> Bool {
  require node < places.size, places.size == graph.node_count(), is_reached.size == places.size

  place = places[node]
  if place.root >= places.size or places[place.root].root != place.root { return false }
  move = place.arrival else return place.root == node
  if move.edge >= graph.edges.size { return false }
  parent = graph.start(move)
  graph.end(move) == node
    and is_reached[node]
    and is_reached[parent]
    and is_reached[place.root]
    and places[parent].root == place.root
    and places[parent].depth < place.depth
}

// A tree never reaches across a border that no edge crosses.
pub proof fn tree_stays_inside<R: Relation>(
  graph: Graph<R>,
  forest: Forest<R>,
  is_inside: [Bool],
  node: Size,
) {
  require forest.spans(graph), is_inside.size == graph.node_count(), node < is_inside.size
  require every edge in graph.edges { is_inside[edge.from] == is_inside[edge.to] }
  decreases forest.places[node].depth
  claim forest.places[node].root < is_inside.size
    and is_inside[forest.places[node].root] == is_inside[node]

  if forest.places[node].arrival is some(move) {
    tree_stays_inside(graph, forest, is_inside, graph.start(move))
  }
}

// Grows a tree from each of the given roots, which start with the given values. Then it grows one
// in each piece of the graph that's left, from the piece's first node.
pub fn Forest.new(graph: Graph<R>, roots: [(Size, R)] = []) -> Forest<R> {
  claim result.spans(graph)

  var places = List<Place<R>>()
  for root in 0..graph.node_count() {
    invariant places.size == root
      and every node, place in places { place.root == node and place.arrival is none }

    places.push(Place { root, depth: 0, arrival: none, value: R.identity() })
  }

  for (root, value) in roots { places[root].value = value }

  var forest = Forest { places, is_reached: List.filled(graph.node_count(), false) }
  forest.spread(graph, roots.map(((root, _)) => root))
  for node in 0..graph.node_count() {
    if not forest.is_reached[node] { forest.spread(graph, [node]) }
  }

  forest
}

// The search is breadth first, so each node joins the nearest root by a shortest path.
fn Forest.spread(edit self, graph: Graph<R>, roots: [Size]) {
  proved require @spans(graph)
  claim @spans(graph)

  var queue = Deque<Size>()
  for root in roots {
    @is_reached[root] = true
    queue.push_back(root)
  }

  while queue.pop_front() is some(node) {
    invariant @spans(graph)
    invariant every at in 0..queue.size { queue[at] < @is_reached.size and @is_reached[queue[at]] }

    for move in graph.exits[node] {
      invariant @spans(graph) and node < @is_reached.size and @is_reached[node]
      invariant every at in 0..queue.size {
        queue[at] < @is_reached.size and @is_reached[queue[at]]
      }

      child = graph.end(move)
      if @is_reached[child] { continue }
      @is_reached[child] = true
      @places[child] = Place {
        root: @places[node].root,
        depth: @places[node].depth + 1,
        arrival: move,
        value: graph.carry(@places[node].value, move),
      }

      queue.push_back(child)
    }
  }
}

// Whether the values at an edge's two ends agree with it.
pub fn Forest.satisfies(self, graph: Graph<R>, index: Size) -> Bool {
  edge = graph.edges[index]
  @places[edge.from].value.then(edge.relation) == @places[edge.to].value
}

// Whether an edge's ends are in one tree, and have values that satisfy it.
pub spec fn agrees<R: Relation>(places: [Place<R>], from: Size, relation: R, to: Size) -> Bool {
  places.get(from) is some(start)
    and places.get(to) is some(end)
    and start.root == end.root
    and start.value.then(relation) == end.value
}

// Checks every edge, even those that the trees are made of. The forest must have one root in each
// piece.
pub fn Forest.first_violated(self, graph: Graph<R>) -> Size? {
  claim if result is none {
    every edge in graph.edges { agrees(@places, edge.from, edge.relation, edge.to) }
  }

  for index, edge in graph.edges {
    if @places[edge.from].root != @places[edge.to].root { panic("an edge joins two pieces") }
    if not @satisfies(graph, index) { return index }
  }

  none
}

// Returns the moves that lead from the root of a move's start, across the move, and on to the root
// of its end.
pub fn Forest.route_across(self, graph: Graph<R>, move: Move) -> List<Move> {
  way_out = reversed_walk(@climb(graph, graph.start(move)))
  way_out + [move] + @climb(graph, graph.end(move))
}

pub fn Forest.route_size(self, graph: Graph<R>, move: Move) -> Int {
  @places[graph.start(move)].depth + 1 + @places[graph.end(move)].depth
}

// Returns the moves that lead from a node up to its root.
fn Forest.climb(self, graph: Graph<R>, start: Size) -> List<Move> {
  var moves = List<Move>(), node = start
  for _ in 0..@places[start].depth {
    arrival = @places[node].arrival else panic("only a root has no parent")
    moves.push(arrival.reversed())
    node = graph.start(arrival)
  }

  moves
}

pub fn reversed_walk(moves: [Move]) -> List<Move> { moves.reversed().map(move => move.reversed()) }
