// Gives each node a value, by spreading values along the edges of a spanning forest.

import ../relation { Relation }
import ./graph { Graph, Move }

// Where a node is in the forest. `arrival` is the move from its parent, which a root doesn't have.
pub data Place<R: Relation> { root: Size, depth: Size, arrival: Move?, value: R }

pub type Forest<R: Relation> { pub readonly places: List<Place<R>>, is_reached: List<Bool> }

// Grows a tree from each of the given roots, which start with the given values. Then it grows one
// in each piece of the graph that's left, from the piece's first node.
pub fn Forest.new(graph: Graph<R>, roots: [(Size, R)] = []) -> Forest<R> {
  var places = List<Place<R>>()
  for root in 0..graph.node_count() {
    places.push(Place { root, depth: 0, arrival: none, value: R.identity() })
  }

  for (root, value) in roots { places[root].value = value }

  var forest = Forest { places, is_reached: List.filled(graph.node_count(), false) }
  forest.spread(graph, roots.map(((root, _)) => root))
  for node in 0..graph.node_count() {
    if not forest.is_reached[node] { forest.spread(graph, [node]) }
  }

  forest
}

// The search is breadth first, so each node joins the nearest root by a shortest path.
fn Forest.spread(edit self, graph: Graph<R>, roots: [Size]) {
  var queue = Deque<Size>()
  for root in roots {
    @is_reached[root] = true
    queue.push_back(root)
  }

  while queue.pop_front() is some(node) {
    for move in graph.exits[node] {
      child = graph.end(move)
      if @is_reached[child] { continue }
      @is_reached[child] = true
      @places[child] = Place {
        root: @places[node].root,
        depth: @places[node].depth + 1,
        arrival: move,
        value: graph.carry(@places[node].value, move),
      }

      queue.push_back(child)
    }
  }
}

// Whether the values at an edge's two ends agree with it.
pub fn Forest.satisfies(self, graph: Graph<R>, index: Size) -> Bool {
  edge = graph.edges[index]
  @places[edge.from].value.then(edge.relation) == @places[edge.to].value
}

pub fn Forest.first_violated(self, graph: Graph<R>) -> Size? {
  for index in 0..graph.edges.size {
    if not @satisfies(graph, index) { return index }
  }

  none
}

// Returns the moves that lead from the root of a move's start, across the move, and on to the root
// of its end.
pub fn Forest.route_across(self, graph: Graph<R>, move: Move) -> List<Move> {
  way_out = reversed_walk(@climb(graph, graph.start(move)))
  way_out + [move] + @climb(graph, graph.end(move))
}

pub fn Forest.route_size(self, graph: Graph<R>, move: Move) -> Int {
  @places[graph.start(move)].depth + 1 + @places[graph.end(move)].depth
}

// Returns the moves that lead from a node up to its root.
fn Forest.climb(self, graph: Graph<R>, start: Size) -> List<Move> {
  var moves = List<Move>(), node = start
  for _ in 0..@places[start].depth {
    arrival = @places[node].arrival else panic("only a root has no parent")
    moves.push(arrival.reversed())
    node = graph.start(arrival)
  }

  moves
}

pub fn reversed_walk(moves: [Move]) -> List<Move> { moves.reversed().map(move => move.reversed()) }
