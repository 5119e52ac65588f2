// Gives each node a value, by spreading values along the edges of a spanning forest.

part proofs/climbs, proofs/spreading

import ../algebra { changes_nothing }
import ../relation { Relation, is_lawful }
import ./graph { Graph, Move, relation_of }
import ./routes {
  backward, effect, is_route, is_satisfied, is_simple, is_twisted, leads_to, reversed_walk,
}

// The root of a node's tree, and the node's value. This is all that an answer keeps of a forest.
pub data Place<R: Relation> { root: Size, value: R }

// How a node hangs in its tree. `arrival` is the move from its parent, which a root doesn't have.
pub data Link { depth: Size, arrival: Move? }

pub type Forest<R: Relation> {
  pub readonly places: List<Place<R>>,
  pub readonly links: List<Link>,
  is_reached: List<Bool>,
  // The roots that the forest was given. Only their trees can be joined by an edge.
  pub readonly given: ProofOnly<List<Size>>,
}
  claim @links.size == @places.size

// Whether each node is a root, or hangs by an edge from a node that's just above it in its tree.
pub spec fn Forest.spans(self, graph: Graph<R>) -> Bool {
  @places.size == graph.node_count()
    and @is_reached.size == @places.size
    and every node in 0..@places.size { is_attached(graph, @places, @links, @is_reached, node) }
}

spec fn is_attached<R: Relation>(
  graph: Graph<R>,
  places: [Place<R>],
  links: [Link],
  is_reached: [Bool],
  node: Size,
) -> Bool {
  require node < places.size, places.size == graph.node_count(), is_reached.size == places.size
  require links.size == places.size

  (place, link) = (places[node], links[node])
  if place.root >= places.size or places[place.root].root != place.root { return false }
  move = link.arrival else return place.root == node and link.depth == 0
  if move.edge >= graph.edges.size { return false }
  parent = graph.start(move)
  graph.end(move) == node
    and place.root != node
    and is_reached[node]
    and is_reached[parent]
    and is_reached[place.root]
    and places[parent].root == place.root
    and links[parent].depth + 1 == link.depth
    and identical(places[parent].value.followed_by(relation_of(graph, move)), place.value)
}

// Whether the forest spans the graph, and is as a breadth-first search would leave it.
pub spec fn Forest.is_grown(self, graph: Graph<R>) -> Bool {
  @spans(graph) and every edge in graph.edges { @are_level(edge.from, edge.to) }
}

// Whether two nodes are fit to be the ends of an edge.
pub spec fn Forest.are_level(self, a: Size, b: Size) -> Bool {
  require a < @places.size, b < @places.size

  (@links[a].depth - @links[b].depth).abs() <= 1
    and (@places[a].root == @places[b].root
      or (@given.has(@places[a].root) and @given.has(@places[b].root)))
}

// Whether the reached nodes are level, and only those that are waiting have other neighbors.
spec fn Forest.is_growing(self, graph: Graph<R>, waiting: [Size]) -> Bool {
  @spans(graph) and every edge in graph.edges {
    if @is_reached[edge.from] and @is_reached[edge.to] {
      @are_level(edge.from, edge.to)
    } else if @is_reached[edge.from] {
      waiting.has(edge.from)
    } else {
      not @is_reached[edge.to] or waiting.has(edge.to)
    }
  }
}

// Whether the waiting nodes are in the trees of these roots, and in order of their depths.
spec fn Forest.is_frontier(self, roots: [Size], waiting: [Size]) -> Bool {
  @is_reached.size == @places.size
    and (every node in waiting {
      node < @places.size
        and @is_reached[node]
        and roots.has(@places[node].root)
        and @links[node].depth + @unreached() <= @places.size
    })
    and every last in 0..waiting.size {
      every first in 0..last {
        0 <= @links[waiting[last]].depth - @links[waiting[first]].depth <= 1
      }
    }
}

spec fn Forest.unreached(self) -> Int { @is_reached.count(is_reached => not is_reached) }

// Whether all that has changed is that these roots have been reached, and new nodes hung under
// them.
spec fn Forest.has_spread_from(self, earlier: Forest<R>, roots: [Size]) -> Bool {
  @given == earlier.given
    and @places.size == earlier.places.size
    and @is_reached.size == @places.size
    and earlier.is_reached.size == @places.size
    and every node in 0..@places.size {
      if earlier.is_reached[node] or roots.has(node) {
        @is_reached[node]
          and identical(@places[node], earlier.places[node])
          and @links[node] == earlier.links[node]
      } else {
        @places[node].root == node or roots.has(@places[node].root)
      }
    }
}

// A tree never reaches across a border that no edge crosses.
pub proof fn tree_stays_inside<R: Relation>(
  graph: Graph<R>,
  forest: Forest<R>,
  is_inside: [Bool],
  node: Size,
) {
  require forest.spans(graph), is_inside.size == graph.node_count(), node < is_inside.size
  require every edge in graph.edges { is_inside[edge.from] == is_inside[edge.to] }
  decreases forest.links[node].depth
  claim forest.places[node].root < is_inside.size
    and is_inside[forest.places[node].root] == is_inside[node]

  if forest.links[node].arrival is some(move) {
    tree_stays_inside(graph, forest, is_inside, graph.start(move))
  }
}

// Grows a tree from each of the given roots, which start with the given values. Then it grows one
// in each piece of the graph that's left, from the piece's first node.
internal fn Forest.new(graph: Graph<R>, roots: [(Size, R)] = []) -> Forest<R> {
  proved require every (root, _) in roots { root < graph.node_count() }
  proved require roots.all_distinct(((root, _)) => root)
  claim result.is_grown(graph) and result.given == roots.map(((root, _)) => root)
  claim every (root, value) in roots {
    result.places[root].root == root and identical(result.places[root].value, value)
  }

  claim if roots.is_empty() {
    every node, place in result.places { place.root <= node }
  }

  var places = List<Place<R>>()
  for root in 0..graph.node_count() {
    invariant places.size == root and are_all_roots(places)

    places.push(Place { root, value: R.identity() })
  }

  for at, (root, value) in roots {
    invariant every done in 0..at { identical(places[roots[done].0].value, roots[done].1) }

    places[root].value = value
  }

  given = roots.map(((root, _)) => root)
  var forest = Forest {
    places,
    links: List.filled(graph.node_count(), Link { depth: 0, arrival: none }),
    is_reached: List.filled(graph.node_count(), false),
    given: proof_only(given),
  }

  forest.spread(graph, given)
  for node in 0..graph.node_count() {
    invariant every earlier in 0..node { forest.is_reached[earlier] }
    invariant every (root, value) in roots {
      forest.is_reached[root]
        and forest.places[root].root == root
        and identical(forest.places[root].value, value)
    }

    if not forest.is_reached[node] { forest.spread(graph, [node]) }
  }

  forest
}

spec fn are_all_roots<R: Relation>(places: [Place<R>]) -> Bool {
  every node, place in places { place.root == node }
}

// The search is breadth first, so each node joins the nearest root by a shortest path.
fn Forest.spread(edit self, graph: Graph<R>, roots: [Size]) {
  proved require @is_growing(graph, []), roots == @given or roots.size == 1
  proved require every root in roots { root < @is_reached.size and not @is_reached[root] }
  claim @is_growing(graph, []) and @has_spread_from(old self, roots)

  var queue = Deque<Size>()
  for at, root in roots {
    invariant queue.items() == roots[..at]
      and identical(@places, old @places)
      and @links == old @links
      and @given == old @given
    invariant every node in 0..@places.size {
      @is_reached[node] == ((old @is_reached)[node] or roots[..at].has(node))
    }

    @is_reached[root] = true
    queue.push_back(root)
  }

  while queue.pop_front() is some(node) {
    invariant @is_growing(graph, queue.items()) and @is_frontier(roots, queue.items())
    decreases @unreached() + queue.size

    @reach_neighbors(graph, node, edit queue, proof_only(roots))
  }
}

// Hangs each neighbor that's new under a node, which has just left the queue.
inline fn Forest.reach_neighbors(
  edit self,
  graph: Graph<R>,
  node: Size,
  edit queue: Deque<Size>,
  roots: ProofOnly<List<Size>>,
) {
  proved require @is_growing(graph, [node] + queue.items()),
    @is_frontier(roots, [node] + queue.items())
  proved require roots == @given or roots.size == 1
  proved require every root in roots { root < @is_reached.size and @is_reached[root] }
  claim @is_growing(graph, queue.items()) and @is_frontier(roots, queue.items())
  claim @has_spread_from(old self, roots)
  claim @unreached() + queue.size == (old self).unreached() + old queue.size

  for at, move in graph.exits[node] {
    invariant @is_growing(graph, [node] + queue.items())
      and @is_frontier(roots, [node] + queue.items())
    invariant @has_spread_from(old self, roots)
    invariant every done in 0..at { @is_reached[graph.end(graph.exits[node][done])] }

    child = graph.end(move)
    if @is_reached[child] { continue }
    spec before = self
    @is_reached[child] = true
    @links[child] = Link { depth: @links[node].depth + 1, arrival: move }
    @places[child] = Place {
      root: @places[node].root,
      value: graph.carry(@places[node].value, move),
    }

    // Needed for an importer's release: see search/README.md.
    proof child_is_hung(graph, before, self, roots, [node] + queue.items(), move)
    queue.push_back(child)
  }
}

pub spec fn Forest.values(self) -> [R] { @places.map(place => place.value) }

// Whether the values at an edge's two ends agree with it.
pub fn Forest.satisfies(self, graph: Graph<R>, index: Size) -> Bool {
  claim result == is_satisfied(graph, @values(), index)

  edge = graph.edges[index]
  @places[edge.from].value.then(edge.relation) == @places[edge.to].value
}

// Whether an edge's ends are in one tree, and have values that satisfy it.
pub spec fn agrees<R: Relation>(places: [Place<R>], from: Size, relation: R, to: Size) -> Bool {
  places.get(from) is some(start)
    and places.get(to) is some(end)
    and start.root == end.root
    and start.value.then(relation) == end.value
}

// Checks every edge, even those that the trees are made of. The forest must have one root in each
// piece.
internal fn Forest.first_violated(self, graph: Graph<R>) -> Size? {
  proved require @is_grown(graph), @given == []
  claim if result is some(index) {
    index < graph.edges.size and not is_satisfied(graph, @values(), index)
  }

  claim if result is none {
    every edge in graph.edges { agrees(@places, edge.from, edge.relation, edge.to) }
  }

  for index, edge in graph.edges {
    if @places[edge.from].root != @places[edge.to].root { panic("an edge joins two pieces") }
    if not @satisfies(graph, index) { return index }
  }

  none
}

// Returns the moves that lead from the root of a move's start, across the move, and on to the root
// of its end.
internal fn Forest.route_across(self, graph: Graph<R>, move: Move) -> List<Move> {
  proved require @spans(graph), move.edge < graph.edges.size
  spec first = @places[graph.start(move)].root
  spec last = @places[graph.end(move)].root

  claim is_route(graph, first, result, last) and result.size == @route_size(graph, move)
  claim if first != last { is_simple(graph, result) }
  claim every at in 1..result.size { not @is_root(graph.start(result[at])) }
  claim every each in result {
    each == move or not (@is_root(graph.start(each)) and @is_root(graph.end(each)))
  }

  claim if is_lawful<R>() {
    leads_to(@values(), first, effect(graph, result), last)
      == is_satisfied(graph, @values(), move.edge)
  }

  up = @climb(graph, graph.start(move))
  down = @climb(graph, graph.end(move))
  proof climbs_join(graph, self, first, up, move, down, last)
  reversed_walk(up) + [move] + down
}

// Returns the loop that a violated edge makes with the tree that both of its ends are in.
internal fn Forest.loop_across(self, graph: Graph<R>, move: Move) -> List<Move> {
  proved require @spans(graph), move.edge < graph.edges.size
  proved require @places[graph.start(move)].root == @places[graph.end(move)].root
  proved require not is_satisfied(graph, @values(), move.edge)
  claim is_twisted(graph, result)
    and is_simple(graph, result)
    and result.size <= @route_size(graph, move)

  var up = @climb(graph, graph.start(move)), down = @climb(graph, graph.end(move))
  spec var top = @places[graph.start(move)].root

  // The two ways to the root may share their upper part.
  while up.last() is some(shared) and down.last() == shared {
    // Both climbs end at `top`, which comes down to the node where they meet.
    invariant @is_climb(graph, graph.start(move), up, top)
      and @is_climb(graph, graph.end(move), down, top)

    spec top = graph.start(shared)
    _ = up.pop()
    _ = down.pop()
  }

  proof {
    climbs_join(graph, self, top, up, move, down, top)
    if is_lawful<R>() {
      changes_nothing(@places[top].value, effect(graph, backward(up) + [move] + down))
    }
  }

  reversed_walk(up) + [move] + down
}

pub spec fn Forest.is_root(self, node: Int) -> Bool {
  @places.get(node) is some(place) and place.root == node
}

pub fn Forest.route_size(self, graph: Graph<R>, move: Move) -> Int {
  @links[graph.start(move)].depth + 1 + @links[graph.end(move)].depth
}

// Returns the moves that lead from a node up to its root.
fn Forest.climb(self, graph: Graph<R>, start: Size) -> List<Move> {
  proved require @spans(graph), start < graph.node_count()
  claim @is_climb(graph, start, result, @places[start].root)

  var moves = List<Move>(), node = start
  for done in 0..@links[start].depth {
    invariant @is_climb(graph, start, moves, node) and moves.size == done

    arrival = @links[node].arrival else panic("only a root has no parent")
    moves.push(arrival.reversed())
    node = graph.start(arrival)
  }

  moves
}
