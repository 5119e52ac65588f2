// Finds a loop that contradicts itself. A loop is a list of moves that ends where it starts, and
// visits no node twice.

part proofs/heights, proofs/surveys

import ../../relation { Relation, is_lawful, law_is_broken }
import ../forest { Forest }
import ../graph { Graph, Move, relation_of }
import ../routes {
  are_satisfied, is_culprit, is_inconsistent, is_satisfied, is_shortest, is_simple, is_twisted,
  move_is_satisfied, reversed_walk,
}

// A contradictory loop, and the rest of the graph as it's seen from there. The loop's nodes are its
// stops, counted from 0, and each other node of that piece is in the tree of its nearest stop.
// Values are carried along the loop, so of its own edges, they violate only the last.
pub type Survey<R: Relation> {
  pub readonly moves: List<Move>,
  pub readonly forest: Forest<R>,
  // Each root's stop. The other pieces have just one root each, and it counts as stop 0.
  stops: List<Size>,
}

// Whether this is a survey of that graph, as the comments above describe.
pub spec fn Survey.is_of(self, graph: Graph<R>) -> Bool {
  is_twisted(graph, @moves)
    and is_simple(graph, @moves)
    and @forest.is_grown(graph)
    and @stops.size == graph.node_count()
    and (every stop in @stops { stop < @moves.size })
    and (every stop, move in @moves {
      @forest.is_root(graph.start(move)) and @stops[graph.start(move)] == stop
    })
    and (every root in 0..@stops.size {
      if @forest.given.has(root) or @stops[root] > 0 { graph.start(@moves[@stops[root]]) == root }
    })
    and if is_lawful<R>() {
      are_satisfied(graph, @forest.values(), @moves[..@moves.size - 1])
    }
}

// Returns the stop whose tree a node is in.
pub spec fn Survey.stop_of(self, node: Int) -> Int {
  place = @forest.places.get(node) else return 0
  @stops.get(place.root) else 0
}

// Returns the move across an edge that doesn't lead to an earlier stop's tree.
pub spec fn Survey.onward(self, graph: Graph<R>, index: Size) -> Move {
  is_backward = graph.edges.get(index) is some(edge) and @stop_of(edge.from) > @stop_of(edge.to)
  Move { edge: index, is_backward }
}

pub spec fn Survey.is_crossing(self, graph: Graph<R>, crossing: Crossing) -> Bool {
  crossing.move.edge < graph.edges.size
    and crossing.move == @onward(graph, crossing.move.edge)
    and crossing.first_stop == @stop_of(graph.start(crossing.move))
    and crossing.last_stop == @stop_of(graph.end(crossing.move))
    and crossing.first_stop <= crossing.last_stop < @moves.size
    and crossing.is_satisfied == is_satisfied(graph, @forest.values(), crossing.move.edge)
}

// An edge, as a way from the tree of one stop to the tree of the same stop or a later one.
pub data Crossing { move: Move, first_stop: Size, last_stop: Size, is_satisfied: Bool }

pub fn Crossing.span(self) -> Int { @last_stop - @first_stop }

// Surveys the loop that a violated edge closes, however long that is.
internal fn first_survey<R: Relation>(
  graph: Graph<R>,
  forest: Forest<R>,
  violated: Size,
) -> Survey<R> {
  proved require forest.is_grown(graph), forest.given == [], violated < graph.edges.size
  proved require not is_satisfied(graph, forest.values(), violated)
  claim result.is_of(graph)

  Survey.new(graph, forest.loop_across(graph, Move { edge: violated, is_backward: false }))
}

// Returns a shortest contradictory loop of the whole graph. The other edges agree, so a loop is
// contradictory exactly when it crosses the culprit, and the rest of it can be any way back.
// ways_back.stet says why this isn't the search that `explain` uses.
internal fn shortest_loop_through_culprit<R: Relation>(
  graph: Graph<R>,
  culprit: Size,
) -> List<Move> {
  proved require culprit < graph.edges.size
  proved require is_inconsistent(graph), if is_lawful<R>() { is_culprit(graph, culprit) }
  claim is_twisted(graph, result) and is_simple(graph, result)
  claim if is_lawful<R>() { is_shortest(graph, result) }

  across = Move { edge: culprit, is_backward: false }
  (start, end) = (graph.start(across), graph.end(across))
  if start == end {
    proof way_back_closes_a_twist(graph, across, [])
    return [across]
  }

  // With a tree at each end, a shortest way back has a move that leaves one for the other, and the
  // route across that move is no longer.
  forest = Forest.new(graph, [(start, R.identity()), (end, R.identity())])
  var bridges = List<Move>()
  for index, edge in graph.edges {
    invariant every move in bridges {
      move.edge < graph.edges.size
        and move.edge != culprit
        and forest.places[graph.start(move)].root == end
        and forest.places[graph.end(move)].root == start
    }

    invariant every done in 0..index {
      if joins_trees(graph, forest, culprit, done) {
        any move in bridges { move.edge == done }
      }
    }

    root = forest.places[edge.from].root
    if index != culprit and root != forest.places[edge.to].root {
      bridges.push(Move { edge: index, is_backward: root == start })
    }
  }

  proof if is_lawful<R>() and bridges.is_empty() { culprit_has_a_bridge(graph, forest, culprit) }
  best = bridges.min_by(move => forest.route_size(graph, move)) else law_is_broken<R>()
  way_back = forest.route_across(graph, best)
  proof {
    way_back_closes_a_twist(graph, across, way_back)
    if is_lawful<R>() { twists_go_far_around(graph, forest, culprit, way_back.size) }
  }

  [across] + way_back
}

// Each shortcut costs a survey of the whole graph, and a large one can offer thousands that each
// save one edge. Ordinary meshes of a million edges have been seen to need up to half of this.
const most_surveys = 32

// Takes the best shortcut that a survey shows, until it shows none or enough have been taken. A
// survey can miss one that passes through the tree of a third stop.
internal fn shortened<R: Relation>(graph: Graph<R>, take first: Survey<R>) -> Survey<R> {
  proved require first.is_of(graph)
  claim result.is_of(graph)

  var survey = first
  for _ in 0..most_surveys {
    // Each loop is again contradictory, and visits no node twice.
    invariant survey.is_of(graph)

    crossing = survey.best_shortcut(graph) else break
    survey = Survey.new(graph, survey.loop_through(graph, crossing))
  }

  survey
}

fn Survey.new(graph: Graph<R>, take moves: List<Move>) -> Survey<R> {
  proved require is_twisted(graph, moves), is_simple(graph, moves)
  claim result.is_of(graph) and result.moves == moves

  var roots = List<(Size, R)>(), stops = List.filled(graph.node_count(), Size(0))
  var value = R.identity()
  for stop, move in moves {
    invariant roots.size == stop and stops.size == graph.node_count()
    invariant every done in 0..stop {
      roots[done].0 == graph.start(moves[done]) and stops[roots[done].0] == done
    }

    invariant if is_lawful<R>() {
      every done in 0..stop {
        roots[done].1.followed_by(relation_of(graph, moves[done]))
          == if done + 1 < stop { roots[done + 1].1 } else { value }
      }
    }

    roots.push((graph.start(move), value))
    stops[graph.start(move)] = stop
    value = graph.carry(value, move)
  }

  forest = Forest.new(graph, roots)
  prove every stop in 0..moves.size - 1 {
    if is_lawful<R>() { is_satisfied(graph, forest.values(), moves[stop].edge) }
  } by {
    move_is_satisfied(graph, forest.values(), moves[stop])
  }

  Survey { moves, forest, stops }
}

// Whether a node is on the loop.
internal fn Survey.is_stop(self, graph: Graph<R>, node: Size) -> Bool {
  proved require @is_of(graph), node < graph.node_count()
  claim result == (graph.start(@moves[@stop_of(node)]) == node)

  graph.start(@moves[@stops[node]]) == node
}

internal fn Survey.crossing(self, graph: Graph<R>, edge: Size) -> Crossing {
  proved require @is_of(graph), edge < graph.edges.size
  claim @is_crossing(graph, result) and result.move.edge == edge

  from_stop = @stops[@forest.places[graph.edges[edge].from].root]
  to_stop = @stops[@forest.places[graph.edges[edge].to].root]
  Crossing {
    move: Move { edge, is_backward: from_stop > to_stop },
    first_stop: min(from_stop, to_stop),
    last_stop: max(from_stop, to_stop),
    is_satisfied: @forest.satisfies(graph, edge),
  }
}

// Returns the crossing that shortens the loop most, if any does.
fn Survey.best_shortcut(self, graph: Graph<R>) -> Crossing? {
  proved require @is_of(graph)
  claim if result is some(crossing) {
    @is_crossing(graph, crossing) and @size_through(graph, crossing) < @moves.size
  }

  var best: Crossing? = none, shortest: Int = @moves.size
  for edge in 0..graph.edges.size {
    invariant shortest <= @moves.size

    crossing = @crossing(graph, edge)
    size = @size_through(graph, crossing)
    if size < shortest {
      best = crossing
      shortest = size
    }
  }

  best
}

// A route between two stops splits the loop in two. If the route agrees with the part of the loop
// between them, it can take that part's place. If not, it contradicts that part.
fn Survey.loop_through(self, graph: Graph<R>, crossing: Crossing) -> List<Move> {
  proved require @is_of(graph),
    @is_crossing(graph, crossing),
    @size_through(graph, crossing) < @moves.size
  claim is_twisted(graph, result) and is_simple(graph, result) and result.size < @moves.size

  Crossing { move, first_stop, last_stop, .. } = crossing
  if first_stop == last_stop { return @forest.loop_across(graph, move) }

  route = @forest.route_across(graph, move)
  if crossing.is_satisfied {
    proof route_replaces_part(graph, self, first_stop, last_stop, route)
    @moves[..first_stop] + route + @moves[last_stop..]
  } else {
    proof route_contradicts_part(graph, self, first_stop, last_stop, route)
    route + reversed_walk(@moves[first_stop..last_stop])
  }
}

// Returns the most moves that loop_through's answer can have, without building it.
fn Survey.size_through(self, graph: Graph<R>, crossing: Crossing) -> Int {
  route = @forest.route_size(graph, crossing.move)
  between = crossing.span()
  if crossing.is_satisfied { @moves.size - between + route } else { between + route }
}
