// Finds a loop that contradicts itself. A loop is a list of moves that ends where it starts, and
// visits no node twice.

import ../relation { Relation }
import ./forest { Forest }
import ./graph { Graph, Move }
import ./routes { reversed_walk }

// A contradictory loop, and the rest of the graph as it's seen from there. The loop's nodes are its
// stops, counted from 0, and each other node of that piece is in the tree of its nearest stop.
// Values are carried along the loop, so of its own edges, they violate only the last.
pub type Survey<R: Relation> {
  pub readonly moves: List<Move>,
  forest: Forest<R>,
  // Each root's stop. The other pieces have just one root each, and it counts as stop 0.
  stops: List<Size>,
}

// An edge, as a way from the tree of one stop to the tree of the same stop or a later one.
pub data Crossing { move: Move, first_stop: Size, last_stop: Size, is_satisfied: Bool }

// Surveys the loop that a violated edge closes, however long that is.
pub fn first_survey<R: Relation>(graph: Graph<R>, forest: Forest<R>, violated: Size) -> Survey<R> {
  Survey.new(graph, forest.loop_across(graph, Move { edge: violated, is_backward: false }))
}

// Returns a shortest contradictory loop of the whole graph. The other edges agree, so a loop is
// contradictory exactly when it crosses the culprit, and the rest of it can be any way back.
pub fn shortest_loop<R: Relation>(graph: Graph<R>, culprit: Size) -> List<Move> {
  across = Move { edge: culprit, is_backward: false }
  (start, end) = (graph.start(across), graph.end(across))
  if start == end { return [across] }

  // With a tree at each end, a shortest way back has a move that leaves one for the other, and the
  // route across that move is no longer.
  forest = Forest.new(graph, [(start, R.identity()), (end, R.identity())])
  var bridges = List<Move>()
  for index, edge in graph.edges {
    root = forest.places[edge.from].root
    if index != culprit and root != forest.places[edge.to].root {
      bridges.push(Move { edge: index, is_backward: root == start })
    }
  }

  best = bridges.min_by(move => forest.route_size(graph, move)) else panic("a culprit is on a loop")
  [across] + forest.route_across(graph, best)
}

// Takes the shortcuts that a survey shows, until it shows none. Those include every shortcut of one
// edge, but a longer one can be missed if it passes through the tree of a third stop.
pub fn shortened<R: Relation>(graph: Graph<R>, take first: Survey<R>) -> List<Move> {
  var survey = first
  while survey.best_shortcut(graph) is some(crossing) {
    survey = Survey.new(graph, survey.loop_through(graph, crossing))
  }

  survey.moves
}

fn Survey.new(graph: Graph<R>, take moves: List<Move>) -> Survey<R> {
  var roots = List<(Size, R)>(), stops = List.filled(graph.node_count(), Size(0))
  var value = R.identity()
  for stop, move in moves {
    roots.push((graph.start(move), value))
    stops[graph.start(move)] = stop
    value = graph.carry(value, move)
  }

  Survey { moves, forest: Forest.new(graph, roots), stops }
}

pub fn Survey.crossing(self, graph: Graph<R>, edge: Size) -> Crossing {
  from_stop = @stops[@forest.places[graph.edges[edge].from].root]
  to_stop = @stops[@forest.places[graph.edges[edge].to].root]
  Crossing {
    move: Move { edge, is_backward: from_stop > to_stop },
    first_stop: min(from_stop, to_stop),
    last_stop: max(from_stop, to_stop),
    is_satisfied: @forest.satisfies(graph, edge),
  }
}

// Returns the relation that would satisfy a crossing, if it came before the value at its end.
pub fn Survey.shift_to_mend(self, graph: Graph<R>, crossing: Crossing) -> R {
  implied = graph.carry(@forest.places[graph.start(crossing.move)].value, crossing.move)
  implied.then(@forest.places[graph.end(crossing.move)].value.inverse())
}

// Returns the crossing that shortens the loop most, if any does.
fn Survey.best_shortcut(self, graph: Graph<R>) -> Crossing? {
  var best: Crossing? = none, shortest: Int = @moves.size
  for edge in 0..graph.edges.size {
    crossing = @crossing(graph, edge)
    size = @size_through(graph, crossing)
    if size < shortest {
      best = crossing
      shortest = size
    }
  }

  best
}

// A route between two stops splits the loop in two. If the route agrees with the part of the loop
// between them, it can take that part's place. If not, it contradicts that part.
fn Survey.loop_through(self, graph: Graph<R>, crossing: Crossing) -> List<Move> {
  Crossing { move, first_stop, last_stop, is_satisfied } = crossing
  if first_stop == last_stop { return @forest.loop_across(graph, move) }

  route = @forest.route_across(graph, move)
  if is_satisfied {
    @moves[..first_stop] + route + @moves[last_stop..]
  } else {
    route + reversed_walk(@moves[first_stop..last_stop])
  }
}

// Returns the most moves that loop_through's answer can have, without building it.
fn Survey.size_through(self, graph: Graph<R>, crossing: Crossing) -> Int {
  route = @forest.route_size(graph, crossing.move)
  between = crossing.last_stop - crossing.first_stop
  if crossing.is_satisfied { @moves.size - between + route } else { between + route }
}

// Returns the same loop, starting with its earliest edge and crossing that one forward.
pub fn from_earliest_edge(moves: [Move]) -> List<Move> {
  at = moves.find_min_by(move => move.edge) else panic("a loop has at least one move")
  if moves[at].is_backward {
    reversed_walk(moves[at + 1..] + moves[..=at])
  } else {
    moves[at..] + moves[..at]
  }
}
