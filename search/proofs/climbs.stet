// Shows what the ways up a tree from the two ends of an edge make, when they're joined.

part of forest

import ../routes { move_is_satisfied, one_move_decides }

// Whether the moves lead from a node to one that's above it, from each child to its parent.
spec fn Forest.is_climb(self, graph: Graph<R>, from: Size, moves: [Move], to: Size) -> Bool {
  @places.size == graph.node_count()
    and from < @places.size
    and to < @places.size
    and is_route(graph, from, moves, to)
    and @places[to].root == @places[from].root
    and @links[to].depth == @links[from].depth - moves.size
    and every at, move in moves {
      link = @links[graph.start(move)]
      link.arrival == move.reversed()
        and @places[graph.start(move)].root == @places[from].root
        and link.depth == @links[from].depth - at
    }
}

proof fn climbs_join<R: Relation>(
  graph: Graph<R>,
  forest: Forest<R>,
  first: Size,
  up: [Move],
  move: Move,
  down: [Move],
  last: Size,
) {
  require forest.spans(graph), move.edge < graph.edges.size
  require forest.is_climb(graph, graph.start(move), up, first),
    forest.is_climb(graph, graph.end(move), down, last)

  spec route = backward(up) + [move] + down

  claim is_route(graph, first, route, last)
  claim if is_lawful<R>() {
    leads_to(forest.values(), first, effect(graph, route), last)
      == is_satisfied(graph, forest.values(), move.edge)
  }

  claim every at in 1..route.size { not forest.is_root(graph.start(route[at])) }
  claim every each in route {
    each == move or not (forest.is_root(graph.start(each)) and forest.is_root(graph.end(each)))
  }

  claim if forest.places[first].root != forest.places[last].root
      or (first == last and (up.size == 0 or up.last() != down.last())) {
    is_simple(graph, route)
  }

  if is_lawful<R>() {
    prove every each in up { is_satisfied(graph, forest.values(), each.edge) } by {
      arrival_is_satisfied(graph, forest, graph.start(each))
    }

    prove every each in down { is_satisfied(graph, forest.values(), each.edge) } by {
      arrival_is_satisfied(graph, forest, graph.start(each))
    }
  }

  one_move_decides(graph, forest.values(), first, backward(up), move, down, last)
  prove every at in 1..up.size + 1 { graph.start(route[at]) == graph.start(up[up.size - at]) }
  prove every i in 0..up.size {
    every j in 0..down.size {
      if graph.start(up[i]) == graph.start(down[j]) and first == last { up.last() == down.last() }
    }
  } by {
    climbs_merge(graph, forest, graph.start(move), up, i, graph.end(move), down, j, first)
  }

  // Needed for an importer's release: see search/README.md.
  prove every at in 0..route.size {
    (place, link) = (forest.places[graph.start(route[at])], forest.links[graph.start(route[at])])
    if at <= up.size {
      place.root == forest.places[first].root and link.depth == forest.links[first].depth + at
    } else {
      graph.start(route[at]) == graph.start(down[at - up.size - 1])
        and place.root == forest.places[last].root
        and link.depth == forest.links[last].depth + route.size - at
    }
  }
}

// Two climbs that meet go on together.
proof fn climbs_merge<R: Relation>(
  graph: Graph<R>,
  forest: Forest<R>,
  a: Size,
  up: [Move],
  i: Int,
  b: Size,
  down: [Move],
  j: Int,
  top: Size,
) {
  require forest.is_climb(graph, a, up, top), forest.is_climb(graph, b, down, top)
  require 0 <= i < up.size, 0 <= j < down.size, graph.start(up[i]) == graph.start(down[j])
  decreases up.size - i
  claim up.last() == down.last()

  if i + 1 < up.size {
    climbs_merge(graph, forest, a, up, i + 1, b, down, j + 1, top)
  }
}

pub proof fn arrival_is_satisfied<R: Relation>(graph: Graph<R>, forest: Forest<R>, node: Size) {
  require is_lawful<R>(), forest.spans(graph), node < graph.node_count()
  claim if forest.links[node].arrival is some(move) {
    is_satisfied(graph, forest.values(), move.edge)
  }

  if forest.links[node].arrival is some(move) { move_is_satisfied(graph, forest.values(), move) }
}
