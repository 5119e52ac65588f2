// Shows that two searches meet on a shortest route between their homes.

part of detours

import ../../routes { backward }
import ../kept { is_even }

// Whether a kept move leads from each marked node to one that's nearer home.
spec fn are_marks<R: Relation>(
  graph: Graph<R>,
  is_kept: [Bool],
  home: Size,
  marks: Map<Size, Mark>,
) -> Bool {
  is_kept.size == graph.edges.size and marks.get(home)?.depth == 0 and every node, mark in marks {
    node < graph.node_count()
      and mark.depth < marks.size
      and if mark.homeward is some(move) {
        is_kept.get(move.edge) == true
          and graph.start(move) == node
          and marks.get(graph.end(move)) is some(nearer)
          and nearer.depth + 1 == mark.depth
      } else {
        node == home
      }
  }
}

// Whether every kept move from a node leads to one that's marked, and at most a step further out.
spec fn has_marked_neighbors<R: Relation>(
  graph: Graph<R>,
  is_kept: [Bool],
  marks: Map<Size, Mark>,
  node: Size,
  depth: Int,
) -> Bool {
  is_kept.size == graph.edges.size and every move: Move {
    if is_kept.get(move.edge) == true and graph.start(move) == node {
      marks.get(graph.end(move)) is some(mark) and mark.depth <= depth + 1
    }
  }
}

spec fn Search.is_of<R: Relation>(self, graph: Graph<R>, is_kept: [Bool], home: Size) -> Bool {
  are_marks(graph, is_kept, home, @marks)
    and (every node in @frontier { @marks.get(node)?.depth == @radius })
    and every node, mark in @marks {
      mark.depth <= @radius
        and (@frontier.has(node) or has_marked_neighbors(graph, is_kept, @marks, node, mark.depth))
    }
}

spec fn Search.avoids(self, other: Search) -> Bool {
  every node: Size { not (@marks.has(node) and other.marks.has(node)) }
}

// Whether the marks are a search's and the next nodes', once its first few have been followed.
spec fn is_widening<R: Relation>(
  graph: Graph<R>,
  is_kept: [Bool],
  home: Size,
  search: Search,
  marks: Map<Size, Mark>,
  done: Int,
  next: [Size],
) -> Bool {
  are_marks(graph, is_kept, home, marks)
    and done <= search.frontier.size
    and (every node, mark in search.marks { marks.get(node) == mark })
    and (every node, _ in marks { search.marks.has(node) or next.has(node) })
    and (every node in next {
      marks.get(node) is some(mark) and mark.depth == search.radius + 1
    })
    and every at in 0..done {
      has_marked_neighbors(graph, is_kept, marks, search.frontier[at], search.radius)
    }
}

proof fn node_is_marked<R: Relation>(
  graph: Graph<R>,
  is_kept: [Bool],
  home: Size,
  search: Search,
  before: Map<Size, Mark>,
  after: Map<Size, Mark>,
  done: Int,
  next: [Size],
  move: Move,
) {
  require is_widening(graph, is_kept, home, search, before, done, next),
    is_kept.get(move.edge) == true

  spec end = graph.end(move)

  require before.get(graph.start(move))?.depth == search.radius, not before.has(end)
  require after.get(end) is some(mark)
    and mark.depth == search.radius + 1
    and mark.homeward == move.reversed()
  require after.size == before.size + 1,
    every node: Size { node == end or after.get(node) == before.get(node) }

  claim is_widening(graph, is_kept, home, search, after, done, next + [end])

  prove are_marks(graph, is_kept, home, after)
}

proof fn search_follows_route<R: Relation>(
  graph: Graph<R>,
  is_kept: [Bool],
  home: Size,
  search: Search,
  route: [Move],
  to: Size,
) {
  require search.is_of(graph, is_kept, home), is_kept_route(graph, is_kept, home, route, to)
  require route.size <= search.radius
  decreases route.size
  claim search.marks.get(to) is some(mark) and mark.depth <= route.size

  if route.last() is some(last) {
    search_follows_route(graph, is_kept, home, search, route[..route.size - 1], graph.start(last))
  }
}

proof fn kept_route_reverses<R: Relation>(
  graph: Graph<R>,
  is_kept: [Bool],
  from: Int,
  route: [Move],
  to: Int,
) {
  require is_kept_route(graph, is_kept, from, route, to)
  claim is_kept_route(graph, is_kept, to, backward(route), from)
}

// Both would have reached some node of a shorter route.
proof fn route_is_longer<R: Relation>(
  graph: Graph<R>,
  is_kept: [Bool],
  from: Size,
  out: Search,
  to: Size,
  back: Search,
  route: [Move],
) {
  require out.is_of(graph, is_kept, from), back.is_of(graph, is_kept, to), out.avoids(back)
  require is_kept_route(graph, is_kept, from, route, to)
  claim route.size > out.radius + back.radius

  if route.size > out.radius + back.radius { return }
  at = min(route.size, out.radius)
  middle = if at < route.size { graph.start(route[at]) } else { to }
  search_follows_route(graph, is_kept, from, out, route[..at], middle)
  search_follows_route(graph, is_kept, to, back, backward(route[at..]), middle)
}

proof fn searches_are_apart<R: Relation>(
  graph: Graph<R>,
  is_kept: [Bool],
  from: Size,
  out: Search,
  to: Size,
  back: Search,
) {
  require out.is_of(graph, is_kept, from), back.is_of(graph, is_kept, to), out.avoids(back)
  require out.frontier.size > 0, back.frontier.size > 0
  claim are_far_apart(graph, is_kept, from, to, out.radius + back.radius + 1)
  claim out.radius < graph.node_count() and back.radius < graph.node_count()

  prove every route: [Move] {
    if is_kept_route(graph, is_kept, from, route, to) { route.size > out.radius + back.radius }
  } by {
    route_is_longer(graph, is_kept, from, out, to, back, route)
  }

  prove every route: [Move] {
    if is_kept_route(graph, is_kept, to, route, from) { route.size > out.radius + back.radius }
  } by {
    route_is_longer(graph, is_kept, to, back, from, out, route)
  }

  prove out.marks.has(out.frontier[0]) and back.marks.has(back.frontier[0])

  pigeonhole_in_range(out.marks.keys(), node => node, 0, graph.node_count())
  pigeonhole_in_range(back.marks.keys(), node => node, 0, graph.node_count())
}

spec fn are_unjoined(ways: [List<Way>], these: [Size], those: [Size]) -> Bool {
  every from in these {
    from < ways.size and every to in those { not has_way(ways[from], to) }
  }
}

// A route that's just long enough would have to step from one frontier to the other.
proof fn route_is_longer_still<R: Relation>(
  graph: Graph<R>,
  is_kept: [Bool],
  ways: [List<Way>],
  from: Size,
  out: Search,
  to: Size,
  back: Search,
  route: [Move],
) {
  require out.is_of(graph, is_kept, from), back.is_of(graph, is_kept, to), out.avoids(back)
  require are_ways(graph, is_kept, ways), are_unjoined(ways, out.frontier, back.frontier)
  require is_kept_route(graph, is_kept, from, route, to)
  claim route.size > out.radius + back.radius + 1

  route_is_longer(graph, is_kept, from, out, to, back, route)
  if route.size > out.radius + back.radius + 1 { return }
  (at, move) = (out.radius, route[out.radius])
  search_follows_route(graph, is_kept, from, out, route[..at], graph.start(move))
  search_follows_route(graph, is_kept, to, back, backward(route[at + 1..]), graph.end(move))
  prove not out.marks.has(graph.end(move)) and not back.marks.has(graph.start(move))
  prove not has_marked_neighbors(
    graph,
    is_kept,
    back.marks,
    graph.start(move.reversed()),
    back.marks[graph.end(move)].depth,
  )
  prove back.frontier.has(graph.end(move))
}

proof fn frontiers_are_apart<R: Relation>(
  graph: Graph<R>,
  is_kept: [Bool],
  ways: [List<Way>],
  from: Size,
  out: Search,
  to: Size,
  back: Search,
) {
  require out.is_of(graph, is_kept, from), back.is_of(graph, is_kept, to), out.avoids(back)
  require are_ways(graph, is_kept, ways), are_unjoined(ways, out.frontier, back.frontier)
  claim are_far_apart(graph, is_kept, from, to, out.radius + back.radius + 2)

  prove every route: [Move] {
    if is_kept_route(graph, is_kept, from, route, to) { route.size > out.radius + back.radius + 1 }
  } by {
    route_is_longer_still(graph, is_kept, ways, from, out, to, back, route)
  }

  prove every route: [Move] {
    if is_kept_route(graph, is_kept, to, route, from) { route.size > out.radius + back.radius + 1 }
  } by {
    // A route the other way is just as long when it's reversed.
    kept_route_reverses(graph, is_kept, to, route, from)

    // So the same lemma covers it.
    route_is_longer_still(graph, is_kept, ways, from, out, to, back, backward(route))
  }
}

// Whether some kept moves, and at least one, follow on from each other.
spec fn is_bridge<R: Relation>(graph: Graph<R>, is_kept: [Bool], moves: [Move]) -> Bool {
  moves.size > 0
    and moves[0].edge < graph.edges.size
    and moves[moves.size - 1].edge < graph.edges.size
    and is_kept_route(
      graph,
      is_kept,
      graph.start(moves[0]),
      moves,
      graph.end(moves[moves.size - 1]),
    )
}

proof fn halves_join<R: Relation>(
  graph: Graph<R>,
  is_kept: [Bool],
  from: Size,
  way_in: [Move],
  bridge: [Move],
  way_out: [Move],
  to: Size,
) {
  require is_bridge(graph, is_kept, bridge)

  spec start = graph.start(bridge[0])
  spec end = graph.end(bridge[bridge.size - 1])

  require is_kept_route(graph, is_kept, start, way_in, from),
    is_kept_route(graph, is_kept, end, way_out, to)

  claim is_kept_route(graph, is_kept, from, backward(way_in) + bridge + way_out, to)
}

// No kept edge leaves a search that has nowhere left to go.
proof fn finished_search_splits<R: Relation>(
  graph: Graph<R>,
  is_kept: [Bool],
  home: Size,
  search: Search,
  across: Move,
) {
  require search.is_of(graph, is_kept, home), search.frontier.size == 0
  require across.edge < graph.edges.size,
    search.marks.has(graph.start(across)) != search.marks.has(graph.end(across))
  claim not joins_pieces(graph, is_kept)

  sides = range_list(0, graph.node_count())
    .map(node => if search.marks.has(node) { Size(1) } else { Size(0) })
  prove every index in 0..is_kept.size {
    if is_kept[index] { is_even(graph, sides, index) }
  }
}
