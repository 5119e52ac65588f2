// Shows that a loop has no shortcut if the searches from opposite stops never meet.

part of shortcuts

import ../../routes { is_loop }

spec fn links_of<R: Relation>(graph: Graph<R>) -> [(Size, Size)] {
  graph.edges.map(edge => (edge.from, edge.to))
}

spec fn stops_of<R: Relation>(graph: Graph<R>, moves: [Move]) -> [Size] {
  moves.map(move => if move.edge < graph.edges.size { graph.start(move) } else { 0 })
}

// Whether a link joins two nodes, in either direction.
spec fn joins(links: [(Size, Size)], a: Size, b: Size) -> Bool {
  any link in links {
    (link.0 == a and link.1 == b) or (link.0 == b and link.1 == a)
  }
}

spec fn is_path(links: [(Size, Size)], nodes: [Size]) -> Bool {
  nodes.size > 0 and every at in 1..nodes.size { joins(links, nodes[at - 1], nodes[at]) }
}

// Returns the stop that's a distance further around a loop of that size.
spec fn ahead(stop: Int, distance: Int, size: Int) -> Int {
  if stop + distance < size { stop + distance } else { stop + distance - size }
}

// Whether a path leads from a stop to the opposite one, in fewer edges than the loop does.
spec fn cuts_across(links: [(Size, Size)], stops: [Size], stop: Int, path: [Size]) -> Bool {
  is_path(links, path)
    and path.size <= stops.size / 2
    and stops.get(stop) == path[0]
    and stops.get(ahead(stop, stops.size / 2, stops.size)) == path[path.size - 1]
}

// Whether nothing cuts across a loop. no_path_is_shorter shows that it then has no shortcut at all.
spec fn is_tight(links: [(Size, Size)], stops: [Size]) -> Bool {
  every path: [Size] {
    every stop in 0..stops.size { not cuts_across(links, stops, stop, path) }
  }
}

spec fn holds(set: Stops, stop: Int) -> Bool { 0 <= stop < most_stops and ((set >> stop) & 1) == 1 }

spec fn has_all(set: Stops, part: Stops) -> Bool { (set | part) == set }

spec fn are_marked(stops: [Size], marks: [Stops]) -> Bool {
  every stop, node in stops { node < marks.size and holds(marks[node], stop) }
}

spec fn has_spread(links: [(Size, Size)], near: [Stops], further: [Stops]) -> Bool {
  further.size == near.size
    and (every node in 0..near.size { has_all(further[node], near[node]) })
    and every link in links {
      link.0 < near.size
        and link.1 < near.size
        and has_all(further[link.0], near[link.1])
        and has_all(further[link.1], near[link.0])
    }
}

// More marks undo nothing that a pass has done.
proof fn marks_are_added(links: [(Size, Size)], near: [Stops], before: [Stops], after: [Stops]) {
  require has_spread(links, near, before), after.size == before.size
  require every node in 0..before.size { has_all(after[node], before[node]) }
  claim has_spread(links, near, after)
}

// Whether each stop starts out marked, and each pass has carried every mark across every link.
spec fn is_search(
  node_count: Size,
  links: [(Size, Size)],
  stops: [Size],
  within: [List<Stops>],
) -> Bool {
  within.size > 0
    and are_marked(stops, within[0])
    and (every near in within { near.size == node_count })
    and every length in 1..within.size { has_spread(links, within[length - 1], within[length]) }
}

// A stop's search follows any path, in either direction.
proof fn search_follows_path(
  node_count: Size,
  links: [(Size, Size)],
  stops: [Size],
  within: [List<Stops>],
  stop: Size,
  path: [Size],
  from: Size,
  to: Size,
  length: Size,
) {
  require is_search(node_count, links, stops, within), is_path(links, path)
  require stop < stops.size, from < path.size, to < path.size, path[from] == stops[stop]
  require length < within.size, to - from <= length, from - to <= length
  decreases length
  claim path[to] < node_count and holds(within[length][path[to]], stop)

  if length > 0 {
    nearer = if to > from { to - 1 } else if to < from { to + 1 } else { to }
    search_follows_path(node_count, links, stops, within, stop, path, from, nearer, length - 1)
    prove path[to] < node_count
      and has_all(within[length][path[to]], within[length - 1][path[nearer]])
  }
}

// If a path cut across, the searches from its two ends would meet at its middle.
proof fn searches_meet(
  node_count: Size,
  links: [(Size, Size)],
  stops: [Size],
  within: [List<Stops>],
  stop: Size,
  path: [Size],
) {
  require is_search(node_count, links, stops, within),
    2 <= stops.size <= most_stops,
    stop < stops.size
  require within.size == stops.size / 2 / 2 + 1
  require every node in 0..node_count {
    (within[stops.size / 2 / 2][node]
        & opposites(within[(stops.size / 2 - 1) / 2][node], stops.size))
      == 0
  }

  claim not cuts_across(links, stops, stop, path)

  if cuts_across(links, stops, stop, path) {
    half = stops.size / 2
    last = path.size - 1
    middle = min(half / 2, last)
    opposite = ahead(stop, half, stops.size)
    search_follows_path(node_count, links, stops, within, stop, path, 0, middle, half / 2)
    search_follows_path(
      node_count,
      links,
      stops,
      within,
      opposite,
      path,
      last,
      middle,
      (half - 1) / 2,
    )
    opposites_meet(
      within[half / 2][path[middle]],
      within[(half - 1) / 2][path[middle]],
      stop,
      stops.size,
    )
  }
}

proof fn opposites_meet(out: Stops, back: Stops, stop: Size, size: Size) {
  require 2 <= size <= most_stops,
    stop < size,
    holds(out, stop),
    holds(back, ahead(stop, size / 2, size))
  claim (out & opposites(back, size)) != 0
}

spec fn is_ring(links: [(Size, Size)], stops: [Size]) -> Bool {
  every stop in 0..stops.size { joins(links, stops[stop], stops[ahead(stop, 1, stops.size)]) }
}

// If no path cuts across a loop, then none between any two stops is shorter than both ways along
// it.
proof fn no_path_is_shorter(
  links: [(Size, Size)],
  stops: [Size],
  first: Size,
  last: Size,
  path: [Size],
) {
  require is_tight(links, stops), is_ring(links, stops), first < stops.size, last < stops.size
  require is_path(links, path), path.size <= stops.size <= most_stops
  claim if path[0] == stops[first] and path[path.size - 1] == stops[last] {
    path.size > min((last - first).abs(), stops.size - (last - first).abs())
  }

  if path[0] != stops[first] or path[path.size - 1] != stops[last] { return }
  forward = if first <= last { last - first } else { last - first + stops.size }
  if forward <= stops.size / 2 {
    shortcut_goes_on(links, stops, first, forward, path)
  } else {
    shortcut_goes_on(links, stops, last, stops.size - forward, path.reversed())
  }
}

proof fn tight_loop_is_taut<R: Relation>(graph: Graph<R>, moves: [Move]) {
  require is_loop(graph, moves),
    moves.size <= most_stops,
    is_tight(links_of(graph), stops_of(graph, moves))
  claim is_taut(graph, moves)

  prove every route: [Move] {
    every first in 0..moves.size {
      every last in 0..moves.size {
        if is_route(graph, graph.start(moves[first]), route, graph.start(moves[last])) {
          route.size >= min((last - first).abs(), moves.size - (last - first).abs())
        }
      }
    }
  } by {
    no_route_is_shorter(graph, moves, first, last, route)
  }
}

proof fn no_route_is_shorter<R: Relation>(
  graph: Graph<R>,
  moves: [Move],
  first: Size,
  last: Size,
  route: [Move],
) {
  require is_loop(graph, moves),
    moves.size <= most_stops,
    is_tight(links_of(graph), stops_of(graph, moves))
  require first < moves.size, last < moves.size
  require is_route(graph, graph.start(moves[first]), route, graph.start(moves[last]))
  claim route.size >= min((last - first).abs(), moves.size - (last - first).abs())

  // Needed for an importer's release: see search/README.md.
  if route.size >= moves.size { return }
  (links, stops) = (links_of(graph), stops_of(graph, moves))

  // Needed for an importer's release: see search/README.md.
  loop_is_ring(graph, moves)
  route_is_path(graph, stops[first], route, stops[last])
  no_path_is_shorter(links, stops, first, last, stops_of(graph, route) + [stops[last]])
}

proof fn loop_is_ring<R: Relation>(graph: Graph<R>, moves: [Move]) {
  require is_loop(graph, moves)

  spec links = links_of(graph)
  spec stops = stops_of(graph, moves)

  claim is_ring(links, stops)

  // The loop's own moves join each stop to the next.
  prove every stop in 0..stops.size {
    joins(links, stops[stop], stops[ahead(stop, 1, stops.size)])
  } by {
    prove stops[ahead(stop, 1, stops.size)] == graph.end(moves[stop])
    move_is_link(graph, moves[stop])
  }
}

proof fn move_is_link<R: Relation>(graph: Graph<R>, move: Move) {
  require move.edge < graph.edges.size
  claim joins(links_of(graph), graph.start(move), graph.end(move))
}

proof fn route_is_path<R: Relation>(graph: Graph<R>, from: Size, route: [Move], to: Size) {
  require is_route(graph, from, route, to)

  spec path = stops_of(graph, route) + [to]

  claim is_path(links_of(graph), path) and path[0] == from

  prove every at in 1..path.size { joins(links_of(graph), path[at - 1], path[at]) }
}

// A shortcut to a stop that's less than halfway around would go on along the loop to the next one.
proof fn shortcut_goes_on(
  links: [(Size, Size)],
  stops: [Size],
  stop: Size,
  distance: Int,
  path: [Size],
) {
  require is_tight(links, stops), is_ring(links, stops), stop < stops.size <= most_stops
  require 0 <= distance <= stops.size / 2, is_path(links, path), path[0] == stops[stop]
  require path[path.size - 1] == stops[ahead(stop, distance, stops.size)]
  decreases stops.size / 2 - distance
  claim path.size > distance

  if path.size <= distance {
    if distance < stops.size / 2 {
      next = stops[ahead(stop, distance + 1, stops.size)]
      shortcut_goes_on(links, stops, stop, distance + 1, path + [next])
    } else {
      // It has reached the opposite stop, which a tight loop rules out.
      prove not cuts_across(links, stops, stop, path)
    }
  }
}
