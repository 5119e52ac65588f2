// Rules out every shortcut in a loop of up to `most_stops` edges. A shortcut is a route between two
// of the loop's stops that's shorter than both ways along the loop.
//
// Any shortcut also shortens the way from some stop to the one that's halfway around from it. So
// this searches a quarter of the loop's length from each stop, and sees whether the searches from
// two opposite stops meet. They all run at once, with a bit for each, in at most 8 passes.

part proofs/searches_meet, proofs/search_is_exact

import ../../relation { Relation, is_lawful }
import ../graph { Graph, Move }
import ../routes {
  effect, is_route, is_taut, is_twisted, out_and_back, part_is_replaced, reversed_walk,
}
import ../turning {
  from_earliest_edge, is_as_good, loop_rotates, loop_turns, starts_at_earliest_edge,
}

// A set of stops, with a bit for each.
type Stops = u32

// The longest loop that's searched, which is as many stops as a `Stops` has bits.
internal const most_stops = 32

fn only(stop: Size) -> Stops { Stops(1) << stop }

// A route from a stop to the one that's `size / 2` moves further on, in fewer moves than that.
data Shortcut { stop: Size, route: List<Move> }

spec fn cuts_to_opposite<R: Relation>(graph: Graph<R>, stops: [Size], shortcut: Shortcut) -> Bool {
  shortcut.stop < stops.size
    and shortcut.route.size < stops.size / 2
    and is_route(
      graph,
      stops[shortcut.stop],
      shortcut.route,
      stops[ahead(shortcut.stop, stops.size / 2, stops.size)],
    )
}

// Returns a contradictory loop that starts with its earliest edge. It has no shortcut, unless the
// given one is too long to search.
internal fn without_shortcuts<R: Relation>(graph: Graph<R>, given: [Move]) -> List<Move> {
  proved require is_twisted(graph, given)
  claim is_twisted(graph, result) and result.size <= given.size and starts_at_earliest_edge(result)
  claim if result.size <= most_stops {
    is_taut(graph, result)
  } else {
    is_as_good(graph, result, given)
  }

  var moves = from_earliest_edge(given)
  proof loop_turns(graph, given, moves)
  if moves.size > most_stops { return moves }

  // The passes are faster if they needn't read past the relations.
  links = graph.edges.map(edge => (edge.from, edge.to))

  // Taking a shortcut may make the moves visit a node twice, but that's a shortcut too, of no
  // moves.
  while find_shortcut(graph, links, moves.map(move => graph.start(move))) is some(shortcut) {
    invariant moves.size <= min(given.size, most_stops)
    decreases moves.size

    half = contradictory_half(graph, moves, shortcut)
    moves = from_earliest_edge(half)
    proof loop_turns(graph, half, moves)
  }

  proof tight_loop_is_taut(graph, moves)
  moves
}

fn find_shortcut<R: Relation>(graph: Graph<R>, links: [(Size, Size)], stops: [Size]) -> Shortcut? {
  require stops.size <= most_stops
  proved require links == links_of(graph), every node in stops { node < graph.node_count() }
  claim if result is some(shortcut) {
    cuts_to_opposite(graph, stops, shortcut)
  } else {
    is_tight(links, stops)
  }

  half = stops.size / 2
  if half == 0 { return none }

  // The longest shortcut has half - 1 moves, which the searches from its ends share between them.
  (way_out, way_in) = (half / 2, (half - 1) / 2)
  within = search(graph.node_count(), links, stops, way_out)
  for node, near in within[way_in] {
    met = within[way_out][node] & opposites(near, stops.size)
    if met != 0 {
      stop = met.trailing_zeros()
      proof meeting_has_two_stops(graph, stops, within, way_out, way_in, node, stop)
      opposite = (stop + half) % stops.size
      prove opposite == ahead(stop, half, stops.size)
      out = route_to(graph, within, node, stop, proof_only(stops))
      onward = route_to(graph, within, node, opposite, proof_only(stops))

      return Shortcut { stop, route: reversed_walk(out) + onward }
    }
  }

  prove every path: [Size] {
    every stop in 0..stops.size { not cuts_across(links, stops, stop, path) }
  } by {
    searches_meet(graph.node_count(), links, stops, within, stop, path)
  }

  none
}

// Returns the stops that are half of the loop before these.
fn opposites(near: Stops, size: Size) -> Stops {
  (near >> (size / 2)) | (near <<% (size - size / 2))
}

// In the result, [length][node] holds the stops that are no more than that many edges from the
// node.
fn search(
  node_count: Size,
  links: [(Size, Size)],
  stops: [Size],
  radius: Size,
) -> List<List<Stops>> {
  proved require stops.size <= most_stops, every node in stops { node < node_count }
  proved require every link in links { link.0 < node_count and link.1 < node_count }
  claim result.size == radius + 1 and is_search(node_count, links, stops, result)
  claim is_exact(links, stops, result)

  var start = List.filled(node_count, Stops(0))
  for stop, node in stops {
    invariant start.size == node_count and are_marked(stops[..stop], start)
    invariant are_the_only_marks(stops[..stop], start)

    start[node] |= only(stop)
  }

  var within: List<List<Stops>> = [start]
  for length in 0..radius {
    invariant within.size == length + 1

    within.push(one_edge_further(links, within[length]))
  }

  within
}

fn one_edge_further(links: [(Size, Size)], near: [Stops]) -> List<Stops> {
  proved require every link in links { link.0 < near.size and link.1 < near.size }
  claim has_spread(links, near, result) and has_only_spread(links, near, result)

  var further = copy near
  for at, (from, to) in links {
    invariant has_spread(links[..at], near, further)

    // Most edges have nothing to carry, and it's the writes that take the time.
    if near[from] == near[to] { continue }
    spec before = further
    further[from] |= near[to]
    further[to] |= near[from]

    // Needed for an importer's release: see search/README.md.
    proof marks_are_added(links[..at], near, before, further)
  }

  further
}

// Returns a shortest route from a node to a stop whose search has reached it.
fn route_to<R: Relation>(
  graph: Graph<R>,
  within: [List<Stops>],
  start: Size,
  stop: Size,
  stops: ProofOnly<List<Size>>,
) -> List<Move> {
  proved require is_search(graph.node_count(), links_of(graph), stops, within),
    is_exact(links_of(graph), stops, within)
  proved require start < graph.node_count(),
    stop < stops.size,
    holds(within[within.size - 1][start], stop)
  claim is_route(graph, start, result, stops[stop])
  claim every length, near in within {
    if holds(near[start], stop) { result.size <= length }
  }

  var route = List<Move>(), node = start
  for at, near in reverse within {
    invariant node < graph.node_count() and is_route(graph, start, route, node)
    invariant holds(within[min(at, within.size - 1)][node], stop)
    invariant every length in 0..within.size {
      if holds(within[length][start], stop) { route.size <= max(length - at, 0) }
    }

    prove every length in 0..at + 1 {
      if holds(within[length][start], stop) { holds(near[start], stop) }
    } by {
      marks_stay(graph.node_count(), links_of(graph), stops, within, start, stop, length, at)
    }

    if (near[node] & only(stop)) != 0 { continue }
    proof some_exit_is_nearer(graph, near, within[at + 1], node, stop)
    move = graph.exits[node].first_where(exit => (near[graph.end(exit)] & only(stop)) != 0)
      else panic("some neighbor is nearer to the stop")

    route.push(move)
    node = graph.end(move)
  }

  route
}

// A shortcut splits the loop into two shorter ones, and at least one of them is contradictory.
fn contradictory_half<R: Relation>(
  graph: Graph<R>,
  moves: [Move],
  shortcut: Shortcut,
) -> List<Move> {
  proved require is_twisted(graph, moves), cuts_to_opposite(graph, stops_of(graph, moves), shortcut)
  claim is_twisted(graph, result) and result.size < moves.size

  around = moves[shortcut.stop..] + moves[..shortcut.stop]
  half = moves.size / 2
  first = around[..half] + reversed_walk(shortcut.route)
  proof {
    loop_rotates(graph, moves, shortcut.stop)
    out_and_back(
      graph,
      graph.start(around[0]),
      around[..half],
      shortcut.route,
      graph.start(around[half]),
    )
  }

  var net = R.identity()
  for at, move in first {
    invariant if is_lawful<R>() { net == effect(graph, first[..at]) }

    net = graph.carry(net, move)
  }

  if net != R.identity() { return first }
  proof part_is_replaced(graph, around, 0, half, shortcut.route)
  shortcut.route + around[half..]
}
