// Rules out every shortcut in a loop of up to 32 edges. A shortcut is a route between two of the
// loop's stops that's shorter than both ways along the loop.
//
// Any shortcut also shortens the way from some stop to the one that's halfway around from it. So
// this searches a quarter of the loop's length from each stop, and sees whether the searches from
// two opposite stops meet. They all run at once, with a bit for each, in at most 8 passes.

part searches_meet

import ../relation { Relation }
import ./graph { Graph, Move }
import ./loops { from_earliest_edge }
import ./routes { reversed_walk }

// A set of stops, with a bit for each.
type Stops = u32

const most_stops = 32

fn only(stop: Size) -> Stops { Stops(1) << stop }

// A route from a stop to the one that's `size / 2` moves further on, in fewer moves than that.
data Shortcut { stop: Size, route: List<Move> }

// Returns a contradictory loop that starts with its earliest edge. It has no shortcut, unless the
// given one is too long to search.
pub fn without_shortcuts<R: Relation>(graph: Graph<R>, given: [Move]) -> List<Move> {
  claim if result.size <= 32 { is_tight(links_of(graph), stops_of(graph, result)) }

  var moves = from_earliest_edge(given)
  if moves.size > most_stops { return moves }

  // The passes are faster if they needn't read past the relations.
  links = graph.edges.map(edge => (edge.from, edge.to))

  // Taking a shortcut may make the moves visit a node twice, but that's a shortcut too, of no
  // moves.
  while find_shortcut(graph, links, moves.map(move => graph.start(move))) is some(shortcut) {
    moves = from_earliest_edge(contradictory_half(graph, moves, shortcut))
  }

  moves
}

fn find_shortcut<R: Relation>(graph: Graph<R>, links: [(Size, Size)], stops: [Size]) -> Shortcut? {
  require stops.size <= most_stops
  claim if result is none { is_tight(links, stops) }

  half = stops.size / 2
  if half == 0 { return none }

  // The longest shortcut has half - 1 moves, which the searches from its ends share between them.
  (way_out, way_in) = (half / 2, (half - 1) / 2)
  within = search(graph.node_count(), links, stops, way_out)
  for node, near in within[way_in] {
    met = within[way_out][node] & opposites(near, stops.size)
    if met != 0 {
      stop = met.trailing_zeros()
      route = reversed_walk(route_to(graph, within, node, stop))
        + route_to(graph, within, node, (stop + half) % stops.size)

      return Shortcut { stop, route }
    }
  }

  prove every path: [Size] {
    every stop in 0..stops.size { not cuts_across(links, stops, stop, path) }
  } by {
    searches_meet(graph.node_count(), links, stops, within, stop, path)
  }

  none
}

// Returns the stops that are half of the loop before these.
fn opposites(near: Stops, size: Size) -> Stops {
  (near >> (size / 2)) | (near <<% (size - size / 2))
}

// In the result, [length][node] holds the stops that are no more than that many edges from the
// node.
fn search(
  node_count: Size,
  links: [(Size, Size)],
  stops: [Size],
  radius: Size,
) -> List<List<Stops>> {
  claim result.size == radius + 1 and is_search(node_count, links, stops, result)

  var start = List.filled(node_count, Stops(0))
  for stop, node in stops {
    invariant start.size == node_count and are_marked(stops[..stop], start)

    start[node] |= only(stop)
  }

  var within: List<List<Stops>> = [start]
  for length in 0..radius { within.push(one_edge_further(links, within[length])) }

  within
}

fn one_edge_further(links: [(Size, Size)], near: [Stops]) -> List<Stops> {
  claim has_spread(links, near, result)

  var further = copy near
  for at, (from, to) in links {
    invariant has_spread(links[..at], near, further)

    // Most edges have nothing to carry, and it's the writes that take the time.
    if near[from] == near[to] { continue }
    further[from] |= near[to]
    further[to] |= near[from]
  }

  further
}

// Returns a shortest route from a node to a stop whose search has reached it.
fn route_to<R: Relation>(
  graph: Graph<R>,
  within: [List<Stops>],
  start: Size,
  stop: Size,
) -> List<Move> {
  var route = List<Move>(), node = start
  for near in reverse within {
    if (near[node] & only(stop)) != 0 { continue }
    move = graph.exits[node].first_where(exit => (near[graph.end(exit)] & only(stop)) != 0)
      else panic("some neighbor is nearer to the stop")

    route.push(move)
    node = graph.end(move)
  }

  route
}

// A shortcut splits the loop into two shorter ones, and at least one of them is contradictory.
fn contradictory_half<R: Relation>(
  graph: Graph<R>,
  moves: [Move],
  shortcut: Shortcut,
) -> List<Move> {
  around = moves[shortcut.stop..] + moves[..shortcut.stop]
  half = moves.size / 2
  first = around[..half] + reversed_walk(shortcut.route)

  var net = R.identity()
  for move in first { net = graph.carry(net, move) }
  if net != R.identity() { first } else { shortcut.route + around[half..] }
}
