// Shows that a stop's search marks only the nodes that it has a way to, so it can be followed back.

part of shortcuts

spec fn are_the_only_marks(stops: [Size], marks: [Stops]) -> Bool {
  every node, set in marks {
    every stop in 0..most_stops {
      if holds(set, stop) { stops.get(stop) == node }
    }
  }
}

// Whether each new mark has come across a link.
spec fn has_only_spread(links: [(Size, Size)], near: [Stops], further: [Stops]) -> Bool {
  further.size == near.size and every node, set in further {
    every stop in 0..most_stops {
      if holds(set, stop) and not holds(near[node], stop) {
        any link in links {
          (link.0 == node and is_marked(near, link.1, stop))
            or (link.1 == node and is_marked(near, link.0, stop))
        }
      }
    }
  }
}

spec fn is_marked(marks: [Stops], node: Size, stop: Int) -> Bool {
  node < marks.size and holds(marks[node], stop)
}

spec fn is_exact(links: [(Size, Size)], stops: [Size], within: [List<Stops>]) -> Bool {
  within.size > 0 and are_the_only_marks(stops, within[0]) and every length in 1..within.size {
    has_only_spread(links, within[length - 1], within[length])
  }
}

proof fn marks_stay(
  node_count: Size,
  links: [(Size, Size)],
  stops: [Size],
  within: [List<Stops>],
  node: Size,
  stop: Int,
  first: Int,
  last: Int,
) {
  require is_search(node_count, links, stops, within),
    node < node_count,
    0 <= first <= last < within.size
  require holds(within[first][node], stop)
  decreases last
  claim holds(within[last][node], stop)

  if first < last {
    marks_stay(node_count, links, stops, within, node, stop, first, last - 1)
  }
}

proof fn some_exit_is_nearer<R: Relation>(
  graph: Graph<R>,
  near: [Stops],
  further: [Stops],
  node: Size,
  stop: Size,
) {
  require has_only_spread(links_of(graph), near, further), near.size == graph.node_count()
  require is_marked(further, node, stop), not is_marked(near, node, stop)
  claim any exit in graph.exits[node] { is_marked(near, graph.end(exit), stop) }
}

proof fn marks_are_stops(
  links: [(Size, Size)],
  stops: [Size],
  within: [List<Stops>],
  length: Int,
  stop: Int,
) {
  require is_exact(links, stops, within), 0 <= length < within.size, stop >= stops.size
  decreases length
  claim every set in within[length] { not holds(set, stop) }

  if length > 0 { marks_are_stops(links, stops, within, length - 1, stop) }
}

// The lowest bit of a meeting is a stop that has reached the node, as has the opposite one.
proof fn meeting_has_two_stops<R: Relation>(
  graph: Graph<R>,
  stops: [Size],
  within: [List<Stops>],
  way_out: Int,
  way_in: Int,
  node: Size,
  stop: Int,
) {
  require is_search(graph.node_count(), links_of(graph), stops, within),
    is_exact(links_of(graph), stops, within)
  require 2 <= stops.size <= most_stops,
    0 <= way_in <= way_out < within.size,
    node < graph.node_count()
  require holds(within[way_out][node] & opposites(within[way_in][node], stops.size), stop)

  spec opposite = ahead(stop, stops.size / 2, stops.size)

  claim stop < stops.size and holds(within[way_out][node], stop)
  claim holds(within[way_in][node], opposite) and holds(within[way_out][node], opposite)

  if stop >= stops.size {
    marks_are_stops(links_of(graph), stops, within, way_out, stop)
  }

  if stop + stops.size / 2 >= stops.size {
    marks_are_stops(links_of(graph), stops, within, way_in, stop + stops.size / 2)
  }

  marks_stay(graph.node_count(), links_of(graph), stops, within, node, opposite, way_in, way_out)
}
