// Shows that the longest leaps between a violated edge's ends close a loop that has no chord.

part of chords

import ../../../algebra { changes_nothing }
import ../../../relation { is_lawful }
import ../../routes { effect, is_route, is_satisfied, one_move_decides, twisted_loop_is_violated }

spec fn joins_stops<R: Relation>(graph: Graph<R>, survey: Survey<R>, index: Int) -> Bool {
  graph.edges.get(index) is some(edge)
    and is_at(graph, survey, edge.from, survey.stop_of(edge.from))
    and is_at(graph, survey, edge.to, survey.stop_of(edge.to))
}

spec fn is_at<R: Relation>(graph: Graph<R>, survey: Survey<R>, node: Int, stop: Int) -> Bool {
  survey.moves.get(stop) is some(move)
    and move.edge < graph.edges.size
    and graph.start(move) == node
    and survey.stop_of(node) == stop
}

spec fn first_stop_of<R: Relation>(graph: Graph<R>, survey: Survey<R>, index: Int) -> Int {
  edge = graph.edges.get(index) else return 0
  min(survey.stop_of(edge.from), survey.stop_of(edge.to))
}

spec fn last_stop_of<R: Relation>(graph: Graph<R>, survey: Survey<R>, index: Int) -> Int {
  edge = graph.edges.get(index) else return 0
  max(survey.stop_of(edge.from), survey.stop_of(edge.to))
}

// Whether a crossing is violated, and no violated edge between stops spans fewer stops.
spec fn is_narrowest_violated<R: Relation>(
  graph: Graph<R>,
  survey: Survey<R>,
  crossing: Crossing,
) -> Bool {
  is_narrowest_so_far(graph, survey, graph.edges.size, crossing)
}

spec fn is_narrowest_so_far<R: Relation>(
  graph: Graph<R>,
  survey: Survey<R>,
  edge_count: Int,
  crossing: Crossing,
) -> Bool {
  survey.is_crossing(graph, crossing)
    and joins_stops(graph, survey, crossing.move.edge)
    and (if is_lawful<R>() { not crossing.is_satisfied })
    and every index in 0..edge_count {
      if joins_stops(graph, survey, index)
          and not is_satisfied(graph, survey.forest.values(), index) {
        last_stop_of(graph, survey, index) - first_stop_of(graph, survey, index)
          >= crossing.last_stop - crossing.first_stop
      }
    }
}

spec fn are_leaps<R: Relation>(graph: Graph<R>, survey: Survey<R>, leaps: [Leap]) -> Bool {
  every stop, leap in leaps {
    leap.move.edge < graph.edges.size
      and stop < leap.landing <= leaps.size
      and is_at(graph, survey, graph.start(leap.move), stop)
      and is_at(graph, survey, graph.end(leap.move), leap.landing)
      and if is_lawful<R>() { is_satisfied(graph, survey.forest.values(), leap.move.edge) }
  }
}

// Whether no satisfied edge between stops would be a longer leap.
spec fn are_longest<R: Relation>(graph: Graph<R>, survey: Survey<R>, leaps: [Leap]) -> Bool {
  every index in 0..graph.edges.size {
    if joins_stops(graph, survey, index)
        and is_satisfied(graph, survey.forest.values(), index)
        and last_stop_of(graph, survey, index) <= leaps.size
        and leaps.get(first_stop_of(graph, survey, index)) is some(leap) {
      last_stop_of(graph, survey, index) <= leap.landing
    }
  }
}

// Whether a route is made of the leaps that lead from one stop to another.
spec fn is_leaping<R: Relation>(
  graph: Graph<R>,
  survey: Survey<R>,
  leaps: [Leap],
  first: Int,
  route: [Move],
  last: Int,
) -> Bool {
  survey.is_of(graph)
    and 0 <= first <= last < survey.moves.size
    and route.size <= last - first
    and is_route(graph, graph.start(survey.moves[first]), route, graph.start(survey.moves[last]))
    and (every move in route {
      stop = survey.stop_of(graph.start(move))
      first <= stop and leaps.get(stop) is some(leap) and leap.move == move and leap.landing <= last
    })
    and every later in 0..route.size {
      every earlier in 0..later {
        survey.stop_of(graph.end(route[earlier])) <= survey.stop_of(graph.start(route[later]))
      }
    }
}

proof fn last_edge_is_violated<R: Relation>(graph: Graph<R>, survey: Survey<R>) {
  require survey.is_of(graph)

  spec last = survey.moves[survey.moves.size - 1].edge

  claim joins_stops(graph, survey, last)
  claim if is_lawful<R>() { not is_satisfied(graph, survey.forest.values(), last) }

  if is_lawful<R>() {
    twisted_loop_is_violated(graph, survey.forest.values(), survey.moves)
  }
}

proof fn one_more_leap<R: Relation>(
  graph: Graph<R>,
  survey: Survey<R>,
  leaps: [Leap],
  first: Int,
  route: [Move],
  stop: Int,
) {
  require is_leaping(graph, survey, leaps, first, route, stop)
  require are_leaps(graph, survey, leaps), stop < leaps.size
  claim is_leaping(graph, survey, leaps, first, route + [leaps[stop].move], leaps[stop].landing)
}

proof fn leaps_close_a_twist<R: Relation>(
  graph: Graph<R>,
  survey: Survey<R>,
  leaps: [Leap],
  closing: Crossing,
  route: [Move],
) {
  require is_leaping(graph, survey, leaps, closing.first_stop, route, closing.last_stop)
  require are_leaps(graph, survey, leaps)
  require is_narrowest_violated(graph, survey, closing)

  spec moves = route + [closing.move.reversed()]

  claim is_twisted(graph, moves) and is_simple(graph, moves)

  (home, values) = (graph.start(closing.move), survey.forest.values())
  one_move_decides(graph, values, home, route, closing.move.reversed(), [], home)

  // Needed for an importer's release: see search/README.md.
  proof {
    prove route + [closing.move.reversed()] + [] == moves
    prove is_route(graph, home, moves, home) and graph.start(moves[0]) == home
    prove is_simple(graph, route)
    prove every move in route { graph.start(move) != graph.end(closing.move) }
  }

  if is_lawful<R>() { changes_nothing(values[home], effect(graph, moves)) }
}

proof fn leaps_leave_no_chord<R: Relation>(
  graph: Graph<R>,
  survey: Survey<R>,
  leaps: [Leap],
  closing: Crossing,
  route: [Move],
) {
  require is_leaping(graph, survey, leaps, closing.first_stop, route, closing.last_stop)
  require are_leaps(graph, survey, leaps), leaps.size == closing.last_stop
  require are_longest(graph, survey, leaps)
  require is_narrowest_violated(graph, survey, closing)

  spec moves = route + [closing.move.reversed()]

  claim has_no_chord(graph, moves)

  stops = moves.map(move => survey.stop_of(graph.start(move)))
  prove every at, stop in stops {
    is_at(graph, survey, graph.start(moves[at]), stop)
      and closing.first_stop <= stop <= closing.last_stop
  }

  prove every at in 0..route.size {
    stops[at] < leaps.size and leaps[stops[at]].landing == stops[at + 1]
  }

  prove every later in 0..stops.size {
    every earlier in 0..later { stops[earlier] < stops[later] }
  }

  // A chord would be a longer leap if it were satisfied, and a narrower violation if it weren't.
  prove every index in 0..graph.edges.size {
    every later in 0..moves.size {
      every earlier in 0..later {
        if 1 < later - earlier < moves.size - 1 {
          not (joins_stops(graph, survey, index)
            and first_stop_of(graph, survey, index) == stops[earlier]
            and last_stop_of(graph, survey, index) == stops[later])
        }
      }
    }
  } by {
    prove if 1 < later - earlier < moves.size - 1 {
      stops[earlier + 1] < stops[later]
        and stops[later] - stops[earlier] < closing.last_stop - closing.first_stop
    }
  }
}
