// Shows that a route between two of a survey's stops gives another contradictory loop.

part of loops

import ../../../algebra { cancels }
import ../../routes {
  backward, is_loop, leads_to, out_and_back, part_is_replaced, part_is_route, route_carries_values,
}

// Whether a route leads from one stop to a later one, and passes no stop or other node twice.
spec fn Survey.is_bypass(self, graph: Graph<R>, first: Int, last: Int, route: [Move]) -> Bool {
  @is_of(graph)
    and 0 <= first < last < @moves.size
    and is_route(graph, graph.start(@moves[first]), route, graph.start(@moves[last]))
    and is_simple(graph, route)
    and every at in 1..route.size { not @forest.is_root(graph.start(route[at])) }
}

spec fn Survey.agrees_with(self, graph: Graph<R>, first: Int, last: Int, route: [Move]) -> Bool {
  require is_loop(graph, @moves), 0 <= first <= last < @moves.size

  leads_to(
    @forest.values(),
    graph.start(@moves[first]),
    effect(graph, route),
    graph.start(@moves[last]),
  )
}

proof fn route_replaces_part<R: Relation>(
  graph: Graph<R>,
  survey: Survey<R>,
  first: Int,
  last: Int,
  route: [Move],
) {
  require survey.is_bypass(graph, first, last, route)
  require if is_lawful<R>() { survey.agrees_with(graph, first, last, route) }

  spec shorter = survey.moves[..first] + route + survey.moves[last..]

  claim is_twisted(graph, shorter) and is_simple(graph, shorter)

  if is_lawful<R>() {
    agreeing_is_having_one_effect(graph, survey, first, last, route)
  }

  part_is_replaced(graph, survey.moves, first, last, route)
}

proof fn route_contradicts_part<R: Relation>(
  graph: Graph<R>,
  survey: Survey<R>,
  first: Int,
  last: Int,
  route: [Move],
) {
  require survey.is_bypass(graph, first, last, route)
  require if is_lawful<R>() { not survey.agrees_with(graph, first, last, route) }

  spec shorter = route + backward(survey.moves[first..last])

  claim is_twisted(graph, shorter) and is_simple(graph, shorter)

  moves = survey.moves
  if is_lawful<R>() {
    agreeing_is_having_one_effect(graph, survey, first, last, route)
  }

  part_is_route(graph, moves, first, last)
  out_and_back(
    graph,
    graph.start(moves[first]),
    route,
    moves[first..last],
    graph.start(moves[last]),
  )
  prove every at in route.size..shorter.size {
    graph.start(shorter[at]) == graph.start(moves[last - (at - route.size)])
  }
}

proof fn agreeing_is_having_one_effect<R: Relation>(
  graph: Graph<R>,
  survey: Survey<R>,
  first: Int,
  last: Int,
  route: [Move],
) {
  require is_lawful<R>(), survey.is_of(graph), 0 <= first <= last < survey.moves.size
  claim survey.agrees_with(graph, first, last, route)
    == (effect(graph, route) == effect(graph, survey.moves[first..last]))

  (moves, values) = (survey.moves, survey.forest.values())
  route_carries_values(
    graph,
    values,
    graph.start(moves[first]),
    moves[first..last],
    graph.start(moves[last]),
  )
  cancels(
    effect(graph, route),
    effect(graph, moves[first..last]),
    values[graph.start(moves[first])],
  )
}
