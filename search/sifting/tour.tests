import ../../edge { Edge }
import ../../side { Side }
import ../graph { numbered }

// Returns the nodes that a chain of usable edges joins to the start, in order.
fn joined_to(graph: Graph<Side>, is_usable: [Bool], start: Size) -> List<Size> {
  var nodes = Set.of([start])
  for _ in graph.edges {
    for index, edge in graph.edges {
      if is_usable[index] and nodes.has_any(Set.of([edge.from, edge.to])) {
        nodes.extend([edge.from, edge.to])
      }
    }
  }

  nodes.keys().sorted()
}

data Drawn { from: u8, to: u8, is_kept: Bool, is_trusted: Bool }

test "the loose branches are what removing the untrusted edges between two nodes would cut off" (
  drawn: List<Drawn>,
) {
  (_, graph) =
    numbered(drawn.map(edge => Edge { from: edge.from % 9, to: edge.to % 9, relation: Side.same }))
  (is_kept, is_trusted) = (drawn.map(edge => edge.is_kept), drawn.map(edge => edge.is_trusted))
  tour = Tour.new(graph, is_kept, is_trusted)
  for edge in graph.edges {
    var rest = copy is_kept, ties = List<Size>()
    for index, other in graph.edges {
      if is_kept[index] and Set.of([other.from, other.to]) == Set.of([edge.from, edge.to]) {
        rest[index] = false
        ties.push(index)
      }
    }

    is_bridge = ties.size > 0 and not joined_to(graph, rest, edge.from).has(edge.to)
    branch = tour.visits.find_where(visit => visit.arrival is some(move) and ties.has(move.edge))
    expect (branch is some(time) and tour.is_loose(time))
      == (is_bridge and not ties.any(index => is_trusted[index]))

    if is_bridge and branch is some(time) {
      members = tour.visits[time..tour.end(time)].map(visit => visit.node)
      expect members.sorted() == joined_to(graph, rest, members[0])
      expect tour.tie_count(time) == ties.size
    }
  }
}
