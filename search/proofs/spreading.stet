// Shows that the search stays breadth first as it reaches each new node.

part of forest

proof fn child_is_hung<R: Relation>(
  graph: Graph<R>,
  before: Forest<R>,
  after: Forest<R>,
  roots: [Size],
  waiting: [Size],
  move: Move,
) {
  require before.is_growing(graph, waiting), before.is_frontier(roots, waiting)
  require move.edge < graph.edges.size, waiting.first() == graph.start(move)
  require roots == before.given or roots.size == 1
  require every root in roots { root < before.is_reached.size and before.is_reached[root] }

  spec parent = before.places[graph.start(move)]
  spec child = graph.end(move)

  require not before.is_reached[child], after.given == before.given
  require after.is_reached == before.is_reached.with_item_at(child, true)
  require after.places.size == before.places.size,
    identical(after.places, before.places.with_item_at(child, after.places[child]))
  require after.places[child].root == parent.root,
    identical(after.places[child].value, parent.value.followed_by(relation_of(graph, move)))
  require after.links.size == before.links.size,
    after.links == before.links.with_item_at(child, after.links[child])
  require after.links[child].depth == before.links[graph.start(move)].depth + 1,
    after.links[child].arrival == move

  claim after.is_growing(graph, waiting + [child]) and after.is_frontier(roots, waiting + [child])
}
