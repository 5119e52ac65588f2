// Shows that nodes in unconnected pieces are in different trees.

part of labels

import ../search/forest { Forest, tree_stays_inside }

spec fn roots_agree<Node: Key + Owned + Copy, R: Relation>(
  names: [Node],
  places: [Place<R>],
  nodes: Set<Node>,
) -> Bool {
  places.size == names.size and every at, place in places {
    place.root < names.size and nodes.has(names[place.root]) == nodes.has(names[at])
  }
}

proof fn trees_stay_inside<Node: Key + Owned + Copy, R: Relation>(
  edges: [Edge<Node, R>],
  numbering: Numbering<Node>,
  graph: Graph<R>,
  forest: Forest<R>,
  nodes: Set<Node>,
) {
  require numbering.renames(edges, graph.edges), numbering.nodes.size == graph.node_count()
  require forest.spans(graph), is_cut_off(edges, nodes)
  claim roots_agree(numbering.nodes, forest.places, nodes)

  is_inside = numbering.nodes.map(node => nodes.has(node))

  prove every at in 0..is_inside.size {
    forest.places[at].root < is_inside.size and is_inside[forest.places[at].root] == is_inside[at]
  } by {
    tree_stays_inside(graph, forest, is_inside, at)
  }
}
