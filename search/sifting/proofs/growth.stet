// Shows that the first guess joins each piece, and keeps the trusted edges if they agree.

part of trees

import ../../graph { relation_of }
import ../../routes { is_satisfied, move_is_satisfied, satisfy_chosen }
import ../../shifts { drift, drift_crosses }
import ../kept { are_even, is_even }

spec fn starts_inside<R: Relation>(graph: Graph<R>, is_reached: [Bool], move: Move) -> Bool {
  move.edge < graph.edges.size and is_reached.get(graph.start(move)) == true
}

spec fn leads_out<R: Relation>(graph: Graph<R>, is_reached: [Bool], move: Move) -> Bool {
  starts_inside(graph, is_reached, move) and is_reached.get(graph.end(move)) == false
}

spec fn is_inside<R: Relation>(graph: Graph<R>, is_reached: [Bool], index: Int) -> Bool {
  graph.edges.get(index) is some(edge)
    and is_reached.get(edge.from) == true
    and is_reached.get(edge.to) == true
}

spec fn trust_leads_out<R: Relation>(
  graph: Graph<R>,
  is_trusted: [Bool],
  is_reached: [Bool],
  move: Move,
) -> Bool {
  leads_out(graph, is_reached, move) and is_trusted.get(move.edge) == true
}

// Whether a move leads out of the trees, and is trusted if any that does is.
spec fn is_next_move<R: Relation>(
  graph: Graph<R>,
  is_trusted: [Bool],
  is_reached: [Bool],
  move: Move,
) -> Bool {
  leads_out(graph, is_reached, move) and every other: Move {
    if trust_leads_out(graph, is_trusted, is_reached, other) {
      trust_leads_out(graph, is_trusted, is_reached, move)
    }
  }
}

spec fn Growth.is_sound<R: Relation>(self, graph: Graph<R>, is_trusted: [Bool]) -> Bool {
  @is_reached.size == graph.node_count()
    and is_trusted.size == graph.edges.size
    and (every move in @trusted {
      starts_inside(graph, @is_reached, move) and is_trusted[move.edge]
    })
    and every lead in @others.items() { starts_inside(graph, @is_reached, lead.move) }
}

spec fn Growth.has_if_needed<R: Relation>(
  self,
  graph: Graph<R>,
  is_trusted: [Bool],
  move: Move,
) -> Bool {
  if leads_out(graph, @is_reached, move) {
    if is_trusted.get(move.edge) == true {
      @trusted.has(move)
    } else {
      any lead in @others.items() { lead.move == move }
    }
  }
}

spec fn Growth.is_of<R: Relation>(self, graph: Graph<R>, is_trusted: [Bool]) -> Bool {
  @is_sound(graph, is_trusted) and every move: Move { @has_if_needed(graph, is_trusted, move) }
}

// Marks that are even along the satisfied edges so far are even along all of them, and are the same
// wherever a move leads out.
spec fn is_joined_so_far<R: Relation>(
  graph: Graph<R>,
  is_reached: [Bool],
  values: [R],
  marks: [Size],
) -> Bool {
  if marks.size == graph.node_count() and every index in 0..graph.edges.size {
    if is_inside(graph, is_reached, index) and is_satisfied(graph, values, index) {
      is_even(graph, marks, index)
    }
  } {
    (every index in 0..graph.edges.size {
      if is_inside(graph, is_reached, index) { is_even(graph, marks, index) }
    })
      and every a: Move {
        every b: Move {
          if leads_out(graph, is_reached, a) and leads_out(graph, is_reached, b) {
            marks[graph.start(a)] == marks[graph.start(b)]
          }
        }
      }
  }
}

// If other values satisfy the trusted edges, then these do so far, and they drift from the others
// in the same way wherever a trusted move leads out.
spec fn is_trusting_so_far<R: Relation>(
  graph: Graph<R>,
  is_trusted: [Bool],
  is_reached: [Bool],
  values: [R],
  others: [R],
) -> Bool {
  if satisfy_chosen(graph, others, is_trusted) {
    (every index in 0..is_trusted.size {
      if is_trusted[index] and is_inside(graph, is_reached, index) {
        is_satisfied(graph, values, index)
      }
    })
      and every a: Move {
        every b: Move {
          if trust_leads_out(graph, is_trusted, is_reached, a)
              and trust_leads_out(graph, is_trusted, is_reached, b) {
            drift(values, others, graph.start(a)) == drift(values, others, graph.start(b))
          }
        }
      }
  }
}

spec fn are_trees_so_far<R: Relation>(
  graph: Graph<R>,
  is_trusted: [Bool],
  is_reached: [Bool],
  values: [R],
) -> Bool {
  is_trusted.size == graph.edges.size
    and is_reached.size == graph.node_count()
    and values.size == graph.node_count()
    and if is_lawful<R>() {
      (every marks: [Size] { is_joined_so_far(graph, is_reached, values, marks) })
        and every others: [R] {
          is_trusting_so_far(graph, is_trusted, is_reached, values, others)
        }
    }
}

proof fn root_is_reached<R: Relation>(
  graph: Graph<R>,
  is_trusted: [Bool],
  is_reached: [Bool],
  values: [R],
  root: Size,
) {
  require are_trees_so_far(graph, is_trusted, is_reached, values), is_reached.get(root) == false
  require every move: Move { not leads_out(graph, is_reached, move) }
  claim are_trees_so_far(graph, is_trusted, is_reached.with_item_at(root, true), values)

  after = is_reached.with_item_at(root, true)

  if is_lawful<R>() {
    prove every others: [R] { is_trusting_so_far(graph, is_trusted, after, values, others) } by {
      prove every index, edge in graph.edges {
        if satisfy_chosen(graph, others, is_trusted)
            and is_trusted[index]
            and edge.from == edge.to {
          is_satisfied(graph, values, index)
        }
      } by {
        drift_crosses(graph, values, others, Move { edge: index, is_backward: false })
      }
    }
  }
}

spec fn carried<R: Relation>(graph: Graph<R>, values: [R], move: Move) -> [R] {
  require move.edge < graph.edges.size, values.size == graph.node_count()

  values.with_item_at(
    graph.end(move),
    values[graph.start(move)].followed_by(relation_of(graph, move)),
  )
}

proof fn move_is_taken<R: Relation>(
  graph: Graph<R>,
  is_trusted: [Bool],
  is_reached: [Bool],
  values: [R],
  move: Move,
) {
  require are_trees_so_far(graph, is_trusted, is_reached, values),
    is_next_move(graph, is_trusted, is_reached, move)
  claim are_trees_so_far(
    graph,
    is_trusted,
    is_reached.with_item_at(graph.end(move), true),
    carried(graph, values, move),
  )

  (after, more) = (is_reached.with_item_at(graph.end(move), true), carried(graph, values, move))
  if is_lawful<R>() {
    move_is_satisfied(graph, more, move)
    prove every marks: [Size] { is_joined_so_far(graph, after, more, marks) }

    prove every others: [R] { is_trusting_so_far(graph, is_trusted, after, more, others) } by {
      if satisfy_chosen(graph, others, is_trusted) {
        move_keeps_trust(graph, is_trusted, is_reached, values, move, others)
      }
    }
  }
}

proof fn move_keeps_trust<R: Relation>(
  graph: Graph<R>,
  is_trusted: [Bool],
  is_reached: [Bool],
  values: [R],
  move: Move,
  others: [R],
) {
  require is_lawful<R>(), is_reached.size == graph.node_count(), values.size == is_reached.size
  require is_trusted.size == graph.edges.size, satisfy_chosen(graph, others, is_trusted)
  require is_next_move(graph, is_trusted, is_reached, move),
    is_trusting_so_far(graph, is_trusted, is_reached, values, others)

  spec node = graph.end(move)
  spec after = is_reached.with_item_at(node, true)
  spec more = carried(graph, values, move)

  claim is_trusting_so_far(graph, is_trusted, after, more, others)

  move_is_satisfied(graph, more, move)
  if is_trusted[move.edge] { drift_crosses(graph, more, others, move) }
  prove every other: Move {
    if trust_leads_out(graph, is_trusted, is_reached, other) {
      drift(values, others, graph.start(other)) == drift(more, others, node)
    }
  }

  prove every index, edge in graph.edges {
    if is_trusted[index] and is_inside(graph, after, index) { is_satisfied(graph, more, index) }
  } by {
    across = Move { edge: index, is_backward: edge.from == node }
    if not is_inside(graph, is_reached, index) {
      prove edge.from == edge.to or trust_leads_out(graph, is_trusted, is_reached, across)
      drift_crosses(graph, more, others, across)
    }
  }
}

proof fn all_are_reached<R: Relation>(
  graph: Graph<R>,
  is_trusted: [Bool],
  is_reached: [Bool],
  guess: Guess<R>,
) {
  require is_lawful<R>(),
    guess.is_of(graph),
    are_trees_so_far(graph, is_trusted, is_reached, guess.values)
  require not is_reached.has(false)
  claim is_good_start(graph, is_trusted, guess.is_kept)
}

// Whether a guess has the values of one guess at the picked nodes, and of another at the rest, and
// no edge joins the two kinds.
spec fn is_mix<R: Relation>(
  graph: Graph<R>,
  is_picked: [Bool],
  picked: Guess<R>,
  other: Guess<R>,
  mix: Guess<R>,
) -> Bool {
  picked.is_of(graph)
    and other.is_of(graph)
    and mix.is_of(graph)
    and is_picked.size == graph.node_count()
    and (every edge in graph.edges { is_picked[edge.from] == is_picked[edge.to] })
    and every node, value in mix.values {
      identical(value, if is_picked[node] { picked.values[node] } else { other.values[node] })
    }
}

// Each piece can start from a guess of its own.
proof fn pieces_mix<R: Relation>(
  graph: Graph<R>,
  is_trusted: [Bool],
  is_picked: [Bool],
  picked: Guess<R>,
  other: Guess<R>,
  mix: Guess<R>,
) {
  require is_mix(graph, is_picked, picked, other, mix)
  require is_good_start(graph, is_trusted, picked.is_kept),
    is_good_start(graph, is_trusted, other.is_kept)
  claim is_good_start(graph, is_trusted, mix.is_kept)

  // An edge is kept just if its own piece's guess keeps it.
  prove every index, edge in graph.edges {
    mix.is_kept[index]
      == if is_picked[edge.from] { picked.is_kept[index] } else { other.is_kept[index] }
  }

  prove every marks: [Size] {
    if are_even(graph, marks, mix.is_kept) {
      every index in 0..graph.edges.size { is_even(graph, marks, index) }
    }
  } by {
    // The picked pieces are joined by the edges that their guess keeps.
    side_is_joined(graph, is_picked, true, picked.is_kept, mix.is_kept, marks)

    // And the rest are joined by those that the other keeps.
    side_is_joined(graph, is_picked, false, other.is_kept, mix.is_kept, marks)
  }
}

proof fn side_is_joined<R: Relation>(
  graph: Graph<R>,
  sides: [Bool],
  side: Bool,
  is_kept: [Bool],
  is_mixed: [Bool],
  marks: [Size],
) {
  require sides.size == graph.node_count(),
    is_kept.size == graph.edges.size,
    is_mixed.size == is_kept.size
  require joins_pieces(graph, is_kept), are_even(graph, marks, is_mixed)
  require every index, edge in graph.edges {
    sides[edge.from] == sides[edge.to]
      and if sides[edge.from] == side { is_mixed[index] == is_kept[index] }
  }

  claim every index, edge in graph.edges {
    if sides[edge.from] == side { is_even(graph, marks, index) }
  }

  own = range_list(0, marks.size)
    .map(node => if sides[node] == side { marks[node] } else { Size(0) })
  prove are_even(graph, own, is_kept)
  prove every index in 0..graph.edges.size { is_even(graph, own, index) }
}
