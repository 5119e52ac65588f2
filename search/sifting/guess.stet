// A guess at the values, for edges that don't all agree.

import ../../relation { Relation }
import ../graph { Graph }
import ../routes { is_satisfied }
import ./kept { includes }

// A value for each node. The edges that these satisfy are kept, and the others are set aside.
pub type Guess<R: Relation> { pub readonly values: List<R>, pub readonly is_kept: List<Bool> }

pub spec fn Guess.is_of(self, graph: Graph<R>) -> Bool {
  @values.size == graph.node_count()
    and @is_kept.size == graph.edges.size
    and (every index, is_kept in @is_kept { is_kept == is_satisfied(graph, @values, index) })
    and are_checked(graph, @values, @is_kept)
}

// This says of the relation's own `then` what `is_satisfied` says of the proofs' version.
spec fn are_checked<R: Relation>(graph: Graph<R>, values: [R], is_kept: [Bool]) -> Bool {
  opaque

  values.size == graph.node_count()
    and is_kept.size <= graph.edges.size
    and every index in 0..is_kept.size {
      edge = graph.edges[index]
      if is_kept[index] { values[edge.from].then(edge.relation) == values[edge.to] }
    }
}

internal fn Guess.new(graph: Graph<R>, take values: List<R>) -> Guess<R> {
  proved require values.size == graph.node_count()
  claim result.is_of(graph) and identical(result.values, values)

  var is_kept = List<Bool>()
  for index, edge in graph.edges {
    invariant is_kept.size == index
      and every done in 0..index { is_kept[done] == is_satisfied(graph, values, done) }

    is_kept.push(values[edge.from].then(edge.relation) == values[edge.to])
  }

  Guess { values, is_kept }
}

internal fn Guess.keeps_all(self, is_trusted: [Bool]) -> Bool {
  proved require is_trusted.size == @is_kept.size
  claim result == includes(@is_kept, is_trusted)

  for index, is_kept in @is_kept {
    if is_trusted[index] and not is_kept { return false }
  }

  true
}

internal fn Guess.aside_count(self) -> Size { @is_kept.count(is_kept => not is_kept) }
