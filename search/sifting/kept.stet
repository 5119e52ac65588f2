// The words that claims use for some of a graph's edges, such as the kept or the trusted ones. Each
// such set is a list with a flag for every edge.

import ../../edge { drops_only }
import ../../relation { Relation }
import ../graph { Graph }
import ../routes { satisfy_chosen }

// Whether the chosen edges could all be true.
pub spec fn can_agree<R: Relation>(graph: Graph<R>, is_chosen: [Bool]) -> Bool {
  any values: [R] { satisfy_chosen(graph, values, is_chosen) }
}

// Whether both ends of an edge have the same mark.
pub spec fn is_even<R: Relation>(graph: Graph<R>, marks: [Size], index: Int) -> Bool {
  graph.edges.get(index) is some(edge)
    and marks.size == graph.node_count()
    and marks[edge.from] == marks[edge.to]
}

pub spec fn are_even<R: Relation>(graph: Graph<R>, marks: [Size], is_chosen: [Bool]) -> Bool {
  marks.size == graph.node_count() and every index in 0..is_chosen.size {
    if is_chosen[index] { is_even(graph, marks, index) }
  }
}

// Whether the kept edges join all the nodes that the whole graph does.
pub spec fn joins_pieces<R: Relation>(graph: Graph<R>, is_kept: [Bool]) -> Bool {
  every marks: [Size] {
    if are_even(graph, marks, is_kept) {
      every index in 0..graph.edges.size { is_even(graph, marks, index) }
    }
  }
}

pub spec fn includes(is_kept: [Bool], is_trusted: [Bool]) -> Bool {
  is_kept.size == is_trusted.size
    and every index in 0..is_kept.size { is_kept[index] or not is_trusted[index] }
}

pub spec fn kept_count(is_kept: [Bool]) -> Int { is_kept.count(flag => flag) }

// Whether no more edges could be kept by giving up some untrusted ones between two nodes, or none.
pub spec fn is_settled<R: Relation>(graph: Graph<R>, is_trusted: [Bool], is_kept: [Bool]) -> Bool {
  is_trusted.size == is_kept.size and every is_chosen: [Bool] {
    every a: Size {
      every b: Size {
        if drops_only(graph.edges, is_trusted, is_kept, is_chosen, a, b)
            and can_agree(graph, is_chosen) {
          kept_count(is_chosen) <= kept_count(is_kept)
        }
      }
    }
  }
}
