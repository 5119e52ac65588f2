// Sets wrong edges aside, and labels the rest.

part of labels

import ./edge { are_rising, can_be_true_together, drops_only, is_loop_among, is_shortest_among }
import ./search/sifting/evidence { Evidence }
import ./search/sifting/sieve { Choice, choose }

pub type Sifting<Node: Key + Owned + Copy, R: Relation> =
  | sifted(Sifted<Node, R>)
  | contradiction(Contradiction<Node, R>)

pub data UnknownEdge { position: Size }

UnknownEdge is Shown {
  fn text(self) -> Text { "there's no edge at position {@position}" }
}

// Sets edges aside until the rest agree, and gives each node a value that satisfies those.
// `trusted` has the positions of edges to keep. If these contradict each other, it shows why.
pub fn sift<Node: Key + Owned + Copy, R: Relation>(
  edges: [Edge<Node, R>],
  trusted: [Size] = [],
) -> Sifting<Node, R> fails UnknownEdge {
  spec trust = range_list(0, edges.size).map(at => any position in trusted { position == at })

  // It always ends, and its only panic is one that a lawful relation is proved never to reach.
  claim never panics except [law_is_broken]
  claim terminates

  claim fails == trusted.any(position => position >= edges.size)
  claim if fails UnknownEdge { position } {
    trusted.first_where(each => each >= edges.size) == position
  }

  // There are labels exactly when the trusted edges could all be true.
  claim if succeeds and is_lawful<R>() {
    (result is :sifted(..)) == can_be_true_together(edges, trust)
  }

  claim if succeeds and result is :contradiction(found) { found.is_among(edges, trust) }

  // The values satisfy every kept edge, and every trusted edge is kept.
  claim if succeeds and result is :sifted(found) {
    found.is_of(edges, trust)
      and (every at, edge in edges {
        if found.kept()[at] { found.labels.fits([edge]) }
      })
      and every position in trusted { not found.set_aside.has(position) }
  }

  // No edge could be put back.
  claim if succeeds and is_lawful<R>() and result is :sifted(found) {
    every position in found.set_aside {
      not can_be_true_together(edges, found.kept().with_item_at(position, true))
    }
  }

  // Nor would removing the kept ones between two nodes let more be put back, unless one is trusted.
  claim if succeeds and is_lawful<R>() and result is :sifted(found) {
    every a: Node {
      every b: Node { not are_outvoted_together(edges, trust, found.kept(), a, b) }
    }
  }

  // The nodes, the pieces and the first anchors come from the whole list.
  claim if succeeds and result is :sifted(found) {
    found.labels.nodes() == mentioned_nodes(edges)
      and found.labels.has_first_anchors()
      and every edge in edges { found.labels.share_a_piece(edge.from, edge.to) }
  }

  claim if succeeds and result is :sifted(found) { found.labels.has_no_known_values() }

  // Nodes that no chain of kept edges joins are unrelated.
  claim if succeeds and is_lawful<R>() and result is :sifted(found) {
    every nodes: Set<Node> {
      if is_cut_off_among(edges, found.kept(), nodes) { found.labels.separates(nodes) }
    }
  }

  var is_trusted = List.filled(edges.size, false)
  for done, position in trusted {
    invariant is_trusted.size == edges.size
      and every earlier in trusted[..done] { earlier < edges.size }
    invariant every at in 0..edges.size {
      is_trusted[at] == any earlier in trusted[..done] { earlier == at }
    }

    if position >= edges.size { fail UnknownEdge { position } }
    is_trusted[position] = true
  }

  prove is_trusted == trust
  (numbering, graph) = numbered(edges)
  proof agreement_carries_over(edges, numbering, graph, is_trusted)
  spec searched = graph
  choice = choose(graph, is_trusted)
    else return :contradiction(contradiction_among(edges, is_trusted) else law_is_broken<R>())

  proof if is_lawful<R>() {
    choice_carries_over(edges, numbering, searched, is_trusted, choice)
  }

  Choice { places, is_kept, evidence } = take choice
  set_aside = positions_of(false, is_kept)

  // Needed for an importer's release: see search/README.md.
  proof {
    prove every position in trusted { is_kept[position] }
    prove every position in trusted { not set_aside.has(position) }
    prove set_aside.is_empty() or evidence is not none
  }

  :sifted(Sifted {
    numbering: proof_only(numbering),
    labels: Labels.new(numbering, places),
    edges: if set_aside.is_empty() { [] } else { copy edges },
    evidence,
    set_aside,
    is_kept,
    is_trusted: proof_only(is_trusted),
  })
}

pub type Sifted<Node: Key + Owned + Copy, R: Relation> {
  // The values come from the kept edges, and the nodes, pieces and first anchors from all of them.
  pub labels: Labels<Node, R>,
  // The positions, in order, of the edges that weren't kept.
  pub readonly set_aside: List<Size>,
  // What `explain` works from. If no edge was set aside, it needs none, so they aren't copied.
  edges: List<Edge<Node, R>>,
  evidence: Evidence<R>?,
  is_kept: List<Bool>,
  is_trusted: ProofOnly<List<Bool>>,
  numbering: ProofOnly<Numbering<Node>>,
}
  claim @is_trusted.size == @is_kept.size and are_positions_of(false, @is_kept, @set_aside)
  claim @set_aside.is_empty() or @edges.size == @is_kept.size
  claim if not @set_aside.is_empty() {
    @evidence is some(evidence)
      and @numbering.stands_for(@edges, evidence.graph)
      and evidence.is_about(evidence.graph, @is_trusted, @is_kept)
  }
  claim if is_lawful<R>() {
    every position in @set_aside {
      can_be_true_together(@edges, @is_kept)
        and not can_be_true_together(@edges, @is_kept.with_item_at(position, true))
    }
  }

// Shows why an edge was set aside.
pub type Reason<Node: Owned + Copy + Equal, R: Relation> {
  // A shortest contradictory loop that's made of this edge and kept ones.
  pub readonly steps: List<Step<Node, R>>,
  // What the loop composes to, which is never the identity.
  pub readonly net: R,
  // The positions, in order, of the untrusted kept edges that could have gone in its place.
  pub readonly rivals: List<Size>,
}

// Returns none unless the edge at that position was set aside. It searches only as far from the
// edge as its loop goes.
pub fn Sifted.explain(self, position: Int) -> Reason<Node, R>? {
  claim never panics except [law_is_broken]
  claim terminates
  claim (result is not none) == any aside in @set_aside { aside == position }

  claim if result is some(reason) {
    is_loop_among(@edges, @kept().with_item_at(position, true), reason.steps)
      and identical(reason.net, composition(reason.steps))
      and visits_no_node_twice(reason.steps)
      and starts_with_earliest_edge(reason.steps)
  }

  claim if is_lawful<R>() and result is some(reason) {
    (any step in reason.steps { step.edge == position })
      and is_shortest_among(@edges, @kept().with_item_at(position, true), reason.steps)
  }

  claim if is_lawful<R>() and result is some(reason) {
    are_rising(reason.rivals, @edges.size) and every at in 0..@edges.size {
      reason.rivals.has(at)
        == (@kept()[at]
          and not @is_trusted[at]
          and can_be_true_together(
            @edges,
            @kept().with_item_at(position, true).with_item_at(at, false),
          ))
    }
  }

  if try @is_kept.get(position) { return none }
  evidence = @evidence else panic("there's evidence against each edge that's set aside")
  moves = evidence.shortest_loop_among_kept(position)
  (steps, net) = checked_loop(@edges, moves, @numbering, proof_only(evidence.graph))
  rivals = evidence.rivals(position)
  proof {
    loop_carries_over(@edges, @numbering, evidence.graph, moves, steps)
    if is_lawful<R>() {
      shortest_among_carries_over(@edges, @numbering, evidence.graph, @is_kept, position, steps)
      prove every at in 0..@edges.size {
        is_chosen = @is_kept.with_item_at(position, true).with_item_at(at, false)
        can_agree(evidence.graph, is_chosen) == can_be_true_together(@edges, is_chosen)
      } by {
        is_chosen = @is_kept.with_item_at(position, true).with_item_at(at, false)
        agreement_carries_over(@edges, @numbering, evidence.graph, is_chosen)
      }
    }
  }

  Reason { steps, net, rivals }
}

// Returns what `solve` has against just the chosen edges, with positions in the whole list.
fn contradiction_among<Node: Key + Owned + Copy, R: Relation>(
  edges: [Edge<Node, R>],
  is_chosen: [Bool],
) -> Contradiction<Node, R>? {
  proved require is_chosen.size == edges.size
  claim if is_lawful<R>() { (result is none) == can_be_true_together(edges, is_chosen) }
  claim if result is some(found) { found.is_among(edges, is_chosen) }

  positions = positions_of(true, is_chosen)
  chosen = positions.map(at => edges[at])
  proof picks_agree_alike(edges, is_chosen, positions, chosen)
  :contradiction(found) = solve(chosen) else return none
  steps = found.steps.map(step => Step { ..step, edge: positions[step.edge] })
  culprits = found.culprits.map(culprit => positions[culprit])
  proof {
    loop_moves_to_whole_list(edges, is_chosen, positions, chosen, found.steps, steps)
    if is_lawful<R>() {
      culprits_move_to_whole_list(edges, is_chosen, positions, chosen, found.culprits, culprits)
    }
  }

  Contradiction { steps, net: found.net, culprits }
}

fn positions_of(wanted: Bool, flags: [Bool]) -> List<Size> {
  claim are_positions_of(wanted, flags, result)

  var positions = List<Size>()
  for at, flag in flags {
    if flag == wanted { positions.push(at) }
  }

  positions
}

spec fn are_positions_of(wanted: Bool, flags: [Bool], positions: [Size]) -> Bool {
  are_rising(positions, flags.size)
    and (every position in positions { flags[position] == wanted })
    and every at, flag in flags {
      if flag == wanted {
        any position in positions { position == at }
      }
    }
}

// Whether each edge was kept.
pub spec fn Sifted.kept(self) -> [Bool] { @is_kept }

// Whether `set_aside` has the edges that weren't kept, and `explain` works from these edges and
// this trust.
pub spec fn Sifted.is_of(self, edges: [Edge<Node, R>], is_trusted: [Bool]) -> Bool {
  @is_kept.size == edges.size
    and are_positions_of(false, @is_kept, @set_aside)
    and @is_trusted == is_trusted
    and (@set_aside.is_empty() or identical(@edges, edges))
}

// Whether removing a kept edge would let two set-aside edges be put back together. proved.stet
// shows that `sift` keeps no such edge, unless it's trusted.
pub spec fn is_outvoted<Node: Key + Owned, R: Relation>(
  edges: [Edge<Node, R>],
  is_kept: [Bool],
  removed: Int,
) -> Bool {
  0 <= removed < is_kept.size and any last in 0..is_kept.size {
    any first in 0..last {
      not is_kept[first]
        and not is_kept[last]
        and can_be_true_together(
          edges,
          is_kept.with_item_at(removed, false).with_item_at(first, true).with_item_at(last, true),
        )
    }
  }
}

// Whether more edges could be true together than are kept, if the only kept ones to go were
// untrusted ones between these two nodes.
pub spec fn are_outvoted_together<Node: Key + Owned, R: Relation>(
  edges: [Edge<Node, R>],
  is_trusted: [Bool],
  is_kept: [Bool],
  a: Node,
  b: Node,
) -> Bool {
  any is_chosen: [Bool] {
    drops_only(edges, is_trusted, is_kept, is_chosen, a, b)
      and can_be_true_together(edges, is_chosen)
      and is_chosen.count(flag => flag) > is_kept.count(flag => flag)
  }
}

// Whether no chosen edge joins any of these nodes to a node that isn't one of them.
pub spec fn is_cut_off_among<Node: Key + Owned, R: Relation>(
  edges: [Edge<Node, R>],
  is_chosen: [Bool],
  nodes: Set<Node>,
) -> Bool {
  every at, edge in edges {
    if is_chosen.get(at) == true { nodes.has(edge.from) == nodes.has(edge.to) }
  }
}

// Whether this is a contradiction among the chosen edges, with all of their culprits.
pub spec fn Contradiction.is_among<Node: Key + Owned + Copy, R: Relation>(
  self,
  edges: [Edge<Node, R>],
  is_chosen: [Bool],
) -> Bool {
  is_chosen.size == edges.size
    and is_loop_among(edges, is_chosen, @steps)
    and identical(@net, composition(@steps))
    and visits_no_node_twice(@steps)
    and starts_with_earliest_edge(@steps)
    and (every culprit in @culprits { culprit < edges.size })
    and if is_lawful<R>() {
      are_culprits_among(edges, is_chosen, @culprits)
        and (@culprits.is_empty() or is_shortest_among(edges, is_chosen, @steps))
    }
}

pub spec fn are_culprits_among<Node: Key + Owned, R: Relation>(
  edges: [Edge<Node, R>],
  is_chosen: [Bool],
  culprits: [Size],
) -> Bool {
  is_chosen.size == edges.size and are_rising(culprits, edges.size) and every at in 0..edges.size {
    (any culprit in culprits { culprit == at })
      == (is_chosen[at] and can_be_true_together(edges, is_chosen.with_item_at(at, false)))
  }
}
