// Sets wrong edges aside, and labels the rest.

part of labels

import ./search/sieve { Choice, choose, give_up }

pub type Sifting<Node: Key + Owned + Copy, R: Relation> =
  | sifted(Sifted<Node, R>)
  | contradiction(Contradiction<Node, R>)

pub type Sifted<Node: Key + Owned + Copy, R: Relation> {
  // The values come from the kept edges, and the nodes, pieces and first anchors from all of them.
  pub labels: Labels<Node, R>,
  // The positions, in order, of the edges that weren't kept.
  pub readonly set_aside: List<Size>,
  // What `explain` works from. If no edge was set aside, it needs none, so they aren't copied.
  edges: List<Edge<Node, R>>,
  is_kept: List<Bool>,
  is_trusted: List<Bool>,
}

// Shows why an edge was set aside.
pub type Reason<Node: Owned + Copy + Equal, R: Relation> {
  // A shortest contradictory loop that's made of this edge and kept ones.
  pub readonly steps: List<Step<Node, R>>,
  // What the loop composes to, which is never the identity.
  pub readonly net: R,
  // The positions, in order, of the untrusted kept edges that could have gone in its place.
  pub readonly rivals: List<Size>,
}

pub data UnknownEdge { position: Size }

UnknownEdge is Shown {
  fn text(self) -> Text { "there's no edge at position {@position}" }
}

// Sets edges aside until the rest agree, and gives each node a value that satisfies those.
// `trusted` has the positions of edges to keep. If these contradict each other, it shows why.
pub fn sift<Node: Key + Owned + Copy, R: Relation>(
  edges: [Edge<Node, R>],
  trusted: [Size] = [],
) -> Sifting<Node, R> fails UnknownEdge {
  var is_trusted = List.filled(edges.size, false)
  for position in trusted {
    if position >= edges.size { fail UnknownEdge { position } }
    is_trusted[position] = true
  }

  (numbering, graph) = numbered(edges)
  Choice { places, is_kept } = choose(graph, is_trusted)
    else return :contradiction(contradiction_among(edges, is_trusted) else give_up())

  set_aside = positions_of(false, is_kept)
  :sifted(Sifted {
    labels: Labels.new(numbering, places),
    edges: if set_aside.is_empty() { [] } else { copy edges },
    set_aside,
    is_kept,
    is_trusted,
  })
}

// Returns none unless the edge at that position was set aside. It takes about as long as `solve`.
pub fn Sifted.explain(self, position: Int) -> Reason<Node, R>? {
  if try @is_kept.get(position) { return none }

  // The kept edges agree, so with this one back it's a culprit, and its rivals are the others.
  var is_chosen = copy @is_kept
  is_chosen[position] = true
  found = contradiction_among(@edges, is_chosen) else give_up()
  rivals = found.culprits.filter(culprit => culprit != position and not @is_trusted[culprit])
  Reason { steps: found.steps, net: found.net, rivals }
}

// Returns what `solve` has against just the chosen edges, with positions in the whole list.
fn contradiction_among<Node: Key + Owned + Copy, R: Relation>(
  edges: [Edge<Node, R>],
  is_chosen: [Bool],
) -> Contradiction<Node, R>? {
  positions = positions_of(true, is_chosen)
  :contradiction(found) = solve(positions.map(at => edges[at])) else return none
  Contradiction {
    steps: found.steps.map(step => Step { ..step, edge: positions[step.edge] }),
    net: found.net,
    culprits: found.culprits.map(culprit => positions[culprit]),
  }
}

fn positions_of(wanted: Bool, flags: [Bool]) -> List<Size> {
  var positions = List<Size>()
  for at, flag in flags {
    if flag == wanted { positions.push(at) }
  }

  positions
}
