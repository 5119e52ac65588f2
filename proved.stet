// What the claims of `solve`, `sift`, `set_anchor` and `set_known` come to, for any relation that
// keeps the laws. All leave labels that fit the edges. This file is only here for its proofs.
//
// Keep them all generic. If one names a relation, then what it calls is proved for just that one,
// and no longer for any. test/proofs_are_generic.sh checks for that.

import ./edge { Edge, Step, can_all_be_true, composition, is_step, is_walk }
import ./labels { Labels, sift, solve }
import ./relation { Relation, is_lawful, laws_hold }

// The values satisfy every edge exactly, wherever the anchors are.
pub proof fn values_satisfy_every_edge<Node: Key + Owned + Copy, R: Relation>(
  labels: Labels<Node, R>,
  edges: [Edge<Node, R>],
  at: Size,
) {
  require is_lawful<R>(), labels.fits(edges), at < edges.size
  claim labels.value(edges[at].from) is some(start)
    and labels.value(edges[at].to) is some(end)
    and start.then(edges[at].relation) == end

  laws_hold<R>()
}

// Unless it rests on a known one, a node's value is the relation from its anchor, so an anchor's
// own value is no change.
pub proof fn values_start_from_the_anchor<Node: Key + Owned + Copy, R: Relation>(
  labels: Labels<Node, R>,
  node: Node,
) {
  require is_lawful<R>(), not labels.rests_on_known(node)
  claim if labels.anchor(node) is some(anchor) {
    labels.value(node) == labels.relation(anchor, node) and labels.value(anchor) == R.identity()
  }
}

// Any node's value, followed by the implied relation, is another's. So a known value gives the rest
// of its piece theirs.
pub proof fn values_differ_by_the_implied_relation<Node: Key + Owned + Copy, R: Relation>(
  labels: Labels<Node, R>,
  from: Node,
  to: Node,
) {
  require is_lawful<R>()
  claim if labels.value(from) is some(start) and labels.relation(from, to) is some(implied) {
    labels.value(to) == start.then(implied)
  }

  laws_hold<R>()
}

// The two ends of any walk are related, by just what the walk composes to.
pub proof fn every_walk_gives_the_implied_relation<Node: Key + Owned + Copy, R: Relation>(
  labels: Labels<Node, R>,
  edges: [Edge<Node, R>],
  steps: [Step<Node, R>],
) {
  require is_lawful<R>(), labels.fits(edges), is_walk(edges, steps)
  claim labels.relation(steps[0].from, steps[steps.size - 1].to) == composition(steps)

  last = steps[steps.size - 1]
  step_gives_the_implied_relation(labels, edges, last)
  if steps.size > 1 {
    every_walk_gives_the_implied_relation(labels, edges, steps[..steps.size - 1])
    implied_relations_compose(labels, steps[0].from, last.from, last.to)
  }
}

proof fn step_gives_the_implied_relation<Node: Key + Owned + Copy, R: Relation>(
  labels: Labels<Node, R>,
  edges: [Edge<Node, R>],
  step: Step<Node, R>,
) {
  require is_lawful<R>(), labels.fits(edges), is_step(edges, step)
  claim labels.relation(step.from, step.to) == step.relation

  laws_hold<R>()
}

proof fn implied_relations_compose<Node: Key + Owned + Copy, R: Relation>(
  labels: Labels<Node, R>,
  a: Node,
  b: Node,
  c: Node,
) {
  require is_lawful<R>()
  claim if labels.relation(a, b) is some(first) and labels.relation(b, c) is some(second) {
    labels.relation(a, c) == first.then(second)
  }

  laws_hold<R>()
}

// What a user relies on before deleting an edge: the rest are accepted exactly if it's a culprit.
pub proof fn removing_a_culprit_is_what_works<Node: Key + Owned + Copy, R: Relation>(
  edges: [Edge<Node, R>],
  at: Size,
) {
  require is_lawful<R>(), at < edges.size
  claim if solve(edges) returns :contradiction(found) and solve(edges.without(at)) returns outcome {
    found.culprits.has(at) == (outcome is :consistent(..))
  }
}

// What a user relies on after sifting: whatever wasn't set aside can be checked against the values.
pub proof fn values_satisfy_every_kept_edge<Node: Key + Owned + Copy, R: Relation>(
  edges: [Edge<Node, R>],
  trusted: [Size],
  at: Size,
) {
  require is_lawful<R>(), at < edges.size
  claim if sift(edges, trusted) returns :sifted(found)
      and (trusted.has(at) or not found.set_aside.has(at)) {
    found.labels.value(edges[at].from) is some(start)
      and found.labels.value(edges[at].to) is some(end)
      and start.then(edges[at].relation) == end
  }

  if sift(edges, trusted) returns :sifted(found) and not found.set_aside.has(at) {
    values_satisfy_every_edge(found.labels, [edges[at]], 0)
  }
}

// The harm that sifting must never do: to lose a reading when none is wrong.
pub proof fn agreeing_edges_are_all_kept<Node: Key + Owned + Copy, R: Relation>(
  edges: [Edge<Node, R>],
  trusted: [Size],
) {
  require is_lawful<R>(), can_all_be_true(edges)
  claim if sift(edges, trusted) returns outcome {
    outcome is :sifted(found) and found.set_aside.is_empty()
  }
}
