// What the claims of `solve`, `sift`, `set_anchor` and `set_known` come to, for any relation that
// keeps the laws. All leave labels that fit the edges. This file is only here for its proofs.
//
// Keep them all generic. If one names a relation, then what it calls is proved for just that one,
// and no longer for any. test/proofs_are_generic.sh checks for that.

import ./algebra { calls_return }
import ./edge {
  Edge, Step, can_all_be_true, can_be_true_together, composition, is_contradictory_loop, is_step,
  is_walk, satisfies_all,
}
import ./labels { Labels, are_outvoted_together, is_outvoted, sift, solve }
import ./relation { Relation, is_lawful, laws_hold }

// The values satisfy every edge exactly, wherever the anchors are.
pub proof fn values_satisfy_every_edge<Node: Key + Owned + Copy, R: Relation>(
  labels: Labels<Node, R>,
  edges: [Edge<Node, R>],
  at: Size,
) {
  require is_lawful<R>(), labels.fits(edges), at < edges.size
  claim labels.value(edges[at].from) is some(start)
    and labels.value(edges[at].to) is some(end)
    and start.then(edges[at].relation) == end

  laws_hold<R>()
}

// Unless it rests on a known one, a node's value is the relation from its anchor, so an anchor's
// own value is no change.
pub proof fn values_start_from_the_anchor<Node: Key + Owned + Copy, R: Relation>(
  labels: Labels<Node, R>,
  node: Node,
) {
  require is_lawful<R>(), not labels.rests_on_known(node)
  claim if labels.anchor(node) is some(anchor) {
    labels.value(node) == labels.relation(anchor, node) and labels.value(anchor) == R.identity()
  }
}

// Any node's value, followed by the implied relation, is another's. So a known value gives the rest
// of its piece theirs.
pub proof fn values_differ_by_the_implied_relation<Node: Key + Owned + Copy, R: Relation>(
  labels: Labels<Node, R>,
  from: Node,
  to: Node,
) {
  require is_lawful<R>()
  claim if labels.value(from) is some(start) and labels.relation(from, to) is some(implied) {
    labels.value(to) == start.then(implied)
  }

  laws_hold<R>()
}

// The two ends of any walk are related, by just what the walk composes to.
pub proof fn every_walk_gives_the_implied_relation<Node: Key + Owned + Copy, R: Relation>(
  labels: Labels<Node, R>,
  edges: [Edge<Node, R>],
  steps: [Step<Node, R>],
) {
  require is_lawful<R>(), labels.fits(edges), is_walk(edges, steps)
  claim labels.relation(steps[0].from, steps[steps.size - 1].to) == composition(steps)

  last = steps[steps.size - 1]
  step_gives_the_implied_relation(labels, edges, last)
  if steps.size > 1 {
    every_walk_gives_the_implied_relation(labels, edges, steps[..steps.size - 1])
    implied_relations_compose(labels, steps[0].from, last.from, last.to)
  }
}

proof fn step_gives_the_implied_relation<Node: Key + Owned + Copy, R: Relation>(
  labels: Labels<Node, R>,
  edges: [Edge<Node, R>],
  step: Step<Node, R>,
) {
  require is_lawful<R>(), labels.fits(edges), is_step(edges, step)
  claim labels.relation(step.from, step.to) == step.relation

  laws_hold<R>()
}

proof fn implied_relations_compose<Node: Key + Owned + Copy, R: Relation>(
  labels: Labels<Node, R>,
  a: Node,
  b: Node,
  c: Node,
) {
  require is_lawful<R>()
  claim if labels.relation(a, b) is some(first) and labels.relation(b, c) is some(second) {
    labels.relation(a, c) == first.then(second)
  }

  laws_hold<R>()
}

// Edges that have a contradictory loop can't all be true, whatever the values are.
pub proof fn loop_rules_out_values<Node: Owned + Key, R: Relation>(
  edges: [Edge<Node, R>],
  steps: [Step<Node, R>],
  values: SpecMap<Node, R>,
) {
  require is_lawful<R>(), is_contradictory_loop(edges, steps)
  claim not satisfies_all(values, edges)

  laws_hold<R>()
  if satisfies_all(values, edges) { walk_carries_values(edges, steps, values) }
}

proof fn walk_carries_values<Node: Owned + Key, R: Relation>(
  edges: [Edge<Node, R>],
  steps: [Step<Node, R>],
  values: SpecMap<Node, R>,
) {
  require is_lawful<R>(), is_walk(edges, steps), satisfies_all(values, edges)
  claim values.get(steps[0].from) is some(start)
    and values.get(steps[steps.size - 1].to) is some(end)
    and start.then(composition(steps)) == end

  laws_hold<R>()
  last = steps[steps.size - 1]
  if values.get(edges[last.edge].from) is some(start) {
    calls_return(start, edges[last.edge].relation)
  }

  prove values.get(last.from) is some(start)
    and values.get(last.to) is some(end)
    and start.then(last.relation) == end
  if steps.size > 1 { walk_carries_values(edges, steps[..steps.size - 1], values) }
}

// What a user relies on before deleting an edge: the rest are accepted exactly if it's a culprit.
pub proof fn removing_a_culprit_is_what_works<Node: Key + Owned + Copy, R: Relation>(
  edges: [Edge<Node, R>],
  at: Size,
) {
  require is_lawful<R>(), at < edges.size
  claim if solve(edges) returns :contradiction(found) and solve(edges.without(at)) returns outcome {
    found.culprits.has(at) == (outcome is :consistent(..))
  }
}

// What a user relies on after sifting: whatever wasn't set aside can be checked against the values.
pub proof fn values_satisfy_every_kept_edge<Node: Key + Owned + Copy, R: Relation>(
  edges: [Edge<Node, R>],
  trusted: [Size],
  at: Size,
) {
  require is_lawful<R>(), at < edges.size
  claim if sift(edges, trusted) returns :sifted(found)
      and (trusted.has(at) or not found.set_aside.has(at)) {
    found.labels.value(edges[at].from) is some(start)
      and found.labels.value(edges[at].to) is some(end)
      and start.then(edges[at].relation) == end
  }

  if sift(edges, trusted) returns :sifted(found) and not found.set_aside.has(at) {
    values_satisfy_every_edge(found.labels, [edges[at]], 0)
  }
}

// The rule on the edges between two nodes covers a lone one: removing it wouldn't let two back.
pub proof fn no_lone_edge_is_outvoted<Node: Key + Owned + Copy, R: Relation>(
  edges: [Edge<Node, R>],
  trusted: [Size],
  at: Size,
) {
  require is_lawful<R>(), at < edges.size, not trusted.has(at)
  claim if sift(edges, trusted) returns :sifted(found) and found.kept()[at] {
    not is_outvoted(edges, found.kept(), at)
  }

  if sift(edges, trusted) returns :sifted(found) and found.kept()[at] {
    is_trusted =
      range_list(0, edges.size).map(index => any position in trusted { position == index })
    lone_edge_is_a_case(edges, is_trusted, found.kept(), at)
  }
}

proof fn lone_edge_is_a_case<Node: Key + Owned, R: Relation>(
  edges: [Edge<Node, R>],
  is_trusted: [Bool],
  is_kept: [Bool],
  at: Size,
) {
  require is_kept.size == edges.size, is_trusted.size == edges.size
  require at < edges.size, is_kept[at], not is_trusted[at]
  require not are_outvoted_together(edges, is_trusted, is_kept, edges[at].from, edges[at].to)
  claim not is_outvoted(edges, is_kept, at)

  prove every last in 0..edges.size {
    every first in 0..last {
      is_chosen = is_kept.with_item_at(at, false).with_item_at(first, true).with_item_at(last, true)
      if not is_kept[first] and not is_kept[last] { not can_be_true_together(edges, is_chosen) }
    }
  } by {
    is_chosen = is_kept.with_item_at(at, false).with_item_at(first, true).with_item_at(last, true)
    if not is_kept[first] and not is_kept[last] {
      // One edge goes, and two come back.
      prove is_chosen.count(flag => flag) == is_kept.count(flag => flag) + 1
    }
  }
}

// The harm that sifting must never do: to lose a reading when none is wrong.
pub proof fn agreeing_edges_are_all_kept<Node: Key + Owned + Copy, R: Relation>(
  edges: [Edge<Node, R>],
  trusted: [Size],
) {
  require is_lawful<R>(), can_all_be_true(edges)
  claim if sift(edges, trusted) returns outcome {
    outcome is :sifted(found) and found.set_aside.is_empty()
  }
}
