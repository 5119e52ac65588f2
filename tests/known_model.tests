// Checks `set_known` against its rules as they're worded, with relations that the slow model finds
// by walking.

import random
import ../labels { BadKnownValue, Labels }
import ../permutation { Permutation }
import ./helpers { accepted, any_permutation, sifted }
import ./model { Fact, nodes_of, planted_facts, walks_from }

type Known = (Int, Permutation)

fn implied(facts: [Fact], from: Int, to: Int) -> Permutation? {
  Map.of_pairs(walks_from(facts, from).keys()).get(to)
}

// Returns the position of the first listed node in this node's piece.
fn first_listed(facts: [Fact], known: [Known], node: Int) -> Size? {
  known.find_where(((listed, _)) => implied(facts, listed, node) is not none)
}

fn from_known(facts: [Fact], known: [Known], node: Int) -> Permutation? {
  (first, value) = known[try first_listed(facts, known, node)]
  value.then(try implied(facts, first, node))
}

fn refusal(facts: [Fact], known: [Known]) -> BadKnownValue? {
  for position, (node, _) in known {
    if not nodes_of(facts).has(node) { return BadKnownValue { position, problem: :unknown_node } }
    if known[..position].any(((earlier, _)) => earlier == node) {
      return BadKnownValue { position, problem: :repeated_node }
    }
  }

  for position, (node, value) in known {
    if from_known(facts, known, node) != value and first_listed(facts, known, node) is some(first) {
      return BadKnownValue { position, problem: :disagrees_with(first) }
    }
  }

  none
}

// `plain` has had the same moves of its anchors, and has never been given a known value.
fn check_values(
  facts: [Fact],
  known: [Known],
  labels: Labels<Int, Permutation>,
  plain: Labels<Int, Permutation>,
) {
  for (node, value) in known { expect labels.value(node) == value }
  for fact in facts {
    expect labels.value(fact.from)?.then(fact.relation) == labels.value(fact.to)
  }

  expect labels.pieces() == plain.pieces()
  nodes = nodes_of(facts) + [-1]
  for node in nodes {
    value = from_known(facts, known, node)
    expect labels.rests_on_known(node) == (value is not none)
    expect labels.value(node) == (value else plain.value(node))
    expect labels.anchor(node) == plain.anchor(node)
    expect nodes.all(other => labels.relation(node, other) == plain.relation(node, other))
  }
}

// Most of the values agree with those before them. A few don't, and a few nodes are bad.
fn any_known(edit rng: random.Rng, facts: [Fact]) -> List<Known> {
  var known = List<Known>()
  for _ in 0..rng.below(5) {
    node = if rng.below(20) == 0 { -1 } else { rng.choice(nodes_of(facts)) else -1 }
    guess = any_permutation(edit rng)
    known.push(
      (node, if rng.below(5) == 0 { guess } else { from_known(facts, known, node) else guess })
    )
  }

  known
}

fn failure_of(edit labels: Labels<Int, Permutation>, known: [Known]) -> BadKnownValue? {
  labels.set_known(known) catch e { return e }
  none
}

// Gives the labels several lists, and moves an anchor after each.
fn check(edit rng: random.Rng, facts: [Fact], take plain: Labels<Int, Permutation>) {
  var labels = copy plain, known = List<Known>()
  for _ in 0..4 {
    offered = any_known(edit rng, facts)
    if refusal(facts, offered) is some(expected) {
      expect failure_of(edit labels, offered) == expected
    } else {
      labels.set_known(offered)
      known = offered
    }

    check_values(facts, known, labels, plain)
    anchor = rng.choice(nodes_of(facts)) else continue
    labels.set_anchor(anchor)
    plain.set_anchor(anchor)
    check_values(facts, known, labels, plain)
  }
}

test "known values and moves of the anchors agree with the model" (seed: u64) {
  set_time_limit(120s)
  var rng = random.new(seed)

  // The second graph's nodes are apart from the first's, so that there are several pieces.
  facts = planted_facts(edit rng)
    + planted_facts(edit rng).map(fact => Fact { ..fact, from: fact.from + 20, to: fact.to + 20 })

  found = sifted(facts)
  var kept = copy facts
  for position in reverse found.set_aside {
    // This says nothing, but still mentions a node that has only set-aside edges to itself.
    kept[position] = Fact {
      ..facts[position],
      to: facts[position].from,
      relation: Permutation.identity(),
    }
  }

  check(edit rng, kept, found.labels)
  check(edit rng, kept, accepted(kept))
}
