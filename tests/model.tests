// Compares the package with a slow model, which tries every walk and shares none of its search.
// The relations are permutations, so the order of composition matters.

import random
import ../labels { Contradiction, Edge, Labels, Step, solve }
import ../permutation { Permutation }
import ./helpers { any_permutation, sending }

pub type Fact = Edge<Int, Permutation>

// Maps each place that a walk from start can end, with what it composes to, to its fewest steps.
pub fn walks_from(facts: [Fact], start: Int) -> Map<(Int, Permutation), Int> {
  var lengths = Map.of_pairs([((start, Permutation.identity()), 0)])
  var frontier = lengths.keys(), length = 0
  while not frontier.is_empty() {
    length += 1
    var next = List<(Int, Permutation)>()
    for (node, net) in frontier {
      for fact in facts {
        if fact.from == node { next.push((fact.to, net.then(fact.relation))) }
        if fact.to == node { next.push((fact.from, net.then(fact.relation.inverse()))) }
      }
    }

    frontier = Set.of(next).filter(end => not lengths.has(end)).keys()
    for end in frontier { lengths[end] = length }
  }

  lengths
}

pub fn nodes_of(facts: [Fact]) -> List<Int> {
  Set.of(facts.flat_map(fact => [fact.from, fact.to].list())).keys()
}

// Returns the length of the shortest loop from start that changes something, if there is one.
pub fn shortest_contradiction_at(facts: [Fact], start: Int) -> Int? {
  var lengths = List<Int>()
  for (end, net), length in walks_from(facts, start) {
    if end == start and net != Permutation.identity() { lengths.push(length) }
  }

  lengths.min()
}

// Returns the length of the shortest loop that changes something, or none if the facts agree.
pub fn shortest_contradiction(facts: [Fact]) -> Int? {
  nodes_of(facts).filter_map(start => shortest_contradiction_at(facts, start)).min()
}

pub fn check_labels(facts: [Fact], labels: Labels<Int, Permutation>) {
  for fact in facts {
    expect labels.value(fact.from)?.then(fact.relation) == labels.value(fact.to)
  }

  for from in nodes_of(facts) {
    implied = Map.of_pairs(walks_from(facts, from).keys())
    for to in nodes_of(facts) { expect labels.relation(from, to) == implied.get(to) }

    anchor = labels.anchor(from) else panic("a node has no anchor")
    expect labels.value(from)?.inverse() == implied.get(anchor)
    expect labels.pieces().filter(piece => piece.has(from)).map(piece => piece.sorted())
      == [implied.keys().sorted()]
  }
}

// Returns the nodes that a walk from each node can reach, all in the order of first mention.
pub fn pieces_of(facts: [Fact]) -> List<List<Int>> {
  var pieces = List<List<Int>>()
  for start in nodes_of(facts) {
    reached = Map.of_pairs(walks_from(facts, start).keys())
    pieces.push_unique(nodes_of(facts).filter(node => reached.has(node)))
  }

  pieces
}

pub fn check_loop(facts: [Fact], steps: [Step<Int, Permutation>], reported: Permutation) {
  var net = Permutation.identity()
  for at, step in steps {
    crossed = if step.is_backward {
      Fact { from: step.to, to: step.from, relation: step.relation.inverse() }
    } else {
      Fact { from: step.from, to: step.to, relation: step.relation }
    }

    expect crossed == facts[step.edge]
    expect step.to == steps[(at + 1) % steps.size].from
    net = net.then(step.relation)
  }

  expect net == reported and net != Permutation.identity()
  expect Set.of(steps.map(step => step.from)).size == steps.size
  expect not steps[0].is_backward and steps.all(step => step.edge >= steps[0].edge)
}

// A loop of over 32 edges with no culprit may have a shortcut, but not one of a single edge.
fn check_no_shortcut(facts: [Fact], found: Contradiction<Int, Permutation>) {
  stops = found.steps.map(step => step.from)
  may_have_longer_ones = stops.size > 32 and found.culprits.is_empty()
  for first, start in stops {
    for (end, _), length in walks_from(facts, start) {
      if may_have_longer_ones and length > 1 { continue }
      last = stops.find(end) else continue
      between = (last - first).abs()
      expect length >= min(between, stops.size - between)
    }
  }
}

fn check_culprits(facts: [Fact], found: Contradiction<Int, Permutation>) {
  var culprits = List<Size>()
  for at in 0..facts.size {
    if shortest_contradiction(facts[..at] + facts[at + 1..]) is none { culprits.push(at) }
  }

  expect found.culprits == culprits
  if not culprits.is_empty() { expect found.steps.size == shortest_contradiction(facts) }
}

fn check(facts: [Fact]) {
  match solve(facts) {
    :consistent(labels) => {
      expect shortest_contradiction(facts) is none
      check_labels(facts, labels)
      pieces = pieces_of(facts)
      expect labels.pieces() == pieces
      expect pieces.all(piece => piece.all(node => labels.anchor(node) == piece[0]))

      var moved = copy labels
      for node in reverse nodes_of(facts).first_items(3) {
        moved.set_anchor(node)
        expect moved.anchor(node) == node
        expect moved.pieces() == pieces
        check_labels(facts, moved)
      }
    }
    :contradiction(found) => {
      check_loop(facts, found.steps, found.net)
      check_no_shortcut(facts, found)
      check_culprits(facts, found)
    }
  }
}

test "every list of three edges among three nodes agrees with the model" {
  set_time_limit(120s)
  var choices = List<Fact>()
  for relation in [sending([]), sending([1, 0]), sending([1, 2, 0])] {
    for pair in 0..9 {
      choices.push(Fact { from: pair / 3, to: pair % 3, relation })
    }
  }

  for first in choices.filter(fact => fact.from == 0) {
    for second in choices {
      for third in choices { check([first, second, third]) }
    }
  }
}

// Returns a true fact about hidden values for each pair of nodes, in any order and direction.
fn true_facts(edit rng: random.Rng, node_count: Int, take pairs: List<(Int, Int)>) -> List<Fact> {
  var hidden = List<Permutation>(), facts = List<Fact>()
  for _ in 0..node_count { hidden.push(any_permutation(edit rng)) }

  rng.shuffle(edit pairs)
  for (a, b) in pairs {
    (from, to) = if rng.below(2) == 0 { (a, b) } else { (b, a) }
    facts.push(Fact { from, to, relation: hidden[from].inverse().then(hidden[to]) })
  }

  facts
}

// Returns facts about hidden values, of which up to three are then spoiled. Half of the graphs are
// mostly one ring, since edges at random seldom make a long loop.
pub fn planted_facts(edit rng: random.Rng) -> List<Fact> {
  node_count = 1 + rng.below(14)
  var pairs = List<(Int, Int)>()
  is_ring = rng.below(2) == 0
  if is_ring {
    for node in 0..node_count { pairs.push((node, (node + 1) % node_count)) }
  }

  for _ in 0..rng.below(if is_ring { 5 } else { 2 * node_count }) {
    pairs.push((rng.below(node_count), rng.below(node_count)))
  }

  var facts = true_facts(edit rng, node_count, pairs)
  for _ in 0..min(rng.below(4), facts.size) {
    at = rng.below(facts.size)
    facts[at].relation = any_permutation(edit rng)
  }

  facts
}

test "larger graphs with a few wrong edges agree with the model" (seed: u64) {
  set_time_limit(120s)
  var rng = random.new(seed)
  for _ in 0..10 { check(planted_facts(edit rng)) }
}

// Returns true facts with many routes of nearly the same length. Each link joins two hubs, by a
// chain of up to `longest_link` edges.
pub fn web(edit rng: random.Rng, hub_count: Int, link_count: Int, longest_link: Int) -> List<Fact> {
  var pairs = List<(Int, Int)>(), node_count = hub_count
  for _ in 0..link_count {
    var node = rng.below(hub_count)
    last = (node + 1 + rng.below(hub_count - 1)) % hub_count
    for _ in 0..rng.below(longest_link) {
      pairs.push((node, node_count))
      node = node_count
      node_count += 1
    }

    pairs.push((node, last))
  }

  true_facts(edit rng, node_count, pairs)
}

// Makes one of the facts wrong, and returns its position.
pub fn spoil_one(edit rng: random.Rng, edit facts: List<Fact>) -> Int {
  at = rng.below(facts.size)
  error = if rng.below(2) == 0 { sending([1, 0]) } else { sending([1, 2, 0]) }
  facts[at].relation = facts[at].relation.then(error)
  at
}

// Does what a user would. The model is too slow to name every culprit of a large graph, but an edge
// that isn't on the loop can't be one.
fn check_removals(facts: [Fact], found: Contradiction<Int, Permutation>) {
  on_loop = found.steps.map(step => step.edge).sorted()
  expect found.culprits
    == on_loop.filter(at => solve(facts[..at] + facts[at + 1..]) is :consistent(..))
}

test "with one wrong edge, no contradictory loop is shorter, at any length" (seed: u64) {
  set_time_limit(120s)
  var rng = random.new(seed)
  for (hubs, links, longest_link) in [
    (8, 14, 1),
    (30, 45, 1),
    (30, 90, 1),
    (8, 12, 5),
    (8, 12, 20),
  ] {
    var facts = web(edit rng, hubs, links, longest_link)
    wrong = spoil_one(edit rng, edit facts)

    // The other facts are true, so every contradictory loop passes through this one.
    shortest = shortest_contradiction_at(facts, facts[wrong].from)
    if solve(facts) is :contradiction(found) {
      check_loop(facts, found.steps, found.net)
      expect found.steps.size == shortest and found.culprits.has(wrong)
      check_removals(facts, found)
    } else {
      expect shortest is none
    }
  }
}

// Returns facts about nodes on a circle, each joined to some of the next few. Only a loop that goes
// around the circle is contradictory, and there are many such loops of nearly the same length.
fn twisted_band(edit rng: random.Rng, node_count: Int, reach: Int) -> List<Fact> {
  var pairs = List<(Int, Int)>()
  for node in 0..node_count {
    for ahead in 1..=reach {
      if rng.below(2 * reach) < 5 { pairs.push((node, (node + ahead) % node_count)) }
    }
  }

  var facts = true_facts(edit rng, node_count, pairs)
  for edit fact in facts {
    is_across_seam = (fact.from - fact.to).abs() > reach
    if is_across_seam { fact.relation = fact.relation.then(sending([0, 1, 2, 4, 3])) }
  }

  facts
}

test "a loop around a twisted band has no shortcut" (seed: u64) {
  set_time_limit(120s)
  var rng = random.new(seed)
  for node_count in [14 + rng.below(16), 30 + rng.below(110)] {
    facts = twisted_band(edit rng, node_count, 3 + rng.below(4))
    if solve(facts) is :contradiction(found) {
      check_loop(facts, found.steps, found.net)
      check_no_shortcut(facts, found)
      check_removals(facts, found)
    } else {
      expect shortest_contradiction(facts) is none
    }
  }
}
