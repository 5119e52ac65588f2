// Compares the package with a slow model, which tries every walk and shares none of its search.
// The relations are permutations, so the order of composition matters.

import random
import ../labels { Contradiction, Edge, Labels, solve }
import ../permutation { Permutation }

type Fact = Edge<Int, Permutation>

// Maps each place that a walk from start can end, with what it composes to, to its fewest steps.
fn walks_from(facts: [Fact], start: Int) -> Map<(Int, Permutation), Int> {
  var lengths = Map.of_pairs([((start, Permutation.identity()), 0)])
  var frontier = lengths.keys(), length = 0
  while not frontier.is_empty() {
    length += 1
    var next = List<(Int, Permutation)>()
    for (node, net) in frontier {
      for fact in facts {
        if fact.from == node { next.push((fact.to, net.then(fact.relation))) }
        if fact.to == node { next.push((fact.from, net.then(fact.relation.inverse()))) }
      }
    }

    frontier = Set.of(next).filter(end => not lengths.has(end)).keys()
    for end in frontier { lengths[end] = length }
  }

  lengths
}

fn nodes_of(facts: [Fact]) -> List<Int> {
  Set.of(facts.flat_map(fact => [fact.from, fact.to].list())).keys()
}

// Returns the length of the shortest loop that changes something, or none if the facts agree.
fn shortest_contradiction(facts: [Fact]) -> Int? {
  var lengths = List<Int>()
  for start in nodes_of(facts) {
    for (end, net), length in walks_from(facts, start) {
      if end == start and net != Permutation.identity() { lengths.push(length) }
    }
  }

  lengths.min()
}

fn check_labels(facts: [Fact], labels: Labels<Int, Permutation>) {
  for fact in facts {
    expect labels.value(fact.from)?.then(fact.relation) == labels.value(fact.to)
  }

  for from in nodes_of(facts) {
    implied = Map.of_pairs(walks_from(facts, from).keys())
    for to in nodes_of(facts) { expect labels.relation(from, to) == implied.get(to) }

    anchor = labels.anchor(from) else panic("a node has no anchor")
    expect labels.value(from)?.inverse() == implied.get(anchor)
    expect labels.pieces().filter(piece => piece.has(from)).map(piece => piece.sorted())
      == [implied.keys().sorted()]
  }
}

fn check_loop(facts: [Fact], found: Contradiction<Int, Permutation>) {
  steps = found.steps
  var net = Permutation.identity()
  for at, step in steps {
    crossed = if step.is_backward {
      Fact { from: step.to, to: step.from, relation: step.relation.inverse() }
    } else {
      Fact { from: step.from, to: step.to, relation: step.relation }
    }

    expect crossed == facts[step.edge]
    expect step.to == steps[(at + 1) % steps.size].from
    net = net.then(step.relation)
  }

  expect net == found.net and net != Permutation.identity()
  expect Set.of(steps.map(step => step.from)).size == steps.size
  expect not steps[0].is_backward and steps.all(step => step.edge >= steps[0].edge)
}

fn check_no_shortcut(facts: [Fact], found: Contradiction<Int, Permutation>) {
  stops = found.steps.map(step => step.from)
  for first, start in stops {
    for (end, _), length in walks_from(facts, start) {
      last = stops.find(end) else continue
      between = (last - first).abs()
      expect length >= min(between, stops.size - between)
    }
  }
}

fn check_culprits(facts: [Fact], found: Contradiction<Int, Permutation>) {
  var culprits = List<Size>()
  for at in 0..facts.size {
    if shortest_contradiction(facts[..at] + facts[at + 1..]) is none { culprits.push(at) }
  }

  expect found.culprits == culprits
  if not culprits.is_empty() { expect found.steps.size == shortest_contradiction(facts) }
}

fn check(facts: [Fact]) {
  match solve(facts) {
    :consistent(labels) => {
      expect shortest_contradiction(facts) is none
      check_labels(facts, labels)

      var moved = copy labels
      for node in reverse nodes_of(facts).first_items(3) {
        moved.set_anchor(node)
        expect moved.anchor(node) == node
        check_labels(facts, moved)
      }
    }
    :contradiction(found) => {
      check_loop(facts, found)
      check_no_shortcut(facts, found)
      check_culprits(facts, found)
    }
  }
}

fn sending(images: [Int]) -> Permutation { Permutation.of(images) else panic("not a permutation") }

test "every list of three edges among three nodes agrees with the model" {
  set_time_limit(120s)
  var choices = List<Fact>()
  for relation in [sending([]), sending([1, 0]), sending([1, 2, 0])] {
    for pair in 0..9 {
      choices.push(Fact { from: pair / 3, to: pair % 3, relation })
    }
  }

  for first in choices.filter(fact => fact.from == 0) {
    for second in choices {
      for third in choices { check([first, second, third]) }
    }
  }
}

fn any_permutation(edit rng: random.Rng) -> Permutation {
  var images = [0, 1, 2]
  rng.shuffle(edit images)
  sending(images)
}

// Returns facts about hidden values, of which up to three are then spoiled. Half of the graphs are
// mostly one ring, since edges at random seldom make a long loop.
fn planted_facts(edit rng: random.Rng) -> List<Fact> {
  node_count = 1 + rng.below(14)
  var hidden = List<Permutation>(), pairs = List<(Int, Int)>()
  for _ in 0..node_count { hidden.push(any_permutation(edit rng)) }

  is_ring = rng.below(2) == 0
  if is_ring {
    for node in 0..node_count { pairs.push((node, (node + 1) % node_count)) }
  }

  for _ in 0..rng.below(if is_ring { 5 } else { 2 * node_count }) {
    pairs.push((rng.below(node_count), rng.below(node_count)))
  }

  rng.shuffle(edit pairs)
  var facts = List<Fact>()
  for (a, b) in pairs {
    (from, to) = if rng.below(2) == 0 { (a, b) } else { (b, a) }
    facts.push(Fact { from, to, relation: hidden[from].inverse().then(hidden[to]) })
  }

  for _ in 0..min(rng.below(4), facts.size) {
    at = rng.below(facts.size)
    facts[at].relation = any_permutation(edit rng)
  }

  facts
}

test "larger graphs with a few wrong edges agree with the model" (seed: u64) {
  set_time_limit(120s)
  var rng = random.new(seed)
  for _ in 0..10 { check(planted_facts(edit rng)) }
}
