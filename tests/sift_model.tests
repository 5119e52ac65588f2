// Checks `sift` against its rules as they're worded, by putting edges back and taking them out.

import random
import ../labels { Contradiction, Sifted, Step, sift, solve }
import ../permutation { Permutation }
import ./helpers { any_permutation, sending }
import ./model {
  Fact, check_labels, check_loop, nodes_of, pieces_of, planted_facts, shortest_contradiction_at,
  spoil_one, web,
}

// Whether the facts at these positions could all be true. It spreads values until nothing changes.
fn agree(facts: [Fact], positions: [Size]) -> Bool {
  var values = Map<Int, Permutation>(), left = positions.map(at => facts[at])
  while not left.is_empty() {
    fact = left.remove(left.find_where(fact => values.has(fact.from) or values.has(fact.to)) else 0)
    start = values.get(fact.from)
      else values.get(fact.to)?.then(fact.relation.inverse())
      else Permutation.identity()

    values[fact.from] = start
    if values.get_or_insert(fact.to, start.then(fact.relation)) != start.then(fact.relation) {
      return false
    }
  }

  true
}

// Checks that removing the kept facts between two nodes doesn't let a greater number be put back.
fn check_not_outvoted(facts: [Fact], trusted: [Size], kept: [Size], aside: [Size]) {
  for ends in Set.of(kept.map(at => ends_of(facts[at]))) {
    together = kept.filter(at => ends_of(facts[at]) == ends)
    if together.any(at => trusted.has(at)) { continue }

    // The first to come back joins the piece up again, and so decides which others can.
    rest = kept.filter(at => not together.has(at))
    for first in aside.filter(at => agree(facts, rest + [at])) {
      expect aside.count(at => agree(facts, rest + [first, at])) <= together.size
    }
  }
}

fn ends_of(fact: Fact) -> (Int, Int) { (min(fact.from, fact.to), max(fact.from, fact.to)) }

fn check_sifted(facts: [Fact], trusted: [Size], found: Sifted<Int, Permutation>) {
  all = List.filled_by(facts.size, at => Size(at))
  (aside, kept) = (found.set_aside, all.filter(at => not found.set_aside.has(at)))
  expect aside == all.filter(at => aside.has(at)) and trusted.all(at => kept.has(at))
  expect agree(facts, kept) and kept.all(at => found.explain(at) is none)
  check_not_outvoted(facts, trusted, kept, aside)

  for position in aside {
    expect not agree(facts, kept + [position])
    why = found.explain(position) else panic("a set-aside edge has no reason")
    check_loop(facts, why.steps, why.net)
    expect why.steps.map(step => step.edge).filter(edge => aside.has(edge)) == [position]
    expect why.steps.size
      == shortest_contradiction_at((kept + [position]).map(at => facts[at]), facts[position].from)

    expect why.rivals == kept.filter(
      rival => not trusted.has(rival) and agree(facts, kept.filter(at => at != rival) + [position])
    )

    // A kept edge that made way for two would make way for either, so it would be a rival.
    for rival in why.rivals {
      rest = kept.filter(at => at != rival)
      expect not aside.any(other => other != position and agree(facts, rest + [position, other]))
    }
  }

  // An edge from each node to itself mentions it, and says nothing else.
  mentions = nodes_of(facts).map(node => Fact { from: node, to: node, relation: sending([]) })
  check_labels(mentions + kept.map(at => facts[at]), found.labels)
  pieces = pieces_of(facts)
  expect found.labels.pieces() == pieces
  expect pieces.all(piece => piece.all(node => found.labels.anchor(node) == piece[0]))
}

fn check_refusal(facts: [Fact], positions: [Size], found: Contradiction<Int, Permutation>) {
  :contradiction(alone) =
    solve(positions.map(at => facts[at])) else panic("the trusted edges agree")
  expect found.steps == alone.steps.map(step => Step { ..step, edge: positions[step.edge] })
  expect found.net == alone.net and found.culprits == alone.culprits.map(at => positions[at])
}

// The trusted positions are in order.
fn check(facts: [Fact], trusted: [Size]) {
  match (sift(facts, trusted), sift(facts, trusted.reversed() + trusted)) {
    (:sifted(found), :sifted(again)) => {
      check_sifted(facts, trusted, found)
      expect again.set_aside == found.set_aside
    }
    (:contradiction(found), :contradiction(again)) => {
      expect not agree(facts, trusted)
      check_refusal(facts, trusted, found)
      check_refusal(facts, trusted, again)
    }
    else => panic("the order of the trusted positions mattered")
  }
}

// Checks the facts with none trusted, and then with a few or most.
fn check_with_any_trust(edit rng: random.Rng, facts: [Fact]) {
  var trusted = List<Size>()
  share = 1 + rng.below(7)
  for at in 0..facts.size {
    if rng.below(10) < share { trusted.push(at) }
  }

  check(facts, [])
  check(facts, trusted)
}

test "every three edges between two nodes are sifted by the rules, whichever are trusted" {
  set_time_limit(120s)
  var choices = List<Fact>()
  for relation in [sending([]), sending([1, 0]), sending([1, 2, 0])] {
    for (from, to) in [(0, 0), (0, 1), (1, 0)] { choices.push(Fact { from, to, relation }) }
  }

  all: List<Size> = [0, 1, 2]
  for first in choices {
    for second in choices {
      for third in choices {
        for bits in 0..8 {
          check([first, second, third], all.filter(at => (bits >> at) % 2 == 1))
        }
      }
    }
  }
}

test "graphs with a few wrong edges are sifted by the rules" (seed: u64) {
  set_time_limit(120s)
  var rng = random.new(seed)
  for _ in 0..4 { check_with_any_trust(edit rng, planted_facts(edit rng)) }
}

test "graphs with long chains and many wrong edges are sifted by the rules" (seed: u64) {
  set_time_limit(120s)
  var rng = random.new(seed)
  var facts = web(edit rng, 3 + rng.below(8), 8 + rng.below(12), 1 + rng.below(3))
  for _ in 0..2 + rng.below(10) { _ = spoil_one(edit rng, edit facts) }

  check_with_any_trust(edit rng, facts)
}

test "edges that are all at random are sifted by the rules" (seed: u64) {
  set_time_limit(120s)
  var rng = random.new(seed), facts = List<Fact>()
  node_count = 2 + rng.below(10)
  for _ in 0..rng.below(3 * node_count) {
    facts.push(Fact {
      from: rng.below(node_count),
      to: rng.below(node_count),
      relation: any_permutation(edit rng),
    })
  }

  check_with_any_trust(edit rng, facts)
}

// Gives each fact up to three times, in any order and direction.
fn with_repeats(edit rng: random.Rng, facts: [Fact]) -> List<Fact> {
  var repeats = List<Fact>()
  for fact in facts {
    turned = Fact { from: fact.to, to: fact.from, relation: fact.relation.inverse() }
    for _ in 0..1 + rng.below(3) {
      repeats.push(if rng.below(2) == 0 { fact } else { turned })
    }
  }

  rng.shuffle(edit repeats)
  repeats
}

test "graphs with repeated edges are sifted by the rules" (seed: u64) {
  set_time_limit(120s)
  var rng = random.new(seed)
  var facts = web(edit rng, 2 + rng.below(5), 3 + rng.below(8), 1 + rng.below(3))
  for _ in 0..1 + rng.below(5) { _ = spoil_one(edit rng, edit facts) }

  repeats = with_repeats(edit rng, facts)
  check_with_any_trust(edit rng, repeats)
}

// Checks that a piece has the same edges set aside, and the same values, as it has alone.
fn check_piece_alone(
  facts: [Fact],
  trusted: [Size],
  whole: Sifted<Int, Permutation>,
  piece: [Int],
) {
  positions = List.filled_by(facts.size, at => Size(at)).filter(at => piece.has(facts[at].from))
  :sifted(alone) = sift(
    positions.map(at => facts[at]),
    trusted.filter_map(at => positions.find(at)),
  ) else panic("a piece was refused, though the whole list wasn't")

  expect alone.set_aside.map(at => positions[at]) == whole.set_aside.filter(at => positions.has(at))
  for node in piece { expect alone.labels.value(node) == whole.labels.value(node) }
}

test "each piece of a list gets the answer that it gets alone" (seed: u64) {
  set_time_limit(120s)
  var rng = random.new(seed), facts = List<Fact>(), trusted = List<Size>()
  for job in 0..2 + rng.below(3) {
    var own = web(edit rng, 2 + rng.below(8), 3 + rng.below(20), 1 + rng.below(3))
    for _ in 0..rng.below(8) { _ = spoil_one(edit rng, edit own) }

    if rng.below(3) == 0 { own = with_repeats(edit rng, own) }
    for fact in own {
      facts.push(Fact { ..fact, from: 1_000 * job + fact.from, to: 1_000 * job + fact.to })
    }
  }

  rng.shuffle(edit facts)
  for _ in 0..rng.below(6) { trusted.push(rng.below(facts.size)) }

  if sift(facts, trusted) is :sifted(whole) {
    for piece in whole.labels.pieces() { check_piece_alone(facts, trusted, whole, piece) }
  } else {
    expect not agree(facts, trusted)
  }
}
