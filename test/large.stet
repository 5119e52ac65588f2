// Solves and sifts graphs of up to a million edges, in the shapes that are hardest on each part of
// the search.

import labels { Contradiction, Edge, Labels, Outcome, Sifted }
import random
import labels/offset { Offset }
import ./grids { neighbors }

type Fact = Edge<Int, Offset>

const edge_count = 1_000_000

// Each node's true value is its own number.
fn true_fact(from: Int, to: Int) -> Fact { Fact { from, to, relation: Offset(to - from) } }

fn spoiled(take facts: List<Fact>, at: Int) -> List<Fact> {
  facts[at].relation = facts[at].relation.then(Offset(1))
  facts
}

fn ring() -> List<Fact> {
  List.filled_by(edge_count, at => true_fact(at, (at + 1) % edge_count))
}

fn pairs() -> List<Fact> {
  List.filled_by(edge_count, at => true_fact(2 * at, 2 * at + 1))
}

fn grid(width: Int) -> List<Fact> { neighbors(width).map(((from, to)) => true_fact(from, to)) }

// Joins a grid's left side to its right, so that every row is a contradiction and none is short.
fn twisted_tube(width: Int) -> List<Fact> {
  grid(width) + List.filled_by(width, row => Fact {
    from: row * width + width - 1,
    to: row * width,
    relation: Offset(1),
  })
}

fn tangle() -> List<Fact> {
  var rng = random.new(1), facts = List<Fact>()
  for _ in 0..edge_count {
    facts.push(true_fact(rng.below(100_000), rng.below(100_000)))
  }

  facts
}

// Returns a contradictory ring of 32 edges, and bypasses that narrow it to 8, one edge at a time.
// Each starts in the middle of the one before, where a rung to the ring hides it from a survey.
// Every edge is given twice, so that none is a culprit, and every node is negative.
fn funnel() -> List<Fact> {
  var rim =
    List.filled_by(32, at => Fact { from: -1 - at, to: -1 - (at + 1) % 32, relation: Offset(1) })
  var facts = copy rim
  while rim.size > 8 {
    half = rim.size / 2
    var bypass = copy rim[1..half]
    bypass[0].from = rim[0].from
    bypass[0].relation = rim[0].relation.then(rim[1].relation)
    for at in 1..bypass.size {
      bypass[at].from = -100 * rim.size - at
      bypass[at - 1].to = bypass[at].from
    }

    middle = half / 2
    facts.extend(bypass)
    facts.push(Fact { from: bypass[middle].from, to: rim[middle + 1].from, relation: Offset(0) })
    rim = bypass[middle..] + rim[half..] + bypass[..middle]
  }

  facts + facts
}

// Returns a contradictory ring, with a shortcut that saves one edge across its first node. Taking
// it leaves two corners, each with a shortcut of half the reach, and so on: about `reach` in all.
// The ring is given twice, so that no edge is a culprit.
fn beveled_ring(reach: Int) -> List<Fact> {
  size = 4 * reach + 1
  rim = List.filled_by(size, at => true_fact(at, (at + 1) % size))
  var facts = spoiled(rim, size / 2) + spoiled(rim, size / 2), corners = Deque<Corner>()
  corners.push_back(Corner {
    left: List.filled_by(2 * reach, at => Int(at)),
    right: List.filled_by(2 * reach, at => (size - at) % size),
  })

  while corners.pop_front() is some(Corner { left, right }) {
    half = left.size / 2
    bevel = [left[half]] + List.filled_by(2 * half - 2, at => facts.size + at) + [right[half]]
    for at in 1..bevel.size { facts.push(true_fact(bevel[at - 1], bevel[at])) }

    if half > 2 {
      corners.push_back(Corner { left: left[half..], right: bevel[..half] })
      corners.push_back(Corner { left: right[half..], right: bevel[half..].reversed() })
    }
  }

  facts
}

// The nodes of two paths that lead away from the same node.
data Corner { left: List<Int>, right: List<Int> }

// Spoils about that many edges at random, each by a different amount.
fn scattered(take facts: List<Fact>, count: Int) -> List<Fact> {
  var rng = random.new(2)
  for _ in 0..count {
    at = rng.below(facts.size)
    facts[at].relation = facts[at].relation.then(Offset(1 + rng.below(1 << 40)))
  }

  facts
}

// Returns a chain with each link given three times, and wrong the first time. A third of its
// branches have to be swapped, and each is inside the one before.
fn tripled_chain(length: Int) -> List<Fact> {
  List.filled_by(3 * length, at => Fact {
    from: at / 3,
    to: at / 3 + 1,
    relation: Offset(if at % 3 == 0 { 2 + at } else { 1 }),
  })
}

fn timed_solve(name: Str, facts: [Fact]) -> Outcome<Int, Offset> {
  started = Clock.monotonic()
  outcome = labels.solve(facts)
  Console.print("{name}: {facts.size} edges in {(Clock.monotonic() - started).ms()} ms")
  outcome
}

fn timed_labels(name: Str, facts: [Fact]) -> Labels<Int, Offset> {
  :consistent(found) = timed_solve(name, facts) else panic("the edges were refused")
  found
}

fn timed_contradiction(name: Str, facts: [Fact]) -> Contradiction<Int, Offset> {
  :contradiction(found) = timed_solve(name, facts) else panic("the edges were accepted")
  found
}

// Checks too that the values satisfy just the kept edges.
fn timed_sift(name: Str, facts: [Fact]) -> Sifted<Int, Offset> {
  started = Clock.monotonic()
  :sifted(found) = labels.sift(facts) else panic("the edges were refused")
  took = (Clock.monotonic() - started).ms()
  Console.print("{name}: {found.set_aside.size} of {facts.size} edges set aside in {took} ms")

  aside = Set.of(found.set_aside)
  for at, fact in facts {
    confirm(
      (found.labels.value(fact.from)?.then(fact.relation) != found.labels.value(fact.to))
        == aside.has(at)
    )
  }

  found
}

// Gives every other node its true value, from the last to the first, and checks all of the values.
fn check_known(name: Str, facts: [Fact], node_count: Int) {
  var found = timed_labels(name, facts)
  known = List.filled_by(node_count / 2, at => (2 * at + 1, Offset(2 * at + 1))).reversed()
  started = Clock.monotonic()
  found.set_known(known)
  Console.print("{name}: {known.size} known values in {(Clock.monotonic() - started).ms()} ms")
  for node in 0..node_count { confirm(found.value(node) == Offset(node)) }
}

// Returns true facts about some nodes, each of which is read by three stations out of that many.
fn stations(edit rng: random.Rng, station_count: Int, node_count: Int) -> List<Fact> {
  var facts = List<Fact>(), names = List.filled_by(station_count, at => -2 - at)
  for node in 0..node_count {
    rng.shuffle(edit names)
    for station in names[..3] { facts.push(true_fact(station, node)) }
  }

  facts
}

// Has a faulty source read each of the nodes, and puts its readings first, last, anywhere, and then
// anywhere twice. One of them has to stay, to join the source to the rest.
fn check_faulty_source(edit rng: random.Rng, name: Str, good: [Fact], node_count: Int) {
  faulty = List.filled_by(node_count, node => Fact {
    from: -1,
    to: node,
    relation: Offset(rng.below(1 << 60)),
  })

  var mixed = faulty + good
  rng.shuffle(edit mixed)
  for facts in [faulty + good, good + faulty, mixed, mixed + mixed] {
    started = Clock.monotonic()
    aside = timed_sift("{name} with a faulty source", facts).set_aside
    confirm(aside.size == (node_count - 1) * facts.size / mixed.size)
    confirm(aside.all(at => facts[at].from == -1))

    // Each takes about a second at most, where a search that mends few nodes a round takes minutes.
    if Clock.monotonic() - started > 30s { panic("that took too long") }
  }
}

// Explains every edge that's set aside, when about that many are wrong. The loops have to be short.
fn check_reasons(name: Str, facts: [Fact], wrong_count: Int, longest: Int) {
  found = timed_sift(name, scattered(facts, wrong_count))
  started = Clock.monotonic()
  for at in found.set_aside {
    why = found.explain(at) else panic("a set-aside edge has no reason")
    confirm(why.steps.size <= longest and why.steps.any(step => step.edge == at))

    // They take under a second in all, where searching much of the graph for each takes minutes.
    if Clock.monotonic() - started > 20s { panic("that took too long") }
  }

  Console.print("{name}: all explained in {(Clock.monotonic() - started).ms()} ms")
}

fn confirm(is_right: Bool) {
  if not is_right { panic("that answer is wrong") }
}

fn main() {
  confirm(timed_labels("ring", ring()).relation(9, 500_009) == Offset(500_000))
  confirm(timed_labels("pairs", pairs()).pieces().size == edge_count)

  check_known("ring", ring(), edge_count)
  check_known("pairs", pairs(), 2 * edge_count)

  in_ring = timed_contradiction("spoiled ring", spoiled(ring(), 123))
  confirm(in_ring.steps.size == edge_count and in_ring.culprits.size == edge_count)

  in_grid = timed_contradiction("spoiled grid", spoiled(grid(708), 600_001))
  confirm(in_grid.steps.size == 4 and in_grid.culprits == [600_001])

  in_tube = timed_contradiction("twisted tube", twisted_tube(708))
  confirm(in_tube.steps.size == 708 and in_tube.culprits.is_empty())

  in_tangle = timed_contradiction("spoiled tangle", spoiled(tangle(), 0))
  confirm(in_tangle.steps.size <= 6 and in_tangle.culprits == [0])

  in_funnel = timed_contradiction("funnel on a tangle", funnel() + [true_fact(-1, 0)] + tangle())
  confirm(in_funnel.steps.size == 8 and in_funnel.culprits.is_empty())

  in_bevels = timed_contradiction("beveled ring", beveled_ring(1 << 15))
  confirm(in_bevels.steps.size < 1 << 17 and in_bevels.culprits.is_empty())

  confirm(timed_sift("ring", ring()).set_aside.is_empty())
  confirm(timed_sift("spoiled ring", scattered(ring(), 50)).set_aside.size == 1)
  confirm(timed_sift("grid with 50 wrong", scattered(grid(708), 50)).set_aside.size == 50)
  confirm(timed_sift("tangle with 50 wrong", scattered(tangle(), 50)).set_aside.size == 50)
  confirm(
    timed_sift("tangle with a tenth wrong", scattered(tangle()[..300_000], 30_000)).set_aside.size
      <= 30_000
  )
  confirm(
    timed_sift("tripled chain", tripled_chain(100_000)).set_aside
      == List.filled_by(100_000, at => Size(3 * at))
  )

  var rng = random.new(3)
  for width in [100, 50 + rng.below(50)] {
    check_faulty_source(edit rng, "grid", grid(width), width * width)
  }

  for count in [3, 4 + rng.below(6), 10 + rng.below(20)] {
    good = stations(edit rng, count, 8_000)
    check_faulty_source(edit rng, "{count} stations", good, 8_000)
  }

  check_reasons("grid", grid(708), 10_000, 8)
  check_reasons("tangle", tangle(), 10_000, 8)
  check_reasons("one link", List.filled(edge_count, true_fact(0, 1)), 10_000, 2)
  for count in [3, 4 + rng.below(6)] {
    check_reasons("{count} stations", stations(edit rng, count, 300_000), 10_000, 4)
  }
}
