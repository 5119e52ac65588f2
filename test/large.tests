import ../tests/helpers { accepted, refused, sifted }

// It's the time limit that fails this test, if each shortcut costs a pass over all of the edges.
test "a loop that has thousands of small shortcuts is reported promptly" {
  found = refused(beveled_ring(4096))
  expect found.culprits.is_empty() and found.net.to_int()?.abs() == 1

  // The ring has one more edge than this, and some of its shortcuts are still taken.
  expect found.steps.size < 4 * 4096
}

// Returns a grid of 300 by 300 nodes that are all level, and the 50 edges on its diagonal that say
// otherwise.
fn grid_with_blunders() -> (List<Fact>, List<Size>) {
  var facts = level_grid(300), wrong = List<Size>()
  for k in 0..50 {
    line = 5 * k + 10
    at = 599 * line + 2 * line
    expect facts[at].from == 301 * line and facts[at].to == 301 * line + 1
    facts[at].relation = Offset(1 << k)
    wrong.push(at)
  }

  (facts, wrong)
}

test "just the 50 wrong edges of a large grid are set aside" {
  set_time_limit(120s)
  (facts, wrong) = grid_with_blunders()
  found = sifted(facts)
  expect facts.size == 179_400 and found.set_aside == wrong
  for node in 0..300 * 300 { expect found.labels.value(node) == Offset(0) }

  why = found.explain(wrong[0]) else panic("that edge was kept")
  expect why.steps.size == 4 and why.rivals.is_empty()
}

test "a hundred thousand pieces each take a known value" {
  set_time_limit(120s)
  facts = List.filled_by(100_000, k => true_fact(2 * k, 2 * k + 1))
  var marks = accepted(facts)
  marks.set_known(List.filled_by(100_000, k => (2 * k + 1, Offset(10 * k))))
  for k in 0..100_000 { expect marks.value(2 * k) == Offset(10 * k - 1) }
}

fn level_grid(width: Int) -> List<Fact> {
  grid(width).map(fact => Fact { ..fact, relation: Offset(0) })
}

test "the same 50 blunders are set aside from a grid that's given twice over" {
  set_time_limit(120s)
  var facts = level_grid(300)
  wrong = List.filled_by(50, k => Size(3_557 * k + 1_000))
  for k, at in wrong { facts[at].relation = Offset(1 << k) }

  expect timed_sift("once", facts).set_aside == wrong
  found = timed_sift("twice", facts + facts)
  expect found.set_aside == wrong + wrong.map(at => at + facts.size)
  for node in 0..300 * 300 { expect found.labels.value(node) == Offset(0) }
}

// It's the time limit that fails these two, if a round of swaps mends only a few of the nodes.
test "a faulty station's readings are set aside promptly, though it's the first" {
  set_time_limit(60s)
  var facts = List<Fact>()
  for item in 0..5_000 {
    facts.push(Fact { from: -1, to: item, relation: Offset(item * item + 1) })
    for from in [-2, -3] { facts.push(Fact { from, to: item, relation: Offset(0) }) }
  }

  aside = timed_sift("three stations", facts).set_aside
  expect aside.size == 4_999 and aside.all(at => facts[at].from == -1)
}

test "a faulty height for each mark of a grid is set aside promptly" {
  set_time_limit(60s)
  facts = level_grid(100)
    + List.filled_by(10_000, mark => Fact { from: -1, to: mark, relation: Offset(mark * mark + 1) })

  aside = timed_sift("heights", facts).set_aside
  expect aside.size == 9_999 and aside.all(at => facts[at].from == -1)
}

// It's the time limit that fails these two, if each reason costs a pass over all of the edges.
test "each of a grid's 3,000 blunders is explained promptly" {
  set_time_limit(60s)
  var facts = level_grid(300)
  for k in 0..3_000 { facts[59 * k + 1_000].relation = Offset(k * k + 1) }

  found = timed_sift("grid", facts)
  expect found.set_aside.size == 3_000
  for at in found.set_aside { expect found.explain(at)?.steps.size == 4 }
}

test "each wrong edge of 100,000 triangles is explained promptly" {
  set_time_limit(60s)
  var facts = List<Fact>()
  for k in 0..100_000 {
    (x, y, z) = (3 * k, 3 * k + 1, 3 * k + 2)
    facts.extend([true_fact(x, y), true_fact(y, z)])
    facts.push(Fact { from: x, to: z, relation: Offset(if k % 33 == 0 { 3 } else { 2 }) })
  }

  found = timed_sift("triangles", facts)
  expect found.set_aside.size == 3_031
  for at in found.set_aside {
    why = found.explain(at) else panic("that edge was kept")
    triangle = List.filled_by(3, k => Size(at / 3 * 3 + k))
    expect why.steps.size == 3 and why.rivals == triangle.filter(other => other != at)
  }
}
