// Cases of `sift` whose answers were worked out by hand.

import runtime
import sim
import tasks
import ../labels { Edge, Reason, Sifted, UnknownEdge, sift }
import ../offset { Offset }
import ../permutation { Permutation }
import ../relation { Relation }
import ../side { Side }
import ../turn { Turn }
import ./helpers {
  Drift, broken_law_message, crossings, fraction, lettered, readings, sending, sifted, values,
}

fn pieces(found: Sifted<Text, Offset>) -> List<Text> {
  found.labels.pieces().map(piece => piece.join(" "))
}

fn reason<R: Relation>(found: Sifted<Text, R>, position: Int) -> Reason<Text, R> {
  found.explain(position) else panic("that edge wasn't set aside")
}

test "edges that agree are all kept" {
  found = sifted(readings("ab+5 bc-2 ac+3"))
  expect found.set_aside.is_empty() and pieces(found) == ["a b c"]
  expect values(found.labels, "a b c") == [0, 5, 3]
  expect found.explain(1) is none and found.explain(9) is none
  expect sifted(readings("")).set_aside.is_empty() and pieces(sifted(readings(""))).is_empty()
}

const one_blunder = "ab+9 ac+1 cb+1 ad+5 db-3"

test "an early blunder is outvoted" {
  found = sifted(readings(one_blunder))
  expect found.set_aside == [0] and found.labels.relation("a", "b") == Offset(2)
  expect pieces(found) == ["a b c d"] and found.labels.anchor("d") == "a"

  why = reason(found, 0)
  expect crossings(why.steps) is "0> 2< 1<" | "0> 4< 3<"
  expect why.net == Offset(7) and why.rivals.is_empty()
}

test "a trusted edge is kept, however many are against it" {
  found = sifted(readings(one_blunder), [0])
  expect found.set_aside is [1 | 2, 3 | 4]
  expect found.labels.relation("a", "b") == Offset(9)

  (first, second) = (found.set_aside[0], found.set_aside[1])
  expect reason(found, first).rivals == [3 - first] and reason(found, second).rivals == [7 - second]
  expect [-1, 0, 3 - first, 5].all(position => found.explain(position) is none)
}

test "each of two blunders has a loop without the other, wherever the anchor is" {
  var found = sifted(readings("ab+17 ac+20 ad+30 ae+40 bc+10 bd+20 be+30 cd+13 ce+20 de+10"))
  expect found.set_aside == [0, 7] and values(found.labels, "a b c d e") == [0, 10, 20, 30, 40]

  before = found.set_aside.map(position => reason(found, position))
  found.labels.set_anchor("c")
  expect values(found.labels, "a") == [-20]
  for at, position in found.set_aside {
    why = reason(found, position)
    expect why.steps == before[at].steps and why.net == before[at].net and why.rivals.is_empty()
    expect why.steps.size == 3
    expect why.steps.map(step => step.edge).filter(edge => edge is 0 | 7) == [position]
  }
}

test "a node that only a set-aside edge mentions is still there" {
  found = sifted(readings("zz+1 ab+1 bc+1 ac+3"), [3])
  expect found.set_aside is [0, 1 | 2] and pieces(found) == ["z", "a b c"]
  expect values(found.labels, "z c") == [0, 3] and found.labels.relation("z", "a") is none

  alone = reason(found, 0)
  expect crossings(alone.steps) == "0>" and alone.net == Offset(1) and alone.rivals.is_empty()

  triangle = reason(found, found.set_aside[1])
  expect crossings(triangle.steps) == "1> 2> 3<" and triangle.net == Offset(-1)
  expect triangle.rivals == [3 - found.set_aside[1]]
}

const bad_triangle = "ab+7 ab+1 bc+1 ac+3"

test "trusted edges that contradict each other are reported by their positions in the whole list" {
  :contradiction(found) =
    sift(readings(bad_triangle), [3, 1, 2, 1]) else panic("they were accepted")
  expect crossings(found.steps) == "1> 2> 3<"
  expect found.net == Offset(-1) and found.culprits == [1, 2, 3]
}

test "the first trusted position that's past the end fails, before anything else" {
  expect sift(readings(bad_triangle), [1, 2, 3, 6, 4]) fails UnknownEdge { position: 6 }
  expect sift(readings("ab+1"), [1]) fails UnknownEdge { position: 1 }
  expect sift(readings(""), [0]) fails UnknownEdge { position: 0 }
  expect "{UnknownEdge { position: 6 }}" == "there's no edge at position 6"
}

test "the order of composition decides which edge is outvoted" {
  edges = lettered("ac ab bc ca", [
    sending([1, 2, 0]),
    sending([1, 0, 2]),
    sending([0, 2, 1]),
    sending([1, 2, 0]),
  ])

  found = sifted(edges)
  expect found.set_aside == [0] and found.labels.relation("a", "c") == Permutation.of([2, 0, 1])

  why = reason(found, 0)
  expect crossings(why.steps) == "0> 3>" and why.net == Permutation.of([2, 0, 1])
  expect why.rivals.is_empty()
}

test "a ratio with the wrong sign is outvoted" {
  rates = [fraction(3, 2), fraction(-1, 2), fraction(3), fraction(3, 4), fraction(-2)]
  found = sifted(lettered("ab ac cb ad db", rates))
  expect found.set_aside == [0] and found.labels.value("b") == fraction(-3, 2)

  why = reason(found, 0)
  expect why.steps.size == 3 and why.net == fraction(-1) and why.rivals.is_empty()
}

test "turns are sifted around their circle, and then take a known value" {
  var found = sifted(lettered("ab bc ca ac cc", [4, 5, 3, 2, 1].map(steps => Turn<6>.new(steps))))
  expect found.set_aside == [3, 4]

  (pair, alone) = (reason(found, 3), reason(found, 4))
  expect crossings(pair.steps) == "2> 3>" and pair.net.steps == 5 and pair.rivals.is_empty()
  expect crossings(alone.steps) == "4>" and alone.net.steps == 1 and alone.rivals.is_empty()

  found.labels.set_known([("c", Turn.new(1))])
  expect found.labels.value("a")?.steps == 4 and found.labels.value("b")?.steps == 2
}

test "three readings between two nodes outvote two, in either direction, unless one is trusted" {
  edges = readings("ab+2 ab+9 ba-9 ab+2 ab+9")
  (free, trusting) = (sifted(edges), sifted(edges, [3]))
  expect free.set_aside == [0, 3] and values(free.labels, "b") == [9]
  expect trusting.set_aside == [1, 2, 4] and values(trusting.labels, "b") == [2]
  for found in [free, trusting] {
    for position in found.set_aside {
      why = reason(found, position)
      expect why.steps.size == 2 and why.rivals.is_empty()
    }
  }
}

test "neither a trusted edge nor one that's backed up is a rival" {
  found = sifted(readings("ab+1 ba-1 bc+1 cd+1 ad+4"), [2, 3])
  expect found.set_aside == [4] and values(found.labels, "d") == [3]

  why = reason(found, 4)
  expect why.steps.size == 4 and why.net == Offset(-1) and why.rivals.is_empty()
}

test "two early blunders that agree don't cost a hundred good readings" {
  var edges = List.filled(2, Edge { from: 0, to: 1, relation: Offset(9) })
  for mark in 2..102 {
    edges.push(Edge { from: 0, to: mark, relation: Offset(0) })
    edges.push(Edge { from: mark, to: 1, relation: Offset(0) })
    edges.push(Edge { from: mark, to: 1, relation: Offset(0) })
  }

  expect sifted(edges).set_aside == [0, 1]
}

const square = "cd+0 bc+0 ac+1 ab+0 da+0"

test "a blunder that's given twice is still outvoted" {
  expect sifted(readings(square)).set_aside == [2]

  found = sifted(readings("{square} {square}"))
  expect found.set_aside == [2, 7] and values(found.labels, "a b c d") == [0, 0, 0, 0]
}

test "trusting one copy of a reading keeps them all" {
  aside = sifted(readings("{square} {square}"), [2]).set_aside
  expect aside.size == 4 and not aside.has(2) and not aside.has(7)
}

test "a second job in the list doesn't change the first one's answer" {
  job = "ca+0 ab+0 bc+0 bd+1 dc+0"
  alone = sifted(readings(job)).set_aside
  expect alone is [3 | 4]
  expect sifted(readings("{job} zy+0 zx+0 wx+0 wz+1 wy+0")).set_aside.filter(at => at < 5) == alone
}

// Joins each pair of a hundred nodes, in order, as on the same side.
fn all_alike(first: Int) -> List<Edge<Int, Side>> {
  var edges = List<Edge<Int, Side>>()
  for from in first..first + 100 {
    for to in from + 1..first + 100 { edges.push(Edge { from, to, relation: :same }) }
  }

  edges
}

test "two jobs of sides are each sifted exactly, apart or together" {
  var edges = all_alike(0) + all_alike(100)
  wrong = [98, 196] + List.filled_by(49, k => Size(4_950 + 100 * k + 99))
  for at in wrong { edges[at].relation = :opposite }

  expect sift(edges[..4_950]) is :sifted(alone) and alone.set_aside == [98, 196]
  expect sift(edges) is :sifted(both) and both.set_aside == wrong
}

// An inverse here undoes nothing, and grouping matters.
data Muddle { code: u8 }

Muddle is Relation {
  fn identity() -> Muddle { Muddle { code: 0 } }
  fn then(self, next: Muddle) -> Muddle { Muddle { code: (2 * @code + next.code) % 3 } }
  fn inverse(self) -> Muddle { Muddle { code: (@code + 1) % 3 } }
}

fn ends_somehow<R: Relation>(edges: [Edge<u8, R>], trusted: [Size]) {
  sim.allow_panics(1)
  _ = tasks.isolated(
    () => sift(edges, trusted) is :sifted(found)
      and found.set_aside.all(at => found.explain(at) is not none)
  ) catch _ {
    expect runtime.last_stop()?.message == broken_law_message
  }
}

test "a relation that breaks the laws gets an answer, or the panic that says so" (
  drawn: List<(u8, u8, F64, u8)>,
  has_floats: Bool,
) {
  trusted = List.filled_by(drawn.size / 4, at => Size(at))
  if has_floats {
    ends_somehow(
      drawn.map(((from, to, seconds, _)) => Edge {
        from: from % 6,
        to: to % 6,
        relation: Drift { seconds },
      }),
      trusted,
    )
  } else {
    ends_somehow(
      drawn.map(((from, to, _, code)) => Edge {
        from: from % 6,
        to: to % 6,
        relation: Muddle { code: code % 3 },
      }),
      trusted,
    )
  }
}
