// Cases of `set_known` whose answers were worked out by hand.

import ../labels { BadKnownValue, Labels }
import ../offset { Offset }
import ./helpers { accepted, fraction, lettered, readings, sending, sifted, values }

type Survey = Labels<Text, Offset>

// Reads known values such as "b+120".
fn heights(text: Str) -> List<(Text, Offset)> {
  text.words().map(word => (copy word[..1], Offset(word[1..].to_int() else panic("not an offset"))))
}

fn survey(edges: Str, known: Str) -> Survey {
  var labels = accepted(readings(edges))
  labels.set_known(heights(known))
  labels
}

fn resting(labels: Survey, nodes: Str) -> Text {
  nodes.words().filter(node => labels.rests_on_known(node)).join(" ")
}

test "a known value gives the rest of its piece theirs, and moves no anchor" {
  labels = survey("ab+5 bc-2", known: "b+120")
  expect values(labels, "a b c") == [115, 120, 118]
  expect labels.anchor("c") == "a" and labels.relation("a", "c") == Offset(3)
}

test "known values join no pieces, and leave the others relative" {
  labels = survey("ab+5 xy+1 pq+2", known: "b+10 x-4")
  expect values(labels, "a b x y p q") == [5, 10, -4, -3, 0, 2]
  expect resting(labels, "a b x y p q z") == "a b x y" and labels.value("z") is none
  expect labels.pieces().size == 3 and labels.relation("b", "x") is none
}

test "values outlast a move of the anchor, and each list replaces the one before" {
  var labels = survey("ab+5 bc-2", known: "b+120")
  labels.set_anchor("c")
  expect values(labels, "a b c") == [115, 120, 118] and labels.anchor("a") == "c"
  labels.set_known(heights("a+1"))
  expect values(labels, "a b c") == [1, 6, 4]
  labels.set_known([])
  expect values(labels, "a b c") == [-3, 2, 0] and resting(labels, "a b c") == ""
}

test "a piece that a new list leaves out is relative again" {
  var labels = survey("ab+5 xy+1", known: "b+10 x-4")
  labels.set_known(heights("y+7"))
  expect values(labels, "a b x y") == [0, 5, 6, 7] and resting(labels, "a b x y") == "x y"
}

test "the first node that's unknown or repeated is refused, and nothing changes" {
  var labels = survey("ab+5 bc-2", known: "b+120")
  expect labels.set_known(heights("a+1 z+2 y+3")) fails BadKnownValue {
    position: 1,
    problem: :unknown_node,
  }

  expect labels.set_known(heights("c+1 c+1")) fails BadKnownValue {
    position: 1,
    problem: :repeated_node,
  }

  expect labels.set_known(heights("c+1 c+2 z+3")) fails BadKnownValue {
    position: 1,
    problem: :repeated_node,
  }

  expect values(labels, "a b c") == [115, 120, 118]
}

test "values that disagree with the edges are refused, and nothing changes" {
  var labels = survey("ab+5 bc-2 xy+1", known: "b+120")
  expect labels.set_known(heights("x+9 c+3 a+0 b+7 y+0")) fails BadKnownValue {
    position: 3,
    problem: :disagrees_with(1),
  }

  expect values(labels, "a b c x y") == [115, 120, 118, 0, 1]
  expect resting(labels, "a b c x y") == "a b c"
}

test "an unknown or repeated node is reported before an earlier value that disagrees" {
  var labels = survey("ab+5", known: "")
  expect labels.set_known(heights("a+0 b+7 z+1")) fails BadKnownValue {
    position: 2,
    problem: :unknown_node,
  }

  expect labels.set_known(heights("a+0 b+7 a+0")) fails BadKnownValue {
    position: 2,
    problem: :repeated_node,
  }
}

test "a refusal says what's wrong, and where" {
  expect "{BadKnownValue { position: 1, problem: :unknown_node }}"
    == "no edge mentions the node at position 1"
  expect "{BadKnownValue { position: 2, problem: :repeated_node }}"
    == "the node at position 2 is already in the list"
  expect "{BadKnownValue { position: 3, problem: :disagrees_with(1) }}"
    == "the values at positions 1 and 3 disagree with the edges"
}

test "the known value comes first, and then the implied relation" {
  var labels = accepted(lettered("ab bc", [sending([1, 0, 2]), sending([0, 2, 1])]))
  labels.set_known([("b", sending([1, 2, 0]))])
  expect labels.value("a") == sending([0, 2, 1]) and labels.value("c") == sending([2, 1, 0])
  expect labels.value("b") == sending([1, 2, 0])
}

test "a piece may have several known values that agree" {
  var labels = accepted(lettered("ab bc", [fraction(9, 10), fraction(5, 6)]))
  labels.set_known([("c", fraction(150)), ("a", fraction(200))])
  expect labels.value("a") == fraction(200) and labels.value("b") == fraction(180)
  expect labels.value("c") == fraction(150)
}

test "sifted labels take known values, and the same edges stay aside" {
  var found = sifted(readings("ab+9 ac+1 cb+1 ad+5 db-3"))
  found.labels.set_known(heights("b+100"))
  expect values(found.labels, "a b c d") == [98, 100, 99, 103]
  expect found.set_aside == [0] and found.explain(0)?.net == Offset(7)

  // It's the kept edges that known values have to agree with.
  found.labels.set_known(heights("a+0 b+2"))
  expect found.labels.set_known(heights("a+0 b+9")) fails BadKnownValue {
    position: 1,
    problem: :disagrees_with(0),
  }
}
