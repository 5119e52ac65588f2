# labels
Turns edges that state relative facts, such as same or opposite, offsets or ratios, into node values,
or returns a short loop that contradicts itself. It can also set the wrong edges aside and label the
rest, and start from values that you already know.

Add it to a program with `stet add DIR acme/labels`, where DIR is this folder and `acme` is any scope
that you like.

```stet
import acme/labels { Edge }
import acme/labels/offset { Offset }

fn main() {
  // The tower's clock runs five seconds ahead of the station's, and the school's two behind that.
  var edges: List<Edge<Text, Offset>> = [
    Edge { from: "station", to: "tower", relation: Offset(5) },
    Edge { from: "tower", to: "school", relation: Offset(-2) },
  ]

  report(edges)  // the school is +3 from the station
  edges.push(Edge { from: "station", to: "school", relation: Offset(4) })
  report(edges)  // a loop of 3 edges comes to -1, so remove one of [0, 1, 2]
}

fn report(edges: [Edge<Text, Offset>]) {
  match labels.solve(edges) {
    :consistent(clocks) => if clocks.relation("station", "school") is some(offset) {
      Console.print("the school is {offset} from the station")
    }
    :contradiction(found) => Console.print(
      "a loop of {found.steps.size} edges comes to {found.net}, so remove one of {found.culprits}",
    )
  }
}
```

An edge says that the value of `from`, followed by `relation`, is the value of `to`. A node can be
anything that can be a Map's key, except a `Str`, for which use `Text`. An edge is known by its position
in your list. demo/main.stet is a longer example.

## What `solve` returns
If the edges agree, it returns `:consistent(labels)`. A *piece* is a set of nodes that chains of edges
join, and each piece has one *anchor*, which at first is the node that's mentioned first.

| Call | What it does |
|-|-|
| `relation(from, to)` | Returns the relation that the edges imply, or none if the nodes are unrelated. |
| `value(node)` | Returns the relation from the node's anchor to the node, unless its piece has a known value. |
| `anchor(node)` | Returns the anchor of the node's piece. |
| `set_anchor(node)` | Makes the node the anchor of its piece. |
| `pieces()` | Lists the nodes of each piece. |
| `set_known(list)` | Starts the values from [ones that you know](#starting-from-known-values). |
| `rests_on_known(node)` | Says whether the node's piece has a known value. |

If they don't, it returns `:contradiction(found)`.

| Field | What it holds |
|-|-|
| `steps` | A loop. Each step has its `edge`, whether it `is_backward`, and the `from`, `to` and `relation` of that edge as the loop crosses it. |
| `net` | What the loop composes to. |
| `culprits` | Every edge whose removal alone would restore consistency. If it's empty, at least two have to go. |

The loop visits no node twice, and the same list always gives the same loop. A *shortcut* is a route
between two of its nodes that's shorter than the way along it.

| If there is | And the loop has | Then |
|-|-|-|
| a culprit | any number of edges | No contradictory loop in the whole list is shorter, so it has no shortcut. |
| no culprit | up to 32 edges | It has no shortcut. A shorter contradictory loop may lie elsewhere. |
| no culprit | more than 32 edges | No single edge is a shortcut, but a route of two or more may be, since ruling those out would take a search from each of its nodes. A shorter contradictory loop may lie elsewhere. |

## Setting wrong edges aside
If several edges may be wrong, call `sift(edges, trusted)`. `trusted` is a `List<Size>` of the positions
of edges that have to stay, in any order, and can be left out.

```stet
import acme/labels { Edge }
import acme/labels/offset { Offset }

fn main() {
  readings: List<Edge<Text, Offset>> = [
    Edge { from: "a", to: "b", relation: Offset(9) },  // This is the blunder.
    Edge { from: "a", to: "c", relation: Offset(1) },
    Edge { from: "c", to: "b", relation: Offset(1) },
    Edge { from: "a", to: "d", relation: Offset(5) },
    Edge { from: "d", to: "b", relation: Offset(-3) },
  ]

  match labels.sift(readings, trusted: [1]) {
    :sifted(found) => {
      if found.labels.relation("a", "b") is some(rise) { Console.print("b is {rise} from a") }  // +2
      for position in found.set_aside {
        why = found.explain(position) else continue

        // edge 0 is on a loop that comes to +7, and its rivals are []
        Console.print(
          "edge {position} is on a loop that comes to {why.net}, and its rivals are {why.rivals}",
        )
      }
    }
    :contradiction(found) => Console.print("stop trusting one of {found.culprits}")
  }
}
```

- A trusted edge is always kept.
- The kept edges agree, and putting back any one edge would spoil that.
- The kept edges between two nodes, in either direction, aren't *outvoted*, unless you trust one of
  them: removing them all wouldn't let a greater number of set-aside edges be put back together. Each
  copy of a reading counts as one edge, so removing a lone edge wouldn't let two be put back.
- Each piece gets the answer that it would get alone. Its set-aside edges and values depend only on its
  own edges, their order, and which of them you trust.

Many answers may meet those rules, and the same edges with the same trusted ones always get the same
answer. **It needn't set aside the fewest edges possible, and the edges can't always show which of
them is really wrong.** In a lone triangle, any of the three could go. And wrong edges between
different pairs of nodes can't be outvoted if they back each other up, so they may all stay, at the cost
of many good ones. That's common with `Side`, where all errors are alike: 3,000 wrong edges in a grid of
300,000 got 15,000 set aside. A wrong reading that's repeated more often than the good ones can also
outvote them.

In `:sifted(found)`, every position is one in your whole list.

| Part | What it holds |
|-|-|
| `labels` | Labels with all the calls above. Values and relations come from the kept edges alone. The nodes, the pieces, their order and the first anchors come from the whole list. |
| `set_aside` | The positions of the other edges, in rising order. |
| `explain(position)` | Why that edge was set aside, or none if it wasn't. Moving an anchor doesn't change it. |

| Field of `explain`'s answer | What it holds |
|-|-|
| `steps`, `net` | A shortest contradictory loop of that edge and kept ones, in the same form as `solve`'s, and what it composes to. |
| `rivals` | The untrusted kept edges that could have gone in its place, in rising order. They're the ones to measure again, along with the edge itself. |

If the trusted edges contradict each other, `sift` returns the `:contradiction(found)` that `solve`
gives for just those, with positions in your whole list. Before anything else, it fails with
`UnknownEdge { position }` at the first trusted position that's past the end of the list.

## Starting from known values
Give `set_known` a list of nodes, each with its value. It works for any relation, on the labels from
`solve` or `sift`.

```stet
import acme/labels { Edge }
import acme/labels/offset { Offset }

fn main() {
  rises: List<Edge<Text, Offset>> = [
    Edge { from: "gate", to: "church", relation: Offset(5) },
    Edge { from: "church", to: "mill", relation: Offset(-2) },
    Edge { from: "pier", to: "light", relation: Offset(30) },
  ]

  var outcome = labels.solve(rises)
  if edit outcome is :consistent(marks) {
    marks.set_known([("church", Offset(120))])

    // mill is +118 from the sea
    // light is +30 from pier
    for mark in ["mill", "light"] {
      if marks.value(mark) is some(height) and marks.anchor(mark) is some(anchor) {
        base = if marks.rests_on_known(mark) { "the sea" } else { anchor }
        Console.print("{mark} is {height} from {base}")
      }
    }
  }
}
```

- Each listed node has the value that you gave it. Any other node in its piece has the value of the
  piece's first listed node, followed by the implied relation from there.
- In a piece with no listed node, values stay relative to the anchor. `rests_on_known` tells the two
  kinds apart, and is false for a node that no edge mentions.
- Each list replaces the one before, so an empty list makes every value relative again.
- Known values change no anchor, implied relation or piece, and nothing about the set-aside edges.
  Moving an anchor doesn't change a value that rests on a known one.

A call that fails changes nothing. It fails with `BadKnownValue { position, problem }`, where `position`
is in your list, and counts from 0.

| `problem` | What's wrong at that position |
|-|-|
| `:unknown_node` | No edge mentions the node. |
| `:repeated_node` | The node is already in this list, even with the same value. |
| `:disagrees_with(first)` | The edges imply another value, from the piece's first listed node, which is at position `first`. After `sift`, only the kept edges count. |

It reports the first node that's unknown or repeated, and if there's none, the first value that
disagrees. **So several known values in one piece have to agree exactly with its edges,** since values
always satisfy every edge. To see how far off a benchmark is, leave it out, and compare it with `value`.

## Relations
| Module | Relation | For example |
|-|-|-|
| labels/side | Same or opposite | `Side.opposite` |
| labels/offset | A whole number of any size that's added | `Offset(-5)` |
| labels/ratio | An exact fraction that multiplies | `Ratio.of(3, 2)`, which is none if either is 0 |
| labels/turn | Steps around a circle of n | `Turn<4>.new(1)` |
| labels/permutation | A rearrangement, where order matters | `Permutation.of([1, 2, 0])` |

For one of your own, give a type the `identity`, `then` and `inverse` of the trait `Relation`, in
labels/relation, as the demo does for tiles that turn and flip. It has to keep three laws exactly: the
identity changes nothing, an inverse undoes, and grouping makes no difference. `broken_law(samples)`
tests them. Floats round, so they don't qualify. With a relation that breaks a law, `solve` and `sift`
may panic or give wrong answers, and `set_known` may give wrong ones.

## Speed
`solve` takes linear time. A million offsets take about a second if they agree or have a culprit. With
no culprit, it goes over the edges again for each shortcut that it takes, but only a few dozen times.
Most graphs need a few shortcuts at most, and a million edges that are built to offer thousands take
about 15 seconds. The calls that look up or anchor a node don't search the graph. Nor does `set_known`,
which does about one lookup's arithmetic for each listed node. A list of 100,000 offsets takes about
0.02 seconds, and a million about 0.3.

If the edges agree, `sift` takes as long as `solve`. If not, it goes over them in rounds, and each round
swaps many outvoted edges. These times are for 300,000 offsets, with each wrong one off by a different
amount.

| Wrong edges | A grid | Random edges among 100,000 nodes | The slowest of 15 shapes |
|-|-|-|-|
| 50 | 0.5 s | 0.6 s | 1 s |
| 3,000 | 0.7 s | 1 s | 1.5 s |
| 30,000 | 1.5 s | 1 s | 5 s |

Relations can't be sorted or hashed, so the set-aside edges are compared in pairs, and at worst the time
grows with the square of their number, in each round. Edges that are all noise take up to 15 seconds for
100,000, and 60 for 300,000. One faulty source of readings, such as a station, takes under half a second
if it has 10,000 of them, wherever they are in the list, and up to 10 seconds if it has 40,000.

`explain` does nothing until you call it. Then it searches outward from both ends of the edge until the
searches meet, so short loops are quick. Explaining all of 3,000 edges takes 0.02 seconds on that grid,
and 0.2 among the random edges. A loop of a million edges takes about 0.3 seconds. An edge between two
busy nodes can take a pass over the neighbors of one. For `explain`'s sake, the answer holds a copy of
the edges and of their graph, if any were set aside.

Ratios never round, so along a long chain their digits pile up, and time and memory grow with the
square of its length. A ring of 20,000 six-digit rates takes about 7 seconds and 2 GB.

## Releasing your program
If your program has no claims, or only `tested claim`s, its release proves none of this package's.

Once it has any claim to prove, even an unrelated one, its release proves this package's requirements
and the claims of its types again, for the calls that you make and your types of node and relation. It
also proves any claim that those or yours rely on. That takes up to about a minute for each pair of
types, the first time. It works with every relation in the table above.

**It fails if your own relation or node holds a float, or has an `equals` of its own.** The proofs need
`==` to be true of just the values that are the same, so nothing in the package can mend that. There are
two ways round.
- Store each value in one exact form, so that the built-in `==` compares it: a whole number of
  microseconds in an `Offset`, say, or an angle that's already reduced to its circle.
- Write each of your program's claims as a `tested claim`.

## What's proved
These hold for any type of node, and any relation that keeps the laws. The claims are at the top of
each function in labels.stet, sift.stet and known.stet, and proved.stet draws the conclusions from them.

- **An answer.** `solve` always ends, and never panics. It accepts exactly the edges that could all be
  true. The calls in the first table never panic either.
- **Values.** Accepted values satisfy every edge, wherever the anchors are moved. Two nodes that a chain
  of edges joins are related by just what that chain composes to. Nodes in unconnected pieces are
  unrelated.
- **Anchors and pieces.** A piece's first anchor is its node that's mentioned first. Changing an anchor
  alters no implied relation, no piece, and no value in another piece. `pieces` lists each piece once
  and whole, and the pieces and their nodes are in the order of first mention.
- **Known values.** After `set_known` succeeds, each listed node has exactly the value that you gave it,
  and the rest of its piece follows from that, wherever the anchors are moved. Only those pieces rest on
  a known value. Every other value is relative to its anchor, as all are at first. The values still
  satisfy every edge that they did, and no anchor, implied relation or piece changes.
- **Refused known values.** `set_known` always ends. It fails just when a node is unknown or repeated, or
  two values disagree with the edges. Then it gives the position and the problem described above, and
  changes nothing.
- **Loops.** Every reported loop is made of your edges, ends where it starts, and composes to `net`,
  which always changes something. It visits no node twice, and starts by crossing its earliest edge
  forward. For `solve`'s loop, every row of the table on shortcuts is proved too.
- **Culprits.** An edge is named exactly when the rest could all be true, and so exactly when `solve`
  would accept the rest. Each is named once, in order.
- **Sifting.** `sift` always ends, and never panics. It fails just when a trusted position is past the
  end, and gives the first. Otherwise it returns labels exactly when the trusted edges could all be
  true. Every trusted edge is kept, the values satisfy every kept edge, no set-aside edge could be put
  back, and the kept edges between two nodes aren't outvoted, alone or together, unless you trust one. So
  if all the edges agree, all are kept. The nodes, their order, the pieces and the first anchors are those
  of the whole list, and nodes that no chain of kept edges joins are unrelated.
- **Reasons.** `explain` always ends, never panics, and answers for just the set-aside edges. Its loop is
  made of that edge and kept ones, and no such loop is shorter. Its rivals are exactly the untrusted
  kept edges that could have gone instead, in order.
- **Trusted edges that contradict each other.** The loop is made of trusted edges. The culprits are
  exactly those whose removal would let the other trusted edges agree. If there's a culprit, no
  contradictory loop of trusted edges is shorter. The table's rows for no culprit aren't proved of this
  loop. It's only tested that it's the one that `solve` picks.

If a relation breaks a law, much less holds.
- `solve`, `sift` and `explain` still end, and their only panic is the one that says a law is broken.
- `solve` and `sift` check on every call that the values they store satisfy the edges they keep, and
  `sift` that it keeps the trusted ones. Every loop is checked to close, and to change something. It's
  proved that no answer skips those checks.
- Any other answer may be wrong. That includes the culprits, what `value` and `relation` return, even
  for a node whose value you gave, and which known values are said to disagree.

`broken_law` is proved to name a law just when the samples break one, and to name one that they break.

| Relation | What's proved of it |
|-|-|
| `Side` | It keeps the laws, and `then` gives `opposite` when just one of the two is. |
| `Permutation` | It keeps the laws. `then` applies one and then the other, and `of` accepts just the lists that have each position once. |
| `Offset` | It keeps the laws, holds the number that you give it, and adds exactly. |
| `Ratio` | If big's `gcd` is right, it keeps the laws, holds the fraction that you give it, multiplies exactly and stays in lowest terms. |
| `Turn<n>` | `Turn<4>` keeps the laws, and so does the arithmetic that every `Turn<n>` calls, on a circle of any size. |

### Where the proofs stop
- They take it that memory doesn't run out, and that a relation's own calls return. That they return is
  proved for `Side`, `Permutation` and `Turn<4>`. An `Offset` or a `Ratio` can grow too large for any
  memory, so their laws are proved for the calls that do return.
- They take it that `==` is true of just the values that are the same. That leaves out floats, and a
  type with an `equals` of its own.
- They rely on the claims of std and big.
- They don't let you call `solve`, `sift` or `explain` under `must not panic`, which sees their checks
  and refuses them.

### What's only tested
- That big's `gcd` is right, against Euclid's, and so that a ratio's calls never panic.
- That `Turn.new` and a turn's `then` and `inverse` give the right number of steps, and the laws of a
  whole `Turn<n>` for sizes other than 4. Also `Offset.to_int`, and how each relation is printed.
- That a node which no edge mentions is related to itself by no change.
- That with floats, `solve` and `sift` give an answer or that one panic.
- That a program with claims can be released. test/importer_with_claims_releases.sh tries it with
  offsets, and slow/every_relation_releases.sh with each relation, and several types of node.
- That `sift` gives each piece the answer that it would give it alone.
- That the order of the trusted positions makes no difference to `sift`'s answer, and that when they
  contradict each other, it picks the very loop that `solve` does.
- The speed, which is measured. No limit on time is proved. For `Side`, it's proved that `solve` builds
  a spanning forest at most 40 times, but its other passes over the edges, such as those that shorten a
  loop of up to 32, aren't counted. Each of `sift`'s rounds is proved to keep more edges than the last,
  but not that there are few rounds. test/large.stet checks the answers of both, and of `set_known`, on
  a million edges. It also times `sift` with faulty sources, and `explain` on every set-aside edge.

tests/model.tests also compares `solve` with a slow model that tries every walk, in case a claim says
the wrong thing. tests/sift_model.tests checks `sift` by putting edges back and taking them out.
tests/known_model.tests checks `set_known` against the same walks, with several lists and moved anchors.
