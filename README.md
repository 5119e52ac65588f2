# labels
Many facts come only in relative form: this clock runs five seconds ahead of that one, these two people
are on opposite sides, a dollar buys so many euros. This Stet package takes a list of such facts, and
works out a value for each thing that they mention. If the facts can't all be true, it shows you a short
loop of them that contradicts itself. It can also set the wrong facts aside and use the rest, and start
from values that you already know.

## A first program
Make a program with `stet new clocks tool empty`. In its folder, run `stet add DIR acme/labels`, where
DIR is this package's folder and `acme` is any scope that you like. Then put this in src/main.stet, and
run it with `stet run`. It prints the two lines in the comments.

```stet
import acme/labels { Edge }
import acme/labels/offset { Offset }

fn main() {
  // The tower's clock runs five seconds ahead of the station's, and the school's two behind that.
  var edges: List<Edge<Text, Offset>> = [
    Edge { from: "station", to: "tower", relation: Offset(5) },
    Edge { from: "tower", to: "school", relation: Offset(-2) },
  ]

  report(edges)  // the school is +3 from the station
  edges.push(Edge { from: "station", to: "school", relation: Offset(4) })
  report(edges)  // a loop of 3 edges comes to -1, so remove one of [0, 1, 2]
}

fn report(edges: [Edge<Text, Offset>]) {
  match labels.solve(edges) {
    :consistent(clocks) => if clocks.relation("station", "school") is some(offset) {
      Console.print("the school is {offset} from the station")
    }
    :contradiction(found) => Console.print(
      "a loop of {found.steps.size} edges comes to {found.net}, so remove one of {found.culprits}",
    )
  }
}
```

Each fact is an *edge* between two *nodes*. It says that the value of `from`, followed by `relation`, is
the value of `to`. The answers refer to an edge by its position in your list, counting from 0. A node can
be anything that can be a Map's key, except a `Str`, for which use `Text`. demo/main.stet is a longer
example.

## Relations
All the edges of a list have the same type of relation. These five come with the package.

| Module | Relation | For example |
|-|-|-|
| labels/side | Same or opposite | `Side.opposite` |
| labels/offset | A whole number of any size that's added | `Offset(-5)` |
| labels/ratio | An exact fraction that multiplies | `Ratio.of(3, 2)`, which is none if either is 0 |
| labels/turn | Steps around a circle of n | `Turn<4>.new(1)` |
| labels/permutation | A rearrangement, where order matters | `Permutation.of([1, 2, 0])` |

For one of your own, give a type the `identity`, `then` and `inverse` of the trait `Relation`, in
labels/relation, as the demo does for tiles that turn and flip. It has to keep three laws exactly: the
identity changes nothing, an inverse undoes, and grouping makes no difference. `broken_law(samples)`
tests them. Floats round, so they don't qualify. A relation that breaks a law may cause a panic or a
wrong answer.

## What `solve` returns
If the edges agree, it returns `:consistent(labels)`. A *piece* is a set of nodes that chains of edges
join, and each piece has one *anchor*, which at first is the node that's mentioned first.

| Call | What it does |
|-|-|
| `relation(from, to)` | Returns the relation that the edges imply, or none if the nodes are unrelated. |
| `value(node)` | Returns the relation from the node's anchor to the node, unless its piece has a known value. |
| `anchor(node)` | Returns the anchor of the node's piece. |
| `set_anchor(node)` | Makes the node the anchor of its piece. |
| `pieces()` | Lists the nodes of each piece, all in the order of first mention. |
| `set_known(list)` | Starts the values from [ones that you know](#starting-from-known-values). |
| `rests_on_known(node)` | Says whether the node's piece has a known value. |

If they don't, it returns `:contradiction(found)`.

| Field | What it holds |
|-|-|
| `steps` | A loop. Each step has its `edge`, whether it `is_backward`, and the `from`, `to` and `relation` of that edge as the loop crosses it. |
| `net` | What the loop composes to. |
| `culprits` | Every edge whose removal alone would restore consistency, in order. If it's empty, at least two have to go. |

The loop visits no node twice, and starts by crossing its earliest edge forward. The same list always
gives the same loop. How short it is depends on the culprits, as this table shows. A *shortcut* is a
route between two of the loop's nodes that's shorter than the way along it.

| If there is | And the loop has | Then |
|-|-|-|
| a culprit | any number of edges | No contradictory loop in the whole list is shorter, so it has no shortcut. |
| no culprit | up to 32 edges | It has no shortcut. A shorter contradictory loop may lie elsewhere. |
| no culprit | more than 32 edges | No single edge is a shortcut, but a route of two or more may be, since ruling those out would take a search from each of its nodes. A shorter contradictory loop may lie elsewhere. |

## Setting wrong edges aside
If several edges may be wrong, call `sift(edges, trusted)`. `trusted` is a `List<Size>` of the positions
of edges that have to stay, in any order, and can be left out.

```stet
import acme/labels { Edge }
import acme/labels/offset { Offset }

fn main() {
  readings: List<Edge<Text, Offset>> = [
    Edge { from: "a", to: "b", relation: Offset(9) },  // This is the blunder.
    Edge { from: "a", to: "c", relation: Offset(1) },
    Edge { from: "c", to: "b", relation: Offset(1) },
    Edge { from: "a", to: "d", relation: Offset(5) },
    Edge { from: "d", to: "b", relation: Offset(-3) },
  ]

  match labels.sift(readings, trusted: [1]) {
    :sifted(found) => {
      if found.labels.relation("a", "b") is some(rise) { Console.print("b is {rise} from a") }  // +2
      for position in found.set_aside {
        why = found.explain(position) else continue

        // edge 0 is on a loop that comes to +7, and its rivals are []
        Console.print(
          "edge {position} is on a loop that comes to {why.net}, and its rivals are {why.rivals}",
        )
      }
    }
    :contradiction(found) => Console.print("stop trusting one of {found.culprits}")
  }
}
```

`sift` keeps to these four rules.

- A trusted edge is always kept.
- The kept edges agree, and putting back any one edge would spoil that.
- The kept edges between two nodes, in either direction, aren't *outvoted*, unless you trust one of
  them: removing them all wouldn't let a greater number of set-aside edges be put back together. Each
  copy of a reading counts as one edge, so removing a lone edge wouldn't let two be put back.
- Each piece gets the answer that it would get alone. Its set-aside edges and values depend only on its
  own edges, their order, and which of them you trust.

Many answers may meet those rules, and the same edges with the same trusted ones always get the same
answer. **It needn't set aside the fewest edges possible, and the edges can't always show which of
them is really wrong.** In a lone triangle, any of the three could go. And wrong edges between
different pairs of nodes can't be outvoted if they back each other up, so they may all stay, at the cost
of many good ones. That's common with `Side`, where all errors are alike: 3,000 wrong edges in a grid of
300,000 got 15,000 set aside. A wrong reading that's repeated more often than the good ones can also
outvote them.

In `:sifted(found)`, every position is one in your whole list.

| Part | What it holds |
|-|-|
| `labels` | Labels with all the calls above. Values and relations come from the kept edges alone. The nodes, the pieces, their order and the first anchors come from the whole list. |
| `set_aside` | The positions of the other edges, in rising order. |
| `explain(position)` | Why that edge was set aside, or none if it wasn't. Moving an anchor doesn't change it. |

| Field of `explain`'s answer | What it holds |
|-|-|
| `steps`, `net` | A shortest contradictory loop of that edge and kept ones, in the same form as `solve`'s, and what it composes to. |
| `rivals` | The untrusted kept edges that could have gone in its place, in rising order. They're the ones to measure again, along with the edge itself. |

If the trusted edges contradict each other, `sift` returns the `:contradiction(found)` that `solve`
gives for just those, with positions in your whole list. Before anything else, it fails with
`UnknownEdge { position }` at the first trusted position that's past the end of the list.

## Starting from known values
Give `set_known` a list of nodes, each with its value. It works for any relation, on the labels from
`solve` or `sift`.

```stet
import acme/labels { Edge }
import acme/labels/offset { Offset }

fn main() {
  rises: List<Edge<Text, Offset>> = [
    Edge { from: "gate", to: "church", relation: Offset(5) },
    Edge { from: "church", to: "mill", relation: Offset(-2) },
    Edge { from: "pier", to: "light", relation: Offset(30) },
  ]

  var outcome = labels.solve(rises)
  if edit outcome is :consistent(marks) {
    marks.set_known([("church", Offset(120))])

    // mill is +118 from the sea
    // light is +30 from pier
    for mark in ["mill", "light"] {
      if marks.value(mark) is some(height) and marks.anchor(mark) is some(anchor) {
        base = if marks.rests_on_known(mark) { "the sea" } else { anchor }
        Console.print("{mark} is {height} from {base}")
      }
    }
  }
}
```

- Each listed node has the value that you gave it. Any other node in its piece has the value of the
  piece's first listed node, followed by the implied relation from there.
- In a piece with no listed node, values stay relative to the anchor. `rests_on_known` tells the two
  kinds apart, and is false for a node that no edge mentions.
- Each list replaces the one before, so an empty list makes every value relative again.
- Known values change no anchor, implied relation or piece, and nothing about the set-aside edges.
  Moving an anchor doesn't change a value that rests on a known one.

A call that fails changes nothing. It fails with `BadKnownValue { position, problem }`, where `position`
is in your list, and counts from 0.

| `problem` | What's wrong at that position |
|-|-|
| `:unknown_node` | No edge mentions the node. |
| `:repeated_node` | The node is already in this list, even with the same value. |
| `:disagrees_with(first)` | The edges imply another value, from the piece's first listed node, which is at position `first`. After `sift`, only the kept edges count. |

It reports the first node that's unknown or repeated, and if there's none, the first value that
disagrees. **So several known values in one piece have to agree exactly with its edges,** since values
always satisfy every edge. To see how far off a benchmark is, leave it out, and compare it with `value`.

## What's proved
These hold for any type of node, and any relation that keeps the laws. The claims are at the top of
each function in labels.stet, sift.stet and known.stet, and proved.stet draws the conclusions from them.

- **There's always an answer.** `solve`, `sift`, `explain` and `set_known` always end. Neither they nor
  the other calls on labels ever panic.
- **`solve` accepts exactly the edges that could all be true.** `sift` returns labels exactly when the
  trusted edges could all be true, unless it fails with `UnknownEdge`, which it does just as described.
- **The values are right.** They satisfy every edge that was accepted or kept, wherever the anchors are
  moved. Two nodes that a chain of those edges joins are related by just what that chain composes to,
  and nodes that no such chain joins are unrelated.
- **Anchors and pieces are as described.** Changing an anchor alters no implied relation, no piece, and
  no value in another piece.
- **Every loop is a real contradiction.** It's made of your edges, ends where it starts, and composes to
  `net`, which always changes something. That it visits no node twice, and where it starts, are proved
  too. For `solve`'s loop, so is every row of the table on shortcuts.
- **The culprits are exact.** An edge is named exactly when `solve` would accept the rest.
- **`sift` keeps the first three of its four rules.** So if all the edges agree, all are kept.
- **`explain` answers for just the set-aside edges.** Its loop is made of that edge and kept ones, and
  no such contradictory loop is shorter. Its rivals are exactly the untrusted kept edges that could have
  gone instead.
- **Trusted edges that contradict each other get a loop of trusted edges.** The culprits are exactly
  those whose removal would let the other trusted edges agree. If there's a culprit, no contradictory
  loop of trusted edges is shorter.
- **`set_known` does all that its section says.** That includes just when it fails, which position and
  problem it gives, and that a call that fails changes nothing.

`broken_law` is proved to name a law just when the samples break one, and to name one that they break.

| Relation | What's proved of it |
|-|-|
| `Side` | It keeps the laws, and `then` gives `opposite` when just one of the two is. |
| `Permutation` | It keeps the laws. `then` applies one and then the other, and `of` accepts just the lists that have each position once. |
| `Offset` | It keeps the laws, holds the number that you give it, and adds exactly. |
| `Ratio` | If big's `gcd` is right, it keeps the laws, holds the fraction that you give it, multiplies exactly and stays in lowest terms. |
| `Turn<n>` | `Turn<4>` keeps the laws, and so does the arithmetic that every `Turn<n>` calls, on a circle of any size. |

If a relation breaks a law, much less holds.
- `solve`, `sift` and `explain` still end, and their only panic is the one that says a law is broken.
- `solve` and `sift` check on every call that the values they store satisfy the edges they keep, and
  `sift` that it keeps the trusted ones. Every loop is checked to close, and to change something. It's
  proved that no answer skips those checks.
- Any other answer may be wrong. That includes the culprits, what `value` and `relation` return, even
  for a node whose value you gave, and which known values are said to disagree.

### Where the proofs stop
- They take it that memory doesn't run out, and that a relation's own calls return. That they return is
  proved for `Side`, `Permutation` and `Turn<4>`. An `Offset` or a `Ratio` can grow too large for any
  memory, so their laws are proved for the calls that do return.
- They take it that `==` is true of just the values that are the same. That leaves out floats, and a
  type with an `equals` of its own.
- They rely on the claims of std and big.
- They don't let you call `solve`, `sift` or `explain` under `must not panic`, which sees their checks
  and refuses them.

## What's only tested
- `sift` gives each piece the answer that it would give it alone, and the order of the trusted positions
  makes no difference.
- When the trusted edges contradict each other, `sift` picks the very loop that `solve` does. So the
  table's rows for no culprit are only tested of that loop.
- A node that no edge mentions is related to itself by no change.
- big's `gcd` agrees with Euclid's, and so a ratio's calls never panic.
- `Turn.new` and a turn's `then` and `inverse` give the right number of steps, and a whole `Turn<n>`
  keeps the laws for sizes other than 4. `Offset.to_int` and the printing of each relation are only
  tested too.
- With floats, `solve` and `sift` give an answer, or the panic that says a law is broken.
- A program with claims can be released, with each relation and several types of node.
- The speed is measured, and no limit on time is proved. For `Side`, it's proved that `solve` builds a
  spanning forest at most 40 times, but its other passes over the edges aren't counted. Each of `sift`'s
  rounds is proved to keep more edges than the last, but not that there are few rounds.

In case a claim says the wrong thing, the tests also compare `solve`, `sift` and `set_known` with slow
models, and check the answers on a million edges.

## Speed and limits
`solve` takes linear time. A million offsets take about a second if they agree or have a culprit. With
no culprit, it goes over the edges again for each shortcut that it takes, but only a few dozen times.
Most graphs need a few shortcuts at most, and a million edges that are built to offer thousands take
about 15 seconds. The calls that look up or anchor a node don't search the graph. Nor does `set_known`,
which does about one lookup's arithmetic for each listed node. A list of 100,000 offsets takes about
0.02 seconds, and a million about 0.3.

If the edges agree, `sift` takes as long as `solve`. If not, it goes over them in rounds, and each round
swaps many outvoted edges. These times are for 300,000 offsets, with each wrong one off by a different
amount.

| Wrong edges | A grid | Random edges among 100,000 nodes | The slowest of 15 shapes |
|-|-|-|-|
| 50 | 0.5 s | 0.6 s | 1 s |
| 3,000 | 0.7 s | 1 s | 1.5 s |
| 30,000 | 1.5 s | 2.5 s | 5 s |

Relations can't be sorted or hashed, so the set-aside edges are compared in pairs, and at worst the time
grows with the square of their number, in each round. Edges that are all noise take up to 15 seconds for
100,000 and 60 for 300,000, if they're spread over many nodes. **100,000 noisy offsets between the same
two nodes take up to 35 seconds.** One faulty source of readings, such as a station, takes under half a
second if it has 10,000 of them, wherever they are in the list, and up to 10 seconds if it has 40,000.

`explain` does nothing until you call it. Then it searches outward from both ends of the edge until the
searches meet, so short loops are quick. Explaining all of 3,000 edges takes 0.02 seconds on that grid,
and 0.2 among the random edges. A loop of a million edges takes about 0.3 seconds. An edge between two
busy nodes can take a pass over the neighbors of one. For `explain`'s sake, the answer holds a copy of
the edges and of their graph, if any were set aside.

Ratios never round, so along a long chain their digits pile up, and time and memory grow at least with
the square of its length. These times are for six-digit rates.

- `solve` takes about 7 seconds and 2 GB on a ring of 20,000.
- **On a chain of 20,000, reading every value takes 79 seconds if the far end is the known node,** and
  it's just as slow if the far end is the anchor. It takes 1 second if that node is mentioned first. To
  arrange that, start your list with an edge of 1/1 from the node to itself.
- **`sift` takes 97 seconds on 20,000 daily rates with rounded two-day cross-checks,** or 12 if you trust
  the daily rates. With none trusted, it depends a lot on the rates: another list of that size hadn't
  finished after eight minutes.

## Releasing your program
If your program has no claims, or only `tested claim`s, its release proves none of this package's.

Once it has any claim to prove, even an unrelated one, its release proves this package's requirements
and the claims of its types again, for the calls that you make and your types of node and relation. It
also proves any claim that those or yours rely on. That takes up to about a minute for each pair of
types, the first time. It works with every relation in the table above.

**It fails if your own relation or node holds a float, or has an `equals` of its own.** The proofs need
`==` to be true of just the values that are the same, so nothing in the package can mend that. There are
two ways round.
- Store each value in one exact form, so that the built-in `==` compares it: a whole number of
  microseconds in an `Offset`, say, or an angle that's already reduced to its circle.
- Write each of your program's claims as a `tested claim`.

## Working on the package
search/README.md is a map of the search, and says what to run after you change a proof. NOTES.md has
the rules that must always hold.

| Where | What's there | What runs it |
|-|-|-|
| beside each module | The module's own tests. | `stet test` |
| tests/ | Tests of the package as a whole, the slow models, and the helpers that all tests share. | `stet test` |
| test/ | Scripts, which release programs that import the package, and run the largest inputs. | `stet test --scripts` |
| slow/ | Scripts that take minutes. | You do, by hand. |
