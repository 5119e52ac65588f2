# labels
Turns edges that state relative facts, such as same or opposite, offsets or ratios, into node values,
or returns a short loop that contradicts itself.

Add it to a program with `stet add DIR acme/labels`, where DIR is this folder and `acme` is any scope
that you like.

```stet
import acme/labels { Edge }
import acme/labels/offset { Offset }

fn main() {
  // The tower's clock runs five seconds ahead of the station's, and the school's two behind that.
  var edges: List<Edge<Text, Offset>> = [
    Edge { from: "station", to: "tower", relation: Offset(5) },
    Edge { from: "tower", to: "school", relation: Offset(-2) },
  ]

  report(edges)  // the school is +3 from the station
  edges.push(Edge { from: "station", to: "school", relation: Offset(4) })
  report(edges)  // a loop of 3 edges comes to -1, so remove one of [0, 1, 2]
}

fn report(edges: [Edge<Text, Offset>]) {
  match labels.solve(edges) {
    :consistent(clocks) => if clocks.relation("station", "school") is some(offset) {
      Console.print("the school is {offset} from the station")
    }
    :contradiction(found) => Console.print(
      "a loop of {found.steps.size} edges comes to {found.net}, so remove one of {found.culprits}",
    )
  }
}
```

An edge says that the value of `from`, followed by `relation`, is the value of `to`. A node can be
anything that can be a Map's key. An edge is known by its position in your list. demo/main.stet is a
longer example.

## What `solve` returns
If the edges agree, it returns `:consistent(labels)`. A *piece* is a set of nodes that chains of edges
join, and each piece has one *anchor*, which at first is the node that's mentioned first.

| Call | What it does |
|-|-|
| `relation(from, to)` | Returns the relation that the edges imply, or none if the nodes are unrelated. |
| `value(node)` | Returns the relation from the node's anchor to the node. |
| `anchor(node)` | Returns the anchor of the node's piece. |
| `set_anchor(node)` | Makes the node the anchor of its piece. |
| `pieces()` | Lists the nodes of each piece. |

If they don't, it returns `:contradiction(found)`.

| Field | What it holds |
|-|-|
| `steps` | A loop. Each step has its `edge`, whether it `is_backward`, and the `from`, `to` and `relation` of that edge as the loop crosses it. |
| `net` | What the loop composes to. |
| `culprits` | Every edge whose removal alone would restore consistency. If it's empty, at least two have to go. |

The loop visits no node twice, and the same list always gives the same loop. A *shortcut* is a route
between two of its nodes that's shorter than the way along it.

| If there is | And the loop has | Then |
|-|-|-|
| a culprit | any number of edges | No contradictory loop in the whole list is shorter, so it has no shortcut. |
| no culprit | up to 32 edges | It has no shortcut. A shorter contradictory loop may lie elsewhere. |
| no culprit | more than 32 edges | No single edge is a shortcut, but a route of two or more may be, since ruling those out would take a search from each of its nodes. A shorter contradictory loop may lie elsewhere. |

## Relations
| Module | Relation | For example |
|-|-|-|
| labels/side | Same or opposite | `Side.opposite` |
| labels/offset | A whole number of any size that's added | `Offset(-5)` |
| labels/ratio | An exact fraction that multiplies | `Ratio.of(3, 2)`, which is none if either is 0 |
| labels/turn | Steps around a circle of n | `Turn<4>.new(1)` |
| labels/permutation | A rearrangement, where order matters | `Permutation.of([1, 2, 0])` |

For one of your own, give a type the `identity`, `then` and `inverse` of the trait `Relation`, in
labels/relation, as the demo does for tiles that turn and flip. It has to keep three laws exactly: the
identity changes nothing, an inverse undoes, and grouping makes no difference. `broken_law(samples)`
tests them. Floats round, so they don't qualify. With a relation that breaks a law, `solve` may panic
or give wrong answers.

## Speed
`solve` takes linear time. A million offsets take about a second if they agree or have a culprit. With
no culprit, it goes over the edges again for each shortcut that it takes, but only a few dozen times.
Most graphs need a few shortcuts at most, and a million edges that are built to offer thousands take
about 15 seconds. The calls that look up or anchor a node don't search the graph.

Ratios never round, so along a long chain their digits pile up, and time and memory grow with the
square of its length. A ring of 20,000 six-digit rates takes about 7 seconds and 2 GB.

## What's proved
These hold for any type of node, and any relation that keeps the laws. The claims are at the top of
each function in labels.stet, and proved.stet draws the conclusions from them.

- **An answer.** `solve` always ends, and never panics. It accepts exactly the edges that could all be
  true. The calls in the first table never panic either.
- **Values.** Accepted values satisfy every edge, wherever the anchors are moved. Two nodes that a chain
  of edges joins are related by just what that chain composes to. Nodes in unconnected pieces are
  unrelated.
- **Anchors and pieces.** A piece's first anchor is its node that's mentioned first. Changing an anchor
  alters no implied relation, no piece, and no value in another piece. `pieces` lists each piece once
  and whole, and the pieces and their nodes are in the order of first mention.
- **The loop.** It's made of your edges, ends where it starts, and composes to `net`, which is never
  no change. At any length it visits no node twice, and starts by crossing its earliest edge forward.
  Every row of the table on its length is proved too.
- **Culprits.** An edge is named exactly when the rest could all be true, and so exactly when `solve`
  would accept the rest. Each is named once, in order.

If a relation breaks a law, `solve` still ends, and its only panic is the one that says so. Every call
checks the values that it stores against each edge, and checks that a loop closes and composes to
something other than no change. It's proved that no answer skips those checks. But the culprits may
then be wrong, and so may what `value` and `relation` work out from the stored values.
`broken_law` is proved to name a law only if the samples break it, and to miss none that they do.

| Relation | What's proved of it |
|-|-|
| `Side` | It keeps the laws, and `then` gives `opposite` when just one of the two is. |
| `Permutation` | It keeps the laws. `then` applies one and then the other, and `of` accepts just the lists that have each position once. |
| `Offset` | It keeps the laws, holds the number that you give it, and adds exactly. |
| `Ratio` | If big's `gcd` is right, it keeps the laws, holds the fraction that you give it, multiplies exactly and stays in lowest terms. |
| `Turn<n>` | `Turn<4>` keeps the laws, and so does the arithmetic that every `Turn<n>` calls, on a circle of any size. |

### Where the proofs stop
- They take it that memory doesn't run out, and that a relation's own calls return. That they return is
  proved for `Side`, `Permutation` and `Turn<4>`. An `Offset` or a `Ratio` can grow too large for any
  memory, so their laws are proved for the calls that do return.
- They take it that `==` is true of just the values that are the same. That leaves out floats, and a
  type with an `equals` of its own.
- They rely on the claims of std and big. If a claim of your own relies on one of this package's, your
  release proves that again for your types, which can take minutes. Otherwise it proves none of them.
- They don't let you call `solve` under `must not panic`, which sees its checks and refuses it.

### What's only tested
- That big's `gcd` is right, against Euclid's, and so that a ratio's calls never panic.
- That `Turn.new` and a turn's `then` and `inverse` give the right number of steps, and the laws of a
  whole `Turn<n>` for sizes other than 4. Also `Offset.to_int`, and how each relation is printed.
- That a node which no edge mentions is related to itself by no change.
- That with floats, `solve` gives an answer or that one panic.
- The speed, which is measured. All that's proved of it is that `solve` searches outward over the
  whole graph at most 40 times, and that's proved for `Side`. test/large.stet checks the answers on a
  million edges.

tests/model.tests also compares `solve` with a slow model that tries every walk, in case a claim says
the wrong thing.
