// What the tests share. README.md says which kind of test goes in which folder.

import random
import ../labels { Contradiction, Edge, Labels, Sifted, Step, sift, solve }
import ../offset { Offset }
import ../permutation { Permutation }
import ../ratio { Ratio }
import ../relation { Relation }

pub fn accepted<Node: Key + Owned + Copy, R: Relation>(edges: [Edge<Node, R>]) -> Labels<Node, R> {
  :consistent(labels) = solve(edges) else panic("the edges were refused")
  labels
}

pub fn refused<Node: Key + Owned + Copy, R: Relation>(
  edges: [Edge<Node, R>],
) -> Contradiction<Node, R> {
  :contradiction(found) = solve(edges) else panic("the edges were accepted")
  found
}

pub fn sifted<Node: Key + Owned + Copy, R: Relation>(
  edges: [Edge<Node, R>],
  trusted: [Size] = [],
) -> Sifted<Node, R> {
  :sifted(found) = sift(edges, trusted) else panic("the trusted edges were refused")
  found
}

// Gives the relations to edges such as "ab", which goes from a to b.
pub fn lettered<R: Relation>(names: Str, relations: [R]) -> List<Edge<Text, R>> {
  pairs = names.words().list()
  List.filled_by(pairs.size, at => Edge {
    from: pairs[at][..1],
    to: pairs[at][1..],
    relation: relations[at],
  })
}

// Reads edges such as "ab+5", which goes from a to b.
pub fn readings(text: Str) -> List<Edge<Text, Offset>> {
  text.words().map(word => Edge {
    from: word[..1],
    to: word[1..2],
    relation: Offset(word[2..].to_int() else panic("not an offset")),
  })
}

// Returns the values of nodes such as "a b c".
pub fn values(labels: Labels<Text, Offset>, nodes: Str) -> List<Int> {
  nodes.words().map(node => labels.value(node)?.to_int() else panic("a node has no value"))
}

// Writes a loop as "1> 2> 3<", where the last edge is crossed backward.
pub fn crossings<R: Owned>(steps: [Step<Text, R>]) -> Text {
  steps.map(step => "{step.edge}{if step.is_backward { "<" } else { ">" }}").join(" ")
}

pub fn fraction(top: Int, bottom: Int = 1) -> Ratio {
  Ratio.of(top, bottom) else panic("a ratio isn't zero")
}

pub fn sending(images: [Int]) -> Permutation {
  Permutation.of(images) else panic("not a permutation")
}

pub fn any_permutation(edit rng: random.Rng) -> Permutation {
  var images = [0, 1, 2]
  rng.shuffle(edit images)
  sending(images)
}

// Floats round, so their sums depend on how they're grouped, and they don't keep the laws.
pub data Drift { seconds: F64 }

pub Drift is Relation {
  fn identity() -> Drift { Drift { seconds: 0.0 } }
  fn then(self, next: Drift) -> Drift { Drift { seconds: @seconds + next.seconds } }
  fn inverse(self) -> Drift { Drift { seconds: -@seconds } }
}

pub const broken_law_message = "the relation breaks one of its laws: try relation.broken_law"
