#!/bin/sh
# A program whose claims are only tested is released without proving the search again. Its relation
# here holds a float, for which those proofs would fail, and it names every bundled relation too.
. test/importer_setup.sh

new_importer
cat > src/main.stet <<'END'
import acme/labels { Edge }
import acme/labels/offset { Offset }
import acme/labels/permutation { Permutation }
import acme/labels/ratio { Ratio }
import acme/labels/relation { Relation }
import acme/labels/side { Side }
import acme/labels/turn { Turn }

data Drift { seconds: F64 }

Drift is Relation {
  fn identity() -> Drift { Drift { seconds: 0.0 } }
  fn then(self, next: Drift) -> Drift { Drift { seconds: @seconds + next.seconds } }
  fn inverse(self) -> Drift { Drift { seconds: -@seconds } }
}

fn is_refused<R: Relation>(take relation: R?) -> Bool {
  edge = Edge { from: 0, to: 0, relation: relation else panic("that isn't a relation") }
  :sifted(found) = labels.sift([edge]) else return false
  var marks = copy found.labels
  marks.set_known([(0, edge.relation)])
  if marks.value(0) != edge.relation or not marks.rests_on_known(0) { return false }
  labels.solve([edge]) is :contradiction(..) and found.explain(0) is not none
}

fn cap(n: Int) -> Int {
  tested claim result <= 10

  min(n, 10)
}

fn main() -> u8 {
  refusals = [
    is_refused<Drift>(Drift { seconds: 1.0 }),
    is_refused<Offset>(Offset(1)),
    is_refused<Permutation>(Permutation.of([1, 0])),
    is_refused<Ratio>(Ratio.of(3, 2)),
    is_refused<Side>(Side.opposite),
    is_refused<Turn<7>>(Turn<7>.new(1)),
  ]

  if refusals.has(false) { 1 } else { 0 }
}
END

stet release
out/main
