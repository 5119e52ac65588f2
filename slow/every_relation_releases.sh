#!/bin/sh
# Releases a program with claims that makes every call, for each relation and several types of node.
# It takes about five minutes. search/README.md says when to run it, and why.
. test/importer_setup.sh

# Takes a module, its relation's type, one such relation, a type of node, and one such node.
release_with() {
  new_importer
  cat > src/main.stet <<END
import acme/labels { Edge }
import acme/labels/$1 { ${2%%<*} }

fn culprit_count(edges: [Edge<$4, $2>]) -> Int {
  claim result <= 10

  :contradiction(found) = labels.solve(edges) else return 0
  min(found.culprits.size, 10)
}

fn aside_count(edge: Edge<$4, $2>) -> Int {
  claim if succeeds { result <= 10 }

  :sifted(found) = labels.sift([edge]) else return 0
  var marks = copy found.labels
  marks.set_known([(edge.from, edge.relation)])
  marks.set_anchor(edge.to)
  answers = [
    marks.pieces().size == 1,
    marks.anchor(edge.from) == edge.to,
    marks.rests_on_known(edge.to),
    marks.value(edge.to) == edge.relation,
    marks.relation(edge.from, edge.to) is not none,
    found.explain(0) is not none,
  ]

  if answers.has(false) { 0 } else { min(found.set_aside.size, 10) }
}

fn main() -> u8 {
  edge: Edge<$4, $2> = Edge { from: $5, to: $5, relation: $3 }
  if culprit_count([edge]) == 1 and aside_count(edge) == 1 { 0 } else { 1 }
}
END

  stet release --fresh
  out/main
}

release_with offset Offset 'Offset(1)' Int 0
release_with ratio Ratio 'Ratio.of(3, 2) else panic("not a ratio")' Text '"a"'
release_with ratio Ratio 'Ratio.of(3, 2) else panic("not a ratio")' Int 0
release_with side Side 'Side.opposite' '(Int, Text)' '(0, "a")'
release_with turn 'Turn<360>' 'Turn<360>.new(1)' Int 0
release_with turn 'Turn<4>' 'Turn<4>.new(1)' u8 0
release_with permutation Permutation 'Permutation.of([1, 0]) else panic("not one")' Text '"a"'
