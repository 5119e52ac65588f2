#!/bin/sh
# Once a program has any claim, its release proves the package's requirements again, for its own
# types. This releases README.md's first example, with claims of its own.
. test/importer_setup.sh

new_importer
awk '/^```/ { fences += 1; next } fences == 1' "$package/README.md" > src/main.stet
cat >> src/main.stet <<'END'

fn cap(n: Int) -> Int {
  claim result <= 10

  min(n, 10)
}
END

stet release

cat >> src/main.stet <<'END'

fn culprit_count(edges: [Edge<Text, Offset>]) -> Int {
  claim result <= 10

  :contradiction(found) = labels.solve(edges) else return 0
  min(found.culprits.size, 10)
}

fn aside_count(edges: [Edge<Text, Offset>]) -> Int {
  claim if succeeds { result <= 10 }

  :sifted(found) = labels.sift(edges) else return 0
  min(found.set_aside.size, 10)
}
END

stet release
out/main
