# Reviews

## 2027-01-07, of commit 663e0aa
I found no wrong answer and no panic, and two cases that take minutes where seconds would do. All
times are from `stet build` of a separate program that imports the package.

### Bugs
**1. On a long chain of ratios, reading the values takes minutes if the known node is at the far end.**
A daily index with today's value known has this shape.
- Input: for k from 0 to 19,999, an edge from node k to node k + 1 with the ratio
  (990,000 + 7,919k mod 20,011) / 1,000,000. Call `solve`, then `set_known` with node 20,000 as 100,
  and then `value` once for each node.
- Right: a few seconds. README.md says that long chains of ratios cost the square of their length, and
  gives 7 seconds for 20,000. If a first edge of 1/1 from node 20,000 to itself is added, the same
  values take 1.6 seconds to read. They take 1.5 with node 0 known instead, or with none.
- Seen: `solve` takes 4 seconds, and reading the values takes **142**. With `set_anchor(20_000)` in place
  of `set_known`, it takes 145. A chain of 5,000 takes 3.2, so it grows nearly with the cube.

**2. `sift` takes minutes on a long chain of ratios with rounded cross-checks.**
- Input: let a(k) be 990,001 + 2 × (7,919k mod 10,007). For k from 0 to 19,999, an edge from k to
  k + 1 with the ratio a(k) / 1,000,000, and then, but for the last k, one from k to k + 2 with
  floor(a(k) × a(k + 1) / 1,000,000) / 1,000,000. These are daily rates, and two-day rates cut to six
  digits. Call `sift` on the 39,999 edges, with none trusted.
- Right: about 10 seconds. `solve` takes 5 on this list. With the daily rates trusted, `sift` takes 11,
  sets just as many aside, and gives an answer that would do here too. README.md's costs for ratios
  and for noise are both squares, with 12 seconds for 100,000 noisy edges.
- Seen: **132 seconds**. For 2,500, 5,000 and 10,000 days it takes 1.2, 8.5 and 44.

### For the owner to decide
README.md or NOTES.md names each of these gaps, so I don't count them as bugs. Each could hurt a user.
- **Giving the same readings twice can spoil `sift`'s values, without warning.** Take a grid of 300 by
  300 nodes, row by row, each with an edge to the right and then one down, all +0. With
  `rng = random.new(3)`, for k from 0 to 49, make edge `rng.below(179_400)` 2 to the power k. `sift`
  sets just those 50 aside, and every value is right. Given that list twice over, it sets 3,646 aside,
  of which 3,602 are good, and 34,495 of the 90,000 values are wrong. Setting 100 aside would do.
  README.md warns of wrong edges that back each other up, but not that an edge's own copy does that.
- **Explaining every set-aside edge, as README.md's example does, can take minutes.** Of 100,000
  separate triangles, every 33rd has a wrong edge. `sift` takes 0.1 seconds, and the 3,031 calls of
  `explain` take 305, though each loop has three edges and is its whole piece.
- **Known values that are a little off the edges refuse the whole list.** With a→b +5 and x→y +1, a
  list of x as +9, a as 0 and b as +7 fails at position 2, and x gets no known value either. The ticket
  names no such failure. This is the open question in NOTES.md.
- **With floats, a known value can come back changed.** With a→b 0.1 and b→c 1234.7, and c known as
  0.3, `set_known` succeeds and c's value is 0.2999999999999545. README.md rules floats out, but nothing
  refuses them.
- **Noise can take longer than README.md's 12 seconds for 100,000 edges.** That many readings between
  the same two nodes, nearly all different, take 33.

### What else I tried
- 100,000 random graphs of permutations of mixed sizes, built from known answers, with self-loops,
  repeats and wrong edges. On them: trusted positions shuffled and repeated, trusted contradictions
  against `solve`, and several lists of known values in turn, with moved anchors and failed calls.
- `solve` and `sift` on 300,000 edges in 15 shapes, with 50 to 30,000 wrong, as offsets with distinct or
  tied errors and as sides, and 12 of those shapes as turns and ratios. Offsets, sides and turns took
  9 seconds at most. Ratios took 10 at most, but for a ladder with 3,000 wrong, which took 28.
- The ends of an Int in `Offset`, `Ratio` and `Turn`, empty and odd text as nodes, Int nodes that differ
  only in their high bits, and README.md's three examples.

## 2027-01-07, a second review, of commit bfed3ec
I found no wrong answer and no panic, and two new bugs. The code is as it was for the review above, so
that review's two are still open. Times are from `stet build` of a separate program, as before.

### Bugs
**1. A program that uses `Offset` or `Ratio` can't be released once it has a claim of its own,** even one
that has nothing to do with this package.
- Input: run `stet new app tool empty`, delete any src/*.tests, and `stet add` this package as
  acme/labels. Make README.md's first example src/main.stet, add this function, which nothing needs to
  call, and run `stet release`.
  ```stet
  fn cap(n: Int) -> Int {
    claim result <= 10
    min(n, 10)
  }
  ```
- Right: it's released, as it is without `cap`. README.md says that a release proves none of the
  package's claims unless one of mine relies on one, and that even then it just "can take minutes".
- Seen: no release, with or without `--fresh`. It says "deps/acme.labels/labels.stet:168: not proved: its
  proof doesn't get past `Offset.then`, and Stet can't say why". It's the same if `cap` is in a module
  that doesn't import the package. `stet build` still works.
- I also put that claim on a function that calls `solve`, and returns `min(found.culprits.size, 10)`, or 0
  if the edges agree. With `Offset` or `Ratio`, the release fails at labels.stet:139. With `Turn<360>`,
  or with `sift` and `Offset`, it fails at the search's limit on search/proofs/searches_meet.stet:193.
- With `Side` or `Permutation`, that program is released, but it first proves some 60 of the package's
  claims again, in about 35 seconds. With `Side`, `cap` alone has it prove them too.

**2. `sift` takes minutes on 15,000 offsets if one source of readings is faulty.** Three stations read
each item, and the first station's readings are all off, by different amounts.
- Input: for k from 0 to 4,999, an edge from node −1 to node k of k² + 1, then one from −2 to k of 0, and
  then one from −3 to k of 0. Call `sift`, with none trusted.
- Right: under a second. If station −2 or −3 is the faulty one, or the edges from −2 are trusted, it takes
  0.07 seconds, and sets just as many aside. README.md gives 10 seconds for the slowest shape of 300,000
  edges with 30,000 wrong by different amounts, and 12 for 100,000 that are all noise.
- Seen: **86 seconds**, to set 4,999 aside. It takes 1.6 for 1,250 items and 13 for 2,500, so it grows with
  the cube. I stopped it after 500 for 7,500 items. Five or ten stations took 53 and 27 for 5,000.
- A survey with a faulty height for every mark is slow too, wherever those are in the list. Take a grid
  of 100 by 100 nodes, row by row, each with an edge to the right and then one down, all +0. Then add an
  edge of k² + 1 from node −1 to each node k. These 29,800 edges take **268 seconds**. A grid of 70 by 70
  takes 28, or 0.06 with the grid's own edges trusted.

### For the owner to decide
- **An unconnected piece can spoil `sift`'s values in another, without warning.** With `Side`, join each
  pair a < b of nodes 0 to 99, in order, all as same, but for 0→99 and 1→99. `sift` sets just those two
  aside. Now add the same pairs of nodes 100 to 199, with every 100th edge opposite, which alone are
  also sifted exactly. Then node 99 is opposite to the rest: its 2 wrong edges are kept, and its 97 good
  ones are set aside. README.md warns that two wrong edges may back each other up, but not that the
  answer for one piece depends on the others.
- **A node can't be a `Str`,** though a Map's key can, and README.md says that a node can be anything that
  can. The compiler refuses it with a clear message, and `Text` works.

### What else I tried
- Importers released with no claim, or with `must only panic explicitly`, which both work. One importer
  built natively, as JavaScript and as Wasm gave the same answers from `solve`, `sift` and `explain`.
- 480 lists of about 30,000 offsets, in 20 shapes, with rounding, jitter, drift or tied errors, each as it
  is, shuffled, doubled and partly trusted. `sift` took about a second at most.
- How many of `sift`'s values match a known answer, in 7 shapes with 0.1% to 10% of the edges wrong. With
  offsets that are off by different amounts, it never set aside 3% more edges than were wrong. With
  `Side`, 20 wrong edges in a grid of 19,800 made 4,843 of the 10,000 values wrong, which is the gap
  that README.md names.
- 60,000 values from chains of large ratios that share factors, against Python's fractions, since `gcd`
  isn't proved. A rounded table of 300 currencies, `relation` for each link of the chain in the first
  review's bug 1, and 100,000 permutations of 52 in four shapes. None took over 5 seconds.
- Tuples, bytes, optionals, variants and Bools as nodes. Turns of 1, 360 and 2³² steps, and relations of
  my own that hold a Decimal or a Duration, or have their own `equals`.
