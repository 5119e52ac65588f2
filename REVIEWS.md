# Reviews

## 2027-01-07, of commit 663e0aa
I found no wrong answer and no panic, and two cases that take minutes where seconds would do. All
times are from `stet build` of a separate program that imports the package.

### Bugs
**1. On a long chain of ratios, reading the values takes minutes if the known node is at the far end.**
A daily index with today's value known has this shape.
- Input: for k from 0 to 19,999, an edge from node k to node k + 1 with the ratio
  (990,000 + 7,919k mod 20,011) / 1,000,000. Call `solve`, then `set_known` with node 20,000 as 100,
  and then `value` once for each node.
- Right: a few seconds. README.md says that long chains of ratios cost the square of their length, and
  gives 7 seconds for 20,000. If a first edge of 1/1 from node 20,000 to itself is added, the same
  values take 1.6 seconds to read. They take 1.5 with node 0 known instead, or with none.
- Seen: `solve` takes 4 seconds, and reading the values takes **142**. With `set_anchor(20_000)` in place
  of `set_known`, it takes 145. A chain of 5,000 takes 3.2, so it grows nearly with the cube.

**2. `sift` takes minutes on a long chain of ratios with rounded cross-checks.**
- Input: let a(k) be 990,001 + 2 × (7,919k mod 10,007). For k from 0 to 19,999, an edge from k to
  k + 1 with the ratio a(k) / 1,000,000, and then, but for the last k, one from k to k + 2 with
  floor(a(k) × a(k + 1) / 1,000,000) / 1,000,000. These are daily rates, and two-day rates cut to six
  digits. Call `sift` on the 39,999 edges, with none trusted.
- Right: about 10 seconds. `solve` takes 5 on this list. With the daily rates trusted, `sift` takes 11,
  sets just as many aside, and gives an answer that would do here too. README.md's costs for ratios
  and for noise are both squares, with 12 seconds for 100,000 noisy edges.
- Seen: **132 seconds**. For 2,500, 5,000 and 10,000 days it takes 1.2, 8.5 and 44.

### For the owner to decide
README.md or NOTES.md names each of these gaps, so I don't count them as bugs. Each could hurt a user.
- **Giving the same readings twice can spoil `sift`'s values, without warning.** Take a grid of 300 by
  300 nodes, row by row, each with an edge to the right and then one down, all +0. With
  `rng = random.new(3)`, for k from 0 to 49, make edge `rng.below(179_400)` 2 to the power k. `sift`
  sets just those 50 aside, and every value is right. Given that list twice over, it sets 3,646 aside,
  of which 3,602 are good, and 34,495 of the 90,000 values are wrong. Setting 100 aside would do.
  README.md warns of wrong edges that back each other up, but not that an edge's own copy does that.
- **Explaining every set-aside edge, as README.md's example does, can take minutes.** Of 100,000
  separate triangles, every 33rd has a wrong edge. `sift` takes 0.1 seconds, and the 3,031 calls of
  `explain` take 305, though each loop has three edges and is its whole piece.
- **Known values that are a little off the edges refuse the whole list.** With a→b +5 and x→y +1, a
  list of x as +9, a as 0 and b as +7 fails at position 2, and x gets no known value either. The ticket
  names no such failure. This is the open question in NOTES.md.
- **With floats, a known value can come back changed.** With a→b 0.1 and b→c 1234.7, and c known as
  0.3, `set_known` succeeds and c's value is 0.2999999999999545. README.md rules floats out, but nothing
  refuses them.
- **Noise can take longer than README.md's 12 seconds for 100,000 edges.** That many readings between
  the same two nodes, nearly all different, take 33.

### What else I tried
- 100,000 random graphs of permutations of mixed sizes, built from known answers, with self-loops,
  repeats and wrong edges. On them: trusted positions shuffled and repeated, trusted contradictions
  against `solve`, and several lists of known values in turn, with moved anchors and failed calls.
- `solve` and `sift` on 300,000 edges in 15 shapes, with 50 to 30,000 wrong, as offsets with distinct or
  tied errors and as sides, and 12 of those shapes as turns and ratios. Offsets, sides and turns took
  9 seconds at most. Ratios took 10 at most, but for a ladder with 3,000 wrong, which took 28.
- The ends of an Int in `Offset`, `Ratio` and `Turn`, empty and odd text as nodes, Int nodes that differ
  only in their high bits, and README.md's three examples.
