# Notes

## Open questions
None.

## Rules that must always hold
1. Values that are accepted satisfy every edge exactly, even when the order of composition matters.
2. A loop that's reported is made of my edges, ends where it starts, visits no node twice, and
   composes to something other than no change. So edges that could all be true are never refused.
3. Two nodes are related exactly when a chain of edges joins them, and then the answer is what every
   such chain composes to.
4. Changing an anchor never alters an implied relation.
5. An edge is named as a culprit exactly when removing it alone makes the rest consistent.
6. If there's a culprit, no contradictory loop in the whole list is shorter than the reported one.
7. A loop of 32 edges or fewer never has a shortcut: no route between two of its nodes is shorter
   than the way along it.
8. `sift`'s values satisfy every kept edge exactly, and every trusted edge is kept.
9. `sift` sets no edge aside needlessly: each contradicts the kept edges, as its loop shows.
10. No edge that `sift` keeps is outvoted, unless I trust it: removing it wouldn't let two set-aside
    edges be put back together.
11. After `set_known` succeeds, each listed node has exactly the value that I gave it, wherever the
    anchors are moved.
12. A `set_known` that fails changes nothing.
13. The edges that `sift` keeps between two nodes, in either direction, are never outvoted together,
    unless I trust one of them: removing them all wouldn't let a greater number of set-aside edges be
    put back together. Each copy counts as one edge.
14. In `sift`, each piece has the same edges set aside, and the same values, as it would have alone.
15. Known values that disagree with the edges are refused. With a→b +5, a known as 0 and b as +7,
    `set_known` fails, and names the two positions.

Rules 1 and 5 to 7 are about `solve`. In `sift`'s labels, the chains of rule 3 are of kept edges.
Rules 1 and 8 hold with known values too, with no exception.

## Other rules
- If there's no culprit, a shorter contradictory loop may lie elsewhere. If the loop also has more
  than 32 edges, all that's promised of its length is that no single edge is a shortcut.
- Where several loops qualify, any may be reported, but the same list always gives the same one.
- In `solve`, a contradiction in one piece refuses the whole list. So does one among `sift`'s trusted
  edges, which gets the answer that `solve` gives for just those, with positions in the whole list.
- A node exists only if an edge mentions it. Any other node has no value and no anchor, is in no
  piece, and is related only to itself. `set_anchor` fails on it with `UnknownNode`.
- An edge may be repeated, and may join a node to itself. A loop may have just one edge, or two.
- A loop starts with its earliest edge, and crosses that one forward.
- Culprits are in the order of the edges. Pieces, and the nodes in each, are in the order in which the
  edges first mention them.
- A ratio may be negative. A permutation leaves the positions past the end of its list alone, so
  permutations of different sizes can be mixed.
- A trusted position may be repeated. `explain` gives none for a position outside the list, even a
  negative one.
- `set_known` looks through the whole list for an unknown or repeated node before it compares any values.
  So that's the failure that I get, even if a value earlier in the list disagrees with the edges.
