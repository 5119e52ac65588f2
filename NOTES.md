# Notes

## Rules that must always hold
1. The values satisfy every edge that `solve` accepts or `sift` keeps, exactly, even when the order of
   composition matters. That holds with known values too, so `set_known` refuses those that disagree
   with the edges: with a→b +5, a known as 0 and b as +7, it fails, and names the two positions.
2. A loop that's reported is made of my edges, ends where it starts, visits no node twice, and
   composes to something other than no change. So edges that could all be true are never refused.
3. Two nodes are related exactly when a chain of accepted or kept edges joins them, and then the
   answer is what every such chain composes to.
4. Changing an anchor never alters an implied relation.
5. `solve` names an edge as a culprit exactly when removing it alone makes the rest consistent.
6. If there's a culprit, no contradictory loop in the whole list is shorter than `solve`'s.
7. If `solve`'s loop has 32 edges or fewer, it has no shortcut: no route between two of its nodes is
   shorter than the way along it.
8. `sift` keeps every trusted edge, and sets no edge aside needlessly: each contradicts the kept
   edges, as its loop shows.
9. The edges that `sift` keeps between two nodes, in either direction, are never outvoted, unless I
   trust one of them: removing them all wouldn't let a greater number of set-aside edges be put back
   together. Each copy counts as one edge, so removing a lone edge wouldn't let two be put back.
10. In `sift`, each piece has the same edges set aside, and the same values, as it would have alone.
11. After `set_known` succeeds, each listed node has exactly the value that I gave it, wherever the
    anchors are moved. A `set_known` that fails changes nothing.

## Other rules
- A contradiction in one piece refuses the whole list, in `solve` and among `sift`'s trusted edges.
- A node exists only if an edge mentions it. Any other node has no value and no anchor, is in no
  piece, and is related only to itself. `set_anchor` fails on it with `UnknownNode`.
- An edge may be repeated, and may join a node to itself. A loop may have just one edge, or two.
- A ratio may be negative. A permutation leaves the positions past the end of its list alone, so
  permutations of different sizes can be mixed.
- A trusted position may be repeated. `explain` gives none for a position outside the list, even a
  negative one.
