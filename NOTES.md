# Notes

## Open questions
- **How short is "a short loop"?** Finding the very shortest can take a search from every node. So
  the loop that's reported is one with no shortcut: no route between two of its nodes is shorter
  than the way along the loop. A shorter contradiction may lie somewhere else.
- **Should the sound pieces get values when another piece has a contradiction?** They don't. The
  edges are accepted or refused as a whole.

## Rules that must always hold
1. Values that are accepted satisfy every edge exactly, even when the order of composition matters.
2. A loop that's reported is made of my edges, ends where it starts, and composes to something other
   than no change. So edges that could all be true are never refused.
3. Two nodes are related exactly when a chain of edges joins them, and then the answer is what every
   such chain composes to.
4. Changing an anchor never alters an implied relation.
5. An edge is named as a culprit exactly when removing it alone makes the rest consistent.
6. If there's a culprit, no contradictory loop in the whole list is shorter than the reported one.

## Other rules
- A node exists only if an edge mentions it. Any other node has no value and no anchor, is in no
  piece, and is related only to itself. `set_anchor` fails on it with `UnknownNode`.
- An edge may be repeated, and may join a node to itself. A loop may have just one edge, or two.
- A loop starts with its earliest edge, and crosses that one forward.
- Culprits are in the order of the edges. Pieces, and the nodes in each, are in the order in which the
  edges first mention them.
- A ratio may be negative. A permutation leaves the positions past the end of its list alone, so
  permutations of different sizes can be mixed.
