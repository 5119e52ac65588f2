# Notes

## Open questions
1. How short must the loop be when no single edge is to blame? The spec says "a short loop". Today it
   can be far from the shortest: a contradictory ring of 1,000 edges is reported whole, even if an
   edge 600 steps away from it contradicts itself. Always finding the shortest would take a search
   from every node, which is hours for a million edges. It could be a separate call.
2. Do long chains of ratios have to be cheap? Every node's exact value is worked out at once, so a
   ring of 20,000 six-digit rates takes 7 seconds and 2 GB, and one of 100,000 would need some 50 GB.
   The alternative is to work values out on demand, which would make each lookup walk the chain.

## Rules that must always hold
1. Values that are accepted satisfy every edge exactly, even when the order of composition matters.
2. A loop that's reported is made of my edges, ends where it starts, visits no node twice, and
   composes to something other than no change. So edges that could all be true are never refused.
3. Two nodes are related exactly when a chain of edges joins them, and then the answer is what every
   such chain composes to.
4. Changing an anchor never alters an implied relation.
5. An edge is named as a culprit exactly when removing it alone makes the rest consistent.
6. If there's a culprit, no contradictory loop in the whole list is shorter than the reported one.
7. A loop of 32 edges or fewer never has a shortcut: no route between two of its nodes is shorter
   than the way along it.

## Other rules
- If there's no culprit, a shorter contradictory loop may lie elsewhere. If the loop also has more
  than 32 edges, all that's promised of its length is that no single edge is a shortcut.
- Where several loops qualify, any may be reported, but the same list always gives the same one.
- A contradiction in one piece refuses the whole list.
- A node exists only if an edge mentions it. Any other node has no value and no anchor, is in no
  piece, and is related only to itself. `set_anchor` fails on it with `UnknownNode`.
- An edge may be repeated, and may join a node to itself. A loop may have just one edge, or two.
- A loop starts with its earliest edge, and crosses that one forward.
- Culprits are in the order of the edges. Pieces, and the nodes in each, are in the order in which the
  edges first mention them.
- A ratio may be negative. A permutation leaves the positions past the end of its list alone, so
  permutations of different sizes can be mixed.
