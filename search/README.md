# A map of the search
labels.stet and sift.stet number the nodes, hand the graph to the search, and check its answer against
the caller's own edges. solving/ is `solve`'s search, sifting/ is `sift`'s, and neither imports the
other. Each folder's proofs/ has the lemmas of the files beside it, and can be skipped on a first read.

## What both use
| File | What it's for |
|-|-|
| graph.stet | The numbered edges, and a `Move` across one. |
| routes.stet | The words and lemmas about lists of moves. |
| shifts.stet | The *shift* of a value that would satisfy an edge, and how two lists of values drift apart. |
| forest.stet | Spreads values along a spanning forest. If they satisfy every edge, the search is over. |
| ways_back.stet | Why a shortest way back makes a shortest loop, and why each search finds its own. |
| turning.stet | Starts a loop at its earliest edge. |

## solving/
findings.stet is the way in, and calls the others in this order.

| File | What it's for |
|-|-|
| loops.stet | Finds a contradictory loop, and surveys the graph from it. |
| culprits.stet | Finds the culprits. If there's one, loops.stet then finds a shortest loop through it. |
| chords.stet | If there's none, rules out the shortcuts of one edge, once loops.stet has taken the best ones. |
| shortcuts.stet | Rules out every shortcut in a short loop. |

## sifting/
sieve.stet is `sift`'s way in. It makes a first guess, and then improves it in rounds.

| File | What it's for |
|-|-|
| kept.stet | The words that claims use for the kept edges. |
| guess.stet | A value for each node, and the edges that those satisfy. |
| trees.stet | Makes the first guess. |
| tour.stet | Starts a round, by finding the *loose branches*, which hang by one pair of nodes. |
| rounds.stet | Says when the kept edges that a branch hangs by, its *ties*, are outvoted. |
| votes.stet | Has each set-aside edge vote for the shift that would satisfy it. |
| allies.stet | Finds the votes that want the same shift. |
| blocs.stet | Picks a branch whose ties those outvote. |
| swaps.stet | Ends a round, by shifting as many of those branches as it can. |

evidence.stet is `explain`'s way in. It finds the rivals from the last round's tour.

| File | What it's for |
|-|-|
| ways.stet | Each node's neighbors along the kept edges. |
| detours.stet | Finds a shortest way around a set-aside edge. |

## Changing a proof
A program that has claims proves this package's requirements again when it's released, for its own
types of node and relation. A proof that passes here by a long search can give up there, and stop that
release. The steps that are marked "Needed for an importer's release" keep those searches short. Leave
them in, even though `stet prove` passes without them. The comment on each is what keeps `stet prove --prune`
from removing them.

After you change any proof, run slow/every_relation_releases.sh from the package's folder. If it fails,
give the proof that it names another step, and mark that in the same way.
