// Limits how often the package goes over the whole graph. This file is only here for its proof.

import ../../../labels { Edge, solve }
import ../../../side { Side }
import ../../forest { Forest }

// Each survey grows a forest, and no list of edges needs more than a few dozen. This has to name a
// relation, since an unknown one could grow forests of its own, so it can't go in proved.stet.
pub fn grows_few_forests(edges: [Edge<Int, Side>]) {
  claim Forest.new.calls.size <= 40

  if solve(edges) is :consistent(labels) { _ = labels.pieces() }
}
