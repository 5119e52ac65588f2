// Shows that two known values agree with the edges exactly when one origin gives both.

part of labels

import ../algebra { calls_return, regroups }

// Whether a known value is the one that its piece's origin gives.
spec fn Labels.is_given_by(self, origins: Map<Size, Origin<R>>, entry: (Node, R)) -> Bool {
  @numbering.numbers.get(entry.0) is some(number)
    and @places.get(number) is some(place)
    and origins.get(place.root) is some(origin)
    and origin.value.followed_by(place.value) == entry.1
}

proof fn one_origin_gives_both<Node: Key + Owned + Copy, R: Relation>(
  labels: Labels<Node, R>,
  origins: Map<Size, Origin<R>>,
  from: (Node, R),
  to: (Node, R),
) {
  require is_lawful<R>(), labels.is_given_by(origins, from)
  claim labels.agree(from, to)
    == (labels.is_given_by(origins, to) or not labels.share_a_piece(from.0, to.0))

  if labels.numbering.numbers.get(from.0) is some(first)
      and labels.numbering.numbers.get(to.0) is some(last)
      and origins.get(labels.places[first].root) is some(origin) {
    (start, end) = (labels.places[first].value, labels.places[last].value)

    // Undoing `start` takes the first value back to the origin, and `end` leads on from there.
    undoes(origin.value, start)
    undoes(from.1, start)
    regroups(from.1, start.undone(), end)

    // `relation` and `agree` make those same steps, with the real `then` and `inverse`.
    calls_return(start, end)
    calls_return(start.undone(), end)

    // `agree` follows the first value by the implied relation.
    calls_return(from.1, start.undone().followed_by(end))

    // From a node to itself, that's no change.
    calls_return(from.1, R.identity())
  }
}
