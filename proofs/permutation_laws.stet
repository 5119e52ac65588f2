// Shows that permutations keep the laws, from what `then` and `inverse` do to each position.

part of permutation

import ../relation {
  grouping_is_irrelevant, identity_changes_nothing, inverse_undoes, is_lawful, always_returns,
}

pub proof fn permutations_are_lawful() {
  claim is_lawful<Permutation>()

  unit = Permutation.identity()
  prove always_returns<Permutation>()
  prove every a: Permutation { identity_changes_nothing(a) } by {
    equal_if_alike(a.then(unit), a)
    equal_if_alike(unit.then(a), a)
  }

  prove every a: Permutation { inverse_undoes(a) } by {
    equal_if_alike(a.then(a.inverse()), unit)
    equal_if_alike(a.inverse().then(a), unit)
  }

  prove every a: Permutation {
    every b: Permutation {
      every c: Permutation { grouping_is_irrelevant(a, b, c) }
    }
  } by {
    equal_if_alike(a.then(b).then(c), a.then(b.then(c)))
  }
}

proof fn equal_if_alike(a: Permutation, b: Permutation) {
  require every position: Size { a.apply(position) == b.apply(position) }
  claim a == b

  if a.images.size > 0 {
    prove a.apply(a.images.size - 1) == b.apply(a.images.size - 1)
  }

  if b.images.size > 0 {
    prove a.apply(b.images.size - 1) == b.apply(b.images.size - 1)
  }

  prove a.images.size == b.images.size
  prove every position in 0..a.images.size { a.images[position] == b.images[position] } by {
    prove a.apply(position) == b.apply(position)
  }
}

// No position is left out, since there are as many different images as positions.
proof fn sources_rearrange(images: [Size], sources: [Size]) {
  require is_rearrangement(images), sources.size == images.size
  require every position in 0..images.size { sources[images[position]] == position }
  claim every image in 0..sources.size {
    sources[image] < images.size and images[sources[image]] == image
  }

  claim is_rearrangement(sources)

  pigeonhole_in_range(images, image => image, 0, images.size)
}
