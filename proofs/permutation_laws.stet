// Shows that permutations keep the laws, from what `then` and `inverse` do to each position.

part of permutation

import ../relation { grouping_is_irrelevant, is_lawful }

pub proof fn permutations_are_lawful() {
  claim is_lawful<Permutation>()

  // In each law, both sides send every position to the same place. Only this one needs telling.
  prove every a: Permutation {
    every b: Permutation {
      every c: Permutation { grouping_is_irrelevant(a, b, c) }
    }
  } by {
    equal_if_alike(a.then(b).then(c), a.then(b.then(c)))
  }
}

proof fn equal_if_alike(a: Permutation, b: Permutation) {
  require every position: Size { a.apply(position) == b.apply(position) }
  claim a == b
}

// No position is left out, since there are as many different images as positions.
proof fn sources_rearrange(images: [Size], sources: [Size]) {
  require is_rearrangement(images), sources.size == images.size
  require every position in 0..images.size { sources[images[position]] == position }
  claim every image in 0..sources.size {
    sources[image] < images.size and images[sources[image]] == image
  }

  claim is_rearrangement(sources)

  pigeonhole_in_range(images, image => image, 0, images.size)
}
