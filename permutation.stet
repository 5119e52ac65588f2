// Rearrangements, whose order of composition matters.

pub module

part proofs/permutation_laws

import ./relation { Relation }

// Sends each position to a place of its own. Positions past the end of the list stay put, and the
// list never ends with one that does, so that == compares what two permutations do.
pub type Permutation { images: List<Size> }
  claim is_rearrangement(@images)
  claim @images.size == 0 or @images[@images.size - 1] != @images.size - 1

pub Permutation is Equal

// Sends position i to images[i]. Returns none unless that has each of its own positions once.
pub fn Permutation.of(images: [Int]) -> Permutation? {
  claim never panics
  claim (result is not none) == is_rearrangement(images)
  claim if result is some(made) {
    every position, image in images { made.apply(position) == image }
  }

  var is_taken = List.filled(images.size, false)
  for at, image in images {
    invariant every earlier in 0..at {
      0 <= images[earlier] < images.size and is_taken[images[earlier]]
    }

    invariant every last in 0..at {
      every first in 0..last { images[first] != images[last] }
    }

    if try is_taken.get(image) { return none }
    is_taken[image] = true
  }

  trimmed(images.map(image => Size(image)))
}

// Whether a list has each of its own positions once.
pub spec fn is_rearrangement(images: [Int]) -> Bool {
  every last in 0..images.size {
    0 <= images[last] < images.size and every first in 0..last { images[first] != images[last] }
  }
}

fn trimmed(take images: List<Size>) -> Permutation {
  proved require is_rearrangement(images)
  claim every position: Size {
    result.apply(position) == (images.get(position) else position)
  }

  var size = images.size
  while size > 0 and images[size - 1] == size - 1 { size -= 1 }

  images.truncate(size)
  Permutation { images }
}

// Returns where a position is sent.
pub fn Permutation.apply(self, position: Size) -> Size {
  if position < @images.size { @images[position] } else { position }
}

pub Permutation is Relation {
  fn identity() -> Permutation { Permutation { images: [] } }

  fn then(self, next: Permutation) -> Permutation {
    claim every position: Size { result.apply(position) == next.apply(@apply(position)) }
    claim never panics
    claim terminates

    size = max(@images.size, next.images.size)
    trimmed(List.filled_by(size, position => next.apply(@apply(position))))
  }

  fn inverse(self) -> Permutation {
    claim every position: Size {
      result.apply(@apply(position)) == position and @apply(result.apply(position)) == position
    }

    claim never panics
    claim terminates

    var sources = List.filled(@images.size, Size(0))
    for position, image in @images { sources[image] = position }

    proof sources_rearrange(@images, sources)
    Permutation { images: sources }
  }
}

Permutation is Shown {
  fn text(self) -> Text { "{@images}" }
}
