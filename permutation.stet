// Rearrangements, whose order of composition matters.

pub module

import ./relation { Relation }

// Sends each position to a place of its own. Positions past the end of the list stay put, and the
// list never ends with one that does, so that == compares what two permutations do.
pub type Permutation { images: List<Size> }

pub Permutation is Equal

// Sends position i to images[i]. Returns none unless that has each of its own positions once.
pub fn Permutation.of(images: [Int]) -> Permutation? {
  var is_taken = List.filled(images.size, false)
  for image in images {
    if try is_taken.get(image) { return none }
    is_taken[image] = true
  }

  trimmed(images.map(image => Size(image)))
}

fn trimmed(take images: List<Size>) -> Permutation {
  var size = images.size
  while size > 0 and images[size - 1] == size - 1 { size -= 1 }
  images.truncate(size)
  Permutation { images }
}

// Returns where a position is sent.
pub fn Permutation.apply(self, position: Size) -> Size {
  if position < @images.size { @images[position] } else { position }
}

pub Permutation is Relation {
  fn identity() -> Permutation { Permutation { images: [] } }

  fn then(self, next: Permutation) -> Permutation {
    size = max(@images.size, next.images.size)
    trimmed(List.filled_by(size, position => next.apply(@apply(position))))
  }

  fn inverse(self) -> Permutation {
    var sources = List.filled(@images.size, Size(0))
    for position, image in @images { sources[image] = position }
    Permutation { images: sources }
  }
}

Permutation is Shown {
  fn text(self) -> Text { "{@images}" }
}
