// Starts the values from ones that the caller already knows.

part of labels

import ./algebra { undoes }

// Why a list of known values was refused. `position` is one in that list.
pub data BadKnownValue { position: Size, problem: KnownProblem }

pub type KnownProblem =
  | unknown_node
  | repeated_node
  // The edges imply another value, from the piece's first listed node, which is at this position.
  | disagrees_with(Size)

BadKnownValue is Shown {
  fn text(self) -> Text {
    match @problem {
      :unknown_node => "no edge mentions the node at position {@position}"
      :repeated_node => "the node at position {@position} is already in the list"
      :disagrees_with(first) =>
        "the values at positions {first} and {@position} disagree with the edges"
    }
  }
}

// Gives each listed node its value, and the rest of its piece the values that follow from that.
// The list replaces the one before.
pub fn Labels.set_known(edit self, known: [(Node, R)]) fails BadKnownValue {
  claim never panics
  claim terminates
  claim if fails { identical(self, old self) }

  // It fails at the first unknown or repeated node, or else at the first value that disagrees.
  claim if succeeds { @has_each_once(known) }
  claim if fails BadKnownValue { position, problem } {
    if problem is :disagrees_with(first) {
      @has_each_once(known)
        and first < position < known.size
        and @is_first_listed(known, first, known[position].0)
        and if is_lawful<R>() {
          @agree_with_edges(known[..position]) and not @agree(known[first], known[position])
        }
    } else {
      @is_first_bad_node(known, position, problem)
    }
  }

  // Each listed node has its value. proved.stet shows that the rest of its piece follows from it.
  claim if succeeds and is_lawful<R>() {
    every (node, value) in known { @value(node) == value }
  }

  // Just the listed nodes' pieces rest on a known value, whatever the list before had.
  claim if succeeds {
    every node: Node {
      @rests_on_known(node) == any (listed, _) in known { @share_a_piece(listed, node) }
    }
  }

  // No anchor, implied relation or piece changes.
  claim @nodes() == (old self).nodes()
  claim every node: Node { @anchor(node) == (old self).anchor(node) }
  claim every from: Node {
    every to: Node {
      @relation(from, to) == (old self).relation(from, to)
        and @share_a_piece(from, to) == (old self).share_a_piece(from, to)
    }
  }

  // The values still satisfy all the edges that they did.
  claim every edges: List<Edge<Node, R>> {
    if (old self).fits(edges) { @fits(edges) }
  }

  numbers = @numbers_of(known)
  var origins = Map<Size, Origin<R>>()
  for position, (_, value) in known {
    invariant every root, origin in origins {
      origin.position < position
        and @places[numbers[origin.position]].root == root
        and every earlier in 0..origin.position { @places[numbers[earlier]].root != root }
    }

    invariant every done in 0..position {
      origins.get(@places[numbers[done]].root) is some(origin)
        and if is_lawful<R>() {
          origin.value.followed_by(@places[numbers[done]].value) == known[done].1
        }
    }

    place = @places[numbers[position]]
    if origins.get(place.root) is some(origin) {
      // If both values were taken, some edge between their nodes wouldn't be satisfied.
      if origin.value.then(place.value) != value {
        proof if is_lawful<R>() {
          prove every from in known[..position] { @is_given_by(origins, from) }
          one_origin_gives_both(self, origins, known[origin.position], known[position])
          prove every from in known[..position] {
            every to in known[..position] { @agree(from, to) }
          } by {
            one_origin_gives_both(self, origins, from, to)
          }
        }

        fail BadKnownValue { position, problem: :disagrees_with(origin.position) }
      }
    } else {
      proof if is_lawful<R>() { undoes(value, place.value) }
      origins[place.root] = Origin { value: value.then(place.value.inverse()), position }
    }
  }

  @origins = origins
}

// The value of a piece's root, and the position of the known value that it was worked out from.
data Origin<R: Relation> { value: R, position: Size }

// Returns the number of each listed node, or fails at the first that's unknown or repeated.
fn Labels.numbers_of(self, known: [(Node, R)]) -> List<Size> fails BadKnownValue {
  claim if fails BadKnownValue { position, problem } {
    @is_first_bad_node(known, position, problem)
  }

  claim if succeeds {
    @has_each_once(known)
      and result.size == known.size
      and every at, number in result { @numbering.numbers.get(known[at].0) == number }
  }

  var numbers = List<Size>(), seen = Set<Size>()
  for position, (node, _) in known {
    invariant @has_each_once(known[..position]) and numbers.size == position
    invariant every at, number in numbers {
      @numbering.numbers.get(known[at].0) == number and seen.has(number)
    }

    invariant every number in seen { numbers.has(number) }

    number = @numbering.numbers.get(node)
      else fail BadKnownValue { position, problem: :unknown_node }
    if not seen.add(number) { fail BadKnownValue { position, problem: :repeated_node } }
    numbers.push(number)
  }

  numbers
}

// Whether the node's piece has a known value. If not, its value is relative to its anchor, or it
// has none.
pub fn Labels.rests_on_known(self, node: Node) -> Bool {
  claim never panics

  number = @numbering.numbers.get(node) else return false
  @origins.has(@places[number].root)
}

pub spec fn Labels.has_no_known_values(self) -> Bool {
  every node: Node { not @rests_on_known(node) }
}

// Whether the edges mention each listed node, and none is listed twice.
pub spec fn Labels.has_each_once(self, known: [(Node, R)]) -> Bool {
  every last in 0..known.size {
    @nodes().has(known[last].0) and every first in 0..last { known[first].0 != known[last].0 }
  }
}

// Whether the node at that position has that problem, and none before it is unknown or repeated.
pub spec fn Labels.is_first_bad_node(
  self,
  known: [(Node, R)],
  position: Size,
  problem: KnownProblem,
) -> Bool {
  position < known.size and @has_each_once(known[..position]) and match problem {
    :unknown_node => not @nodes().has(known[position].0)
    :repeated_node => any earlier in 0..position { known[earlier].0 == known[position].0 }
    :disagrees_with(_) => false
  }
}

// Whether that position has the first listed node of this node's piece.
pub spec fn Labels.is_first_listed(self, known: [(Node, R)], position: Size, node: Node) -> Bool {
  position < known.size
    and @share_a_piece(known[position].0, node)
    and every earlier in 0..position { not @share_a_piece(known[earlier].0, node) }
}

// Whether one value, followed by the implied relation if there is one, is the other.
pub spec fn Labels.agree(self, from: (Node, R), to: (Node, R)) -> Bool {
  if @relation(from.0, to.0) is some(implied) { from.1.then(implied) == to.1 }
}

pub spec fn Labels.agree_with_edges(self, known: [(Node, R)]) -> Bool {
  every from in known {
    every to in known { @agree(from, to) }
  }
}
