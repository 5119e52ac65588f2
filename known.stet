// Starts the values from ones that the caller already knows.

part of labels

// Why a list of known values was refused. `position` is one in that list.
pub data BadKnownValue { position: Size, problem: KnownProblem }

pub type KnownProblem =
  | unknown_node
  | repeated_node
  // The edges imply another value, from the piece's first listed node, which is at this position.
  | disagrees_with(Size)

BadKnownValue is Shown {
  fn text(self) -> Text {
    match @problem {
      :unknown_node => "no edge mentions the node at position {@position}"
      :repeated_node => "the node at position {@position} is already in the list"
      :disagrees_with(first) =>
        "the values at positions {first} and {@position} disagree with the edges"
    }
  }
}

// Gives each listed node its value, and the rest of its piece the values that follow from that.
// The list replaces the one before.
pub fn Labels.set_known(edit self, known: [(Node, R)]) fails BadKnownValue {
  numbers = @numbers_of(known)
  var origins = Map<Size, Origin<R>>()
  for position, (_, value) in known {
    place = @places[numbers[position]]
    if origins.get(place.root) is some(origin) {
      // If both values were taken, some edge between their nodes wouldn't be satisfied.
      if origin.value.then(place.value) != value {
        fail BadKnownValue { position, problem: :disagrees_with(origin.position) }
      }
    } else {
      origins[place.root] = Origin { value: value.then(place.value.inverse()), position }
    }
  }

  @origins = origins
}

// The value of a piece's root, and the position of the known value that it was worked out from.
data Origin<R: Relation> { value: R, position: Size }

// Returns the number of each listed node, or fails at the first that's unknown or repeated.
fn Labels.numbers_of(self, known: [(Node, R)]) -> List<Size> fails BadKnownValue {
  var numbers = List<Size>(), seen = Set<Size>()
  for position, (node, _) in known {
    number = @numbering.numbers.get(node)
      else fail BadKnownValue { position, problem: :unknown_node }
    if not seen.add(number) { fail BadKnownValue { position, problem: :repeated_node } }
    numbers.push(number)
  }

  numbers
}

// Whether the node's piece has a known value. If not, its value is relative to its anchor, or it
// has none.
pub fn Labels.rests_on_known(self, node: Node) -> Bool {
  number = @numbering.numbers.get(node) else return false
  @origins.has(@places[number].root)
}
