import ./tests/helpers { Drift }

test "sums of floats break the law of grouping, unless they happen to be exact" {
  expect broken_law([0.1, 0.2, 0.3].map(seconds => Drift { seconds })) == :grouping_is_irrelevant
  expect broken_law([1.0, -2.5, 4.0].map(seconds => Drift { seconds })) is none
}

// Taking the larger of two numbers can't be undone, and 0 isn't neutral for a negative one.
data Peak { height: Int }

Peak is Relation {
  fn identity() -> Peak { Peak { height: 0 } }
  fn then(self, next: Peak) -> Peak { Peak { height: max(@height, next.height) } }
  fn inverse(self) -> Peak { self }
}

expect broken_law([Peak { height: 1 }]) == :inverse_undoes
expect broken_law([Peak { height: -1 }]) == :identity_changes_nothing
