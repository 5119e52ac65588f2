// What an edge can be labeled with.

pub module

// A change that can be undone, and can be followed by another. In mathematics, these form a group.
// A type of your own has to keep the three laws in `Law` exactly, which arithmetic on floats
// doesn't.
pub trait Relation: Owned + Copy + Equal {
  // Returns the relation that changes nothing.
  identity() -> Self uses nothing

  // Returns the effect of this change and then the next one. The order may matter.
  then(self, next: Self) -> Self uses nothing

  // Returns the change that undoes this one.
  inverse(self) -> Self uses nothing
}

// What the package takes for granted about a relation.
pub type Law = identity_changes_nothing | inverse_undoes | grouping_is_irrelevant

// Whether every value of R keeps every law.
pub spec fn is_lawful<R: Relation>() -> Bool {
  (every a: R { a.then(R.identity()) == a and R.identity().then(a) == a })
    and (every a: R {
      a.then(a.inverse()) == R.identity() and a.inverse().then(a) == R.identity()
    })
    and every a: R {
      every b: R {
        every c: R { a.then(b).then(c) == a.then(b.then(c)) }
      }
    }
}

// Returns a law that the samples break, if there is one. It's for testing a relation of your own,
// and tries every triple of samples.
pub fn broken_law<R: Relation>(samples: [R]) -> Law? {
  identity = R.identity()
  for a in samples {
    if a.then(identity) != a or identity.then(a) != a { return :identity_changes_nothing }
    if a.then(a.inverse()) != identity or a.inverse().then(a) != identity { return :inverse_undoes }
    for b in samples {
      if samples.any(c => a.then(b).then(c) != a.then(b.then(c))) { return :grouping_is_irrelevant }
    }
  }

  none
}
