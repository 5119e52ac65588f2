// What an edge can be labeled with.

pub module

// A change that can be undone, and can be followed by another. In mathematics, these form a group.
// A type of your own has to keep the three laws in `Law` exactly, which arithmetic on floats
// doesn't.
pub trait Relation: Owned + Copy + Equal {
  // Returns the relation that changes nothing.
  identity() -> Self uses nothing

  // Returns the effect of this change and then the next one. The order may matter.
  then(self, next: Self) -> Self uses nothing

  // Returns the change that undoes this one.
  inverse(self) -> Self uses nothing
}

// What the package takes for granted about a relation.
pub type Law = identity_changes_nothing | inverse_undoes | grouping_is_irrelevant

// What the package's proofs ask of a relation.
pub spec fn is_lawful<R: Relation>() -> Bool { always_returns<R>() and keeps_laws<R>() }

// This can't be proved of numbers of any size, since some are too large for any memory.
pub spec fn always_returns<R: Relation>() -> Bool {
  R.identity() returns _ and (every a: R { a.inverse() returns _ }) and every a: R {
    every b: R { a.then(b) returns _ }
  }
}

// Whether every value of R keeps every law, wherever the calls return.
pub spec fn keeps_laws<R: Relation>() -> Bool {
  opaque

  (every a: R { identity_changes_nothing(a) and inverse_undoes(a) }) and every a: R {
    every b: R {
      every c: R { grouping_is_irrelevant(a, b, c) }
    }
  }
}

pub spec fn identity_changes_nothing<R: Relation>(a: R) -> Bool {
  if R.identity() returns unit and a.then(unit) returns right and unit.then(a) returns left {
    right == a and left == a
  }
}

pub spec fn inverse_undoes<R: Relation>(a: R) -> Bool {
  if R.identity() returns unit
      and a.inverse() returns back
      and a.then(back) returns right
      and back.then(a) returns left {
    right == unit and left == unit
  }
}

pub spec fn grouping_is_irrelevant<R: Relation>(a: R, b: R, c: R) -> Bool {
  if a.then(b) returns ab
      and b.then(c) returns bc
      and ab.then(c) returns left
      and a.then(bc) returns right {
    left == right
  }
}

// The laws as plain equations, for a proof to use.
pub proof fn laws_hold<R: Relation>() {
  require is_lawful<R>()
  claim every a: R { a.then(R.identity()) == a and R.identity().then(a) == a } by {
    prove identity_changes_nothing(a)
  }

  claim every a: R {
    a.then(a.inverse()) == R.identity() and a.inverse().then(a) == R.identity()
  } by {
    prove inverse_undoes(a)
  }

  claim every a: R {
    every b: R {
      every c: R { a.then(b).then(c) == a.then(b.then(c)) }
    }
  } by {
    prove grouping_is_irrelevant(a, b, c)
  }
}

// These are `then` and `inverse`, for the proofs of the search. They always have a value and hide
// what's inside, so a proof that holds for one relation holds as readily for any other.
internal spec fn Relation.followed_by(self, next: Self) -> Self {
  opaque

  if @then(next) returns _ { @then(next) } else { self }
}

internal spec fn Relation.undone(self) -> Self {
  opaque

  if @inverse() returns _ { @inverse() } else { self }
}

// Stops a search that has met what the laws rule out. Each caller has to prove that they do.
internal fn law_is_broken<R: Relation>() -> never {
  proved require not is_lawful<R>()

  panic("the relation breaks one of its laws: try relation.broken_law")
}

// Returns a law that the samples break, if there is one. It's for testing a relation of your own,
// and tries every triple of samples.
pub fn broken_law<R: Relation>(samples: [R]) -> Law? {
  claim match result {
    none => every a in samples { keeps_laws_among(a, samples) }
    some(:identity_changes_nothing) => any a in samples { not identity_changes_nothing(a) }
    some(:inverse_undoes) => any a in samples { not inverse_undoes(a) }
    some(:grouping_is_irrelevant) => any a in samples {
      any b in samples {
        any c in samples { not grouping_is_irrelevant(a, b, c) }
      }
    }
  }

  identity = R.identity()
  for a in samples {
    if a.then(identity) != a or identity.then(a) != a { return :identity_changes_nothing }
    if a.then(a.inverse()) != identity or a.inverse().then(a) != identity { return :inverse_undoes }
    for b in samples {
      if samples.any(c => a.then(b).then(c) != a.then(b.then(c))) { return :grouping_is_irrelevant }
    }
  }

  none
}

// Whether `a` keeps every law, with the samples as the other values.
pub spec fn keeps_laws_among<R: Relation>(a: R, samples: [R]) -> Bool {
  identity_changes_nothing(a) and inverse_undoes(a) and every b in samples {
    every c in samples { grouping_is_irrelevant(a, b, c) }
  }
}
