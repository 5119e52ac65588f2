// What follows from the three laws. A proof cites these for just the values that it needs, since
// the laws themselves would give the prover endless ways to regroup.

import ./relation { Relation, is_lawful, laws_hold }

// In a lawful relation, the proofs' two operations are the real ones.
pub proof fn calls_return<R: Relation>(a: R, b: R) {
  require is_lawful<R>()
  claim a.followed_by(b) == a.then(b) and a.undone() == a.inverse()
}

proof fn keeps_identity<R: Relation>(a: R) {
  require is_lawful<R>()
  claim a.followed_by(R.identity()) == a and R.identity().followed_by(a) == a
  claim a.followed_by(a.undone()) == R.identity() and a.undone().followed_by(a) == R.identity()
}

pub proof fn regroups<R: Relation>(a: R, b: R, c: R) {
  require is_lawful<R>()
  claim a.followed_by(b).followed_by(c) == a.followed_by(b.followed_by(c))

  laws_hold<R>()
}

pub proof fn undoes<R: Relation>(a: R, b: R) {
  require is_lawful<R>()
  claim a.followed_by(R.identity()) == a and R.identity().followed_by(a) == a
  claim a.followed_by(b).followed_by(b.undone()) == a
    and a.followed_by(b.undone()).followed_by(b) == a
  claim b.undone().followed_by(b.followed_by(a)) == a
    and b.followed_by(b.undone().followed_by(a)) == a

  keeps_identity(b)
  regroups(a, b, b.undone())
}

pub proof fn cancels<R: Relation>(a: R, b: R, common: R) {
  require is_lawful<R>()
  claim (a.followed_by(common) == b.followed_by(common)) == (a == b)
  claim (common.followed_by(a) == common.followed_by(b)) == (a == b)

  undoes(a, common)
  undoes(b, common)
}

pub proof fn changes_nothing<R: Relation>(value: R, change: R) {
  require is_lawful<R>()
  claim (value.followed_by(change) == value) == (change == R.identity())

  cancels(change, R.identity(), value)
}

pub proof fn inverts<R: Relation>(a: R) {
  require is_lawful<R>()
  claim a.followed_by(a.undone()) == R.identity() and a.undone().followed_by(a) == R.identity()
  claim a.undone().undone() == a and (a.undone() == R.identity()) == (a == R.identity())
}

pub proof fn inverse_of_both<R: Relation>(a: R, b: R) {
  require is_lawful<R>()
  claim a.followed_by(b).undone() == b.undone().followed_by(a.undone())

  inverts(a)
  inverts(a.followed_by(b))
  undoes(a, b)
  regroups(a.followed_by(b), b.undone(), a.undone())
  cancels(a.followed_by(b).undone(), b.undone().followed_by(a.undone()), a.followed_by(b))
}

// Two changes come to nothing exactly when one undoes the other, whichever comes first.
pub proof fn come_to_nothing<R: Relation>(a: R, b: R) {
  require is_lawful<R>()
  claim (a.followed_by(b) == R.identity()) == (a == b.undone())
  claim (b.followed_by(a) == R.identity()) == (a == b.undone())

  cancels(a, b.undone(), b)
}

// A node's drift is the shift that takes one of its values to another. Across an edge that the
// other values satisfy, it changes by the shift that would mend the edge.
pub proof fn drifts_differ<R: Relation>(
  start: R,
  end: R,
  other_start: R,
  other_end: R,
  relation: R,
) {
  require is_lawful<R>(), other_start.followed_by(relation) == other_end

  spec near = other_start.followed_by(start.undone())
  spec far = other_end.followed_by(end.undone())

  claim near.undone().followed_by(far) == start.followed_by(relation).followed_by(end.undone())
  claim (near == far) == (start.followed_by(relation) == end)

  undoes(other_start, start)
  undoes(other_end, end)
  cancels(near, far, end)
  regroups(near, start, relation)
  regroups(near, start.followed_by(relation), end.undone())
  undoes(start.followed_by(relation).followed_by(end.undone()), near)
  cancels(start.followed_by(relation), end, near)
}
