// What follows from the three laws. A proof cites these for just the values that it needs, since
// the laws themselves would give the prover endless ways to regroup.

import ./relation { Relation, is_lawful, laws_hold }

pub proof fn regroups<R: Relation>(a: R, b: R, c: R) {
  require is_lawful<R>()
  claim a.then(b).then(c) == a.then(b.then(c))

  laws_hold<R>()
}

pub proof fn undoes<R: Relation>(a: R, b: R) {
  require is_lawful<R>()
  claim a.then(R.identity()) == a and R.identity().then(a) == a
  claim a.then(b).then(b.inverse()) == a and a.then(b.inverse()).then(b) == a
  claim b.inverse().then(b.then(a)) == a and b.then(b.inverse().then(a)) == a

  laws_hold<R>()
  regroups(b.inverse(), b, a)
  regroups(b, b.inverse(), a)
}

pub proof fn cancels<R: Relation>(a: R, b: R, common: R) {
  require is_lawful<R>()
  claim (a.then(common) == b.then(common)) == (a == b)
  claim (common.then(a) == common.then(b)) == (a == b)

  undoes(a, common)
  undoes(b, common)
}

pub proof fn changes_nothing<R: Relation>(value: R, change: R) {
  require is_lawful<R>()
  claim (value.then(change) == value) == (change == R.identity())

  undoes(value, value)
  cancels(change, R.identity(), value)
}

pub proof fn inverts<R: Relation>(a: R) {
  require is_lawful<R>()
  claim a.then(a.inverse()) == R.identity() and a.inverse().then(a) == R.identity()
  claim a.inverse().inverse() == a and (a.inverse() == R.identity()) == (a == R.identity())

  laws_hold<R>()
  cancels(a.inverse().inverse(), a, a.inverse())
}

pub proof fn inverse_of_both<R: Relation>(a: R, b: R) {
  require is_lawful<R>()
  claim a.then(b).inverse() == b.inverse().then(a.inverse())

  inverts(a)
  inverts(a.then(b))
  undoes(a, b)
  regroups(a.then(b), b.inverse(), a.inverse())
  cancels(a.then(b).inverse(), b.inverse().then(a.inverse()), a.then(b))
}

// Two changes come to nothing exactly when one undoes the other, whichever comes first.
pub proof fn come_to_nothing<R: Relation>(a: R, b: R) {
  require is_lawful<R>()
  claim (a.then(b) == R.identity()) == (a == b.inverse())
  claim (b.then(a) == R.identity()) == (a == b.inverse())

  inverts(b)
  cancels(a, b.inverse(), b)
}
