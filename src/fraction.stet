// Fractions as claims speak of them. They share no code with Ratio, whose arithmetic they check.

pub spec data Fraction { above: Int, below: Int } where below > 0

pub spec fn whole(n: Int) -> Fraction { Fraction { above: n, below: 1 } }

// Whether the two are the same number, in whatever terms.
pub spec fn Fraction.is_same(self, other: Fraction) -> Bool {
  opaque
  @above * other.below == other.above * @below
}

pub spec fn Fraction.plus(self, other: Fraction) -> Fraction {
  Fraction { above: @above * other.below + other.above * @below, below: @below * other.below }
}

pub spec fn Fraction.times(self, other: Fraction) -> Fraction {
  Fraction { above: @above * other.above, below: @below * other.below }
}

pub proof fn same_is_transitive(a: Fraction, b: Fraction, c: Fraction) {
  claim if a.is_same(b) and b.is_same(c) { a.is_same(c) }
}

pub proof fn plus_keeps_same(a: Fraction, b: Fraction, added: Fraction) {
  require a.is_same(b)
  claim a.plus(added).is_same(b.plus(added))
}

pub proof fn zero_adds_nothing(a: Fraction, zero: Fraction) {
  require zero.above == 0
  claim a.is_same(a.plus(zero))
}

// A running sum stays right if it skips the terms that are zero, and is reduced after the others.
pub proof fn adds_a_term(before: Fraction, expected: Fraction, term: Fraction, after: Fraction) {
  require before.is_same(expected)
  require after.is_same(before.plus(term)) or (term.above == 0 and after == before)
  claim after.is_same(expected.plus(term))

  if term.above == 0 { zero_adds_nothing(before, term) }
  plus_keeps_same(before, expected, term)
  same_is_transitive(after, before.plus(term), expected.plus(term))
}
