// Fractions as claims speak of them. They share no code with Ratio, whose arithmetic they check.
part proofs/fraction

pub spec data Fraction { above: Int, below: Int } where below > 0

pub spec fn whole(n: Int) -> Fraction { Fraction { above: n, below: 1 } }

// Whether the two are the same number, in whatever terms.
pub spec fn Fraction.is_same(self, other: Fraction) -> Bool {
  opaque
  @above * other.below == other.above * @below
}

pub spec fn Fraction.plus(self, other: Fraction) -> Fraction {
  Fraction { above: @above * other.below + other.above * @below, below: @below * other.below }
}

pub spec fn Fraction.times(self, other: Fraction) -> Fraction {
  Fraction { above: @above * other.above, below: @below * other.below }
}

pub spec fn Fraction.over(self, other: Fraction) -> Fraction {
  require other.above > 0

  Fraction { above: @above * other.below, below: @below * other.above }
}
