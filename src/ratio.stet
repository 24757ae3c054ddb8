// Exact fractions that aren't negative, of any size.
import big { Nat }

// Arithmetic doesn't reduce a Ratio, since that costs far more than the arithmetic does. So compare
// values with `is_below` and `equals`, and not with `==`.
pub data Ratio { numerator: Nat, denominator: Nat } where not denominator.is_zero()

pub fn nat(n: Size) -> Nat {
  claim result.value() == n

  Nat.from_u64(u64(n))
}

pub fn Ratio.new(numerator: Size, denominator: Size = 1) -> Ratio {
  require denominator > 0
  claim result.numerator.value() == numerator and result.denominator.value() == denominator

  Ratio { numerator: nat(numerator), denominator: nat(denominator) }
}

pub fn Ratio.whole(take n: Nat) -> Ratio { Ratio { numerator: n, denominator: nat(1) } }

pub fn Ratio.is_zero(self) -> Bool { @numerator.is_zero() }

pub spec fn is_less(a: Ratio, b: Ratio) -> Bool {
  a.numerator.value() * b.denominator.value() < b.numerator.value() * a.denominator.value()
}

pub fn Ratio.is_below(self, other: Ratio) -> Bool {
  claim result == is_less(self, other)

  @numerator.mul(other.denominator).compare(other.numerator.mul(@denominator)) < 0
}

pub fn Ratio.equals(self, other: Ratio) -> Bool {
  claim result == (not is_less(self, other) and not is_less(other, self))

  @numerator.mul(other.denominator).compare(other.numerator.mul(@denominator)) == 0
}

pub fn Ratio.add(self, other: Ratio) -> Ratio {
  Ratio {
    numerator: @numerator.mul(other.denominator).add(other.numerator.mul(@denominator)),
    denominator: @denominator.mul(other.denominator),
  }
}

pub fn Ratio.mul(self, other: Ratio) -> Ratio {
  Ratio {
    numerator: @numerator.mul(other.numerator),
    denominator: @denominator.mul(other.denominator),
  }
}

pub fn Ratio.div(self, other: Ratio) -> Ratio {
  require not other.is_zero()

  @mul(Ratio { numerator: other.denominator, denominator: other.numerator })
}

// One minus this.
pub fn Ratio.complement(self) -> Ratio {
  require @numerator.compare(@denominator) <= 0
  claim result.numerator.value() + @numerator.value() == @denominator.value()
  claim result.denominator == @denominator

  rest = @denominator.checked_sub(@numerator) else panic("it's at most one")
  Ratio { numerator: rest, denominator: @denominator }
}

// The same value in lowest terms.
pub fn Ratio.reduced(self) -> Ratio {
  common = @numerator.gcd(@denominator)
  Ratio { numerator: quotient(@numerator, common), denominator: quotient(@denominator, common) }
}

pub fn quotient(dividend: Nat, divisor: Nat) -> Nat {
  require not divisor.is_zero()
  claim result.value() == dividend.value() / divisor.value()

  division = dividend.div_rem(divisor) else panic("the divisor isn't zero")
  division.quotient
}

// The smallest whole numbers that are in the same proportion to each other as `ratios`.
pub fn whole_proportions(ratios: [Ratio]) -> List<Nat> {
  require ratios.any(ratio => not ratio.is_zero())

  var multiple = nat(1)
  for ratio in ratios {
    multiple = multiple.mul(quotient(ratio.denominator, multiple.gcd(ratio.denominator)))
  }

  wholes = ratios.map(ratio => ratio.numerator.mul(quotient(multiple, ratio.denominator)))
  var common = Nat.zero()
  for whole in wholes { common = common.gcd(whole) }
  wholes.map(whole => quotient(whole, common))
}

// Reads a number such as "3", "0.25" or "1/3".
pub fn parse(text: Str) -> Ratio? {
  if text.cut('/') is (above, some(below)) {
    denominator = try Nat.parse_decimal(below)
    if denominator.is_zero() { return none }
    return Ratio { numerator: try Nat.parse_decimal(above), denominator }
  }

  (whole, fraction) = text.cut('.')
  places = fraction else ""
  Ratio {
    numerator: try Nat.parse_decimal("{whole}{places}"),
    denominator: nat(10).pow(places.size),
  }
}

// The value in lowest terms, such as "3" or "1/3".
pub fn Ratio.fraction_text(self) -> Text {
  lowest = @reduced()
  if lowest.denominator == nat(1) {
    "{lowest.numerator}"
  } else {
    "{lowest.numerator}/{lowest.denominator}"
  }
}
