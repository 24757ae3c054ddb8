// Exact fractions that aren't negative, of any size.
part proofs/ratio

import big { Nat }
import ./fraction { Fraction }

// Arithmetic doesn't reduce a Ratio, since that costs far more than the arithmetic does. So compare
// values with `is_below` and `equals`, and not with `==`.
pub data Ratio { numerator: Nat, denominator: Nat } where not denominator.is_zero()

pub fn nat(n: Size) -> Nat {
  claim result.value() == n

  Nat.from_u64(u64(n))
}

pub fn Ratio.new(numerator: Size, denominator: Size = 1) -> Ratio {
  require denominator > 0
  claim result.numerator.value() == numerator and result.denominator.value() == denominator

  Ratio { numerator: nat(numerator), denominator: nat(denominator) }
}

pub fn Ratio.whole(take n: Nat) -> Ratio { Ratio { numerator: n, denominator: nat(1) } }

pub spec fn Ratio.value(self) -> Fraction {
  Fraction { above: @numerator.value(), below: @denominator.value() }
}

pub fn Ratio.is_zero(self) -> Bool { @numerator.is_zero() }

pub spec fn is_less(a: Ratio, b: Ratio) -> Bool {
  a.numerator.value() * b.denominator.value() < b.numerator.value() * a.denominator.value()
}

pub spec fn is_equal(a: Ratio, b: Ratio) -> Bool { not is_less(a, b) and not is_less(b, a) }

const leading_bits = 512

// Trying the leading bits takes up to four short products, which are wasted on a near tie, where
// the exact comparison takes two long ones. A product's work grows with the square of its length,
// so at four times the length the waste is at most an eighth. Neither number changes any answer.
const long_bits = 4 * leading_bits

pub fn Ratio.is_below(self, other: Ratio) -> Bool {
  claim result == is_less(self, other)

  // Multiplying two long numbers is slow, and their leading bits nearly always settle it.
  if min(@denominator.bit_length(), other.denominator.bit_length()) > long_bits {
    if @is_plainly_below(other) { return true }
    if other.is_plainly_below(self) { return false }
  }

  @numerator.mul(other.denominator).compare(other.numerator.mul(@denominator)) < 0
}

// Whether it's below the other, whatever follows the leading bits of each.
fn Ratio.is_plainly_below(self, other: Ratio) -> Bool {
  claim if result { is_less(self, other) }

  dropped = max(@denominator.bit_length() - leading_bits, 0)
  other_dropped = max(other.denominator.bit_length() - leading_bits, 0)
  most = @numerator.shr(dropped).add(nat(1)).mul(other.denominator.shr(other_dropped).add(nat(1)))
  least = other.numerator.shr(other_dropped).mul(@denominator.shr(dropped))
  proof leading_bits_settle(
    @value(),
    other.value(),
    big.power(2, dropped),
    big.power(2, other_dropped),
  )
  most.compare(least) <= 0
}

pub fn Ratio.equals(self, other: Ratio) -> Bool {
  claim result == is_equal(self, other)

  @numerator.mul(other.denominator).compare(other.numerator.mul(@denominator)) == 0
}

pub fn Ratio.add(self, other: Ratio) -> Ratio {
  claim result.value() == @value().plus(other.value())

  Ratio {
    numerator: @numerator.mul(other.denominator).add(other.numerator.mul(@denominator)),
    denominator: @denominator.mul(other.denominator),
  }
}

pub fn Ratio.mul(self, other: Ratio) -> Ratio {
  claim result.value() == @value().times(other.value())

  Ratio {
    numerator: @numerator.mul(other.numerator),
    denominator: @denominator.mul(other.denominator),
  }
}

pub fn Ratio.div(self, other: Ratio) -> Ratio {
  require not other.is_zero()
  claim result.value().times(other.value()).is_same(@value())

  @mul(Ratio { numerator: other.denominator, denominator: other.numerator })
}

// One minus this.
pub fn Ratio.complement(self) -> Ratio {
  require @numerator.compare(@denominator) <= 0
  claim result.numerator.value() + @numerator.value() == @denominator.value()
  claim result.denominator == @denominator

  rest = @denominator.checked_sub(@numerator) else panic("it's at most one")
  Ratio { numerator: rest, denominator: @denominator }
}

// The same value in lowest terms.
pub fn Ratio.reduced(self) -> Ratio {
  claim result.value().is_same(@value())

  common = @numerator.gcd(@denominator)
  Ratio { numerator: quotient(@numerator, common), denominator: quotient(@denominator, common) }
}

// Divides a multiple of `divisor`. That's checked here, since the library's `gcd` isn't proved.
pub fn quotient(dividend: Nat, divisor: Nat) -> Nat {
  require not divisor.is_zero()
  claim result.value() == dividend.value() / divisor.value()
  claim result.value() * divisor.value() == dividend.value()

  division = dividend.div_rem(divisor) else panic("the divisor isn't zero")
  if not division.remainder.is_zero() { panic("the divisor leaves no remainder") }
  division.quotient
}

pub spec fn is_scaled(wholes: [Nat], ratios: [Ratio], scale: Fraction) -> Bool {
  scale.above > 0 and wholes.size == ratios.size and every at in 0..ratios.size {
    fraction.whole(wholes[at].value()).is_same(ratios[at].value().times(scale))
  }
}

// The smallest whole numbers that are in the same proportion to each other as `ratios`.
pub fn whole_proportions(ratios: [Ratio]) -> List<Nat> {
  require ratios.any(ratio => not ratio.is_zero())
  claim result.size == ratios.size
  claim any scale: Fraction { is_scaled(result, ratios, scale) }

  var multiple = nat(1)
  for ratio in ratios {
    invariant multiple.value() > 0

    multiple = multiple.mul(quotient(ratio.denominator, multiple.gcd(ratio.denominator)))
  }

  wholes = ratios.map(ratio => ratio.numerator.mul(quotient(multiple, ratio.denominator)))
  var common = Nat.zero()
  for whole in wholes { common = common.gcd(whole) }
  smallest = wholes.map(whole => quotient(whole, common))
  spec scale = Fraction { above: multiple.value(), below: common.value() }
  prove every at in 0..ratios.size {
    fraction.whole(smallest[at].value()).is_same(ratios[at].value().times(scale))
  } by {
    spec factor = quotient(multiple, ratios[at].denominator).value()
    cancels(smallest[at].value(), ratios[at].value(), scale, factor)
  }

  prove is_scaled(smallest, ratios, scale)
  smallest
}

// Reads a number such as "3", "0.25" or "1/3".
pub fn parse(text: Str) -> Ratio? {
  if text.cut('/') is (above, some(below)) {
    denominator = try Nat.parse_decimal(below)
    if denominator.is_zero() { return none }
    return Ratio { numerator: try Nat.parse_decimal(above), denominator }
  }

  (whole, decimals) = text.cut('.')
  places = decimals else ""
  Ratio {
    numerator: try Nat.parse_decimal("{whole}{places}"),
    denominator: nat(10).pow(places.size),
  }
}

// The value in lowest terms, such as "3" or "1/3".
pub fn Ratio.fraction_text(self) -> Text {
  lowest = @reduced()
  if lowest.denominator == nat(1) {
    "{lowest.numerator}"
  } else {
    "{lowest.numerator}/{lowest.denominator}"
  }
}
