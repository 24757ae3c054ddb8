// Writes exact numbers for people.
part proofs/numbers

import big { Nat }
import ./ratio { Ratio, nat }

// What a reader takes a text such as "12.340" to mean, in units of its last place. It's none unless
// the text has that many places.
pub spec fn read_units(text: [u8], places: Int) -> Int? {
  point = text.size - places - 1
  if places <= 0 or point <= 0 or text[point] != '.' { return none }
  digits = text[..point] + text[point + 1..]
  if every digit in digits { '0' <= digit <= '9' } { value_of_digits(digits, 10) } else { none }
}

// The same for a text such as "12.340%".
pub spec fn read_percent_units(text: [u8], places: Int) -> Int? {
  if text.last() != some('%') { return none }
  read_units(text[..text.size - 1], places)
}

// `units` with a decimal point before its last `places` digits.
pub fn decimal_text(units: Nat, places: Size) -> Text {
  require places > 0
  claim read_units(result, places) == some(units.value())

  plain = units.decimal()
  digits = plain.pad_start(places + 1, '0')
  point = digits.size - places
  proof zeros_add_nothing(places + 1 - plain.char_count(), plain)
  "{digits[..point]}.{digits[point..]}"
}

// A share without any rounding: "99.5%", or "2/3" if its digits would never end.
pub fn share_text(share: Ratio) -> Text {
  percent = share.mul(Ratio(100)).reduced()
  places = percent.denominator.bit_length()  // Enough for any power of 2 or 5.
  units = percent.mul(Ratio.whole(nat(10).pow(places))).reduced()
  if units.denominator != nat(1) { return share.fraction_text() }

  var text = decimal_text(units.numerator, places)
  while text.ends_with("0") { _ = text.pop() }
  "{text.trim_suffix(".")}%"
}

// `share` as a percentage with so many decimal places.
pub fn percent_text(share: Ratio, places: Size, rounding: Round) -> Text {
  claim read_percent_units(result, places) is some(shown)
    and big.is_rounded_quotient(
      shown,
      share.numerator.value() * big.power(10, places + 2),
      share.denominator.value(),
      rounding,
    )

  scaled = share.numerator.mul(nat(10).pow(places + 2)).to_integer()
  units = scaled.div_rounded(share.denominator.to_integer(), rounding)
    else panic("no denominator is zero")
  "{decimal_text(units.magnitude, places)}%"
}

// Whether `rounded` is less than one away from `dividend / divisor`.
pub spec fn is_near(rounded: Int, dividend: Int, divisor: Int) -> Bool {
  -divisor < rounded * divisor - dividend < divisor
}

// Splits `total` in proportion to `parts`. Each result is rounded down, and then those that lost
// most are rounded up instead until the total is reached.
pub fn apportion(total: Size, parts: [Nat]) -> List<Int> {
  require parts.any(part => not part.is_zero())
  claim result.size == parts.size
  claim result.sum() == total

  // No share is off by as much as one.
  claim every at, share in result {
    is_near(share, total * parts[at].value(), parts.sum(part => part.value()))
  }

  var whole = Nat.zero()
  for at, part in parts {
    invariant whole.value() == parts[..at].sum(each => each.value())

    whole = whole.add(part)
  }

  var shares = List<Int>(), lost = List<Nat>()
  for at, part in parts {
    invariant shares.size == at and lost.size == at
    invariant shares.sum() * whole.value() + lost.sum(each => each.value())
      == total * parts[..at].sum(each => each.value())
    invariant every done in 0..at {
      shares[done] * whole.value() + lost[done].value() == total * parts[done].value()
        and lost[done].value() < whole.value()
    }

    division = part.mul(nat(total)).div_rem(whole) else panic("some part isn't zero")
    shares.push(Int(division.quotient.to_u64() else panic("no share is above the total")))
    lost.push(division.remainder)
  }

  for given in shares.sum()..total {
    invariant shares.sum() == given

    // While the total isn't reached, some share that lost something hasn't been rounded up.
    invariant lost.sum(each => each.value()) >= (total - given) * whole.value()
    invariant every at in 0..parts.size {
      is_near(shares[at], total * parts[at].value(), whole.value())
        and (lost[at].value() == 0
          or shares[at] * whole.value() + lost[at].value() == total * parts[at].value())
    }

    var neediest = 0
    for at in 1..lost.size {
      invariant every earlier in 0..at { lost[earlier].value() <= lost[neediest].value() }

      if lost[at].compare(lost[neediest]) > 0 { neediest = at }
    }

    prove lost[neediest].value() > 0
    prove lost[neediest].value() < whole.value()
    shares[neediest] += 1
    lost[neediest] = Nat.zero()
  }

  shares
}
