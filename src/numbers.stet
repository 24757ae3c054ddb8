// Writes exact numbers for people.
import big { Nat }
import ./ratio { Ratio, nat }

// `units` with a decimal point before its last `places` digits.
pub fn decimal_text(units: Nat, places: Size) -> Text {
  require places > 0

  digits = units.decimal().pad_start(places + 1, '0')
  point = digits.size - places
  "{digits[..point]}.{digits[point..]}"
}

// A share without any rounding: "99.5%", or "2/3" if its digits would never end.
pub fn share_text(share: Ratio) -> Text {
  percent = share.mul(Ratio(100)).reduced()
  places = percent.denominator.bit_length()  // Enough for any power of 2 or 5.
  units = percent.mul(Ratio.whole(nat(10).pow(places))).reduced()
  if units.denominator != nat(1) { return share.fraction_text() }

  var text = decimal_text(units.numerator, places)
  while text.ends_with("0") { _ = text.pop() }
  "{text.trim_suffix(".")}%"
}

// `share` as a percentage with so many decimal places.
pub fn percent_text(share: Ratio, places: Size, rounding: Round) -> Text {
  scaled = share.numerator.mul(nat(10).pow(places + 2)).to_integer()
  units = scaled.div_rounded(share.denominator.to_integer(), rounding)
    else panic("no denominator is zero")
  "{decimal_text(units.magnitude, places)}%"
}

// Splits `total` in proportion to `parts`. Each result is rounded down, and then those that lost
// most are rounded up instead until the total is reached.
pub fn apportion(total: Size, parts: [Nat]) -> List<Int> {
  require parts.any(part => not part.is_zero())
  claim result.size == parts.size
  claim result.sum() == total

  var whole = Nat.zero()
  for at, part in parts {
    invariant whole.value() == parts[..at].sum(each => each.value())

    whole = whole.add(part)
  }

  var shares = List<Int>(), lost = List<Nat>()
  for at, part in parts {
    invariant shares.sum() * whole.value() <= total * parts[..at].sum(each => each.value())

    division = part.mul(nat(total)).div_rem(whole) else panic("some part isn't zero")
    shares.push(Int(division.quotient.to_u64() else panic("no share is above the total")))
    lost.push(division.remainder)
  }

  for given in shares.sum()..total {
    invariant shares.sum() == given

    var neediest = 0
    for at in 1..lost.size {
      if lost[at].compare(lost[neediest]) > 0 { neediest = at }
    }

    shares[neediest] += 1
    lost[neediest] = Nat.zero()
  }

  shares
}
