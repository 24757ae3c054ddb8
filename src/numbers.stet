// Writes exact numbers for people.
import big { Nat }
import ./ratio { Ratio, nat }

// `units` with a decimal point before its last `places` digits.
pub fn decimal_text(units: Nat, places: Size) -> Text {
  require places > 0

  digits = units.decimal().pad_start(places + 1, '0')
  point = digits.size - places
  "{digits[..point]}.{digits[point..]}"
}

// A share without any rounding: "99.5%", or "2/3" if its digits would never end.
pub fn share_text(share: Ratio) -> Text {
  percent = share.mul(Ratio(100)).reduced()
  places = percent.denominator.bit_length()  // Enough for any power of 2 or 5.
  units = percent.mul(Ratio.whole(nat(10).pow(places))).reduced()
  if units.denominator != nat(1) { return share.fraction_text() }

  var text = decimal_text(units.numerator, places)
  while text.ends_with("0") { _ = text.pop() }
  "{text.trim_suffix(".")}%"
}

test "shares are written exactly" {
  expect share_text(Ratio(0)) == "0%"
  expect share_text(Ratio(1)) == "100%"
  expect share_text(Ratio(199, 200)) == "99.5%"
  expect share_text(Ratio(1, 1024)) == "0.09765625%"
  expect share_text(Ratio(4, 6)) == "2/3"
}
