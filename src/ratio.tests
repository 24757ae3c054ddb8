fn read(text: Str) -> Text? { parse(text).map(ratio => ratio.fraction_text()) }

test "reads whole numbers, decimals and fractions exactly" {
  expect read("3") == "3"
  expect read("0") == "0"
  expect read("0.25") == "1/4"
  expect read(".5") == "1/2"
  expect read("2/6") == "1/3"
  expect read("0.99999999999999999999") == "99999999999999999999/100000000000000000000"
}

test "refuses anything else" {
  expect read(each("", ".", "-1", "+1", "1e3", "1,5", "1.2.3", "1/0", "1/", "/2", "1/2/3", "0.5/2"))
    is none
}

type Positive = Int where 1 <= it <= 1000

test "arithmetic agrees with small integers" (a: u8, b: Positive, c: Positive, d: Positive) {
  left = Ratio(a, b)
  right = Ratio(c, d)
  expect left.add(right).equals(Ratio(a * d + c * b, b * d))
  expect left.mul(right).equals(Ratio(a * c, b * d))
  expect left.div(right).equals(Ratio(a * d, b * c))
  expect left.is_below(right) == (a * d < c * b)
  expect left.equals(right) == (a * d == c * b)
  expect left.reduced() == Ratio(a / b.gcd(a), b / b.gcd(a))
}

expect whole_proportions([Ratio(2, 3), Ratio(4, 10), Ratio(0), Ratio(2)])
  == [nat(5), nat(3), nat(0), nat(15)]

type Length = Int where 1200 <= it <= 1500

test "long ratios are compared exactly, in whichever bit they differ" (
  above: u8,
  below: u8,
  lengths: (Length, Length),
  bit: u16,
) {
  terms = [lengths.0, lengths.1].map(length => {
    factor = nat(3).pow(length)
    Ratio { numerator: nat(above).mul(factor), denominator: nat(Int(below) + 1).mul(factor) }
  })

  expect not terms[0].is_below(terms[1]) and not terms[1].is_below(terms[0])

  more = Ratio { ..terms[1], numerator: terms[1].numerator.add(nat(1).shl(bit % 2500)) }
  expect terms[0].is_below(more) and not more.is_below(terms[0])
}
