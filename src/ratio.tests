fn read(text: Str) -> Text? { parse(text).map(ratio => ratio.fraction_text()) }

test "reads whole numbers, decimals and fractions exactly" {
  expect read("3") == "3"
  expect read("0") == "0"
  expect read("0.25") == "1/4"
  expect read(".5") == "1/2"
  expect read("2/6") == "1/3"
  expect read("0.99999999999999999999") == "99999999999999999999/100000000000000000000"
}

test "refuses anything else" {
  expect read(each("", ".", "-1", "+1", "1e3", "1,5", "1.2.3", "1/0", "1/", "/2", "1/2/3", "0.5/2"))
    is none
}

type Positive = Int where 1 <= it <= 1000

test "arithmetic agrees with small integers" (a: u8, b: Positive, c: Positive, d: Positive) {
  left = Ratio(a, b)
  right = Ratio(c, d)
  expect left.add(right).equals(Ratio(a * d + c * b, b * d))
  expect left.mul(right).equals(Ratio(a * c, b * d))
  expect left.div(right).equals(Ratio(a * d, b * c))
  expect left.is_below(right) == (a * d < c * b)
  expect left.equals(right) == (a * d == c * b)
  expect left.reduced() == Ratio(a / b.gcd(a), b / b.gcd(a))
}

expect whole_proportions([Ratio(2, 3), Ratio(4, 10), Ratio(0), Ratio(2)])
  == [nat(5), nat(3), nat(0), nat(15)]
