test "shares are written exactly" {
  expect share_text(Ratio(0)) == "0%"
  expect share_text(Ratio(1)) == "100%"
  expect share_text(Ratio(199, 200)) == "99.5%"
  expect share_text(Ratio(1, 1024)) == "0.09765625%"
  expect share_text(Ratio(4, 6)) == "2/3"
}

test "percentages are rounded as asked" {
  expect percent_text(Ratio(2, 3), 4, :floor) == "66.6666%"
  expect percent_text(Ratio(1, 1_000_000_000), 4, :ceiling) == "0.0001%"
  expect percent_text(Ratio(1), 1, :half_up) == "100.0%"
}

expect apportion(100, [nat(1), nat(1), nat(1)]) == [34, 33, 33]
expect apportion(10, [nat(14), nat(27), nat(59)]) == [1, 3, 6]

test "each apportioned share is off by less than one" (total: u16, parts: List<u8>) {
  whole = parts.sum(part => Int(part))
  if whole == 0 { return }
  shares = apportion(total, parts.map(part => nat(part)))
  expect shares.sum() == total
  for at, share in shares {
    expect (share * whole - Int(parts[at]) * total).abs() < whole
  }
}
