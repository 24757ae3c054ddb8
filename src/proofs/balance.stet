// Why balance doesn't depend on the unit that departures are counted in.
part of routing

pub proof fn scaling_keeps_balance(
  before: [Fraction],
  after: [Fraction],
  scale: Fraction,
  shares: [List<Ratio>],
) {
  require balances(before, shares), after.size == before.size
  require every at in 0..after.size { after[at].is_same(before[at].times(scale)) }
  claim balances(after, shares)

  prove every to in 0..shares.size {
    inflow(after, shares, to, shares.size).is_same(after[to])
  } by {
    spec arriving = inflow(before, shares, to, shares.size)
    inflow_is_scaled(before, after, scale, shares, to, shares.size)
    fraction.times_keeps_same(arriving, before[to], scale)
  }
}

proof fn inflow_is_scaled(
  before: [Fraction],
  after: [Fraction],
  scale: Fraction,
  shares: [List<Ratio>],
  to: Int,
  count: Int,
) {
  require after.size == before.size
  require every at in 0..after.size { after[at].is_same(before[at].times(scale)) }
  claim inflow(after, shares, to, count).is_same(inflow(before, shares, to, count).times(scale))

  from = count - 1
  if 0 <= from < after.size and shares.get(from) is some(row) and row.get(to) is some(share) {
    inflow_is_scaled(before, after, scale, shares, to, from)
    fraction.scales_a_term(
      inflow(before, shares, to, from),
      inflow(after, shares, to, from),
      before[from],
      after[from],
      share.value(),
      scale,
    )
  }
}
