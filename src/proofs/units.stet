// Why the unit of load, and bays that the fleet can't fill, make no difference to any chance.
part of convolution

// The weight of having no trucks at the stations from 0 to `last`.
spec fn empty_weight(stations: [Station], last: Int) -> Int {
  claim result > 0

  station = stations.get(last) else return 1
  weight(station, 0) * empty_weight(stations, last - 1)
}

// Whether `after` is `before` times `scale` for each truck, once each is divided by its weight with
// no trucks.
spec fn grows_by(
  before: Int,
  empty_before: Int,
  after: Int,
  empty_after: Int,
  scale: Fraction,
  trucks: Int,
) -> Bool {
  after * big.power(scale.below, trucks) * empty_before
    == before * big.power(scale.above, trucks) * empty_after
}

proof fn weight_scales(a: Station, b: Station, fleet: Int, scale: Fraction, trucks: Int) {
  require is_rescaled(a, b, fleet, scale), 0 <= trucks <= fleet
  claim grows_by(weight(a, trucks), weight(a, 0), weight(b, trucks), weight(b, 0), scale, trucks)

  if trucks > 0 {
    fewer = trucks - 1
    weight_scales(a, b, fleet, scale, fewer)
    weights_balance(a, fewer)
    weights_balance(b, fewer)  // Both divide by the same number of busy bays.
    step_scales(
      weight(a, fewer),
      weight(a, trucks),
      demand(a),
      big.power(scale.above, fewer) * weight(b, 0),
      weight(b, fewer),
      weight(b, trucks),
      demand(b),
      big.power(scale.below, fewer) * weight(a, 0),
      min(trucks, a.bays),
      scale,
    )
  }
}

proof fn step_scales(
  a: Int,
  a_next: Int,
  a_demand: Int,
  a_factor: Int,
  b: Int,
  b_next: Int,
  b_demand: Int,
  b_factor: Int,
  busy: Int,
  scale: Fraction,
) {
  require busy > 0, a_next * busy == a * a_demand, b_next * busy == b * b_demand
  require b * b_factor == a * a_factor, b_demand * scale.below == a_demand * scale.above
  claim b_next * scale.below * b_factor == a_next * scale.above * a_factor
}

proof fn products_agree(a: Int, b: Int, c: Int, d: Int) {
  require a == b, c == d
  claim a * c == b * d
}

spec fn weighs_scaled(
  a: [Station],
  b: [Station],
  last: Int,
  n: Int,
  tally: Tally,
  scale: Fraction,
) -> Bool {
  grows_by(
    weighed(a, last, n, tally),
    empty_weight(a, last),
    weighed(b, last, n, tally),
    empty_weight(b, last),
    scale,
    n,
  )
}

proof fn partial_scales(
  a: [Station],
  b: [Station],
  last: Int,
  n: Int,
  tally: Tally,
  scale: Fraction,
  count: Int,
) {
  require 0 < last < min(a.size, b.size), 0 <= count <= n + 1, tally.is_about_road()
  require is_rescaled(a[last], b[last], n, scale)
  require every rest in 0..n + 1 { weighs_scaled(a, b, last - 1, rest, tally, scale) }
  claim grows_by(
    partial(a, last, n, tally, count),
    empty_weight(a, last),
    partial(b, last, n, tally, count),
    empty_weight(b, last),
    scale,
    n,
  )

  if count > 0 {
    here = count - 1
    rest = n - here
    partial_scales(a, b, last, n, tally, scale, here)
    weight_scales(a[last], b[last], n, scale, here)
    big.exponents_add(scale.above, here, rest)
    big.exponents_add(scale.below, here, rest)
    products_agree(
      weight(b[last], here) * big.power(scale.below, here) * weight(a[last], 0),
      weight(a[last], here) * big.power(scale.above, here) * weight(b[last], 0),
      weighed(b, last - 1, rest, tally) * big.power(scale.below, rest) * empty_weight(a, last - 1),
      weighed(a, last - 1, rest, tally) * big.power(scale.above, rest) * empty_weight(b, last - 1),
    )
  }
}

proof fn weighed_scales(
  a: [Station],
  b: [Station],
  last: Int,
  n: Int,
  tally: Tally,
  scale: Fraction,
) {
  require 0 <= last < min(a.size, b.size), n >= 0, tally.is_about_road()
  require every at in 0..last + 1 { is_rescaled(a[at], b[at], n, scale) }
  decreases last
  claim weighs_scaled(a, b, last, n, tally, scale)

  if last == 0 {
    weight_scales(a[0], b[0], n, scale, n)
  } else {
    prove every rest in 0..n + 1 { weighs_scaled(a, b, last - 1, rest, tally, scale) } by {
      weighed_scales(a, b, last - 1, rest, tally, scale)
    }

    partial_scales(a, b, last, n, tally, scale, n + 1)
    weighed_is_partial(a, last, n, tally)
    weighed_is_partial(b, last, n, tally)
  }
}

proof fn empty_weights_agree(a: [Station], b: [Station], last: Int) {
  require last < min(a.size, b.size), every at in 0..last + 1 { a[at].bays == b[at].bays }
  claim empty_weight(a, last) == empty_weight(b, last)

  if last >= 0 { empty_weights_agree(a, b, last - 1) }
}

// Multiplying every load by `unit` multiplies a tally by `unit` for each truck.
pub proof fn loads_multiply(
  a: [Station],
  b: [Station],
  last: Int,
  n: Int,
  tally: Tally,
  unit: Int,
) {
  require 0 <= last < min(a.size, b.size), n >= 0, tally.is_about_road()
  require every at in 0..last + 1 {
    b[at].bays == a[at].bays and b[at].load.value() == a[at].load.value() * unit
  }

  claim weighed(b, last, n, tally) == weighed(a, last, n, tally) * big.power(unit, n)

  weighed_scales(a, b, last, n, tally, fraction.whole(unit))
  empty_weights_agree(a, b, last)
  power_of_one(n)
}

proof fn power_of_one(n: Int) { claim big.power(1, n) == 1 }
