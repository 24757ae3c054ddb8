// What can be changed about a network, or the way that it's weighed, and leave its availability.
part of convolution

pub proof fn availability_is_unique(
  a: Ratio,
  b: Ratio,
  stations: [Station],
  fleet: Int,
  promise: Size,
) {
  require is_availability(a, stations, fleet, promise), is_availability(b, stations, fleet, promise)
  claim ratio.is_equal(a, b)
}

pub proof fn reordering_keeps_availability(
  share: Ratio,
  a: [Station],
  b: [Station],
  fleet: Int,
  promise: Size,
) {
  require a.size > 0, b.size > 0, a[0] == b[0], is_permutation(a[1..], b[1..]), fleet >= 0
  require is_availability(share, a, fleet, promise)
  claim is_availability(share, b, fleet, promise)

  any_order(a[0], a[1..], b[1..], fleet, :all)
  any_order(a[0], a[1..], b[1..], fleet, :short_of(promise))
}

pub proof fn rescaling_keeps_availability(
  share: Ratio,
  a: [Station],
  b: [Station],
  fleet: Int,
  promise: Size,
  scale: Fraction,
) {
  require a.size > 0, b.size == a.size, fleet >= 0, scale.above > 0
  require every at in 0..a.size { is_rescaled(a[at], b[at], fleet, scale) }
  require is_availability(share, a, fleet, promise)
  claim is_availability(share, b, fleet, promise)

  last = a.size - 1
  weighed_scales(a, b, last, fleet, :all, scale)
  weighed_scales(a, b, last, fleet, :short_of(promise), scale)
  factors_cancel(
    share.value(),
    total(a, fleet, :all),
    total(a, fleet, :short_of(promise)),
    big.power(scale.above, fleet) * empty_weight(b, last),
    total(b, fleet, :all),
    total(b, fleet, :short_of(promise)),
    big.power(scale.below, fleet) * empty_weight(a, last),
  )
}

proof fn factors_cancel(
  share: Fraction,
  a_all: Int,
  a_short: Int,
  a_factor: Int,
  b_all: Int,
  b_short: Int,
  b_factor: Int,
) {
  require a_factor > 0, b_factor > 0
  require b_all * b_factor == a_all * a_factor, b_short * b_factor == a_short * a_factor
  require a_all > 0, share.above * a_all == (a_all - a_short) * share.below
  claim b_all > 0 and share.above * b_all == (b_all - b_short) * share.below
}

// Each distribution either falls short or keeps the promise.
pub proof fn tallies_add_up(stations: [Station], last: Int, fleet: Int, promise: Size) {
  require 0 <= last < stations.size, fleet >= 0
  decreases last
  claim weighed(stations, last, fleet, :all)
    == weighed(stations, last, fleet, :short_of(promise))
      + weighed(stations, last, fleet, :at_least(promise))

  if last > 0 {
    prove every rest in 0..fleet + 1 { adds_up(stations, last - 1, rest, promise) } by {
      tallies_add_up(stations, last - 1, rest, promise)
    }

    partials_add_up(stations, last, fleet, promise, fleet + 1)
    weighed_is_partial(stations, last, fleet, :all)
  }
}

spec fn adds_up(stations: [Station], last: Int, fleet: Int, promise: Size) -> Bool {
  weighed(stations, last, fleet, :all)
    == weighed(stations, last, fleet, :short_of(promise))
      + weighed(stations, last, fleet, :at_least(promise))
}

proof fn partials_add_up(stations: [Station], last: Int, fleet: Int, promise: Size, count: Int) {
  require 0 < last < stations.size, count <= fleet + 1
  require every rest in 0..fleet + 1 { adds_up(stations, last - 1, rest, promise) }
  claim partial(stations, last, fleet, :all, count)
    == partial(stations, last, fleet, :short_of(promise), count)
      + partial(stations, last, fleet, :at_least(promise), count)

  if count > 0 {
    here = count - 1
    partials_add_up(stations, last, fleet, promise, here)
  }
}
