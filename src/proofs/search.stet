// Why the best mix so far stays the best of all the mixes that have been seen.
part of search

spec fn is_availability(
  share: Ratio,
  stations: [convolution.Station],
  fleet: Int,
  promise: Size,
) -> Bool {
  opaque
  all = convolution.weighed(stations, stations.size - 1, fleet, :all)
  short = convolution.weighed(stations, stations.size - 1, fleet, :short_of(promise))
  share.denominator.value() == all and share.numerator.value() == all - short
}

// The network's availability is no more than `bound`.
spec fn is_at_most(
  stations: [convolution.Station],
  fleet: Int,
  promise: Size,
  bound: Ratio,
) -> Bool {
  opaque
  every share: Ratio {
    if is_availability(share, stations, fleet, promise) { not is_less(bound, share) }
  }
}

proof fn own_is_at_most(stations: [convolution.Station], fleet: Int, promise: Size, own: Ratio) {
  require is_availability(own, stations, fleet, promise)
  claim is_at_most(stations, fleet, promise, own)
}

proof fn bound_rises(low: Ratio, high: Ratio, promise: Size) {
  require not is_less(high, low)
  claim every key: (Size, List<convolution.Station>) {
    if is_at_most(key.1, key.0, promise, low) { is_at_most(key.1, key.0, promise, high) }
  }
}

proof fn no_gain_stays(
  best: Mix,
  cost: Money,
  stations: [convolution.Station],
  fleet: Int,
  promise: Size,
  target: Ratio,
) {
  require best.outcome.meets_target == not is_less(best.outcome.availability, target)
  require best.option.cost <= cost, is_at_most(stations, fleet, promise, best.outcome.availability)
  claim every share: Ratio {
    if is_availability(share, stations, fleet, promise) { stays_best(best, cost, share, target) }
  }
}

proof fn new_best_stays(before: Mix, after: Mix, target: Ratio) {
  require before.outcome.meets_target == not is_less(before.outcome.availability, target)
  require after.outcome.meets_target == not is_less(after.outcome.availability, target)
  require is_less(before.outcome.availability, after.outcome.availability),
    before.option.cost <= after.option.cost
  require not before.outcome.meets_target or before.option.cost == after.option.cost
  claim every cost: Money {
    every share: Ratio {
      if stays_best(before, cost, share, target) { stays_best(after, cost, share, target) }
    }
  }
}
