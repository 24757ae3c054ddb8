// Why the code's series add up every distribution at its weight.
part of convolution

spec fn value_at(series: [Nat], at: Int) -> Int {
  if 0 <= at < series.size { series[at].value() } else { 0 }
}

// The terms of item `n` of a convolution in which fewer than `count` trucks are at the station.
spec fn terms(series: [Nat], station: Station, n: Int, count: Int) -> Int {
  if count <= 0 { return 0 }
  here = count - 1
  terms(series, station, n, here) + weight(station, here) * value_at(series, n - here)
}

// The same, with each term multiplied by its trucks at the station.
spec fn counted_terms(series: [Nat], station: Station, n: Int, count: Int) -> Int {
  if count <= 0 { return 0 }
  here = count - 1
  counted_terms(series, station, n, here)
    + here * weight(station, here) * value_at(series, n - here)
}

spec fn is_served(served: [Nat], series: [Nat], station: Station, n: Int) -> Bool {
  every k in 0..served.size {
    served[k].value() == big.power(demand(station), k) * value_at(series, n - k)
  }
}

spec fn horner(served: [Nat], count: Int) -> Int {
  if count <= 0 {
    0
  } else {
    horner(served, count - 1) * (count - 1) + value_at(served, count - 1)
  }
}

proof fn horner_adds_terms(served: [Nat], series: [Nat], station: Station, n: Int, count: Int) {
  require is_served(served, series, station, n), 0 <= count <= served.size <= station.bays + 1
  claim horner(served, count) * product(count, station.bays) == terms(series, station, n, count)

  if count > 0 {
    here = count - 1
    horner_adds_terms(served, series, station, n, here)
  }
}

// With one more truck, the terms that have a queue are those that had every bay busy, times the
// load.
proof fn queue_grows(series: [Nat], station: Station, n: Int, count: Int) {
  require count >= station.bays
  decreases count
  claim terms(series, station, n + 1, count + 1) - terms(series, station, n + 1, station.bays + 1)
    == (terms(series, station, n, count) - terms(series, station, n, station.bays))
      * station.load.value()

  if count > station.bays { queue_grows(series, station, n, count - 1) }
}

// Each of the `n` trucks is at this station or an earlier one.
proof fn trucks_split(series: [Nat], counted: [Nat], station: Station, n: Int, count: Int) {
  require counted.size == series.size,
    every m in 0..series.size { counted[m].value() == m * series[m].value() }
  claim n * terms(series, station, n, count) - terms(counted, station, n, count)
    == counted_terms(series, station, n, count)

  if count > 0 {
    here = count - 1
    trucks_split(series, counted, station, n, here)
  }
}

spec fn tallied_terms(
  series: [Nat],
  station: Station,
  position: Int,
  n: Int,
  tally: Tally,
  count: Int,
) -> Int {
  if tally is :trucks_at(counted) and counted == position {
    counted_terms(series, station, n, count)
  } else {
    terms(series, station, n, count)
  }
}

proof fn terms_are_partial(
  series: [Nat],
  stations: [Station],
  last: Int,
  n: Int,
  tally: Tally,
  count: Int,
) {
  require 0 < last < stations.size, 0 <= count <= n + 1 <= series.size, tally is not :busy_at(_)
  require is_series(series, stations, last - 1, tally)
  claim tallied_terms(series, stations[last], last, n, tally, count)
    == partial(stations, last, n, tally, count)

  if count > 0 {
    here = count - 1
    terms_are_partial(series, stations, last, n, tally, here)
  }
}

proof fn convolution_weighs(series: [Nat], stations: [Station], last: Int, n: Int, tally: Tally) {
  require 0 < last < stations.size, 0 <= n < series.size, tally is not :busy_at(_)
  require is_series(series, stations, last - 1, tally)
  claim tallied_terms(series, stations[last], last, n, tally, n + 1)
    == weighed(stations, last, n, tally)

  terms_are_partial(series, stations, last, n, tally, n + 1)
  weighed_is_partial(stations, last, n, tally)
}
