// Buzen's convolution, in whole numbers of any size.
//
// With memoryless service times, the chance of a distribution of the fleet is in proportion to the
// product of one weight for each station. The convolution adds up those products one station at a
// time, as a series whose item n covers all the ways to distribute n trucks.
//
// Station 0 is the road.
part proofs/weighed
part proofs/convolution
part proofs/conservation
part proofs/busy
part proofs/units
part proofs/order
part proofs/availability

import big { Nat }
import ./fraction { Fraction }
import ./ratio { Ratio, nat }

pub type Count = Size where it >= 1

// `load` is the work that reaches each bay, in a unit that all the stations share.
pub data Station { bays: Count, load: Nat } where not load.is_zero()

// What each distribution's weight is multiplied by before it's added up.
pub type Tally =
  | all              // 1
  | short_of(Size)   // 1 if fewer trucks than this are on the road, or else 0
  | at_least(Size)   // 1 if this many or more are on the road, or else 0
  | trucks_at(Size)  // the number of trucks at this station
  | busy_at(Size)    // the number of busy bays at this station

// Whether the tally leaves the stations off the road alone.
pub fn Tally.is_about_road(self) -> Bool { self is :all | :short_of(_) | :at_least(_) }

// The product of the numbers from `first` to `last`.
pub spec fn product(first: Int, last: Int) -> Int {
  decreases last - first + 1
  claim first < 1 or result > 0

  if first > last { 1 } else { first * product(first + 1, last) }
}

pub spec fn demand(station: Station) -> Int { station.bays * station.load.value() }

// The textbook's weight of so many trucks at a station, times the factorial of its bays. That makes
// it a whole number, and cancels out of every answer.
pub spec fn weight(station: Station, trucks: Int) -> Int {
  claim result > 0

  if trucks <= 0 { return product(1, station.bays) }
  if trucks > station.bays { return weight(station, trucks - 1) * station.load.value() }
  big.power(demand(station), trucks) * product(trucks + 1, station.bays)
}

pub spec fn factor(tally: Tally, position: Int, station: Station, trucks: Int) -> Int {
  match tally {
    :all => 1
    :short_of(promise) => if position == 0 and trucks >= promise { 0 } else { 1 }
    :at_least(promise) => if position == 0 and trucks < promise { 0 } else { 1 }
    :trucks_at(counted) => if position == counted { trucks } else { 1 }
    :busy_at(counted) => if position == counted { min(trucks, station.bays) } else { 1 }
  }
}

// The tally over every distribution of `fleet` trucks among the stations from 0 to `last`. It tries
// each number of trucks at the last station, with each distribution of the rest.
pub spec fn weighed(stations: [Station], last: Int, fleet: Int, tally: Tally) -> Int {
  decreases last

  station = stations.get(last) else return 0
  if last == 0 {
    return factor(tally, 0, station, fleet) * weight(station, fleet)
  }

  range_list(0, fleet + 1).sum(
    here => factor(tally, last, station, here) * weight(station, here)
      * weighed(stations, last - 1, fleet - here, tally)
  )
}

pub spec fn is_series(series: [Nat], stations: [Station], last: Int, tally: Tally) -> Bool {
  every n in 0..series.size { series[n].value() == weighed(stations, last, n, tally) }
}

// Whether `share`, in whatever terms, is the chance that at least `promise` trucks are on the road.
pub spec fn is_availability(share: Ratio, stations: [Station], fleet: Int, promise: Size) -> Bool {
  opaque
  all = weighed(stations, stations.size - 1, fleet, :all)
  short = weighed(stations, stations.size - 1, fleet, :short_of(promise))
  all > 0 and share.numerator.value() * all == (all - short) * share.denominator.value()
}

// Whether `b` serves as many of the fleet at once as `a`, and has `scale` times its demand.
pub spec fn is_rescaled(a: Station, b: Station, fleet: Int, scale: Fraction) -> Bool {
  min(a.bays, fleet) == min(b.bays, fleet) and demand(b) * scale.below == demand(a) * scale.above
}

// The chance that fewer than `promise` trucks are on the road.
pub fn shortfall(stations: [Station], fleet: Count, promise: Size) -> Ratio {
  require stations.size > 0
  claim result.numerator.value() == weighed(stations, stations.size - 1, fleet, :short_of(promise))
  claim result.denominator.value() == weighed(stations, stations.size - 1, fleet, :all)

  Ratio {
    numerator: weigh(stations, fleet, :short_of(promise))[fleet],
    denominator: weigh(stations, fleet, :all)[fleet],
  }
}

// Station i has `parts[i] / whole` trucks on average.
pub data ExpectedTrucks { parts: List<Nat>, whole: Nat } where not whole.is_zero()

pub fn expected_trucks(stations: [Station], fleet: Count) -> ExpectedTrucks {
  require stations.size > 0
  claim result.whole.value() == weighed(stations, stations.size - 1, fleet, :all)
  claim result.parts.size == stations.size
  claim every at, part in result.parts {
    part.value() == weighed(stations, stations.size - 1, fleet, :trucks_at(at))
  }

  // The expected numbers of trucks add up to exactly the fleet.
  claim result.parts.sum(part => part.value()) == fleet * result.whole.value()

  var parts = List<Nat>(), sum = Nat.zero()
  for position in 0..stations.size {
    invariant sum.value() == parts.sum(part => part.value())
    invariant parts.sum(part => part.value())
      == trucks_below(stations, stations.size - 1, fleet, position)

    here = weigh(stations, fleet, :trucks_at(position))[fleet]
    sum = sum.add(here)
    parts.push(here)
  }

  // Every distribution was counted once for each truck, so the whole needn't be weighed.
  proof trucks_are_conserved(stations, stations.size - 1, fleet)
  ExpectedTrucks { parts, whole: ratio.quotient(sum, nat(fleet)) }
}

// The expected number of busy bays at each station.
pub fn busy_bays(stations: [Station], fleet: Count) -> List<Ratio> {
  require stations.size > 0
  claim result.size == stations.size
  claim every at, busy in result {
    busy.numerator.value() == weighed(stations, stations.size - 1, fleet, :busy_at(at))
      and busy.denominator.value() == weighed(stations, stations.size - 1, fleet, :all)
  }

  totals = weigh(stations, fleet, :all)
  prove every at, station in stations {
    weighed(stations, stations.size - 1, fleet, :busy_at(at))
      == demand(station) * totals[fleet - 1].value()
  } by {
    busy_is_demand(stations, stations.size - 1, fleet, at)
  }

  stations.map(station => Ratio {
    numerator: station.work().mul(totals[fleet - 1]),
    denominator: totals[fleet],
  })
}

fn Station.work(self) -> Nat { nat(@bays).mul(@load) }

// The series of the tally over all the stations, for each fleet up to the largest.
//
// The road comes first, because it has by far the most bays and the first station needs no
// convolution.
pub fn weigh(stations: [Station], largest_fleet: Count, tally: Tally) -> List<Nat> {
  require stations.size > 0, tally is not :busy_at(_)
  claim result.size == largest_fleet + 1
  claim is_series(result, stations, stations.size - 1, tally)

  var series = road_series(stations[0], largest_fleet, tally)
  for position in 1..stations.size {
    // The series covers the stations that have been added so far.
    invariant is_series(series, stations, position - 1, tally)

    spec before = series
    series = if tally == :trucks_at(position) {
      convolve_counting(series, stations[position])
    } else {
      convolve(series, stations[position])
    }

    prove every n in 0..series.size {
      series[n].value() == weighed(stations, position, n, tally)
    } by {
      convolution_weighs(before, stations, position, n, tally)
    }
  }

  series
}

// The items of `weigh` from `first` on, given the series of all the stations but the last.
pub fn weigh_last(earlier: [Nat], stations: [Station], first: Size, tally: Tally) -> List<Nat> {
  require stations.size > 1, first <= earlier.size, tally.is_about_road()
  proved require is_series(earlier, stations[..stations.size - 1], stations.size - 2, tally)
  claim result.size == earlier.size - first
  claim every at in 0..result.size {
    result[at].value() == weighed(stations, stations.size - 1, first + at, tally)
  }

  last = stations.size - 1
  prove every n in 0..earlier.size {
    earlier[n].value() == weighed(stations, last - 1, n, tally)
  } by {
    same_start(stations[..last], stations, last - 1, n, tally)
  }

  prove every n in 0..earlier.size {
    terms(earlier, stations[last], n, n + 1) == weighed(stations, last, n, tally)
  } by {
    convolution_weighs(earlier, stations, last, n, tally)
  }

  convolve(earlier, stations[last], first)
}

fn road_series(road: Station, largest_fleet: Count, tally: Tally) -> List<Nat> {
  require tally is not :busy_at(_)
  claim result.size == largest_fleet + 1
  claim every n in 0..result.size {
    result[n].value() == factor(tally, 0, road, n) * weight(road, n)
  }

  work = road.work()
  var series = List<Nat>(), current = multiply_range(1, road.bays)
  for trucks in 0..largest_fleet + 1 {
    invariant series.size == trucks and current.value() == weight(road, trucks)

    series.push(match tally {
      :short_of(promise) if trucks >= promise => Nat.zero()
      :at_least(promise) if trucks < promise => Nat.zero()
      :trucks_at(0) => current.mul(nat(trucks))
      else => current
    })

    proof weights_balance(road, trucks)
    current = ratio.quotient(current.mul(work), nat(min(trucks + 1, road.bays)))
  }

  series
}

// Adds a station to a series, and returns the items from `first` on.
//
// Multiplying two huge numbers is slow, so this never works out a weight. The terms in which every
// truck has a bay are added up by Horner's rule, and those in which some trucks queue are kept as a
// running total, since each further truck just multiplies them by the load.
fn convolve(series: [Nat], station: Station, first: Size = 0) -> List<Nat> {
  require first <= series.size
  claim result.size == series.size - first
  claim every at in 0..result.size {
    result[at].value() == terms(series, station, first + at, first + at + 1)
  }

  work = station.work()

  // `served[k]` is the item from k places back, times `work` to the power k.
  var served = List<Nat>(), queued = Nat.zero(), convolved = List<Nat>()
  for n, item in series {
    invariant convolved.size == max(n - first, 0) and served.size == min(n, station.bays + 1)
    invariant is_served(served, series, station, n - 1)
    invariant queued.value()
      == terms(series, station, n - 1, n) - terms(series, station, n - 1, served.size)

    if served.size > station.bays {
      proof queue_grows(series, station, n - 1, n)
      prove served[station.bays].value()
        == terms(series, station, n - 1, station.bays + 1)
          - terms(series, station, n - 1, station.bays)
      queued = queued.add(served[station.bays]).mul(station.load)
      served.truncate(station.bays)
    }

    prove queued.value()
      == terms(series, station, n, n + 1) - terms(series, station, n, served.size + 1)
    multiply_each(edit served, work)
    served.insert(0, item)
    proof horner_adds_terms(served, series, station, n, served.size)
    if n >= first { convolved.push(sum_served(served, station.bays).add(queued)) }
  }

  convolved
}

fn multiply_each(edit numbers: [Nat], multiplier: Nat) {
  claim every at in 0..numbers.size {
    numbers[at].value() == (old numbers)[at].value() * multiplier.value()
  }

  for edit number in numbers { number = number.mul(multiplier) }
}

// The sum of each `served[k]` times the numbers from k + 1 to `bays`.
fn sum_served(served: [Nat], bays: Count) -> Nat {
  claim result.value() == horner(served, served.size) * product(served.size, bays)

  var sum = Nat.zero()
  for trucks, term in served { sum = sum.mul(nat(trucks)).add(term) }

  sum.mul(multiply_range(served.size, bays))
}

// Like `convolve`, but each term is multiplied by its number of trucks at the new station. That's
// all of its trucks, less those at the earlier stations.
fn convolve_counting(series: [Nat], station: Station) -> List<Nat> {
  claim result.size == series.size
  claim every n in 0..result.size {
    result[n].value() == counted_terms(series, station, n, n + 1)
  }

  everywhere = times_position(convolve(series, station))
  counted = times_position(series)
  elsewhere = convolve(counted, station)
  prove every n in 0..series.size {
    everywhere[n].value() - elsewhere[n].value() == counted_terms(series, station, n, n + 1)
  } by {
    trucks_split(series, counted, station, n, n + 1)
  }

  List.filled_by(series.size, n => {
    everywhere[n].checked_sub(elsewhere[n]) else panic("no station has more trucks than the fleet")
  })
}

fn times_position(series: [Nat]) -> List<Nat> {
  claim result.size == series.size
  claim every n in 0..series.size { result[n].value() == n * series[n].value() }

  List.filled_by(series.size, n => series[n].mul(nat(n)))
}

fn multiply_range(first: Size, last: Size) -> Nat {
  require first <= last + 1
  claim result.value() == product(first, last)

  var running = nat(1)
  for number in reverse first..last + 1 { running = running.mul(nat(number)) }

  running
}
