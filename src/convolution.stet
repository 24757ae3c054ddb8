// Buzen's convolution, in whole numbers of any size.
//
// With memoryless service times, the chance of a distribution of the fleet is in proportion to the
// product of one weight for each station. The convolution adds up those products one station at a
// time, as a series whose item n covers all the ways to distribute n trucks.
//
// Station 0 is the road.
import big { Nat }
import ./ratio { Ratio, nat }

pub type Count = Size where it >= 1

// `load` is the work that reaches each bay, in a unit that all the stations share.
pub data Station { bays: Count, load: Nat } where not load.is_zero()

// What each distribution's weight is multiplied by before it's added up.
pub type Tally =
  | all              // 1
  | short_of(Size)   // 1 if fewer trucks than this are on the road, or else 0
  | trucks_at(Size)  // the number of trucks at this station

// The product of the numbers from `first` to `last`.
pub spec fn product(first: Int, last: Int) -> Int {
  decreases last - first + 1
  claim first < 1 or result > 0

  if first > last { 1 } else { first * product(first + 1, last) }
}

pub spec fn demand(station: Station) -> Int { station.bays * station.load.value() }

// The textbook's weight of so many trucks at a station, times the factorial of its bays. That makes
// it a whole number, and cancels out of every answer.
pub spec fn weight(station: Station, trucks: Int) -> Int {
  claim result > 0

  if trucks <= 0 { return product(1, station.bays) }
  if trucks > station.bays { return weight(station, trucks - 1) * station.load.value() }
  big.power(demand(station), trucks) * product(trucks + 1, station.bays)
}

pub spec fn factor(tally: Tally, position: Int, trucks: Int) -> Int {
  match tally {
    :all => 1
    :short_of(promise) => if position == 0 and trucks >= promise { 0 } else { 1 }
    :trucks_at(counted) => if position == counted { trucks } else { 1 }
  }
}

// The tally over every distribution of `fleet` trucks among the stations from 0 to `last`. It tries
// each number of trucks at the last station, with each distribution of the rest.
pub spec fn weighed(stations: [Station], last: Int, fleet: Int, tally: Tally) -> Int {
  decreases last

  station = stations.get(last) else return 0
  if last == 0 { return factor(tally, 0, fleet) * weight(station, fleet) }
  range_list(0, fleet + 1).sum(
    here => factor(tally, last, here) * weight(station, here)
      * weighed(stations, last - 1, fleet - here, tally)
  )
}

// The chance that fewer than `promise` trucks are on the road.
pub fn shortfall(stations: [Station], fleet: Count, promise: Size) -> Ratio {
  require stations.size > 0

  Ratio {
    numerator: weigh(stations, fleet, :short_of(promise))[fleet],
    denominator: weigh(stations, fleet, :all)[fleet],
  }
}

// Station i has `parts[i] / whole` trucks on average.
pub data ExpectedTrucks { parts: List<Nat>, whole: Nat } where not whole.is_zero()

pub fn expected_trucks(stations: [Station], fleet: Count) -> ExpectedTrucks {
  require stations.size > 0

  var parts = List<Nat>()
  for position in 0..stations.size {
    parts.push(weigh(stations, fleet, :trucks_at(position))[fleet])
  }

  ExpectedTrucks { parts, whole: weigh(stations, fleet, :all)[fleet] }
}

// The expected number of busy bays at each station.
pub fn busy_bays(stations: [Station], fleet: Count) -> List<Ratio> {
  require stations.size > 0

  totals = weigh(stations, fleet, :all)
  stations.map(station => Ratio {
    numerator: station.work().mul(totals[fleet - 1]),
    denominator: totals[fleet],
  })
}

fn Station.work(self) -> Nat { nat(@bays).mul(@load) }

// The series of the tally over all the stations, for fleets of up to `fleet` trucks.
//
// The road comes first, because it has by far the most bays and the first station needs no
// convolution.
fn weigh(stations: [Station], fleet: Count, tally: Tally) -> List<Nat> {
  require stations.size > 0

  var series = road_series(stations[0], fleet, tally)
  for position in 1..stations.size {
    series = if tally == :trucks_at(position) {
      convolve_counting(series, stations[position])
    } else {
      convolve(series, stations[position])
    }
  }

  series
}

fn road_series(road: Station, fleet: Count, tally: Tally) -> List<Nat> {
  work = road.work()
  var series = List<Nat>(), current = multiply_range(1, road.bays)
  for trucks in 0..fleet + 1 {
    series.push(match tally {
      :short_of(promise) if trucks >= promise => Nat.zero()
      :trucks_at(0) => current.mul(nat(trucks))
      else => current
    })

    current = ratio.quotient(current.mul(work), nat(min(trucks + 1, road.bays)))
  }

  series
}

// Adds a station to a series.
//
// Multiplying two huge numbers is slow, so this never works out a weight. The terms in which every
// truck has a bay are added up by Horner's rule, and those in which some trucks queue are kept as a
// running total, since each further truck just multiplies them by the load.
fn convolve(series: [Nat], station: Station) -> List<Nat> {
  work = station.work()

  // `served[k]` is the item from k places back, times `work` to the power k.
  var served = List<Nat>(), queued = Nat.zero(), convolved = List<Nat>()
  for item in series {
    if served.size > station.bays {
      queued = queued.add(served[station.bays]).mul(station.load)
      served.truncate(station.bays)
    }

    for edit term in served { term = term.mul(work) }
    served.insert(0, item)
    convolved.push(sum_served(served, station.bays).add(queued))
  }

  convolved
}

// The sum of each `served[k]` times the numbers from k + 1 to `bays`.
fn sum_served(served: [Nat], bays: Count) -> Nat {
  var sum = Nat.zero()
  for trucks, term in served { sum = sum.mul(nat(trucks)).add(term) }
  sum.mul(multiply_range(served.size, bays))
}

// Like `convolve`, but each term is multiplied by its number of trucks at the new station. That's
// all of its trucks, less those at the earlier stations.
fn convolve_counting(series: [Nat], station: Station) -> List<Nat> {
  everywhere = times_position(convolve(series, station))
  elsewhere = convolve(times_position(series), station)
  List.filled_by(series.size, n => {
    everywhere[n].checked_sub(elsewhere[n]) else panic("no station has more trucks than the fleet")
  })
}

fn times_position(series: [Nat]) -> List<Nat> {
  List.filled_by(series.size, n => series[n].mul(nat(n)))
}

fn multiply_range(first: Size, last: Size) -> Nat {
  var running = nat(1)
  for number in reverse first..last + 1 { running = running.mul(nat(number)) }
  running
}
