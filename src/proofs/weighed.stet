// The terms and the facts about `weight` and `weighed` that the other proofs share.
part of convolution

// What makes `weight` right: one more truck multiplies it by the station's demand, over the number
// of bays that are then busy.
pub proof fn weights_balance(station: Station, trucks: Int) {
  require trucks >= 0
  claim weight(station, trucks + 1) * min(trucks + 1, station.bays)
    == weight(station, trucks) * demand(station)

  weight_while_served(station, trucks)
}

proof fn weight_while_served(station: Station, trucks: Int) {
  claim if 0 <= trucks <= station.bays {
    weight(station, trucks)
      == big.power(demand(station), trucks) * product(trucks + 1, station.bays)
  }
}

// `weighed` over all the stations.
spec fn total(stations: [Station], n: Int, tally: Tally) -> Int {
  weighed(stations, stations.size - 1, n, tally)
}

// The part of `weighed` in which fewer than `count` trucks are at the last station.
spec fn partial(stations: [Station], last: Int, fleet: Int, tally: Tally, count: Int) -> Int {
  station = stations.get(last) else return 0
  if count <= 0 { return 0 }
  here = count - 1
  partial(stations, last, fleet, tally, here)
    + factor(tally, last, station, here) * weight(station, here)
      * weighed(stations, last - 1, fleet - here, tally)
}

proof fn weighed_is_partial(stations: [Station], last: Int, fleet: Int, tally: Tally) {
  require 0 < last < stations.size
  claim weighed(stations, last, fleet, tally) == partial(stations, last, fleet, tally, fleet + 1)
}

// A series depends only on the stations that it covers.
proof fn same_start(a: [Station], b: [Station], last: Int, n: Int, tally: Tally) {
  require 0 <= last < min(a.size, b.size), n >= 0, every at in 0..last + 1 { a[at] == b[at] }
  decreases last
  claim weighed(a, last, n, tally) == weighed(b, last, n, tally)

  if last > 0 {
    prove every rest in 0..n + 1 {
      weighed(a, last - 1, rest, tally) == weighed(b, last - 1, rest, tally)
    } by {
      same_start(a, b, last - 1, rest, tally)
    }
  }
}

spec fn is_later(tally: Tally, last: Int) -> Bool {
  tally is :trucks_at(counted) | :busy_at(counted) and last < counted
}

// Counting anything at a station that hasn't been added yet changes nothing.
proof fn later_station_is_ignored(stations: [Station], last: Size, fleet: Int, tally: Tally) {
  require last < stations.size, is_later(tally, last)
  decreases last
  claim weighed(stations, last, fleet, tally) == weighed(stations, last, fleet, :all)

  if last > 0 {
    prove every rest in 0..fleet + 1 {
      weighed(stations, last - 1, rest, tally) == weighed(stations, last - 1, rest, :all)
    } by {
      later_station_is_ignored(stations, last - 1, rest, tally)
    }

    partials_agree(stations, last, fleet, tally, fleet + 1)
    weighed_is_partial(stations, last, fleet, tally)
  }
}

proof fn partials_agree(stations: [Station], last: Size, fleet: Int, tally: Tally, count: Int) {
  require 0 < last < stations.size, is_later(tally, last), count <= fleet + 1
  require every rest in 0..fleet + 1 {
    weighed(stations, last - 1, rest, tally) == weighed(stations, last - 1, rest, :all)
  }

  claim partial(stations, last, fleet, tally, count) == partial(stations, last, fleet, :all, count)

  if count > 0 { partials_agree(stations, last, fleet, tally, count - 1) }
}
