// Why the expected numbers of trucks add up to the fleet. The code works out each station's number
// on its own, and relies on this to find the weight of all the distributions from their sum.
part of convolution

// The tallies of the trucks at the stations below `end`, added up.
spec fn trucks_below(stations: [Station], last: Int, fleet: Int, end: Size) -> Int {
  if end == 0 { return 0 }
  trucks_below(stations, last, fleet, end - 1) + weighed(stations, last, fleet, :trucks_at(end - 1))
}

spec fn partial_below(stations: [Station], last: Int, fleet: Int, end: Size, count: Int) -> Int {
  if end == 0 { return 0 }
  partial_below(stations, last, fleet, end - 1, count)
    + partial(stations, last, fleet, :trucks_at(end - 1), count)
}

proof fn below_is_partial(stations: [Station], last: Size, fleet: Int, end: Size) {
  require 0 < last < stations.size
  claim trucks_below(stations, last, fleet, end)
    == partial_below(stations, last, fleet, end, fleet + 1)

  if end > 0 {
    below_is_partial(stations, last, fleet, end - 1)
    weighed_is_partial(stations, last, fleet, :trucks_at(end - 1))
  }
}

proof fn below_gains_a_term(stations: [Station], last: Size, fleet: Int, end: Size, here: Int) {
  require end <= last < stations.size, here >= 0
  claim partial_below(stations, last, fleet, end, here + 1)
    == partial_below(stations, last, fleet, end, here)
      + weight(stations[last], here) * trucks_below(stations, last - 1, fleet - here, end)

  if end > 0 { below_gains_a_term(stations, last, fleet, end - 1, here) }
}

proof fn partial_is_conserved(stations: [Station], last: Size, fleet: Int, count: Int) {
  require 0 < last < stations.size, 0 <= count <= fleet + 1
  require every rest in 0..fleet + 1 {
    trucks_below(stations, last - 1, rest, last) == rest * weighed(stations, last - 1, rest, :all)
  }

  claim partial_below(stations, last, fleet, last, count)
      + partial(stations, last, fleet, :trucks_at(last), count)
    == fleet * partial(stations, last, fleet, :all, count)

  if count > 0 {
    here = count - 1
    partial_is_conserved(stations, last, fleet, here)
    below_gains_a_term(stations, last, fleet, last, here)
    later_station_is_ignored(stations, last - 1, fleet - here, :trucks_at(last))
  }
}

proof fn trucks_are_conserved(stations: [Station], last: Size, fleet: Int) {
  require last < stations.size <= Size.max_items(), fleet >= 0
  decreases last
  claim trucks_below(stations, last, fleet, last + 1)
    == fleet * weighed(stations, last, fleet, :all)

  if last > 0 {
    prove every rest in 0..fleet + 1 {
      trucks_below(stations, last - 1, rest, last) == rest * weighed(stations, last - 1, rest, :all)
    } by {
      trucks_are_conserved(stations, last - 1, rest)
    }

    partial_is_conserved(stations, last, fleet, fleet + 1)
    below_is_partial(stations, last, fleet, last)
    weighed_is_partial(stations, last, fleet, :trucks_at(last))
  }
}
