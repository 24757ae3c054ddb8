// Why a station's busy bays weigh its demand times the weight of a fleet that has one truck fewer.
part of convolution

spec fn one_fewer(stations: [Station], last: Int, fleet: Int) -> Int {
  if fleet > 0 { weighed(stations, last, fleet - 1, :all) } else { 0 }
}

// At the last station, each term is that of one truck fewer there, by `weights_balance`.
proof fn busy_at_last(stations: [Station], last: Size, fleet: Int, count: Int) {
  require 0 < last < stations.size, 0 <= count <= fleet
  claim partial(stations, last, fleet, :busy_at(last), count + 1)
    == demand(stations[last]) * partial(stations, last, fleet - 1, :all, count)

  if count > 0 {
    busy_at_last(stations, last, fleet, count - 1)
    weights_balance(stations[last], count - 1)
    later_station_is_ignored(stations, last - 1, fleet - count, :busy_at(last))
  }
}

// At an earlier station, each term is that of one truck fewer among the earlier stations.
proof fn busy_at_earlier(stations: [Station], last: Size, fleet: Int, at: Size, count: Int) {
  require at < last < stations.size, 0 <= count <= fleet
  require every rest in 0..fleet + 1 {
    weighed(stations, last - 1, rest, :busy_at(at))
      == demand(stations[at]) * one_fewer(stations, last - 1, rest)
  }

  claim partial(stations, last, fleet, :busy_at(at), count)
    == demand(stations[at]) * partial(stations, last, fleet - 1, :all, count)

  if count > 0 {
    here = count - 1
    busy_at_earlier(stations, last, fleet, at, here)
    prove weighed(stations, last - 1, fleet - here, :busy_at(at))
      == demand(stations[at]) * weighed(stations, last - 1, fleet - 1 - here, :all)
  }
}

proof fn busy_is_demand(stations: [Station], last: Size, fleet: Int, at: Size) {
  require at <= last < stations.size, fleet >= 0
  decreases last
  claim weighed(stations, last, fleet, :busy_at(at))
    == demand(stations[at]) * one_fewer(stations, last, fleet)

  if last == 0 {
    if fleet > 0 { weights_balance(stations[0], fleet - 1) }
  } else {
    weighed_is_partial(stations, last, fleet, :busy_at(at))
    if at == last {
      busy_at_last(stations, last, fleet, fleet)
    } else {
      prove every rest in 0..fleet + 1 {
        weighed(stations, last - 1, rest, :busy_at(at))
          == demand(stations[at]) * one_fewer(stations, last - 1, rest)
      } by {
        busy_is_demand(stations, last - 1, rest, at)
      }

      busy_at_earlier(stations, last, fleet, at, fleet)
    }
  }
}
