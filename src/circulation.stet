// How a plan's fleet is spread over its stations in the long run.
part proofs/loads
part proofs/smaller_fleet

import ./convolution { Count, ExpectedTrucks, is_availability, weighed }
import ./fraction { Fraction }
import ./plan { Plan, Station }
import ./ratio { Ratio }
import ./routing

// `utilization` is the share of the time that each station's bays are busy. It's none for a station
// with unlimited bays.
pub data Circulation { trucks: ExpectedTrucks, utilization: List<Ratio?> }

// The bays that are busy when the station has so many trucks.
pub spec fn busy_bays(station: Station, trucks: Int) -> Int {
  match station.bays {
    :limited(bays) => min(trucks, bays)
    :unlimited => trucks
  }
}

// How often trucks leave each station, in a unit that they share: its work over its service time.
pub spec fn departures(stations: [convolution.Station], plan: Plan) -> [Fraction] {
  require stations.size == plan.stations.size

  range_list(0, stations.size).map(at => {
    fraction.whole(convolution.demand(stations[at])).over(plan.stations[at].minutes.value())
  })
}

// What Gordon and Newell's weights ask of a network, if they're to be this plan's. It serves as
// many trucks at once as the plan does, and its loads are such that, at the plan's times and
// shares, as many trucks reach each station as leave it.
pub spec fn is_network_of(stations: [convolution.Station], plan: Plan) -> Bool {
  stations.size == plan.stations.size
    and routing.balances(departures(stations, plan), plan.routing.shares)
    and every at in 0..stations.size {
      every trucks in 0..plan.fleet + 1 {
        min(trucks, stations[at].bays) == busy_bays(plan.stations[at], trucks)
      }
    }
}

// Whether each station's demand is its visits times its service time, in some unit that they share.
pub spec fn follows_visits(stations: [convolution.Station], plan: Plan) -> Bool {
  any scale: Fraction { has_demands(stations, plan, scale) }
}

pub spec fn has_demands(stations: [convolution.Station], plan: Plan, scale: Fraction) -> Bool {
  scale.above > 0
    and stations.size == plan.stations.size
    and stations.size == plan.routing.visits.size
    and every at in 0..stations.size {
      fraction.whole(convolution.demand(stations[at])).is_same(
        plan.routing.visits[at].value().times(plan.stations[at].minutes.value()).times(scale)
      )
    }
}

pub fn solve(plan: Plan) -> Circulation {
  spec last = plan.stations.size - 1
  spec all = weighed(network(plan), last, plan.fleet, :all)
  claim is_network_of(network(plan), plan)

  // Each station's expected trucks are its average over every distribution of this plan's fleet.
  claim result.trucks.whole.value() == all
  claim every at, part in result.trucks.parts {
    part.value() == weighed(network(plan), last, plan.fleet, :trucks_at(at))
  }

  // The expected numbers of trucks at all stations add up to exactly the fleet.
  claim result.trucks.parts.size == plan.stations.size
  claim result.trucks.parts.sum(part => part.value()) == plan.fleet * result.trucks.whole.value()

  // A station's utilization is its average of busy bays, over all the bays that the plan gives it.
  claim result.utilization.size == plan.stations.size
  claim every at, station in plan.stations {
    match station.bays {
      :limited(bays) => result.utilization[at] is some(share)
        and share.numerator.value() == weighed(network(plan), last, plan.fleet, :busy_at(at))
        and share.denominator.value() == all * bays
      :unlimited => result.utilization[at] is none
    }
  }

  stations = network(plan)
  busy = convolution.busy_bays(stations, plan.fleet)
  Circulation {
    trucks: convolution.expected_trucks(stations, plan.fleet),
    utilization: List.filled_by(stations.size, at => match plan.stations[at].bays {
      :limited(bays) => some(busy[at].div(Ratio(bays)))
      :unlimited => none
    }),
  }
}

// Whether `share` is the availability of some network that has the plan's bays, times and visits.
pub spec fn is_availability_of(share: Ratio, plan: Plan) -> Bool {
  opaque
  any stations: List<convolution.Station> {
    is_network_of(stations, plan)
      and follows_visits(stations, plan)
      and is_availability(share, stations, plan.fleet, plan.promise)
  }
}

// The share of the time that at least the promised number of trucks is on the road.
pub fn availability(plan: Plan) -> Ratio {
  claim is_network_of(network(plan), plan)
  claim result.denominator.value()
    == weighed(network(plan), plan.stations.size - 1, plan.fleet, :all)
  claim result.denominator.value() - result.numerator.value()
    == weighed(network(plan), plan.stations.size - 1, plan.fleet, :short_of(plan.promise))
  claim is_availability_of(result, plan)

  convolution.shortfall(network(plan), plan.fleet, plan.promise).complement()
}

// Whether the station's bays are the busiest off the road. Several stations may tie.
pub fn Circulation.is_bottleneck(self, position: Size) -> Bool {
  require position < @utilization.size
  claim result
    == (position > 0 and @utilization[position] is some(own) and every at in 1..@utilization.size {
      if @utilization[at] is some(other) { not ratio.is_less(own, other) }
    })

  own = @utilization[position] else return false
  position > 0 and not @utilization[1..].any(rival => rival is some(other) and own.is_below(other))
}

// Bays beyond the size of the fleet are never used, so that many are as good as unlimited.
pub fn usable_bays(station: Station, fleet: Count) -> Count {
  match station.bays {
    :limited(bays) => min(bays, fleet)
    :unlimited => fleet
  }
}

pub fn network(plan: Plan) -> List<convolution.Station> {
  claim is_network_of(result, plan)
  claim follows_visits(result, plan)

  visits = plan.routing.visits
  bays = plan.stations.map(station => usable_bays(station, plan.fleet))
  work = List.filled_by(bays.size, at => work_per_bay(visits[at], plan.stations[at], bays[at]))
  loads = ratio.whole_proportions(work)
  stations =
    List.filled_by(bays.size, at => convolution.Station { bays: bays[at], load: loads[at] })

  prove every scale: Fraction {
    if ratio.is_scaled(loads, work, scale) {
      routing.balances(departures(stations, plan), plan.routing.shares)
        and has_demands(stations, plan, scale)
    }
  } by {
    loads_give_demands(stations, plan, work, scale)
    demands_balance(stations, plan, scale)
  }

  stations
}

spec fn is_work_per_bay(work: Ratio, visits: Ratio, station: Station, bays: Count) -> Bool {
  work.value().times(fraction.whole(bays)).is_same(visits.value().times(station.minutes.value()))
}

fn work_per_bay(visits: Ratio, station: Station, bays: Count) -> Ratio {
  claim is_work_per_bay(result, visits, station, bays)

  visits.mul(station.minutes).div(Ratio(bays))
}
