// How a plan's fleet is spread over its stations in the long run.
import ./convolution { Count, ExpectedTrucks, weighed }
import ./plan { Plan, Station }
import ./ratio { Ratio }

// `utilization` is the share of the time that each station's bays are busy. It's none for a station
// with unlimited bays.
pub data Circulation { trucks: ExpectedTrucks, utilization: List<Ratio?> }

pub fn solve(plan: Plan) -> Circulation {
  // The expected numbers of trucks at all stations add up to exactly the fleet.
  claim result.trucks.parts.size == plan.stations.size
  claim result.trucks.parts.sum(part => part.value()) == plan.fleet * result.trucks.whole.value()

  stations = network(plan)
  busy = convolution.busy_bays(stations, plan.fleet)
  Circulation {
    trucks: convolution.expected_trucks(stations, plan.fleet),
    utilization: List.filled_by(stations.size, at => match plan.stations[at].bays {
      :limited(bays) => some(busy[at].div(Ratio(bays)))
      :unlimited => none
    }),
  }
}

// The share of the time that at least the promised number of trucks is on the road.
pub fn availability(plan: Plan) -> Ratio {
  claim result.denominator.value()
    == weighed(network(plan), plan.stations.size - 1, plan.fleet, :all)
  claim result.denominator.value() - result.numerator.value()
    == weighed(network(plan), plan.stations.size - 1, plan.fleet, :short_of(plan.promise))

  convolution.shortfall(network(plan), plan.fleet, plan.promise).complement()
}

// Whether the station's bays are the busiest off the road. Several stations may tie.
pub fn Circulation.is_bottleneck(self, position: Size) -> Bool {
  require position < @utilization.size
  claim result
    == (position > 0 and @utilization[position] is some(own) and every at in 1..@utilization.size {
      if @utilization[at] is some(other) { not ratio.is_less(own, other) }
    })

  own = @utilization[position] else return false
  position > 0 and not @utilization[1..].any(rival => rival is some(other) and own.is_below(other))
}

// Bays beyond the size of the fleet are never used, so that many are as good as unlimited.
fn usable_bays(station: Station, fleet: Count) -> Count {
  match station.bays {
    :limited(bays) => min(bays, fleet)
    :unlimited => fleet
  }
}

fn network(plan: Plan) -> List<convolution.Station> {
  visits = plan.routing.visits()
  bays = plan.stations.map(station => usable_bays(station, plan.fleet))
  loads = ratio.whole_proportions(List.filled_by(bays.size, at => {
    visits[at].mul(plan.stations[at].minutes).div(Ratio(bays[at]))
  }))

  List.filled_by(bays.size, at => convolution.Station { bays: bays[at], load: loads[at] })
}
