// Why the network that's made for a larger fleet gives a smaller fleet's availability too.
part of circulation

proof fn scales_divide(a: Int, b: Int, total: Fraction, a_scale: Fraction, b_scale: Fraction) {
  require fraction.whole(a).is_same(total.times(a_scale)),
    fraction.whole(b).is_same(total.times(b_scale))
  claim b * (b_scale.below * a_scale.above) == a * (b_scale.above * a_scale.below)
}

// The network of a `larger` fleet gives the availability of the plan's fleet too.
proof fn serves_smaller_fleet(
  share: Ratio,
  stations: [convolution.Station],
  larger: Plan,
  own: [convolution.Station],
  plan: Plan,
) {
  require is_network_of(stations, larger), follows_visits(stations, larger)
  require is_network_of(own, plan), follows_visits(own, plan)
  require larger.stations == plan.stations,
    larger.routing == plan.routing,
    larger.fleet >= plan.fleet
  require is_availability(share, stations, plan.fleet, plan.promise)
  claim is_availability(share, own, plan.fleet, plan.promise)

  prove every at in 0..own.size {
    min(stations[at].bays, plan.fleet) == min(own[at].bays, plan.fleet)
  } by {
    prove min(plan.fleet, stations[at].bays) == busy_bays(larger.stations[at], plan.fleet)
  }

  prove every from: Fraction {
    if has_demands(stations, larger, from) { is_availability(share, own, plan.fleet, plan.promise) }
  } by {
    prove every to: Fraction {
      if has_demands(own, plan, to) { is_availability(share, own, plan.fleet, plan.promise) }
    } by {
      prove every at in 0..own.size {
        convolution.is_rescaled(stations[at], own[at], plan.fleet, to.over(from))
      } by {
        spec total = plan.routing.visits[at].value().times(plan.stations[at].minutes.value())
        scales_divide(
          convolution.demand(stations[at]),
          convolution.demand(own[at]),
          total,
          from,
          to,
        )
      }

      convolution.rescaling_keeps_availability(
        share,
        stations,
        own,
        plan.fleet,
        plan.promise,
        to.over(from),
      )
    }
  }
}

// So it agrees with however the same plan is solved with just `fleet` trucks.
pub proof fn agrees_with_own_network(
  share: Ratio,
  stations: [convolution.Station],
  larger: Plan,
  fleet: Int,
) {
  require is_network_of(stations, larger), follows_visits(stations, larger), fleet <= larger.fleet
  require is_availability(share, stations, fleet, larger.promise)
  claim every plan: Plan, listed: Ratio {
    if plan.fleet == fleet
        and plan.promise == larger.promise
        and plan.stations == larger.stations
        and plan.routing == larger.routing
        and is_availability_of(listed, plan) {
      ratio.is_equal(share, listed)
    }
  } by {
    prove every own: List<convolution.Station> {
      if is_network_of(own, plan)
          and follows_visits(own, plan)
          and is_availability(listed, own, plan.fleet, plan.promise) {
        ratio.is_equal(share, listed)
      }
    } by {
      serves_smaller_fleet(share, stations, larger, own, plan)

      // Both are now the availability of one network.
      convolution.availability_is_unique(share, listed, own, plan.fleet, plan.promise)
    }
  }
}
