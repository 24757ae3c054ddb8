// Why the loads that are worked out from the visits give each station its demand, and why those
// demands are balanced.
part of circulation

proof fn load_gives_demand(load: Int, bays: Int, total: Fraction, work: Fraction, scale: Fraction) {
  require work.times(fraction.whole(bays)).is_same(total)
  require fraction.whole(load).is_same(work.times(scale))
  claim fraction.whole(bays * load).is_same(total.times(scale))
}

proof fn loads_give_demands(
  stations: [convolution.Station],
  plan: Plan,
  work: [Ratio],
  scale: Fraction,
) {
  require stations.size == plan.stations.size, work.size == stations.size, scale.above > 0
  require every at in 0..stations.size {
    is_work_per_bay(work[at], plan.routing.visits[at], plan.stations[at], stations[at].bays)
      and fraction.whole(stations[at].load.value()).is_same(work[at].value().times(scale))
  }

  claim has_demands(stations, plan, scale)

  prove every at in 0..stations.size {
    fraction.whole(convolution.demand(stations[at])).is_same(
      plan.routing.visits[at].value().times(plan.stations[at].minutes.value()).times(scale)
    )
  } by {
    load_gives_demand(
      stations[at].load.value(),
      stations[at].bays,
      plan.routing.visits[at].value().times(plan.stations[at].minutes.value()),
      work[at].value(),
      scale,
    )
  }
}

// Dividing each demand by its service time gives back the visits, scaled, and those are balanced.
proof fn demands_balance(stations: [convolution.Station], plan: Plan, scale: Fraction) {
  require has_demands(stations, plan, scale)
  claim routing.balances(departures(stations, plan), plan.routing.shares)

  visited = routing.values(plan.routing.visits)
  leaving = departures(stations, plan)
  prove every at in 0..stations.size { leaving[at].is_same(visited[at].times(scale)) } by {
    fraction.over_undoes_times(
      fraction.whole(convolution.demand(stations[at])),
      visited[at],
      plan.stations[at].minutes.value(),
      scale,
    )
  }

  routing.scaling_keeps_balance(visited, leaving, scale, plan.routing.shares)
}
