// Why the loads that are worked out from balanced visits are balanced too.
part of circulation

spec fn is_work_per_bay(work: Ratio, visits: Ratio, station: Station, bays: Count) -> Bool {
  work.value().times(fraction.whole(bays)).is_same(visits.value().times(station.minutes.value()))
}

// Undoing the steps from a station's visits to its load gives back the visits, scaled as the loads
// were.
proof fn load_gives_visits(
  load: Int,
  bays: Int,
  minutes: Fraction,
  visits: Fraction,
  work: Fraction,
  scale: Fraction,
) {
  require minutes.above > 0
  require work.times(fraction.whole(bays)).is_same(visits.times(minutes))
  require fraction.whole(load).is_same(work.times(scale))
  claim fraction.whole(bays * load).over(minutes).is_same(visits.times(scale))
}

proof fn loads_balance(
  stations: [convolution.Station],
  plan: Plan,
  visits: [Ratio],
  work: [Ratio],
  scale: Fraction,
) {
  require stations.size == plan.stations.size,
    visits.size == stations.size,
    work.size == stations.size
  require routing.balances(routing.values(visits), plan.routing.shares)
  require every at in 0..stations.size {
    is_work_per_bay(work[at], visits[at], plan.stations[at], stations[at].bays)
      and fraction.whole(stations[at].load.value()).is_same(work[at].value().times(scale))
  }

  claim routing.balances(departures(stations, plan), plan.routing.shares)

  visited = routing.values(visits)
  leaving = departures(stations, plan)
  prove every at in 0..stations.size { leaving[at].is_same(visited[at].times(scale)) } by {
    load_gives_visits(
      stations[at].load.value(),
      stations[at].bays,
      plan.stations[at].minutes.value(),
      visits[at].value(),
      work[at].value(),
      scale,
    )
  }

  routing.scaling_keeps_balance(visited, leaving, scale, plan.routing.shares)
}
