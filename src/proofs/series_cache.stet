// Why a series that's kept in one unit of load serves a network in another.
part of series_cache

proof fn conversion_is_exact(question: Question, stations: [Station], unit: Nat) {
  require stations.size > 0, question.stations.size == stations.size, question.tally.is_about_road()
  require every at, station in stations {
    station.bays == question.stations[at].bays
      and station.load.value() == question.stations[at].load.value() * unit.value()
  }

  claim every n in 0..question.largest_fleet + 1 {
    weighed(stations, stations.size - 1, n, question.tally)
      == weighed(question.stations, stations.size - 1, n, question.tally)
        * big.power(unit.value(), n)
  } by {
    convolution.loads_multiply(
      question.stations,
      stations,
      stations.size - 1,
      n,
      question.tally,
      unit.value(),
    )
  }
}
