type Few = Int where 1 <= it <= 4
type Fleet = Int where 1 <= it <= 12

// A network has the stations of the one before it, but for the bays at one of them.
data Request {
  changed: Few,
  bays: Few,
  count: Few,
  unit: Few,
  is_larger: Bool,
  smallest: u8,
  promise: Few,
}

test "whatever was asked before, the answer is that of weighing afresh" (
  pairs: [(Few, Few); 4],
  fleet: Fleet,
  requests: [Request; 12],
  fixed: Few,
  room: u8,
) {
  var cache = SeriesCache(fixed, room), drawn = pairs
  for request in requests {
    drawn[request.changed - 1].0 = request.bays
    stations =
      drawn[..request.count].map(((bays, load)) => Station { bays, load: nat(load * request.unit) })
    tallies: List<Tally> = [:all, :short_of(request.promise), :at_least(request.promise)]
    largest_fleet = if request.is_larger { fleet + 1 } else { fleet }
    smallest_fleet = Int(request.smallest) % (largest_fleet + 1)

    // A series is noted, then kept, and then used.
    for tally in tallies + tallies + tallies {
      expect cache.weigh(stations, smallest_fleet, largest_fleet, tally)
        == convolution.weigh(stations, largest_fleet, tally)[smallest_fleet..]
    }
  }
}

// The first two loads have the common factor `unit`.
fn network(unit: Size, last_bays: Count) -> List<Station> {
  [
    Station { bays: 5, load: nat(9 * unit) },
    Station { bays: 2, load: nat(4 * unit) },
    Station { bays: last_bays, load: nat(1) },
  ]
}

// How many stations each kept series covers.
fn SeriesCache.lengths(self) -> List<Int> { @kept.map((question, _) => question.stations.size) }

test "networks in different units share a series, from the second that wants it" {
  var cache = SeriesCache(1)
  _ = cache.weigh(network(2, 1), 10, 10, :all)
  expect cache.lengths() == [1]
  for bays in 2..5 {
    _ = cache.weigh(network(bays + 1, bays), 10, 10, :all)
    expect cache.lengths() == [1, 2]
  }
}

test "with no room, only the series of the fixed stations is kept" {
  var cache = SeriesCache(1, room: each(0, 1))
  for bays in 1..5 { _ = cache.weigh(network(1, bays), 10, 10, :all) }
  expect cache.lengths() == [1]
}

test "a large fleet with few bays is weighed afresh" {
  var cache = SeriesCache(2)
  stations = network(1_000_003, 1)
  expect cache.weigh(stations, 0, 100, :all) == convolution.weigh(stations, 100, :all)
  expect cache.lengths().is_empty()
}
