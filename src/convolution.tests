type Few = Int where 1 <= it <= 7

// Every way to put `fleet` trucks at `count` stations.
fn distributions(count: Int, fleet: Int) -> List<List<Int>> {
  if count == 1 { return [[fleet]] }
  var all = List<List<Int>>()
  for here in 0..=fleet {
    for rest in distributions(count - 1, fleet - here) { all.push(rest + [here]) }
  }

  all
}

// Gordon and Newell's product, as the textbook has it.
fn textbook_weight(stations: [Station], distribution: [Int]) -> Ratio {
  var running = Ratio(1)
  for position, station in stations {
    for truck in 1..=distribution[position] {
      running = running.mul(Ratio { numerator: station.load, denominator: nat(1) })
      running = running.mul(Ratio(station.bays, min(truck, station.bays)))
    }
  }

  running.reduced()
}

fn average(stations: [Station], fleet: Int, measure: fn([Int]) -> Size) -> Ratio {
  var total = Ratio(0), measured = Ratio(0)
  for distribution in distributions(stations.size, fleet) {
    chance = textbook_weight(stations, distribution)
    total = total.add(chance).reduced()
    measured = measured.add(chance.mul(Ratio(measure(distribution)))).reduced()
  }

  measured.div(total)
}

test "matches a sum over every distribution" (
  road: (Few, Few),
  others: [(Few, Few)?; 3],
  fleet: Few,
  promise: Few,
) {
  var stations: List<Station> = [Station { bays: road.0, load: nat(road.1) }]
  for other in others {
    if other is some((bays, load)) { stations.push(Station { bays, load: nat(load) }) }
  }

  short = average(stations, fleet, trucks => if trucks[0] < promise { 1 } else { 0 })
  expect shortfall(stations, fleet, promise).equals(short)
  kept = weigh(stations, fleet, :at_least(promise))[fleet]
  expect Ratio { numerator: kept, denominator: weigh(stations, fleet, :all)[fleet] }.equals(
    short.complement()
  )

  expected = expected_trucks(stations, fleet)
  busy = busy_bays(stations, fleet)
  for at, station in stations {
    present = Ratio { numerator: expected.parts[at], denominator: expected.whole }
    expect present.equals(average(stations, fleet, trucks => trucks[at]))
    expect busy[at].equals(average(stations, fleet, trucks => min(trucks[at], station.bays)))
  }
}

test "a large fleet is spread evenly over like stations, with no overflow" {
  stations = List.filled(3, Station { bays: 12, load: nat(1_000_000_007) })
  expected = expected_trucks(stations, 300)
  expect expected.parts == List.filled(3, expected.whole.mul(nat(100)))
}
