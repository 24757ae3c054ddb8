import ./markov { Draft, Few, Place }

type StationCount = Int where 1 <= it <= 4

test "matches the Markov chain" (
  drafts: [Draft; 4],
  count: StationCount,
  fleet: Few,
  promise: Few,
) {
  places = markov.places_from(drafts[..count])
  states = markov.long_run(places, fleet)
  plan = markov.plan_of(places, fleet, promise)
  kept = markov.average(states, trucks => if trucks[0] >= promise { 1 } else { 0 })
  expect availability(plan).equals(kept)

  found = solve(plan)
  for at, place in places {
    expected = Ratio { numerator: found.trucks.parts[at], denominator: found.trucks.whole }
    expect expected.equals(markov.average(states, trucks => trucks[at]))

    busy = markov.average(states, trucks => place.busy_bays(trucks[at]))
    if place.bays is some(bays) {
      expect found.utilization[at] is some(share) and share.mul(Ratio(bays)).equals(busy)
    } else {
      expect found.utilization[at] is none
    }
  }
}

// With one truck working, one spare and one bay that's ten times as quick, the chances of 0, 1 and
// 2 trucks in the workshop are as 100 to 10 to 1.
test "the machine repair problem, by hand" {
  places = [
    Place { bays: 1, minutes: 10, parts: [0, 1] },
    Place { bays: 1, minutes: 1, parts: [1, 0] },
  ]
  expect availability(markov.plan_of(places, fleet: 2, promise: 1)).equals(Ratio(110, 111))
}

// The stations form a ring, and each pair is its bays and minutes.
fn bottlenecks(ring: [(Int?, Int)]) -> List<Int> {
  found = solve(markov.plan_of(markov.ring(ring), fleet: 4, promise: 1))
  List.filled_by(ring.size, at => at).filter(at => found.is_bottleneck(at))
}

test "the bottleneck has the most work for each bay, off the road" {
  expect bottlenecks([(1, 100), (3, 9), (1, 4)]) == [2]
  expect bottlenecks([(1, 100), (2, 8), (1, 4)]) == [1, 2]
  expect bottlenecks([(1, 100), (none, 50), (1, 4)]) == [2]
  expect bottlenecks([(1, 100), (100, 50), (1, 4)]) == [2]
  expect bottlenecks([(1, 100), (none, 50)]) == []
}
