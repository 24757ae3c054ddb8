import ./markov { Draft }
import ./plan { Price, not_for_sale }

fn up_to(limit: Size) -> Price { Price { ..not_for_sale, limit } }

type StationCount = Int where 1 <= it <= 4
type Fleet = Int where 1 <= it <= 30
type Spares = Int where 0 <= it <= 12
type Extra = Int where 0 <= it <= 2

test "in any order, each mix has the availability that it would as a listed option" (
  drafts: [Draft; 4],
  count: StationCount,
  fleet: Fleet,
  promise: Fleet,
  limits: [Extra; 4],
  mixes: [(Spares, [Extra; 4]); 16],
) {
  plan = markov.plan_of(markov.places_from(drafts[..count]), fleet, promise)
  var solver =
    MixSolver(plan, Prices { trucks: up_to(12), bays: limits[..count].map(limit => up_to(limit)) })
  for (trucks, extras) in mixes {
    mix = Option { cost: 0, trucks, bays: List.filled_by(count, at => min(extras[at], limits[at])) }
    expect solver.availability(mix).equals(circulation.availability(plan.expanded(mix)))
  }
}

// A ring of 80 trucks, with each station's bays and limit.
fn ring_solver(stations: [(Int?, Size)]) -> MixSolver {
  places = markov.ring(stations.map(((bays, _)) => (bays, 1)))
  prices = Prices { trucks: up_to(30), bays: stations.map(((_, limit)) => up_to(limit)) }
  MixSolver(markov.plan_of(places, fleet: 80, promise: 1), prices)
}

test "the priced stations go last, and the one with the fewest bays last of all" {
  expect ring_solver([(1, 0), (2, 5), (8, 5), (none, 0), (1, 5), (1, 0)]).order
    == [0, 3, 5, 2, 1, 4]
}

test "a generous limit on trucks is only worked through as far as the mixes get" {
  var solver = ring_solver([(1, 0), (1, 0)]), largest_fleets = List<Int?>()
  for trucks in [0, 1, 11, 12, 24] {
    _ = solver.availability(Option { cost: 0, trucks, bays: [0, 0] })
    largest_fleets.push(solver.solved.keys().map(((_, fleet)) => Int(fleet)).max())
  }

  expect largest_fleets == [80, 91, 91, 103, 110]
}

test "once a mix has had spares, a new choice of bays is solved with some too" {
  var solver = ring_solver([(1, 0), (1, 2)]), solved = List<Int>()
  for (trucks, bays) in [(0, 1), (1, 0), (0, 2)] {
    before = solver.solved.size
    _ = solver.availability(Option { cost: 0, trucks, bays: [0, bays] })
    solved.push(solver.solved.size - before)
  }

  expect solved == [1, 11, 12]
}
