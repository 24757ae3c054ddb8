// Solves a plan's mixes exactly, and shares the work that they have in common.
//
// Mixes that differ only in trucks are items of one series. Those that differ in bays share the
// series of the stations that come before the first difference, so the priced stations go last.
part proofs/mix_solver

import ./circulation
import ./convolution { Count, Station, Tally, is_availability }
import ./plan { Option, Plan, Prices, is_expansion }
import ./ratio { Ratio, is_equal }
import ./series_cache { SeriesCache }

// `order` has the positions of the plan's stations, as they're convolved. `solved` has the
// availability of a network with a fleet. `least_reach` belongs to `look_ahead`.
pub type MixSolver {
  pub readonly plan: Plan,
  order: List<Int>,
  most_spares: Size,
  cache: SeriesCache,
  solved: Map<(List<Station>, Count), Ratio> = Map(),
  least_reach: Size = 0,
}
  claim is_order(@order, @plan.stations.size)
  claim every key, share in @solved { is_availability(share, key.0, key.1, @plan.promise) }

// Whether `order` has the road's position, and then each of the others once.
spec fn is_order(order: [Int], count: Int) -> Bool {
  order.size == count and order.first() == 0 and is_permutation(order[1..], range_list(1, count))
}

pub fn MixSolver.new(take plan: Plan, prices: Prices) -> MixSolver {
  require prices.bays.size == plan.stations.size

  unpriced = 1 + prices.bays[1..].count(price => price.limit == 0)
  order = sharing_order(plan, prices)
  MixSolver { plan, order, most_spares: prices.trucks.limit, cache: SeriesCache(unpriced) }
}

// The road, the stations that have no price, and then the rest. A station takes longer the more
// bays it has, and is convolved less often the earlier it comes.
fn sharing_order(plan: Plan, prices: Prices) -> List<Int> {
  require prices.bays.size == plan.stations.size
  claim is_order(result, plan.stations.size)

  off_road: List<Int> = List.filled_by(plan.stations.size - 1, at => at + 1)
  [0] + off_road.sorted_by(
    at => (prices.bays[at].limit > 0, -circulation.usable_bays(plan.stations[at], plan.fleet))
  )
}

// Whether `share` is the availability that the mix would have as a listed option, in whatever
// terms.
pub spec fn is_as_listed(share: Ratio, plan: Plan, mix: Option) -> Bool {
  opaque
  every expanded: Plan, listed: Ratio {
    if is_expansion(expanded, plan, mix) and circulation.is_availability_of(listed, expanded) {
      is_equal(share, listed)
    }
  }
}

pub fn MixSolver.availability(edit self, mix: Option) -> Ratio {
  require mix.bays.size == @plan.stations.size
  claim is_as_listed(result, @plan, mix)

  reach = @look_ahead(mix.trucks)
  plan_ahead = @plan.expanded(Option { ..mix, trucks: reach })
  network = circulation.network(plan_ahead)
  stations = @order.map(at => network[at])
  fleet = @plan.fleet + mix.trucks
  share = @solve(stations, fleet, plan_ahead.fleet)

  // The share is carried back to the plan's order, and then to the mix's own network.
  proof order_permutes(@order, network, stations)
  proof convolution.reordering_keeps_availability(share, stations, network, fleet, @plan.promise)
  proof circulation.agrees_with_own_network(share, network, plan_ahead, fleet)
  prove every own: Plan {
    if is_expansion(own, @plan, mix) { own.stations == plan_ahead.stations }
  }

  share
}

// The most spares to solve for along with a mix that has so many. The search may end before it gets
// to those, so this goes up in steps of an eighth of the fleet.
fn MixSolver.look_ahead(edit self, spares: Size) -> Size {
  require spares <= @most_spares

  // A search that ends among bays alone never needs a larger fleet. But once it has tried a spare,
  // it's likely to try some with each new choice of bays, so even a mix with none takes one step.
  if spares > 0 { @least_reach = 1 }

  var reach = 0
  while reach < max(spares, @least_reach) { reach += (@plan.fleet + reach) / 8 + 1 }

  min(reach, @most_spares)
}

// The network's availability with the smallest fleet. If that isn't known yet, every fleet up to
// the largest is solved with it, for the mixes to come.
fn MixSolver.solve(
  edit self,
  stations: List<Station>,
  smallest_fleet: Count,
  largest_fleet: Count,
) -> Ratio {
  require stations.size > 0, smallest_fleet <= largest_fleet
  claim is_availability(result, stations, smallest_fleet, @plan.promise)

  if @solved.get((stations, smallest_fleet)) is some(known) { return known }

  shares = availabilities(edit @cache, stations, smallest_fleet, largest_fleet, @plan.promise)
  for extra, share in shares { @solved[(copy stations, smallest_fleet + extra)] = share }

  shares[0]
}

// The availability with each fleet from the smallest to the largest.
fn availabilities(
  edit cache: SeriesCache,
  stations: [Station],
  smallest_fleet: Count,
  largest_fleet: Count,
  promise: Size,
) -> List<Ratio> {
  require stations.size > 0, smallest_fleet <= largest_fleet
  claim result.size == largest_fleet + 1 - smallest_fleet
  claim every at, share in result {
    is_availability(share, stations, smallest_fleet + at, promise)
  }

  tally = quicker_tally(promise, smallest_fleet)
  tallied = cache.weigh(stations, smallest_fleet, largest_fleet, tally)
  all = cache.weigh(stations, smallest_fleet, largest_fleet, :all)
  var shares = List<Ratio>()
  for at in 0..all.size {
    // Each share so far is that of its own fleet.
    invariant every done, share in shares {
      is_availability(share, stations, smallest_fleet + done, promise)
    }

    counted = Ratio { numerator: tallied[at], denominator: all[at] }
    share = if tally is :at_least(_) { counted } else { counted.complement() }
    proof convolution.tallies_add_up(stations, stations.size - 1, smallest_fleet + at, promise)
    prove is_availability(share, stations, smallest_fleet + at, promise)
    shares.push(share)
  }

  shares
}

// Either tally gives the availability, and zeros cost next to nothing to convolve. The road's
// series is zero below the promise for `:at_least`, and from the promise on for `:short_of`.
//
// Three quarters of the fleet is a cautious line, and not where the two break even. That depends on
// the stations, and is usually lower. Above the line `:at_least` is clearly quicker, often by half,
// and below it this keeps to the tally that a listed option uses. Moving it changes no answer.
fn quicker_tally(promise: Size, fleet: Count) -> Tally {
  if 4 * promise > 3 * fleet { :at_least(promise) } else { :short_of(promise) }
}
