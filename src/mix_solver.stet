// Solves a plan's mixes exactly, and shares the work that they have in common.
//
// Mixes that differ only in trucks are items of one series. Those that differ in bays share the
// series of the stations that come before the first difference, so the priced stations go last.
import ./circulation
import ./convolution { Count, Station, is_availability }
import ./plan { Option, Plan, Prices, is_expansion }
import ./ratio { Ratio, is_equal }
import ./series_cache { SeriesCache }

// `order` has the positions of the plan's stations, as they're convolved. `solved` has the
// availability of a network with a fleet.
pub type MixSolver {
  pub readonly plan: Plan,
  order: List<Int>,
  most_spares: Size,
  cache: SeriesCache,
  solved: Map<(List<Station>, Count), Ratio> = Map(),
  has_seen_spares: Bool = false,
}
  claim is_order(@order, @plan.stations.size)
  claim every key, share in @solved { is_availability(share, key.0, key.1, @plan.promise) }

// Whether `order` has the road's position, and then each of the others once.
spec fn is_order(order: [Int], count: Int) -> Bool {
  order.size == count and order.first() == 0 and is_permutation(order[1..], range_list(1, count))
}

pub fn MixSolver.new(take plan: Plan, prices: Prices) -> MixSolver {
  require prices.bays.size == plan.stations.size

  unpriced = 1 + prices.bays[1..].count(price => price.limit == 0)
  order = sharing_order(plan, prices)
  MixSolver { plan, order, most_spares: prices.trucks.limit, cache: SeriesCache(unpriced) }
}

// The road, the stations that have no price, and then the rest. A station takes longer the more
// bays it has, and is convolved less often the earlier it comes.
fn sharing_order(plan: Plan, prices: Prices) -> List<Int> {
  require prices.bays.size == plan.stations.size
  claim is_order(result, plan.stations.size)

  off_road: List<Int> = List.filled_by(plan.stations.size - 1, at => at + 1)
  [0] + off_road.sorted_by(
    at => (prices.bays[at].limit > 0, -circulation.usable_bays(plan.stations[at], plan.fleet))
  )
}

// Whether `share` is the availability that the mix would have as a listed option, in whatever
// terms.
pub spec fn is_as_listed(share: Ratio, plan: Plan, mix: Option) -> Bool {
  opaque
  every expanded: Plan, listed: Ratio {
    if is_expansion(expanded, plan, mix) and circulation.is_availability_of(listed, expanded) {
      is_equal(share, listed)
    }
  }
}

pub fn MixSolver.availability(edit self, mix: Option) -> Ratio {
  require mix.bays.size == @plan.stations.size
  claim is_as_listed(result, @plan, mix)

  if mix.trucks > 0 { @has_seen_spares = true }
  largest = @plan.expanded(Option { ..mix, trucks: @look_ahead(mix.trucks) })
  network = circulation.network(largest)
  stations = @order.map(at => network[at])
  fleet = @plan.fleet + mix.trucks
  share = @solve(stations, fleet, largest.fleet)

  // The share is carried back to the plan's order, and then to the mix's own network.
  proof order_permutes(@order, network, stations)
  proof convolution.reordering_keeps_availability(share, stations, network, fleet, @plan.promise)
  proof circulation.agrees_with_own_network(share, network, largest, fleet)
  prove every own: Plan {
    if is_expansion(own, @plan, mix) { own.stations == largest.stations }
  }

  share
}

proof fn order_permutes(order: [Int], network: [Station], stations: [Station]) {
  require is_order(order, network.size), stations.size == order.size
  require every at in 0..order.size { network.get(order[at]) == stations[at] }
  claim is_permutation(stations[1..], network[1..])

  positions = order[1..]
  prove stations[1..] == positions.map(at => network.get(at) else network[0])
  prove network[1..] == range_list(1, network.size).map(at => network.get(at) else network[0])
}

// The most spares that are solved along with so many. The search may end before it gets to those,
// so the fleet only grows by an eighth at a time, and not at all until a mix has had spares.
fn MixSolver.look_ahead(self, spares: Size) -> Size {
  require spares <= @most_spares

  if not @has_seen_spares { return spares }
  var reach = 0
  while reach < max(spares, 1) { reach += (@plan.fleet + reach) / 8 + 1 }

  min(reach, @most_spares)
}

// The network's availability with `fleet` trucks. If that isn't known yet, the larger fleets up to
// `largest` are solved with it.
fn MixSolver.solve(edit self, stations: List<Station>, fleet: Count, largest: Count) -> Ratio {
  require stations.size > 0, fleet <= largest
  claim is_availability(result, stations, fleet, @plan.promise)

  if @solved.get((stations, fleet)) is some(known) { return known }

  shares = availabilities(edit @cache, stations, fleet, largest, @plan.promise)
  for extra, share in shares { @solved[(copy stations, fleet + extra)] = share }

  shares[0]
}

// The availability with each fleet from `first` to `last`.
fn availabilities(
  edit cache: SeriesCache,
  stations: [Station],
  first: Count,
  last: Count,
  promise: Size,
) -> List<Ratio> {
  require stations.size > 0, first <= last
  claim result.size == last + 1 - first
  claim every at, share in result { is_availability(share, stations, first + at, promise) }

  // Either tally will do, so this takes the one whose zeros save more of the work.
  counts_kept = 4 * promise > 3 * first
  tallied = cache.weigh(
    stations,
    first,
    last,
    if counts_kept { :at_least(promise) } else { :short_of(promise) },
  )
  all = cache.weigh(stations, first, last, :all)
  var shares = List<Ratio>()
  for at in 0..all.size {
    invariant every done, share in shares {
      is_availability(share, stations, first + done, promise)
    }

    counted = Ratio { numerator: tallied[at], denominator: all[at] }
    share = if counts_kept { counted } else { counted.complement() }
    proof convolution.tallies_add_up(stations, stations.size - 1, first + at, promise)
    prove is_availability(share, stations, first + at, promise)
    shares.push(share)
  }

  shares
}
