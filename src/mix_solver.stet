// Solves a plan's mixes exactly, and shares the work that they have in common.
//
// Mixes that differ only in trucks are items of one series. Those that differ in bays share the
// series of the stations that come before the first difference, so the priced stations go last.
import ./circulation
import ./convolution { Count, Station }
import ./plan { Option, Plan, Prices }
import ./ratio { Ratio }
import ./series_cache { SeriesCache }

// `order` has the positions of the plan's stations, as they're convolved. `solved` has the
// availability of a network with a fleet.
pub type MixSolver {
  pub readonly plan: Plan,
  order: List<Size>,
  most_spares: Size,
  cache: SeriesCache,
  solved: Map<(List<Station>, Count), Ratio> = Map(),
  has_seen_spares: Bool = false,
}

pub fn MixSolver.new(take plan: Plan, prices: Prices) -> MixSolver {
  require prices.bays.size == plan.stations.size

  unpriced = 1 + prices.bays[1..].count(price => price.limit == 0)
  order = sharing_order(plan, prices)
  MixSolver { plan, order, most_spares: prices.trucks.limit, cache: SeriesCache(unpriced) }
}

// The road, the stations that have no price, and then the rest. A station takes longer the more
// bays it has, and is convolved less often the earlier it comes.
fn sharing_order(plan: Plan, prices: Prices) -> List<Size> {
  require prices.bays.size == plan.stations.size

  off_road: List<Size> = List.filled_by(plan.stations.size - 1, at => at + 1)
  [0] + off_road.sorted_by(
    at => (prices.bays[at].limit > 0, -circulation.usable_bays(plan.stations[at], plan.fleet))
  )
}

// The availability that the mix would have as a listed option, though perhaps in other terms.
pub fn MixSolver.availability(edit self, mix: Option) -> Ratio {
  require mix.bays.size == @plan.stations.size

  if mix.trucks > 0 { @has_seen_spares = true }
  largest = @plan.expanded(Option { ..mix, trucks: @look_ahead(mix.trucks) })
  network = circulation.network(largest)
  @solve(@order.map(at => network[at]), @plan.fleet + mix.trucks, largest.fleet)
}

// The most spares that are solved along with so many. The search may end before it gets to those,
// so the fleet only grows by an eighth at a time, and not at all until a mix has had spares.
fn MixSolver.look_ahead(self, spares: Size) -> Size {
  require spares <= @most_spares

  if not @has_seen_spares { return spares }
  var reach = 0
  while reach < max(spares, 1) { reach += (@plan.fleet + reach) / 8 + 1 }

  min(reach, @most_spares)
}

// The network's availability with `fleet` trucks. If that isn't known yet, the larger fleets up to
// `largest` are solved with it.
fn MixSolver.solve(edit self, stations: List<Station>, fleet: Count, largest: Count) -> Ratio {
  require stations.size > 0, fleet <= largest

  if @solved.get((stations, fleet)) is some(known) { return known }

  shares = availabilities(edit @cache, stations, fleet, largest, @plan.promise)
  for extra, share in shares { @solved[(copy stations, fleet + extra)] = share }

  shares[0]
}

// The availability with each fleet from `first` to `last`.
fn availabilities(
  edit cache: SeriesCache,
  stations: [Station],
  first: Count,
  last: Count,
  promise: Size,
) -> List<Ratio> {
  require stations.size > 0, first <= last

  // Either tally will do, so this takes the one whose zeros save more of the work.
  counts_kept = 4 * promise > 3 * first
  tallied = cache.weigh(
    stations,
    first,
    last,
    if counts_kept { :at_least(promise) } else { :short_of(promise) },
  )
  all = cache.weigh(stations, first, last, :all)
  List.filled_by(all.size, at => {
    share = Ratio { numerator: tallied[at], denominator: all[at] }
    if counts_kept { share } else { share.complement() }
  })
}
