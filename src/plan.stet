// What the fleet planner tells us.
import ./convolution { Count }
import ./ratio { Ratio }
import ./routing { Routing }

pub type Bays = limited(Count) | unlimited

// `minutes` is the average service time.
pub data Station { name: Text, bays: Bays, minutes: Ratio } where not minutes.is_zero()

pub type Money = Decimal(2)

// An expansion: a listed one, or a mix. `bays` has the extra bays for each of the plan's stations.
pub data Option { cost: Money, trucks: Size, bays: List<Size> }

pub const max_limit = 500

// Up to `limit` of a thing may be bought at `unit` each, and `setup` is paid once if any are.
pub data Price { unit: Money, setup: Money, limit: Size } where limit <= max_limit

pub const not_for_sale = Price { unit: 0, setup: 0, limit: 0 }

// `bays` has a price for each of the plan's stations.
pub data Prices { trucks: Price, bays: List<Price> }

// The first station is the road, where `promise` trucks should be for at least the `target` share
// of the time. Nothing that costs more than the `budget` may be bought.
pub data Plan {
  fleet: Count,
  promise: Count,
  target: Ratio,
  stations: List<Station>,
  routing: Routing,
  options: List<Option> = [],
  prices: Prices? = none,
  budget: Money? = none,
}
  where stations.size > 0,
    routing.shares.size == stations.size,
    options.all(option => option.bays.size == stations.size),
    if prices is some(given) { given.bays.size == stations.size }

pub fn Plan.can_afford(self, cost: Money) -> Bool {
  // Only what costs more than a budget is ruled out.
  claim result == not (@budget is some(most) and cost.units > most.units)

  budget = @budget else return true
  cost <= budget
}

pub spec fn has_gained(before: Station, after: Station, extra_bays: Int) -> Bool {
  after.name == before.name and after.minutes == before.minutes and match before.bays {
    :limited(bays) => after.bays is :limited(more) and more == bays + extra_bays
    :unlimited => after.bays is :unlimited
  }
}

// An option adds just the trucks and bays that it lists, and changes nothing else.
pub spec fn is_expansion(after: Plan, before: Plan, option: Option) -> Bool {
  after.fleet == before.fleet + option.trucks
    and after.promise == before.promise
    and after.target == before.target
    and after.routing == before.routing
    and after.stations.size == before.stations.size
    and option.bays.size == before.stations.size
    and every at, station in before.stations {
      has_gained(station, after.stations[at], option.bays[at])
    }
}

// The plan as it would be after buying `option`.
pub fn Plan.expanded(self, option: Option) -> Plan {
  require option.bays.size == @stations.size
  claim is_expansion(result, self, option)

  var stations = copy @stations
  for at, extra in option.bays {
    if stations[at].bays is :limited(bays) { stations[at].bays = :limited(bays + extra) }
  }

  Plan {
    fleet: @fleet + option.trucks,
    promise: @promise,
    target: @target,
    stations,
    routing: @routing,
  }
}
