// The mixes that a plan's prices allow, and what they cost.
import big { Nat }
import ./plan { Money, Option, Price, Prices }
import ./ratio { nat }

pub const max_mixes = 20_000

// A few large limits allow more mixes than an Int can count.
pub fn mix_count(prices: Prices) -> Nat {
  var count = nat(prices.trucks.limit + 1)
  for price in prices.bays { count = count.mul(nat(price.limit + 1)) }

  count.checked_sub(nat(1)) else panic("buying nothing was counted")
}

// The cost of buying everything. It's none if that's more than a cost can be.
pub fn highest_cost(prices: Prices) -> Money? {
  cost_of(prices, prices.trucks.limit, prices.bays.map(price => price.limit))
}

// Every mix, by lower cost, then fewer trucks, and then fewer bays, station by station.
pub fn all_mixes(prices: Prices) -> List<Option> {
  var mixes = List<Option>()
  choices = bay_choices(prices.bays)
  for trucks in 0..prices.trucks.limit + 1 {
    for bays in choices {
      if trucks == 0 and bays.all(extra => extra == 0) { continue }
      cost = cost_of(prices, trucks, bays) else panic("a plan is refused if a mix costs too much")
      mixes.push(Option { cost, trucks, bays })
    }
  }

  mixes.sorted_by(mix => mix.cost)
}

// Every way to add bays within the limits, by fewer bays, station by station.
fn bay_choices(prices: [Price]) -> List<List<Size>> {
  last = prices.last() else return [[]]
  var choices = List<List<Size>>()
  for earlier in bay_choices(prices[..prices.size - 1]) {
    for extra in 0..last.limit + 1 { choices.push(earlier + [extra]) }
  }

  choices
}

fn cost_of(prices: Prices, trucks: Size, bays: [Size]) -> Money? {
  require bays.size == prices.bays.size

  var cost = try charge(prices.trucks, trucks)
  for at, extra in bays {
    cost = try cost.checked_add(try charge(prices.bays[at], extra))
  }

  cost
}

fn charge(price: Price, count: Size) -> Money? {
  if count == 0 { return 0 }
  Money.units(try price.unit.units.checked_mul(count)).checked_add(price.setup)
}
