// The mixes that a plan's prices allow, and what they cost.
import big { Nat }
import ./plan { Money, Option, Price, Prices }
import ./ratio { nat }

pub const max_mixes = 20_000

spec fn cents_for(price: Price, count: Int) -> Int {
  if count == 0 { 0 } else { count * price.unit.units + price.setup.units }
}

spec fn cents_for_bays(prices: [Price], bays: [Size], end: Int) -> Int {
  price = prices.get(end - 1) else return 0
  extra = bays.get(end - 1) else return 0
  cents_for_bays(prices, bays, end - 1) + cents_for(price, extra)
}

spec fn is_within(bays: [Size], prices: [Price]) -> Bool {
  bays.size == prices.size and every at in 0..bays.size { bays[at] <= prices[at].limit }
}

// A mix is within the limits, buys something, and costs exactly what the prices add up to.
pub spec fn is_mix(option: Option, prices: Prices) -> Bool {
  option.trucks <= prices.trucks.limit
    and is_within(option.bays, prices.bays)
    and (option.trucks > 0 or any extra in option.bays { extra > 0 })
    and option.cost.units
      == cents_for(prices.trucks, option.trucks)
        + cents_for_bays(prices.bays, option.bays, option.bays.size)
}

// A few large limits allow more mixes than an Int can count.
pub fn mix_count(prices: Prices) -> Nat {
  var count = nat(prices.trucks.limit + 1)
  for price in prices.bays { count = count.mul(nat(price.limit + 1)) }

  count.checked_sub(nat(1)) else panic("buying nothing was counted")
}

// The cost of buying everything. It's none if that's more than a cost can be.
pub fn highest_cost(prices: Prices) -> Money? {
  cost_of(prices, prices.trucks.limit, prices.bays.map(price => price.limit))
}

// Every mix, by lower cost, then fewer trucks, and then fewer bays, station by station.
pub fn all_mixes(prices: Prices) -> List<Option> {
  claim every mix in result { is_mix(mix, prices) }
  claim every mix: Option {
    if is_mix(mix, prices) { result.has(mix) }
  }

  claim every later in 0..result.size {
    every at in 0..later { result[at].cost <= result[later].cost }
  }

  var mixes = List<Option>()
  choices = bay_choices(prices.bays)
  for trucks in 0..prices.trucks.limit + 1 {
    for at, bays in choices {
      invariant every mix: Option {
        if is_mix(mix, prices)
            and (mix.trucks < trucks or (mix.trucks == trucks and choices[..at].has(mix.bays))) {
          mixes.has(mix)
        }
      }

      if trucks == 0 and bays.all(extra => extra == 0) { continue }
      cost = cost_of(prices, trucks, bays) else panic("a plan is refused if a mix costs too much")
      mixes.push(Option { cost, trucks, bays })
    }
  }

  mixes.sorted_by(mix => mix.cost)
}

// Every way to add bays within the limits, by fewer bays, station by station.
fn bay_choices(prices: [Price]) -> List<List<Size>> {
  claim every bays in result { is_within(bays, prices) }
  claim every bays: List<Size> {
    if is_within(bays, prices) { result.has(bays) }
  }

  last = prices.last() else return [[]]
  var choices = List<List<Size>>()
  shorter = bay_choices(prices[..prices.size - 1])
  for at, earlier in shorter {
    invariant every bays: List<Size> {
      if is_within(bays, prices) and shorter[..at].has(bays[..bays.size - 1]) { choices.has(bays) }
    }

    for extra in 0..last.limit + 1 {
      invariant every bays: List<Size> {
        if is_within(bays, prices)
            and bays[..bays.size - 1] == earlier
            and bays[bays.size - 1] < extra {
          choices.has(bays)
        }
      }

      choices.push(earlier + [extra])
    }
  }

  choices
}

fn cost_of(prices: Prices, trucks: Size, bays: [Size]) -> Money? {
  require bays.size == prices.bays.size
  claim if result is some(total) {
    total.units == cents_for(prices.trucks, trucks) + cents_for_bays(prices.bays, bays, bays.size)
  }

  var cost = try charge(prices.trucks, trucks)
  for at, extra in bays {
    cost = try cost.checked_add(try charge(prices.bays[at], extra))
  }

  cost
}

fn charge(price: Price, count: Size) -> Money? {
  if count == 0 { return 0 }
  Money.units(try price.unit.units.checked_mul(count)).checked_add(price.setup)
}
