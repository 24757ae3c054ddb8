import ./plan { not_for_sale }

test "lists the mixes by cost, then trucks and then bays, and charges a setup once" {
  prices = Prices {
    trucks: Price { unit: 5, setup: 0, limit: 1 },
    bays: [
      not_for_sale,
      Price { unit: 0.25, setup: 4.75, limit: 2 },
      Price { unit: 0, setup: 5, limit: 1 },
    ],
  }

  expect all_mixes(prices).map(mix => "{mix.cost}: {mix.trucks} {mix.bays}") == [
    "5.00: 0 [0, 0, 1]",
    "5.00: 0 [0, 1, 0]",
    "5.00: 1 [0, 0, 0]",
    "5.25: 0 [0, 2, 0]",
    "10.00: 0 [0, 1, 1]",
    "10.00: 1 [0, 0, 1]",
    "10.00: 1 [0, 1, 0]",
    "10.25: 0 [0, 2, 1]",
    "10.25: 1 [0, 2, 0]",
    "15.00: 1 [0, 1, 1]",
    "15.25: 1 [0, 2, 1]",
  ]
}

pub type Limit = Int where 0 <= it <= 3

// A price that a test can have generated.
pub data Quote { unit: u8, setup: u8, limit: Limit }

pub fn Quote.price(self) -> Price {
  Price { unit: Money.units(@unit), setup: Money.units(@setup), limit: @limit }
}

test "the count and the highest cost are those of the mixes" (trucks: Quote, bays: [Quote; 3]) {
  prices = Prices { trucks: trucks.price(), bays: bays.map(quote => quote.price()) }
  mixes = all_mixes(prices)
  expect mix_count(prices) == nat(mixes.size)
  expect Set.of(mixes.map(mix => (mix.trucks, mix.bays))).size == mixes.size
  expect highest_cost(prices) == (mixes.last()?.cost else 0)
}
