import ./markov { Draft }
import ./outcome { assess }
import ./plan { Price, not_for_sale }
import ./plan_file
import ./pricing { Quote }
import ./circulation

// Each row's cost, spare trucks and extra bays.
fn rows(text: Str) -> List<Text> {
  plan = plan_file.parse(text)
  mixes_to_show(plan, plan.prices else panic("it has prices"), assess(plan))
    .map(row => "{row.option.cost}: {row.option.trucks} {row.option.bays}")
}

// The shop and the wash are alike, so a bay at either gives 128/179. A spare gives 88/109.
fn twin_rows(target: Str, prices: [Str]) -> List<Text> {
  rows("""
    fleet 3
    promise 2 on road
    target {target}
    station shop bays 1 time 1d
    station road bays 2 time 4d
    station wash bays 1 time 1d
    route road -> shop 1
    route shop -> wash 1
    route wash -> road 1
    {prices.map(price => "price {price}").join("\n")}
    """)
}

test "the cheapest mix that meets the target is the best, even if it only equals it" {
  prices = ["trucks 5 up to 1", "shop 4.99 up to 1"]
  expect twin_rows("128/179", prices) == ["4.99: 0 [0, 1, 0]"]
  expect twin_rows("72%", prices) == ["4.99: 0 [0, 1, 0]", "5.00: 1 [0, 0, 0]"]
}

test "equal costs go to more availability, and then to fewer bays in the stations' order" {
  expect twin_rows("70%", ["trucks 5 up to 1", "shop 5 up to 1"]) == ["5.00: 1 [0, 0, 0]"]
  expect twin_rows("70%", ["wash 5 up to 1", "shop 5 up to 1"]) == ["5.00: 0 [0, 0, 1]"]
  expect twin_rows("70%", ["shop 5 up to 1", "wash 5 up to 1"]) == ["5.00: 0 [0, 0, 1]"]
}

test "bays that no truck could use aren't bought, even if they're free or nothing meets the target" {
  expect twin_rows(each("70%", "100%"), ["shop 0 up to 500"]) == ["0.00: 0 [0, 2, 0]"]
  expect twin_rows("100%", ["shop 1 up to 500"]) == ["1.00: 0 [0, 1, 0]", "2.00: 0 [0, 2, 0]"]
}

// Every truck is driven and has a bay, so each spare multiplies the chance of falling short by the
// share of its time that a truck is in the shop.
fn spare_rows(shop_time: Str, promise: Int, budget: Str? = none) -> List<Text> {
  rows("""
    fleet 1
    promise {promise} on road
    target 100%
    station road bays unlimited time 1d
    station shop bays unlimited time {shop_time}
    route road -> shop 1
    route shop -> road 1
    price trucks 1 up to 5
    {budget.map(amount => "budget {amount}") else ""}
    """)
    .map(row => row.cut('.').0)
}

test "a row takes exactly nine tenths of the row above's chance, and the best always has one" {
  expect spare_rows("9d", promise: 1) == ["1", "2", "3", "4", "5"]
  expect spare_rows("9.00000000000000000001d", promise: 1) == ["2", "4", "5"]
  expect spare_rows("99d", promise: 1) == ["5"]
}

test "if no mix gains anything, the first is the best" {
  expect spare_rows("1d", promise: 7) == ["1"]
}

test "the best mix that the budget pays for has a row, even if it had none without a budget" {
  expect spare_rows("99d", promise: 1, budget: "3.99") == ["3"]
  expect spare_rows("9.00000000000000000001d", promise: 1, budget: "3") == ["2", "3"]
  expect spare_rows("9d", promise: 1, budget: "0.99").is_empty()
}

type Fleet = Int where 1 <= it <= 20
type Spares = Int where 0 <= it <= 12

// Amounts of up to two cents make ties common, and limits of up to two keep the mixes few.
fn small_price(quote: Quote) -> Price {
  Quote { unit: quote.unit % 3, setup: quote.setup % 3, limit: min(quote.limit, 2) }.price()
}

// The table of mixes, when each is solved as a listed option would be, and then they're ranked.
fn plain_rows(plan: Plan, prices: Prices) -> List<Purchase> {
  var ranked = pricing.all_mixes(prices)
    .map(mix => Purchase { option: mix, outcome: assess(plan.expanded(mix)) })
  ranked.sort_with(
    (a, b) => a.option.cost < b.option.cost
      or (a.option.cost == b.option.cost and a.has_more_than(b))
  )
  most = ranked.find_where(row => not ranked.any(other => other.has_more_than(row))) else return []
  best = ranked.find_where(row => row.outcome.meets_target) else most

  var shown = List<Purchase>(), above = assess(plan).availability.complement()
  for row in ranked[..best] {
    short = row.outcome.availability.complement()
    if above.mul(Ratio(9)).is_below(short.mul(Ratio(10))) { continue }
    shown.push(row)
    above = short
  }

  shown + [ranked[best]]
}

fn Purchase.has_more_than(self, other: Purchase) -> Bool {
  other.outcome.availability.is_below(@outcome.availability)
}

// These fleets and limits are too large for the Markov chain in report.tests.
test "the rows are those of solving each mix on its own" (
  drafts: [Draft; 4],
  fleet: Fleet,
  promise: Fleet,
  quotes: [Quote; 4],
  spares: Spares,
  aim: u16,
) {
  places = markov.places_from(drafts)
  prices = Prices {
    trucks: Price { ..small_price(quotes[0]), limit: spares },
    bays: List.filled_by(4, at => if at == 0 or places[at].bays is none {
      not_for_sale
    } else {
      small_price(quotes[at])
    }),
  }

  // The target is exactly some mix's availability, or else out of reach.
  draft = markov.plan_of(places, fleet, promise)
  mixes = pricing.all_mixes(prices)
  aimed = mixes.get(Int(aim) % (2 * mixes.size + 1))
  target = aimed.map(mix => circulation.availability(draft.expanded(mix))) else Ratio(1)
  plan = Plan { ..draft, target }

  found = mixes_to_show(plan, prices, assess(plan))
  expected = plain_rows(plan, prices)
  expect found.map(row => row.option) == expected.map(row => row.option)
  for at, row in found {
    expect row.outcome.availability.equals(expected[at].outcome.availability)
    expect row.outcome.meets_target == expected[at].outcome.meets_target
  }
}
