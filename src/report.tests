// Writes small plans as text, and compares each line of their reports with the Markov chain.
import random
import ./markov { Draft, Few, Place, State }
import ./plan_file

type Small = Int where 0 <= it <= 2
type StationCount = Int where 1 <= it <= 3

// What an offer or a mix adds. An offer is a listed option.
data Extras { trucks: Small, bays: [Small; 3] }
data Offer { cost: Small, extras: Extras }

type Limit = Int where 1 <= it <= 2
data Quote { unit: Small, setup: Small, limit: Limit }

// The target is the availability with an offer or a mix, or with none, so that ties are common.
type Nudge = below | equal | above

// `quotes` has the prices of trucks, and of bays at the shop and the wash.
data Depot {
  places: List<Place>,
  fleet: Int,
  promise: Int,
  offers: List<Offer>,
  quotes: [Quote?; 3],
  budget: Int? = none,
}

const names = ["road", "shop", "wash"]

// Mends the few things that a plan would be refused for.
fn Depot.new(
  drafts: [Draft],
  fleet: Int,
  promise: Int,
  offers: [Offer?],
  quotes: [Quote?; 3],
) -> Depot {
  places = markov.places_from(drafts)
  var listed = List<Offer>()
  for drawn in offers {
    var offer = drawn else continue
    for at in 0..3 {
      if at >= places.size or places[at].bays is none { offer.extras.bays[at] = 0 }
    }

    if offer.extras.trucks + offer.extras.bays.sum() > 0 { listed.push(offer) }
  }

  var priced = quotes
  for at in 1..3 {
    if at >= places.size or places[at].bays is none { priced[at] = none }
  }

  Depot {
    places,
    fleet,
    promise: min(promise, places[0].bays else promise),
    offers: listed,
    quotes: priced,
  }
}

// The same time or share is spelled in several ways, and the stations come in any order.
fn Depot.text(self, target: Ratio, seed: u64) -> Text {
  var rng = random.new(seed)
  var lines: List<Text> = [
    "fleet {@fleet}",
    "promise {@promise} on road",
    "target {target.numerator}/{target.denominator}",
  ]

  for from, place in @places {
    times = ["{place.minutes * 720}min", "{place.minutes * 12}h", "{F64(place.minutes) / 2.0}d"]
    bays = place.bays.map(count => "{count}") else "unlimited"
    lines.push("station {names[from]} bays {bays} time {times[rng.below(3)]}")
    for to, parts in place.parts {
      shares = ["{parts}/{place.parts.sum()}", "{parts * 100}/{place.parts.sum()}%"]
      if parts > 0 or rng.below(2) == 0 {
        lines.push("route {names[from]} -> {names[to]} {shares[rng.below(2)]}")
      }
    }
  }

  for at, thing in ["trucks", "shop", "wash"] {
    quote = @quotes[at] else continue
    setup = if quote.setup > 0 or rng.below(2) == 0 { " setup {quote.setup}" } else { "" }
    lines.push("price {thing} {quote.unit} up to {quote.limit}{setup}")
  }

  if @budget is some(amount) { lines.push("budget {amount}") }
  rng.shuffle(edit lines)
  for offer in @offers {
    var additions = List<Text>()
    if offer.extras.trucks > 0 { additions.push("trucks +{offer.extras.trucks}") }
    for at, extra in offer.extras.bays {
      if extra > 0 { additions.push("{names[at]} +{extra}") }
    }

    rng.shuffle(edit additions)
    lines.push("option cost {offer.cost} {additions.join(" ")}")
  }

  lines.join("\n")
}

// `order` has the stations' positions as the report lists them: the road, and then as in the plan.
fn Extras.name(self, order: [Int]) -> Text {
  var additions = List<Text>()
  if @trucks > 0 {
    additions.push(["1 spare truck", "2 spare trucks"][@trucks - 1])
  }

  for at in order {
    extra = @bays[at]
    if extra > 0 {
      additions.push("{["1 bay", "2 bays"][extra - 1]} at {names[at]}")
    }
  }

  additions.join(" + ")
}

data Chances { kept: Ratio, short: Ratio }

fn Depot.chances(self, extras: Extras) -> Chances {
  places = List.filled_by(@places.size, at => Place {
    ..@places[at],
    bays: @places[at].bays.map(bays => bays + extras.bays[at]),
  })

  states = markov.long_run(places, @fleet + extras.trucks)
  Chances {
    kept: markov.average(states, trucks => if trucks[0] >= @promise { 1 } else { 0 }),
    short: markov.average(states, trucks => if trucks[0] < @promise { 1 } else { 0 }),
  }
}

fn nudged(availability: Ratio, nudge: Nudge) -> Ratio {
  scale = nat(10).pow(30)
  exact = availability.numerator.mul(scale)
  all = availability.denominator.mul(scale)
  numerator = match nudge {
    :below => exact.checked_sub(nat(1)) else exact
    :equal => exact
    :above => if exact == all { exact } else { exact.add(nat(1)) }
  }

  Ratio { numerator, denominator: all }
}

// `share` times `scale`, rounded down.
fn floor(share: Ratio, scale: Size) -> Int {
  division = share.numerator.mul(nat(scale)).div_rem(share.denominator) else panic("it isn't zero")
  Int(division.quotient.to_u64() else panic("it's small"))
}

fn percent(millionths: Int) -> Text { "{millionths / 10_000}.{(millionths % 10_000).zero_pad(4)}%" }

// The two add up to 100%, and whatever is rounded counts as falling short.
fn Chances.kept_text(self) -> Text { percent(floor(@kept, 1_000_000)) }
fn Chances.short_text(self) -> Text { percent(1_000_000 - floor(@kept, 1_000_000)) }

// An offer or a mix, solved.
data Row { extras: Extras, cost: Int, chances: Chances }

fn Row.meets(self, target: Ratio) -> Bool { not @chances.kept.is_below(target) }

fn Depot.within_budget(self, rows: [Row]) -> List<Row> {
  rows.filter(row => not (@budget is some(amount) and row.cost > amount))
}

// Every mix is solved, and then they're ranked.
fn Depot.ranked_mixes(self, order: [Int]) -> List<Row> {
  limits = @quotes.map(quote => quote?.limit else 0)
  var mixes = List<Row>()
  for trucks in 0..=limits[0] {
    for shop in 0..=limits[1] {
      for wash in 0..=limits[2] {
        if trucks + shop + wash == 0 { continue }
        var cost = 0
        for at, count in [trucks, shop, wash] {
          if count > 0 and @quotes[at] is some(quote) { cost += count * quote.unit + quote.setup }
        }

        extras = Extras { trucks, bays: [0, shop, wash] }
        mixes.push(Row { extras, cost, chances: @chances(extras) })
      }
    }
  }

  mixes.sorted_by(
    mix => (
      mix.cost,
      mixes.count(other => mix.chances.kept.is_below(other.chances.kept)),
      mix.extras.trucks,
      order.map(at => mix.extras.bays[at]),
    )
  )
}

fn shown_mixes(ranked: [Row], now: Chances, target: Ratio) -> List<Row> {
  if ranked.is_empty() or not now.kept.is_below(target) { return [] }
  most = ranked.find_where(
    mix => not ranked.any(other => mix.chances.kept.is_below(other.chances.kept))
  ) else panic("some mix has the most")
  best = ranked.find_where(mix => mix.meets(target)) else most

  var shown = List<Row>(), above = now.short
  for mix in ranked[..best] {
    if above.mul(Ratio(9)).is_below(mix.chances.short.mul(Ratio(10))) { continue }
    shown.push(mix)
    above = mix.chances.short
  }

  shown + [ranked[best]]
}

fn table_lines(heading: Str, rows: [Row], order: [Int], target: Ratio) -> List<Text> {
  var lines = List<Text>()
  if not rows.is_empty() { lines.push("{heading} Cost Falls short Availability Target") }
  for row in rows {
    chances = "{row.chances.short_text()} {row.chances.kept_text()}"
    verdict = if row.meets(target) { "met" } else { "missed" }
    lines.push("{row.extras.name(order)} {row.cost}.00 {chances} {verdict}")
  }

  lines
}

// `rows` has the offers as they're listed, and then all the mixes as they're ranked.
fn Depot.advice_line(self, rows: [Row], order: [Int], now: Chances, target: Ratio) -> Text {
  meeting = @within_budget(rows).filter(row => row.meets(target))
  scope = if rows.any(row => row.meets(target)) { " within the budget" } else { "" }
  cheapest = meeting.filter(row => not meeting.any(other => other.cost < row.cost))
  best =
    cheapest.filter(row => not cheapest.any(other => row.chances.kept.is_below(other.chances.kept)))
  if not now.kept.is_below(target) {
    "Recommended: nothing, since the fleet already meets the target"
  } else if best.first() is some(row) {
    "Recommended: {row.extras.name(order)}, for {row.cost}.00"
  } else if @quotes.all(quote => quote is none) {
    "No listed option{scope} meets the target"
  } else {
    "No listed option or priced mix{scope} meets the target"
  }
}

fn utilization(states: [State], place: Place, at: Int) -> Ratio? {
  bays = try place.bays
  markov.average(states, trucks => place.busy_bays(trucks[at])).div(Ratio(bays))
}

fn Depot.bottleneck_line(self, states: [State], order: [Int]) -> Text {
  limited = order.filter_map(at => if at == 0 {
    none
  } else {
    utilization(states, @places[at], at).map(share => (at, share))
  })

  busiest = limited.filter(((_, own)) => not limited.any(((_, other)) => own.is_below(other)))
  match busiest.map(((at, _)) => "{names[at]}") {
    [] => "Bottleneck: none, since no station off the road has limited bays"
    [name] => "Bottleneck: {name}"
    tied => "Bottleneck: {tied.join(", ")} (tied)"
  }
}

// A station's expected trucks may be rounded either way, so they're read from the `printed` rows.
fn Depot.station_lines(self, states: [State], order: [Int], printed: [Text]) -> List<Text> {
  var lines: List<Text> = ["Station Bays Expected trucks Bays busy"], total = 0
  for row, at in order {
    cell = printed[row].words().get(2) else panic("a row has four cells")
    shown = cell.replace(".", "").to_int() else panic("it's a number")
    exact = markov.average(states, trucks => trucks[at])
    expect shown == floor(exact, 1000)
      or (shown == floor(exact, 1000) + 1 and Ratio(shown - 1, 1000).is_below(exact))
    total += shown

    bays = @places[at].bays.map(count => "{count}") else "unlimited"
    tenths = utilization(states, @places[at], at).map(share => (floor(share, 2000) + 1) / 2)
    busy = tenths.map(count => "{count / 10}.{count % 10}%") else "-"
    lines.push("{names[at]} {bays} {shown / 1000}.{(shown % 1000).zero_pad(3)} {busy}")
  }

  expect total == @fleet * 1000
  lines + ["Total {@fleet}.000"]
}

fn Depot.exact_lines(self, states: [State], order: [Int], now: Chances, rows: [Row]) -> List<Text> {
  var lines: List<Text> = ["Exact chance of falling short: {now.short.fraction_text()}"]
  for at in order {
    expected = markov.average(states, trucks => trucks[at])
    lines.push("Exact expected trucks at {names[at]}: {expected.fraction_text()}")
  }

  for row in rows {
    chance = row.chances.short.fraction_text()
    lines.push("Exact chance of falling short with {row.extras.name(order)}: {chance}")
  }

  lines
}

fn Depot.check_report(self, aim: u8, nudge: Nudge, seed: u64) {
  // The order of the lines doesn't depend on the target.
  draft = @text(Ratio(0), seed)
  order = List
    .filled_by(@places.size, at => at)
    .sorted_by(at => if at == 0 { -1 } else { draft.find_bytes("station {names[at]}") else -1 })

  states = markov.long_run(@places, @fleet)
  now = @chances(Extras { trucks: 0, bays: [0, 0, 0] })
  offered = @offers.map(offer => Row {
    extras: offer.extras,
    cost: offer.cost,
    chances: @chances(offer.extras),
  })

  ranked = @ranked_mixes(order)
  rows = offered + ranked
  target = nudged((rows.get(Int(aim) % (rows.size + 1))?.chances else now).kept, nudge)
  listed = @within_budget(offered)
  shown = shown_mixes(@within_budget(ranked), now, target)

  // Blank lines and the widths of columns are left to the tests in end_to_end/.
  printed = write(plan_file.parse(@text(target, seed)), with_fractions: true)
    .lines()
    .filter(line => not line.is_empty())
    .map(line => line.words().list().join(" "))

  verdict = if now.kept.is_below(target) { "misses" } else { "meets" }
  var expected: List<Text> = [
    "Promise: {@promise} on road, from a fleet of {@fleet}",
    "Chance of falling short: {now.short_text()}",
    "Availability: {now.kept_text()}, which {verdict} the target of {numbers.share_text(target)}",
  ]

  expected += @station_lines(states, order, printed[4..])
  expected.push(@bottleneck_line(states, order))
  if @budget is some(amount) { expected.push("Budget: {amount}.00") }
  expected += table_lines("Option", listed.sorted_by(row => row.cost), order, target)
  expected += table_lines("Mix", shown, order, target)
  expected.push(@advice_line(rows, order, now, target))
  expected += @exact_lines(states, order, now, listed + shown)
  expect printed == expected
}

test "the whole report agrees with the Markov chain" (
  drafts: [Draft; 3],
  count: StationCount,
  fleet: Few,
  promise: Few,
  offers: [Offer?; 4],
  aim: u8,
  nudge: Nudge,
  seed: u64,
) {
  Depot(drafts[..count], fleet, promise, offers, [none, none, none]).check_report(aim, nudge, seed)
}

// The fleet is smaller here, since up to 26 mixes are solved.
type Fleet = Int where 1 <= it <= 3

test "the whole report agrees with ranking every mix" (
  drafts: [Draft; 3],
  fleet: Fleet,
  promise: Fleet,
  offers: [Offer?; 2],
  quotes: [Quote; 3],
  is_priced: [Bool; 3],
  aim: u8,
  nudge: Nudge,
  seed: u64,
) {
  for priced in [[true, true, true], is_priced] {
    var given: [Quote?; 3] = [none, none, none]
    for at, quote in quotes {
      if priced[at] { given[at] = quote }
    }

    Depot(drafts, fleet, promise, offers, given).check_report(aim, nudge, seed)
  }
}

// An offer costs up to 2 and a mix up to 18, so most of these budgets leave something out.
type Budget = Int where 0 <= it <= 8

test "the whole report agrees with striking out what's over the budget" (
  drafts: [Draft; 3],
  fleet: Fleet,
  promise: Fleet,
  offers: [Offer?; 3],
  quotes: [Quote; 3],
  budget: Budget,
  aim: u8,
  nudge: Nudge,
  seed: u64,
) {
  priced = Depot(drafts, fleet, promise, offers, [quotes[0], quotes[1], quotes[2]])
  Depot { ..priced, budget }.check_report(aim, nudge, seed)
  Depot { ..priced, quotes: [none, none, none], budget: budget % 3 }.check_report(aim, nudge, seed)
}
