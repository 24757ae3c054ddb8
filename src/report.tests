// Writes small plans as text, and compares each line of their reports with the Markov chain.
import random
import ./markov { Draft, Few, Place, State }
import ./plan_file

type Small = Int where 0 <= it <= 2
type StationCount = Int where 1 <= it <= 3
data Offer { cost: Small, trucks: Small, bays: [Small; 3] }

// The target is the availability with one of the offers, or with none, so that ties are common.
type Nudge = below | equal | above

data Depot { places: List<Place>, fleet: Int, promise: Int, offers: List<Offer> }

const names = ["road", "shop", "wash"]

// Mends the few things that a plan would be refused for.
fn Depot.new(drafts: [Draft], fleet: Int, promise: Int, offers: [Offer?]) -> Depot {
  places = markov.places_from(drafts)
  var listed = List<Offer>()
  for drawn in offers {
    var offer = drawn else continue
    for at in 0..3 {
      if at >= places.size or places[at].bays is none { offer.bays[at] = 0 }
    }

    if offer.trucks + offer.bays.sum() > 0 { listed.push(offer) }
  }

  Depot { places, fleet, promise: min(promise, places[0].bays else promise), offers: listed }
}

// The same time or share is spelled in several ways, and the stations come in any order.
fn Depot.text(self, target: Ratio, seed: u64) -> Text {
  var rng = random.new(seed)
  var lines: List<Text> = [
    "fleet {@fleet}",
    "promise {@promise} on road",
    "target {target.numerator}/{target.denominator}",
  ]

  for from, place in @places {
    times = ["{place.minutes * 720}min", "{place.minutes * 12}h", "{F64(place.minutes) / 2.0}d"]
    bays = place.bays.map(count => "{count}") else "unlimited"
    lines.push("station {names[from]} bays {bays} time {times[rng.below(3)]}")
    for to, parts in place.parts {
      shares = ["{parts}/{place.parts.sum()}", "{parts * 100}/{place.parts.sum()}%"]
      if parts > 0 or rng.below(2) == 0 {
        lines.push("route {names[from]} -> {names[to]} {shares[rng.below(2)]}")
      }
    }
  }

  rng.shuffle(edit lines)
  for offer in @offers {
    var additions = List<Text>()
    if offer.trucks > 0 { additions.push("trucks +{offer.trucks}") }
    for at, extra in offer.bays {
      if extra > 0 { additions.push("{names[at]} +{extra}") }
    }

    rng.shuffle(edit additions)
    lines.push("option cost {offer.cost} {additions.join(" ")}")
  }

  lines.join("\n")
}

// `order` has the stations' positions as the report lists them: the road, and then as in the plan.
fn Offer.name(self, order: [Int]) -> Text {
  var additions = List<Text>()
  if @trucks > 0 {
    additions.push(["1 spare truck", "2 spare trucks"][@trucks - 1])
  }

  for at in order {
    extra = @bays[at]
    if extra > 0 {
      additions.push("{["1 bay", "2 bays"][extra - 1]} at {names[at]}")
    }
  }

  additions.join(" + ")
}

data Chances { kept: Ratio, short: Ratio }

fn Depot.chances(self, offer: Offer) -> Chances {
  places = List.filled_by(@places.size, at => Place {
    ..@places[at],
    bays: @places[at].bays.map(bays => bays + offer.bays[at]),
  })

  states = markov.long_run(places, @fleet + offer.trucks)
  Chances {
    kept: markov.average(states, trucks => if trucks[0] >= @promise { 1 } else { 0 }),
    short: markov.average(states, trucks => if trucks[0] < @promise { 1 } else { 0 }),
  }
}

fn nudged(availability: Ratio, nudge: Nudge) -> Ratio {
  scale = nat(10).pow(30)
  exact = availability.numerator.mul(scale)
  all = availability.denominator.mul(scale)
  numerator = match nudge {
    :below => exact.checked_sub(nat(1)) else exact
    :equal => exact
    :above => if exact == all { exact } else { exact.add(nat(1)) }
  }

  Ratio { numerator, denominator: all }
}

// `share` times `scale`, rounded down.
fn floor(share: Ratio, scale: Size) -> Int {
  division = share.numerator.mul(nat(scale)).div_rem(share.denominator) else panic("it isn't zero")
  Int(division.quotient.to_u64() else panic("it's small"))
}

fn percent(millionths: Int) -> Text { "{millionths / 10_000}.{(millionths % 10_000).zero_pad(4)}%" }

// The two add up to 100%, and whatever is rounded counts as falling short.
fn Chances.kept_text(self) -> Text { percent(floor(@kept, 1_000_000)) }
fn Chances.short_text(self) -> Text { percent(1_000_000 - floor(@kept, 1_000_000)) }

fn Depot.option_lines(
  self,
  order: [Int],
  now: Chances,
  offered: [Chances],
  target: Ratio,
) -> List<Text> {
  var lines = List<Text>(), meeting = List<Int>()
  if not @offers.is_empty() { lines.push("Option Cost Falls short Availability Target") }
  for cost in 0..=2 {
    for at, offer in @offers {
      if offer.cost != cost { continue }
      chances = offered[at]
      is_met = not chances.kept.is_below(target)
      verdict = if is_met { "met" } else { "missed" }
      lines.push(
        "{offer.name(order)} {cost}.00 {chances.short_text()} {chances.kept_text()} {verdict}"
      )
      if is_met { meeting.push(at) }
    }
  }

  cheapest = meeting.filter(at => @offers[at].cost == @offers[meeting[0]].cost)
  best =
    cheapest.filter(at => not cheapest.any(other => offered[at].kept.is_below(offered[other].kept)))
  lines.push(
    if not now.kept.is_below(target) {
      "Recommended: nothing, since the fleet already meets the target"
    } else if best.first() is some(at) {
      "Recommended: {@offers[at].name(order)}, for {@offers[at].cost}.00"
    } else {
      "No listed option meets the target"
    }
  )

  lines
}

fn utilization(states: [State], place: Place, at: Int) -> Ratio? {
  bays = try place.bays
  markov.average(states, trucks => place.busy_bays(trucks[at])).div(Ratio(bays))
}

fn Depot.bottleneck_line(self, states: [State], order: [Int]) -> Text {
  limited = order.filter_map(at => if at == 0 {
    none
  } else {
    utilization(states, @places[at], at).map(share => (at, share))
  })

  busiest = limited.filter(((_, own)) => not limited.any(((_, other)) => own.is_below(other)))
  match busiest.map(((at, _)) => "{names[at]}") {
    [] => "Bottleneck: none, since no station off the road has limited bays"
    [name] => "Bottleneck: {name}"
    tied => "Bottleneck: {tied.join(", ")} (tied)"
  }
}

// A station's expected trucks may be rounded either way, so they're read from the `printed` rows.
fn Depot.station_lines(self, states: [State], order: [Int], printed: [Text]) -> List<Text> {
  var lines: List<Text> = ["Station Bays Expected trucks Bays busy"], total = 0
  for row, at in order {
    cell = printed[row].words().get(2) else panic("a row has four cells")
    shown = cell.replace(".", "").to_int() else panic("it's a number")
    exact = markov.average(states, trucks => trucks[at])
    expect shown == floor(exact, 1000)
      or (shown == floor(exact, 1000) + 1 and Ratio(shown - 1, 1000).is_below(exact))
    total += shown

    bays = @places[at].bays.map(count => "{count}") else "unlimited"
    tenths = utilization(states, @places[at], at).map(share => (floor(share, 2000) + 1) / 2)
    busy = tenths.map(count => "{count / 10}.{count % 10}%") else "-"
    lines.push("{names[at]} {bays} {shown / 1000}.{(shown % 1000).zero_pad(3)} {busy}")
  }

  expect total == @fleet * 1000
  lines + ["Total {@fleet}.000"]
}

fn Depot.exact_lines(
  self,
  states: [State],
  order: [Int],
  now: Chances,
  offered: [Chances],
) -> List<Text> {
  var lines: List<Text> = ["Exact chance of falling short: {now.short.fraction_text()}"]
  for at in order {
    expected = markov.average(states, trucks => trucks[at])
    lines.push("Exact expected trucks at {names[at]}: {expected.fraction_text()}")
  }

  for at, offer in @offers {
    lines.push(
      "Exact chance of falling short with {offer.name(order)}: {offered[at].short.fraction_text()}"
    )
  }

  lines
}

test "the whole report agrees with the Markov chain" (
  drafts: [Draft; 3],
  count: StationCount,
  fleet: Few,
  promise: Few,
  offers: [Offer?; 4],
  aim: u8,
  nudge: Nudge,
  seed: u64,
) {
  depot = Depot(drafts[..count], fleet, promise, offers)
  states = markov.long_run(depot.places, fleet)
  now = depot.chances(Offer { cost: 0, trucks: 0, bays: [0, 0, 0] })
  offered = depot.offers.map(offer => depot.chances(offer))
  target = nudged((offered.get(Int(aim) % (offered.size + 1)) else now).kept, nudge)

  text = depot.text(target, seed)
  order = List
    .filled_by(count, at => at)
    .sorted_by(at => if at == 0 { -1 } else { text.find_bytes("station {names[at]}") else -1 })

  // Blank lines and the widths of columns are left to main.tests.
  printed = write(plan_file.parse(text), with_fractions: true)
    .lines()
    .filter(line => not line.is_empty())
    .map(line => line.words().list().join(" "))

  verdict = if now.kept.is_below(target) { "misses" } else { "meets" }
  var expected: List<Text> = [
    "Promise: {depot.promise} on road, from a fleet of {fleet}",
    "Chance of falling short: {now.short_text()}",
    "Availability: {now.kept_text()}, which {verdict} the target of {numbers.share_text(target)}",
  ]

  expected += depot.station_lines(states, order, printed[4..])
  expected.push(depot.bottleneck_line(states, order))
  expected += depot.option_lines(order, now, offered, target)
  expected += depot.exact_lines(states, order, now, offered)
  expect printed == expected
}
