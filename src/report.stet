// The report that the planner reads.
import big { Nat }
import unicode
import ./advice { Advice }
import ./circulation { Circulation }
import ./numbers
import ./outcome { Outcome }
import ./plan { Option, Plan }
import ./purchase { Purchase }
import ./ratio { Ratio, nat }

pub fn write(plan: Plan, with_fractions: Bool) -> Text {
  found = circulation.solve(plan)
  advised = advice.advise(plan)
  var sections: List<Text> = [
    promise_section(plan, advised.current),
    station_table(plan, found),
    bottleneck_line(plan, found),
  ]

  if plan.budget is some(budget) { sections.push("Budget: {budget.text().with_commas()}\n") }
  sections.push(advice_section(plan, advised))
  if with_fractions { sections.push(exact_section(plan, found, advised)) }
  sections.join("\n")
}

// The text never makes the availability look larger, and is within a millionth of it.
spec fn shows_availability(text: [u8], availability: Ratio) -> Bool {
  millionths = numbers.read_percent_units(text, 4) else return false
  all = availability.denominator.value()
  kept = availability.numerator.value()
  millionths * all <= kept * 1_000_000 < (millionths + 1) * all
}

// The text never makes the chance of falling short look smaller, and is within a millionth of it.
spec fn shows_shortfall(text: [u8], availability: Ratio) -> Bool {
  millionths = numbers.read_percent_units(text, 4) else return false
  all = availability.denominator.value()
  short = all - availability.numerator.value()
  (millionths - 1) * all < short * 1_000_000 <= millionths * all
}

fn availability_text(availability: Ratio) -> Text {
  claim shows_availability(result, availability)

  numbers.percent_text(availability, 4, :floor)
}

fn shortfall_text(availability: Ratio) -> Text {
  claim shows_shortfall(result, availability)

  numbers.percent_text(availability.complement(), 4, :ceiling)
}

fn promise_section(plan: Plan, current: Outcome) -> Text {
  """
    Promise: {plan.promise} on {plan.stations[0].name}, from a fleet of {plan.fleet}
    {shortfall_line(current.availability)}
    {availability_line(current)} the target of {numbers.share_text(plan.target)}

    """
}

fn shortfall_line(availability: Ratio) -> Text {
  claim any shown: Text {
    result == "Chance of falling short: {shown}" and shows_shortfall(shown, availability)
  }

  "Chance of falling short: {shortfall_text(availability)}"
}

fn availability_line(current: Outcome) -> Text {
  claim any shown: Text {
    shows_availability(shown, current.availability)
      and result
        == "Availability: {shown}, which {if current.meets_target { "meets" } else { "misses" }}"
  }

  verdict = if current.meets_target { "meets" } else { "misses" }
  "Availability: {availability_text(current.availability)}, which {verdict}"
}

// Each station's expected trucks, as they're printed.
fn trucks_column(fleet: Size, parts: [Nat]) -> List<Text> {
  claim result.size == parts.size
  claim result.sum(cell => numbers.read_units(cell, 3) else 0) == fleet * 1000
  claim every at, cell in result {
    numbers.read_units(cell, 3) is some(thousandths)
      and numbers.is_near(
        thousandths,
        fleet * 1000 * parts[at].value(),
        parts.sum(part => part.value()),
      )
  }

  numbers.apportion(fleet * 1000, parts)
    .map(thousandths => numbers.decimal_text(nat(thousandths), 3))
}

fn station_table(plan: Plan, found: Circulation) -> Text {
  trucks = trucks_column(plan.fleet, found.trucks.parts)
  var rows: List<List<Text>> = [["Station", "Bays", "Expected trucks", "Bays busy"]]
  for at, station in plan.stations {
    bays = match station.bays {
      :limited(count) => "{count}"
      :unlimited => "unlimited"
    }

    busy = found.utilization[at].map(share => numbers.percent_text(share, 1, :half_up)) else "-"
    rows.push([station.name, bays, trucks[at], busy])
  }

  rows.push(["Total", "", "{plan.fleet}.000"])
  unicode.format_table(rows, [:left, :right, :right, :right])
}

fn bottleneck_line(plan: Plan, found: Circulation) -> Text {
  var names = List<Text>()
  for at, station in plan.stations {
    if found.is_bottleneck(at) { names.push(station.name) }
  }

  match names {
    [] => "Bottleneck: none, since no station off the road has limited bays\n"
    [name] => "Bottleneck: {name}\n"
    else => "Bottleneck: {names.join(", ")} (tied)\n"
  }
}

fn option_text(plan: Plan, option: Option) -> Text {
  var additions = List<Text>()
  if option.trucks > 0 {
    additions.push(option.trucks.with_noun("spare truck", "spare trucks"))
  }

  for at, extra in option.bays {
    if extra > 0 {
      additions.push("{extra.with_noun("bay", "bays")} at {plan.stations[at].name}")
    }
  }

  additions.join(" + ")
}

fn purchase_row(plan: Plan, shown: Purchase) -> List<Text> {
  claim result.size == 5
  claim shows_shortfall(result[2], shown.outcome.availability)
  claim shows_availability(result[3], shown.outcome.availability)

  // The table gives the same verdict that the recommendation went by.
  claim result[4] == if shown.outcome.meets_target { "met" } else { "missed" }

  [
    option_text(plan, shown.option),
    shown.option.cost.text().with_commas(),
    shortfall_text(shown.outcome.availability),
    availability_text(shown.outcome.availability),
    if shown.outcome.meets_target { "met" } else { "missed" },
  ]
}

// A table and then a blank line, or nothing if there are no rows.
fn purchase_table(plan: Plan, heading: Str, purchases: [Purchase]) -> Text {
  if purchases.is_empty() { return "" }

  headings: List<List<Text>> = [[heading, "Cost", "Falls short", "Availability", "Target"]]
  rows = purchases.map(shown => purchase_row(plan, shown))
  "{unicode.format_table(headings + rows, [:left, :right, :right, :right, :left])}\n"
}

fn advice_section(plan: Plan, advised: Advice) -> Text {
  options = purchase_table(plan, "Option", advised.listed.sorted_by(shown => shown.option.cost))
  mixes = purchase_table(plan, "Mix", advised.priced)
  "{options}{mixes}{recommendation(plan, advised)}\n"
}

fn recommendation(plan: Plan, advised: Advice) -> Text {
  choices = if plan.prices is none { "listed option" } else { "listed option or priced mix" }
  match advised.verdict {
    :already_met => "Recommended: nothing, since the fleet already meets the target"
    :buy(chosen) => purchase_line(plan, chosen.option)
    :over_budget(_) => "No {choices} within the budget meets the target"
    :out_of_reach => "No {choices} meets the target"
  }
}

fn purchase_line(plan: Plan, option: Option) -> Text {
  "Recommended: {option_text(plan, option)}, for {option.cost.text().with_commas()}"
}

// These may run to thousands of digits, so they aren't put in columns.
fn exact_section(plan: Plan, found: Circulation, advised: Advice) -> Text {
  var text =
    "Exact chance of falling short: {advised.current.availability.complement().fraction_text()}\n"
  for at, station in plan.stations {
    trucks = Ratio { numerator: found.trucks.parts[at], denominator: copy found.trucks.whole }
    text.add("Exact expected trucks at {station.name}: {trucks.fraction_text()}\n")
  }

  for shown in advised.listed + advised.priced { text.add(exact_line(plan, shown)) }

  text
}

fn exact_line(plan: Plan, shown: Purchase) -> Text {
  chance = shown.outcome.availability.complement().fraction_text()
  "Exact chance of falling short with {option_text(plan, shown.option)}: {chance}\n"
}
