// The report that the planner reads.
import unicode
import ./circulation { Circulation }
import ./numbers
import ./plan { Plan }
import ./ratio { Ratio, nat }

pub fn write(plan: Plan) -> Text {
  found = circulation.solve(plan)
  [
    promise_section(plan, circulation.availability(plan)),
    station_table(plan, found),
    bottleneck_line(plan, found),
  ].join("\n")
}

// Chances are rounded against the planner, so that a fleet never looks safer than it is.
fn availability_text(availability: Ratio) -> Text { numbers.percent_text(availability, 4, :floor) }

fn shortfall_text(availability: Ratio) -> Text {
  numbers.percent_text(availability.complement(), 4, :ceiling)
}

fn promise_section(plan: Plan, availability: Ratio) -> Text {
  verdict = if availability.is_below(plan.target) { "misses" } else { "meets" }
  """
    Promise: {plan.promise} on {plan.stations[0].name}, from a fleet of {plan.fleet}
    Chance of falling short: {shortfall_text(availability)}
    Availability: {availability_text(availability)}, which {verdict} the target of {numbers.share_text(plan.target)}

    """
}

fn station_table(plan: Plan, found: Circulation) -> Text {
  thousandths = numbers.apportion(plan.fleet * 1000, found.trucks.parts)
  var rows: List<List<Text>> = [["Station", "Bays", "Expected trucks", "Bays busy"]]
  for at, station in plan.stations {
    bays = match station.bays {
      :limited(count) => "{count}"
      :unlimited => "unlimited"
    }

    busy = found.utilization[at].map(share => numbers.percent_text(share, 1, :half_up)) else "-"
    rows.push([station.name, bays, numbers.decimal_text(nat(thousandths[at]), 3), busy])
  }

  rows.push(["Total", "", numbers.decimal_text(nat(thousandths.sum()), 3)])
  unicode.format_table(rows, [:left, :right, :right, :right])
}

fn bottleneck_line(plan: Plan, found: Circulation) -> Text {
  var names = List<Text>()
  for at, station in plan.stations {
    if found.is_bottleneck(at) { names.push(station.name) }
  }

  match names {
    [] => "Bottleneck: none, since no station off the road has limited bays\n"
    [name] => "Bottleneck: {name}\n"
    else => "Bottleneck: {names.join(", ")} (tied)\n"
  }
}
