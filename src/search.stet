// Finds the best mix, and the cheaper ones that are worth showing on the way to it.
import ./outcome { Outcome, assess }
import ./plan { Option, Plan, Prices }
import ./pricing
import ./ratio { Ratio }

pub data Mix { option: Option, outcome: Outcome }

// The rows of the table of mixes. The last is the best mix.
pub fn mixes_to_show(plan: Plan, prices: Prices, current: Outcome) -> List<Mix> {
  leaders = find_leaders(plan, prices)
  var shown = List<Mix>()
  for at, mix in leaders {
    above = shown.last()?.outcome else current
    if at == leaders.size - 1 or is_real_gain(above, mix.outcome) { shown.push(mix) }
  }

  shown
}

// Whether the chance of falling short drops to nine tenths, or less.
fn is_real_gain(before: Outcome, after: Outcome) -> Bool {
  not before.availability.complement().mul(Ratio(9, 10)).is_below(after.availability.complement())
}

// The mixes that have more availability than all that are ranked before them, as far as the best.
// No other mix can earn a row, since an earlier one that's as good has had its turn.
//
// Solving a mix is what takes the time, so none is solved that costs more than one that meets the
// target.
fn find_leaders(plan: Plan, prices: Prices) -> List<Mix> {
  var leaders = List<Mix>()
  for option in pricing.all_mixes(prices) {
    if leaders.last() is some(best)
        and best.outcome.meets_target
        and best.option.cost < option.cost {
      break
    }

    outcome = assess(plan.expanded(option))
    if leaders.last() is some(best) {
      if not best.outcome.availability.is_below(outcome.availability) { continue }
      if best.option.cost == option.cost { _ = leaders.pop() }
    }

    leaders.push(Mix { option, outcome })
  }

  leaders
}
