// Which listed option or mix to buy.
import ./circulation
import ./mix_solver { is_as_listed }
import ./outcome { Outcome, assess }
import ./plan { Option, Plan }
import ./pricing { is_mix }
import ./purchase { Purchase, beats }
import ./ratio { Ratio, is_less }
import ./search

// `over_budget` holds an option or a mix that meets the target, when none within the budget does.
pub type Verdict = already_met | buy(Purchase) | over_budget(Option) | out_of_reach

// `listed` has the options that the budget pays for, in the plan's order. `priced` has the mixes
// that are shown, and ends with the best.
pub data Advice {
  current: Outcome,
  listed: List<Purchase>,
  priced: List<Purchase>,
  verdict: Verdict,
}

// Whether the purchase at `chosen` meets the target, and wins over each other one that does: by
// being cheaper, or else by more availability, or else by coming first.
pub spec fn wins(shown: [Purchase], chosen: Int) -> Bool {
  winner = shown.get(chosen) else return false
  winner.outcome.meets_target and every at, rival in shown {
    if rival.outcome.meets_target {
      beats(winner.option.cost, winner.outcome.availability, rival)
        or (chosen <= at and not beats(rival.option.cost, rival.outcome.availability, winner))
    }
  }
}

pub spec fn is_offered(option: Option, plan: Plan) -> Bool {
  plan.options.has(option) or (plan.prices is some(prices) and is_mix(option, prices))
}

pub fn advise(plan: Plan) -> Advice {
  claim result.current.availability == circulation.availability(plan)
  claim result.listed.map(shown => shown.option)
    == plan.options.filter(option => plan.can_afford(option.cost))
  claim every shown in result.listed {
    shown.outcome.availability == circulation.availability(plan.expanded(shown.option))
  }

  // Nothing that's shown costs more than the budget.
  claim if plan.budget is some(budget) {
    every shown in result.listed + result.priced { shown.option.cost <= budget }
  }

  // Each outcome is judged by its exact availability, and one that equals the target meets it.
  claim result.current.meets_target == not is_less(result.current.availability, plan.target)
  claim every shown in result.listed + result.priced {
    shown.outcome.meets_target == not is_less(shown.outcome.availability, plan.target)
  }

  // Nothing is bought exactly when the fleet already meets the target.
  claim (result.verdict is :already_met) == result.current.meets_target

  // What's recommended is shown, and wins over all else that is. The listed options come first.
  claim if result.verdict is :buy(chosen) {
    any at, shown in result.listed + result.priced {
      shown == chosen and wins(result.listed + result.priced, at)
    }
  }

  // The planner is never turned away while some option that's shown would do.
  claim if result.verdict is :over_budget(_) | :out_of_reach {
    every shown in result.listed { not shown.outcome.meets_target }
  }

  // Nor is the planner told that nothing meets the target while an option does, at any cost.
  claim every option in plan.options {
    if result.verdict is :out_of_reach
        and circulation.availability(plan.expanded(option)) returns share {
      is_less(share, plan.target)
    }
  }

  // The budget is only blamed if something that costs more does meet the target.
  claim if result.verdict is :over_budget(dearer) {
    is_offered(dearer, plan)
      and not plan.can_afford(dearer.cost)
      and if circulation.availability(plan.expanded(dearer)) returns share {
        not is_less(share, plan.target)
      }
  }

  // A mix that's shown is within the limits, costs what the prices add up to, and is judged as a
  // listed option would be.
  claim every shown in result.priced {
    plan.prices is some(prices)
      and is_mix(shown.option, prices)
      and is_as_listed(shown.outcome.availability, plan, shown.option)
  }

  // No mix within the limits is a better buy than what's recommended, and the planner is never
  // turned away while one would do.
  claim every rival: Option {
    if plan.prices is some(prices)
        and is_mix(rival, prices)
        and circulation.availability(plan.expanded(rival)) returns availability {
      match result.verdict {
        :already_met => true
        :buy(chosen) =>
          is_less(availability, plan.target) or not beats(rival.cost, availability, chosen)
        :over_budget(_) => is_less(availability, plan.target) or not plan.can_afford(rival.cost)
        :out_of_reach => is_less(availability, plan.target)
      }
    }
  }

  current = assess(plan)
  listed = plan.options
    .filter(option => plan.can_afford(option.cost))
    .map(option => Purchase.solve(plan, option))
  if current.meets_target {
    return Advice { current, listed, priced: [], verdict: :already_met }
  }

  priced = plan.prices.map(prices => search.mixes_to_show(plan, prices, current)) else []
  verdict: Verdict = if choose(listed + priced) is some(chosen) {
    :buy(chosen)
  } else if met_over_budget(plan) is some(dearer) {
    :over_budget(dearer)
  } else {
    :out_of_reach
  }

  Advice { current, listed, priced, verdict }
}

// An option or a mix that meets the target, and that the budget can't pay for.
fn met_over_budget(plan: Plan) -> Option? {
  claim if result is some(dearer) {
    is_offered(dearer, plan)
      and not plan.can_afford(dearer.cost)
      and if circulation.availability(plan.expanded(dearer)) returns share {
        not is_less(share, plan.target)
      }
  }

  claim every option: Option {
    if result is none
        and is_offered(option, plan)
        and not plan.can_afford(option.cost)
        and circulation.availability(plan.expanded(option)) returns share {
      is_less(share, plan.target)
    }
  }

  if plan.budget is none { return none }
  for at, option in plan.options {
    invariant every earlier in plan.options[..at] {
      if not plan.can_afford(earlier.cost)
          and circulation.availability(plan.expanded(earlier)) returns share {
        is_less(share, plan.target)
      }
    }

    if not plan.can_afford(option.cost) and assess(plan.expanded(option)).meets_target {
      return option
    }
  }

  search.met_over_budget(plan, try plan.prices)
}

// The cheapest purchase that meets the target. Among equal costs it's the one with the most
// availability, and then the first.
fn choose(shown: [Purchase]) -> Purchase? {
  claim (result is not none) == shown.any(each => each.outcome.meets_target)
  claim if result is some(chosen) {
    any at, each in shown { each == chosen and wins(shown, at) }
  }

  var best: Size? = none
  for at, candidate in shown {
    invariant match best {
      some(chosen) => wins(shown[..at], chosen)
      none => every earlier in shown[..at] { not earlier.outcome.meets_target }
    }

    if not candidate.outcome.meets_target { continue }
    if best is some(chosen) and not candidate.is_better_than(shown[chosen]) { continue }
    best = at
  }

  shown[try best]
}
