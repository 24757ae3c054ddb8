// Which listed option or mix to buy.
part proofs/advice

import ./circulation
import ./outcome { Outcome, assess, meets }
import ./plan { Option, Plan }
import ./pricing { is_mix }
import ./purchase { Purchase, beats, is_solved_option, listed_availability, would_meet, would_miss }
import ./search { is_solved_mix }

// `over_budget` holds an option or a mix that meets the target, when none within the budget does.
pub type Verdict = already_met | buy(Purchase) | over_budget(Option) | out_of_reach

// `listed` has the options that the budget pays for, in the plan's order. `priced` has the mixes
// that are shown, and ends with the best.
pub data Advice {
  current: Outcome,
  listed: List<Purchase>,
  priced: List<Purchase>,
  verdict: Verdict,
}

// The claims name the rules in NOTES.md that they keep. Their own terms are at the end of this
// file.
pub fn advise(plan: Plan) -> Advice {
  // Exact values (rule 3): the fleet and each option are judged by their own availability.
  claim result.current.availability == circulation.availability(plan)
  claim result.current.is_judged_by(plan.target)
  claim every row in result.listed { is_solved_option(row, plan) }

  // True mixes (rule 5).
  claim every row in result.priced {
    plan.prices is some(prices) and is_solved_mix(row, plan, prices)
  }

  // The recommendation (rule 6): nothing if nothing is needed, or else the best buy, if there is
  // one.
  claim (result.verdict is :already_met) == result.current.meets_target
  claim if result.verdict is :buy(chosen) { is_winner(chosen, result.listed + result.priced) }
  claim if result.verdict is :buy(chosen) { nothing_undercuts(chosen, plan) }
  claim if result.verdict is :out_of_reach {
    all_miss_within_budget(plan) and all_miss_over_budget(plan)
  }

  // The budget (rule 7): it leaves out just what costs more, and is only blamed if more money would
  // help.
  claim result.listed.map(row => row.option)
    == plan.options.filter(option => plan.can_afford(option.cost))
  claim every row in result.listed + result.priced {
    if plan.budget is some(budget) { row.option.cost <= budget }
  }

  claim if result.verdict is :over_budget(dearer) {
    all_miss_within_budget(plan) and meets_over_budget(dearer, plan)
  }

  current = assess(plan)
  affordable = plan.options.filter(option => plan.can_afford(option.cost))
  listed = affordable.map(option => Purchase.solve(plan, option))
  if current.meets_target {
    return Advice { current, listed, priced: [], verdict: :already_met }
  }

  priced = plan.prices.map(prices => search.mixes_to_show(plan, prices, current)) else []
  proof rows_match_all(listed, priced, plan)
  verdict: Verdict = if choose(listed + priced) is some(chosen) {
    proof winner_is_not_undercut(chosen, listed + priced, plan)
    :buy(chosen)
  } else if find_over_budget(plan) is some(dearer) {
    :over_budget(dearer)
  } else {
    :out_of_reach
  }

  Advice { current, listed, priced, verdict }
}

// The cheapest purchase that meets the target. Among equal costs it's the one with the most
// availability, and then the first.
fn choose(shown: [Purchase]) -> Purchase? {
  claim (result is not none) == shown.any(each => each.outcome.meets_target)
  claim if result is some(chosen) { is_winner(chosen, shown) }

  var best: Size? = none
  for at, candidate in shown {
    invariant match best {
      some(chosen) => wins_at(shown[..at], chosen)
      none => every earlier in shown[..at] { not earlier.outcome.meets_target }
    }

    if not candidate.outcome.meets_target { continue }
    if best is some(chosen) and not candidate.is_better_than(shown[chosen]) { continue }
    best = at
  }

  shown[try best]
}

// An option or a mix that meets the target, and that the budget can't pay for.
fn find_over_budget(plan: Plan) -> Option? {
  claim if result is some(dearer) {
    meets_over_budget(dearer, plan)
  } else {
    all_miss_over_budget(plan)
  }

  if plan.budget is none { return none }
  for at, option in plan.options {
    invariant every earlier in plan.options[..at] {
      plan.can_afford(earlier.cost) or would_miss(plan, earlier)
    }

    if not plan.can_afford(option.cost) and Purchase.solve(plan, option).outcome.meets_target {
      return option
    }
  }

  best = try search.best_over_budget(plan, try plan.prices)
  if best.outcome.meets_target { best.option } else { none }
}

// Whether it's a listed option, or any mix that the limits allow, whatever it costs.
spec fn is_offered(option: Option, plan: Plan) -> Bool {
  plan.options.has(option) or (plan.prices is some(prices) and is_mix(option, prices))
}

// Whether the purchase at `position` meets the target, and wins over each other one that does: by
// being cheaper, or else by more availability, or else by coming first.
spec fn wins_at(shown: [Purchase], position: Int) -> Bool {
  winner = shown.get(position) else return false
  winner.outcome.meets_target and every at, rival in shown {
    if rival.outcome.meets_target {
      beats(winner.option.cost, winner.outcome.availability, rival)
        or (position <= at and not beats(rival.option.cost, rival.outcome.availability, winner))
    }
  }
}

// Whether what was chosen has a row, and that row wins.
spec fn is_winner(chosen: Purchase, shown: [Purchase]) -> Bool {
  any at, row in shown { row == chosen and wins_at(shown, at) }
}

// Whether nothing that's offered, shown or not, meets the target and beats what was chosen.
spec fn nothing_undercuts(chosen: Purchase, plan: Plan) -> Bool {
  every rival: Option {
    if is_offered(rival, plan) and listed_availability(plan, rival) is some(share) {
      not (meets(share, plan.target) and beats(rival.cost, share, chosen))
    }
  }
}

spec fn all_miss_within_budget(plan: Plan) -> Bool {
  every option: Option {
    if is_offered(option, plan) and plan.can_afford(option.cost) { would_miss(plan, option) }
  }
}

spec fn all_miss_over_budget(plan: Plan) -> Bool {
  every option: Option {
    if is_offered(option, plan) and not plan.can_afford(option.cost) { would_miss(plan, option) }
  }
}

spec fn meets_over_budget(option: Option, plan: Plan) -> Bool {
  is_offered(option, plan) and not plan.can_afford(option.cost) and would_meet(plan, option)
}
