// Which of the listed expansions to buy.
import ./circulation
import ./plan { Plan }
import ./ratio { Ratio, is_less }

// `buy` holds a position in the plan's options.
pub type Verdict = already_met | buy(Size) | out_of_reach

// The availability as things stand, and with each of the plan's options.
pub data Advice { current: Ratio, with_options: List<Ratio>, verdict: Verdict }

pub fn advise(plan: Plan) -> Advice {
  claim result.current == circulation.availability(plan)
  claim result.with_options.size == plan.options.size
  claim every at, option in plan.options {
    result.with_options[at] == circulation.availability(plan.expanded(option))
  }

  // Nothing is bought exactly when the fleet already meets the target.
  claim (result.verdict is :already_met) == not is_less(result.current, plan.target)

  // A recommended expansion meets the target, and no cheaper listed option does.
  claim if result.verdict is :buy(chosen) {
    chosen < plan.options.size
      and not is_less(result.with_options[chosen], plan.target)
      and every at, option in plan.options {
        if option.cost < plan.options[chosen].cost { is_less(result.with_options[at], plan.target) }
      }
  }

  // The planner is never turned away while some option would do.
  claim if result.verdict is :out_of_reach {
    every availability in result.with_options { is_less(availability, plan.target) }
  }

  current = circulation.availability(plan)
  with_options = plan.options.map(option => circulation.availability(plan.expanded(option)))
  verdict: Verdict = if not current.is_below(plan.target) {
    :already_met
  } else if cheapest(plan, with_options) is some(chosen) {
    :buy(chosen)
  } else {
    :out_of_reach
  }

  Advice { current, with_options, verdict }
}

// The cheapest option that meets the target. Among equal costs it's the one with the most
// availability, and then the first.
fn cheapest(plan: Plan, availabilities: [Ratio]) -> Size? {
  require availabilities.size == plan.options.size

  var best: Size? = none
  for at, option in plan.options {
    // `best` meets the target, and no option so far that meets it is cheaper.
    invariant if best is some(chosen) {
      chosen < at and not is_less(availabilities[chosen], plan.target)
    }

    invariant every earlier in 0..at {
      is_less(availabilities[earlier], plan.target)
        or (best is some(chosen) and plan.options[chosen].cost <= plan.options[earlier].cost)
    }

    if availabilities[at].is_below(plan.target) { continue }
    if best is some(rival) {
      rival_cost = plan.options[rival].cost
      is_better = option.cost < rival_cost
        or (option.cost == rival_cost and availabilities[rival].is_below(availabilities[at]))
      if not is_better { continue }
    }

    best = at
  }

  best
}
