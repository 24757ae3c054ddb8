// Something that the planner could buy, once it has been solved.
import ./circulation
import ./outcome { Outcome, assess, meets }
import ./plan { Money, Option, Plan }
import ./ratio { Ratio, is_less }

// A listed option or a mix, and how the plan does with it.
pub data Purchase { option: Option, outcome: Outcome }

// The availability of an option or a mix when it's solved on its own, as a listed option is. It's
// none if that would panic or never end, and then the claims that use this say nothing about it.
pub spec fn listed_availability(plan: Plan, option: Option) -> Ratio? {
  if option.bays.size != plan.stations.size or not (plan.expanded(option) returns _) { return none }
  expanded = plan.expanded(option)
  if circulation.availability(expanded) returns _ {
    circulation.availability(expanded)
  } else {
    none
  }
}

// Whether it meets the target, if solving it as a listed option returns.
pub spec fn would_meet(plan: Plan, option: Option) -> Bool {
  if listed_availability(plan, option) is some(share) { meets(share, plan.target) }
}

// Whether it misses the target, on the same condition.
pub spec fn would_miss(plan: Plan, option: Option) -> Bool {
  if listed_availability(plan, option) is some(share) { not meets(share, plan.target) }
}

// Whether it was solved on its own, and judged against the plan's target.
pub spec fn is_solved_option(solved: Purchase, plan: Plan) -> Bool {
  listed_availability(plan, solved.option) == solved.outcome.availability
    and solved.outcome.is_judged_by(plan.target)
}

pub fn Purchase.solve(plan: Plan, take option: Option) -> Purchase {
  claim result.option == old option and is_solved_option(result, plan)

  outcome = assess(plan.expanded(option))
  Purchase { option, outcome }
}

// Whether a cost and an availability make a better buy than the purchase: cheaper, or of the same
// cost and with more availability.
pub spec fn beats(cost: Money, availability: Ratio, other: Purchase) -> Bool {
  cost < other.option.cost
    or (cost == other.option.cost and is_less(other.outcome.availability, availability))
}

pub fn Purchase.is_better_than(self, other: Purchase) -> Bool {
  claim result == beats(@option.cost, @outcome.availability, other)

  @option.cost < other.option.cost
    or (@option.cost == other.option.cost
      and other.outcome.availability.is_below(@outcome.availability))
}
