// Something that the planner could buy, once it has been solved.
import ./outcome { Outcome, assess }
import ./plan { Money, Option, Plan }
import ./ratio { Ratio, is_less }

// A listed option or a mix, and how the plan does with it.
pub data Purchase { option: Option, outcome: Outcome }

// Solves the option on its own.
pub fn Purchase.solve(plan: Plan, take option: Option) -> Purchase {
  outcome = assess(plan.expanded(option))
  Purchase { option, outcome }
}

// Whether a cost and an availability make a better buy than the purchase: cheaper, or of the same
// cost and with more availability.
pub spec fn beats(cost: Money, availability: Ratio, other: Purchase) -> Bool {
  cost < other.option.cost
    or (cost == other.option.cost and is_less(other.outcome.availability, availability))
}

pub fn Purchase.is_better_than(self, other: Purchase) -> Bool {
  claim result == beats(@option.cost, @outcome.availability, other)

  @option.cost < other.option.cost
    or (@option.cost == other.option.cost
      and other.outcome.availability.is_below(@outcome.availability))
}
