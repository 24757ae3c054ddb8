// How a plan does against its target.
import ./circulation
import ./plan { Plan }
import ./ratio { Ratio }

pub data Outcome { availability: Ratio, meets_target: Bool }

pub fn assess(plan: Plan) -> Outcome {
  availability = circulation.availability(plan)
  Outcome { availability, meets_target: not availability.is_below(plan.target) }
}
