// How a plan does against its target.
import ./circulation
import ./plan { Plan }
import ./ratio { Ratio }

pub data Outcome { availability: Ratio, meets_target: Bool }

pub fn Outcome.new(take availability: Ratio, target: Ratio) -> Outcome {
  meets_target = not availability.is_below(target)
  Outcome { availability, meets_target }
}

pub fn assess(plan: Plan) -> Outcome { Outcome(circulation.availability(plan), plan.target) }
