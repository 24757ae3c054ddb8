// How a plan does against its target.
import ./circulation
import ./plan { Plan }
import ./ratio { Ratio, is_less }

pub data Outcome { availability: Ratio, meets_target: Bool }

// It's the exact availability that counts, and one that equals the target meets it.
pub spec fn meets(availability: Ratio, target: Ratio) -> Bool { not is_less(availability, target) }

pub spec fn Outcome.is_judged_by(self, target: Ratio) -> Bool {
  @meets_target == meets(@availability, target)
}

pub fn Outcome.new(take availability: Ratio, target: Ratio) -> Outcome {
  meets_target = not availability.is_below(target)
  Outcome { availability, meets_target }
}

pub fn assess(plan: Plan) -> Outcome { Outcome(circulation.availability(plan), plan.target) }
