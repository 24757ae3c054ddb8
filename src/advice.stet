// Which listed option or mix to buy.
import ./circulation
import ./mix_solver { is_as_listed }
import ./outcome { Outcome, assess }
import ./plan { Money, Option, Plan }
import ./pricing { is_mix }
import ./ratio { Ratio, is_less }
import ./search { Mix }

// `buy` holds a position in the advice's options, and `buy_mix` one in its mixes. `over_budget`
// holds an option or a mix that meets the target, when none within the budget does.
pub type Verdict = already_met | buy(Size) | buy_mix(Size) | over_budget(Option) | out_of_reach

// The outcome as things stand, and with each of the `options` that the budget pays for. `mixes` has
// those that are shown, and ends with the best.
pub data Advice {
  current: Outcome,
  options: List<Option>,
  with_options: List<Outcome>,
  mixes: List<Mix>,
  verdict: Verdict,
}

// Whether one option wins over another of the same cost: by more availability, or else by coming
// first.
pub spec fn wins_tie(outcomes: [Outcome], winner: Int, loser: Int) -> Bool {
  opaque
  won = outcomes.get(winner) else return false
  lost = outcomes.get(loser) else return false
  is_less(lost.availability, won.availability)
    or (winner <= loser and not is_less(won.availability, lost.availability))
}

// Whether the rival would be a better buy than what was chosen.
pub spec fn undercuts(
  rival_cost: Money,
  rival: Ratio,
  cost: Money,
  chosen: Ratio,
  target: Ratio,
) -> Bool {
  not is_less(rival, target)
    and (rival_cost < cost or (rival_cost == cost and is_less(chosen, rival)))
}

pub spec fn is_offered(option: Option, plan: Plan) -> Bool {
  plan.options.has(option) or (plan.prices is some(prices) and is_mix(option, prices))
}

pub fn advise(plan: Plan) -> Advice {
  claim result.current.availability == circulation.availability(plan)
  claim result.options == plan.options.filter(option => plan.can_afford(option.cost))
  claim result.with_options.size == result.options.size
  claim every at, option in result.options {
    result.with_options[at].availability == circulation.availability(plan.expanded(option))
  }

  // Nothing that's shown costs more than the budget, and only what's shown is ever recommended.
  claim if plan.budget is some(budget) {
    (every option in result.options { option.cost <= budget })
      and every mix in result.mixes { mix.option.cost <= budget }
  }

  // Each outcome is judged by its exact availability, and one that equals the target meets it.
  claim result.current.meets_target == not is_less(result.current.availability, plan.target)
  claim every outcome in result.with_options {
    outcome.meets_target == not is_less(outcome.availability, plan.target)
  }

  // Nothing is bought exactly when the fleet already meets the target.
  claim (result.verdict is :already_met) == result.current.meets_target

  // A recommended option meets the target, and no cheaper listed option does.
  claim if result.verdict is :buy(chosen) {
    chosen < result.options.size
      and result.with_options[chosen].meets_target
      and every at, option in result.options {
        if option.cost < result.options[chosen].cost { not result.with_options[at].meets_target }
      }
  }

  // It wins over every other option that costs the same and meets the target.
  claim if result.verdict is :buy(chosen) {
    every at, option in result.options {
      if option.cost == result.options[chosen].cost and result.with_options[at].meets_target {
        wins_tie(result.with_options, chosen, at)
      }
    }
  }

  // The planner is never turned away while some option that's shown would do.
  claim if result.verdict is :over_budget(_) | :out_of_reach {
    every outcome in result.with_options { not outcome.meets_target }
  }

  // Nor is the planner told that nothing meets the target while an option does, at any cost.
  claim every option in plan.options {
    if result.verdict is :out_of_reach
        and circulation.availability(plan.expanded(option)) returns share {
      is_less(share, plan.target)
    }
  }

  // The budget is only blamed if something that costs more does meet the target.
  claim if result.verdict is :over_budget(dearer) {
    is_offered(dearer, plan)
      and not plan.can_afford(dearer.cost)
      and if circulation.availability(plan.expanded(dearer)) returns share {
        not is_less(share, plan.target)
      }
  }

  // A mix that's shown is within the limits, costs what the prices add up to, and is judged as a
  // listed option would be.
  claim every mix in result.mixes {
    plan.prices is some(prices)
      and is_mix(mix.option, prices)
      and is_as_listed(mix.outcome.availability, plan, mix.option)
      and mix.outcome.meets_target == not is_less(mix.outcome.availability, plan.target)
  }

  // A recommended mix meets the target. Every listed option that does is dearer, or costs the same
  // and has less availability.
  claim if result.verdict is :buy_mix(chosen) {
    result.mixes.get(chosen) is some(mix)
      and mix.outcome.meets_target
      and every at, option in result.options {
        if result.with_options[at].meets_target {
          mix.option.cost < option.cost
            or (mix.option.cost == option.cost
              and is_less(result.with_options[at].availability, mix.outcome.availability))
        }
      }
  }

  // No mix within the limits is a better buy than what's recommended, and the planner is never
  // turned away while one would do.
  claim every rival: Option {
    if plan.prices is some(prices)
        and is_mix(rival, prices)
        and circulation.availability(plan.expanded(rival)) returns availability {
      match result.verdict {
        :already_met => true
        :buy(at) => not undercuts(
          rival.cost,
          availability,
          result.options[at].cost,
          result.with_options[at].availability,
          plan.target,
        )
        :buy_mix(at) => not undercuts(
          rival.cost,
          availability,
          result.mixes[at].option.cost,
          result.mixes[at].outcome.availability,
          plan.target,
        )
        :over_budget(_) => is_less(availability, plan.target) or not plan.can_afford(rival.cost)
        :out_of_reach => is_less(availability, plan.target)
      }
    }
  }

  current = assess(plan)
  options = plan.options.filter(option => plan.can_afford(option.cost))
  with_options = options.map(option => assess(plan.expanded(option)))
  if current.meets_target {
    return Advice { current, options, with_options, mixes: [], verdict: :already_met }
  }

  mixes = plan.prices.map(prices => search.mixes_to_show(plan, prices, current)) else []
  var verdict = choose(options, with_options, mixes, plan.target)
  if verdict is :out_of_reach and met_over_budget(plan) is some(dearer) {
    verdict = :over_budget(dearer)
  }

  Advice { current, options, with_options, mixes, verdict }
}

// An option or a mix that meets the target, and that the budget can't pay for.
fn met_over_budget(plan: Plan) -> Option? {
  claim if result is some(dearer) {
    is_offered(dearer, plan)
      and not plan.can_afford(dearer.cost)
      and if circulation.availability(plan.expanded(dearer)) returns share {
        not is_less(share, plan.target)
      }
  }

  claim every option: Option {
    if result is none
        and is_offered(option, plan)
        and not plan.can_afford(option.cost)
        and circulation.availability(plan.expanded(option)) returns share {
      is_less(share, plan.target)
    }
  }

  if plan.budget is none { return none }
  for at, option in plan.options {
    invariant every earlier in plan.options[..at] {
      if not plan.can_afford(earlier.cost)
          and circulation.availability(plan.expanded(earlier)) returns share {
        is_less(share, plan.target)
      }
    }

    if not plan.can_afford(option.cost) and assess(plan.expanded(option)).meets_target {
      return option
    }
  }

  search.met_over_budget(plan, try plan.prices)
}

// The better of the cheapest option and the best mix that meet the target. The option wins a tie.
fn choose(options: [Option], outcomes: [Outcome], mixes: [Mix], target: Ratio) -> Verdict {
  require outcomes.size == options.size
  claim match result {
    :already_met | :over_budget(_) => false
    :buy(at) => cheapest(options, outcomes) == at
    :buy_mix(at) => at == mixes.size - 1
    :out_of_reach => cheapest(options, outcomes) is none
  }

  // An option is only chosen if no mix that the best has beaten is a better buy.
  claim if result is :buy(at) and mixes.last() is some(best) {
    every cost: Money {
      every rival: Ratio {
        if search.stays_best(best, cost, rival, target) {
          not undercuts(cost, rival, options[at].cost, outcomes[at].availability, target)
        }
      }
    }
  }

  listed = cheapest(options, outcomes)
  if mixes.last() is some(mix) and mix.outcome.meets_target {
    at = listed else return :buy_mix(mixes.size - 1)
    if is_better(mix.option.cost, mix.outcome, options[at].cost, outcomes[at]) {
      return :buy_mix(mixes.size - 1)
    }

    // The option has at least the availability of any mix that has no more than the best.
    prove every rival: Ratio {
      if options[at].cost == mix.option.cost and is_less(outcomes[at].availability, rival) {
        is_less(mix.outcome.availability, rival)
      }
    }
  }

  if listed is some(chosen) { :buy(chosen) } else { :out_of_reach }
}

fn is_better(cost: Money, outcome: Outcome, rival_cost: Money, rival: Outcome) -> Bool {
  cost < rival_cost or (cost == rival_cost and rival.availability.is_below(outcome.availability))
}

// The cheapest option that meets the target. Among equal costs it's the one with the most
// availability, and then the first.
fn cheapest(options: [Option], outcomes: [Outcome]) -> Size? {
  require outcomes.size == options.size
  claim (result is not none) == outcomes.any(outcome => outcome.meets_target)
  claim if result is some(chosen) {
    chosen < outcomes.size and outcomes[chosen].meets_target and every at, option in options {
      if option.cost < options[chosen].cost { not outcomes[at].meets_target }
    }
  }

  claim if result is some(chosen) {
    every at, option in options {
      if option.cost == options[chosen].cost and outcomes[at].meets_target {
        wins_tie(outcomes, chosen, at)
      }
    }
  }

  var best: Size? = none
  for at, option in options {
    // `best` meets the target, and no option so far that meets it is cheaper.
    invariant if best is some(chosen) { chosen < at and outcomes[chosen].meets_target }
    invariant every earlier in 0..at {
      not outcomes[earlier].meets_target
        or (best is some(chosen) and options[chosen].cost <= options[earlier].cost)
    }

    // Nor does any of the same cost win a tie with it.
    invariant if best is some(chosen) {
      every earlier in 0..at {
        if options[earlier].cost == options[chosen].cost and outcomes[earlier].meets_target {
          wins_tie(outcomes, chosen, earlier)
        }
      }
    }

    if not outcomes[at].meets_target { continue }
    if best is some(rival)
        and not is_better(option.cost, outcomes[at], options[rival].cost, outcomes[rival]) {
      continue
    }

    best = at
  }

  best
}
