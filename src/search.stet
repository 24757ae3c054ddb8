// Finds the best mix, and the cheaper ones that are worth showing on the way to it.
part proofs/search

import ./mix_solver { MixSolver, is_as_listed }
import ./outcome { Outcome, meets }
import ./plan { Money, Option, Plan, Prices }
import ./pricing { is_mix }
import ./purchase { Purchase, listed_availability }
import ./ratio { Ratio, is_equal, is_less }

// Whether a mix of this cost and availability leaves `best` as the best. A cheaper one has to miss
// the target and have less availability. No other may have more, unless it's dearer and `best`
// meets the target.
pub spec fn stays_best(best: Purchase, cost: Money, availability: Ratio, target: Ratio) -> Bool {
  opaque
  if cost < best.option.cost {
    not meets(availability, target) and is_less(availability, best.outcome.availability)
  } else if best.outcome.meets_target {
    cost > best.option.cost or not is_less(best.outcome.availability, availability)
  } else {
    not meets(availability, target) and not is_less(best.outcome.availability, availability)
  }
}

// Whether the rival, solved as a listed option, leaves `best` as the best. There has to be one.
pub spec fn holds_against(best: Purchase?, rival: Option, plan: Plan) -> Bool {
  if listed_availability(plan, rival) is some(share) {
    best is some(leader) and stays_best(leader, rival.cost, share, plan.target)
  }
}

// Whether it's a mix that the prices allow, and is judged as a listed option would be.
pub spec fn is_solved_mix(solved: Purchase, plan: Plan, prices: Prices) -> Bool {
  is_mix(solved.option, prices)
    and is_as_listed(solved.outcome.availability, plan, solved.option)
    and solved.outcome.is_judged_by(plan.target)
}

// The rows of the table of mixes. The last is the best mix that the budget pays for.
pub fn mixes_to_show(plan: Plan, prices: Prices, current: Outcome) -> List<Purchase> {
  require prices.bays.size == plan.stations.size
  claim every row in result {
    is_solved_mix(row, plan, prices) and plan.can_afford(row.option.cost)
  }

  claim every rival: Option {
    if is_mix(rival, prices) and plan.can_afford(rival.cost) {
      holds_against(result.last(), rival, plan)
    }
  }

  leaders =
    find_leaders(plan, prices, pricing.all_mixes(prices).filter(mix => plan.can_afford(mix.cost)))
  var shown = List<Purchase>()
  for at, leader in leaders {
    // The last leader is always shown.
    invariant at == 0
      or at < leaders.size
      or (shown.size > 0 and identical(shown[shown.size - 1], leaders[at - 1]))

    above = shown.last()?.outcome else current
    if at == leaders.size - 1 or is_real_gain(above, leader.outcome) { shown.push(leader) }
  }

  shown
}

// The best of the mixes that the budget can't pay for.
pub fn best_over_budget(plan: Plan, prices: Prices) -> Purchase? {
  require prices.bays.size == plan.stations.size
  claim if result is some(best) {
    is_solved_mix(best, plan, prices) and not plan.can_afford(best.option.cost)
  }

  claim every rival: Option {
    if is_mix(rival, prices) and not plan.can_afford(rival.cost) {
      holds_against(result, rival, plan)
    }
  }

  dearer = pricing.all_mixes(prices).filter(mix => not plan.can_afford(mix.cost))
  find_leaders(plan, prices, dearer).last()
}

// Whether the chance of falling short drops to nine tenths, or less.
fn is_real_gain(before: Outcome, after: Outcome) -> Bool {
  not before.availability.complement().mul(Ratio(9, 10)).is_below(after.availability.complement())
}

// The `mixes` that have more availability than all that are ranked before them, as far as the best.
// No other mix can earn a row, since an earlier one that's as good has had its turn.
//
// Solving the mixes is what takes the time, so the search ends at the first that costs more than
// one that meets the target.
fn find_leaders(plan: Plan, prices: Prices, mixes: [Option]) -> List<Purchase> {
  proved require every mix in mixes { is_mix(mix, prices) }
  proved require every later in 0..mixes.size {
    every at in 0..later { mixes[at].cost <= mixes[later].cost }
  }

  claim every leader in result {
    mixes.has(leader.option) and is_solved_mix(leader, plan, prices)
  }

  claim every rival in mixes { holds_against(result.last(), rival, plan) }

  var leaders = List<Purchase>(), solver = MixSolver(plan, prices)
  for at, mix in mixes {
    invariant identical(solver.plan, plan)
    invariant every leader in leaders {
      mixes.has(leader.option) and is_solved_mix(leader, plan, prices)
    }

    invariant if leaders.last() is some(best) {
      every later in at..mixes.size { best.option.cost <= mixes[later].cost }
    }

    invariant at == 0 or leaders.size > 0
    invariant every earlier in 0..at { holds_against(leaders.last(), mixes[earlier], plan) }

    if leaders.last() is some(best) and best.outcome.meets_target and best.option.cost < mix.cost {
      break
    }

    found = Purchase { option: mix, outcome: Outcome(solver.availability(mix), plan.target) }
    prove if listed_availability(plan, mix) is some(share) {
      is_equal(found.outcome.availability, share)
    }

    if leaders.last() is some(best) {
      if not best.outcome.availability.is_below(found.outcome.availability) {
        proof no_gain_stays(best, found, plan.target)
        continue
      }

      proof new_best_stays(best, found, plan.target)
      if best.option.cost == mix.cost { _ = leaders.pop() }
    }

    proof no_gain_stays(found, found, plan.target)
    leaders.push(found)
  }

  leaders
}
