// Why choosing among the rows that are shown is as good as choosing among all that's offered.
part of advice

// If the rival meets the target, then so does some row that it doesn't beat.
spec fn is_matched(rival: Option, shown: [Purchase], plan: Plan) -> Bool {
  if listed_availability(plan, rival) is some(share) and meets(share, plan.target) {
    any row in shown {
      row.outcome.meets_target and not beats(rival.cost, share, row)
    }
  }
}

spec fn matches_all(shown: [Purchase], plan: Plan) -> Bool {
  every rival: Option {
    if is_offered(rival, plan) and plan.can_afford(rival.cost) { is_matched(rival, shown, plan) }
  }
}

// A listed option is matched by its own row, and a mix by the best mix.
proof fn rows_match_all(listed: [Purchase], priced: [Purchase], plan: Plan) {
  require listed.map(row => row.option)
    == plan.options.filter(option => plan.can_afford(option.cost))
  require every row in listed { is_solved_option(row, plan) }
  require every row in priced { row.outcome.is_judged_by(plan.target) }
  require every mix: Option {
    if plan.prices is some(prices) and is_mix(mix, prices) and plan.can_afford(mix.cost) {
      search.holds_against(priced.last(), mix, plan)
    }
  }

  claim matches_all(listed + priced, plan)

  prove every rival: Option {
    if is_offered(rival, plan) and plan.can_afford(rival.cost) {
      is_matched(rival, listed + priced, plan)
    }
  } by {
    if plan.options.has(rival) {
      prove is_matched(rival, listed, plan)
    } else {
      // The last row is the best mix, which meets the target if any does.
      prove is_matched(rival, priced, plan)
    }
  }
}

// A rival that the budget pays for is matched by a row that the winner wins over, and any other is
// dearer than the winner.
proof fn winner_is_not_undercut(chosen: Purchase, shown: [Purchase], plan: Plan) {
  require is_winner(chosen, shown), matches_all(shown, plan), plan.can_afford(chosen.option.cost)
  claim nothing_undercuts(chosen, plan)

  prove every row in shown {
    if row.outcome.meets_target { not beats(row.option.cost, row.outcome.availability, chosen) }
  }
}
