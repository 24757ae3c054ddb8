// Why the best mix so far stays the best of all the mixes that have been seen.
part of search

proof fn no_gain_stays(best: Purchase, rival: Purchase, target: Ratio) {
  require best.outcome.is_judged_by(target)
  require best.option.cost <= rival.option.cost,
    not is_less(best.outcome.availability, rival.outcome.availability)
  claim every share: Ratio {
    if is_equal(rival.outcome.availability, share) {
      stays_best(best, rival.option.cost, share, target)
    }
  }
}

proof fn new_best_stays(before: Purchase, after: Purchase, target: Ratio) {
  require before.outcome.is_judged_by(target)
  require after.outcome.is_judged_by(target)
  require is_less(before.outcome.availability, after.outcome.availability),
    before.option.cost <= after.option.cost
  require not before.outcome.meets_target or before.option.cost == after.option.cost
  claim every cost: Money {
    every share: Ratio {
      if stays_best(before, cost, share, target) { stays_best(after, cost, share, target) }
    }
  }
}
