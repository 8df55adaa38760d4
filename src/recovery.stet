// How many more good orders it would take to meet a target at one review.
//
// More isn't always better. Good orders add volume, which can shorten the window, and that drops
// older orders, both good and bad. So each window is tried, and the smallest answer wins.
import ./policy { Rule }
import ./review { Candidate, scores_of }
import ./rules { is_chosen, suffices, would_meet }
import ./target { Points, Tally, Target }

// Returns none if no number would do, which takes a perfect target and a recent mistake.
pub fn good_needed(candidates: [Candidate], rule: Rule, goal: Target, best: Points) -> i128? {
  require not goal.is_above(best)

  claim if result is some(needed) {
    needed >= 0 and would_meet(scores_of(candidates), rule, goal, best, needed)
  }

  claim every extra: i128 {
    if extra >= 0 and would_meet(scores_of(candidates), rule, goal, best, extra) {
      result is some(needed) and needed <= extra
    }
  }

  var fewest: i128? = none
  for at in 0..candidates.size {
    invariant every extra: i128 {
      every done in 0..at {
        if extra >= 0
            and is_chosen(scores_of(candidates), done, rule.widen_below, extra)
            and suffices(scores_of(candidates)[done], rule, goal, best, extra) {
          fewest is some(needed) and needed <= extra
        }
      }
    }

    here = needed_with(candidates, at, rule, goal, best) else continue
    fewest = min(here, fewest else here)
  }

  fewest
}

// Returns the fewest good orders with which the review would choose this window, and pass it.
fn needed_with(candidates: [Candidate], at: Size, rule: Rule, goal: Target, best: Points) -> i128? {
  require at < candidates.size, not goal.is_above(best)

  claim if result is some(needed) {
    needed >= 0
      and is_chosen(scores_of(candidates), at, rule.widen_below, needed)
      and suffices(scores_of(candidates)[at], rule, goal, best, needed)
  }

  claim every extra: i128 {
    if extra >= 0
        and is_chosen(scores_of(candidates), at, rule.widen_below, extra)
        and suffices(scores_of(candidates)[at], rule, goal, best, extra) {
      result is some(needed) and needed <= extra
    }
  }

  tally = candidates[at].tally
  is_widest = at == candidates.size - 1
  volume = if is_widest { rule.minimum } else { max(rule.minimum, rule.widen_below) }
  needed = max(try shortfall(tally, goal, best), i128(volume - tally.count))
  if candidates[..at].any(shorter => needed >= rule.widen_below - shorter.tally.count) {
    return none
  }

  needed
}

// Returns the fewest good orders that lift this tally's average to the target.
fn shortfall(tally: Tally, goal: Target, best: Points) -> i128? {
  require not goal.is_above(best)

  claim if result is some(needed) { needed >= 0 }
  claim every extra: i128 {
    if extra >= 0 {
      target.reaches(tally.points + extra * best, tally.count + extra, goal)
        == (result is some(needed) and needed <= extra)
    }
  }

  deficit = i128(goal.numerator) * tally.count - i128(tally.points) * goal.denominator
  if deficit <= 0 { return 0 }
  gain_each = i128(best) * goal.denominator - goal.numerator
  if gain_each == 0 { return none }
  (deficit + gain_each - 1) / gain_each
}
