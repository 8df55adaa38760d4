// How many more good orders it would take to meet a target at one review.
//
// More isn't always better. New orders add volume, which can shorten the window, and that drops
// older orders, both good and bad. So each window is tried, and the smallest answer wins.
//
// A window's open events are the first of its good ones. They're part of its volume already.
part lemmas/recovery

import time { Date }
import ./calendar { Window }
import ./review { Candidate, Evidence, scores_of }
import ./rules { Case, would_meet }
import ./target { Points, Tally, Target }

// A line to reach, with at least `minimum` events judged.
pub data Goal { line: Target, minimum: Size }

// Each count is the smallest that would meet the target. Open events are the first of them.
pub type Need =
  | good_orders(count: i128, first: Date, last: Date)  // Their events need dates in this range.
  | too_late(count: i128)                              // That many can no longer mature in time.
  | out_of_reach                                       // No number would do.

// A number of good events, and the window that the review would use with them.
data Plan { count: i128, window: Window }

// Returns what it would take to reach the goal at the review that the evidence is for.
pub fn need_for(evidence: Evidence, goal: Goal, today: Date) -> Need {
  require not goal.line.is_above(evidence.measure.best)

  claim every case: Case {
    if evidence.is_for(case) and case.as_of == today { case.is_needed(goal, result) }
  }

  prove every case: Case {
    if evidence.is_for(case) { windows_are_real(evidence, case) }
  } by {
    real_windows(evidence, case)
  }

  // Once the windows have closed, only messages that came in time and are still open can help.
  Evidence { candidates, rule, measure, .. } = evidence
  can_add = evidence.can_add(today)
  if good_needed(candidates, rule.widen_below, goal, measure.best, can_add) is some(plan) {
    return :good_orders(plan.count, plan.window.first, plan.window.last)
  }

  missed =
    good_needed(candidates, rule.widen_below, goal, measure.best, true) else return :out_of_reach
  :too_late(missed.count)
}

// Returns none if no number would do. Without `can_add`, only the open events can help.
fn good_needed(
  candidates: [Candidate],
  widen_below: Size,
  goal: Goal,
  best: Points,
  can_add: Bool,
) -> Plan? {
  require not goal.line.is_above(best)

  spec scores = scores_of(candidates)
  claim if result is some(plan) {
    any at, candidate in candidates {
      plan.window == candidate.window
        and would_meet(scores, at, widen_below, goal, best, can_add, plan.count)
    }
  }

  claim every good: i128 {
    every at in 0..candidates.size {
      if would_meet(scores, at, widen_below, goal, best, can_add, good) {
        result is some(plan) and plan.count <= good
      }
    }
  }

  var fewest: Plan? = none
  for at, candidate in candidates {
    count = needed_with(candidates, at, widen_below, goal, best) else continue
    if count > candidate.open and not can_add { continue }

    // In a tie the wider window wins, since more of its number is open already.
    if fewest is some(plan) and plan.count < count { continue }
    fewest = Plan { count, window: candidate.window }
  }

  fewest
}

// Returns the fewest good orders with which the review would choose this window, and pass it.
fn needed_with(
  candidates: [Candidate],
  at: Size,
  widen_below: Size,
  goal: Goal,
  best: Points,
) -> i128? {
  require at < candidates.size, not goal.line.is_above(best)

  spec scores = scores_of(candidates)
  claim if result is some(needed) {
    would_meet(scores, at, widen_below, goal, best, true, needed)
  }

  claim every good: i128 {
    if would_meet(scores, at, widen_below, goal, best, true, good) {
      result is some(needed) and needed <= good
    }
  }

  candidate = candidates[at]
  is_passed_over = at < candidates.size - 1 and candidate.volume() < widen_below
  count = if is_passed_over { max(goal.minimum, widen_below) } else { goal.minimum }
  needed = max(try shortfall(candidate.tally, goal.line, best), i128(count - candidate.tally.count))
  new_orders = max(needed - candidate.open, 0)
  if candidates[..at].any(shorter => new_orders >= widen_below - shorter.volume()) { return none }
  needed
}

// Returns the fewest good orders that lift this tally's average to the target.
pub fn shortfall(tally: Tally, goal: Target, best: Points) -> i128? {
  require not goal.is_above(best)

  claim if result is some(needed) { needed >= 0 }
  claim every extra: i128 {
    if extra >= 0 {
      target.reaches(tally.points + extra * best, tally.count + extra, goal)
        == (result is some(needed) and needed <= extra)
    }
  }

  deficit = i128(goal.numerator) * tally.count - i128(tally.points) * goal.denominator
  if deficit <= 0 { return 0 }
  gain_each = i128(best) * goal.denominator - goal.numerator
  if gain_each == 0 { return none }
  (deficit + gain_each - 1) / gain_each
}
