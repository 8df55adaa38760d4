// The library's main call: where a shop stands, and what it can expect at a coming review.
import time { Date }
import ./calendar { Months, OffCalendar, Schedule, Window }
import ./events { Event, Measure }
import ./recovery { Goal }
import ./review { Assessment, Evidence, Review, Standing }
import ./rules { Case }
import ./shop { Shop }
import ./target
import ./warnings { Stake, Warning, warning_for }

// `history` has every review that has been held, so its last one gives today's standing.
pub data Outlook { today: Date, history: List<Review>, forecast: Forecast }

// What a coming review would find, from the events whose outcome is known today.
pub data Forecast { date: Date, standing: Standing, prospects: List<Prospect> }

// One measure's part of a forecast. Its lists go from the oldest event to the newest.
pub data Prospect {
  assessment: Assessment,
  for_badge: Need?,             // This is none if the target is met already.
  to_avoid_probation: Need?,    // This is none unless the measure would put the shop on probation.
  probation_warning: Warning?,  // This is none unless more good orders could bring probation.
  badge_warning: Warning?,      // This is none unless more good orders could cost the target.
  mistakes: List<Mistake>,
  open: List<Event>,
}

// Each count is the smallest that would meet the target. Open events are the first of them.
pub type Need =
  | good_orders(count: i128, first: Date, last: Date)  // Their events need dates in this range.
  | too_late(count: i128)                              // That many can no longer mature in time.
  | out_of_reach                                       // No number would do.

// There's a drop-out for each of the rule's windows: first the one that the forecast uses, and then
// the others from the shortest. After the widest one's, it's gone for good.
pub data Mistake { event: Event, effect: Effect, drop_outs: List<DropOut> } where drop_outs.size > 0

// What the forecast review makes of a mistake.
pub type Effect = too_old | counted | not_mature

// The first coming review at which a mistake is too old for a window of this length.
pub data DropOut { months: Months, review: Date }

// Forecasts the next review, or if `not_before` is given, the first coming one on or after that
// day.
pub fn Outlook.of(shop: Shop, today: Date, not_before: Date? = none) -> Outlook fails OffCalendar {
  spec schedule = shop.policy.reviews

  // The history has every review so far, as the records stood on its day.
  claim if succeeds {
    result.today == today
      and calendar.are_reviews_through(schedule, today, result.history.map(held => held.date))
  }

  claim if succeeds {
    every held in result.history {
      rules.is_reviewed(shop, held.date, held.date, held.assessments, held.standing)
    }
  }

  // The forecast is of the review that was asked for, as the records stand today.
  claim if succeeds {
    is_asked_for(schedule, today, not_before, result.forecast.date)
  }

  claim if succeeds {
    Forecast { date, standing, prospects } = result.forecast
    rules.is_reviewed(shop, date, today, prospects.map(prospect => prospect.assessment), standing)
  }

  // Each number of good orders is the smallest that would do, in that review's real windows.
  claim if succeeds {
    every prospect in result.forecast.prospects {
      rules.case_of(shop, prospect.assessment, result.forecast.date, today).is_advised(prospect)
    }
  }

  // There's a warning just where a safe number of new good orders is followed by an unsafe one.
  claim if succeeds {
    every prospect in result.forecast.prospects {
      rules.case_of(shop, prospect.assessment, result.forecast.date, today).has_warnings(prospect)
    }
  }

  // Each mistake that's listed is a real one, and drops out when it's said to.
  claim if succeeds {
    every prospect in result.forecast.prospects {
      case = rules.case_of(shop, prospect.assessment, result.forecast.date, today)
      every mistake in prospect.mistakes { case.is_explained(prospect.assessment.window, mistake) }
    }
  }

  // No mistake is left out while a coming review could count it.
  claim if succeeds {
    every prospect in result.forecast.prospects {
      rules.case_of(shop, prospect.assessment, result.forecast.date, today)
        .lists_all(prospect.mistakes)
    }
  }

  history = review.replay(shop, today)
  date = coming_review(shop.policy.reviews, today, not_before)
  Outlook { today, history, forecast: forecast_for(shop, date, history, today) }
}

spec fn is_asked_for(schedule: Schedule, today: Date, not_before: Date?, date: Date) -> Bool {
  is_coming(schedule, today, not_before, date) and every other: Date {
    if is_coming(schedule, today, not_before, other) { date <= other }
  }
}

spec fn is_coming(schedule: Schedule, today: Date, not_before: Date?, date: Date) -> Bool {
  calendar.is_review_day(schedule, date) and today < date and (not_before else date) <= date
}

fn coming_review(schedule: Schedule, today: Date, not_before: Date?) -> Date {
  claim if succeeds { is_asked_for(schedule, today, not_before, result) }

  var date = calendar.review_after(schedule, today)
  while date < (not_before else today) {
    invariant today < date and calendar.is_review_day(schedule, date)

    date = calendar.review_after(schedule, date)
  }

  date
}

fn forecast_for(shop: Shop, date: Date, history: [Review], today: Date) -> Forecast {
  claim if succeeds {
    result.date == date
      and rules.is_reviewed(
        shop,
        date,
        today,
        result.prospects.map(prospect => prospect.assessment),
        result.standing,
      )
  }

  claim if succeeds {
    every prospect in result.prospects {
      rules.case_of(shop, prospect.assessment, date, today).is_advised(prospect)
    }
  }

  claim if succeeds {
    every prospect in result.prospects {
      rules.case_of(shop, prospect.assessment, date, today).has_warnings(prospect)
    }
  }

  claim if succeeds {
    every prospect in result.prospects {
      case = rules.case_of(shop, prospect.assessment, date, today)
      every mistake in prospect.mistakes { case.is_explained(prospect.assessment.window, mistake) }
    }
  }

  claim if succeeds {
    every prospect in result.prospects {
      rules.case_of(shop, prospect.assessment, date, today).lists_all(prospect.mistakes)
    }
  }

  gathered = review.gather(shop, date, today)
  prospects = gathered.map(evidence => prospect_for(shop, evidence, history, today))
  standing = review.standing_for(prospects.map(prospect => prospect.assessment.grade))
  Forecast { date, standing, prospects }
}

fn prospect_for(shop: Shop, evidence: Evidence, history: [Review], today: Date) -> Prospect {
  claim if succeeds { result.assessment == review.assess(evidence) }
  claim every case: Case {
    if succeeds and evidence.is_for(case) and case.as_of == today { case.is_advised(result) }
  }

  claim every case: Case {
    if succeeds and evidence.is_for(case) and case.as_of == today { case.has_warnings(result) }
  }

  claim every date: Date {
    case = evidence.case(shop, date, today)
    if succeeds and evidence.is_for(case) {
      every mistake in result.mistakes { case.is_explained(result.assessment.window, mistake) }
    }
  }

  claim every date: Date {
    case = evidence.case(shop, date, today)
    if succeeds and evidence.is_for(case) { case.lists_all(result.mistakes) }
  }

  assessment = review.assess(evidence)
  rule = evidence.rule
  var for_badge: Need? = none, to_avoid_probation: Need? = none
  if assessment.grade is not :meets_target {
    for_badge = need(evidence, Goal { line: rule.badge, minimum: rule.minimum }, today)
  }

  if assessment.grade is :below_probation and rule.probation is some(line) {
    to_avoid_probation = need(evidence, Goal { line, minimum: 0 }, today)
  }

  since = listed_since(shop, evidence, history, today)
  Prospect {
    assessment,
    for_badge,
    to_avoid_probation,
    probation_warning: warning(evidence, :probation, today),
    badge_warning: warning(evidence, :badge, today),
    mistakes: list_mistakes(shop, evidence, assessment.window, since, today),
    open: oldest_first(evidence.events.filter(event => event.outcome is :open(_))),
  }
}

// Returns the oldest day that was behind today's standing, or that a coming review could count.
fn listed_since(shop: Shop, evidence: Evidence, history: [Review], today: Date) -> Date {
  claim every date: Date {
    every day: Date {
      if succeeds and evidence.case(shop, date, today).may_yet_count(day) { result <= day }
    }
  }

  Evidence { measure, rule, .. } = evidence
  next = calendar.review_after(shop.policy.reviews, today)
  widest = rule.window_months[rule.window_months.size - 1]
  first = calendar.window_before(next, widest, shop.policy.maturity_days(measure, rule)).first
  if latest_window(history, measure) is some(latest) and latest.first < first {
    latest.first
  } else {
    first
  }
}

fn latest_window(history: [Review], measure: Measure) -> Window? {
  latest = try history.last()
  latest.assessments.first_where(assessment => assessment.measure == measure)?.window
}

fn need(evidence: Evidence, goal: Goal, today: Date) -> Need {
  require not goal.line.is_above(evidence.measure.best)

  claim every case: Case {
    if evidence.is_for(case) and case.as_of == today { case.is_needed(goal, result) }
  }

  prove every case: Case {
    if evidence.is_for(case) { windows_are_real(evidence, case) }
  } by {
    real_windows(evidence, case)
  }

  // Once the windows have closed, only messages that came in time and are still open can help.
  Evidence { candidates, rule, measure, .. } = evidence
  can_add = evidence.can_add(today)
  if recovery.good_needed(candidates, rule.widen_below, goal, measure.best, can_add) is some(plan) {
    return :good_orders(plan.count, plan.window.first, plan.window.last)
  }

  missed = recovery.good_needed(candidates, rule.widen_below, goal, measure.best, true)
    else return :out_of_reach
  :too_late(missed.count)
}

fn warning(evidence: Evidence, stake: Stake, today: Date) -> Warning? {
  claim every case: Case {
    if evidence.is_for(case) and case.as_of == today { case.is_warned(stake, result) }
  }

  prove every case: Case {
    if evidence.is_for(case) { warnings.is_nested(case.risk(stake)) }
  } by {
    warnings.windows_are_nested(case, stake)
  }

  if evidence.can_add(today) { warning_for(evidence, stake) } else { none }
}

fn list_mistakes(
  shop: Shop,
  evidence: Evidence,
  window: Window,
  since: Date,
  today: Date,
) -> List<Mistake> {
  claim every date: Date {
    case = evidence.case(shop, date, today)
    if succeeds and evidence.is_for(case) {
      every mistake in result { case.is_explained(window, mistake) }
    }
  }

  claim if succeeds {
    every verdict in events.verdicts_of(evidence.events) {
      if since <= verdict.date and not target.reaches(verdict.points, 1, evidence.rule.badge) {
        any mistake in result { events.verdict_of(mistake.event) == verdict }
      }
    }
  }

  recent =
    evidence.events.filter(event => since <= event.date and review.hurts(event, evidence.rule))
  maturity_days = shop.policy.maturity_days(evidence.measure, evidence.rule)
  widths = [window.months] + evidence.rule.window_months.filter(months => months != window.months)
  oldest_first(recent).map(event => {
    drop_outs = widths.map(months => DropOut {
      months,
      review: calendar.drop_out(shop.policy.reviews, today, event.date, months, maturity_days),
    })

    Mistake { event, effect: effect_in(window, event), drop_outs }
  })
}

fn effect_in(window: Window, event: Event) -> Effect {
  if event.date < window.first { return :too_old }
  if event.date <= window.last { :counted } else { :not_mature }
}

fn oldest_first(listed: [Event]) -> List<Event> { listed.sorted_by(event => event.date) }

// Whether what `need` reads from the windows is what the case says of them.
spec fn windows_are_real(evidence: Evidence, case: Case) -> Bool {
  every at, candidate in evidence.candidates {
    case.spans(at, candidate.window.first, candidate.window.last)
      and case.is_closed() == (candidate.window.last < case.as_of)
  }
}

proof fn real_windows(evidence: Evidence, case: Case) {
  require evidence.is_for(case)

  claim windows_are_real(evidence, case)
}
