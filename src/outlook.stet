// The library's main call: where a shop stands, and what it can expect at a coming review.
import time { Date }
import ./calendar { OffCalendar, Schedule }
import ./events { Event, oldest_first }
import ./mistakes { Mistake, list_mistakes, listed_since }
import ./recovery { Goal, Need, need_for }
import ./review { Assessment, Evidence, Review, Standing }
import ./rules
import ./shop { Shop }
import ./warnings { Warning, warning_on }

// `history` has every review that has been held, so its last one gives today's standing.
pub data Outlook { today: Date, history: List<Review>, forecast: Forecast }

// What a coming review would find, from the events whose outcome is known today.
pub data Forecast { date: Date, standing: Standing, prospects: List<Prospect> }

// One measure's part of a forecast. Its lists go from the oldest event to the newest.
pub data Prospect {
  assessment: Assessment,
  for_badge: Need?,             // This is none if the target is met already.
  to_avoid_probation: Need?,    // This is none unless the measure would put the shop on probation.
  probation_warning: Warning?,  // This is none unless more good orders could bring probation.
  badge_warning: Warning?,      // This is none unless more good orders could cost the target.
  mistakes: List<Mistake>,
  open: List<Event>,
}

// Forecasts the next review, or if `not_before` is given, the first coming one on or after that
// day.
pub fn Outlook.of(shop: Shop, today: Date, not_before: Date? = none) -> Outlook fails OffCalendar {
  spec schedule = shop.policy.reviews

  // The history has every review so far, as the records stood on its day.
  claim if succeeds {
    result.today == today
      and calendar.are_reviews_through(schedule, today, result.history.map(held => held.date))
  }

  claim if succeeds {
    every held in result.history {
      rules.is_reviewed(shop, held.date, held.date, held.assessments, held.standing)
    }
  }

  // The forecast is of the review that was asked for, as the records stand today.
  claim if succeeds {
    is_asked_for(schedule, today, not_before, result.forecast.date)
  }

  claim if succeeds { rules.is_forecast(shop, today, result.forecast) }

  history = review.replay(shop, today)
  date = coming_review(shop.policy.reviews, today, not_before)
  Outlook { today, history, forecast: forecast_for(shop, date, history, today) }
}

spec fn is_asked_for(schedule: Schedule, today: Date, not_before: Date?, date: Date) -> Bool {
  is_coming(schedule, today, not_before, date) and every other: Date {
    if is_coming(schedule, today, not_before, other) { date <= other }
  }
}

spec fn is_coming(schedule: Schedule, today: Date, not_before: Date?, date: Date) -> Bool {
  calendar.is_review_day(schedule, date) and today < date and (not_before else date) <= date
}

fn coming_review(schedule: Schedule, today: Date, not_before: Date?) -> Date {
  claim if succeeds { is_asked_for(schedule, today, not_before, result) }

  var date = calendar.review_after(schedule, today)
  while date < (not_before else today) {
    invariant today < date and calendar.is_review_day(schedule, date)

    date = calendar.review_after(schedule, date)
  }

  date
}

fn forecast_for(shop: Shop, date: Date, history: [Review], today: Date) -> Forecast {
  claim if succeeds {
    result.date == date and rules.is_forecast(shop, today, result)
  }

  gathered = review.gather(shop, date, today)
  prospects = gathered.map(evidence => prospect_for(shop, evidence, history, today))
  standing = review.standing_for(prospects.map(prospect => prospect.assessment.grade))
  Forecast { date, standing, prospects }
}

fn prospect_for(shop: Shop, evidence: Evidence, history: [Review], today: Date) -> Prospect {
  claim if succeeds { result.assessment == review.assess(evidence) }
  claim every date: Date {
    case = evidence.case(shop, date, today)
    if succeeds and evidence.is_for(case) { case.is_prospect(result) }
  }

  assessment = review.assess(evidence)
  rule = evidence.rule
  var for_badge: Need? = none, to_avoid_probation: Need? = none
  if assessment.grade is not :meets_target {
    for_badge = need_for(evidence, Goal { line: rule.badge, minimum: rule.minimum }, today)
  }

  if assessment.grade is :below_probation and rule.probation is some(line) {
    to_avoid_probation = need_for(evidence, Goal { line, minimum: 0 }, today)
  }

  since = listed_since(shop, evidence, history, today)
  Prospect {
    assessment,
    for_badge,
    to_avoid_probation,
    probation_warning: warning_on(evidence, :probation, today),
    badge_warning: warning_on(evidence, :badge, today),
    mistakes: list_mistakes(shop, evidence, assessment.window, since, today),
    open: oldest_first(evidence.events.filter(event => event.outcome is :open(_))),
  }
}
