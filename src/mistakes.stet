// Which mistakes a forecast lists, what its review makes of each, and when they drop out.
import time { Date }
import ./calendar { Months, Window }
import ./events { Event, Measure, oldest_first }
import ./review { Evidence, Review }
import ./shop { Shop }
import ./target

// There's a drop-out for each of the rule's windows: first the one that the forecast uses, and then
// the others from the shortest. After the widest one's, it's gone for good.
pub data Mistake { event: Event, effect: Effect, drop_outs: List<DropOut> } where drop_outs.size > 0

// What the forecast review makes of a mistake.
pub type Effect = too_old | counted | not_mature

// The first coming review at which a mistake is too old for a window of this length.
pub data DropOut { months: Months, review: Date }

// Returns the oldest day that was behind today's standing, or that a coming review could count.
pub fn listed_since(shop: Shop, evidence: Evidence, history: [Review], today: Date) -> Date {
  claim every date: Date {
    every day: Date {
      if succeeds and evidence.case(shop, date, today).may_yet_count(day) { result <= day }
    }
  }

  Evidence { measure, rule, .. } = evidence
  next = calendar.review_after(shop.policy.reviews, today)
  widest = rule.window_months[rule.window_months.size - 1]
  first = calendar.window_before(next, widest, shop.policy.maturity_days(measure, rule)).first
  if latest_window(history, measure) is some(latest) and latest.first < first {
    latest.first
  } else {
    first
  }
}

fn latest_window(history: [Review], measure: Measure) -> Window? {
  latest = try history.last()
  latest.assessments.first_where(assessment => assessment.measure == measure)?.window
}

// Returns the mistakes from `since` on, oldest first. `window` is the one that the forecast uses.
pub fn list_mistakes(
  shop: Shop,
  evidence: Evidence,
  window: Window,
  since: Date,
  today: Date,
) -> List<Mistake> {
  claim every date: Date {
    case = evidence.case(shop, date, today)
    if succeeds and evidence.is_for(case) {
      every mistake in result { case.is_explained(window, mistake) }
    }
  }

  claim if succeeds {
    every verdict in events.verdicts_of(evidence.events) {
      if since <= verdict.date and not target.reaches(verdict.points, 1, evidence.rule.badge) {
        any mistake in result { events.verdict_of(mistake.event) == verdict }
      }
    }
  }

  recent =
    evidence.events.filter(event => since <= event.date and review.hurts(event, evidence.rule))
  maturity_days = shop.policy.maturity_days(evidence.measure, evidence.rule)
  widths = [window.months] + evidence.rule.window_months.filter(months => months != window.months)
  oldest_first(recent).map(event => {
    drop_outs = widths.map(months => DropOut {
      months,
      review: calendar.drop_out(shop.policy.reviews, today, event.date, months, maturity_days),
    })

    Mistake { event, effect: effect_in(window, event), drop_outs }
  })
}

fn effect_in(window: Window, event: Event) -> Effect {
  if event.date < window.first { return :too_old }
  if event.date <= window.last { :counted } else { :not_mature }
}
